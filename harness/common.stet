// Helpers that both the tests and the scripts use. A script can't import a .tests file, so those
// that only tests need are in tests/helpers.tests.

import flushstore { Options, Outcome, Store, Transaction }
import grants
import flushstore/device { Device }
import flushstore/folder { Folder }

pub const manual = Options { checkpoint_after: none }

pub fn folder(path: Path) -> Folder { Folder.open(grants.writable(path)) }

pub fn put(edit store: Store, key: Str, value: Str) -> Outcome {
  var transaction = Transaction()
  transaction.put(key, value)
  store.commit(transaction)
}

pub fn salvage_to(edit store: Store, path: Path) {
  with Device = folder(path) { store.move(salvage: true) }
}

// What a script uses in place of `expect`.
pub fn check(is_true: Bool, rule: Str) {
  if not is_true { panic("this doesn't hold: {rule}") }
}
