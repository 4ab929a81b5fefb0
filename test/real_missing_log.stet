// Removes the log of an open store, on real files. There the flush is what reports it.

import flushstore { Options, Store, Transaction }
import grants
import io
import flushstore/device { Device }
import flushstore/folder { Folder }

const path: Path = "tmp/real_missing_log"
const manual = Options { checkpoint_after: none }

// Returns the key if it was reported as committed.
fn put(edit store: Store, key: Str) -> List<Text> {
  var transaction = Transaction()
  transaction.put(key, "value")
  if store.commit(transaction) is :committed { [key] } else { [] }
}

fn main() {
  io.remove_tree(path)
  var committed = List<Text>(), found = List<Text>()
  with Device = Folder.open(grants.writable(path)) {
    var store = Store.open(manual)
    committed += put(edit store, "a")
    store.checkpoint()
    io.remove("{path}/00000002.log.flushstore")
    committed += put(edit store, "b")
    committed += put(edit store, "c")
    store.recover()
    committed += put(edit store, "d")
  }

  with Device = Folder.open(grants.writable(path)) {
    Store.open(manual).each((key, _) => found.push(key.utf8_lossy()))
  }

  if committed != ["a", "c", "d"] or found != committed {
    panic("{committed} were committed, and {found} were found")
  }

  io.remove_tree(path)
}
