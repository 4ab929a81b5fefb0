// The program that test/real_move.sh runs on real files, once for each job.

import flushstore { MoveError, Store, Transaction }
import io
import flushstore/device { Device, OldDevice, ThisDevice }
import ./common { folder }

const count = 1_000_000
const batch_size = 1000

fn key_of(number: Int) -> Text { number.zero_pad(7) }

fn value_of(number: Int) -> Text { key_of(number).pad_end(100) }

fn commit_batch(edit store: Store, from: Int) {
  var transaction = Transaction()
  for number in from..from + batch_size { transaction.put(key_of(number), value_of(number)) }
  if store.commit(transaction) is not :committed { panic("a commit didn't get through") }
}

fn move_to(edit store: Store, path: Path) {
  with Device = folder(path) { store.move() }
}

// Halfway through, it tries to move the store onto its own folder.
fn fill(edit store: Store) {
  for from in 0..count / 2 by batch_size { commit_batch(edit store, from) }
  move_to(edit store, "old") catch MoveError.new_device(:holds_store) {}
  for from in count / 2..count by batch_size { commit_batch(edit store, from) }
}

// Opening changes the old folder, so its files are copied between that and the move.
fn move(edit store: Store) {
  for name in io.list_names("old") { io.copy_file("old/{name}", "before/{name}") }
  move_to(edit store, "new")
}

fn check_records(store: Store) {
  var seen = 0
  store.each((key, value) => {
    if key != key_of(seen).bytes or value != value_of(seen).bytes {
      panic("record {seen} is wrong")
    }

    seen += 1
  })

  if seen != count { panic("found {seen} records") }
  if store.read_only_cause is some(cause) { panic("it's read-only, because {cause}") }
}

fn list(store: Store) {
  store.each((key, value) => Console.print("{key.utf8_lossy()} {value.size}"))
}

fn main() {
  [job] = Env.args() else panic("usage: mover (fill | move | check | list)")
  path: Path = if job == "fill" or job == "move" { "old" } else { "new" }
  with Device = folder(path), OldDevice = ThisDevice {} {
    var store = Store.open()
    if job == "fill" {
      fill(edit store)
    } else if job == "move" {
      move(edit store)
    } else if job == "check" {
      check_records(store)
    } else {
      list(store)
    }
  }
}
