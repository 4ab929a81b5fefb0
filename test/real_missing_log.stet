// Removes the log of an open store, on real files. There the flush is what reports it.

import flushstore { Store }
import io
import flushstore/device { Device }
import ../harness/common { folder, manual, put }

const path: Path = "tmp/real_missing_log"

// Returns the key if it was reported as committed.
fn try_to_commit(edit store: Store, key: Str) -> List<Text> {
  if put(edit store, key, "value") is :committed { [key] } else { [] }
}

fn main() {
  io.remove_tree(path)
  var committed = List<Text>(), found = List<Text>()
  with Device = folder(path) {
    var store = Store.open(manual)
    committed += try_to_commit(edit store, "a")
    store.checkpoint()
    io.remove("{path}/00000002.log.flushstore")
    committed += try_to_commit(edit store, "b")
    committed += try_to_commit(edit store, "c")
    store.recover()
    committed += try_to_commit(edit store, "d")
  }

  with Device = folder(path) {
    Store.open(manual).each((key, _) => found.push(key.utf8_lossy()))
  }

  if committed != ["a", "c", "d"] or found != committed {
    panic("{committed} were committed, and {found} were found")
  }

  io.remove_tree(path)
}
