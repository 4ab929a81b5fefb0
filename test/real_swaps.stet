// Renames and replaces the folder of an open store, on real files. Dropping a Folder stands for the
// end of its process.

import file_details
import flushstore { MoveError, Store, Transaction }
import io
import flushstore/device { Device, OldDevice, ThisDevice }
import ../harness/common { check, folder, manual, put, salvage_to }

const top: Path = "tmp/real_swaps"
fn rename(from: Str, to: Str) { io.rename("{top}/{from}", "{top}/{to}") }

fn keys_in(name: Str) -> List<Text> {
  var keys = List<Text>()
  with Device = folder("{top}/{name}") {
    Store.open(manual).each((key, _) => keys.push(key.utf8_lossy()))
  }

  keys
}

fn files_in(name: Str) -> List<(Text, List<u8>)> {
  io.list_names("{top}/{name}").map(file => (file, io.read("{top}/{name}/{file}")))
}

// Returns the keys that the store has to have afterward.
fn try_to_go_on(edit store: Store) -> List<Text> {
  store.checkpoint() catch _ {}
  b = put(edit store, "b", "value")
  store.recover() catch _ {}
  c = put(edit store, "c", "value")
  check(b is not :unknown(_) and c is not :unknown(_), "the outcomes are known")

  var keys: List<Text> = ["a"]
  if b is :committed { keys.push("b") }
  if c is :committed { keys.push("c") }
  keys
}

fn restore_a_backup(is_link: Bool, has_second_process: Bool) {
  io.remove_tree(top)
  with Device = folder("{top}/backup") {
    var store = Store.open(manual)
    check(put(edit store, "x", "value") is :committed, "the backup is made")
  }

  backup = files_in("backup")
  if is_link {
    io.make_folders("{top}/data.old")
    file_details.make_symlink("data.old", "{top}/data")
  }

  var kept = List<Text>()
  with Device = folder("{top}/data") {
    var store = Store.open(manual)
    check(put(edit store, "a", "value") is :committed, "a commits")
    if is_link {
      file_details.make_symlink("backup", "{top}/link")
      rename("link", "data")
    } else {
      rename("data", "data.old")
      rename("backup", "data")
    }

    if has_second_process {
      var restored = folder("{top}/data")
      var second = with Device = edit restored { Store.open(manual) }
      with Device = edit restored {
        check(put(edit second, "y", "value") is :committed, "y commits")
      }

      kept = try_to_go_on(edit store)
      with Device = edit restored {
        check(put(edit second, "z", "value") is :committed, "z commits")
      }
    } else {
      kept = try_to_go_on(edit store)
    }
  }

  if has_second_process {
    check(keys_in("data") == ["x", "y", "z"], "the backup has just its own records")
  } else {
    check(files_in("data") == backup, "the backup is unchanged")
  }

  check(keys_in("data.old") == kept, "the first store has just what was committed")
}

fn salvage_a_renamed_store() {
  io.remove_tree(top)
  keys = List.filled_by(1000, number => "k{number.zero_pad(3)}")
  with Device = folder("{top}/data") {
    var store = Store.open(manual), transaction = Transaction()
    for key in keys { transaction.put(key, key.pad_end(100)) }
    check(store.commit(transaction) is :committed, "the records commit")
    store.checkpoint()
  }

  var has_moved = true
  with Device = folder("{top}/data"), OldDevice = ThisDevice {} {
    var store = Store.open(manual)
    rename("data", "data.old")
    salvage_to(edit store, "{top}/new") catch MoveError.old_device(_) { has_moved = false }
  }

  // A visit fails if any range is lost.
  check(not has_moved or keys_in("new") == keys, "the salvage loses nothing")
  rename("data.old", "data")
  check(keys_in("data") == keys, "the old store has its records")
}

fn main() {
  for is_link in [false, true] {
    for has_second_process in [false, true] { restore_a_backup(is_link, has_second_process) }
  }

  salvage_a_renamed_store()
  io.remove_tree(top)
}
