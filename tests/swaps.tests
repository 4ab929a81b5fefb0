// The path of an open store stops leading to its folder.

import file_details
import flushstore { Error, MoveError, Options, Store }
import io
import system { FakeDisk }
import ../device { Device, OldDevice, ThisDevice }
import ../harness/common { folder, manual, put, salvage_to }
import ./helpers { keys_of, records_in, text_at }
import ./users { Step, User }

with Fs, Disk, FileInfo, FileControl = FakeDisk.new()

test "a store whose folder has moved turns read-only once it needs a name, until the folder is back" {
  with Device = folder("data") {
    var store = Store.open(manual)
    expect put(edit store, "a", "1") == :committed
    store.checkpoint()
  }

  with Device = folder("data") {
    var store = Store.open(manual)
    io.rename("data", "own")
    expect put(edit store, "b", "2") == :committed
    expect store.checkpoint() fails Error.disk(:folder_moved)
    expect store.recover() fails Error.disk(:folder_moved)
    expect store.read_only_cause == Error.disk(:folder_moved) and text_at(store, "a") == "1"

    io.rename("own", "data")
    store.recover()
    expect put(edit store, "c", "3") == :committed
  }

  with Device = folder("data") { expect records_in(Store.open()).keys() == ["a", "b", "c"] }
}

test "a commit stands if its automatic checkpoint finds that the folder has moved" {
  with Device = folder("data") {
    var store = Store.open(Options { checkpoint_after: 1 })
    expect put(edit store, "a", "1") == :committed
    io.rename("data", "own")
    expect put(edit store, "b", "2") == :committed
    expect store.read_only_cause == Error.disk(:folder_moved)
    expect keys_of(store.list("", limit: 10)) == "a b"
    expect put(edit store, "c", "3") == :failed(:disk(:folder_moved))

    io.rename("own", "data")
    store.recover()
    expect put(edit store, "d", "4") == :committed
    expect records_in(store).keys() == ["a", "b", "d"]
  }
}

test "a store that may not look at its path doesn't say that its folder has moved" {
  with Device = folder("data") {
    var store = Store.open(manual)
    Fs.denied = ["data"]
    expect store.checkpoint() fails Error.disk(:folder_unreachable)

    Fs.denied = []
    store.recover()
  }
}

test "a path that now goes through a file, or round a loop of links, has moved" {
  with Device = folder("top/data") {
    var store = Store.open(manual)
    io.rename("top", "own")
    if each(true, false) { io.save("top", "text") } else { file_details.make_symlink("top", "top") }
    expect store.checkpoint() fails Error.disk(:folder_moved)
  }
}

type Steps = List<Step> where it.size <= 6

// A call may fail for the disk, or since an open that failed has taken the device over.
fn run(edit user: User, edit store: Store, steps: [Step]) {
  for step in steps {
    user.take_step(edit store, step) catch cause {
      expect match step {
        :reopen => cause is :disk(_)
        :read => cause is :replaced
        :commit | :commit_with_bad_flush | :checkpoint | :recover => cause is :disk(_) | :replaced
      }
    }
  }
}

// What the path leads to afterward.
type Successor = nothing | empty_folder | file | backup | link_to_backup

fn files_below(path: Str) -> Map<Text, List<u8>> {
  Fs.files.filter((name, _) => name.starts_with(path))
}

test "a store keeps to its own folder, whatever takes its path and whatever it then does" (
  backup_steps: Steps,
  earlier: Steps,
  later: Steps,
) {
  var other = User { name: "other" }, user = User { name: "mine" }
  with Device = folder("backup") {
    var store = Store.open(manual)
    run(edit other, edit store, backup_steps)
  }

  successor = each(Successor.all)
  with Device = folder("data"), OldDevice = ThisDevice {} {
    var store = Store.open(manual)
    run(edit user, edit store, earlier)
    io.rename("data", "own")
    match successor {
      :nothing => {}
      :empty_folder => io.make_folders("data")
      :file => io.save("data", "text")
      :backup => io.rename("backup", "data")
      :link_to_backup => file_details.make_symlink("backup", "data")
    }

    before = (files_below("data"), files_below("backup"))
    run(edit user, edit store, later)
    salvage_to(edit store, "spare") catch MoveError.old_device(:replaced) {}
    expect (files_below("data"), files_below("backup")) == before
  }

  if not files_below("spare").is_empty() { user.check_store("spare") }
  user.check_store("own")
  other.check_store(if successor is :backup { "data" } else { "backup" })
}
