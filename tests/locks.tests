// Who may open a folder, and on what kind of disk.

import file_details
import flushstore { Error, Store }
import io
import system { FakeDisk }
import ../device { Device }
import ../harness/common { folder, put }
import ./helpers { text_at }

with Fs, Disk, FileInfo, FileControl = FakeDisk.new()

test "removing a file named lock doesn't let a second process in" {
  with Device = folder("data") {
    var store = Store.open()
    expect put(edit store, "a", "1") == :committed
    io.remove("data/lock")
    with Device = folder("data") { expect Store.open() fails Error.disk(:in_use) }
    expect put(edit store, "b", "2") == :committed
  }

  with Device = folder("data") {
    store = Store.open()
    expect store.read_only_cause is none
    expect text_at(store, "a") == "1" and text_at(store, "b") == "2"
  }
}

test "a backup with no lock file opens on a disk that refuses writes" {
  with Device = folder("data") {
    var store = Store.open()
    expect put(edit store, "a", "1") == :committed
  }

  for name in io.list_names("data") {
    if name != "lock" { Fs.write_file("backup/{name}", io.read("data/{name}")) }
  }

  file_details.chmod("backup", 0o555)
  with Device = folder("backup") {
    store = Store.open()
    expect store.read_only_cause == Error.disk(:write_protected) and text_at(store, "a") == "1"
  }
}

type Step = commit | checkpoint | reopen
type Steps = List<Step> where it.size <= 6

// Each commit sets "count" to the number of steps before it.
fn store_after(steps: Steps) -> Store {
  var store = Store.open()
  for index, step in steps {
    match step {
      :commit => expect put(edit store, "count", "{index}") == :committed
      :checkpoint => store.checkpoint()
      :reopen => store = Store.open()
    }
  }

  store
}

test "nothing that's done to the folder's files lets a second process in" (
  steps: Steps,
  chosen: u8,
) {
  is_put_back = each(true, false)
  with Device = folder("data") {
    _ = store_after(steps)
    for index, name in io.list_names("data") {
      if (chosen >> (index % 8)) & 1 == 1 { continue }
      bytes = io.read("data/{name}")
      io.remove("data/{name}")
      if is_put_back { io.save("data/{name}", bytes) }
    }

    with Device = folder("data") { expect Store.open() fails Error.disk(:in_use) }
  }
}

test "the files that hold bytes are all that a read-only copy needs" (steps: Steps) {
  count = with Device = folder("data") { text_at(store_after(steps), "count") }
  for name in io.list_names("data") {
    bytes = io.read("data/{name}")
    if not bytes.is_empty() { Fs.write_file("backup/{name}", bytes) }
  }

  file_details.chmod("backup", 0o555)
  with Device = folder("backup") {
    store = Store.open()
    expect store.read_only_cause == Error.disk(:write_protected)
      and text_at(store, "count") == count
  }
}
