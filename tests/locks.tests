// Who may open a folder, and on what kind of disk.

import file_details
import flushstore { Error, Store }
import grants
import io
import system { FakeDisk }
import ../device { Device }
import ../folder { Folder }
import ./helpers { put, text_at }

with Fs, Disk, FileInfo, FileControl = FakeDisk.new()

fn folder(path: Path = "data") -> Folder { Folder.open(grants.writable(path)) }

test "removing a file named lock doesn't let a second process in" {
  with Device = folder() {
    var store = Store.open()
    expect put(edit store, "a", "1") == :committed
    io.remove("data/lock")
    with Device = folder() { expect Store.open() fails Error.disk(:in_use) }
    expect put(edit store, "b", "2") == :committed
  }

  with Device = folder() {
    store = Store.open()
    expect store.read_only_cause is none
    expect text_at(store, "a") == "1" and text_at(store, "b") == "2"
  }
}

test "a backup with no lock file opens on a disk that refuses writes" {
  with Device = folder() {
    var store = Store.open()
    expect put(edit store, "a", "1") == :committed
  }

  for name in io.list_names("data") {
    if name != "lock" { Fs.write_file("backup/{name}", io.read("data/{name}")) }
  }

  file_details.chmod("backup", 0o555)
  with Device = folder("backup") {
    store = Store.open()
    expect store.read_only_cause == Error.disk(:write_protected) and text_at(store, "a") == "1"
  }
}
