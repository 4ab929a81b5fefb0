import flushstore { Error, Store, TransactionId }
import grants
import system { FakeDisk }
import ../device { Device }
import ../engine/log { Log }
import ../folder { Folder }
import ../simulated { SimulatedDisk }
import ./helpers { text_at }

// A store as the first version wrote it: a checkpoint, a link, and an entry that spans two blocks.
const saved = embed "saved/"

test "a store from the first version still opens"
    with Fs, Disk, FileInfo, FileControl = FakeDisk.new() {
  for (name, bytes) in saved { Fs.files[name] = bytes }
  with Device = Folder.open(grants.fake_folder()) {
    store = Store.open()
    expect text_at(store, "paged") == "1" and text_at(store, "logged") == "x".repeat(5000)
    expect store.get("deleted") is none
    expect store.settle(TransactionId { epoch: 1, number: 2 }) == :committed
    expect store.settle(TransactionId { epoch: 1, number: 3 }) == :failed
    expect store.settle(TransactionId { epoch: 3, number: 0 }) == :committed
  }
}

test "an entry that makes no sense is reported, and not cut off" with Device = SimulatedDisk.new() {
  // An unknown kind, a record that's cut short, an id that's skipped, and an epoch from the future.
  entry: List<u8> = each([9], [2, 1, 0, 5], [2, 1, 1], [2, 7, 0])
  var log = Log.inherit(none, [], 0)
  log.resume(entry)
  expect Store.open() fails Error.damaged(_)
  expect Device.file_ids().size == 1
}
