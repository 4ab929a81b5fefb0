import flushstore { Error, LostRange, MoveError, Store, TransactionId }
import grants
import io
import system { Disk, FakeDisk }
import ../device { Device, OldDevice, ThisDevice }
import ../engine/events
import ../engine/log { Log }
import ../engine/replay
import ../harness/common { folder, put }
import ../simulated { SimulatedDisk }
import ./helpers { records_in, text_at }

// A store as the first version wrote it: a checkpoint, a link, and an entry that spans two blocks.
const saved = embed "saved/"

test "a store from the first version still opens"
    with Fs, Disk, FileInfo, FileControl = FakeDisk.new() {
  for (name, bytes) in saved { Fs.files[name] = bytes }
  with Device = folder(".") {
    store = Store.open()
    expect text_at(store, "paged") == "1" and text_at(store, "logged") == "x".repeat(5000)
    expect store.get("deleted") is none
    expect store.settle(TransactionId { epoch: 1, number: 2 }) == :committed
    expect store.settle(TransactionId { epoch: 1, number: 3 }) == :failed
    expect store.settle(TransactionId { epoch: 3, number: 0 }) == :committed
  }
}

test "a store from the first version goes on taking commits"
    with Fs, Disk, FileInfo, FileControl = FakeDisk.new() {
  for (name, bytes) in saved { Fs.files[name] = bytes }
  if each(true, false) { Fs.files["lock"] = [] }
  with Device = folder(".") {
    var store = Store.open()
    expect put(edit store, "c", "3") == :committed
    store.checkpoint()
  }

  with Device = folder(".") {
    store = Store.open()
    expect store.read_only_cause is none and text_at(store, "c") == "3"
    expect text_at(store, "paged") == "1" and text_at(store, "logged") == "x".repeat(5000)
    expect store.settle(TransactionId { epoch: 1, number: 2 }) == :committed
    expect store.settle(TransactionId { epoch: 3, number: 0 }) == :committed
  }
}

test "a store from the first version moves, and gets today's names"
    with Fs, Disk, FileInfo, FileControl = FakeDisk.new() {
  for (name, bytes) in saved { Fs.write_file("old/{name}", bytes) }
  with Device = folder("old"), OldDevice = ThisDevice {} {
    var store = Store.open()
    with Device = folder("old") { expect store.move() fails MoveError.new_device(:holds_store) }

    with Device = folder("new") { store.move() }
  }

  expect io.list_names("new").all(name => name.ends_with(".flushstore"))
  with Device = folder("new") {
    store = Store.open()
    expect text_at(store, "paged") == "1" and text_at(store, "logged") == "x".repeat(5000)
    expect store.get("deleted") is none
    expect store.settle(TransactionId { epoch: 1, number: 3 }) == :failed
    expect store.settle(TransactionId { epoch: 3, number: 0 }) == :committed
  }
}

test "a damaged store from the first version isn't taken for an empty one"
    with Fs, Disk, FileInfo, FileControl = FakeDisk.new() {
  // Either just the pages are left, or just the segments, each with a bad first frame.
  ending = each(".pages", ".log")
  for (name, bytes) in saved {
    if not name.ends_with(ending) { continue }
    Fs.files[name] = bytes
    if ending == ".log" { Fs.files[name][0] = 0 }
  }

  before = copy Fs.files
  with Device = folder(".") { expect Store.open() fails Error.damaged(_) }
  expect Fs.files == before
}

test "a store from the first version isn't taken for an empty one, whichever call fails"
    with Fs, Disk, FileInfo, FileControl = FakeDisk.new() {
  for (name, bytes) in saved { Fs.files[name] = bytes }
  Disk.failing_calls = [each(0..120)]
  with Device = folder(".") {
    store = Store.open() catch Error.disk(_) { Store.open() }
    Disk.failing_calls = []
    expect text_at(store, "paged") == "1"
  }
}

test "a store that the first version has open is in use"
    with Fs, Disk, FileInfo, FileControl = FakeDisk.new() {
  for (name, bytes) in saved { Fs.files[name] = bytes }
  var place = grants.fake_folder()
  lock = place.open("lock", :open_or_create, none)
  expect Disk.lock(lock.handle, 0, 1, :exclusive) == :done
  with Device = folder(".") { expect Store.open() fails Error.disk(:in_use) }
  lock.close()
}

// A store that had "a", "c" and "e" in a page each, and lost the second in a salvage. Then a commit
// failed, "d" was put, a checkpoint failed for space, and "f" was put.
const saved_with_losses = embed "saved_with_losses/"

// The same store, after a put of "cc" that accepted the losses, and then a deletion of "a".
const saved_with_acceptance = embed "saved_with_acceptance/"

// Gives the first letter of what became of each of an epoch's first five ids.
fn verdicts_in(store: Store, epoch: Size) -> Text {
  List.filled_by(5, number => copy store.settle(TransactionId { epoch, number }).name[..1]).join("")
}

test "a saved store with a lost range and a spacer still opens"
    with Fs, Disk, FileInfo, FileControl = FakeDisk.new() {
  for (name, bytes) in saved_with_losses { Fs.files[name] = bytes }
  with Device = folder(".") {
    :ok(files) = Device.list() else panic("the disk is healthy")
    expect replay.replay(files).durable.any(entry => events.decode(entry.bytes) is :spacer(9))

    store = Store.open()
    expect store.read_only_cause is none
    expect store.lost_ranges() == [LostRange { start: "c".bytes, end: "e".bytes }]
    expect store.get(each("c", "cc")) fails Error.lost

    var found = List<(Text, Text)>()
    expect store.each(
      (key, value) => found.push((key.utf8_lossy(), value.utf8_lossy()))
    ) fails Error.lost
    expect found == [("a", "a".pad_end(3000)), ("d", "2"), ("e", "e".pad_end(3000)), ("f", "3")]
    expect [1, 8, 9, 10, 11].map(epoch => verdicts_in(store, epoch))
      == ["cccff", "fffff", "ccfff", "fffff", "uuuuu"]
  }
}

test "a saved store whose log has accepted its losses still opens"
    with Fs, Disk, FileInfo, FileControl = FakeDisk.new() {
  for (name, bytes) in saved_with_acceptance { Fs.files[name] = bytes }
  with Device = folder(".") {
    store = Store.open()
    expect store.read_only_cause is none and store.lost_ranges().is_empty()
    expect records_in(store)
      == Map.of_pairs([("cc", "4"), ("d", "2"), ("e", "e".pad_end(3000)), ("f", "3")])
    expect [1, 8, 9, 10, 11].map(epoch => verdicts_in(store, epoch))
      == ["cccff", "fffff", "ccccf", "fffff", "uuuuu"]
  }
}

test "an entry that makes no sense is reported, and not cut off" with Device = SimulatedDisk.new() {
  // An unknown kind, a record that's cut short, an id that's skipped, and epochs from the future.
  entry: List<u8> = each([9], [2, 1, 0, 5], [2, 1, 1], [2, 7, 0], [6, 7])
  var log = Log.inherit(none, [], 0)
  log.resume(entry)
  expect Store.open() fails Error.damaged(_)
  expect Device.file_ids().size == 1
}
