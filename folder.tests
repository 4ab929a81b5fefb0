// These run on std's fake disk, which is a second opinion on how a failed flush behaves.

import system { FakeDisk, FsError }
import ./device { OldDevice, ThisDevice }
import ./engine/handles { max_open_files }
import ./flushstore { Error, MoveError, Options, Outcome, Store }
import ./harness/common { folder, put, salvage_to }
import ./simulated { Operation, SimulatedDisk }

with Fs, Disk, FileInfo, FileControl = FakeDisk.new()

const value = "x".repeat(3000)
const first_log = FileId { kind: :log, number: 1 }

// Every error that the system has. Those that aren't named here are I/O errors.
fn each_error() -> (FsError, Fault) {
  reason = each(FsError.all)
  fault: Fault = match reason {
    :full | :too_large => :no_space
    :read_only | :denied => :write_protected
    :missing => :missing
    :too_many => :no_handles
    else => :io_error
  }

  (reason, fault)
}

fn create_first_log() {
  Device.acquire(1)
  Device.create(first_log)
  Device.write(first_log, 0, "abc")
}

test "a write or a flush that fails is reported" with Device = folder(".") {
  (reason, fault) = each_error()
  create_first_log()
  match each(Operation.write, :flush, :flush_names, :truncate) {
    :write => {
      Disk.write_at.answer_next(:failed(reason))
      expect Device.write(first_log, 3, "d") fails e and e == fault
    }
    :flush => {
      Disk.sync.answer_next(:failed(reason))
      expect Device.flush(first_log) fails e and e == fault
    }
    :flush_names => {
      Disk.sync.answer_next(:failed(reason))
      expect Device.flush_names() fails e and e == fault
    }
    else => {
      Disk.resize.answer_next(:failed(reason))
      expect Device.truncate(first_log, 0) fails e and e == fault
    }
  }
}

test "a read or a listing that fails isn't taken for an empty one" with Device = folder(".") {
  (reason, fault) = each_error()
  create_first_log()
  Disk.read_at.answer_next(:failed(reason))
  expect Device.read(first_log, 0, 3) fails e and e == fault
  Disk.size.answer_next(:failed(reason))
  expect Device.size(first_log) fails e and e == fault
  Fs.list.answer_next(:failed(reason))
  if reason is :too_many { Fs.list.answer_next(:failed(reason)) }  // It has a file to give up.
  expect Device.list() == :failed(fault)

  expect Device.read(first_log, 1, 9) == "bc" and Device.size(first_log) == 3
  expect Device.list() == :ok([first_log])
}

test "only a file that was just made is written or flushed" with Device = folder(".") {
  create_first_log()
  Device.create(FileId { kind: :log, number: 2 })
  expect Device.write(first_log, 0, "x") fails :missing
  expect Device.flush(first_log) fails :missing
  expect Device.create(first_log) fails :io_error
  expect Device.read(first_log, 0, 9) == "abc"
}

test "a file that has failed is closed, and can't be tried again" with Device = folder(".") {
  create_first_log()
  if each(true, false) {
    Disk.sync.answer_next(:failed(:other))
    expect Device.flush(first_log) fails :io_error
  } else {
    Disk.write_at.answer_next(:failed(:other))
    expect Device.write(first_log, 3, "d") fails :io_error
  }

  expect Disk.close.calls.size == 1
  expect Device.write(first_log, 0, "abc") fails :missing
  expect Device.flush(first_log) fails :missing
}

test "records survive a power cut, and other files are left alone" {
  Fs.files["notes.log"] = []
  with Device = folder(".") {
    var store = Store.open()
    expect put(edit store, "a", value) == :committed
    store.checkpoint()
    expect put(edit store, "b", value) == :committed
  }

  expect Fs.files.keys().sorted()
    == ["00000002.log.flushstore", "00000003.pages.flushstore", "notes.log"]
  Disk.restart(0)
  with Device = folder(".") {
    store = Store.open()
    expect store.get("a")?.size == 3000 and store.get("b")?.size == 3000
  }
}

test "a folder is locked until it's dropped" {
  with Device = folder(".") {
    _ = Store.open()
    with Device = folder(".") { expect Store.open() fails Error.disk(:in_use) }
  }

  with Device = folder(".") { expect Store.open() succeeds }
}

test "a store on a read-only file system can be read" {
  with Device = folder(".") {
    var store = Store.open()
    expect put(edit store, "a", value) == :committed
  }

  Disk.write_at.answer_next(:failed(:read_only))
  with Device = folder(".") {
    store = Store.open()
    expect store.read_only_cause == Error.disk(:write_protected) and store.get("a")?.size == 3000
    expect Store.open().read_only_cause is none
  }
}

test "a full disk fails a large commit, and gets its space back" {
  with Device = folder(".") {
    var store = Store.open()
    Disk.free_bytes = 100_000
    expect put(edit store, "large", "x".repeat(300_000)) == :failed(:disk(:no_space))
    expect put(edit store, "a", value) == :committed
  }
}

test "a commit that nearly fills half the disk leaves room to open again" {
  Disk.free_bytes = 300_000
  with Device = folder(".") {
    var store = Store.open()
    expect put(edit store, "large", "x".repeat(120_000)) == :committed
  }

  for seed in 0..6 {
    Disk.restart(seed)
    with Device = folder(".") {
      store = Store.open()
      expect store.read_only_cause is none and store.get("large")?.size == 120_000
    }
  }
}

test "a store can have more page files than are kept open" {
  with Device = folder(".") {
    var store = Store.open()
    for number in 0..max_open_files + 10 {
      expect put(edit store, number.zero_pad(3), value) == :committed
      store.checkpoint()
    }

    var count = 0
    store.each((_, _) => { count += 1 })
    expect count == max_open_files + 10 and Disk.open_count() <= max_open_files + 2
  }
}

test "page files that are kept open give way when the process is out of handles" {
  with Device = folder(".") {
    var store = Store.open()
    expect put(edit store, "a", value) == :committed
    store.checkpoint()

    next_log = FileId { kind: :log, number: 3 }
    Disk.open.answer_next(:failed(:too_many))
    Device.create(next_log)
    expect Disk.open_count() == 2 and store.get("a")?.size == 3000
  }
}

test "a page that's out of reach with its whole folder isn't taken for a bad one" {
  with Device = folder("data"), OldDevice = ThisDevice {} {
    var store = Store.open()
    for number in 0..max_open_files + 10 {
      expect put(edit store, number.zero_pad(3), value) == :committed
      store.checkpoint()
    }

    io.rename("data", "elsewhere")
    expect store.each((_, _) => {}) fails Error.disk(:folder_moved)
    expect salvage_to(edit store, "spare") fails MoveError.old_device(:disk(:folder_moved))

    io.rename("elsewhere", "data")
    Fs.denied = ["data"]
    expect salvage_to(edit store, "spare") fails MoveError.old_device(:disk(:folder_unreachable))

    Fs.denied = []
    salvage_to(edit store, "spare")
  }

  with Device = folder("spare") {
    expect Store.open().list("", limit: 1000).size == max_open_files + 10
  }
}

test "every outcome is true after failed flushes, a restart and a power cut" {
  Disk.garbles_torn_writes = true
  var told = List<(Text, Outcome)>()
  with Device = folder(".") {
    var store = Store.open(Options { checkpoint_after: 8192 })
    Disk.syncs_before_failure = each(0..12)
    if each(true, false) {
      for _ in 0..20 { Disk.resize.answer_next(:failed(:other)) }  // What fails stays in the cache.
    }

    heals_after = each(0..4)
    for index, key in ["a", "b", "c", "d"] {
      told.push((key, put(edit store, key, value)))
      if index == heals_after { Disk.syncs_before_failure = none }
    }
  }

  Disk.syncs_before_failure = none
  if each(true, false) { Disk.drop_cache() }
  var committed = List<Text>()
  with Device = folder(".") {
    store = Store.open()
    for (key, outcome) in told {
      if outcome is :committed or (outcome is :unknown(id) and store.settle(id) is :committed) {
        committed.push(key)
      }
    }
  }

  Disk.restart(each(0, 1))
  with Device = folder(".") {
    store = Store.open()
    for (key, _) in told { expect (store.get(key) is not none) == committed.has(key) }
  }
}

// Unlike the test above, this fails calls of every kind, and lets the later ones succeed.
test "every outcome is true, whichever call to the system fails" {
  with Device = folder(".") {
    var store = Store.open()
    expect put(edit store, "paged", value) == :committed
    store.checkpoint()
    expect put(edit store, "logged", value) == :committed
  }

  calls_before_failure = each(0..120)
  Disk.failing_calls = [calls_before_failure]
  var committed: List<Text> = ["logged", "paged"]
  {
    with Device = folder(".") {
      var store = Store.open(Options { checkpoint_after: 12_288 })
      for key in ["x", "y", "z"] {
        if put(edit store, key, value) is :committed { committed.push(key) }
      }
    }
  } catch _ {}  // A failed read stops the store from opening.

  // The range above goes past the last call.
  expect Disk.failing_calls.is_empty() or committed.size == 5
  expect calls_before_failure < 119 or not Disk.failing_calls.is_empty()
  Disk.failing_calls = []
  Disk.restart(0)
  with Device = folder(".") {
    var found = List<Text>()
    Store.open().each((key, _) => found.push(key.utf8_lossy()))
    expect found == committed
  }
}

fn try_move(edit store: Store) -> Bool {
  var target = folder(".") catch _ { return false }
  with Device = edit target {
    store.move() catch MoveError.new_device(:disk(_)) { return false }
  }

  true
}

fn has_moved_record() -> Bool {
  if Fs.files.is_empty() { return false }
  with Device = folder(".") {
    store = Store.open() catch Error.unfinished { return false }
    expect store.read_only_cause is none and store.get("a")?.size == 3000
  }

  true
}

test "a move that's cut short at any call never passes for a whole store"
    with Device = SimulatedDisk.new(), OldDevice = ThisDevice {} {
  var store = Store.open()
  expect put(edit store, "a", value) == :committed
  first = each(0..=50)
  Disk.failing_calls = List.filled_by(200, later => first + later)
  has_moved = try_move(edit store)
  if first is 0 | 50 { expect has_moved == (first == 50) }

  Disk.failing_calls = []
  Disk.restart(each(0..4))
  if not has_moved_record() {
    expect not has_moved and try_move(edit store) and has_moved_record()
  }
}
