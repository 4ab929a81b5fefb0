// Moves a store from one simulated disk to another.

import flushstore { Error, MoveError, Store, Transaction }
import ../device { Device, FileId, OldDevice, ThisDevice }
import ../harness/common { manual, put }
import ../simulated { Failure, Loss, Operation, SimulatedDisk }
import ./helpers {
  move_to, next_id, records_in, restart_on, thousand, thousand_pages, thousand_records,
}

with Device = SimulatedDisk.new()

// The old disk is given the same kind of loss.
fn new_disk() -> SimulatedDisk {
  Device.loss = each(Loss.all)
  SimulatedDisk.new(loss: Device.loss)
}

test "an unfinished store doesn't open, and isn't changed" {
  marker = FileId { kind: :move, number: 5 }
  Device.create(marker)
  expect Store.open() fails Error.unfinished
  expect Device.file_ids() == [marker]
}

test "an unknown commit that reads don't show is failed after a move, for good" {
  var disk = new_disk(), store = Store.open(manual)
  a = next_id(store)
  expect put(edit store, "a", "1") == :committed

  x = next_id(store)
  Device.capacity = 100_000
  expect put(edit store, "x", "x".repeat(100_000)) == :failed(:disk(:no_space))

  b = next_id(store)
  Device.plan(Failure { operation: :flush, times: 1000 })
  expect put(edit store, "b", "2") == :unknown(b)

  old_disk = (Device.file_ids(), Device.used_bytes(), copy Device.flushes)
  move_to(edit store, edit disk)
  expect put(edit store, "c", "3") == :failed(:replaced)
  expect old_disk == (Device.file_ids(), Device.used_bytes(), Device.flushes)

  var moved = restart_on(edit disk), ids = Set.of([a, x, b])
  with Device = edit disk { expect records_in(moved).keys() == ["a"] }
  for _ in 0..=10 {
    expect [a, x, b].map(id => moved.settle(id)) == [:committed, :failed, :failed]
    expect not ids.has(next_id(moved))
    ids.add(next_id(moved))
    with Device = edit disk { expect put(edit moved, "c", "3") == :committed }
    moved = restart_on(edit disk)
  }
}

test "an unknown commit that reads show is committed after a move" {
  var disk = new_disk(), store = Store.open(manual)
  id = next_id(store)
  expect put(edit store, "a", "1") == :committed
  Device.cut_power()
  Device.plan(Failure { operation: :flush, times: 1000 })
  store = Store.open(manual)
  expect store.read_only_cause is not none and store.settle(id) == :unknown
  expect records_in(store).keys() == ["a"]

  move_to(edit store, edit disk)
  moved = restart_on(edit disk)
  with Device = edit disk { expect records_in(moved).keys() == ["a"] }
  expect moved.settle(id) == :committed
}

test "a store that has moved acts as one that's been replaced" {
  var disk = new_disk(), third = SimulatedDisk.new(), store = thousand()
  move_to(edit store, edit disk)
  expect store.get("k000") fails Error.replaced
  expect records_in(store) fails Error.replaced
  expect store.recover() fails Error.replaced
  expect store.checkpoint() fails Error.replaced
  expect move_to(edit store, edit third) fails MoveError.old_device(:replaced)
  expect store.next_id() is none and third.file_ids().is_empty()

  // The old device doesn't know of the move.
  expect records_in(Store.open()) == thousand_records()
}

test "damage to an open store's log loses nothing" {
  var disk = new_disk(), store = Store.open(manual)
  for key in ["a", "b", "c"] { expect put(edit store, key, "1") == :committed }
  Device.corrupt(FileId { kind: :log, number: 1 }, 4096 + 20)
  move_to(edit store, edit disk)
  expect Store.open() fails Error.damaged(_)

  moved = restart_on(edit disk)
  with Device = edit disk { expect records_in(moved).keys() == ["a", "b", "c"] }
  expect moved.lost_ranges().is_empty()
}

test "a damaged page fails a move, and the old device is blamed" {
  var disk = new_disk(), store = thousand()
  Device.corrupt(thousand_pages, 50_000)
  expect move_to(edit store, edit disk) fails MoveError.old_device(:damaged(thousand_pages))
  expect put(edit store, "a", "1") == :committed
  with Device = edit disk { expect Store.open() fails Error.unfinished }
}

// Says whether a move succeeded. If it didn't, the new device has to be at fault.
fn try_move(edit store: Store, edit disk: SimulatedDisk) -> Bool {
  move_to(edit store, edit disk) catch cause {
    expect cause == :new_device(:disk(:io_error)) and store.read_only_cause is none
    return false
  }

  true
}

// Says whether the disk has the thousand. If it doesn't, it has to be empty or unfinished.
fn has_thousand(edit disk: SimulatedDisk) -> Bool {
  if disk.file_ids().is_empty() { return false }
  with Device = edit disk {
    store = Store.open(manual) catch Error.unfinished { return false }
    expect store.read_only_cause is none and records_in(store) == thousand_records()
  }

  true
}

// A move of the thousand makes 20 calls that can fail.
test "a move that fails at any call leaves the whole store, an unfinished one or nothing" {
  set_time_limit(120s)
  var disk = new_disk(), store = thousand()
  failure = Failure { after: each(0..=20), times: 1000 }
  disk.plan(failure)
  has_moved = try_move(edit store, edit disk)
  expect has_moved == (failure.after >= 17)

  disk.heal()
  if each(true, false) { disk.cut_power() }
  if not has_thousand(edit disk) {
    expect not has_moved and try_move(edit store, edit disk)
    disk.cut_power()
    expect has_thousand(edit disk)
  }

  expect disk.retries == 0 and disk.file_ids().size == 2
}

test "a move works around two I/O errors in a row" {
  var disk = new_disk(), store = thousand()
  operation = each(Operation.create, :write, :flush, :flush_names)
  disk.plan(Failure { operation, after: each(0..4), times: 2 })
  move_to(edit store, edit disk)
  disk.cut_power()
  expect has_thousand(edit disk) and disk.retries == 0
}

test "a marker that can't be removed doesn't hide the store or its later commits" {
  var disk = new_disk(), store = Store.open(manual)
  disk.plan(Failure { operation: :remove, times: 1000 })
  move_to(edit store, edit disk)
  store = restart_on(edit disk)
  with Device = edit disk { expect put(edit store, "a", "1") == :committed }
  store = restart_on(edit disk)
  with Device = edit disk { expect records_in(store).keys() == ["a"] }
  expect disk.file_ids().any(file => file.kind is :move)
}

test "a move onto a small disk fails for space, and gives that back" {
  var disk = new_disk(), store = thousand()
  disk.capacity = 100_000
  expect move_to(edit store, edit disk) fails MoveError.new_device(:disk(:no_space))
  expect disk.used_bytes() == 0 and put(edit store, "a", "1") == :committed
}

// Long keys make the list of pages large, and opening has to copy that.
test "a move that only just fits leaves room to open the store" {
  var disk = new_disk(), store = Store.open(manual), transaction = Transaction()
  key_size = each(1, 1000, 20_000, 20_450, 20_470)
  for key in ["a", "b", "c", "d"] { transaction.put(key.pad_end(key_size), "1") }
  expect store.commit(transaction) == :committed

  // A power cut could bring back the segment whose name this fails to flush.
  if each(true, false) { disk.plan(Failure { operation: :flush_names, after: 2 }) }
  move_to(edit store, edit disk)
  disk.capacity = Size(disk.used_bytes())
  for _ in 0..10 { store = restart_on(edit disk) }
  with Device = edit disk { expect records_in(store).size == 4 }
}

fn contents(edit disk: SimulatedDisk) -> Map<FileId, List<u8>> {
  files = disk.file_ids()
  with Device = edit disk {
    Map.of(files, file => (file, Device.read(file, 0, Device.size(file))))
  }
}

test "a disk with another store is refused and unchanged, even if it only has its pages" {
  var disk = new_disk(), other = thousand()
  if each(true, false) {
    move_to(edit other, edit disk)
  } else {
    with Device = edit disk { _ = thousand() }
  }

  if each(true, false) {
    for file in disk.file_ids().filter(file => file.kind is :log) {
      with Device = edit disk { expect Device.remove(file) == :done }
    }
  }

  var store = Store.open(manual)
  before = (contents(edit disk), copy disk.flushes)
  expect move_to(edit store, edit disk) fails MoveError.new_device(:holds_store)
  expect (contents(edit disk), disk.flushes) == before
  expect put(edit store, "a", "1") == :committed
}

test "a refused move doesn't replace the store that's open there" {
  var disk = new_disk(), store = Store.open(manual)
  var other = restart_on(edit disk)
  expect move_to(edit store, edit disk) fails MoveError.new_device(:holds_store)
  with Device = edit disk { expect put(edit other, "a", "1") == :committed }

  with OldDevice = ThisDevice {} { expect store.move() fails MoveError.new_device(:holds_store) }
  expect put(edit store, "a", "1") == :committed
}
