// Moves a store from one simulated disk to another.

import flushstore { Error, MoveError, Store }
import ../device { Device, FileId }
import ../simulated { Failure, Loss, SimulatedDisk }
import ./helpers {
  manual, move_to, next_id, put, records_in, restart_on, thousand, thousand_records,
}

with Device = SimulatedDisk.new()

// The old disk is given the same kind of loss.
fn new_disk() -> SimulatedDisk {
  Device.loss = each(Loss.all)
  SimulatedDisk.new(loss: Device.loss)
}

test "an unfinished store doesn't open, and isn't changed" {
  marker = FileId { kind: :move, number: 5 }
  Device.create(marker)
  expect Store.open() fails Error.unfinished
  expect Device.file_ids() == [marker]
}

test "an unknown commit that reads don't show is failed after a move, for good" {
  var disk = new_disk(), store = Store.open(manual)
  a = next_id(store)
  expect put(edit store, "a", "1") == :committed

  x = next_id(store)
  Device.capacity = 100_000
  expect put(edit store, "x", "x".repeat(100_000)) == :failed(:disk(:no_space))

  b = next_id(store)
  Device.plan(Failure { operation: :flush, times: 1000 })
  expect put(edit store, "b", "2") == :unknown(b)

  old_disk = (Device.file_ids(), Device.used_bytes(), copy Device.flushes)
  move_to(edit store, edit disk)
  expect put(edit store, "c", "3") == :failed(:replaced)
  expect old_disk == (Device.file_ids(), Device.used_bytes(), Device.flushes)

  var moved = restart_on(edit disk), ids = Set.of([a, x, b])
  with Device = edit disk { expect records_in(moved).keys() == ["a"] }
  for _ in 0..=10 {
    expect [a, x, b].map(id => moved.settle(id)) == [:committed, :failed, :failed]
    expect not ids.has(next_id(moved))
    ids.add(next_id(moved))
    with Device = edit disk { expect put(edit moved, "c", "3") == :committed }
    moved = restart_on(edit disk)
  }
}

test "an unknown commit that reads show is committed after a move" {
  var disk = new_disk(), store = Store.open(manual)
  id = next_id(store)
  expect put(edit store, "a", "1") == :committed
  Device.cut_power()
  Device.plan(Failure { operation: :flush, times: 1000 })
  store = Store.open(manual)
  expect store.read_only_cause is not none and store.settle(id) == :unknown
  expect records_in(store).keys() == ["a"]

  move_to(edit store, edit disk)
  moved = restart_on(edit disk)
  with Device = edit disk { expect records_in(moved).keys() == ["a"] }
  expect moved.settle(id) == :committed
}

test "a store that has moved acts as one that's been replaced" {
  var disk = new_disk(), third = SimulatedDisk.new(), store = thousand()
  move_to(edit store, edit disk)
  expect store.get("k000") fails Error.replaced
  expect records_in(store) fails Error.replaced
  expect store.recover() fails Error.replaced
  expect store.checkpoint() fails Error.replaced
  expect move_to(edit store, edit third) fails MoveError.old_device(:replaced)
  expect store.next_id() is none and third.file_ids().is_empty()

  // The old device doesn't know of the move.
  expect records_in(Store.open()) == thousand_records()
}
