// An id that's saved for the next commit tells the truth about it.

import flushstore { Error, Store }
import ../device { Device }
import ../harness/common { manual, put }
import ../simulated { Failure, Loss, Operation, SimulatedDisk }
import ./helpers { next_id, no_truncation }

with Device = SimulatedDisk.new()

test "a checkpoint that fails for space leaves the next commit its id" {
  Device.loss = each(Loss.all)
  Device.capacity = 300_000
  var store = Store.open(manual)
  expect put(edit store, "a", "x".repeat(100_000)) == :committed
  id = next_id(store)
  expect store.checkpoint() fails Error.disk(:no_space)
  expect store.next_id() == id and store.settle(id) == :unknown

  is_paid = each(true, false)
  if is_paid { expect put(edit store, "payment", "1") == :committed }
  Device.cut_power()
  store = Store.open(manual)
  expect (store.get("payment") is not none) == is_paid
  expect store.settle(id) == if is_paid { :committed } else { :failed }
}

test "the next commit keeps its id, whichever call of a checkpoint fails for space" {
  if each(true, false) { Device.plan(no_truncation) }
  Device.loss = each(Loss.all)
  var store = Store.open(manual)
  expect put(edit store, "a", "1") == :committed

  // A checkpoint that follows no commit makes more calls.
  if each(true, false) { store.checkpoint() }
  id = next_id(store)
  operation = each(Operation.create, :write, :flush, :flush_names)
  Device.plan(Failure { operation, fault: :no_space, after: each(0..5) })
  store.checkpoint() catch Error.disk(:no_space) {}
  Device.heal()
  expect store.next_id() == id and put(edit store, "b", "2") == :committed

  Device.cut_power()
  store = Store.open(manual)
  expect store.settle(id) == :committed and store.get("b") is not none
}
