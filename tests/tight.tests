// What a store remembers of a checkpoint that failed for space.

import flushstore { Error, Options, Store, TransactionId }
import ../device { Device }
import ../harness/common { manual, put }
import ../simulated { Failure, Operation, SimulatedDisk }
import ./helpers { move_to, next_id, restart_on, text_at }

with Device = SimulatedDisk.new()

const large = "x".repeat(100_000)

// Returns the store, the id of its one commit, and the id that was next before the checkpoint.
fn tight_store(options: Options = manual) -> (Store, TransactionId, TransactionId) {
  Device.capacity = 300_000
  var store = Store.open(options)
  a = next_id(store)
  expect put(edit store, "a", large) == :committed
  saved = next_id(store)
  expect store.checkpoint() fails Error.disk(:no_space)
  expect store.read_only_cause is none and store.checkpoint_lacked_space
  (store, a, saved)
}

test "a tight store that has moved hasn't had a checkpoint" {
  var (store, a, saved) = tight_store()
  var disk = SimulatedDisk.new()
  move_to(edit store, edit disk)
  moved = restart_on(edit disk)
  with Device = edit disk { expect text_at(moved, "a") == large }
  expect moved.settle(a) == :committed and moved.settle(saved) == :failed
  expect not moved.checkpoint_lacked_space
}

test "a tight store that opens read-only only settles the saved id once it recovers" {
  (_, a, saved) = tight_store()
  Device.cut_power()
  for operation in [Operation.create, :write, :flush, :flush_names, :truncate, :remove] {
    Device.plan(Failure { operation, fault: :write_protected, times: 1000 })
  }

  var store = Store.open(manual)
  expect store.read_only_cause is not none and not store.checkpoint_lacked_space
  expect store.settle(a) == :committed and store.settle(saved) == :unknown

  Device.heal()
  Device.capacity = none
  store.recover()
  expect store.settle(saved) == :failed
}

test "neither a refused checkpoint nor a recovery counts as the last checkpoint" {
  var (store, _, _) = tight_store()
  Device.plan(Failure { operation: :write, fault: :write_protected, times: 1000 })
  expect put(edit store, "b", "2") == :failed(:disk(:write_protected))
  expect store.read_only_cause == Error.disk(:write_protected)
  expect store.checkpoint() fails Error.disk(:write_protected)
  expect store.checkpoint_lacked_space

  Device.heal()
  Device.capacity = none
  store.recover()
  expect store.checkpoint_lacked_space
  store.checkpoint()
  expect not store.checkpoint_lacked_space
}

test "automatic checkpoints stay put off after one that fails in another way" {
  var (store, _, _) = tight_store(Options { checkpoint_after: 110_000 })
  Device.capacity = none
  Device.plan(Failure { operation: :create, times: 3 })
  expect store.checkpoint() fails Error.disk(:io_error)
  store.recover()
  expect not store.checkpoint_lacked_space

  expect put(edit store, "b", large) == :committed
  expect Device.file_ids().all(file => file.kind is :log)
  expect put(edit store, "c", large) == :committed
  expect Device.file_ids().any(file => file.kind is :pages)
}
