// One test for each way that a commit can go wrong.

import flushstore { Error, Store, TransactionId }
import ../device { Device, Fault }
import ../harness/common { put }
import ../simulated { Failure, Loss, Operation, SimulatedDisk }
import ./helpers { next_id, no_truncation, text_at }

with Device = SimulatedDisk.new()

fn store_with_a_record() -> Store {
  var store = Store.open()
  expect put(edit store, "old", "1") == :committed
  store
}

// Commits while every flush fails, which they go on doing.
fn commit_in_doubt(edit store: Store) -> TransactionId {
  Device.plan(Failure { operation: :flush, times: 1000 })
  :unknown(id) = put(edit store, "new", "2") else panic("nothing can be known without a flush")
  id
}

test "a commit whose flush fails is rewritten, and survives" {
  if each(true, false) { Device.plan(no_truncation) }
  Device.loss = each(Loss.all)
  var store = store_with_a_record()
  Device.plan(Failure { operation: each(Operation.write, :flush), times: each(1, 2) })
  expect put(edit store, "new", "2") == :committed
  expect put(edit store, "newer", "3") == :committed

  Device.cut_power()
  store = Store.open()
  expect ["old", "new", "newer"].map(key => text_at(store, key) else "lost") == ["1", "2", "3"]
  expect Device.retries == 0
}

test "a failed commit never appears, though every copy of it reached the disk" {
  Device.plan(no_truncation)
  Device.loss = :keeps_all
  var store = store_with_a_record()
  id = next_id(store)
  Device.plan(Failure { operation: :flush, times: 3 })
  expect put(edit store, "new", "2") == :failed(:disk(:io_error))
  expect store.get("new") is none and store.read_only_cause is none

  Device.cut_power()
  store = Store.open()
  expect store.get("new") is none and store.settle(id) == :failed
}

test "an unknown commit leaves the store read-only, until it recovers" {
  if each(true, false) { Device.plan(no_truncation) }
  Device.loss = each(Loss.all)
  var store = store_with_a_record()
  id = commit_in_doubt(edit store)
  expect store.read_only_cause == Error.disk(:io_error) and store.next_id() is none
  expect text_at(store, "old") == "1" and store.get("new") is none
  expect put(edit store, "refused", "3") == :failed(:disk(:io_error))
  expect store.recover() fails Error.disk(:io_error)
  expect store.settle(id) == :unknown

  Device.heal()
  store.recover()
  expect store.settle(id) == :failed and put(edit store, "later", "4") == :committed

  Device.cut_power()
  store = Store.open()
  expect store.settle(id) == :failed and store.get("new") is none and store.get("refused") is none
}

test "a commit that's only in the cache is made durable before it's called committed" {
  Device.plan(no_truncation)
  var store = store_with_a_record()

  // The process dies after its flush fails, so that none of its later calls reach the disk.
  Device.plan(Failure { operation: :create, times: 1000 })
  id = commit_in_doubt(edit store)
  Device.heal()

  store = Store.open()
  expect store.settle(id) == :committed and text_at(store, "new") == "2"

  Device.cut_power()
  store = Store.open()
  expect store.settle(id) == :committed and text_at(store, "new") == "2"
  expect Device.retries == 0
}

test "after a power cut, an unknown commit is settled by what the disk kept" {
  Device.plan(no_truncation)
  was_kept = each(true, false)
  Device.loss = if was_kept { :keeps_all } else { :drops_all }
  var store = store_with_a_record()
  Device.plan(Failure { operation: :create, times: 1000 })
  id = commit_in_doubt(edit store)
  Device.heal()
  Device.cut_power()

  store = Store.open()
  expect store.settle(id) == if was_kept { :committed } else { :failed }
  expect (store.get("new") is not none) == was_kept
}

test "a store that opens read-only doesn't vouch for what it found in the cache" {
  Device.plan(no_truncation)
  var store = store_with_a_record()
  Device.plan(Failure { operation: :create, times: 1000 })
  id = commit_in_doubt(edit store)

  store = Store.open()
  expect store.read_only_cause == Error.disk(:io_error)
  expect store.settle(id) == :unknown and text_at(store, "old") == "1"

  // The store's own copy is now the only one.
  Device.evict_cache()
  Device.heal()
  store.recover()
  Device.cut_power()
  store = Store.open()
  expect store.settle(id) == :committed and text_at(store, "new") == "2"
}

// Commits while the flushes fail for long enough that only the fence gets through.
fn commit_and_fail(edit store: Store) -> TransactionId {
  id = next_id(store)
  Device.plan(Failure { operation: :flush, times: 3 })
  expect put(edit store, "new", "2") is :failed(_)
  id
}

fn open_read_only() -> Store {
  Device.plan(Failure { operation: :create, times: 1000 })
  Store.open()
}

test "a store that opens read-only still knows of an older failure" {
  if each(true, false) { Device.plan(no_truncation) }
  var store = store_with_a_record()
  id = commit_and_fail(edit store)
  if each(true, false) {
    _ = commit_and_fail(edit store)
  } else {
    expect put(edit store, "later", "3") == :committed
  }

  expect open_read_only().settle(id) == :failed
}

test "a store that opens read-only doesn't vouch for a fence that may be only in the cache" {
  Device.plan(no_truncation)
  Device.loss = :keeps_all
  var store = store_with_a_record()
  id = next_id(store)

  // Both the transaction and the fence after it read back, but neither is known to be durable.
  Device.plan(Failure { operation: :flush, fault: :write_protected })
  Device.plan(Failure { operation: :flush_names, fault: :write_protected })
  expect put(edit store, "new", "2") == :unknown(id)
  expect open_read_only().settle(id) == :unknown
}

test "a transaction that doesn't fit fails, and a smaller one commits" {
  var store = store_with_a_record()
  Device.capacity = 100_000
  expect put(edit store, "large", "x".repeat(200_000)) == :failed(:disk(:no_space))
  expect put(edit store, "small", "2") == :committed
}

test "a disk that fills up fails the commit for certain, and can still be read" {
  var store = store_with_a_record()
  Device.capacity = 8192
  id = next_id(store)
  expect put(edit store, "new", "x".repeat(10_000)) == :failed(:disk(:no_space))
  expect store.read_only_cause == Error.disk(:no_space) and store.settle(id) == :failed

  store = Store.open()
  expect store.read_only_cause == Error.disk(:no_space) and text_at(store, "old") == "1"

  Device.capacity = none
  store.recover()
  expect put(edit store, "new", "2") == :committed and store.settle(id) == :failed
}

test "making room to open doesn't free a durable copy in favor of one that's only in the cache" {
  var store = store_with_a_record()
  Device.plan(no_truncation)
  if each(true, false) {
    Device.plan(Failure { operation: :flush })
    expect put(edit store, "new", "2") == :committed
  } else {
    Device.plan(Failure { operation: :create, times: 1000 })
    id = commit_in_doubt(edit store)
    Device.heal()
    Device.plan(no_truncation)
    expect Store.open().settle(id) == :committed
  }

  Device.heal()
  Device.loss = :keeps_all
  Device.capacity = 0
  expect Store.open().read_only_cause == Error.disk(:no_space)
  Device.cut_power()
  Device.capacity = none
  expect text_at(Store.open(), "new") == "2"
}

test "a flush that's refused isn't taken to mean that nothing was written" {
  Device.loss = :keeps_all
  var store = store_with_a_record()
  fault = each(Fault.no_space, :write_protected)
  Device.plan(Failure { operation: :flush, fault })
  Device.plan(Failure { operation: each(Operation.create, :flush_names), fault })
  expect put(edit store, "new", "2") is :unknown(_)
  expect store.read_only_cause == Error.disk(fault)
}

test "trying to recover while flushes fail doesn't fill the disk" {
  Device.capacity = 1_000_000
  var store = store_with_a_record()
  id = commit_in_doubt(edit store)
  is_restarted = each(true, false)
  for _ in 0..100 {
    if is_restarted { store = Store.open() } else { expect store.recover() fails _ }
  }

  Device.heal()
  store.recover()
  expect store.settle(id) != :unknown and put(edit store, "later", "3") == :committed
}

test "making a failed commit again doesn't fill the disk" {
  Device.capacity = 1_000_000
  var store = store_with_a_record()
  large = "x".repeat(100_000)
  for _ in 0..20 {
    Device.plan(Failure { operation: :flush, times: 3 })
    expect put(edit store, "large", large) == :failed(:disk(:io_error))
  }

  expect put(edit store, "large", large) == :committed
}
