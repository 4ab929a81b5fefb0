// A disk whose only fault is its size.

import flushstore { Options, Outcome, Store, Transaction, TransactionId }
import random
import ../device { Device, Fault, FileId }
import ../simulated { Loss, SimulatedDisk }
import ./helpers { put }

with Device = SimulatedDisk.new()

const manual = Options { checkpoint_after: none }
const no_space: Outcome = :failed(:disk(:no_space))

fn new_store(capacity: Size, options: Options = manual) -> Store {
  Device.loss = each(Loss.all)
  Device.capacity = capacity
  open_writable(options)
}

fn open_writable(options: Options) -> Store {
  store = Store.open(options)
  expect store.read_only_cause is none
  store
}

fn restart() -> Store {
  Device.cut_power()
  open_writable(manual)
}

fn next_id(store: Store) -> TransactionId { store.next_id() else panic("the store is read-only") }

// Says whether a value of this size committed. If it didn't, it has to have failed for space.
fn fits(edit store: Store, key: Str, size: Size) -> Bool {
  outcome = put(edit store, key, "x".repeat(size))
  expect outcome == :committed or outcome == no_space
  outcome == :committed
}

fn sizes_in(store: Store) -> Map<Text, Int> {
  var sizes = Map<Text, Int>()
  store.each((key, value) => { sizes[key.utf8_lossy()] = value.size })
  sizes
}

test "a large commit is there after any number of restarts" {
  set_time_limit(120s)
  var store = new_store(1_000_000)
  id = next_id(store)
  expect fits(edit store, "a", 400_000)
  for _ in 0..300 {
    store = restart()
    expect store.get("a")?.size == 400_000 and store.settle(id) == :committed
  }
}

test "a commit of over half the disk leaves room to restart" {
  var store = new_store(1_000_000)
  id = next_id(store)
  has_committed = fits(edit store, "a", 600_000)
  for _ in 0..3 {
    store = restart()
    expect (store.get("a") is not none) == has_committed
    expect store.settle(id) == if has_committed { :committed } else { :failed }
  }
}

test "trying a commit that's too large doesn't fill the disk" {
  set_time_limit(120s)
  var store = new_store(1_000_000), tries = List<TransactionId>(), large = Transaction()
  expect fits(edit store, "a", 10)
  large.put("b", "x".repeat(2_000_000))
  for _ in 0..1000 {
    tries.push(next_id(store))
    expect store.commit(large) == no_space
  }

  expect fits(edit store, "c", 10)
  store = restart()
  expect sizes_in(store).keys() == ["a", "c"] and tries.all(id => store.settle(id) == :failed)
}

test "small commits only fail once the disk is nearly full" {
  set_time_limit(120s)
  var store = new_store(1_000_000), committed = Map<Text, Int>()
  for number in 0..2000 {
    free = 1_000_000 - Device.used_bytes()
    if fits(edit store, "{number}", 100) {
      committed["{number}"] = 100
    } else {
      expect free < 70_000
    }
  }

  store.recover()
  expect sizes_in(restart()) == committed and committed.size >= 220
}

test "a checkpoint leaves room to recover, whatever the disk's size" {
  set_time_limit(120s)
  var store = new_store(each(100..=400) * 1000)
  has_committed = fits(edit store, "a", 100_000)
  store.checkpoint() catch cause { expect cause == :disk(:no_space) }
  store.recover()
  expect (restart().get("a") is not none) == has_committed
}
