// A disk whose only fault is its size.

import flushstore { Options, Outcome, Store, Transaction, TransactionId }
import random
import ../device { Device, Fault, FileId }
import ../harness/common { manual, put }
import ../simulated { Failure, Loss, SimulatedDisk }
import ./helpers { next_id }

with Device = SimulatedDisk.new()

const no_space: Outcome = :failed(:disk(:no_space))

fn new_store(capacity: Size, options: Options = manual) -> Store {
  Device.loss = each(Loss.all)
  Device.capacity = capacity
  open_writable(options)
}

fn open_writable(options: Options) -> Store {
  store = Store.open(options)
  expect store.read_only_cause is none
  store
}

fn restart() -> Store {
  Device.cut_power()
  open_writable(manual)
}

// Says whether a value of this size committed. If it didn't, it has to have failed for space.
fn fits(edit store: Store, key: Str, size: Size) -> Bool {
  outcome = put(edit store, key, "x".repeat(size))
  expect outcome == :committed or outcome == no_space
  outcome == :committed
}

fn sizes_in(store: Store) -> Map<Text, Int> {
  var sizes = Map<Text, Int>()
  store.each((key, value) => { sizes[key.utf8_lossy()] = value.size })
  sizes
}

test "a large commit is there after any number of restarts" {
  set_time_limit(120s)
  var store = new_store(1_000_000)
  id = next_id(store)
  expect fits(edit store, "a", 400_000)
  for _ in 0..300 {
    store = restart()
    expect store.get("a")?.size == 400_000 and store.settle(id) == :committed
  }

  Device.cut_power()
  expect Device.file_ids().size == 2
}

test "a commit of over half the disk leaves room to restart" {
  var store = new_store(1_000_000)
  id = next_id(store)
  has_committed = fits(edit store, "a", 600_000)
  for _ in 0..3 {
    store = restart()
    expect (store.get("a") is not none) == has_committed
    expect store.settle(id) == if has_committed { :committed } else { :failed }
  }
}

test "trying a commit that's too large doesn't fill the disk" {
  set_time_limit(120s)
  var store = new_store(1_000_000), tries = List<TransactionId>(), large = Transaction()
  expect fits(edit store, "a", 10)
  large.put("b", "x".repeat(2_000_000))
  for _ in 0..1000 {
    tries.push(next_id(store))
    expect store.commit(large) == no_space
  }

  expect fits(edit store, "c", 10)
  store = restart()
  expect sizes_in(store).keys() == ["a", "c"] and tries.all(id => store.settle(id) == :failed)
}

test "small commits only fail once the disk is nearly full" {
  set_time_limit(120s)
  var store = new_store(1_000_000), committed = Map<Text, Int>()
  for number in 0..2000 {
    free = 1_000_000 - Device.used_bytes()
    if fits(edit store, "{number}", 100) {
      committed["{number}"] = 100
    } else {
      expect free < 70_000
    }
  }

  store.recover()
  expect sizes_in(restart()) == committed and committed.size >= 220
}

test "a checkpoint leaves room to recover, whatever the disk's size" {
  set_time_limit(120s)
  var store = new_store(each(100..=400) * 1000)
  has_committed = fits(edit store, "a", 100_000)
  store.checkpoint() catch cause { expect cause == :disk(:no_space) }
  store.recover()
  expect (restart().get("a") is not none) == has_committed
}

test "a checkpoint that doesn't fit stops no commit, and isn't tried again after each" {
  var store = new_store(1_000_000, Options { checkpoint_after: 600_000 })
  for number in 0..12 { expect fits(edit store, "{number}", 50_000) }
  expect Device.file_ids().all(file => file.kind is :log)

  flushes = Device.flushes
  expect fits(edit store, "small", 10) and Device.flushes == flushes + 1

  Device.capacity = none
  expect fits(edit store, "large", 600_000) and Device.file_ids().any(file => file.kind is :pages)
}

test "trying a checkpoint that doesn't fit doesn't fill the disk" {
  set_time_limit(120s)
  var store = new_store(3_000_000)
  for number in 0..40 { expect fits(edit store, "{number}", 50_000) }
  expect store.checkpoint() fails :disk(:no_space)
  (bytes, files) = (Device.used_bytes(), Device.file_ids().size)
  for _ in 0..100 {
    expect store.checkpoint() fails :disk(:no_space)
    expect store.read_only_cause is none
  }

  expect Device.used_bytes() <= bytes + 8192 and Device.file_ids().size <= files + 1
  for number in 40..230 { expect fits(edit store, "{number}", 1) }
  expect sizes_in(restart()).size == 230
}

type Call = commit | checkpoint | recover | restart
type Calls = List<Call> where it.size <= 4

// A commit's value has this size. It and a checkpoint may fail, but only for space.
fn make(edit store: Store, call: Call, size: Size) {
  match call {
    :commit => { _ = fits(edit store, "a", size) }
    :checkpoint => store.checkpoint() catch cause { expect cause == :disk(:no_space) }
    :recover => store.recover()
    :restart => { store = restart() }
  }

  expect store.read_only_cause is none
}

test "checkpoints that lack space take no more of it, wherever they run out" (
  earlier: Calls,
  between: Calls,
) {
  set_time_limit(120s)

  // It may be the room for recovery, the pages or their list that doesn't fit. No later commit
  // does.
  Device.capacity = each(48_000, 60_000, 90_000, 120_000, 150_000)
  var store = open_writable(manual)
  for call in earlier { make(edit store, call, 20_000) }
  store.checkpoint() catch _ {}
  (bytes, files) = (Device.used_bytes(), Device.file_ids().size)
  for _ in 0..4 {
    if not store.checkpoint_lacked_space { return }
    expect Device.used_bytes() <= bytes + 8192 and Device.file_ids().size <= files + 1
    for call in between + [:checkpoint] { make(edit store, call, 200_000) }
  }
}

test "a store says that its last checkpoint failed for space, until one succeeds" {
  var store = new_store(1_000_000, Options { checkpoint_after: 900_000 })
  expect not store.checkpoint_lacked_space
  for number in 0..225 { expect fits(edit store, "{number}", 4000) }
  expect store.read_only_cause is none and store.checkpoint_lacked_space

  Device.capacity = none
  store.checkpoint()
  expect not store.checkpoint_lacked_space
}

test "a checkpoint that fails in another way didn't lack space" {
  var store = new_store(300_000)
  expect fits(edit store, "a", 100_000)
  expect store.checkpoint() fails :disk(:no_space)
  expect store.checkpoint_lacked_space

  Device.plan(Failure { operation: :create, times: 3 })
  expect store.checkpoint() fails :disk(:io_error)
  expect not store.checkpoint_lacked_space
}

// Passes on this many calls that change the disk, and then none, as if the process had stopped.
type Mortal { calls_left: Int }

fn Mortal.spend(edit self) fails Fault {
  @calls_left -= 1
  if @calls_left < 0 { fail Fault.write_protected }
}

Mortal is Device {
  forward acquire, is_owned_by, list, size, read

  fn create(edit self, file: FileId) fails Fault {
    @spend()
    Device.create(file)
  }

  fn write(edit self, file: FileId, at: Size, bytes: [u8]) fails Fault {
    @spend()
    Device.write(file, at, bytes)
  }

  fn flush(edit self, file: FileId) fails Fault {
    @spend()
    Device.flush(file)
  }

  fn flush_names(edit self) fails Fault {
    @spend()
    Device.flush_names()
  }

  fn truncate(edit self, file: FileId, size: Size) fails Fault {
    @spend()
    Device.truncate(file, size)
  }

  fn remove(edit self, file: FileId) -> Device.remove {
    @spend() catch fault { return :failed(fault) }
    Device.remove(file)
  }
}

data Attempt { id: TransactionId, key: Text, size: Size, outcome: Outcome }

// Opens the store, and commits and checkpoints at random until it's done or has been stopped.
fn run_process(
  options: Options,
  capacity: Size,
  edit rng: random.Rng,
  edit history: List<Attempt>,
) {
  var mortal = Mortal { calls_left: rng.below([12, 40, 400][rng.below(3)]) }
  var store = with Device = edit mortal { Store.open(options) }
  for _ in 0..rng.below(12) {
    if mortal.calls_left < 0 { return }
    check_history(store, edit history)
    if rng.below(4) == 0 {
      with Device = edit mortal {
        store.checkpoint() catch _ {}
      }

      continue
    }

    // A long key makes a checkpoint's entry large too.
    key = "{rng.below(4)}".pad_end(if rng.below(8) == 0 { capacity / 12 } else { 1 })
    size = rng.below([100, 9000, capacity / 4, capacity][rng.below(4)])
    (id, free) = (next_id(store), capacity - Device.used_bytes())
    outcome = with Device = edit mortal { put(edit store, key, "x".repeat(size)) }
    history.push(Attempt { id, key, size, outcome })
    expect mortal.calls_left < 0
      or outcome == :committed
      or (outcome == no_space and free < 3 * (key.size + size) + 65_536)
  }

  if mortal.calls_left >= 0 { check_history(store, edit history) }
}

// The store takes commits, and agrees with all that it has said.
fn check_history(store: Store, edit history: List<Attempt>) {
  expect store.read_only_cause is none
  var sizes = Map<Text, Int>()
  for edit attempt in history {
    verdict = store.settle(attempt.id)
    if attempt.outcome is :unknown(_) {
      attempt.outcome = if verdict == :committed { :committed } else { no_space }
    }

    expect verdict == if attempt.outcome == :committed { :committed } else { :failed }
    if verdict == :committed { sizes[attempt.key] = attempt.size }
  }

  expect sizes_in(store) == sizes
}

test "a store that has opened writable always does, wherever its processes are stopped" {
  set_time_limit(120s)
  seed = each(0..150)
  var rng = random.new(seed), history = List<Attempt>()
  capacity = 4000 + rng.below([100_000, 500_000][seed % 2])
  options = if seed % 5 == 0 { Options { checkpoint_after: 20_000 } } else { manual }
  Device.loss = Loss.all[seed % 3]
  Device.capacity = capacity
  if Store.open(options).read_only_cause is not none {
    expect capacity < 65_536
    return
  }

  for _ in 0..60 {
    run_process(options, capacity, edit rng, edit history)
    if rng.below(3) > 0 { Device.cut_power() }
  }

  check_history(restart(), edit history)
  expect Device.retries == 0
}

// The sizes are around the one at which a copy of the entry takes a block more than it did.
test "a commit that only just fits leaves room, wherever later processes are stopped" {
  set_time_limit(120s)
  size = 20 * 4095 - each(20..32)
  var store = new_store(1_000_000), rng = random.new(size)
  var history: List<Attempt> = [Attempt { id: next_id(store), key: "a", size, outcome: :committed }]
  expect fits(edit store, "a", size)
  capacity = Size(Device.used_bytes())
  Device.capacity = capacity
  for _ in 0..40 {
    run_process(manual, capacity, edit rng, edit history)
    if rng.below(3) > 0 { Device.cut_power() }
  }

  check_history(restart(), edit history)
}
