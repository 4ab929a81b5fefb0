// Runs the store on a failing disk, beside a plain list of what each transaction was told.

import flushstore { Error, Options, Store, Transaction, TransactionId, Verdict }
import random
import ../device { Device, Fault, block_size }
import ../simulated { Failure, Loss, Operation, SimulatedDisk }
import ./helpers { lists_of, move_to, no_truncation, records_in, visited }

type Key = a | b | c | d

// Two medium values don't fit in a page, and a large one spans blocks.
table Value | size: Size {
  small     | 10
  medium    | 2500
  large     | 9000
}

// A change with no value is a deletion.
data Change { key: Key, value: Value? }

// A move's failures are those of the new disk.
type Action =
  | commit(List<Change>)
  | checkpoint
  | recover
  | reopen
  | evict
  | cut_power
  | move(List<Failure>)

// The failures and the limit on free space last for just this step. A failure that goes on long
// enough is the same as the process being killed.
data Step { action: Action, failures: List<Failure> = [], free_bytes: u16? = none }
type Steps = List<Step> where it.size <= 12

data Attempt { id: TransactionId?, changes: List<(Text, Text?)>, verdict: Verdict, cause: Error? }

unique type World {
  disk: SimulatedDisk,
  spare: SimulatedDisk = SimulatedDisk.new(),  // It keeps what failed moves have left on it.
  can_truncate: Bool = true,
  store: Store? = none,  // It's none after an open that failed.
  history: List<Attempt> = [],

  // The store was read-only when it opened, and hasn't recovered.
  is_unrecovered: Bool = false,

  // How many attempts came before the latest fence or checkpoint, and the latest one before that.
  fenced: Size = 0,
  fenced_twice: Size = 0,
}

const options = Options { checkpoint_after: 20_000 }

fn World.run(edit self, step: Step) {
  failures = if @can_truncate { step.failures } else { step.failures + [no_truncation] }
  for failure in failures { @disk.plan(failure) }
  @disk.capacity = step.free_bytes.map(free => @disk.used_bytes() + free)
  if step.action is :evict { @disk.evict_cache() }
  if step.action is :cut_power { @disk.cut_power() }

  (used_bytes, was_open) = (@disk.used_bytes(), @store is not none)
  with Device = edit @disk {
    if step.action is :reopen | :cut_power or @store is none {
      @store = Store.open(options) catch error {
        expect error is :disk(_) and not step.failures.is_empty()
        none
      }

      @is_unrecovered = @store is some(store) and store.read_only_cause is not none
    }
  }

  if step.action is :move(planned) { @move(planned) } else { @act(step.action) }
  if was_open and failures.all(failure => failure.operation is not (none | some(:truncate))) {
    @check_space(step.action, growth: @disk.used_bytes() - used_bytes)
  }

  // Nothing can be written from here on, which mustn't get in the way of reading.
  @disk.heal()
  refuse_writes(edit @disk)
  @check(
    is_recovery: step.action is :recover | :reopen | :cut_power
      and step == Step { action: step.action }
  )

  @disk.heal()
  @disk.capacity = none
}

fn refuse_writes(edit disk: SimulatedDisk) {
  for operation in [Operation.create, :write, :flush, :flush_names, :truncate, :remove] {
    disk.plan(Failure { operation, times: 1000 })
  }
}

fn World.act(edit self, action: Action) {
  edit store = @store else return
  was_read_only = store.read_only_cause is not none
  saved_id = store.next_id()
  var has_fenced = false, lacked_space = false, lacked_file = false
  with Device = edit @disk {
    match action {
      :commit(changes) => {
        attempt = commit(edit store, changes, @history.size)
        expect attempt.id is none or @history.all(earlier => earlier.id != attempt.id)
        has_fenced = attempt.verdict is :failed
        lacked_space = attempt.cause == Error.disk(:no_space)
        lacked_file = attempt.cause == Error.disk(:missing)
        @history.push(attempt)
      }
      :checkpoint => {
        store.checkpoint() catch cause {
          lacked_space = cause == Error.disk(:no_space)
          expect store.read_only_cause is not none or lacked_space
        }

        if store.read_only_cause is none and not lacked_space { @fenced = @history.size }
        has_fenced = true
      }
      :recover => {
        lacked_space = store.read_only_cause == Error.disk(:no_space)
        lacked_file = store.read_only_cause == Error.disk(:missing)
        store.recover() catch _ { expect store.read_only_cause is not none }

        // After a read-only open, it copies the last entry in place of writing a fence.
        has_fenced = was_read_only and not @is_unrecovered
      }
      :reopen | :evict | :cut_power | :move(_) => {}
    }
  }

  if store.read_only_cause is none {
    @is_unrecovered = false
    expect action is :commit(_) or was_read_only or store.next_id() == saved_id

    // A fence that's written for lack of space or of a file may replace the one before it.
    if has_fenced and not lacked_space and not lacked_file { @fenced_twice = @fenced }
    if has_fenced { @fenced = @history.size }
  }
}

// If the move succeeds, the world goes on with the new disk.
fn World.move(edit self, failures: [Failure]) {
  edit store = @store else return
  var healed = copy @disk
  healed.heal()
  shown = with Device = edit healed { records_in(store) }

  @spare.loss = @disk.loss
  for failure in failures { @spare.plan(failure) }
  var has_moved = true
  with Device = edit @disk {
    move_to(edit store, edit @spare) catch cause {
      expect cause is :old_device(:disk(_))
        or (cause is :new_device(:disk(_)) and not failures.is_empty())
      has_moved = false
    }
  }

  @spare.heal()
  if @history.size % 2 == 0 { @spare.cut_power() }
  expect @spare.retries == 0
  if not has_moved and @spare.file_ids().is_empty() { return }
  with Device = edit @spare {
    moved = Store.open(options) catch Error.unfinished {
      expect not has_moved
      return
    }

    expect moved.read_only_cause is none and records_in(moved) == shown
    if has_moved { store = moved }
  }

  whole = replace(edit @spare, SimulatedDisk.new(@history.size))
  if has_moved {
    (@disk, @is_unrecovered) = (whole, false)
    (@fenced, @fenced_twice) = (@history.size, @history.size)
  }
}

// Each value holds its transaction's serial number, so that a stray one is noticed.
fn commit(edit store: Store, changes: [Change], serial: Int) -> Attempt {
  texts = changes.map(
    change => (copy change.key.name, change.value.map(value => "{serial}".pad_end(value.size)))
  )
  var transaction = Transaction()
  for (key, value) in texts {
    if value is some(text) { transaction.put(key, text) } else { transaction.delete(key) }
  }

  id = store.next_id()
  outcome = store.commit(transaction)
  verdict: Verdict = match outcome {
    :committed => :committed
    :failed(_) => :failed
    :unknown(unknown_id) => {
      expect unknown_id == id and store.read_only_cause is not none
      :unknown
    }
  }

  if id is some(used) { expect store.settle(used) == verdict } else { expect verdict == :failed }
  Attempt {
    id,
    changes: texts,
    verdict,
    cause: if outcome is :failed(cause) { cause } else { none },
  }
}

// What fails has to give its space back, all but a fence, or trying it again would fill the disk.
// But a store whose log is missing makes a checkpoint, which removals.tests tries again and again.
fn World.check_space(self, action: Action, growth: Int) {
  missing = Error.disk(:missing)
  match action {
    :commit(_) if @history.last()?.cause == missing => {}
    :recover if @store?.read_only_cause == missing => {}
    :commit(_) => expect @history.last()?.verdict == :committed or growth <= block_size
    :recover | :reopen | :cut_power => expect @store?.next_id() is not none or growth <= 0
    :checkpoint | :evict | :move(_) => {}
  }
}

fn World.check(edit self, is_recovery: Bool) {
  expect @disk.retries == 0
  if is_recovery {
    expect @store is some(store) and store.read_only_cause is none
  }

  if @store is some(store) {
    doubted = if @is_unrecovered { @doubted_by_read_only_open() } else { [] }
    with Device = edit @disk { check_store(store, edit @history, doubted) }
  }

  // A restart onto a disk that still can't be written leaves the records there to be read.
  var failing = copy @disk, told = copy @history
  if @history.size % 2 == 0 { failing.cut_power() }
  with Device = edit failing {
    store = Store.open(options)
    expect store.read_only_cause is not none
    check_store(store, edit told, @doubted_by_read_only_open())
  }

  // Whatever has been said so far has to survive a power cut right now, with any luck.
  for loss in Loss.all {
    var disk = copy @disk, history = copy @history
    disk.heal()
    disk.capacity = none
    disk.loss = loss
    disk.cut_power()
    with Device = edit disk {
      store = Store.open(options)
      expect store.read_only_cause is none
      check_store(store, edit history, [])
    }
  }
}

// Returns the settled attempts that a store which opens read-only may call unknown: the last one
// that committed, unless a fence has followed it, and the failed ones since, unless two have.
fn World.doubted_by_read_only_open(self) -> List<Size> {
  last_commit = @history.find_last_where(attempt => attempt.verdict is :committed) else 0
  List.filled_by(@history.size, index => Size(index)).filter(index => {
    index >= last_commit
      and index >= if @history[index].verdict is :committed { @fenced } else { @fenced_twice }
  })
}

// Settles what it can in the history, and compares the store with that. An attempt that has been
// settled may only be unknown again if its index is in `doubted`.
fn check_store(store: Store, edit history: List<Attempt>, doubted: [Size]) {
  for index, edit attempt in history {
    verdict = store.settle(attempt.id else continue)
    if verdict is :unknown {
      expect store.read_only_cause is not none
      expect attempt.verdict is :unknown or doubted.has(index)
    } else {
      expect attempt.verdict == verdict or attempt.verdict is :unknown
      attempt.verdict = verdict
    }
  }

  var found = Map<Text, Text>()
  store.each((key, value) => {
    expect found.put(key.utf8_lossy(), value.utf8_lossy()) is none
  })

  expect found.keys().is_sorted()
  for key in Key.all {
    expect store.get(key.name)?.utf8_lossy() == found.get(key.name)
  }

  expect lists_of(store, limit: 1 + history.size % 3).flat_map(list => list) == visited(store)
  expect found == records(history, [:committed])
    or found == records(history, [:committed, :unknown])
}

fn records(history: [Attempt], counted: [Verdict]) -> Map<Text, Text> {
  var all = Map<Text, Text>()
  for attempt in history {
    if not counted.has(attempt.verdict) { continue }
    for (key, value) in attempt.changes {
      if value is some(text) { all[key] = text } else { all.swap_remove(key) }
    }
  }

  all
}

test "the store agrees with the model on any steps" (steps: Steps, seed: u8, loss: Loss) {
  var world = World { disk: SimulatedDisk.new(seed, loss), can_truncate: each(true, false) }
  for step in steps { world.run(step) }
}

fn pick<T: Copy>(edit rng: random.Rng, choices: [T]) -> T { choices[rng.below(choices.size)] }

fn random_step(edit rng: random.Rng) -> Step {
  changes = List.filled_by(1 + rng.below(3), _ => Change {
    key: pick(edit rng, Key.all),
    value: if rng.below(4) == 0 { none } else { pick(edit rng, Value.all) },
  })

  others = [Action.checkpoint, :recover, :recover, :reopen, :reopen, :evict, :cut_power]
  action: Action = if rng.below(2) == 0 { :commit(changes) } else { pick(edit rng, others) }
  failures = List.filled_by(rng.below(3), _ => Failure {
    operation: pick(edit rng, [none, some(Operation.flush), some(pick(edit rng, Operation.all))]),
    fault: pick(edit rng, [Fault.io_error, :io_error, :io_error, :no_space, :write_protected]),
    after: rng.below(pick(edit rng, [2, 16])),
    times: pick(edit rng, [1, 2, 3, 4, 1000]),
  })

  Step {
    action,
    failures,
    free_bytes: if rng.below(10) == 0 { u16(rng.below(20_000)) } else { none },
  }
}

// Generated steps are few, and their failures seldom fall on a call. These are long and unlucky.
test "the store agrees with the model through long runs of failures" {
  set_time_limit(120s)
  seed = each(0..30)
  disk = SimulatedDisk.new(seed, Loss.all[seed % 3])
  var rng = random.new(seed), world = World { disk, can_truncate: each(true, false) }
  for _ in 0..60 { world.run(random_step(edit rng)) }
}

test "the store agrees with the model when the disk says that files are missing" {
  set_time_limit(120s)
  seed = each(0..30)
  var rng = random.new(seed), world = World { disk: SimulatedDisk.new(seed, Loss.all[seed % 3]) }
  for _ in 0..60 {
    var step = random_step(edit rng)
    if edit step.failures.get(0) is some(failure) { failure.fault = :missing }
    world.run(step)
  }
}

test "the store agrees with the model through moves that fail and are tried again" {
  set_time_limit(120s)
  seed = each(0..30)
  var rng = random.new(seed), world = World { disk: SimulatedDisk.new(seed, Loss.all[seed % 3]) }
  for _ in 0..60 {
    var step = random_step(edit rng)
    if rng.below(3) == 0 { step.action = :move(random_step(edit rng).failures) }
    world.run(step)
  }
}

fn commit_of(key: Key, value: Value) -> Action { :commit([Change { key, value }]) }

// The commit that's tried fills the log, so with its checkpoint it makes 16 calls.
test "a failure at any call of a commit and its checkpoint is survived" {
  set_time_limit(120s)
  var world = World { disk: SimulatedDisk.new(loss: each(Loss.all)) }
  for action in [commit_of(:a, :medium), :checkpoint, commit_of(:b, :large)] {
    world.run(Step { action })
  }

  // A failed write is followed by a truncation, so it takes four failures to spoil three segments.
  failure = Failure { after: each(0..=17), times: each(1, 3, 4, 1000) }
  world.run(Step { action: commit_of(:a, :large), failures: [failure] })
  world.run(Step { action: each(Action.recover, :reopen) })
}

test "a failure at any call of recovery is survived, with a commit left in the cache" {
  set_time_limit(120s)
  var world = World { disk: SimulatedDisk.new(loss: each(Loss.all)) }
  world.run(Step { action: commit_of(:a, :small) })
  world.run(Step {
    action: commit_of(:b, :large),
    failures: [
      Failure { operation: :flush },
      no_truncation,
      Failure { operation: :create, times: 1000 },
    ],
  })

  expect world.history[1].verdict == :unknown
  world.run(Step {
    action: :reopen,
    failures: [Failure { after: each(0..=13), times: each(1, 1000) }],
  })

  world.run(Step { action: :evict })
  world.run(Step { action: each(Action.recover, :reopen) })
}
