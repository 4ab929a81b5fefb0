// Someone removes a file of an open store.

import flushstore { Error, Store }
import io
import random
import system { FakeDisk }
import ../device { Device, Fault, FileId }
import ../harness/common { folder, manual, put }
import ../simulated { Failure, Loss, Operation, SimulatedDisk }
import ./helpers { move_to, records_in, restart_on }

fn store_with_a_page() -> Store {
  var store = Store.open(manual)
  expect put(edit store, "a", "1") == :committed
  store.checkpoint()
  store
}

test "a store that has no room to make itself whole stays read-only until it has"
    with Device = SimulatedDisk.new() {
  var store = store_with_a_page()
  expect put(edit store, "b", "x".repeat(100_000)) == :committed
  expect Device.remove(FileId { kind: :log, number: 2 }) == :done
  Device.capacity = each(20_000, 100_000, 160_000)
  expect put(edit store, "c", "3") == :failed(:disk(:missing))
  for _ in 0..50 {
    expect store.recover() fails Error.disk(:no_space)
    expect store.read_only_cause == Error.disk(:missing) and Device.file_ids().size <= 4
  }

  expect put(edit store, "d", "4") == :failed(:disk(:missing))
  Device.capacity = none
  store.recover()
  Device.cut_power()
  expect records_in(Store.open()).keys() == ["a", "b"]
}

test "a log that's replaced by an older copy of itself isn't relied on"
    with Fs, Disk, FileInfo, FileControl = FakeDisk.new() {
  with Device = folder("data") {
    var store = store_with_a_page()
    older = io.read("data/00000002.log.flushstore")
    expect put(edit store, "b", "2") == :committed
    io.save("data/00000002.log.flushstore", older)
    expect put(edit store, "c", "3") == :failed(:disk(:missing))
    expect put(edit store, "d", "4") == :committed
  }

  with Device = folder("data") { expect records_in(Store.open()).keys() == ["a", "b", "d"] }
}

test "a store that has lost a page file stays read-only until the file is back"
    with Fs, Disk, FileInfo, FileControl = FakeDisk.new() {
  with Device = folder("data") {
    var store = store_with_a_page()
    io.rename("data/00000003.pages.flushstore", "taken")
    store.checkpoint()
    expect put(edit store, "b", "2") == :failed(:disk(:missing))
    expect store.recover() fails Error.disk(:missing)

    io.rename("taken", "data/00000003.pages.flushstore")
    store.recover()
    expect put(edit store, "c", "3") == :committed
  }

  with Device = folder("data") { expect records_in(Store.open()).keys() == ["a", "c"] }
}

// Notes whether the disk has shown that a file is gone, by an error or by a list that lacks it.
type Witness {
  removed: FileId? = none,
  has_told: Bool = false,

  // A write to the removed file gives this in place of `missing`, and so tells nothing.
  write_fault: Fault,
}

fn Witness.hear(edit self, file: FileId, fault: Fault) -> Fault {
  if file == @removed and fault is :missing { @has_told = true }
  fault
}

Witness is Device {
  forward acquire, is_owned_by, create, flush, flush_names, remove

  fn list(edit self) -> Device.list {
    listed = Device.list()
    if listed is :ok(_) and @removed is not none { @has_told = true }
    listed
  }

  fn size(edit self, file: FileId) -> Size fails Fault {
    Device.size(file) catch fault { fail @hear(file, fault) }
  }

  fn read(edit self, file: FileId, at: Size, size: Size) -> List<u8> fails Fault {
    Device.read(file, at, size) catch fault { fail @hear(file, fault) }
  }

  fn write(edit self, file: FileId, at: Size, bytes: [u8]) fails Fault {
    if file == @removed { fail @hear(file, @write_fault) }
    Device.write(file, at, bytes)
  }

  fn truncate(edit self, file: FileId, size: Size) fails Fault {
    Device.truncate(file, size) catch fault { fail @hear(file, fault) }
  }
}

unique type Run {
  disk: SimulatedDisk,
  witness: Witness,
  store: Store,
  rng: random.Rng,
  committed: Map<Text, Text> = Map(),
}

// Makes a commit, a checkpoint or a recovery, while some calls fail.
fn Run.step(edit self, number: Int) {
  for _ in 0..@rng.below(3) {
    @disk.plan(Failure {
      operation: Operation.all[@rng.below(Operation.all.size)],
      fault: if @rng.below(2) == 0 { :io_error } else { :no_space },
      after: @rng.below(3),
      times: 1 + @rng.below(4),
    })
  }

  with Device = edit @disk, Device = edit @witness {
    match @rng.below(5) {
      0 => @store.checkpoint() catch _ {}
      1 => {
        @store.recover() catch _ { expect @store.read_only_cause is not none }
      }
      else => {
        key = "{number % 4}"
        if put(edit @store, key, "{number}") is :committed { @committed[key] = "{number}" }
      }
    }
  }

  @disk.heal()
}

fn Run.remove_a_file(edit self) {
  files = @disk.file_ids()
  file = files[@rng.below(files.size)]
  @witness.removed = file
  with Device = edit @disk {
    expect Device.remove(file) == :done
    Device.flush_names()
  }
}

fn check_restart(take disk: SimulatedDisk, committed: Map<Text, Text>) {
  store = restart_on(edit disk)
  with Device = edit disk { expect records_in(store) == committed }
}

test "once the disk has said that a file is gone, the store is whole or read-only" {
  set_time_limit(120s)
  seed = each(0..600)
  var disk = SimulatedDisk.new(seed, Loss.all[seed % 3])
  store = with Device = edit disk { Store.open(manual) }
  witness = Witness { write_fault: each(Fault.missing, :io_error) }
  var run = Run { disk, witness, store, rng: random.new(seed) }
  for number in 0..seed % 10 { run.step(number) }
  run.remove_a_file()
  for number in 10..10 + seed % 7 {
    run.step(number)
    if run.witness.has_told and run.store.read_only_cause is none {
      check_restart(copy run.disk, run.committed)
    }
  }

  // Without its log, it still has every record.
  if run.witness.removed?.kind == :log {
    var spare = SimulatedDisk.new()
    with Device = edit run.disk {
      expect records_in(run.store) == run.committed
      move_to(edit run.store, edit spare)
    }

    check_restart(spare, run.committed)
  }
}
