// A task that has run out of time, or been canceled, can't wait to list or remove files.

import flushstore { Error, Store }
import tasks
import ../device { Device, FileId }
import ../harness/common { manual, put }
import ../simulated { Failure, Operation, SimulatedDisk }
import ./helpers { no_truncation, records_in }

test "a checkpoint that's canceled or late still removes the old files"
    with Device = SimulatedDisk.new() {
  var store = Store.open(manual)
  expect put(edit store, "a", "1") == :committed
  if each(true, false) {
    tasks.limit_waits(0s, () => store.checkpoint())
  } else {
    tasks.cancel_when(
      () => {
        expect tasks.sleep(1h) == :canceled
        store.checkpoint()
      },
      () => {},
    )
  }

  expect Device.file_ids().size == 2
}

test "late checkpoints that lack space leave the store writable, and take no more of it"
    with Device = SimulatedDisk.new() {
  set_time_limit(120s)
  Device.capacity = each(250..=400) * 1000
  var store = Store.open(manual)
  expect put(edit store, "a", "x".repeat(100_000)) == :committed
  tasks.limit_waits(0s, () => {
    store.checkpoint() catch Error.disk(:no_space) {}
    (bytes, files) = (Device.used_bytes(), Device.file_ids().size)
    for _ in 0..3 {
      store.checkpoint() catch Error.disk(:no_space) {}
    }

    expect store.read_only_cause is none
    expect not store.checkpoint_lacked_space
      or (Device.used_bytes() <= bytes + 8192 and Device.file_ids().size <= files + 1)
  })
}

// Makes this many waits, and then no more, even for a cleanup.
type Hurried { waits_left: Int }

Hurried is Device {
  forward acquire, is_owned_by, size, read, create, write, flush, flush_names, truncate

  fn list(edit self) -> Device.list {
    @waits_left -= 1
    if @waits_left < 0 { :canceled } else { Device.list() }
  }

  fn remove(edit self, file: FileId) -> Device.remove {
    @waits_left -= 1
    if @waits_left < 0 { :canceled } else { Device.remove(file) }
  }
}

type Call = commit | checkpoint | recover | reopen | cut_power
type Few = Int where 0 <= it <= 3

// Each call may leave files behind, since it fails, or can't free them, or runs out of time.
data Step { call: Call, waits: Few, failure: (Operation, Few, Few)?, can_truncate: Bool }
type Steps = List<Step> where it.size <= 8

fn try_to_open(edit store: Store) -> Bool {
  store = Store.open(manual) catch _ { return false }
  true
}

fn run(edit disk: SimulatedDisk, steps: [Step]) -> Store {
  var store = with Device = edit disk { Store.open(manual) }
  for index, step in steps {
    if step.call is :cut_power { disk.cut_power() }
    if step.failure is some((operation, after, times)) {
      disk.plan(Failure { operation, after, times })
    }

    if not step.can_truncate { disk.plan(no_truncation) }
    var is_open = true
    with Device = edit disk, Device = Hurried { waits_left: step.waits } {
      match step.call {
        :commit => { _ = put(edit store, "{index % 3}", "{index}".pad_end(3000)) }
        :checkpoint => store.checkpoint() catch _ {}
        :recover => store.recover() catch _ {}
        :reopen | :cut_power => { is_open = try_to_open(edit store) }
      }
    }

    disk.heal()
    with Device = edit disk {
      if is_open { store.recover() } else { store = Store.open(manual) }
    }
  }

  store
}

test "a checkpoint frees as much without time as with it, whatever came before" (steps: Steps) {
  var patient_disk = SimulatedDisk.new(), disk = SimulatedDisk.new()
  var patient = run(edit patient_disk, steps), store = run(edit disk, steps)
  records = with Device = edit patient_disk {
    patient.checkpoint()
    records_in(patient)
  }

  with Device = edit disk, Device = Hurried { waits_left: each(0..3) } { store.checkpoint() }
  expect disk.used_bytes() == patient_disk.used_bytes()

  // The next one that has time removes the empty files.
  with Device = edit patient_disk { patient.checkpoint() }
  with Device = edit disk { store.checkpoint() }
  expect disk.file_ids().size == patient_disk.file_ids().size

  disk.cut_power()
  with Device = edit disk { expect records_in(Store.open(manual)) == records }
}
