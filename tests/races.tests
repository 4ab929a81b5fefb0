import flushstore { Error, MoveError, Options, Store }
import sim
import tasks
import ../device { Device, Fault, FileId, OldDevice, ThisDevice }
import ../harness/common { put }
import ../simulated { SimulatedDisk }
import ./helpers { records_in }

with Device = SimulatedDisk.new()

// Lets other tasks run during the two operations that may wait.
type SlowDevice {}

SlowDevice is Device {
  forward acquire, is_owned_by, size, read, create, write, flush, flush_names, truncate

  fn list(self) -> Device.list {
    pause()
    Device.list()
  }

  fn remove(self, file: FileId) -> Device.remove {
    pause()
    Device.remove(file)
  }
}

fn pause() { _ = Timer.sleep(Duration.from_ms(Sim.below(4))) }

// Opens the store as its own, and returns the keys that it was told are committed.
fn commit_some(task: Int) -> List<Text> {
  pause()
  var store = Store.open(Options { checkpoint_after: 8192 }) catch Error.replaced { return [] }
  ["a{task}", "b{task}", "c{task}"].filter(key => {
    pause()
    put(edit store, key, "value") is :committed
  })
}

test "tasks that open one store at the same time don't cut off each other's commits" {
  committed = with Device = SlowDevice {} {
    simulate(only: [], () => tasks.map_index(3, task => commit_some(task)))
  }

  Device.cut_power()
  var found = List<Text>()
  Store.open().each((key, _) => found.push(key.utf8_lossy()))
  expect found == committed.flat_map(keys => keys).sorted() and found.size >= 3
}

// Moves a store of its own onto the shared disk, and returns its key if that succeeded.
fn move_in(task: Int) -> List<Text> {
  var disk = SimulatedDisk.new()
  var store = with Device = edit disk { Store.open() }
  with Device = edit disk { expect put(edit store, "m{task}", "value") == :committed }
  pause()
  with OldDevice = NoPages {} {
    store.move() catch MoveError.new_device(:holds_store | :replaced) { return [] }
  }

  ["m{task}"]
}

// Stands for the disk of a store that has no pages to read.
type NoPages {}

NoPages is OldDevice {
  fn is_owned_by(self, _owner: Int) -> Bool { true }
  fn read(self, _file: FileId, _at: Size, _size: Size) -> List<u8> fails Fault {
    fail Fault.missing
  }
}

test "of tasks that move onto one disk or make a store there, none overwrites another" {
  kept = with Device = SlowDevice {} {
    simulate(only: [], () => tasks.map_index(3, task => {
      if task > 0 {
        move_in(task)
      } else {
        commit_some(task) catch Error.unfinished { [] }
      }
    }))
  }

  Device.cut_power()
  found = records_in(Store.open()).keys() catch Error.unfinished { [] }
  expect found == kept.flat_map(keys => keys)
}

fn salvage_slowly() {
  var store = Store.open() catch Error.replaced { return }
  if put(edit store, "a", "value") is not :committed { return }
  store.checkpoint() catch Error.replaced { return }
  with Device = SimulatedDisk.new() {
    with Device = SlowDevice {} {
      store.move(salvage: true) catch MoveError.old_device(:replaced) { return }
    }

    expect records_in(Store.open()).has("a")
  }
}

test "a salvage loses nothing to a task that opens the old store and frees its pages"
    with OldDevice = ThisDevice {} {
  simulate(only: [], () => tasks.each_index(2, task => {
    if task == 0 { salvage_slowly() } else { _ = commit_some(task) }
  }))
}
