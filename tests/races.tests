import flushstore { Error, Options, Store }
import sim
import tasks
import ../device { Device, FileId }
import ../simulated { SimulatedDisk }
import ./helpers { put }

with Device = SimulatedDisk.new()

// Lets other tasks run during the two operations that may wait.
type SlowDevice {}

SlowDevice is Device {
  forward acquire, is_owned_by, size, read, create, write, flush, flush_names, truncate

  fn list(self) -> Device.list {
    pause()
    Device.list()
  }

  fn remove(self, file: FileId) -> Device.remove {
    pause()
    Device.remove(file)
  }
}

fn pause() { _ = Timer.sleep(Duration.from_ms(Sim.below(4))) }

// Opens the store as its own, and returns the keys that it was told are committed.
fn commit_some(task: Int) -> List<Text> {
  pause()
  var store = Store.open(Options { checkpoint_after: 8192 }) catch Error.replaced { return [] }
  ["a{task}", "b{task}", "c{task}"].filter(key => {
    pause()
    put(edit store, key, "value") is :committed
  })
}

test "tasks that open one store at the same time don't cut off each other's commits" {
  committed = with Device = SlowDevice {} {
    simulate(only: [], () => tasks.map_index(3, task => commit_some(task)))
  }

  Device.cut_power()
  var found = List<Text>()
  Store.open().each((key, _) => found.push(key.utf8_lossy()))
  expect found == committed.flat_map(keys => keys).sorted() and found.size >= 3
}
