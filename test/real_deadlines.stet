// Checkpoints in a task that has run out of time, on real files.

import flushstore { Options, Store }
import io
import tasks
import flushstore/device { Device }
import ../harness/common { check, folder, put }

const path: Path = "tmp/real_deadlines"

// What has the time limit. A task can only go on waiting for 5 s after one, even to clean up.
type Limited = checkpoints | commits | long_task

fn value_of(round: Int) -> Text { "{round}".pad_end(1_000_000) }

fn commit(edit store: Store, round: Int) {
  check(put(edit store, "a", value_of(round)) is :committed, "each commit gets through")
}

fn overwrite(edit store: Store, limited: Limited) {
  match limited {
    :checkpoints => {
      for round in 0..10 {
        commit(edit store, round)
        tasks.limit_waits(0s, () => store.checkpoint())
      }
    }
    :commits => {
      for round in 0..10 { tasks.limit_waits(0s, () => commit(edit store, round)) }
    }
    :long_task => {
      tasks.limit_waits(0s, () => {
        _ = tasks.uncanceled(1m, () => tasks.sleep(5.1s))
        for round in 0..10 { commit(edit store, round) }
      })
    }
  }
}

fn main() {
  for limited in Limited.all {
    io.remove_tree(path)
    options = Options { checkpoint_after: if limited is :checkpoints { none } else { 500_000 } }
    with Device = folder(path) {
      var store = Store.open(options)
      overwrite(edit store, limited)
      bytes = io.list(path).sum(entry => entry.stat.size)
      if bytes >= 1_200_000 {
        panic("with a limit on {limited}, the files hold {bytes} bytes")
      }
    }

    with Device = folder(path) {
      if Store.open().get("a") != copy value_of(9).bytes { panic("the last value is gone") }
    }
  }

  io.remove_tree(path)
}
