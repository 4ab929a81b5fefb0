// The program that the scripts about file handles run on real files, once for each job.

import flushstore { Error, Store }
import io
import flushstore/device { Device, OldDevice, ThisDevice }
import ./common { check, folder, manual, put, salvage_to }

fn commit(edit store: Store, key: Str) {
  check(put(edit store, key, key.pad_end(3000)) is :committed, "{key} commits")
}

// A visit fails if any range is lost.
fn check_records(store: Store, count: Int) {
  var seen = 0
  store.each((key, value) => {
    check(value == key.utf8_lossy().pad_end(3000).bytes, "each value is right")
    seen += 1
  })

  check(seen == count, "there are {count} records")
}

fn check_store(path: Path, count: Int) {
  with Device = folder(path) {
    store = Store.open(manual)
    check(store.read_only_cause is none, "it opens writable")
    check_records(store, count)
  }
}

fn make(path: Path, count: Int) {
  with Device = folder(path) {
    var store = Store.open(manual)
    for number in 0..count {
      commit(edit store, "k{number.zero_pad(3)}")
      store.checkpoint()
    }
  }
}

fn use_store(path: Path, count: Int) {
  with Device = folder(path) {
    var store = Store.open(manual)
    check(store.read_only_cause is none, "it opens writable")
    check_records(store, count)
    keys = store.list("k010", limit: 2).map(record => record.key.utf8_lossy())
    check(keys == ["k010", "k011"], "a listing is right")

    commit(edit store, "z")
    store.checkpoint()
    check(store.read_only_cause is none, "it's still writable")
    check_records(store, count + 1)
  }

  check_store(path, count + 1)
}

fn fail_to_commit(path: Path) {
  with Device = folder(path) {
    var store = Store.open(manual)
    check(put(edit store, "z", "z") == :failed(:disk(:no_handles)), "the commit lacks a handle")
  }
}

fn take_every_handle() -> List<io.File> {
  var files = List<io.File>()
  loop {
    files.push(io.open("few_handles") catch io.Error { reason: :too_many, .. } { return files })
  }
}

fn check_cause(cause: Error) {
  check(cause != Error.disk(:folder_moved), "it doesn't say that the folder has moved")
}

fn starve(path: Path, count: Int) {
  with Device = folder(path) {
    var store = Store.open(manual), taken = take_every_handle()
    commit(edit store, "z")
    store.checkpoint() catch cause { check_cause(cause) }
    store.recover() catch cause { check_cause(cause) }
    check_records(store, count + 1) catch cause { check_cause(cause) }
    if store.read_only_cause is some(cause) { check_cause(cause) }

    taken.clear()
    store.recover()
    commit(edit store, "y")
  }

  check_store(path, count + 2)
}

// Prints "moved", or why the move failed.
fn salvage(path: Path) {
  with Device = folder(path), OldDevice = ThisDevice {} {
    var store = Store.open(manual)
    salvage_to(edit store, "new") catch cause {
      Console.print("{cause}")
      return
    }
  }

  Console.print("moved")
}

// Puts the folder `other` in the place of `store` for a while.
fn swap_folder(path: Path, count: Int) {
  with Device = folder(path) {
    var store = Store.open(manual), cause: Error? = none
    io.rename("store", "away")
    io.rename("other", "store")
    store.checkpoint() catch error { cause = error }
    check(cause == Error.disk(:folder_moved), "it says that the folder has moved")

    io.rename("store", "other")
    io.rename("away", "store")
    store.recover()
    check_records(store, count)
  }
}

fn rename_folder(path: Path, count: Int) {
  with Device = folder(path), OldDevice = ThisDevice {} {
    var store = Store.open(manual)
    io.rename("store", "away")
    check_records(store, count)
    salvage_to(edit store, "new")
  }

  check_store("new", count)
}

fn main() {
  [job, name, number] = Env.args() else panic("usage: few_handles JOB FOLDER RECORDS")
  path: Path = "{name}"
  count = number.to_int() else panic("RECORDS is a number")
  match "{job}" {
    "make" => make(path, count)
    "check" => check_store(path, count)
    "use" => use_store(path, count)
    "lack" => fail_to_commit(path)
    "starve" => starve(path, count)
    "salvage" => salvage(path)
    "swap" => swap_folder(path, count)
    "rename" => rename_folder(path, count)
    else => panic("there's no such job")
  }
}
