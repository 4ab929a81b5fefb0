import flushstore { Error, Options, Repairs, Store, Transaction }
import ../device { Device, Fault, FileId }
import ../harness/common { manual, put }
import ../simulated { Failure, Loss, Operation, SimulatedDisk }
import ./helpers { next_id, no_truncation, text_at }

with Device = SimulatedDisk.new()

// "paged" is in a page, "logged" is in the log, and "deleted" is in a page but deleted in the log.
fn store_with_pages() -> Store {
  var store = Store.open()
  expect put(edit store, "paged", "1") == :committed
    and put(edit store, "deleted", "2") == :committed
  store.checkpoint()

  var transaction = Transaction()
  transaction.put("logged", "3")
  transaction.delete("deleted")
  expect store.commit(transaction) == :committed
  store
}

fn has_its_records(store: Store) -> Bool {
  text_at(store, "paged") == "1"
    and text_at(store, "logged") == "3"
    and store.get("deleted") is none
}

test "a checkpoint keeps the records and the outcomes, and removes the old files" {
  var store = store_with_pages()
  id = next_id(store)
  expect put(edit store, "paged", "1") == :committed and has_its_records(store)
  store.checkpoint()
  expect has_its_records(store) and Device.file_ids().size == 2

  Device.cut_power()
  store = Store.open()
  expect has_its_records(store) and store.settle(id) == :committed
  expect Device.file_ids().size == 2
}

test "each visits the pages and the log together, in key order" {
  var store = store_with_pages()
  expect put(edit store, "z", "4") == :committed and put(edit store, "a", "5") == :committed
  for _ in 0..2 {
    var seen = ""
    store.each((key, value) => seen.add("{key.utf8_lossy()}={value.utf8_lossy()} "))
    expect seen == "a=5 logged=3 paged=1 z=4 "
    store.checkpoint()
  }
}

data Stopped {}

test "each passes on its visitor's failure" {
  expect store_with_pages().each((_, _) => { fail Stopped {} }) fails Stopped {}
}

test "pages whose write or flush fails are rebuilt" {
  Device.loss = each(Loss.all)
  var store = store_with_pages()
  Device.plan(Failure { operation: each(Operation.write, :flush, :flush_names), times: 2 })
  store.checkpoint()
  expect store.repairs() == Repairs { segments_rewritten: 0, page_files_rebuilt: 2 }

  Device.evict_cache()
  expect has_its_records(store)
  Device.cut_power()
  expect has_its_records(Store.open()) and Device.retries == 0
}

// The numbers are a part of the file format.
test "files that fail use up their numbers" {
  two_flushes = Failure { operation: :flush, times: 2 }
  var store = Store.open(manual)
  expect put(edit store, "a", "1") == :committed
  Device.plan(two_flushes)
  store.checkpoint()
  expect Set.of(Device.file_ids())
    == Set.of([FileId { kind: :log, number: 2 }, FileId { kind: :pages, number: 5 }])

  Device.plan(two_flushes)
  expect put(edit store, "b", "2") == :committed
  store.checkpoint()
  expect Set.of(Device.file_ids())
    == Set.of([FileId { kind: :log, number: 5 }, FileId { kind: :pages, number: 12 }])
  expect store.repairs() == Repairs { segments_rewritten: 2, page_files_rebuilt: 2 }

  Device.cut_power()
  store = Store.open(manual)
  expect text_at(store, "a") == "1" and text_at(store, "b") == "2"
}

test "a checkpoint that can't finish keeps its copies, and turns the store read-only" {
  if each(true, false) { Device.plan(no_truncation) }
  Device.loss = each(Loss.all)
  var store = store_with_pages()

  // The first flush is of the pages, and the second is of the entry that names them.
  Device.plan(Failure { operation: :flush, after: each(0, 1), times: 3 })
  expect store.checkpoint() fails Error.disk(:io_error)
  Device.evict_cache()
  expect has_its_records(store) and put(edit store, "a", "4") == :failed(:disk(:io_error))

  store.recover()
  expect put(edit store, "b", "5") == :committed
  Device.cut_power()
  store = Store.open()
  expect has_its_records(store) and store.get("a") is none and text_at(store, "b") == "5"
}

test "a store that can't write says why, and is read while the disk goes on failing" {
  if each(true, false) { Device.plan(no_truncation) }
  Device.loss = each(Loss.all)
  var store = store_with_pages()
  fault = each(Fault.io_error, :no_space, :write_protected)
  Device.plan(Failure { operation: each(Operation.write, :flush), fault, times: 1000 })
  if each(true, false) {
    expect put(edit store, "new", "4") is not :committed
  } else {
    expect store.checkpoint() fails _
  }

  Device.evict_cache()
  expect store.read_only_cause == Error.disk(fault) and has_its_records(store)
  expect store.recover() fails _
  expect store.read_only_cause == Error.disk(fault) and has_its_records(store)

  Device.cut_power()
  store = Store.open()
  expect store.read_only_cause == Error.disk(fault) and has_its_records(store)
}

test "a commit stays committed if the checkpoint after it fails" {
  var store = Store.open(Options { checkpoint_after: 1 })
  Device.plan(Failure { operation: :create, fault: :no_space, times: 1000 })
  expect put(edit store, "a", "1") == :committed
  expect store.read_only_cause == Error.disk(:no_space)
  Device.cut_power()
  expect text_at(Store.open(), "a") == "1"
}

test "a full log is followed by a checkpoint, unless that's turned off" {
  is_automatic = each(true, false)
  var store = Store.open(Options { checkpoint_after: if is_automatic { 40_960 } else { none } })
  flushes = Device.flushes
  for number in 0..25 { expect put(edit store, "key", "{number}") == :committed }
  expect Device.flushes - flushes == if is_automatic { 25 + 2 * 4 } else { 25 }
}

test "a commit is followed by a checkpoint once the log has more than 64 segments" {
  is_automatic = each(true, false)
  options = if is_automatic { Options {} } else { manual }

  // Each opening adds a segment.
  for segments in 1..=65 {
    var store = Store.open(options)
    expect Device.file_ids().size == segments
    flushes = Device.flushes
    expect put(edit store, "key", "value") == :committed
    expect Device.flushes - flushes == if is_automatic and segments == 65 { 1 + 4 } else { 1 }
  }
}

test "by default the log is full at 64 MiB" { expect Options {}.checkpoint_after == 67_108_864 }

test "opening the store for each commit doesn't pile up files" {
  for number in 0..80 {
    var store = Store.open()
    expect put(edit store, "{number}", "value") == :committed
  }

  expect Device.file_ids().size < 20 and text_at(Store.open(), "0") == "value"
}

test "space doesn't leak when each checkpoint leaves a little of the last in use" {
  var store = Store.open()
  for round in 0..20 {
    var transaction = Transaction()
    for key in round..20 { transaction.put(key.zero_pad(2), "x".repeat(4000)) }
    expect store.commit(transaction) == :committed
    store.checkpoint()
    expect Device.used_bytes() < 3 * 20 * 4000
  }
}

test "a damaged page is reported, and doesn't spread" {
  var store = store_with_pages()
  file = FileId { kind: :pages, number: 3 }
  Device.corrupt(file, 3)
  expect store.get("paged") fails Error.damaged(file)
  expect store.checkpoint() fails Error.damaged(file)
  expect text_at(store, "logged") == "3"
}

test "a store whose pages are gone doesn't open" {
  _ = store_with_pages()
  expect Device.remove(FileId { kind: :pages, number: 3 }) == :done
  expect Store.open() fails Error.disk(:missing)
}
