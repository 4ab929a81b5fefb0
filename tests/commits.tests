import flushstore { Error, Store, Transaction, TransactionId }
import ../device { Device }
import ../harness/common { manual, put }
import ../simulated { SimulatedDisk }
import ./helpers { next_id, records_in, text_at }

with Device = SimulatedDisk.new()

test "a transaction's changes apply in order, and survive a power cut" {
  var store = Store.open()
  expect put(edit store, "gone", "soon") == :committed

  var transaction = Transaction()
  transaction.put("a", "1")
  transaction.put("a", "2")
  transaction.put("", "")
  transaction.delete("gone")
  expect store.commit(transaction) == :committed

  for _ in 0..3 {
    expect text_at(store, "a") == "2" and text_at(store, "") == ""
    expect store.get("gone") is none and store.get("never") is none
    Device.cut_power()
    store = Store.open()
  }
}

test "a healthy commit costs one flush, whatever its size" {
  var store = Store.open()
  for size in [0, 1, 5000, 100_000, 1] {
    flushes = Device.flushes
    expect put(edit store, "key", "x".repeat(size)) == :committed
    expect Device.flushes == flushes + 1
  }
}

test "a transaction with no changes commits as any other does" {
  var store = Store.open(manual), accepting = Transaction(), ids = List<TransactionId>()
  accepting.accept_losses()
  for transaction in [Transaction(), accepting] {
    ids.push(next_id(store))
    flushes = Device.flushes
    expect store.commit(transaction) == :committed and Device.flushes == flushes + 1
  }

  Device.cut_power()
  store = Store.open(manual)
  expect ids[0] != ids[1] and ids.all(id => store.settle(id) == :committed)
  expect records_in(store).is_empty() and store.lost_ranges().is_empty()
}

test "an id that was saved before a crash can be settled" {
  var store = Store.open()
  used = next_id(store)
  expect store.settle(used) == :unknown
  expect put(edit store, "a", "1") == :committed
  unused = next_id(store)

  Device.cut_power()
  store = Store.open()
  expect put(edit store, "b", "2") == :committed
  expect store.settle(used) == :committed and store.settle(unused) == :failed
}

test "a store that has been opened again can't be used through its old handle" {
  var first = Store.open(), second = Store.open()
  expect put(edit second, "a", "1") == :committed
  expect put(edit first, "b", "2") == :failed(:replaced)
  expect first.get("a") fails Error.replaced
  expect first.recover() fails Error.replaced

  third = Store.open()
  expect text_at(third, "a") == "1" and third.get("b") is none
}

test "a store doesn't write to another store's device" {
  var store = Store.open()
  id = next_id(store)
  var other = SimulatedDisk.new()
  with Device = edit other { expect put(edit store, "a", "1") == :failed(:replaced) }
  expect other.file_ids().is_empty()

  store.recover()
  expect put(edit store, "b", "2") == :committed and store.settle(id) == :failed
}
