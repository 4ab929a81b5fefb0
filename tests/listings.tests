// Lists the records between two keys.

import flushstore { Error, KeyValue, Store, Transaction }
import ../device { Device }
import ../harness/common { manual, put }
import ../simulated { Failure, SimulatedDisk }
import ./helpers { keys_of, lists_of, next_id, thousand, thousand_pages, visited }

with Device = SimulatedDisk.new()

fn original(number: Int) -> KeyValue {
  key = "k{number.zero_pad(3)}"
  KeyValue { key: key.bytes, value: key.pad_end(100).bytes }
}

// The thousand's records from one number up to another.
fn originals(from: Int, to: Int) -> List<KeyValue> {
  List.filled_by(to - from, offset => original(from + offset))
}

fn new(key: Str) -> KeyValue { KeyValue { key: key.bytes, value: "new".bytes } }

fn change(edit store: Store, puts: [Str] = [], deleted: [KeyValue] = []) {
  var transaction = Transaction()
  for key in puts { transaction.put(key, "new") }
  for record in deleted { transaction.delete(record.key) }
  expect store.commit(transaction) == :committed
}

test "a listing gives the first records from its start up to its end" {
  store = thousand()
  expect store.list("k100", "k105", limit: 10) == originals(100, 105)
  expect store.list("k100", "k105", limit: 3) == originals(100, 103)
  expect store.list("k997x", limit: 10) == originals(998, 1000)
  expect store.list("a", "k001", limit: 10) == originals(0, 1)
  expect store.list("l", limit: 10).is_empty()
  expect store.list("", limit: 1 << 56) == originals(0, 1000)
}

test "an empty span or a limit of 0 gives an empty list, and reads no page" {
  var store = thousand()
  change(edit store, puts: ["k5", "k55", "k6"])
  Device.plan(Failure { operation: :read, times: 1000 })
  expect store.list("k5", "k5", limit: 10).is_empty()
  expect store.list("k6", "k5", limit: 10).is_empty()
  expect store.list("k100", limit: 0).is_empty()
  expect store.list("", "", limit: 10).is_empty()
}

test "any span of a new store is empty" {
  store = Store.open(manual)
  expect store.list(each("", "a"), limit: 10).is_empty()
  expect store.list(each("", "a"), "z", limit: 10).is_empty()
}

test "a listing shows the commits since the last checkpoint" {
  var store = thousand()
  change(edit store, puts: ["k101x", "k102"], deleted: [original(100), original(103)])
  expected = [original(101), new("k101x"), new("k102"), original(104)]
  expect store.list("k100", limit: 4) == expected

  Device.cut_power()
  store = Store.open(manual)
  expect store.list("k100", limit: 4) == expected

  store.checkpoint()
  expect store.list("k100", limit: 4) == expected
}

test "lists stay full across pages whose records are all deleted" {
  var store = thousand()
  change(edit store, deleted: originals(400, 600))
  lists = lists_of(store, limit: 7)
  expect lists.map(list => list.size) == List.filled(114, 7) + [2]
  expect lists.flat_map(list => list) == visited(store)
  expect keys_of(lists[57]) == "k399 k600 k601 k602 k603 k604 k605"
}

test "keys may be empty, differ by a zero byte or not be text, and values may be empty" {
  records = [
    KeyValue { key: [], value: [1] },
    KeyValue { key: ['a'], value: [] },
    KeyValue { key: ['a', 0], value: [2] },
    KeyValue { key: [255], value: [3] },
  ]

  var store = Store.open(manual), transaction = Transaction()
  for record in records.reversed() { transaction.put(record.key, record.value) }
  expect store.commit(transaction) == :committed
  if each(false, true) { store.checkpoint() }
  expect lists_of(store, limit: 1) == [[records[0]], [records[1]], [records[2]], [records[3]], []]
}

test "a damaged page only fails a listing that needs it" {
  store = thousand()
  Device.corrupt(thousand_pages, 50_000)
  expect store.list("k400", "k456", limit: 100) == originals(400, 456)
  expect store.list("k450", limit: 6) == originals(450, 456)
  expect store.list("k450", limit: 7) fails Error.damaged(thousand_pages)
  expect store.list("k494", limit: 2) == originals(494, 496)
  expect store.list("k470", "k470", limit: 10).is_empty()
}

test "a page isn't read for keys that have changed, or that come before it" {
  var store = thousand()
  change(edit store, puts: ["a", "k456", "k470"], deleted: [original(480)])
  for at in [0, 50_000] { Device.corrupt(thousand_pages, at) }
  expect store.list("", limit: 1) == [new("a")]
  expect store.list("", "k000", limit: 10) == [new("a")]
  expect store.list("k455", limit: 2) == [original(455), new("k456")]
  expect store.list("k470", limit: 1) == [new("k470")]
  expect store.list("k480", "k480\0", limit: 10).is_empty()
  expect store.list("k469", limit: 1) fails Error.damaged(thousand_pages)
}

test "a listing reads each of its pages once, and fails if any read does" {
  store = thousand()
  after = each(0..=3)
  Device.plan(Failure { operation: :read, after })
  if after < 3 {
    expect store.list("k450", limit: 82) fails Error.disk(:io_error)
  } else {
    expect store.list("k450", limit: 82) == originals(450, 532)
  }
}

test "a read-only store lists what reads show, until it's replaced" {
  var store = Store.open(manual)
  expect put(edit store, "a", "new") == :committed
  if each(false, true) { store.checkpoint() }
  b = next_id(store)
  Device.plan(Failure { operation: :flush, times: 1000 })
  expect put(edit store, "b", "new") == :unknown(b)

  disk = (Device.file_ids(), Device.used_bytes(), copy Device.flushes)
  expect store.list("", limit: 10) == [new("a")]
  expect disk == (Device.file_ids(), Device.used_bytes(), Device.flushes)

  Device.heal()
  _ = Store.open(manual)
  expect store.list("", limit: each(0, 10)) fails Error.replaced
}

// Few keys are this short, so they're often equal, or a prefix of one another.
type Key = List<Byte> where it.size <= 3
type Byte = u8 where it <= 2

// Two long values don't fit in a page.
type Step = put(Key, is_long: Bool) | delete(Key) | checkpoint

test "going through a span gives each of a plain map's records in it once, in order" (
  steps: List<Step>,
  start: Key,
  end: Key?,
) {
  var store = Store.open(manual), model = Map<List<u8>, List<u8>>()
  for serial, step in steps {
    var transaction = Transaction()
    match step {
      :put(key, is_long) => {
        model[bytes_of(key)] = "{serial}".pad_end(if is_long { 2500 } else { 0 }).bytes
        transaction.put(bytes_of(key), model[bytes_of(key)])
      }
      :delete(key) => {
        model.swap_remove(bytes_of(key))
        transaction.delete(bytes_of(key))
      }
      :checkpoint => store.checkpoint()
    }

    expect store.commit(transaction) == :committed
  }

  (from, to) = (bytes_of(start), end.map(bytes_of))
  expected = model.keys()
    .filter(key => key >= from and (to is not some(bound) or key < bound))
    .sorted()
    .map(key => KeyValue { key, value: model[key] })

  for limit in [1, 2, 3, 100] {
    expect lists_of(store, limit, from, to).flat_map(list => list) == expected
  }
}

fn bytes_of(key: Key) -> List<u8> { key.map(byte => u8(byte)) }
