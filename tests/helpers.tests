import flushstore { KeyValue, LostRange, Store, Transaction, TransactionId }
import ../device { Device, FileId, OldDevice, ThisDevice }
import ../harness/common { manual }
import ../simulated { Failure, SimulatedDisk }

// With this planned, whatever a failed write or flush left in a file stays there.
pub const no_truncation = Failure { operation: :truncate, times: 1000 }

pub fn text_at(store: Store, key: Str) -> Text? { (try store.get(key)).utf8_lossy() }

pub fn next_id(store: Store) -> TransactionId {
  store.next_id() else panic("the store is read-only")
}

pub fn move_to(edit store: Store, edit disk: SimulatedDisk, salvage: Bool = false) {
  with OldDevice = ThisDevice {} { move_onto(edit store, edit disk, salvage) }
}

fn move_onto(edit store: Store, edit disk: SimulatedDisk, salvage: Bool) {
  with Device = edit disk { store.move(salvage) }
}

pub fn restart_on(edit disk: SimulatedDisk) -> Store {
  disk.cut_power()
  store = with Device = edit disk { Store.open(manual) }
  expect store.read_only_cause is none
  store
}

pub fn thousand_records() -> Map<Text, Text> {
  Map.of(List.filled_by(1000, number => "k{number.zero_pad(3)}"), key => (key, key.pad_end(100)))
}

pub const thousand_pages = FileId { kind: :pages, number: 3 }

// A new store with those records in its pages.
pub fn thousand() -> Store {
  var store = Store.open(manual), transaction = Transaction()
  for key, value in thousand_records() { transaction.put(key, value) }
  expect store.commit(transaction) == :committed
  store.checkpoint()
  store
}

pub fn records_in(store: Store) -> Map<Text, Text> {
  var found = Map<Text, Text>()
  store.each((key, value) => { found[key.utf8_lossy()] = value.utf8_lossy() })
  found
}

// Goes through a span a list at a time, as far as the first list that isn't full.
pub fn lists_of(
  store: Store,
  limit: Size,
  start: [u8] = "",
  end: [u8]? = none,
) -> List<List<KeyValue>> {
  var lists: List<List<KeyValue>> = [store.list(start, end, limit)]
  while lists.last()?.get(limit - 1) is some(last) {
    next = last.key + [0]
    lists.push(store.list(next, end, limit))
  }

  lists
}

pub fn visited(store: Store) -> List<KeyValue> {
  var found = List<KeyValue>()
  store.each((key, value) => found.push(KeyValue { key, value }))
  found
}

pub fn keys_of(list: [KeyValue]) -> Text { list.map(record => record.key.utf8_lossy()).join(" ") }

pub fn range(start: Str, end: Str? = none) -> LostRange {
  LostRange { start: start.bytes, end: end?.bytes }
}
