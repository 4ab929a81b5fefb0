// Lists twenty of a million records on real files, from each of 1,000 scattered keys.

import flushstore { KeyValue, Store, Transaction }
import io
import random
import flushstore/device { Device }
import ../harness/common { folder }

const path: Path = "tmp/real_listings"
const count = 1_000_000
const batch_size = 1000

fn record_of(number: Int) -> KeyValue {
  key = number.zero_pad(7)
  KeyValue { key: key.bytes, value: key.pad_end(100).bytes }
}

fn fill(edit store: Store) {
  for from in 0..count by batch_size {
    var transaction = Transaction()
    for number in from..from + batch_size {
      record = record_of(number)
      transaction.put(record.key, record.value)
    }

    if store.commit(transaction) is not :committed { panic("a commit didn't get through") }
  }

  store.checkpoint()
}

fn main() {
  io.remove_tree(path)
  with Device = folder(path) {
    var store = Store.open(), rng = random.new(1)
    fill(edit store)

    firsts = List.filled_by(1000, _ => rng.below(count - 20))
    start = Clock.monotonic()
    lists = firsts.map(first => store.list(record_of(first).key, limit: 20))
    elapsed = Clock.monotonic() - start
    if elapsed >= 1s { panic("the listings took {elapsed}") }

    for index, first in firsts {
      if lists[index] != List.filled_by(20, offset => record_of(first + offset)) {
        panic("the list from record {first} is wrong")
      }
    }

    Console.print("1,000 listings took {elapsed}")
  }

  io.remove_tree(path)
}
