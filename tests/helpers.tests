import flushstore { Outcome, Store, Transaction }
import ../simulated { Failure }

// With this planned, whatever a failed write or flush left in a file stays there.
pub const no_truncation = Failure { operation: :truncate, times: 1000 }

pub fn put(edit store: Store, key: Str, value: Str) -> Outcome {
  var transaction = Transaction()
  transaction.put(key, value)
  store.commit(transaction)
}

pub fn text_at(store: Store, key: Str) -> Text? { (try store.get(key)).utf8_lossy() }
