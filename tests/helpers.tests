import flushstore { Outcome, Store, Transaction }

pub fn put(edit store: Store, key: Str, value: Str) -> Outcome {
  var transaction = Transaction()
  transaction.put(key, value)
  store.commit(transaction)
}

pub fn text_at(store: Store, key: Str) -> Text? { (try store.get(key)).utf8_lossy() }
