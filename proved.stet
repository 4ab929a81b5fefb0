// Rules that span several calls. Nothing runs these: they're here to be proved.

import ./flushstore { Error, Store, Transaction }

// Once the store has recovered, an unknown transaction is settled.
pub fn recovery_settles(edit store: Store, transaction: Transaction) -> Bool fails Error {
  claim if succeeds { result }

  :unknown(id) = store.commit(transaction) else return true
  store.recover()
  store.settle(id) is not :unknown
}
