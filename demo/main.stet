// Takes payments on a disk that gets steadily worse, and checks each answer after a power cut.

import flushstore { Outcome, Store, Transaction }
import flushstore/device { Device }
import flushstore/simulated { Failure, SimulatedDisk }

fn pay(edit disk: SimulatedDisk, edit store: Store, payee: Str) -> Outcome {
  var transaction = Transaction()
  transaction.put(payee, "paid")

  flushes_before = disk.flushes
  outcome = with Device = edit disk { store.commit(transaction) }
  answer = match outcome {
    :committed => "committed"
    :failed(cause) => "failed, because {cause}"
    :unknown(_) => "unknown"
  }

  Console.print(
    "  pay {payee}: {answer} ({(disk.flushes - flushes_before).with_noun("flush", "flushes")})"
  )
  outcome
}

fn main() {
  var disk = SimulatedDisk.new()
  var store = with Device = edit disk { Store.open() }

  Console.print("The disk is healthy.")
  _ = pay(edit disk, edit store, "Ann")

  Console.print("A flush fails and drops its data, so the store rewrites it in a fresh segment.")
  disk.plan(Failure { operation: :flush })
  _ = pay(edit disk, edit store, "Bo")

  Console.print("Three flushes fail, so the store cuts the transaction off for good.")
  disk.plan(Failure { operation: :flush, times: 3 })
  _ = pay(edit disk, edit store, "Cy")

  Console.print("A flush fails and no file can be cut or made, so the store turns read-only.")
  disk.plan(Failure { operation: :flush })
  disk.plan(Failure { operation: :truncate, times: 1000 })
  disk.plan(Failure { operation: :create, times: 1000 })
  :unknown(id) = pay(edit disk, edit store, "Di") else panic("nothing has been made durable")
  _ = pay(edit disk, edit store, "Ed")

  Console.print("The disk is mended and the program restarts. Di's payment is only in the cache.")
  disk.heal()
  store = with Device = edit disk { Store.open() }
  Console.print("  settle Di: {store.settle(id).name}")

  Console.print("The power is cut.")
  disk.cut_power()
  with Device = edit disk {
    store = Store.open()
    for payee in ["Ann", "Bo", "Cy", "Di", "Ed"] {
      Console.print("  {payee}: {store.get(payee)?.utf8_lossy() else "not paid"}")
    }
  }
}
