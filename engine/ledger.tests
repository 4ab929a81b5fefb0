fn id(epoch: Size, number: Size) -> TransactionId { TransactionId { epoch, number } }

fn two_commits_in_epoch_3() -> Ledger {
  var ledger = Ledger.new()
  ledger.begin_epoch(3)
  for _ in 0..2 { ledger.record(ledger.next_id()) }
  ledger
}

test "a transaction that wasn't recorded is unknown until its epoch is over" {
  var ledger = two_commits_in_epoch_3()
  expect ledger.verdict(id(3, 1)) == :committed and ledger.verdict(id(3, 2)) == :unknown

  ledger.begin_epoch(5)
  expect ledger.verdict(id(3, 1)) == :committed and ledger.verdict(id(3, 2)) == :failed
  expect ledger.next_id() == id(5, 0) and ledger.verdict(id(9, 0)) == :unknown
}

test "only the next id, or the first of a later epoch, can be recorded" {
  ledger = two_commits_in_epoch_3()
  expect ledger.can_record(id(3, 2)) and ledger.can_record(id(4, 0))
  expect not ledger.can_record(each(id(3, 1), id(3, 3), id(2, 0), id(4, 1)))
}

test "a ledger reads back as it was written" (ledger: Ledger) {
  var bytes = List<u8>()
  ledger.encode(edit bytes)
  var input = cursor.new(bytes)
  expect Ledger.decode(edit input) == ledger and input.is_at_end()
}
