// Remembers what became of every transaction, in two numbers for each time the store recovered.
//
// Each recovery begins an epoch, whose transactions are numbered from 0. The first one that doesn't
// commit ends the epoch, so those that did are always the first few.

must only panic explicitly

import cursor { Cursor }
import leb128
import ./sizes

// Names a transaction for good. Both fields are plain numbers, so a caller can save one.
pub data TransactionId { epoch: Size, number: Size }

pub type Verdict = committed | failed | unknown

// Every epoch before `epoch` is over. One without commits isn't in `counts`.
pub type Ledger { counts: Map<Size, Size>, pub readonly epoch: Size }
  // An answer of committed or failed is never taken back.
  claim every pub method {
    every id: TransactionId {
      (old self).verdict(id) is :unknown or @verdict(id) == (old self).verdict(id)
    }
  }

pub fn Ledger.new() -> Ledger {
  claim every id: TransactionId { result.verdict(id) is :unknown }

  Ledger { counts: Map(), epoch: 0 }
}

pub fn Ledger.verdict(self, id: TransactionId) -> Verdict {
  if id.number < @count(id.epoch) {
    :committed
  } else if id.epoch < @epoch {
    :failed
  } else {
    :unknown
  }
}

fn Ledger.count(self, epoch: Size) -> Size { @counts.get(epoch) else 0 }

pub fn Ledger.next_id(self) -> TransactionId {
  // An id that has been settled is never given out again.
  claim @verdict(result) is :unknown

  TransactionId { epoch: @epoch, number: @count(@epoch) }
}

// Says whether a log could hold this transaction next.
pub fn Ledger.can_record(self, id: TransactionId) -> Bool {
  id.epoch >= @epoch and id.number == @count(id.epoch)
}

pub fn Ledger.record(edit self, id: TransactionId) {
  require @can_record(id)

  claim every other: TransactionId {
    (@verdict(other) is :committed) == (other == id or (old self).verdict(other) is :committed)
  }

  @counts[id.epoch] = Size.of(id.number + 1) else panic("the transaction numbers have run out")
  @epoch = id.epoch
}

// Settles every transaction of the earlier epochs that hasn't been recorded, as failed.
pub fn Ledger.begin_epoch(edit self, epoch: Size) {
  require epoch >= @epoch

  claim every id: TransactionId {
    (@verdict(id) is :committed) == ((old self).verdict(id) is :committed)
  }

  claim every id: TransactionId {
    if id.epoch < epoch { @verdict(id) is not :unknown }
  }

  @epoch = epoch
}

pub spec fn Ledger.encoding(self) -> List<u8> { leb128.encoding(@epoch) + sizes.encoding(@counts) }

pub fn Ledger.encode(self, edit out: List<u8>) {
  claim out == old out + @encoding()

  leb128.put(edit out, u64(@epoch))
  sizes.put(edit out, @counts)
}

pub fn Ledger.decode(edit input: Cursor) -> Ledger fails cursor.Error {
  claim every written: Ledger {
    if (old input.rest).starts_with(written.encoding()) {
      succeeds and result == written and old input.rest == written.encoding() + input.rest
    }
  }

  Ledger { epoch: input.varint_size(), counts: sizes.next(edit input) }
}
