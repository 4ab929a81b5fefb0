// What a log entry can say.

must only panic explicitly

import cursor
import leb128
import ./ledger { Ledger, TransactionId }
import ./pages { Directory }

const fence_tag: u8 = 1
const transaction_tag: u8 = 2
const checkpoint_tag: u8 = 3

// Earlier versions refuse these, and so can't take a lost record for an absent one.
const checkpoint_with_losses_tag: u8 = 4
const accepting_transaction_tag: u8 = 5

const spacer_tag: u8 = 6

// A fence changes no record. It's the entry of a segment that's only there to cut off another, and
// it ends the epoch. A spacer is like a fence, but names the epoch that goes on after it.
// A checkpoint stands for all the entries before it. A transaction's Bool says whether it accepts
// the losses.
pub type Event =
  | fence
  | spacer(Size)
  | transaction(TransactionId, [u8], Bool)
  | checkpoint(Ledger, Directory)

pub data Malformed {}

pub fn fence() -> List<u8> { [fence_tag] }

pub spec fn spacer_bytes(epoch: Size) -> List<u8> { [spacer_tag] + leb128.encoding(epoch) }

pub fn spacer(epoch: Size) -> List<u8> {
  claim result == spacer_bytes(epoch)

  var entry: List<u8> = [spacer_tag]
  leb128.put(edit entry, u64(epoch))
  entry
}

// Says whether an entry is a fence or a spacer. A later one can stand for it.
pub fn is_blank(entry: [u8]) -> Bool { entry == fence() or entry.first() == spacer_tag }

pub spec fn transaction_bytes(id: TransactionId, records: [u8], accepts_losses: Bool) -> List<u8> {
  tag = if accepts_losses { accepting_transaction_tag } else { transaction_tag }
  [tag] + leb128.encoding(id.epoch) + leb128.encoding(id.number) + records
}

pub spec fn is_transaction(entry: [u8], id: TransactionId) -> Bool {
  entry.starts_with(transaction_bytes(id, [], false))
    or entry.starts_with(transaction_bytes(id, [], true))
}

pub fn transaction(id: TransactionId, records: [u8], accepts_losses: Bool) -> List<u8> {
  claim result == transaction_bytes(id, records, accepts_losses)

  var entry = List<u8>()
  entry.reserve(1 + 2 * leb128.max_size + records.size)
  entry.push(if accepts_losses { accepting_transaction_tag } else { transaction_tag })
  leb128.put(edit entry, u64(id.epoch))
  leb128.put(edit entry, u64(id.number))
  entry.extend(records)
  entry
}

fn tag_for(directory: Directory) -> u8 {
  if directory.lost.is_empty() { checkpoint_tag } else { checkpoint_with_losses_tag }
}

pub spec fn checkpoint_bytes(ledger: Ledger, directory: Directory) -> List<u8> {
  [tag_for(directory)] + ledger.encoding() + directory.encoding()
}

pub fn checkpoint(ledger: Ledger, directory: Directory) -> List<u8> {
  claim result == checkpoint_bytes(ledger, directory)

  var entry: List<u8> = [tag_for(directory)]
  ledger.encode(edit entry)
  directory.encode(edit entry)
  entry
}

pub fn decode(entry: [u8]) -> Event fails Malformed | cursor.Error {
  claim every id: TransactionId {
    if is_transaction(entry, id) {
      succeeds and result is :transaction(found, _, _) and found == id
    }
  }

  var input = cursor.new(entry)
  tag = input.u8()
  match tag {
    events.fence_tag => :fence
    events.spacer_tag => :spacer(input.varint_size())
    events.transaction_tag | events.accepting_transaction_tag => {
      id = TransactionId { epoch: input.varint_size(), number: input.varint_size() }
      :transaction(id, input.rest, tag == accepting_transaction_tag)
    }
    events.checkpoint_tag | events.checkpoint_with_losses_tag => {
      has_losses = tag == checkpoint_with_losses_tag
      :checkpoint(Ledger.decode(edit input), Directory.decode(edit input, has_losses))
    }
    else => fail Malformed {}
  }
}

// Each kind of entry reads back as it was written.
pub proof fn reads_back(
  id: TransactionId,
  records: List<u8>,
  accepts_losses: Bool,
  ledger: Ledger,
  directory: Directory,
) {
  claim decode(fence()) is :fence
  claim decode(spacer(id.epoch)) is :spacer(epoch) and epoch == id.epoch
  claim decode(transaction(id, records, accepts_losses))
      is :transaction(found_id, found_records, accepts)
    and found_id == id
    and found_records == records
    and accepts == accepts_losses
  claim decode(checkpoint(ledger, directory)) is :checkpoint(found_ledger, found_directory)
    and found_ledger == ledger
    and found_directory == directory
}
