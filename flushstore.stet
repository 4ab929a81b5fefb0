// A record store that stays truthful when its disk reports a write error, drops the failed data,
// and then claims that the next flush succeeded.
//
// Every call uses the Device that surrounds it, which has to be the one that the store was opened
// on. See folder.stet for real files, and simulated.stet for a disk that fails on request.

pub module

must only panic explicitly

import cursor
import ./device { Device }
import ./engine/errors
import ./engine/events { Malformed }
import ./engine/ledger { Ledger }
import ./engine/log { Log }
import ./engine/records
import ./engine/replay { Entry }
import ./engine/segment { segment_file }

pub type Error = errors.Error
pub type TransactionId = ledger.TransactionId
pub type Verdict = ledger.Verdict

// - `committed`: the transaction is there after every restart.
// - `failed`: it never will be, so it's safe to make it again.
// - `unknown`: it may be on the disk. Pass the id to `settle` once the store has recovered.
pub type Outcome = committed | failed(Error) | unknown(TransactionId)

// Changes that take effect together, in order, or not at all.
pub type Transaction { records: List<u8> }

pub fn Transaction.new() -> Transaction { Transaction { records: [] } }

pub fn Transaction.put(edit self, key: [u8], value: [u8]) { records.put(edit @records, key, value) }

pub fn Transaction.delete(edit self, key: [u8]) { records.put(edit @records, key, none) }

// The last entry that was found in the log. It may be only in the disk's cache, so the store keeps
// this copy until it has made it durable itself.
type Unproven { entry: List<u8>, id: TransactionId? }

pub unique type Store {
  // Why the store is read-only, or none if it takes commits.
  pub readonly read_only_cause: Error? = none,

  owner: Int,
  log: Log,
  ledger: Ledger = Ledger.new(),
  unproven: Unproven? = none,

  // What the log says of each key that it mentions, where none is a deletion.
  changes: Map<List<u8>, List<u8>?> = Map(),
}

// Opens the store on the device, or makes an empty one, and recovers it. It fails if the store
// can't be read. If it only can't be written, it opens read-only.
pub fn Store.open() -> Store fails Error uses Device, Random {
  owner = Random.below(Int.max_value())
  Device.acquire(owner) catch fault { fail Error.disk(fault) }
  files = match Device.list() {
    :ok(files) => files
    :failed(fault) => fail Error.disk(fault)
    :timed_out | :canceled | :malformed => fail Error.disk(:io_error)
  }

  found = replay.replay(files)
  var store = Store { owner, log: take found.log }
  for entry in found.durable {
    if store.load(entry) is some(id) { store.record(id) }
  }

  if found.unproven is some(entry) {
    id = store.load(entry)
    store.unproven = Unproven { entry: entry.bytes, id }
  }

  store.resume() catch cause { store.read_only_cause = cause }
  store
}

// Applies an entry's changes, and returns its id if it's a transaction.
fn Store.load(edit self, entry: Entry) -> TransactionId? fails Error {
  {
    match events.decode(entry.bytes) {
      :fence => none
      :transaction(id, encoded) => {
        if not @ledger.can_record(id) or id.epoch > entry.at.segment { fail Malformed {} }
        apply(edit @changes, encoded)
        id
      }
    }
  } catch _ {
    fail Error.damaged(segment_file(entry.at.segment))
  }
}

fn apply(edit changes: Map<List<u8>, List<u8>?>, encoded: [u8]) fails cursor.Error {
  var input = cursor.new(encoded)
  while not input.is_at_end() {
    record = records.next(edit input)
    changes[record.key] = record.value
  }
}

fn Store.record(edit self, id: TransactionId) {
  if not @ledger.can_record(id) { panic("the transaction is out of order") }
  @ledger.record(id)
}

// Returns a key's value, or none if it has none.
pub fn Store.get(self, key: [u8]) -> List<u8>? fails Error uses Device {
  @check_owner()
  try @changes.get(key)
}

// Returns the id that the next commit will have, or none if the store is read-only. A caller that
// may crash before it hears the outcome can save this first, and settle it afterward.
pub fn Store.next_id(self) -> TransactionId? {
  if @read_only_cause is none { @ledger.next_id() } else { none }
}

// Says what became of a transaction, however long ago it was made. While the store takes commits,
// the only ids that are unknown are those that no commit has had yet.
pub fn Store.settle(self, id: TransactionId) -> Verdict { @ledger.verdict(id) }

// Makes a transaction durable. On a healthy disk that takes one flush.
pub fn Store.commit(edit self, transaction: Transaction) -> Outcome uses Device {
  if @read_only_cause is some(cause) { return :failed(cause) }
  @check_owner() catch cause { return @refuse(cause) }

  id = @ledger.next_id()
  @log.append(events.transaction(id, transaction.records)) catch failure {
    cause = Error.disk(failure.fault)
    outcome = if failure.may_be_on_disk { @leave_in_doubt(id, cause) } else { @refuse(cause) }

    // A fence is small, and may get through where the transaction didn't. That settles it.
    @resume() catch _ { return outcome }
    return :failed(cause)
  }

  @record(id)
  apply(edit @changes, transaction.records) catch _ { panic("a Transaction is well formed") }
  :committed
}

// Turns read-only over a transaction that the disk was never given. Its id is used up.
fn Store.refuse(edit self, cause: Error) -> Outcome {
  @read_only_cause = cause
  @begin_epoch(@ledger.epoch + 1)
  :failed(cause)
}

fn Store.leave_in_doubt(edit self, id: TransactionId, cause: Error) -> Outcome {
  @read_only_cause = cause
  :unknown(id)
}

// Makes a read-only store take commits again, which settles every unknown transaction. If the disk
// still can't be written, it fails and the store stays read-only.
pub fn Store.recover(edit self) fails Error uses Device {
  @check_owner()
  if @read_only_cause is not none { @resume() }
}

// Starts a fresh segment that holds just what the store has in memory. Once that's durable, no
// later recovery can come to a different view.
fn Store.resume(edit self) fails Error {
  @log.resume(@unproven?.entry else events.fence()) catch fault { fail Error.disk(fault) }
  if @unproven.take() is some(proven) and proven.id is some(id) { @record(id) }

  // No other durable segment has had this number, so no other epoch has.
  @begin_epoch(@log.last_number)
  @read_only_cause = none
}

fn Store.begin_epoch(edit self, number: Int) {
  epoch = Size.of(number) else panic("the epochs have run out")
  if epoch < @ledger.epoch { panic("an epoch is never later than the next segment") }
  @ledger.begin_epoch(epoch)
}

// Two stores that wrote to one log would each cut off the other's commits.
fn Store.check_owner(self) fails Error {
  if not Device.is_owned_by(@owner) { fail Error.replaced }
}
