// A record store that stays truthful when its disk reports a write error, drops the failed data,
// and then claims that the next flush succeeded.
//
// Every call uses the Device that surrounds it, which has to be the one that the store was opened
// on. See folder.stet for real files, and simulated.stet for a disk that fails on request.

pub module

must only panic explicitly

part store/checkpoint, store/recovery

import cursor
import ./device { Device, FileId, OldDevice }
import ./engine/durable { has_not_failed, has_not_failed_after, has_only_failed_below, is_sound }
import ./engine/errors
import ./engine/events { Malformed }
import ./engine/frames
import ./engine/ledger { Ledger }
import ./engine/listing
import ./engine/log { Log, NotStored, Origin, is_segment_after }
import ./engine/losses
import ./engine/missing { Missing }
import ./engine/moves
import ./engine/numbering { run_size }
import ./engine/owners
import ./engine/page_writer
import ./engine/pages { Directory, page_file }
import ./engine/records { Change, Changes, sorted }
import ./engine/replay { Entry }
import ./engine/retries
import ./engine/schedule { Schedule }
import ./engine/segment { segment_file }
import ./engine/sweep { Sweeper, is_in_use }

pub type Error = errors.Error
pub type KeyValue = listing.KeyValue
pub type LostRange = losses.LostRange
pub type MoveError = errors.MoveError
pub type TransactionId = ledger.TransactionId
pub type Verdict = ledger.Verdict

// - `committed`: the transaction is there after every restart.
// - `failed`: it never will be, so it's safe to make it again.
// - `unknown`: it may be on the disk. Pass the id to `settle` once the store has recovered.
pub type Outcome = committed | failed(Error) | unknown(TransactionId)

pub data Options {
  // The commit that brings the log to this many bytes is followed by a checkpoint. Each commit
  // takes at least a block of it. With none, the log and its copy in memory grow until you call
  // `checkpoint`.
  checkpoint_after: Size? = 64 << 20,
}

// How many failures this Store has worked around. Any at all suggest that the disk is failing.
pub data Repairs { segments_rewritten: Int, page_files_rebuilt: Int }

// Changes that take effect together, in order, or not at all.
pub type Transaction {
  records: List<u8>,
  accepts_losses: Bool = false,
  changes: ProofOnly<List<Change>> = proof_only([]),
}
  claim @records == @changes.flat_map(records.encoding) and @changes.size <= @records.size

pub fn Transaction.new() -> Transaction {
  claim result.changes.is_empty()

  Transaction { records: [] }
}

pub fn Transaction.put(edit self, key: [u8], value: [u8]) {
  claim @changes == old @changes + [Change { key, value }]

  records.put(edit @records, key, value)
  @changes = proof_only(@changes + [Change { key, value }])
}

pub fn Transaction.delete(edit self, key: [u8]) {
  claim @changes == old @changes + [Change { key, value: none }]

  records.put(edit @records, key, none)
  @changes = proof_only(@changes + [Change { key, value: none }])
}

// If the transaction commits, no range is lost any more, and the keys that were are absent.
pub fn Transaction.accept_losses(edit self) { @accepts_losses = true }

// The last entry that was found in the log. It may be only in the disk's cache, so the store keeps
// this copy until it has made it durable itself.
type Unproven { entry: List<u8>, id: TransactionId?, source: Size }
  claim every id: TransactionId {
    if events.is_transaction(@entry, id) { @id == id }
  }

pub unique type Store {
  // Why the store is read-only, or none if it takes commits.
  pub readonly read_only_cause: Error? = none,

  // The last checkpoint that this Store tried, automatic or not, failed for space. Until one
  // succeeds, the log and its copy in memory go on growing.
  pub readonly checkpoint_lacked_space: Bool = false,

  owner: Int?,
  log: Log,
  ledger: Ledger = Ledger.new(),
  unproven: Unproven? = none,

  // The store's own copy of what has changed since the last checkpoint, where none is a deletion.
  changes: Changes = Map(),

  directory: Directory = Directory {},
  page_files_rebuilt: Int = 0,
  missing: Missing = Missing.nothing(),
  schedule: Schedule,
  sweeper: Sweeper,
}
  // A store that takes commits has a segment that has never failed, and nothing left to prove.
  claim if @read_only_cause is none {
    @log.can_append() and @unproven is none and @ledger.epoch <= @log.last_number
  }

  // Nor does one take commits while it knows that a restart couldn't read them.
  claim if @read_only_cause is none { @missing.is_nothing() }

  // A store that has moved never takes commits again.
  claim if @owner is none { @read_only_cause == Error.replaced }
  claim every pub method {
    if old @owner is none { @owner is none }
  }

  // The last transaction that was found is unknown until its entry has been made durable again.
  claim if @unproven?.id is some(id) { @settle(id) is :unknown }
  claim every pub method {
    if old @unproven is some(found) { @unproven == found or Log.resume(_, found.entry) returned _ }
  }

  // An answer of committed or failed is never taken back.
  claim every pub method {
    every id: TransactionId {
      (old self).settle(id) is :unknown or @settle(id) == (old self).settle(id)
    }
  }

  // While the store takes commits, only a commit can change the next id, or settle it.
  claim every pub method except [commit] {
    if (old self).next_id() is some(id) and @read_only_cause is none {
      @next_id() == id and @settle(id) is :unknown
    }
  }

  // Only a commit can change what's lost.
  claim every pub method except [commit] { @directory.lost == old @directory.lost }

  // Until a fresh segment is durable, recovery might still need any file.
  claim every pub method {
    before Sweeper.remove_unused_files(_) { Log.resume returned _ or Log.restart returned _ }
  }

  // A file that has failed is never written or flushed again, in that call or in a later one.
  claim every pub method {
    before Device.write(file) { is_sound(file, old @log.current_file()) }
  }

  claim every pub method {
    before Device.flush(file) { is_sound(file, old @log.current_file()) }
  }

  claim every pub method {
    if @log.current_file() is some(file) { is_sound(file, old @log.current_file()) }
  }

// Opens the store on the device, or makes an empty one, and recovers it. It fails if the store
// can't be read. If it only can't be written, it opens read-only.
pub fn Store.open(options: Options = Options {}) -> Store fails Error uses Device, Random {
  // It never writes or flushes a file from before, since it can't know which of those have failed.
  claim before Device.write(file) { is_sound(file, none) }
  claim before Device.flush(file) { is_sound(file, none) }
  claim if succeeds and result.log.current_file() is some(file) { is_sound(file, none) }

  claim before Device.remove(_) { Log.resume returned _ }

  // The log's last entry is either made durable again, or is kept as unproven.
  claim if succeeds {
    any replay.replay returned found {
      found.unproven is not some(entry)
        or result.unproven?.entry == entry.bytes
        or Log.resume(_, entry.bytes) returned _
    }
  }

  // If it opens writable, each epoch that a listed segment could have begun is settled.
  claim if succeeds and result.read_only_cause is none {
    any replay.replay returned found {
      every id: TransactionId {
        id.epoch > found.log.last_number or result.settle(id) is not :unknown
      }
    }
  }

  owner = owners.acquire()
  files = owners.list_files(owner)
  if moves.is_unfinished(files) { fail Error.unfinished }
  found = replay.replay(files)

  // It's read-only until `resume` succeeds, or gives the real cause.
  read_only_cause = Error.disk(:write_protected)
  sweeper = Sweeper(files, found.log)
  schedule = Schedule(options.checkpoint_after)
  var store = Store { read_only_cause, owner, log: take found.log, schedule, sweeper }

  for entry in found.durable {
    if store.load(entry, is_durable: true) is some(id) { store.record(id) }
  }

  if found.unproven is some(entry) {
    id = store.load(entry, is_durable: false)
    store.unproven = Unproven { entry: entry.bytes, id, source: found.source }
  }

  for number, _ in store.directory.file_sizes {
    if not files.has(page_file(number)) { fail Error.disk(:missing) }
  }

  store.resume() catch cause { store.read_only_cause = cause }

  // Otherwise a power cut after each opening could bring back every copy that was ever swept.
  if store.read_only_cause is none {
    Device.flush_names() catch _ {}
  }

  store
}

// Applies an entry's changes, and returns its id if it's a transaction. It ends each epoch that the
// entry shows to be over, so that their failures are settled even if the store opens read-only.
fn Store.load(edit self, entry: Entry, is_durable: Bool) -> TransactionId? fails Error {
  proved require @read_only_cause is not none and @unproven is none

  claim if succeeds and result is some(id) { @settle(id) is :unknown }
  claim every id: TransactionId {
    if succeeds and events.is_transaction(entry.bytes, id) { result == id }
  }

  {
    match events.decode(entry.bytes) {
      :fence => {
        if is_durable { @begin_epoch(entry.at.segment) }
        none
      }
      :spacer(epoch) => {
        // Even one that's only in the cache shows that the epoch had begun, as a transaction does.
        if epoch < @ledger.epoch or epoch > entry.at.segment { fail Malformed {} }
        @begin_epoch(epoch)
        none
      }
      :transaction(id, encoded, accepts_losses) => {
        if not @ledger.can_record(id) or id.epoch > entry.at.segment { fail Malformed {} }
        @begin_epoch(id.epoch)
        @apply(encoded)
        if accepts_losses { @directory.lost.clear() }
        id
      }
      :checkpoint(ledger, directory) => {
        if ledger.epoch > entry.at.segment { fail Malformed {} }
        (@ledger, @directory) = (ledger, directory)
        none
      }
    }
  } catch _ {
    fail Error.damaged(segment_file(entry.at.segment))
  }
}

// Each key has its last change in `made`, or if there's none, what it had before.
spec fn has_applied(made: [Change], was: Changes, now: Changes) -> Bool {
  opaque

  every key: List<u8> {
    if made.last_where(change => change.key == key) is some(last) {
      now.get(key) is some(value) and value == last.value
    } else {
      now.get(key) == was.get(key)
    }
  }
}

fn Store.apply(edit self, encoded: [u8]) fails cursor.Error {
  claim every made: List<Change> {
    if encoded == made.flat_map(records.encoding) {
      succeeds and has_applied(made, old @changes, @changes)
    }
  }

  @schedule.add(encoded.size)
  var input = cursor.new(encoded)
  spec var count = 0
  while not input.is_at_end() {
    invariant every made: List<Change> {
      if encoded == made.flat_map(records.encoding) {
        0 <= count <= made.size
          and input.rest == made[count..].flat_map(records.encoding)
          and has_applied(made[..count], old @changes, @changes)
      }
    }

    spec count += 1
    record = records.next(edit input)
    @changes[record.key] = record.value
  }
}

fn Store.record(edit self, id: TransactionId) {
  proved require @read_only_cause is not none or id.epoch == @ledger.epoch
  proved require @unproven is none

  claim @ledger.epoch == id.epoch

  if not @ledger.can_record(id) { panic("the transaction is out of order") }
  @ledger.record(id)
}

// Returns a key's value, or none if it has none. A key in a lost range fails as lost, unless it has
// been put or deleted since its page was written.
pub fn Store.get(self, key: [u8]) -> List<u8>? fails Error uses Device {
  // It needs nothing of a disk but reads, so it works on one that can't be written.
  claim never uses Device except [Device.read, Device.is_owned_by]

  claim if succeeds and not @changes.has(key) {
    last Directory.get(directory, asked) returned found
      and directory == @directory
      and asked == key
      and found == result
  }

  owners.check_owner(@owner)
  if @changes.get(key) is some(changed) { changed } else { @directory.get(key) }
}

// Visits every key and its value, in the order of the keys' bytes, and stops if `visit` fails. If
// any range is lost, it visits all that's known and then fails as lost.
pub fn Store.each<E>(self, visit: fn([u8], [u8]) fails E | Error) fails E | Error uses Device {
  claim if succeeds { @lost_ranges().is_empty() }

  owners.check_owner(@owner)
  @directory.each(sorted(@changes), visit)
}

// Returns the first `limit` records from `start` up to `end`, which isn't included, in the order of
// the keys' bytes. Fewer means that the span has no more. After a full list, go on from its last
// key with a zero byte added.
//
// It fails if `get` would for any key that it has to pass, so a lost key fails it as lost. Each
// call looks at every change since the last checkpoint.
pub fn Store.list(self, start: [u8], end: [u8]? = none, limit: Size) -> List<KeyValue> fails Error
    uses Device {
  claim never uses Device except [Device.read, Device.is_owned_by]
  claim if @owner is none or Device.is_owned_by returned false { fails Error.replaced }
  claim if Device.read failed _ { fails }

  // Nothing is read for a list that has to be empty.
  claim if limit == 0 or (end is some(bound) and not start.less(bound)) {
    Device.read never called and (fails Error.replaced or (succeeds and result.is_empty()))
  }

  claim if succeeds {
    result.size <= limit and listing.is_in_order(result, start, end)
  }

  // No change since the last checkpoint is left out, or gives way to what a page has.
  claim every key: List<u8> {
    if succeeds
        and listing.answers_for(result, start, end, limit, key)
        and @changes.get(key) is some(value) {
      listing.shows(result, key, value)
    }
  }

  // As for `get`, a key in a lost range is only answered by a change, or by a page's record of it.
  claim every key: List<u8> {
    if succeeds
        and listing.answers_for(result, start, end, limit, key)
        and listing.is_in(@lost_ranges(), key) {
      @changes.has(key) or listing.has_read(key)
    }
  }

  owners.check_owner(@owner)
  listing.list(@directory, @changes, start, end, limit)
}

// Returns what salvages have left behind, in key order, until a transaction accepts the losses.
pub fn Store.lost_ranges(self) -> [LostRange] { @directory.lost }

// Returns the id that the next commit will have, or none if the store is read-only. A caller that
// may crash before it hears the outcome can save this first, and settle it afterward. It only
// changes with a commit, a new open, a move, or the recovery of a read-only store.
pub fn Store.next_id(self) -> TransactionId? {
  if @read_only_cause is none { @ledger.next_id() } else { none }
}

// Says what became of a transaction, however long ago it was made. While the store takes commits,
// the only ids that are unknown are those that no commit has had yet.
pub fn Store.settle(self, id: TransactionId) -> Verdict { @ledger.verdict(id) }

pub fn Store.repairs(self) -> Repairs {
  Repairs { segments_rewritten: @log.rewrites, page_files_rebuilt: @page_files_rebuilt }
}

// Makes a transaction durable. On a healthy disk that takes one flush, apart from the checkpoint
// that follows when the log is full.
pub fn Store.commit(edit self, transaction: Transaction) -> Outcome uses Device {
  claim last Store.log_transaction returned outcome and outcome == result
  claim before Store.log_transaction(_, logged) { identical(logged, transaction) }

  // The outcome is what `settle` says from then on.
  claim if (old self).next_id() is some(id) { @agrees_with(result, id) }

  claim if old @read_only_cause is some(cause) {
    result == :failed(cause) and Device.write never called
  }

  // The losses are accepted if the transaction asks for that and commits, and never otherwise.
  claim if result is :committed and transaction.accepts_losses {
    @directory.lost.is_empty()
  } else {
    @directory.lost == old @directory.lost
  }

  // A healthy commit makes one flush in all, unless it fills the log or finds over 64 segments.
  spec has_room = old @schedule.limit is not some(limit)
    or (old @schedule.logged_bytes + frames.frame_size(transaction.records.size) < limit
      and old @log.chain.size <= 64)

  claim old @read_only_cause is not none
    or not has_room
    or has_met_trouble()
    or (result is :committed and has_flushed_once())

  was_writable = @read_only_cause is none
  outcome = @log_transaction(transaction)

  // No file that a checkpoint or a recovery could make has failed yet. Without this step, the
  // search for that goes through all of their code.
  prove every file: FileId {
    if file.kind is :pages or file.number > @log.last_number { has_not_failed(file) }
  }

  // The outcome stands either way, and `read_only_cause` reports a failure that lasts.
  if outcome is :committed and @schedule.is_due(segments: @log.chain.size) {
    @checkpoint() catch _ {}
  } else if outcome is :failed(_) and was_writable and @missing.segment {
    @recover() catch _ {}
  }

  outcome
}

spec fn Store.agrees_with(self, outcome: Outcome, id: TransactionId) -> Bool {
  match outcome {
    :committed => @settle(id) is :committed
    :failed(_) => @settle(id) is :failed
    :unknown(unknown_id) =>
      unknown_id == id and @read_only_cause is not none and id.epoch <= @log.last_number
  }
}

spec fn has_met_trouble() -> Bool {
  Device.is_owned_by returned false or Device.write failed _ or Device.flush failed _
}

spec fn has_flushed_once() -> Bool {
  Device.flush.calls.size == 1 and Device.flush_names never called
}

fn Store.log_transaction(edit self, transaction: Transaction) -> Outcome {
  // Unless something is wrong, it commits with one flush.
  claim old @read_only_cause is not none
    or has_met_trouble()
    or (result is :committed and has_flushed_once() and @log.chain == old @log.chain)

  claim if old @read_only_cause is some(cause) {
    result == :failed(cause) and Device.write never called
  }

  // These spare the proofs of `commit` from reading this code again.
  claim @schedule.limit == old @schedule.limit
    and @owner == old @owner
    and @unproven == old @unproven
  claim before Sweeper.remove_unused_files(_) { Log.resume returned _ }
  claim if (old self).next_id() is some(id) { @agrees_with(result, id) }
  claim every id: TransactionId {
    (old self).settle(id) is :unknown or @settle(id) == (old self).settle(id)
  }

  claim if result is :committed {
    @schedule.logged_bytes
      == old @schedule.logged_bytes + frames.frame_size(transaction.records.size)
  }

  claim if result is :committed { Log.append returned _ } else { identical(@changes, old @changes) }

  // The log is given the whole transaction, under its id, and all of it takes effect.
  claim before Log.append(_, entry) {
    entry == events.transaction_bytes(
      (old self).ledger.next_id(),
      transaction.records,
      transaction.accepts_losses,
    )
  }

  claim if result is :committed { has_applied(transaction.changes, old @changes, @changes) }
  claim if result is :committed and transaction.accepts_losses {
    @directory.lost.is_empty()
  } else {
    @directory.lost == old @directory.lost
  }

  claim before Device.write(file) { is_sound(file, old @log.current_file()) }
  claim before Device.flush(file) { is_sound(file, old @log.current_file()) }
  claim if @log.current_file() is some(file) { is_sound(file, old @log.current_file()) }
  claim has_only_failed_below(:log, @log.last_number + 1)

  // A fence links to where the log ended before the transaction, or replaces a blank segment there.
  claim before Log.resume(log, entry) {
    entry == events.fence()
      and (log.end == old @log.end or log.end == old @log.end_before_blank_segment())
  }

  // It only says failed if the disk was never given the transaction, or a fence is durable.
  claim if result is :failed(_) {
    Log.append never returned _
      and after Log.append failed failure { not failure.may_be_on_disk or Log.resume returned _ }
  }

  if @read_only_cause is some(cause) { return :failed(cause) }
  owners.check_owner(@owner) catch cause {
    @read_only_cause = cause
    @fail_next_id()
    return :failed(cause)
  }

  id = @ledger.next_id()
  @append(events.transaction(id, transaction.records, transaction.accepts_losses)) catch failure {
    cause = Error.disk(failure.fault)
    if not failure.may_be_on_disk { @fail_next_id() }

    // A fence is small, and may get through where the transaction didn't. That settles it.
    @resume() catch _ {
      if failure.may_be_on_disk { return :unknown(id) }
    }

    return :failed(cause)
  }

  @record(id)

  // Without this step, the store's claim takes a long search.
  prove @ledger.epoch == old @ledger.epoch and @log.last_number >= old @log.last_number
  @apply(transaction.records) catch _ { panic("a Transaction is well formed") }
  if transaction.accepts_losses { @directory.lost.clear() }
  :committed
}

// Makes an entry durable at the end of the log, or else turns the store read-only.
fn Store.append(edit self, entry: [u8]) fails NotStored {
  proved require @owner is not none and @log.can_append()

  claim if succeeds {
    @missing == old @missing and @read_only_cause == old @read_only_cause
  } else {
    @read_only_cause is not none
  }

  // These spare the callers' proofs from reading the log's code again.
  claim before Device.write(file) { is_current_or_new(file, old @log) }
  claim before Device.flush(file) { is_current_or_new(file, old @log) }
  claim if @log.current_file() is some(file) { is_current_or_new(file, old @log) }
  claim has_only_failed_below(:log, @log.last_number + 1)
  claim @log.can_append() == succeeds and @log.last_number >= old @log.last_number

  @log.append(entry) catch failure {
    @read_only_cause = Error.disk(failure.fault)
    if failure.is_segment_missing { @missing.note_segment() }
    fail failure
  }
}

// Settles a transaction that the disk was never given, so that its id isn't used again.
fn Store.fail_next_id(edit self) {
  proved require @read_only_cause is not none and @unproven is none

  @begin_epoch(@ledger.epoch + 1)
}

fn Store.begin_epoch(edit self, number: Int) {
  proved require @read_only_cause is not none and @unproven is none

  claim @ledger.epoch == number

  epoch = Size.of(number) else panic("the epochs have run out")
  if epoch < @ledger.epoch { panic("an epoch is never later than the next segment") }
  @ledger.begin_epoch(epoch)
}

// Moves the store from OldDevice, which it was opened on, to Device, where it can then be opened.
// After that this Store acts as one that's been replaced. If the move fails, it's as it was.
//
// A page is bad if it's damaged, or if three reads of it in a row fail. That fails the move, unless
// it's to `salvage` the rest. A lack of handles or a folder that's out of reach always fails it.
pub fn Store.move(edit self, salvage: Bool = false) fails MoveError uses Device, OldDevice, Random {
  claim if fails { identical(self, old self) }
  claim if succeeds {
    moves.write_store returned _ and @read_only_cause == Error.replaced
  }

  // The new store is given every id's answer, and only loses records if it's asked to salvage.
  claim before moves.write_store(source) {
    source.salvage == salvage and (old self).is_settled_by(source.ledger)
  }

  owner = @owner else fail MoveError.old_device(:replaced)
  changes = sorted(@changes)
  moves.write_store(moves.Source {
    owner,
    ledger: @settled_ledger(),
    directory: @directory,
    changes,
    salvage,
  })

  (@owner, @read_only_cause) = (none, Error.replaced)
}

// Committed and failed stay as they are. Of the unknown ids, only the one that reads show is
// committed, and none is left unknown, and so free to be given out, in an epoch that has begun.
spec fn Store.is_settled_by(self, ledger: Ledger) -> Bool {
  every id: TransactionId {
    (@settle(id) is :unknown or ledger.verdict(id) == @settle(id))
      and (ledger.verdict(id) is :committed) == (@settle(id) is :committed or @unproven?.id == id)
      and (id.epoch > max(@ledger.epoch, @log.last_number) or ledger.verdict(id) is not :unknown)
  }
}

// Settles each id that may have been given out, by whether reads show its transaction.
fn Store.settled_ledger(self) -> Ledger {
  claim @is_settled_by(result)

  var ledger = @ledger
  if @unproven?.id is some(id) {
    if not ledger.can_record(id) { panic("the transaction is out of order") }
    ledger.record(id)
  }

  epoch = Size.of(max(ledger.epoch, @log.last_number) + 1) else panic("the epochs have run out")
  ledger.begin_epoch(epoch)
  ledger
}
