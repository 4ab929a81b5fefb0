// Gets a store to take commits again, after an opening or a failure.

part of flushstore

// Makes a read-only store take commits again, which settles every unknown transaction. If the disk
// still can't be written, or the store can't be made whole, it fails and the store stays read-only.
pub fn Store.recover(edit self) fails Error uses Device {
  claim if succeeds { @read_only_cause is none }
  claim every id: TransactionId {
    if succeeds and old @read_only_cause is not none and id.epoch <= old @log.last_number {
      @settle(id) is not :unknown
    }
  }

  // It keeps clear of any segment that failed in the commit before it.
  claim before Device.write(file) { is_new(file, old @log) }
  claim before Device.flush(file) { is_new(file, old @log) }
  claim if @log.current_file() is some(file) { is_current_or_new(file, old @log) }

  owners.check_owner(@owner)
  if @read_only_cause is none { return }
  @resume()

  // The records of a missing segment are still in memory, and a checkpoint needs no old segment.
  if @missing.segment {
    owners.check_owner(@owner)
    directory = @save_checkpoint() catch cause {
      @read_only_cause = Error.disk(:missing)
      fail cause
    }

    @drop_old_log(directory)
  }

  if @read_only_cause is some(cause) { fail cause }
}

spec fn is_new(file: FileId, log: Log) -> Bool {
  is_sound(file, none) and (file.kind is :pages or file.number > log.last_number)
}

// Starts a fresh segment that holds just what the store has in memory, and a new epoch. Once that's
// durable, no later recovery can come to a different view. The store then takes commits again, if
// no file is missing.
fn Store.resume(edit self) fails Error {
  proved require @read_only_cause is not none and @owner is not none

  claim before Device.write(file) { is_segment_after(old @log.last_number, file) }
  claim before Device.flush(file) { is_segment_after(old @log.last_number, file) }
  claim @has_only_moved_on_from(old @log.last_number)
  claim if succeeds {
    @log.can_append()
      and @ledger.epoch == @log.last_number
      and (@read_only_cause is none) == @missing.is_nothing()
  } else {
    @read_only_cause == old @read_only_cause
  }

  claim before Device.remove(_) { Log.resume returned _ }

  // Nothing is settled until the fresh segment is durable. Then all that came before it is.
  claim if fails {
    identical(@ledger, old @ledger) and @unproven == old @unproven
  }

  claim if succeeds {
    Log.resume(_, old @unproven?.entry else events.fence()) returned _
  }

  claim if succeeds and old @unproven?.id is some(id) { @settle(id) is :committed }
  claim every id: TransactionId {
    if succeeds and id.epoch <= old @log.last_number { @settle(id) is not :unknown }
  }

  entry = @unproven?.entry else events.fence()
  origin: Origin = if @unproven is some(found) { :copied(found.source) } else { :new }
  @start_fresh_segment(entry, origin)
  if @unproven.take() is some(proven) and proven.id is some(id) { @record(id) }

  // No other durable segment has had this number, so no other epoch has.
  @begin_epoch(@log.last_number)
  @sweep_and_take_commits()
}

// Takes commits again after a checkpoint has failed, if no file is missing. No commit has had the
// next id, and a caller may have saved it, so the epoch goes on.
fn Store.cut_off_checkpoint(edit self) fails Error {
  proved require @read_only_cause is not none and @owner is not none
  proved require @unproven is none and @ledger.epoch <= @log.last_number

  claim before Device.write(file) { is_segment_after(old @log.last_number, file) }
  claim before Device.flush(file) { is_segment_after(old @log.last_number, file) }
  claim @has_only_moved_on_from(old @log.last_number)
  claim if succeeds {
    @log.can_append() and (@read_only_cause is none) == @missing.is_nothing()
  } else {
    @read_only_cause == old @read_only_cause
  }

  claim before Device.remove(_) { Log.resume returned _ }
  claim identical(@ledger, old @ledger) and @unproven is none
  claim if succeeds {
    Log.resume(_, events.spacer_bytes(old @ledger.epoch)) returned _
  }

  @start_fresh_segment(events.spacer(@ledger.epoch), :new)
  @sweep_and_take_commits()
}

// The log has gone past this segment. Only its own segments have failed, and not the current one.
spec fn Store.has_only_moved_on_from(self, segment: Size) -> Bool {
  @log.last_number > segment
    and has_only_failed_below(:log, @log.last_number + 1)
    and if @log.current_file() is some(file) { is_segment_after(segment, file) }
}

// Makes an entry durable in a fresh segment, which cuts off whatever a failure has left. On a full
// disk, it makes room and tries once more.
fn Store.start_fresh_segment(edit self, entry: [u8], origin: Origin) fails Error {
  proved require @read_only_cause is not none

  claim before Device.write(file) { is_segment_after(old @log.last_number, file) }
  claim before Device.flush(file) { is_segment_after(old @log.last_number, file) }
  claim @has_only_moved_on_from(old @log.last_number)
  claim if succeeds { @log.can_append() and Log.resume(_, entry) returned _ }

  // A missing segment is only forgotten once the log has no need of it.
  claim if old @missing.segment and not @missing.segment {
    succeeds and @log.chain == [@log.last_number]
  }

  // However often calls fail for space or for a missing file, they only take one block.
  if @read_only_cause == Error.disk(:no_space) or not @missing.is_nothing() {
    @log.drop_blank_segment()
  }

  starts_over = @log.end is none
  @log.resume(entry, origin) catch fault {
    if fault is not :no_space { fail Error.disk(fault) }
    has_freed = @make_room() catch cause {
      if cause == Error.disk(:missing) { @missing.note_segment() }
      false
    }

    if not has_freed { fail Error.disk(fault) }
    @log.resume(entry, origin) catch again { fail Error.disk(again) }
  }

  if starts_over { @missing.forget_old_log() }
  if @log.trim_to_links() is :file_missing { @missing.note_segment() }
}

// Frees what no recovery can need, and says whether there was any.
fn Store.make_room(edit self) -> Bool fails Error {
  proved require @read_only_cause is not none

  claim never uses Device except [
    Device.list,
    Device.is_owned_by,
    Device.size,
    Device.read,
    Device.truncate,
  ]
  claim before Device.truncate(file, size) {
    size > 0 or not is_in_use(file, old @log, old @directory)
  }

  files = sweep.list_files(@owner)
  @missing.note_list(files, @log, @directory)
  sweep.free_leftovers(files, @log, @directory)
}

// The last step of a checkpoint or a recovery, once its fresh segment is durable. It frees the old
// files, and leaves the store writable unless it knows of a missing one.
fn Store.sweep_and_take_commits(edit self) {
  proved require @owner is not none and @unproven is none
  proved require @log.can_append() and @ledger.epoch <= @log.last_number

  claim (@read_only_cause is none) == @missing.is_nothing()
  claim before Device.remove(file) { not is_in_use(file, old @log, old @directory) }
  claim before Device.truncate(file) { not is_in_use(file, old @log, old @directory) }

  listed: List<FileId>? = sweep.list_files(@owner) catch _ { none }
  if listed is some(files) { @missing.note_list(files, @log, @directory) }
  @read_only_cause = if @missing.is_nothing() { none } else { Error.disk(:missing) }
  @sweeper.remove_unused_files(listed, @log, @directory, @owner)
}
