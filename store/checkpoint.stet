// Moves a store's log into pages.

part of flushstore

// Moves the log's changes into pages, and frees the memory and the files that held them. If it
// fails, no record is lost. The store is then read-only or has been replaced, unless the disk was
// only too small, which needn't stop a commit.
pub fn Store.checkpoint(edit self) fails Error uses Device {
  // The store's copies are only dropped once the pages and the entry that names them are durable.
  claim if fails {
    identical(@changes, old @changes) and @directory == old @directory
  }

  claim if succeeds {
    page_writer.write_pages returned _ and Log.restart returned _
  }

  claim before Log.restart(_, entry) {
    last page_writer.write_pages returned written
      and entry == events.checkpoint_bytes(old @ledger, written)
  }

  claim before Store.sweep_and_take_commits(store) {
    if Log.restart returned _ {
      last page_writer.write_pages returned written and identical(store.directory, written)
    } else {
      Log.resume returned _ and store.directory == old @directory
    }
  }

  claim if fails cause {
    @read_only_cause == cause
      or cause is :replaced
      or (cause == Error.disk(:no_space) and Store.cut_off_checkpoint returned _)
  }

  claim if Store.save_checkpoint called { @checkpoint_lacked_space == fails Error.disk(:no_space) }

  // It keeps clear of any segment that failed in the commit before it.
  claim before Device.write(file) { is_current_or_new(file, old @log) }
  claim before Device.flush(file) { is_current_or_new(file, old @log) }
  claim if @log.current_file() is some(file) { is_current_or_new(file, old @log) }

  if @read_only_cause is some(cause) { fail cause }
  owners.check_owner(@owner)

  directory = @save_checkpoint() catch cause {
    if cause == Error.disk(:no_space) {
      @schedule.put_off()
      @cut_off_checkpoint() catch _ {}
    }

    fail cause
  }

  @drop_old_log(directory)
}

// The first half of a checkpoint. It makes the pages and the entry that names them durable, or else
// turns the store read-only.
fn Store.save_checkpoint(edit self) -> Directory fails Error {
  proved require @owner is not none and @log.can_append()

  claim if fails cause {
    @read_only_cause == cause
  } else {
    @read_only_cause == old @read_only_cause
  }

  claim succeeds == Log.restart returned _
  claim if succeeds { not @missing.segment } else { @missing.segment or not old @missing.segment }
  claim if succeeds { @log.can_append() and result.lost == @directory.lost }
  claim if succeeds {
    last page_writer.write_pages returned written and identical(result, written)
  }

  claim has_not_failed_after(@log.last_number) and @log.last_number >= old @log.last_number
  claim before Device.write(file) { is_current_or_new(file, old @log) }
  claim before Device.flush(file) { is_current_or_new(file, old @log) }
  claim if @log.current_file() is some(file) { is_current_or_new(file, old @log) }

  // The proof steps say that whichever call ends this, the segments still to come are sound.
  directory = {
    // An append keeps the room to recover, so that the pages can't take it. It also shows a later
    // process that the segment is durable.
    if not @log.has_appended() {
      @append(events.spacer(@ledger.epoch)) catch failure {
        prove has_not_failed_after(@log.last_number)
        fail Error.disk(failure.fault)
      }
    }

    prove has_not_failed_after(@log.last_number)
    written = @write_pages() catch cause {
      prove has_not_failed_after(@log.last_number)
      if cause == Error.disk(:missing) { @missing.note_pages() }
      fail cause
    }

    prove has_not_failed_after(@log.last_number)
    @log.restart(events.checkpoint(@ledger, written)) catch fault {
      prove has_not_failed_after(@log.last_number)
      fail Error.disk(fault)
    }

    prove has_not_failed_after(@log.last_number)
    written
  } catch cause {
    @read_only_cause = cause
    @checkpoint_lacked_space = cause == Error.disk(:no_space)
    fail cause
  }

  @checkpoint_lacked_space = false
  @missing.forget_old_log()
  directory
}

// The second half, once the first has succeeded. It frees the log's copy in memory, and its files.
fn Store.drop_old_log(edit self, take directory: Directory) {
  proved require @owner is not none and @unproven is none
  proved require @log.can_append() and @ledger.epoch <= @log.last_number

  @directory = directory
  @changes.clear()
  @schedule.start_over()
  @sweep_and_take_commits()
}

spec fn is_current_or_new(file: FileId, log: Log) -> Bool {
  is_sound(file, log.current_file())
    and (file == log.current_file() or file.kind is :pages or file.number > log.last_number)
}

// Pages whose file fails are never read back. They're built again from the store's own copies.
fn Store.write_pages(edit self) -> Directory fails Error {
  claim before Device.write(file) { is_sound(file, none) and file.kind is :pages }
  claim before Device.flush(file) { is_sound(file, none) and file.kind is :pages }
  claim has_only_failed_below(:pages, (@log.last_number + 1) * run_size)

  claim if succeeds {
    last page_writer.write_pages returned written and identical(result, written)
  }

  retries.in_fresh_page_file(
    @log.last_number,
    write: file => page_writer.write_pages(@directory, sorted(@changes), file) catch cause {
      _ = sweep.discard(page_file(file), @owner)  // If it stays, a later sweep removes it.
      owners.check_owner(@owner)
      fail cause
    },
    fault_in: cause => if cause is :disk(fault) { fault } else { none },
    before_retry: _ => { @page_files_rebuilt += 1 },
  )
}
