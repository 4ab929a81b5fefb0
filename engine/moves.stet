// Writes a store onto a new device, so that it never passes for whole until it is.
//
// A move first makes its marker durable: an empty file, whose number says which segments and page
// files are the move's own. Once those are durable too, it makes an empty segment beyond them. The
// store is unfinished for as long as all of its files are some move's own. So names alone decide,
// and it doesn't matter what a power cut tears, or which removals it undoes.

must only panic explicitly

import ../device { Device, FileId, FileKind, OldDevice }
import ./durable { has_not_failed_up_to, has_only_failed_below, is_sound }
import ./errors { Error, MoveError }
import ./events
import ./ledger { Ledger }
import ./log { Log }
import ./numbering { belongs_to_move, file_number, last_segment_of_move, run_size }
import ./owners { check_owner, list_files }
import ./page_writer
import ./pages { Directory, page_file }
import ./records { Record }
import ./retries { should_try_fresh_file }
import ./segment { segment_file }

// What a move takes from the old store. Its log isn't needed, since `changes` is a copy of that.
pub data Source {
  owner: Int,
  ledger: Ledger,
  directory: read Directory,
  changes: [Record],
  salvage: Bool,
}

pub fn is_unfinished(files: [FileId]) -> Bool { not files.is_empty() and not holds_store(files) }

// Any file that isn't a move's own will do, so that a damaged store isn't moved onto.
fn holds_store(files: [FileId]) -> Bool {
  files.any(
    file => not files.any(marker => marker.kind is :move and belongs_to_move(file, marker.number))
  )
}

// The file is one that this move made, that hasn't failed, and that isn't a segment up to `last`.
spec fn is_fresh(file: FileId, last: Int) -> Bool {
  is_sound(file, none) and (file.kind is not :log or file.number > last)
}

// Makes a whole store durable on the device.
pub fn write_store(source: Source) fails MoveError {
  claim before Device.write(file) { is_fresh(file, source.ledger.epoch) }
  claim before Device.flush(file) { is_fresh(file, source.ledger.epoch) }
  claim has_not_failed_up_to(source.ledger.epoch)

  // The files are written under a marker, and from this source.
  claim if succeeds { write_files returned _ }
  claim before write_files(from, _, marker) {
    identical(from, source) and last create_empty(:move, _) returned made and made == marker
  }

  check_old_owner(source)
  (owner, marker) = begin(source.ledger.epoch) catch cause { fail MoveError.new_device(cause) }
  used = write_files(source, owner, marker) catch cause {
    _ = clear(owner) catch _ {}  // This only saves space.
    fail cause
  }

  // The store is whole either way, and opening it removes whatever is left.
  remove_all_but(used, owner) catch _ {}
}

// If the old store has been opened again, this one's records are stale and its pages may be gone.
fn check_old_owner(source: Source) fails MoveError {
  if not OldDevice.is_owned_by(source.owner) { fail MoveError.old_device(:replaced) }
}

// Takes the device, and returns its owner and the number of a durable marker.
fn begin(epoch: Size) -> (Int, Size) fails Error {
  claim if succeeds { result.1 >= epoch }
  claim before Device.flush(file) { is_sound(file, none) and file.kind is :move }

  // Acquiring the device first would replace a store that's open on it.
  if holds_store(owners.files_in(Device.list())) { fail Error.holds_store }
  owner = owners.acquire()

  // No epoch may be later than its segment. And a power cut may bring back an earlier move's files,
  // so their numbers aren't used again.
  var first = Int(epoch)
  for marker in clear(owner) { first = max(first, last_segment_of_move(marker.number)) }

  (owner, create_empty(:move, first))
}

// Removes all of an unfinished store but its markers, and returns those.
fn clear(owner: Int) -> List<FileId> fails Error {
  files = list_files(owner)
  if holds_store(files) { fail Error.holds_store }
  for file in files {
    if file.kind is not :move { remove(file, owner) }
  }

  files.filter(file => file.kind is :move)
}

// Returns the files of the finished store.
fn write_files(source: Source, owner: Int, marker: Size) -> List<FileId> fails MoveError {
  claim before Device.write(file) { is_fresh(file, marker) and file.kind is not :move }
  claim before Device.flush(file) { is_fresh(file, marker) and file.kind is not :move }
  claim has_not_failed_up_to(marker)

  // The pages are durable first, then the entry with them and the ids, and only then is it whole.
  claim before Log.restart(_, entry) {
    last page_writer.copy_pages returned copied
      and entry == events.checkpoint_bytes(source.ledger, copied)
  }

  claim before create_empty(_) { Log.restart returned _ }
  claim if succeeds { create_empty(:log, _) returned _ }

  directory = copy_pages(source, owner, marker)
  var log = Log.inherit(none, [], marker)
  log.restart(events.checkpoint(source.ledger, directory)) catch fault {
    fail MoveError.new_device(:disk(fault))
  }

  // It's empty so that it takes none of the room that the log has just kept for opening.
  last = create_empty(:log, last_segment_of_move(marker) + 1) catch cause {
    fail MoveError.new_device(cause)
  }

  directory.file_sizes.keys().map(page_file) + [segment_file(log.last_number), segment_file(last)]
}

fn copy_pages(source: Source, owner: Int, marker: Size) -> Directory fails MoveError {
  claim before Device.write(file) { is_sound(file, none) and file.kind is :pages }
  claim before Device.flush(file) { is_sound(file, none) and file.kind is :pages }
  claim has_only_failed_below(:pages, (marker + 1) * run_size)
  claim if succeeds {
    last page_writer.copy_pages returned copied and identical(result, copied)
  }

  retries.in_fresh_page_file(
    marker,
    write: file => {
      check_old_owner(source)
      page_writer.copy_pages(source.directory, source.changes, file, source.salvage)
    },
    fault_in: cause => if cause is :new_device(:disk(fault)) { fault } else { none },
    before_retry: spoiled => {
      _ = Device.remove(page_file(spoiled))  // If it stays, it's removed at the end.
      check_owner(owner) catch error { fail MoveError.new_device(error) }
    },
  )
}

// Makes an empty file durable, and returns its number, which is `first` unless that one failed.
fn create_empty(kind: FileKind, first: Int) -> Size fails Error {
  claim if succeeds { result >= first }
  claim if succeeds {
    last Device.flush(file) returned _
      and file == FileId { kind, number: result }
      and last Device.flush_names returned _
  }

  claim every Device.flush(file) failed _ { file.kind == kind and file.number >= first }
  claim before Device.flush(file) {
    is_sound(file, none) and file.kind == kind and file.number >= first
  }

  var failures = 0
  loop {
    invariant failures >= 0 and has_only_failed_below(kind, first + failures)

    file = FileId { kind, number: file_number(first + failures) }
    {
      Device.create(file)
      Device.flush(file)
      Device.flush_names()
    } catch fault {
      failures += 1
      if not should_try_fresh_file(fault, failures) { fail Error.disk(fault) }
      continue
    }

    return file.number
  }
}

fn remove_all_but(used: [FileId], owner: Int) fails Error {
  for file in list_files(owner) {
    if not used.has(file) { remove(file, owner) }
  }

  Device.flush_names() catch fault { fail Error.disk(fault) }
}

fn remove(file: FileId, owner: Int) fails Error {
  match Device.remove(file) {
    :done => check_owner(owner)
    :failed(fault) => fail Error.disk(fault)
    :timed_out | :canceled | :malformed => fail Error.disk(:io_error)
  }
}
