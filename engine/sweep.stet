// Frees the files that a store has no more use for.

must only panic explicitly

import ../device { Device, FileId }
import ./errors { Error }
import ./leftovers
import ./log { Log }
import ./numbering { page_file_number, run_size }
import ./owners
import ./pages { Directory, page_file }
import ./segment { segment_file }

// What the claims check the sweep against. The code goes by `files_in_use`, and the two are kept
// apart so that one slip can't change both.
pub spec fn is_in_use(file: FileId, log: Log, directory: Directory) -> Bool {
  match file.kind {
    :log => log.chain.has(file.number)
    :pages => directory.file_sizes.has(file.number)
    :move => false
  }
}

pub fn files_in_use(log: Log, directory: Directory) -> Set<FileId> {
  Set.of(log.chain.map(segment_file) + directory.file_sizes.keys().map(page_file))
}

// Freeing space is a cleanup, so this may wait for a while after the task has run out of time.
pub fn list_files(owner: Int?) -> List<FileId> fails Error {
  as_cleanup(() => owners.list_files(owner))
}

// Remembers enough to sweep even if the files can't be listed: those that opening found or the last
// sweep left, and the log's last number at that time.
pub type Sweeper { kept_files: List<FileId>, kept_at: Size }

pub fn Sweeper.new(take files: List<FileId>, log: Log) -> Sweeper {
  Sweeper { kept_files: files, kept_at: log.last_number }
}

// Call this only once a fresh segment is durable. Until then, recovery might still need any file.
// It only saves space, so what fails is left for the next time.
pub fn Sweeper.remove_unused_files(
  edit self,
  take listed: List<FileId>?,
  log: Log,
  directory: Directory,
  owner: Int?,
) {
  claim before Device.remove(file) { not is_in_use(file, log, directory) }
  claim before Device.truncate(file) { not is_in_use(file, log, directory) }

  files = listed else @possible_files(log)
  in_use = files_in_use(log, directory)
  var kept = List<FileId>()
  for file in files {
    if in_use.has(file) or not discard(file, owner) { kept.push(file) }
  }

  (@kept_files, @kept_at) = (kept, log.last_number)
}

// Returns every file that may hold bytes, without a wait. Some of them may never have been made.
fn Sweeper.possible_files(self, log: Log) -> List<FileId> {
  var files = Set.of(@kept_files)
  for number in @kept_at..=log.last_number {
    files.add(segment_file(number))
    for failures in 0..run_size { files.add(page_file(page_file_number(number, failures))) }
  }

  files.keys()
}

// Frees a file's space, and says whether it did. One that can't be removed is emptied, which needs
// no wait. That comes second since it would also empty a backup that's a hard link to the file.
pub fn discard(file: FileId, owner: Int?) -> Bool {
  if not owners.is_owner(owner) { return false }
  match as_cleanup(() => Device.remove(file)) {
    :done => return true
    :failed(:no_handles) => return false  // Emptying it takes a handle too.
    else => {}
  }

  if not owners.is_owner(owner) { return false }
  Device.truncate(file, 0) catch fault { return fault is :missing }
  true
}

// Gives back the room that was kept for recovery, and says whether there was any. Unlike a sweep,
// this is safe before a fresh segment is durable.
pub fn free_leftovers(files: [FileId], log: Log, directory: Directory) -> Bool fails Error {
  claim never uses Device except [Device.size, Device.read, Device.truncate]
  claim before Device.truncate(file, size) { size > 0 or not is_in_use(file, log, directory) }

  cuts = leftovers.find(files)
  in_use = files_in_use(log, directory)
  if cuts.first_where(cut => cut.size == 0 and in_use.has(cut.file)) is some(cut) {
    fail Error.damaged(cut.file)
  }

  var has_freed = false
  for cut in cuts {
    size = Device.size(cut.file) catch fault { fail Error.disk(fault) }
    if size <= cut.size { continue }
    Device.truncate(cut.file, cut.size) catch fault { fail Error.disk(fault) }
    has_freed = true
  }

  has_freed
}
