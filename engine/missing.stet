// Which of a store's files the disk has said are gone. While any is, no restart could read the
// store, so it takes no commits.

must only panic explicitly

import ../device { FileId }
import ./log { Log }
import ./pages { Directory, page_file }
import ./segment { segment_file }

pub type Missing {
  // A segment of the log. Even if its name comes back, it may lack the latest entries. So this
  // lasts until the log starts over, which it can since the store has a copy of the changes.
  pub readonly segment: Bool = false,

  // A page file. The store has no copy of those, but they never change, so one that's put back will
  // do.
  pub readonly pages: Bool = false,
}

pub fn Missing.nothing() -> Missing { Missing {} }

pub fn Missing.is_nothing(self) -> Bool { not @segment and not @pages }

pub fn Missing.note_segment(edit self) { @segment = true }

pub fn Missing.note_pages(edit self) { @pages = true }

// Takes in a list of all the files on the disk.
pub fn Missing.note_list(edit self, files: [FileId], log: Log, directory: Directory) {
  claim if old @segment { @segment }

  listed = Set.of(files)
  if log.chain.any(number => not listed.has(segment_file(number))) { @segment = true }
  @pages = directory.file_sizes.any((number, _) => not listed.has(page_file(number)))
}

// Call this once a segment that links to no earlier one is durable.
pub fn Missing.forget_old_log(edit self) { @segment = false }
