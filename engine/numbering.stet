// How files are numbered. This is a part of the file format: opening a store works out from the
// numbers alone which page files it may empty, and whether a move was finished.
//
// A write that fails goes on in a fresh file, so each write has a run of numbers to itself.
// - A checkpoint's pages take the run that belongs to the log's last segment. A segment sees at
//   most one checkpoint, so no store uses such a number twice. That matters if a removal is slow,
//   or is undone by a power cut.
// - A move numbers its files as a checkpoint would, if its marker were the last segment.

must only panic explicitly

import ../device { FileId }

// If this changed, the stores that exist would be misread.
pub const run_size = 3

// The page file for a checkpoint or a move, once this many of its files have failed.
pub fn page_file_number(segment: Size, failures: Int) -> Size {
  proved require 0 <= failures < run_size

  claim segment_of_pages(result) == segment

  file_number(segment * run_size + failures)
}

// The segment whose run has this page file.
pub fn segment_of_pages(number: Size) -> Size { number / run_size }

// The last segment that the move with this marker may write its entry in.
pub fn last_segment_of_move(marker: Size) -> Int { marker + run_size }

pub fn belongs_to_move(file: FileId, marker: Size) -> Bool {
  match file.kind {
    :move => file.number == marker
    :pages => segment_of_pages(file.number) == marker
    :log => marker < file.number <= last_segment_of_move(marker)
  }
}

pub fn file_number(number: Int) -> Size {
  Size.of(number) else panic("the file numbers have run out")
}
