// Rations a folder's file handles. Files are kept open for reading, and give way as soon as one of
// the folder's own calls can't get a handle.

must only panic explicitly

import io
import ../device { Fault, FileId }

// The most files that are kept open. It's no promise that the process has handles left: under a
// lower limit, these files take the last of them.
pub const max_open_files = 128

pub unique type Readers {
  pub readonly files: Map<FileId, io.File> = Map(),

  // How many files a lack of handles has cost since `open_ahead` began on its latest.
  given_up: Size = 0,
}

pub fn Readers.new() -> Readers { Readers {} }

// Makes a call that may need a handle. If it can't get one, the files are given up, and it's made
// once more. It's lent these Readers, for any such calls of its own.
pub fn Readers.make_way_for<T: Owned, E>(
  edit self,
  call: fn(edit Readers) -> T fails E | io.Error,
) -> T fails E | io.Error {
  call(edit self) catch io.Error(failure) {
    if failure.reason is not :too_many or @files.is_empty() { fail failure }
    @given_up = @files.size
    @files.clear()
    call(edit self)
  }
}

// Has a file open, in place of another if there are too many.
pub fn Readers.open(
  edit self,
  id: FileId,
  open_file: fn(FileId, edit Readers) -> io.File fails Fault,
) fails Fault {
  claim if succeeds { @files.has(id) }

  if @files.has(id) { return }
  if @files.size >= max_open_files { @close(copy @files.key_at(0)) }
  file = open_file(id, edit self)
  @files[id] = file
}

// Opens files before they're needed, as far as there's room.
pub fn Readers.open_ahead(
  edit self,
  ids: [FileId],
  open_file: fn(FileId, edit Readers) -> io.File fails Fault,
) {
  for id in ids {
    if @files.size >= max_open_files { return }
    @given_up = 0
    @open(id, open_file) catch _ {}  // A read tries again, and reports it.

    // Once a lack of handles has cost more files than it gained, going on would only repeat that.
    gained = if @files.has(id) { 1 } else { 0 }
    if @given_up > gained { return }
  }
}

pub fn Readers.close(edit self, id: FileId) { _ = @files.swap_remove(id) }
