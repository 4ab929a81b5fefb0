// Builds the pages that a checkpoint changes or a move copies, in one new file.
//
// It only reads the old pages and the changes. So if the file fails, nothing has been lost, and the
// same pages can be built again in another.

must only panic explicitly

import cursor
import ../device { Device, Fault, OldDevice }
import ./durable { has_not_failed, is_flushed, is_named, is_sound }
import ./errors { Error, MoveError }
import ./losses { LostRange }
import ./pages { Directory, Page, page_file }
import ./records { Record }
import ./retries { counts_against_page }

// A page is only larger than this if it's a single record.
const page_size = 4096

// Fewer bytes than this are joined with the next page.
const min_page_size = page_size / 4

const write_size = 1 << 18

// `buffer` is the bytes that follow the first `written` of the file.
type Writer { file: Size, pages: List<Page> = [], written: Size = 0, buffer: List<u8> = [] }

// Each page is one of `earlier`, or lies within what the writer has been given.
spec fn Writer.adds_to(self, earlier: [Page]) -> Bool {
  every page in @pages {
    earlier.has(page)
      or (page.file == @file and page.offset < page.offset + page.size <= @written + @buffer.size)
  }
}

// Returns the directory with the changes applied, once its new pages are durable. The changes have
// to be in key order. The pages of sparse files are moved too, so that those can be removed.
pub fn write_pages(directory: Directory, changes: [Record], file: Size) -> Directory fails Error {
  // It only touches a file that it has just made, and stops at the first failure.
  claim before Device.write(to) {
    to == page_file(file) and Device.create(to) returned _ and has_not_failed(to)
  }

  claim before Device.flush(to) {
    to == page_file(file) and Device.create(to) returned _ and has_not_failed(to)
  }

  claim every Device.write(to) failed _ { to == page_file(file) }
  claim every Device.flush(to) failed _ { to == page_file(file) }
  claim Device.flush_names.calls.size <= 1

  // Each page is an old one, or is in the new file, which is then durable.
  claim if succeeds {
    every page in result.pages {
      directory.pages.has(page)
        or (page.file == file and is_flushed(page_file(file)) and is_named(page_file(file)))
    }
  }

  claim if succeeds { result.lost == directory.lost }

  // A file that isn't listed here gets removed.
  claim if succeeds {
    every page in result.pages { result.file_sizes.has(page.file) }
  }

  sparse_files = directory.sparse_files()
  var writer = Writer { file }, merged = List<u8>(), rest = changes
  for index, page in directory.pages {
    invariant writer.file == file and writer.adds_to(directory.pages)
    invariant writer.written == 0 or Device.create(page_file(file)) returned _
    invariant has_not_failed(page_file(file)) and Device.flush_names never called

    count = directory.count_within(index, rest)
    should_join = not merged.is_empty() and page.size <= page_size
    if count > 0 or should_join or sparse_files.has(page.file) {
      page.each(page.read(), rest[..count], record => keep(edit merged, record, directory.lost))
      rest = rest[count..]
      if merged.size >= min_page_size { writer.add_pages(edit merged) }
    } else {
      writer.add_pages(edit merged)
      writer.pages.push(page)
    }
  }

  // Changes are only left over if there were no pages.
  for change in rest { keep(edit merged, change, directory.lost) }
  writer.add_pages(edit merged)
  writer.finish() catch fault { fail Error.disk(fault) }

  var file_sizes = Map<Size, Size>()
  for page in writer.pages {
    file_sizes[page.file] = directory.file_sizes.get(page.file) else writer.written
  }

  Directory { pages: take writer.pages, file_sizes, lost: directory.lost }
}

// No read of the old device has failed for a reason that has nothing to do with its file.
spec fn has_reached_old_device() -> Bool {
  every OldDevice.read failed fault {
    fault is not :no_handles | :folder_moved | :folder_unreachable
  }
}

// Returns a directory of all the old device's records with the changes applied, once its pages are
// durable on the new one. It holds one old page at a time. With `salvage`, a bad page's range is
// lost, apart from the changes in it.
pub fn copy_pages(
  directory: Directory,
  changes: [Record],
  file: Size,
  salvage: Bool = false,
) -> Directory fails MoveError {
  // It only touches a file that it has just made, and stops at the first failure.
  claim before Device.write(to) { to == page_file(file) and is_sound(to, none) }
  claim before Device.flush(to) { to == page_file(file) and is_sound(to, none) }
  claim every Device.write(to) failed _ { to == page_file(file) }
  claim every Device.flush(to) failed _ { to == page_file(file) }

  // Each page is in the new file, which is then durable.
  claim if succeeds {
    every page in result.pages {
      page.file == file and is_flushed(page_file(file)) and is_named(page_file(file))
    }
  }

  // A page that was only out of reach is never lost, even by a salvage.
  claim if succeeds { has_reached_old_device() }

  var writer = Writer { file }, merged = List<u8>(), rest = changes
  var lost = directory.lost
  for index, page in directory.pages {
    invariant has_reached_old_device()
    invariant writer.file == file and writer.adds_to([])
    invariant writer.written == 0 or Device.create(page_file(file)) returned _
    invariant has_not_failed(page_file(file)) and Device.flush_names never called

    count = directory.count_within(index, rest)
    found: List<u8>? = page.read_from_old_device() catch cause {
      is_bad = cause is not :disk(fault) or counts_against_page(fault)
      if not salvage or not is_bad { fail MoveError.old_device(cause) }
      none
    }

    if found is some(bytes) {
      page.each(
        bytes,
        rest[..count],
        record => keep(edit merged, record, directory.lost),
      ) catch cause {
        fail MoveError.old_device(cause)
      }
    } else {
      range = LostRange { start: page.first_key, end: directory.pages.get(index + 1)?.first_key }
      for change in rest[..count] { records.put(edit merged, change.key, change.value) }
      lost.push(range)
    }

    rest = rest[count..]
    if merged.size >= min_page_size {
      writer.add_pages(edit merged) catch cause { fail MoveError.new_device(cause) }
    }
  }

  for change in rest { keep(edit merged, change, directory.lost) }
  writer.add_pages(edit merged) catch cause { fail MoveError.new_device(cause) }
  writer.finish() catch fault { fail MoveError.new_device(:disk(fault)) }

  var file_sizes = Map<Size, Size>()
  if not writer.pages.is_empty() { file_sizes[file] = writer.written }
  Directory { pages: take writer.pages, file_sizes, lost: losses.joined(lost) }
}

// Adds a record to those for a page. A deletion is only needed where its key would read as lost.
fn keep(edit merged: List<u8>, record: Record, lost: [LostRange]) {
  if record.value is not none or losses.covers(lost, record.key) {
    records.put(edit merged, record.key, record.value)
  }
}

// Moves records out of `merged`, into pages of about equal size. Filling each in turn would leave
// a full page and a tiny one after every insertion.
fn Writer.add_pages(edit self, edit merged: List<u8>) fails Error {
  claim @adds_to(old @pages) and @written + @buffer.size >= old @written + old @buffer.size
  claim if succeeds { Device.write never failed }
  claim old @written > 0 or @written == 0 or Device.create(page_file(@file)) returned _

  if merged.is_empty() { return }

  target_size = merged.size.ceil_div(merged.size.ceil_div(page_size))
  var rest = merged[..]
  while not rest.is_empty() {
    invariant @adds_to(old @pages) and @written + @buffer.size >= old @written + old @buffer.size
    invariant Device.write never failed
    invariant old @written > 0 or @written == 0 or Device.create(page_file(@file)) returned _

    (first_key, bytes) = first_page(rest, target_size) catch _ {
      panic("the records were just encoded")
    }

    @add_page(first_key, bytes) catch fault { fail Error.disk(fault) }
    rest = rest[bytes.size..]
  }

  merged.clear()
}

// Returns the first key and the bytes of the page that some records start with.
fn first_page(encoded: [u8], target_size: Int) -> ([u8], [u8]) fails cursor.Error {
  claim if succeeds { 0 < result.1.size <= encoded.size }

  var input = cursor.new(encoded)
  first = records.next(edit input)
  var size = input.position()
  while size < target_size and not input.is_at_end() {
    _ = records.next(edit input)
    if input.position() > page_size { break }
    size = input.position()
  }

  (first.key, encoded.first_items(size))
}

fn Writer.add_page(edit self, first_key: [u8], bytes: [u8]) fails Fault {
  @pages.push(Page {
    first_key,
    file: @file,
    offset: @file_size(),
    size: bytes.size,
    checksum: pages.checksum(bytes),
  })

  @buffer.extend(bytes)
  if @buffer.size >= write_size { @write_buffer() }
}

fn Writer.file_size(self) -> Size {
  Size.of(@written + @buffer.size) else panic("no disk holds a file this long")
}

fn Writer.write_buffer(edit self) fails Fault {
  if @written == 0 { Device.create(page_file(@file)) }
  Device.write(page_file(@file), @written, @buffer)
  @written = @file_size()
  @buffer.clear()
}

fn Writer.finish(edit self) fails Fault {
  if not @buffer.is_empty() { @write_buffer() }
  if @written > 0 {
    Device.flush(page_file(@file))
    Device.flush_names()
  }
}
