// Finds the records that a checkpoint has moved out of the log.
//
// A page is a run of records in key order, in a file that's written once and never changed. Its
// checksum is in the directory and not in the page, so stale or misplaced bytes don't pass either.
//
// In a lost range, a key that no page has is lost. So there, a page keeps deletions too.

must only panic explicitly

import cursor { Cursor }
import leb128
import xxh
import ../device { Device, FileId, OldDevice }
import ./errors { Error }
import ./losses { LostRange }
import ./records { Record }
import ./retries { counts_against_page }
import ./sizes

// A move gives up on a page once this many reads of it in a row have failed.
const max_reads = 3

// It holds the keys from `first_key` up to the next page's.
pub data Page { first_key: List<u8>, file: Size, offset: Size, size: Size, checksum: u64 }

// `file_sizes` has each file that a page is in.
pub data Directory {
  pages: List<Page> = [],
  file_sizes: Map<Size, Size> = Map(),
  lost: List<LostRange> = [],
}

pub fn page_file(number: Size) -> FileId { FileId { kind: :pages, number } }

pub fn checksum(bytes: [u8]) -> u64 { xxh.xxh64(bytes) }

// Says whether the first version could have written these bytes: whole records, in key order.
pub fn is_page_file(bytes: [u8]) -> Bool {
  var input = cursor.new(bytes), last_key: [u8]? = none
  while not input.is_at_end() {
    record = records.next(edit input) catch _ { return false }
    if record.value is none or (last_key is some(key) and not key.less(record.key)) { return false }
    last_key = record.key
  }

  last_key is not none
}

pub fn Page.read(self) -> List<u8> fails Error {
  bytes = Device.read(page_file(@file), @offset, @size) catch fault { fail Error.disk(fault) }
  @check(bytes)
  bytes
}

// Reads a page for a move. If this fails, the page is bad, unless its file was out of reach.
pub fn Page.read_from_old_device(self) -> List<u8> fails Error {
  var failures = 0
  loop {
    bytes = OldDevice.read(page_file(@file), @offset, @size) catch fault {
      failures += 1
      if failures >= max_reads or not counts_against_page(fault) { fail Error.disk(fault) }
      continue
    }

    @check(bytes)
    return bytes
  }
}

fn Page.check(self, bytes: [u8]) fails Error {
  if checksum(bytes) != @checksum { fail Error.damaged(page_file(@file)) }
}

// Returns the index of the page that would hold a key, or -1 if it comes before them all.
pub fn Directory.index_of(self, key: [u8]) -> Int {
  @pages.partition_point(page => not key.less(page.first_key)) - 1
}

pub fn Directory.get(self, key: [u8]) -> List<u8>? fails Error {
  // In a lost range, the only answer is one that a page has for this very key.
  claim if succeeds and losses.covers(@lost, key) {
    last records.next returned record and record.key == key and record.value == result
  }

  if @pages.get(@index_of(key)) is some(page) {
    bytes = page.read()
    var input = cursor.new(bytes)
    while not input.is_at_end() {
      record = records.next(edit input) catch _ { fail Error.damaged(page_file(page.file)) }
      if record.key == key { return copy (try record.value) }
    }
  }

  if losses.covers(@lost, key) { fail Error.lost }
  none
}

// Visits the records in key order, as some changes leave them. Those have to be in key order too.
pub fn Directory.each<E>(self, changes: [Record], visit: fn([u8], [u8]) fails E | Error)
    fails E | Error {
  var rest = changes
  for index, page in @pages {
    count = @count_within(index, rest)
    page.each(page.read(), rest[..count], record => {
      if record.value is some(value) { visit(record.key, value) }
    })

    rest = rest[count..]
  }

  records.each_put(rest, visit)
  if not @lost.is_empty() { fail Error.lost }
}

// Visits a page's records and deletions, given its bytes and the changes that belong to it.
pub fn Page.each<E>(self, bytes: [u8], changes: [Record], visit: fn(Record) fails E | Error)
    fails E | Error {
  var input = cursor.new(bytes), rest = changes
  while not input.is_at_end() {
    stored = records.next(edit input) catch _ { fail Error.damaged(page_file(@file)) }
    count = records.count_before(rest, stored.key)
    for change in rest[..count] { visit(change) }
    rest = rest[count..]
    is_changed = rest.first() is some(change) and change.key == stored.key
    if not is_changed { visit(stored) }
  }

  for change in rest { visit(change) }
}

// Counts the changes at the start of a sorted list that come before the end of a page.
pub fn Directory.count_within(self, index: Size, changes: [Record]) -> Size {
  claim result <= changes.size

  next = @pages.get(index + 1) else return changes.size
  records.count_before(changes, next.first_key)
}

// Returns the files in which less than half of the bytes are still in use.
pub fn Directory.sparse_files(self) -> Set<Size> {
  var used = Map<Size, Size>()
  for page in @pages {
    edit total = used.get_or_insert(page.file, 0)
    total = Size.of(total + page.size) else panic("no disk holds a file this long")
  }

  Set.of(@file_sizes.filter((file, size) => (used.get(file) else 0) < size / 2).keys())
}

pub spec fn Directory.encoding(self) -> List<u8> {
  lost_bytes = if @lost.is_empty() { [] } else { losses.encoding(@lost) }
  sizes.encoding(@file_sizes) + pages_bytes(@pages) + lost_bytes
}

pub fn Directory.encode(self, edit out: List<u8>) {
  claim out == old out + @encoding()

  sizes.put(edit out, @file_sizes)
  put_pages(edit out, @pages)
  if not @lost.is_empty() { losses.put(edit out, @lost) }
}

pub fn Directory.decode(edit input: Cursor, has_losses: Bool) -> Directory fails cursor.Error {
  claim every written: Directory {
    if (old input.rest).starts_with(written.encoding()) and has_losses != written.lost.is_empty() {
      succeeds and result == written and old input.rest == written.encoding() + input.rest
    }
  }

  Directory {
    file_sizes: sizes.next(edit input),
    pages: next_pages(edit input),
    lost: if has_losses { losses.next(edit input) } else { [] },
  }
}

spec fn pages_bytes(pages: [Page]) -> List<u8> {
  leb128.encoding(pages.size) + pages.flat_map(page_bytes)
}

fn put_pages(edit out: List<u8>, pages: [Page]) {
  claim out == old out + pages_bytes(pages)

  leb128.put(edit out, u64(pages.size))
  for index, page in pages {
    invariant out == old out + leb128.encoding(pages.size) + pages[..index].flat_map(page_bytes)

    put_page(edit out, page)
  }
}

fn next_pages(edit input: Cursor) -> List<Page> fails cursor.Error {
  claim every written: List<Page> {
    if (old input.rest).starts_with(pages_bytes(written)) {
      succeeds and result == written and old input.rest == pages_bytes(written) + input.rest
    }
  }

  count = input.varint_size()
  var pages = List<Page>()
  for index in 0..count {
    invariant every written: List<Page> {
      if (old input.rest).starts_with(pages_bytes(written)) {
        count == written.size
          and pages == written[..index]
          and old input.rest
            == leb128.encoding(count) + written[..index].flat_map(page_bytes) + input.rest
      }
    }

    pages.push(next_page(edit input))
  }

  pages
}

spec fn page_bytes(page: Page) -> List<u8> {
  leb128.encoding(page.first_key.size)
    + page.first_key
    + leb128.encoding(page.file)
    + leb128.encoding(page.offset)
    + leb128.encoding(page.size)
    + page.checksum.le_bytes()
}

fn put_page(edit out: List<u8>, page: Page) {
  claim out == old out + page_bytes(page)

  cursor.put_length_prefixed(edit out, page.first_key)
  leb128.put(edit out, u64(page.file))
  leb128.put(edit out, u64(page.offset))
  leb128.put(edit out, u64(page.size))
  out.put_le64(page.checksum)
}

fn next_page(edit input: Cursor) -> Page fails cursor.Error {
  claim every written: Page {
    if (old input.rest).starts_with(page_bytes(written)) {
      succeeds and result == written and old input.rest == page_bytes(written) + input.rest
    }
  }

  Page {
    first_key: copy input.length_prefixed(),
    file: input.varint_size(),
    offset: input.varint_size(),
    size: input.varint_size(),
    checksum: input.le64(),
  }
}
