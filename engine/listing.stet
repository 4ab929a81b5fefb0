// Lists the first records of a span of keys, from the pages and the changes since the last
// checkpoint.
//
// It answers for each key in turn, as a read of that key would, and goes no further than it has to.
// So it only fails where such a read would, and never passes over a key that's lost.

must only panic explicitly

import cursor
import ./errors { Error }
import ./losses { LostRange }
import ./pages { Directory, Page, page_file }
import ./records { Changes, Record, is_before }

pub data KeyValue { key: List<u8>, value: List<u8> }

type Listing {
  // Every key of the span before this one has been answered for.
  next_key: List<u8>,
  end: [u8]?,
  limit: Size,
  lost: [LostRange],

  // The span's changes that haven't been reached. Most never are, so they aren't sorted.
  waiting: Heap<Record>,
  found: List<KeyValue> = [],
}

pub fn list(
  directory: Directory,
  changes: Changes,
  start: [u8],
  end: [u8]?,
  limit: Size,
) -> List<KeyValue> fails Error {
  var in_span = List<Record>()
  for key, value in changes {
    if not key.less(start) and is_before(key, end) { in_span.push(Record { key, value }) }
  }

  waiting = Heap.of(in_span, comes_first)
  var listing = Listing { next_key: start, end, limit, lost: directory.lost, waiting }
  while not listing.is_done() {
    // A key that has changed needs no page, which may be one that can't be read.
    if listing.waiting.peek() is some(change) and change.key == listing.next_key {
      listing.add_change()
      continue
    }

    index = directory.index_of(listing.next_key)
    if directory.pages.get(index) is some(page) { listing.add_page(page) }

    stop = earlier_end(directory.pages.get(index + 1)?.first_key, end)
    listing.add_changes_before(stop)
    if listing.is_done() { break }
    listing.check_gap(stop)
    listing.next_key = stop else break
  }

  take listing.found
}

fn comes_first(a: Record, b: Record) -> Bool { a.key.less(b.key) }

fn earlier_end(a: [u8]?, b: [u8]?) -> [u8]? {
  if a is some(key) and is_before(key, b) { a } else { b }
}

fn Listing.is_done(self) -> Bool { @found.size >= @limit or not is_before(@next_key, @end) }

// Goes through a page as far as its last record, with the changes among those.
fn Listing.add_page(edit self, page: Page) fails Error {
  bytes = page.read()
  var input = cursor.new(bytes)
  while not input.is_at_end() {
    stored = records.next(edit input) catch _ { fail Error.damaged(page_file(page.file)) }
    if stored.key.less(@next_key) { continue }
    @add_changes_before(stored.key)
    if @is_done() or not is_before(stored.key, @end) { return }
    if @waiting.peek()?.key == stored.key { @add_change() } else { @add(stored) }
  }
}

fn Listing.add_changes_before(edit self, stop: [u8]?) fails Error {
  while not @is_done() and @waiting.peek() is some(change) and is_before(change.key, stop) {
    @add_change()
  }
}

fn Listing.add_change(edit self) fails Error {
  @add(@waiting.pop(comes_first) else panic("a change is waiting"))
}

// Answers for the next key that has a record or a deletion.
fn Listing.add(edit self, record: Record) fails Error {
  @check_gap(record.key)
  if record.value is some(value) { @found.push(KeyValue { key: record.key, value }) }
  @next_key.clear()
  @next_key.extend(record.key)
  @next_key.push(0)
}

// The keys from the next one up to `stop` have no record or deletion, so they're absent or lost.
fn Listing.check_gap(self, stop: [u8]?) fails Error {
  if losses.overlaps(@lost, @next_key, stop) { fail Error.lost }
}
