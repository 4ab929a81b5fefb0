// Lists the first records of a span of keys, from the pages and the changes since the last
// checkpoint.
//
// It answers for each key in turn, as a read of that key would, and goes no further than it has to.
// So it only fails where such a read would, and never passes over a key that's lost.

must only panic explicitly

import cursor
import ../device { Device }
import ./errors { Error }
import ./losses { LostRange }
import ./pages { Directory, Page, page_file }
import ./records { Changes, Record, is_before }

pub data KeyValue { key: List<u8>, value: List<u8> }

type Listing {
  // Every key of the span before this one has been answered for.
  next_key: List<u8>,
  end: [u8]?,
  limit: Size,
  lost: [LostRange],

  // The span's changes that haven't been reached. A short list needs few, so they aren't sorted.
  waiting: Heap<Record>,
  found: List<KeyValue> = [],

  start: ProofOnly<List<u8>>,
  changes: ProofOnly<Changes>,
}

spec fn is_within(key: [u8], start: [u8], end: [u8]?) -> Bool {
  not key.less(start) and (end is not some(bound) or key.less(bound))
}

// Each key is in the span, and comes after all of those before it.
pub spec fn is_in_order(list: [KeyValue], start: [u8], end: [u8]?) -> Bool {
  every i in 0..list.size {
    is_within(list[i].key, start, end) and every j in 0..i { list[j].key.less(list[i].key) }
  }
}

// A full list answers for the keys up to its last, and a shorter one for its whole span.
pub spec fn answers_for(list: [KeyValue], start: [u8], end: [u8]?, limit: Int, key: [u8]) -> Bool {
  is_within(key, start, end)
    and (list.size < limit or (list.last() is some(last) and not last.key.less(key)))
}

// The list has the key with just this value, or for none, doesn't have it.
pub spec fn shows(list: [KeyValue], key: [u8], value: [u8]?) -> Bool {
  (every record in list { record.key != key or record.value == value })
    and (value is none or any record in list { record.key == key })
}

// The key is in one of the ranges, which are in order, as a store keeps them.
pub spec fn is_in(lost: [LostRange], key: [u8]) -> Bool {
  losses.are_in_order(lost) and lost.any(range => range.has(key))
}

pub spec fn has_read(key: [u8]) -> Bool {
  any records.next returned record { record.key == key }
}

// Each key in a lost range, from `from` up to the next key, had a change or a record.
spec fn Listing.has_passed_no_loss(self, from: [u8]) -> Bool {
  every key: List<u8> {
    if is_within(key, from, @next_key) and is_in(@lost, key) { @changes.has(key) or has_read(key) }
  }
}

// Each of those keys had a change. This names no calls, so a caller's proof can use it more easily.
spec fn Listing.has_changed_each_loss(self, from: [u8]) -> Bool {
  every key: List<u8> {
    if is_within(key, from, @next_key) and is_in(@lost, key) { @changes.has(key) }
  }
}

// What's been found is right for the keys before the next one.
spec fn Listing.has_answered(self) -> Bool {
  @found.size <= @limit
    and is_in_order(@found, @start, @end)
    and not @next_key.less(@start)
    and (every record in @found { record.key.less(@next_key) })
    and every key: List<u8> {
      if is_within(key, @start, @next_key) and @changes.get(key) is some(value) {
        shows(@found, key, value)
      }
    }
}

// The records are just the changes in a span, once each.
spec fn are_changes(waiting: [Record], changes: Changes, start: [u8], end: [u8]?) -> Bool {
  (every record in waiting {
    is_within(record.key, start, end) and is_change(record, changes)
  })
    and (every i in 0..waiting.size {
      every j in 0..i { waiting[i].key != waiting[j].key }
    })
    and every key: List<u8> {
      if changes.has(key) and is_within(key, start, end) {
        any record in waiting { record.key == key }
      }
    }
}

spec fn is_change(record: Record, changes: Changes) -> Bool {
  changes.get(record.key) is some(value) and value == record.value
}

spec fn Listing.is_valid(self) -> Bool {
  @has_answered()
    and is_heap(@waiting.items(), comes_first)
    and are_changes(@waiting.items(), @changes, @next_key, @end)
}

spec fn Listing.has_not_passed(self, stop: [u8]?) -> Bool {
  stop is not some(bound) or not bound.less(@next_key)
}

// Returns the first `limit` records from `start` up to `end`, as the changes leave them.
pub fn list(
  directory: Directory,
  changes: Changes,
  start: [u8],
  end: [u8]?,
  limit: Size,
) -> List<KeyValue> fails Error {
  claim Device.is_owned_by never called
  claim if Device.read failed _ { fails }
  claim if limit == 0 or not is_before(start, end) {
    Device.read never called and succeeds and result.is_empty()
  }

  claim if succeeds { result.size <= limit and is_in_order(result, start, end) }
  claim every key: List<u8> {
    if succeeds
        and answers_for(result, start, end, limit, key)
        and changes.get(key) is some(value) {
      shows(result, key, value)
    }
  }

  claim every key: List<u8> {
    if succeeds and answers_for(result, start, end, limit, key) and is_in(directory.lost, key) {
      changes.has(key) or has_read(key)
    }
  }

  var listing = Listing {
    next_key: start,
    end,
    limit,
    lost: directory.lost,
    waiting: changes_within(changes, start, end),
    start: proof_only(start),
    changes: proof_only(changes),
  }

  while not listing.is_done() {
    invariant listing.is_valid() and listing.has_passed_no_loss(start)

    // A key that has changed needs no page, which may be one that can't be read.
    if listing.waiting.peek() is some(change) and change.key == listing.next_key {
      listing.add_change()
      continue
    }

    index = directory.index_of(listing.next_key)
    stop = earlier_end(directory.pages.get(index + 1)?.first_key, end)
    if directory.pages.get(index) is some(page) { listing.add_page(page, stop) }
    prove listing.has_passed_no_loss(start)
    listing.add_changes_before(stop)
    prove listing.has_passed_no_loss(start)
    if listing.is_done() { break }
    listing.check_gap(stop)
    listing.next_key = stop else break
  }

  take listing.found
}

fn changes_within(changes: Changes, start: [u8], end: [u8]?) -> Heap<Record> {
  claim is_heap(result.items(), comes_first) and are_changes(result.items(), changes, start, end)

  var within = List<Record>()
  for key, value in changes {
    invariant every record in within {
      is_within(record.key, start, end) and is_change(record, changes) and not _rest.has(record.key)
    }

    invariant every i in 0..within.size {
      every j in 0..i { within[i].key != within[j].key }
    }

    invariant every done: List<u8> {
      if changes.has(done) and not _rest.has(done) and is_within(done, start, end) {
        any record in within { record.key == done }
      }
    }

    if not key.less(start) and is_before(key, end) { within.push(Record { key, value }) }
  }

  Heap.of(within, comes_first)
}

fn comes_first(a: Record, b: Record) -> Bool { a.key.less(b.key) }

fn earlier_end(a: [u8]?, b: [u8]?) -> [u8]? {
  if a is some(key) and is_before(key, b) { a } else { b }
}

fn Listing.is_done(self) -> Bool { @found.size >= @limit or not is_before(@next_key, @end) }

// Goes through a page's records before `stop`, with the changes among them.
fn Listing.add_page(edit self, page: Page, stop: [u8]?) fails Error {
  proved require @is_valid() and @has_not_passed(stop)
  proved require @end is not some(end) or (stop is some(bound) and not end.less(bound))

  claim if Device.read failed _ { fails }
  claim if succeeds {
    @is_valid() and @has_not_passed(stop) and @has_passed_no_loss(old @next_key)
  }

  bytes = page.read()
  var input = cursor.new(bytes)
  while not input.is_at_end() {
    invariant @is_valid() and @has_not_passed(stop) and @has_passed_no_loss(old @next_key)

    stored = records.next(edit input) catch _ { fail Error.damaged(page_file(page.file)) }
    if stored.key.less(@next_key) { continue }
    if not is_before(stored.key, stop) { return }
    @add_changes_before(stored.key)
    prove @has_passed_no_loss(old @next_key)
    if @is_done() { return }
    if @waiting.peek()?.key == stored.key { @add_change() } else { @add(stored) }
    proof is_next_key(stored.key)
  }
}

fn Listing.add_changes_before(edit self, stop: [u8]?) fails Error {
  proved require @is_valid() and @has_not_passed(stop)

  claim if succeeds {
    @is_valid() and @has_not_passed(stop) and @has_changed_each_loss(old @next_key)
  }

  claim if succeeds and not @is_done() {
    every change in @waiting.items() { not is_before(change.key, stop) }
  }

  while not @is_done() and @waiting.peek() is some(change) and is_before(change.key, stop) {
    invariant @is_valid() and @has_not_passed(stop) and @has_changed_each_loss(old @next_key)

    proof is_next_key(change.key)
    @add_change()
  }
}

fn Listing.add_change(edit self) fails Error {
  proved require @is_valid() and not @is_done() and @waiting.size > 0

  claim if succeeds {
    @is_valid() and @next_key == (old @waiting).items()[0].key + [0]
  }

  claim if succeeds { @has_changed_each_loss(old @next_key) }

  change = @waiting.pop(comes_first) else panic("a change is waiting")
  proof is_next_key(change.key)
  prove are_changes(@waiting.items(), @changes, change.key + [0], @end)
  @add(change)
}

// Answers for the next key that has a record or a deletion.
fn Listing.add(edit self, record: Record) fails Error {
  proved require @has_answered() and @found.size < @limit and is_within(record.key, @next_key, @end)
  proved require is_change(record, @changes) or not @changes.has(record.key)
  proved require every key: List<u8> {
    not (is_within(key, @next_key, record.key) and @changes.has(key))
  }

  claim if succeeds { @has_answered() and @next_key == record.key + [0] }
  claim every key: List<u8> {
    if succeeds and is_within(key, old @next_key, @next_key) and is_in(@lost, key) {
      key == record.key
    }
  }

  @check_gap(record.key)
  if record.value is some(value) { @found.push(KeyValue { key: record.key, value }) }
  @next_key.clear()
  @next_key.extend(record.key)
  @next_key.push(0)
  proof is_next_key(record.key)
}

// No key comes between a key and itself with a zero byte added.
proof fn is_next_key(key: [u8]) {
  claim every other: [u8] { key.less(other) != other.less(key + [0]) }
}

// The keys from the next one up to `stop` have no record or deletion, so they're absent or lost.
fn Listing.check_gap(self, stop: [u8]?) fails Error {
  claim every key: List<u8> {
    if succeeds and is_within(key, @next_key, stop) { not is_in(@lost, key) }
  }

  if losses.overlaps(@lost, @next_key, stop) { fail Error.lost }
}
