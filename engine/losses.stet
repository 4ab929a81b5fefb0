// The ranges of keys whose pages a salvage left behind.

must only panic explicitly

import cursor { Cursor }
import leb128
import ./records { is_before }

// The keys from `start` up to `end`, which isn't included. With none, it has no end.
pub data LostRange { start: List<u8>, end: List<u8>? }

pub fn LostRange.has(self, key: [u8]) -> Bool {
  not key.less(@start) and (@end is not some(end) or key.less(end))
}

// The ranges have to be as `joined` leaves them.
pub fn covers(ranges: [LostRange], key: [u8]) -> Bool {
  index = ranges.partition_point(range => not key.less(range.start)) - 1
  ranges.get(index) is some(range) and range.has(key)
}

// Each range has some keys, and they all come before the next range's.
pub spec fn are_in_order(ranges: [LostRange]) -> Bool {
  every i in 0..ranges.size {
    is_before(ranges[i].start, ranges[i].end)
      and every j in 0..i { not is_before(ranges[i].start, ranges[j].end) }
  }
}

// Says whether a range has any key from `start` up to `end`. They have to be as for `covers`.
pub fn overlaps(ranges: [LostRange], start: [u8], end: [u8]?) -> Bool {
  claim every key: List<u8> {
    if are_in_order(ranges) and not key.less(start) and is_before(key, end) {
      result or not ranges.any(range => range.has(key))
    }
  }

  index = ranges.partition_point(range => not is_before(start, range.end))
  ranges.get(index) is some(range) and is_before(range.start, end) and is_before(start, end)
}

// Puts ranges in key order, and joins those that touch or overlap.
pub fn joined(take ranges: List<LostRange>) -> List<LostRange> {
  ranges.sort_by(range => range.start[..])
  var apart = List<LostRange>()
  for range in ranges {
    if apart.last() is not some(last) or (last.end is some(end) and end.less(range.start)) {
      apart.push(range)
    } else {
      edit previous = apart[apart.size - 1]
      previous.end = later_end(previous.end, range.end)
    }
  }

  apart
}

fn later_end(a: List<u8>?, b: List<u8>?) -> List<u8>? {
  if (try a).less(try b) { b } else { a }
}

pub spec fn encoding(ranges: [LostRange]) -> List<u8> {
  leb128.encoding(ranges.size) + ranges.flat_map(range_bytes)
}

pub fn put(edit out: List<u8>, ranges: [LostRange]) {
  claim out == old out + encoding(ranges)

  leb128.put(edit out, u64(ranges.size))
  for index, range in ranges {
    invariant out == old out + leb128.encoding(ranges.size) + ranges[..index].flat_map(range_bytes)

    put_range(edit out, range)
  }
}

pub fn next(edit input: Cursor) -> List<LostRange> fails cursor.Error {
  claim every written: List<LostRange> {
    if (old input.rest).starts_with(encoding(written)) {
      succeeds and result == written and old input.rest == encoding(written) + input.rest
    }
  }

  count = input.varint_size()
  var ranges = List<LostRange>()
  for index in 0..count {
    invariant every written: List<LostRange> {
      if (old input.rest).starts_with(encoding(written)) {
        count == written.size
          and ranges == written[..index]
          and old input.rest
            == leb128.encoding(count) + written[..index].flat_map(range_bytes) + input.rest
      }
    }

    ranges.push(next_range(edit input))
  }

  ranges
}

// A range is written as a record whose key is its start, and whose value is its end.
spec fn range_bytes(range: LostRange) -> List<u8> {
  records.encoding(records.Change { key: range.start, value: range.end })
}

fn put_range(edit out: List<u8>, range: LostRange) {
  claim out == old out + range_bytes(range)

  records.put(edit out, range.start, range.end)
}

fn next_range(edit input: Cursor) -> LostRange fails cursor.Error {
  claim every written: LostRange {
    if (old input.rest).starts_with(range_bytes(written)) {
      succeeds and result == written and old input.rest == range_bytes(written) + input.rest
    }
  }

  record = records.next(edit input)
  LostRange { start: record.key, end: record.value }
}
