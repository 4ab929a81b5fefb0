// The encoding of one record, which transactions and pages share.

must only panic explicitly

import cursor { Cursor }
import leb128

// A value of none deletes the key.
pub data Record { key: [u8], value: [u8]? }

// What each key was last changed to, where none is a deletion.
pub type Changes = Map<List<u8>, List<u8>?>

// What claims use for a record, since it owns its bytes.
pub data Change { key: List<u8>, value: List<u8>? }

// The value's size is stored plus one, which leaves 0 for a deletion.
pub spec fn encoding(change: Change) -> List<u8> {
  value_bytes = if change.value is some(bytes) {
    leb128.encoding(bytes.size + 1) + bytes
  } else {
    [0]
  }

  leb128.encoding(change.key.size) + change.key + value_bytes
}

pub fn put(edit out: List<u8>, key: [u8], value: [u8]?) {
  claim out == old out + encoding(Change { key, value })

  cursor.put_length_prefixed(edit out, key)
  if value is some(bytes) {
    leb128.put(edit out, u64(bytes.size + 1))
    out.extend(bytes)
  } else {
    out.push(0)
  }
}

pub fn next(edit input: Cursor) -> Record fails cursor.Error {
  claim every written: Change {
    if (old input.rest).starts_with(encoding(written)) {
      succeeds
        and result.key == written.key
        and result.value == written.value
        and old input.rest == encoding(written) + input.rest
    }
  }

  key = input.length_prefixed()
  size = input.varint_size()
  Record { key, value: if size == 0 { none } else { input.bytes(size - 1) } }
}

// An end of none comes after every key.
pub fn is_before(key: [u8], end: [u8]?) -> Bool { end is not some(bound) or key.less(bound) }

// Counts the records at the start of a sorted list that come before a key. It's linear, since a
// merge passes each record once anyway.
pub fn count_before(sorted: [Record], key: [u8]) -> Size {
  claim result <= sorted.size

  sorted.find_where(record => not record.key.less(key)) else sorted.size
}

// Visits the records that aren't deletions.
pub fn each_put<E>(changes: [Record], visit: fn([u8], [u8]) fails E) fails E {
  for change in changes {
    if change.value is some(value) { visit(change.key, value) }
  }
}

pub fn sorted(changes: Changes) -> List<Record> {
  var list = List<Record>()
  for key, value in changes { list.push(Record { key, value }) }
  list.sort_by(record => record.key)
  list
}
