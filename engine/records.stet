// The encoding of one record, which transactions and pages share.

must only panic explicitly

import cursor { Cursor }
import leb128

// A value of none deletes the key.
pub data Record { key: [u8], value: [u8]? }

// The value's size is stored plus one, which leaves 0 for a deletion.
pub fn put(edit out: List<u8>, key: [u8], value: [u8]?) {
  cursor.put_length_prefixed(edit out, key)
  if value is some(bytes) {
    leb128.put(edit out, u64(bytes.size + 1))
    out.extend(bytes)
  } else {
    out.push(0)
  }
}

pub fn next(edit input: Cursor) -> Record fails cursor.Error {
  key = input.length_prefixed()
  size = input.varint_size()
  Record { key, value: if size == 0 { none } else { input.bytes(size - 1) } }
}

// Counts the records at the start of a sorted list that come before a key. It's linear, since a
// merge passes each record once anyway.
pub fn count_before(sorted: [Record], key: [u8]) -> Size {
  claim result <= sorted.size

  sorted.find_where(record => not record.key.less(key)) else sorted.size
}

// Visits the records that aren't deletions.
pub fn each_put<E>(changes: [Record], visit: fn([u8], [u8]) fails E) fails E {
  for change in changes {
    if change.value is some(value) { visit(change.key, value) }
  }
}
