import ../tests/helpers { range }

test "ranges that touch or overlap are joined, and the rest are put in order" {
  expect joined([range("c", "e"), range("a", "c")]) == [range("a", "e")]
  expect joined([range("a", "e"), range("b", "c")]) == [range("a", "e")]
  expect joined([range("a", "c"), range("b"), range("d", "e")]) == [range("a")]
  expect joined([range("c"), range("", "b")]) == [range("", "b"), range("c")]
}

test "joined ranges have just the keys that the ranges had" (bounds: List<(u8, u8?)>) {
  ranges = bounds
    .filter(((start, end)) => end is not some(last) or start < last)
    .map(((start, end)) => LostRange { start: [start], end: end.map(last => List.filled(1, last)) })

  apart = joined(ranges)
  for byte in 0..256 {
    expect covers(apart, [u8(byte)])
      == bounds.any(((start, end)) => { start <= byte and (end is not some(last) or byte < last) })
  }
}

test "a span overlaps the ranges just if one of its keys is in them" {
  ranges: List<LostRange> =
    each([], [range("b", "d"), range("e", "f")], [range("", "b"), range("e")])
  keys = ["", "a", "b", "c", "d", "e", "f", "g"]
  (start, end) = (each(0..keys.size), each(0..=keys.size))
  expect overlaps(ranges, keys[start], keys.get(end)?.bytes)
    == keys[start..max(start, end)].any(key => ranges.any(lost => lost.has(key)))
}

test "ranges read back as they were written" (ranges: List<LostRange>) {
  var bytes = List<u8>()
  put(edit bytes, ranges)
  var input = cursor.new(bytes)
  expect next(edit input) == ranges and input.is_at_end()
}
