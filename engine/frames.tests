const start = Position { segment: 7, offset: 0 }

fn sample(size: Size) -> List<u8> { List.filled_by(size, i => u8(1 + i % 251)) }

test frame_size {
  0    => 4096
  4079 => 4096
  4080 => 8192
  8174 => 8192
  8175 => 12288
}

test "a payload reads back, on each side of a block's end" {
  payload = sample(each(0, 1, 4078, 4079, 4080, 8174, 8175, 20_000))
  frame = encode(payload, start)
  expect frame.size == frame_size(payload.size)
  expect decode(frame, start) == Frame { payload, end: frame.size }
}

test "a frame with a lost block or a short end is no frame" {
  var frame = encode(sample(10_000), start)
  expect decode(frame[..frame.size - 1], start) is none

  lost = each(0..3) * block_size
  frame[lost..lost + block_size].fill(0)
  expect decode(frame, start) is none
}

test "a changed byte is noticed" {
  var frame = encode("some payload", start)
  frame[each(0..29)] ^= 0x80
  expect decode(frame, start) is none
}

test "a frame is only valid where it was written" {
  frame = encode("payload", start)
  expect decode(frame, Position { segment: 8, offset: 0 }) is none
  expect decode(frame + frame, Position { segment: 7, offset: block_size }) is none
}

test "a payload can't pass for a frame in a later block" {
  second_block = Position { segment: 7, offset: block_size }
  forged = encode("forged", second_block)
  payload = sample(each(4078, 4079)) + forged[each(0, 1)..]
  expect decode(encode(payload, start), second_block) is none
}
