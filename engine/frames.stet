// Lays out the entries of a log segment as frames, each of which fills whole blocks. A new frame
// never shares a block with an old one, so a write that goes wrong can't harm an earlier commit.
//
// A frame's first block is a tag, the payload's size, its checksum and the start of the payload.
// Each later block is another tag and more of the payload. The tags keep a caller's bytes from ever
// passing for the start of a frame.

must only panic explicitly

import xxh
import ../device { block_size }

const first_tag: u8 = 0xf1
const later_tag: u8 = 0xf2

// The size and the checksum.
const header_size = 16
const bytes_per_block = block_size - 1

// A block boundary in the log. `offset` is in bytes.
pub data Position { segment: Size, offset: Size }

pub data Frame { payload: List<u8>, end: Size }

pub fn frame_size(payload_size: Size) -> Int {
  claim result % block_size == 0 and result > payload_size

  (header_size + payload_size).ceil_div(bytes_per_block) * block_size
}

pub fn encode(payload: [u8], at: Position) -> List<u8> {
  var frame = List<u8>()
  frame.reserve(frame_size(payload.size))
  frame.push(first_tag)
  frame.put_le64(u64(payload.size))
  frame.put_le64(checksum(payload, at))

  head = payload.first_items(bytes_per_block - header_size)
  frame.extend(head)
  for piece in payload[head.size..].chunks(bytes_per_block) {
    frame.push(later_tag)
    frame.extend(piece)
  }

  frame.grow_to(frame_size(payload.size), 0)
  frame
}

// Returns the frame that starts at a position in a segment's bytes, if all of it is there.
pub fn decode(segment: [u8], at: Position) -> Frame? {
  rest = try segment.slice(at.offset, segment.size)
  if rest.size < block_size or rest[0] != first_tag { return none }

  size = try Size.of(rest.load_le64(1))
  frame = try rest.slice(0, frame_size(size))
  var payload = List<u8>()
  payload.reserve(size)
  payload.extend(rest[1 + header_size..block_size].first_items(size))
  for start in block_size..frame.size by block_size {
    payload.extend(frame[start + 1..].first_items(min(bytes_per_block, size - payload.size)))
  }

  if checksum(payload, at) != rest.load_le64(9) { return none }
  Frame { payload, end: at.offset + frame.size }
}

// It depends on the position, so that a stale block from another file doesn't pass.
fn checksum(payload: [u8], at: Position) -> u64 {
  xxh.xxh64(payload, seed: u64(at.segment).rotate_left(40) ^ u64(at.offset))
}
