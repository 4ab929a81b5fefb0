// Lays out the entries of a log segment as frames, each of which fills whole blocks. A new frame
// never shares a block with an old one, so a write that goes wrong can't harm an earlier commit.
//
// A frame's first block is a tag, the payload's size, its checksum and the start of the payload.
// Each later block is another tag and more of the payload. The tags keep a caller's bytes from ever
// passing for the start of a frame.

must only panic explicitly

import xxh
import ../device { block_size }

const first_tag: u8 = 0xf1
const later_tag: u8 = 0xf2

// The size and the checksum.
const header_size = 16
const bytes_per_block = block_size - 1

// A block boundary in the log. `offset` is in bytes.
pub data Position { segment: Size, offset: Size }

pub data Frame { payload: List<u8>, end: Size }

pub fn frame_size(payload_size: Size) -> Int {
  claim result % block_size == 0 and result > payload_size

  (header_size + payload_size).ceil_div(bytes_per_block) * block_size
}

// Where a frame keeps a byte of its payload: after the header, and a tag for each block so far.
spec fn place_of(index: Int) -> Int {
  header_size + index + 1 + (header_size + index) / bytes_per_block
}

spec fn carries(bytes: [u8], payload: [u8]) -> Bool {
  every i in 0..payload.size {
    place_of(i) < bytes.size and bytes[place_of(i)] == payload[i]
  }
}

pub spec fn span_of(payload: [u8]) -> Int {
  (header_size + payload.size).ceil_div(bytes_per_block) * block_size
}

// The bytes start with a whole frame that holds this payload, and that was made for this position.
pub spec fn starts_with_frame(bytes: [u8], payload: [u8], at: Position) -> Bool {
  bytes.size >= block_size
    and bytes.size >= span_of(payload)
    and bytes[0] == first_tag
    and bytes.load_le64(1) == payload.size
    and bytes.load_le64(9) == xxh.xxh64_spec(payload, seed_for(at))
    and carries(bytes, payload)
}

pub fn encode(payload: [u8], at: Position) -> List<u8> {
  claim result.size == frame_size(payload.size) and starts_with_frame(result, payload, at)

  var frame = List<u8>()
  frame.reserve(frame_size(payload.size))
  frame.push(first_tag)
  frame.put_le64(u64(payload.size))
  frame.put_le64(checksum(payload, at))
  spec header = frame

  frame.extend(payload.first_items(bytes_per_block - header_size))
  for block in 1..frame_size(payload.size) / block_size {
    spec done = min(block * bytes_per_block - header_size, payload.size)

    invariant frame.size == header_size + done + block and frame[..header.size] == header
    invariant carries(frame, payload[..done])

    frame.push(later_tag)
    frame.extend(payload[block * bytes_per_block - header_size..].first_items(bytes_per_block))
  }

  frame.grow_to(frame_size(payload.size), 0)
  frame
}

// Returns the frame that starts at a position in a segment's bytes, if all of it is there.
pub fn decode(segment: [u8], at: Position) -> Frame? {
  claim if result is some(found) {
    at.offset <= segment.size
      and starts_with_frame(segment[at.offset..], found.payload, at)
      and found.end == at.offset + frame_size(found.payload.size)
  }

  claim every written: List<u8> {
    if at.offset <= segment.size and starts_with_frame(segment[at.offset..], written, at) {
      result is some(found) and found.payload == written
    }
  }

  rest = try segment.slice(at.offset, segment.size)
  if rest.size < block_size or rest[0] != first_tag { return none }

  size = try Size.of(rest.load_le64(1))
  frame = try rest.slice(0, frame_size(size))
  var payload = List<u8>()
  payload.reserve(size)
  payload.extend(rest[1 + header_size..block_size].first_items(size))
  for block in 1..frame.size / block_size {
    invariant payload.size == min(block * bytes_per_block - header_size, size)
    invariant carries(rest, payload)

    piece = frame[block * block_size + 1..]
    payload.extend(piece.first_items(min(bytes_per_block, size - payload.size)))
  }

  prove every written: List<u8> {
    if written.size == size and carries(rest, written) { written == payload }
  }

  if checksum(payload, at) != rest.load_le64(9) { return none }
  Frame { payload, end: at.offset + frame.size }
}

// Says whether a block starts as the first of a frame does, and that frame would fit in `room`.
pub fn has_header(block: [u8], room: Int) -> Bool {
  block.get(0) == first_tag and block.le64(1) is some(size) and size < room
}

fn checksum(payload: [u8], at: Position) -> u64 { xxh.xxh64(payload, seed_for(at)) }

// A checksum depends on the position, so that a stale block from another file doesn't pass.
fn seed_for(at: Position) -> u64 { u64(at.segment).rotate_left(40) ^ u64(at.offset) }

// A frame reads back as it was written, whatever is before it and after it.
pub proof fn reads_back(segment: [u8], payload: List<u8>, at: Position) {
  require at.offset <= segment.size and segment[at.offset..].starts_with(encode(payload, at))

  claim decode(segment, at) is some(found)
    and found.payload == payload
    and found.end == at.offset + encode(payload, at).size
}
