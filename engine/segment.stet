// A log segment that has never seen a failure.
//
// Each function here takes the Segment and gives it back only on success, and it can't be copied.
// So once a write or a flush has failed, no code can try that file again.

must only panic explicitly

import ../device { Device, Fault, FileId, block_size }
import ./durable { has_just_written, is_flushed, is_named }
import ./frames { Position }

// A flush is about twice as fast when it doesn't have to grow the file, so a segment is filled with
// zeros ahead of its frames. It grows by its own size, up to this much at a time.
const max_growth = 1 << 20

// A commit fails if its zeros don't fit, so it grows by at most this and three times its size.
const small_growth = 60 << 10

// What recovery needs besides a copy of the last entry. That copy's link and its seal take two
// blocks. Fences take up to six more, since a process can stop before it frees those it replaces.
// The rest is for a real disk's own records.
pub const recovery_margin = 10 * block_size

// Everything before `end` is durable, and there are zeros from there to `reserved`.
pub unique type Segment { pub readonly end: Position, reserved: Size }
  claim @end.offset <= @reserved

pub fn segment_file(number: Size) -> FileId { FileId { kind: :log, number } }

// The room to keep after a new entry, so that the store can be opened if that's its last.
pub fn room_to_recover(payload_size: Size) -> Size {
  file_offset(frames.frame_size(payload_size) + recovery_margin)
}

// The disk was asked to free all that follows a segment's durable bytes, and nothing else.
spec fn has_cut_back_to(end: Position) -> Bool {
  Device.truncate(segment_file(end.segment), end.offset) called and Device.truncate.calls.size == 1
}

// Makes a segment whose first frame is durable, name and all. It only writes that frame once the
// disk has shown that there's this much room after it.
pub fn Segment.create(number: Size, payload: [u8], room: Size = 0) -> Segment fails Fault {
  claim if succeeds {
    result.end.segment == number and Device.flush_names returned _
  }

  claim if succeeds {
    is_flushed(segment_file(number)) and is_named(segment_file(number))
  }

  claim if succeeds {
    has_just_written(payload, Position { segment: number, offset: 0 })
      and result.end.offset == frames.frame_size(payload.size)
  }

  claim if succeeds { result.reserved == result.end.offset + room }

  // One that fails is emptied, unless the file was someone else's.
  claim if fails {
    after Device.create(_) returned _ { has_cut_back_to(Position { segment: number, offset: 0 }) }
  }

  claim if succeeds or Device.create failed _ { Device.truncate never called }

  claim Device.flush_names.calls.size <= 1
  claim before Device.flush_names() { Device.flush(segment_file(number)) returned _ }

  file = segment_file(number)
  frame = frames.encode(payload, Position { segment: number, offset: 0 })
  reserved = file_offset(frame.size + room)
  Device.create(file)
  if room > 0 { write_zeros(file, 0, reserved, durable_size: 0) }
  write_and_flush(file, 0, frame)
  Device.flush_names() catch fault { fail cut_back(file, 0, fault) }

  Segment { end: Position { segment: number, offset: frame.size }, reserved }
}

// Makes room for a payload, and to recover after it. This is where a full disk usually shows, and
// the disk hasn't been given the payload yet, so a failure here leaves no doubt about it.
pub fn Segment.reserve(take self, payload_size: Size) -> Segment fails Fault {
  claim Device.flush never called and Device.flush_names never called
  claim if succeeds { result.end == @end }
  claim if succeeds {
    result.reserved >= @end.offset + 2 * frames.frame_size(payload_size) + 40_960
  }

  claim if fails { has_cut_back_to(@end) } else { Device.truncate never called }

  // No durable frame is written over or cut off.
  claim before Device.write(_, at) { at >= @end.offset }
  claim before Device.truncate(_, size) { size >= @end.offset }

  // It asks for less than three times the payload and 64 KiB, even if the payload includes an id.
  claim Device.write.calls.size <= 1
  claim before Device.write(_, _, zeros) { zeros.size <= 3 * payload_size + 65_000 }

  needed =
    file_offset(@end.offset + frames.frame_size(payload_size) + room_to_recover(payload_size))
  if needed <= @reserved { return self }

  growth = min(min(@end.offset, max_growth), small_growth + 3 * payload_size)
  reserved = file_offset(max(needed, @reserved + growth))
  write_zeros(segment_file(@end.segment), @reserved, reserved - @reserved, @end.offset)
  Segment { end: @end, reserved }
}

// Adds a durable frame, with one flush.
pub fn Segment.append(take self, payload: [u8]) -> Segment fails Fault {
  claim if succeeds {
    Device.flush.calls.size == 1 and Device.flush_names never called
  }

  claim if succeeds {
    has_just_written(payload, @end)
      and result.end.segment == @end.segment
      and result.end.offset == @end.offset + frames.frame_size(payload.size)
  }

  claim if fails { has_cut_back_to(@end) } else { Device.truncate never called }
  claim before Device.write(_, at) { at == @end.offset }
  claim before Device.truncate(_, size) { size >= @end.offset }

  frame = frames.encode(payload, @end)
  write_and_flush(segment_file(@end.segment), @end.offset, frame)
  offset = file_offset(@end.offset + frame.size)
  Segment { end: Position { ..@end, offset }, reserved: max(@reserved, offset) }
}

// Adds the frame that finishes a fresh segment. If it fails, the whole segment is emptied.
pub fn Segment.seal(take self, payload: [u8]) -> Segment fails Fault {
  claim if fails {
    Device.truncate(segment_file(@end.segment), 0) called
  } else {
    Device.truncate never called
  }

  file = segment_file(@end.segment)
  @append(payload) catch fault { fail cut_back(file, 0, fault) }
}

fn write_zeros(file: FileId, at: Size, count: Size, durable_size: Size) fails Fault {
  Device.write(file, at, List.filled(count, u8(0))) catch fault {
    fail cut_back(file, durable_size, fault)
  }
}

fn write_and_flush(file: FileId, at: Size, frame: [u8]) fails Fault {
  claim if succeeds { Device.flush(file) returned _ }
  claim before Device.flush(_) { Device.write(file, at, frame) returned _ }

  {
    Device.write(file, at, frame)
    Device.flush(file)
  } catch fault {
    fail cut_back(file, at, fault)
  }
}

// Gives back what a failed write took, and returns the fault to report. Files are only swept once a
// write has succeeded, so retries would otherwise fill the disk and leave no room for that write.
// The file itself stays, which keeps its number from being used again.
fn cut_back(file: FileId, durable_size: Size, fault: Fault) -> Fault {
  if trim(file, durable_size) is :file_missing { :missing } else { fault }
}

pub type Trimmed = tried | file_missing

// Nothing depends on the bytes being gone, so it only matters whether the whole file is.
pub fn trim(file: FileId, durable_size: Size) -> Trimmed {
  Device.truncate(file, durable_size) catch fault {
    if fault is :missing { return :file_missing }
  }

  :tried
}

fn file_offset(offset: Int) -> Size { Size.of(offset) else panic("no disk holds a file this long") }
