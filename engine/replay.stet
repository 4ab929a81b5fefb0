// Reads the log back when the store is opened.
//
// What reads back needn't be durable: the last process may have been killed before its flush, or
// left dropped blocks in the cache. But an entry is only written once the one before it is durable,
// so just the last one is in doubt.

must only panic explicitly

import ../device { Device, FileId, block_size }
import ./errors { Error }
import ./frames { Position }
import ./log { Linked, Log, Origin, split_link }
import ./segment { segment_file }

pub data Entry { bytes: List<u8>, at: Position }

// `log` ends after the durable entries, so `unproven` is lost unless it's written again.
pub unique type Replay {
  pub log: Log,
  pub durable: List<Entry>,
  pub unproven: Entry?,

  // The segment that `unproven` was first written in.
  pub source: Size = 0,

  // What was read of each segment in the log, newest first.
  parts: ProofOnly<List<Contents>> = proof_only([]),
}

// What a segment holds, up to `end`, where its valid frames stop.
pub data Contents {
  number: Size,
  link: Position?,
  origin: Origin = :new,
  entries: List<Entry>,
  end: Size,
}

// A seal that ends the log may be only in the cache, so it's left out, and settles nothing.
fn Contents.without_last_seal(take self) -> Contents {
  if @origin is :copied(_) and @entries.size == 2 {
    @end = @entries[1].at.offset
    @entries.truncate(1)
  }

  self
}

// The segment that the last entry, seals apart, was first written in.
fn Contents.source(self) -> Size {
  if @origin is :copied(source) and @entries.size <= 2 { source } else { @number }
}

// Nothing has relied on such a copy, and the log reads the same without it.
pub fn Contents.is_unsealed_copy_of(self, earlier: Contents) -> Bool {
  @origin == :copied(earlier.source())
    and @entries is [only]
    and earlier.without_last_seal().entries.last()?.bytes == only.bytes
}

spec fn Contents.offset_of(self, index: Int) -> Int { @entries.get(index)?.at.offset else @end }

// The entries are the frames from the start of these bytes to `end`, with none left out.
spec fn Contents.is_in(self, bytes: [u8]) -> Bool {
  opaque

  @offset_of(0) == 0 and every index, entry in @entries {
    entry.at.segment == @number
      and frames.decode(bytes, entry.at) is some(frame)
      and frame.end == @offset_of(index + 1)
      and if index == 0 {
        split_link(frame.payload) == Linked { link: @link, origin: @origin, entry: entry.bytes }
      } else {
        frame.payload == entry.bytes
      }
  }
}

// They're all the frames at the start of what the device gave for this segment.
spec fn Contents.was_read(self) -> Bool {
  any Device.read(file, from, _) returned bytes {
    file == segment_file(@number)
      and from == 0
      and @is_in(bytes)
      and frames.decode(bytes, Position { segment: @number, offset: @end }) is none
  }
}

// Each segment after the first is the one that the link before it names, and stops just there.
spec fn is_chain(newest_first: [Contents]) -> Bool {
  every index in 1..newest_first.size {
    part = newest_first[index]
    newest_first[index - 1].link == Position { segment: part.number, offset: part.end }
      and part.number < newest_first[index - 1].number
  }
}

spec fn entries_in(newest_first: [Contents]) -> List<Entry> {
  oldest = newest_first.last() else return []
  oldest.entries + entries_in(newest_first[..newest_first.size - 1])
}

// It has the entries of a whole chain of segments, in order, and only the last is unproven. The log
// ends just before that one.
spec fn Replay.has_chain_from(self, newest: Contents) -> Bool {
  @parts.first() == newest
    and is_chain(@parts)
    and @parts.last() is some(oldest)
    and oldest.link is none
    and @unproven is some(unproven)
    and @durable + [unproven] == entries_in(@parts)
    and @log.end == if unproven.at.offset == 0 { newest.link } else { some(unproven.at) }
}

pub fn replay(files: [FileId]) -> Replay fails Error {
  claim if succeeds { Device.read never failed and Device.size never failed }
  claim if succeeds and result.unproven is not none {
    (last read_segment returned some(newest)
        and newest.was_read()
        and result.has_chain_from(newest.without_last_seal()))
      and every part in result.parts[1..] { part.was_read() }
  }

  // A segment is only passed over if it has no first frame, and its number isn't used again.
  claim if succeeds {
    every file in files {
      if file.kind is :log {
        file.number <= result.log.last_number
          and ((result.unproven is some(entry) and file.number <= entry.at.segment)
            or read_segment(file.number) returned none)
      }
    }
  }

  numbers = segment_numbers(files)
  last_number = numbers.last() else 0
  for index, number in reverse numbers {
    invariant every later in numbers[index..] { read_segment(later) returned none }

    if read_segment(number) is some(newest) {
      return follow_links(newest.without_last_seal(), last_number)
    }
  }

  // Pages are only written once there's a durable segment, so this isn't a new store.
  if files.any(file => file.kind is :pages) { fail Error.damaged(segment_file(last_number)) }
  Replay { log: Log.inherit(none, [], last_number), durable: [], unproven: none }
}

pub fn segment_numbers(files: [FileId]) -> List<Size> {
  files.filter(file => file.kind is :log).map(file => file.number).sorted()
}

// Returns none for a segment whose first frame never arrived.
pub fn read_segment(number: Size) -> Contents? fails Error {
  claim if succeeds and result is some(found) {
    found.number == number
      and found.was_read()
      and not found.entries.is_empty()
      and every index, entry in found.entries {
        entry.at.segment == number and (entry.at.offset == 0) == (index == 0)
      }
  }

  claim if succeeds and result is none {
    Contents { number, link: none, entries: [], end: 0 }.was_read()
  }

  // The whole file is read.
  claim if succeeds { Device.read never failed and Device.size never failed }
  claim before Device.read(file, _, size) {
    last Device.size(file) returned whole and size == whole
  }

  file = segment_file(number)
  bytes = Device.read(file, 0, Device.size(file)) catch fault { fail Error.disk(fault) }
  contents = parse(number, bytes)

  // Nothing is written after a frame that failed. So a later frame shows that this one was durable,
  // and stopping here would silently lose commits.
  for offset in contents.end..bytes.size by block_size {
    if frames.decode(bytes, Position { segment: number, offset }) is not none {
      fail Error.damaged(file)
    }
  }

  if contents.entries.is_empty() { none } else { contents }
}

fn follow_links(take newest: Contents, last_number: Size) -> Replay fails Error {
  proved require every index, entry in newest.entries {
    entry.at.segment == newest.number and (entry.at.offset == 0) == (index == 0)
  }

  claim if succeeds {
    result.has_chain_from(old newest)
      and result.log.last_number == last_number
      and result.unproven?.at.segment == old newest.number
      and every part in result.parts[1..] { part.was_read() }
  }

  claim if succeeds { Device.read never failed }

  spec var parts: List<Contents> = [newest]
  source = newest.source()
  var entries = take newest.entries
  unproven = entries.pop() else panic("the newest segment has an entry")
  end = if entries.is_empty() { newest.link } else { some(unproven.at) }

  var newest_first = List<List<Entry>>(), link = newest.link, number = unproven.at.segment
  var links = List<Position>()
  newest_first.push(entries)
  while link is some(position) {
    decreases number
    invariant Device.read never failed
    invariant parts.first() == old newest and is_chain(parts)
    invariant parts.last() is some(oldest) and oldest.link == link and oldest.number == number
    invariant every part in parts[1..] { part.was_read() }
    invariant newest_first.reversed().flat_map(part => part) + [unproven] == entries_in(parts)

    if position.segment >= number { fail Error.damaged(segment_file(number)) }
    earlier = read_linked(position)
    spec parts = parts + [earlier]
    newest_first.push(take earlier.entries)
    links.push(position)
    number = position.segment
    link = earlier.link
  }

  newest_first.reverse()
  var durable = List<Entry>(), chain = List<Size>()
  spec oldest_first = newest_first
  for index, part in take newest_first {
    invariant durable == oldest_first[..index].flat_map(each => each)

    if part.first() is some(first) { chain.push(first.at.segment) }
    durable.append(part)
  }

  log = Log.inherit(
    end,
    chain,
    last_number,
    has_room: newest.origin is not :first_version,
    links: links,
  )
  Replay { log, durable, unproven, source, parts: proof_only(parts) }
}

// A link only ever names bytes that were durable, so all of them have to be there.
fn read_linked(end: Position) -> Contents fails Error {
  claim if succeeds {
    result.number == end.segment and result.end == end.offset and result.was_read()
  }

  // Whatever is beyond the link has been cut off.
  claim if succeeds {
    every entry in result.entries { entry.at.offset < end.offset }
  }

  file = segment_file(end.segment)
  bytes = Device.read(file, 0, end.offset) catch fault { fail Error.disk(fault) }
  contents = parse(end.segment, bytes)
  if contents.end != end.offset { fail Error.damaged(file) }
  contents
}

fn parse(number: Size, bytes: [u8]) -> Contents fails Error {
  claim if succeeds {
    result.number == number
      and result.is_in(bytes)
      and frames.decode(bytes, Position { segment: number, offset: result.end }) is none
      and (result.link is none or not result.entries.is_empty())
  }

  claim if succeeds {
    every index, entry in result.entries {
      entry.at.offset < result.end and (entry.at.offset == 0) == (index == 0)
    }
  }

  var contents = Contents { number, link: none, entries: [], end: 0 }
  loop {
    invariant contents.number == number and contents.is_in(bytes)
    invariant every index, entry in contents.entries {
      entry.at.offset < contents.end and (entry.at.offset == 0) == (index == 0)
    }

    at = Position { segment: number, offset: contents.end }
    frame = frames.decode(bytes, at) else return contents
    if at.offset == 0 {
      first = split_link(frame.payload) else fail Error.damaged(segment_file(number))
      contents.link = first.link
      contents.origin = first.origin
      contents.entries.push(Entry { bytes: take first.entry, at })
    } else {
      contents.entries.push(Entry { bytes: take frame.payload, at })
    }

    contents.end = frame.end
  }
}
