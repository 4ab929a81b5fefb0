// Reads the log back when the store is opened.
//
// What reads back needn't be durable: the last process may have been killed before its flush, or
// left dropped blocks in the cache. But an entry is only written once the one before it is durable,
// so just the last one is in doubt.

must only panic explicitly

import ../device { Device, FileId, block_size }
import ./errors { Error }
import ./frames { Position }
import ./log { Log, split_link }
import ./segment { segment_file }

pub data Entry { bytes: List<u8>, at: Position }

// `log` ends after the durable entries, so `unproven` is lost unless it's written again.
pub unique type Replay { pub log: Log, pub durable: List<Entry>, pub unproven: Entry? }

// What a segment holds, up to `end`, where its valid frames stop.
data Contents { link: Position?, entries: List<Entry>, end: Size }

pub fn replay(files: [FileId]) -> Replay fails Error {
  numbers = files.filter(file => file.kind is :log).map(file => file.number).sorted()
  last_number = numbers.last() else 0
  for number in reverse numbers {
    if read_newest(number) is some(newest) { return follow_links(newest, last_number) }
  }

  // Pages are only written once there's a durable segment, so this isn't a new store.
  if files.any(file => file.kind is :pages) { fail Error.damaged(segment_file(last_number)) }
  Replay { log: Log.inherit(none, [], last_number), durable: [], unproven: none }
}

// Returns none for a segment whose first frame never arrived.
fn read_newest(number: Size) -> Contents? fails Error {
  file = segment_file(number)
  bytes = Device.read(file, 0, Device.size(file)) catch fault { fail Error.disk(fault) }
  contents = parse(number, bytes)

  // Nothing is written after a frame that failed. So a later frame shows that this one was durable,
  // and stopping here would silently lose commits.
  for offset in contents.end..bytes.size by block_size {
    if frames.decode(bytes, Position { segment: number, offset }) is not none {
      fail Error.damaged(file)
    }
  }

  if contents.entries.is_empty() { none } else { contents }
}

fn follow_links(take newest: Contents, last_number: Size) -> Replay fails Error {
  var entries = take newest.entries
  unproven = entries.pop() else panic("the newest segment has an entry")
  end = if entries.is_empty() { newest.link } else { some(unproven.at) }

  var newest_first = List<List<Entry>>(), link = newest.link, number = unproven.at.segment
  newest_first.push(entries)
  while link is some(position) {
    decreases number

    if position.segment >= number { fail Error.damaged(segment_file(number)) }
    earlier = read_linked(position)
    newest_first.push(take earlier.entries)
    number = position.segment
    link = earlier.link
  }

  newest_first.reverse()
  var durable = List<Entry>(), chain = List<Size>()
  for part in take newest_first {
    if part.first() is some(first) { chain.push(first.at.segment) }
    durable.append(part)
  }

  Replay { log: Log.inherit(end, chain, last_number), durable, unproven }
}

// A link only ever names bytes that were durable, so all of them have to be there.
fn read_linked(end: Position) -> Contents fails Error {
  file = segment_file(end.segment)
  bytes = Device.read(file, 0, end.offset) catch fault { fail Error.disk(fault) }
  contents = parse(end.segment, bytes)
  if contents.end != end.offset { fail Error.damaged(file) }
  contents
}

fn parse(number: Size, bytes: [u8]) -> Contents fails Error {
  var contents = Contents { link: none, entries: [], end: 0 }
  loop {
    at = Position { segment: number, offset: contents.end }
    frame = frames.decode(bytes, at) else return contents
    if at.offset == 0 {
      first = split_link(frame.payload) else fail Error.damaged(segment_file(number))
      contents.link = first.link
      contents.entries.push(Entry { bytes: take first.entry, at })
    } else {
      contents.entries.push(Entry { bytes: take frame.payload, at })
    }

    contents.end = frame.end
  }
}
