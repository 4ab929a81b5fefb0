// Writes the log: a list of entries, spread over a chain of segments.
//
// A segment's first frame begins with a link, which is the position in an earlier segment that it
// continues from. Recovery starts at the newest segment and follows the links back. So once a fresh
// segment is durable, whatever a failure left beyond its link is cut off for good.
//
// Opening the store starts a segment with a copy of the last entry. That segment is then sealed
// with a fence, before anything relies on it or its original is freed. So a later process that
// finds both the original and the copy can tell which of them it may free.

must only panic explicitly

import cursor
import leb128
import ../device { Device, Fault, FileId }
import ./durable {
  has_just_written, has_not_failed, has_not_failed_up_to, has_only_failed_below, has_written,
  is_flushed, is_named, is_sound,
}
import ./events
import ./frames { Position }
import ./retries { max_failures, should_try_fresh_file }
import ./segment { Segment, Trimmed, recovery_margin, room_to_recover, segment_file, trim }

pub unique type Log {
  // The end of the entries that are known to be durable, or none if there are none.
  pub readonly end: Position?,

  // The numbers of the segments that hold those entries.
  pub readonly chain: List<Size>,

  // The highest number that a segment has had, even one that failed.
  pub readonly last_number: Size,

  // How many times an entry has been written again after a failure.
  pub readonly rewrites: Int = 0,

  // The disk has shown that it has room to recover. A new log or one of the first version's hasn't.
  has_room: Bool,

  // The links that this log inherited, until what's beyond them has been freed.
  untrimmed: List<Position>,

  tail: Tail = :first_entry,
  segment: Segment? = none,
}
  claim if @segment is some(current) { current.end.segment <= @last_number and @end == current.end }

// What the last segment holds: just blank entries after this link, just one other entry, or more.
type Tail = blank(Position?) | first_entry | appended

// An entry wasn't stored. If `may_be_on_disk`, recovery could still find it, until a later segment
// is durable. If `is_segment_missing`, the disk has said that the log's last segment is gone.
pub data NotStored { fault: Fault, may_be_on_disk: Bool, is_segment_missing: Bool = false }

// Returns a log that has to start a segment before it can append. It never writes to the files that
// it inherits, since it can't know what failures they've seen.
pub fn Log.inherit(
  end: Position?,
  take chain: List<Size>,
  last_number: Size,
  has_room: Bool = false,
  take links: List<Position> = [],
) -> Log {
  Log { end, chain, last_number, has_room, untrimmed: links }
}

pub fn Log.can_append(self) -> Bool { @segment is not none }

// If this is false, the last segment may not have kept the room to recover.
pub fn Log.has_appended(self) -> Bool { @tail is :appended }

// The file that the next entry would be appended to.
pub spec fn Log.current_file(self) -> FileId? {
  if @segment is some(current) { segment_file(current.end.segment) } else { none }
}

// The log ends in a segment that has just been made, and that's durable, name and all.
pub spec fn Log.has_fresh_segment(self) -> Bool {
  @current_file() is some(file) and is_flushed(file) and is_named(file)
}

// The last segment starts with this entry, after this link, and the log ends just past it or past
// its seal.
spec fn Log.has_started_with(self, link: Position?, origin: Origin, entry: [u8]) -> Bool {
  payload = link_bytes(link) + origin_bytes(origin) + entry
  start = Position { segment: @last_number, offset: 0 }
  if origin is :copied(_) {
    has_written(payload, start)
      and @end is some(end)
      and end.offset == frames.span_of(payload) + frames.span_of(events.fence())
  } else {
    @ends_with(payload, start)
  }
}

spec fn Log.ends_with(self, payload: [u8], at: Position) -> Bool {
  has_just_written(payload, at)
    and @end is some(end)
    and end.segment == at.segment
    and end.offset == at.offset + frames.span_of(payload)
}

pub spec fn is_segment_after(number: Size, file: FileId) -> Bool {
  is_sound(file, none) and file.kind is :log and file.number > number
}

// Makes an entry durable. If the disk fails, the entry is written again in a fresh segment.
pub fn Log.append(edit self, entry: [u8]) fails NotStored {
  require @can_append()

  // A file that has failed is never flushed again, so no flush can vouch for it.
  claim before Device.write(file) { is_sound(file, old @current_file()) }
  claim before Device.flush(file) { is_sound(file, old @current_file()) }
  claim has_only_failed_below(:log, @last_number + 1)
  claim @can_append() == succeeds and @last_number >= old @last_number
  claim if succeeds { last Device.flush(file) returned _ and has_not_failed(file) }

  claim if @current_file() is some(file) {
    has_not_failed(file)
      and (file == old @current_file() or is_segment_after(old @last_number, file))
  }

  // The entry is durable, either where the log ended or in a fresh segment that links to there.
  claim if succeeds {
    (@has_fresh_segment() and @has_started_with(old @end, :new, entry))
      or (old @end is some(at) and @ends_with(entry, at) and is_flushed(segment_file(at.segment)))
  }

  // A segment with any other entry is never taken for a blank one, and replaced.
  claim if succeeds and @tail is :blank(_) { events.is_blank(entry) }

  // So the next segment's link cuts off an entry that wasn't stored.
  claim if fails { @end == old @end and @tail == old @tail }

  // It only rules the entry out if the disk was never given it.
  claim if fails NotStored { may_be_on_disk: false, .. } {
    Segment.append never called and Segment.create never called
  }

  current = @segment.take() else panic("the log has no segment")
  reserved = current.reserve(entry.size) catch fault {
    return @rewrite(entry, NotStored { fault, may_be_on_disk: false })
  }

  appended = reserved.append(entry) catch fault {
    return @rewrite(entry, NotStored { fault, may_be_on_disk: true })
  }

  @end = appended.end
  if @tail is not :blank(_) or not events.is_blank(entry) { @tail = :appended }
  @segment = appended
}

fn Log.rewrite(edit self, entry: [u8], failure: NotStored) fails NotStored {
  if failure.fault is :missing { fail NotStored { ..failure, is_segment_missing: true } }
  if not should_try_fresh_file(failure.fault, 1) { fail failure }
  @rewrites += 1
  @start_segment(@end, :new, entry, room_to_recover(entry.size), earlier_failures: 1) catch fault {
    fail NotStored { fault, may_be_on_disk: true }
  }
}

// Makes an entry durable in a fresh segment, which cuts off any entry that wasn't stored. It uses
// the room that was kept for it.
pub fn Log.resume(edit self, entry: [u8], origin: Origin = :new) fails Fault {
  claim if succeeds { last Device.flush(file) returned _ and has_not_failed(file) }
  claim if succeeds { last Device.flush_names returned _ and @has_fresh_segment() }
  claim if succeeds { @has_started_with(old @end, origin, entry) } else { @end == old @end }
  claim @can_append() == succeeds and @last_number > old @last_number
  claim if succeeds { @current_file() == segment_file(@last_number) }

  link = copy @end
  @start_segment(link, origin, entry, if @has_room { 0 } else { recovery_margin })
  if link is some(position) { @untrimmed.push(position) }
}

// Frees what the links have cut off. Call it once `resume` has succeeded.
pub fn Log.trim_to_links(edit self) -> Trimmed {
  var trimmed = Trimmed.tried
  for link in @untrimmed {
    if trim(segment_file(link.segment), link.offset) is :file_missing { trimmed = :file_missing }
  }

  @untrimmed.clear()
  trimmed
}

pub spec fn Log.end_before_blank_segment(self) -> Position? {
  if @tail is :blank(link) { link } else { @end }
}

// Lets the next segment take the place of the last one, if that's blank.
pub fn Log.drop_blank_segment(edit self) {
  claim @end == (old self).end_before_blank_segment()

  :blank(link) = @tail else return
  @segment = none
  @end = link
  @tail = :first_entry
  _ = @chain.pop()
}

// Makes an entry durable in place of all the earlier ones.
pub fn Log.restart(edit self, entry: [u8]) fails Fault {
  claim if succeeds {
    @has_fresh_segment() and @has_started_with(none, :new, entry)
  } else {
    @end == old @end
  }

  claim old @last_number < @last_number <= old @last_number + max_failures
  claim has_only_failed_below(:log, @last_number + 1) and has_not_failed_up_to(old @last_number)
  claim if succeeds { @chain == [@last_number] }

  @start_segment(none, :new, entry, room_to_recover(entry.size))
}

fn Log.start_segment(
  edit self,
  link: Position?,
  origin: Origin,
  entry: [u8],
  room: Size,
  earlier_failures: Int = 0,
) fails Fault {
  claim @can_append() == succeeds and @last_number > old @last_number
  claim if earlier_failures == 0 { @last_number <= old @last_number + max_failures }
  claim if succeeds {
    @has_fresh_segment() and @current_file() == segment_file(@last_number)
  }

  claim if succeeds { @has_started_with(link, origin, entry) } else { @end == old @end }
  claim if fails { @tail == old @tail }
  claim if succeeds and @tail is :blank(kept) { events.is_blank(entry) and kept == link }
  claim if succeeds {
    last Device.flush(file) returned _ and file == segment_file(@last_number)
  }

  claim if succeeds and link is none { @chain == [@last_number] }
  claim if succeeds and link is not none { @chain == old @chain + [@last_number] }
  claim before Device.write(file) { is_segment_after(old @last_number, file) }
  claim before Device.flush(file) { is_segment_after(old @last_number, file) }
  claim has_only_failed_below(:log, @last_number + 1) and has_not_failed_up_to(old @last_number)

  // Even an attempt that fails may leave a newer segment, which would hide later appends to this
  // one.
  @segment = none

  payload = with_link(link, origin, entry)
  var failures = earlier_failures
  loop {
    // Nothing can be appended until a try succeeds, and no number is used twice.
    invariant @segment is none and @last_number >= old @last_number
    invariant if earlier_failures == 0 {
      @last_number - old @last_number == failures and failures < max_failures
    }

    invariant every Device.create(file) returned _ { file.number <= @last_number }
    invariant has_only_failed_below(:log, @last_number + 1)
    invariant has_not_failed_up_to(old @last_number)

    @last_number = Size.of(@last_number + 1) else panic("the segment numbers have run out")
    created = create_segment(@last_number, payload, origin, room) catch fault {
      failures += 1
      if not should_try_fresh_file(fault, failures) { fail fault }
      @rewrites += 1
      continue
    }

    if link is none { @chain = [] }
    @chain.push(created.end.segment)
    @end = created.end
    @has_room = true
    @tail = if events.is_blank(entry) { :blank(link) } else { :first_entry }
    @segment = created
    return
  }
}

fn create_segment(number: Size, payload: [u8], origin: Origin, room: Size) -> Segment fails Fault {
  created = Segment.create(number, payload, room)
  if origin is :copied(_) { created.seal(events.fence()) } else { created }
}

// Where a segment's first entry came from. A copy names the segment that the entry was first
// written in, however often it has been copied since. The first version didn't say.
pub type Origin = new | copied(Size) | first_version

// What a segment's first frame holds.
pub data Linked { link: Position?, origin: Origin, entry: List<u8> }

// No entry starts with this, so the first version refuses a segment that has it.
const origin_tag: u8 = 0

// Segments are numbered from 1, so 0 stands for no link.
spec fn link_bytes(link: Position?) -> List<u8> {
  leb128.encoding(link?.segment else 0) + leb128.encoding(link?.offset else 0)
}

spec fn origin_bytes(origin: Origin) -> List<u8> {
  match origin {
    :new => [origin_tag, 0]
    :copied(number) => [origin_tag, 1] + leb128.encoding(number)
    :first_version => []
  }
}

fn with_link(link: Position?, origin: Origin, entry: [u8]) -> List<u8> {
  claim result == link_bytes(link) + origin_bytes(origin) + entry

  var payload = List<u8>()
  leb128.put(edit payload, u64(link?.segment else 0))
  leb128.put(edit payload, u64(link?.offset else 0))
  match origin {
    :new => payload.extend([origin_tag, 0])
    :copied(number) => {
      payload.extend([origin_tag, 1])
      leb128.put(edit payload, u64(number))
    }
    :first_version => {}
  }

  payload.extend(entry)
  payload
}

pub fn split_link(payload: [u8]) -> Linked? {
  var input = cursor.new(payload)
  link = Position { segment: input.varint_size(), offset: input.varint_size() } catch _ {
    return none
  }

  origin = next_origin(edit input) catch _ { return none }
  Linked { link: if link.segment == 0 { none } else { link }, origin, entry: copy input.rest }
}

fn next_origin(edit input: cursor.Cursor) -> Origin fails cursor.Error {
  if input.rest.first() != origin_tag { return :first_version }
  _ = input.u8()
  if input.u8() == 0 { :new } else { :copied(input.varint_size()) }
}

// A link and the entry after it read back as they were written.
pub proof fn link_reads_back(link: Position?, origin: Origin, entry: List<u8>) {
  require link?.segment != 0
  require origin is not :first_version or entry.first() != origin_tag

  claim split_link(with_link(link, origin, entry)) == Linked { link, origin, entry }
}
