// Which files in a folder are the store's.

must only panic explicitly

import grants
import io
import ../device { FileId, FileKind, block_size }
import ./frames { Position }
import ./pages

// A store keeps the names that it was made with. The first version's were like other people's.
pub table Naming | ending: Str {
  current        | ".flushstore"
  first_version  | ""
}

pub fn Naming.name_of(self, id: FileId) -> Text {
  "{id.number.zero_pad(8)}.{id.kind.name}{@ending}"
}

pub fn Naming.id_of(self, name: Str) -> FileId? {
  (digits, extension) = (try name.strip_suffix(@ending)).cut('.')
  id = FileId {
    kind: try FileKind.from_name(try extension),
    number: try Size.of(try digits.to_u64()),
  }

  // A move never gives the old names, so such a file is someone else's.
  if self is :first_version and id.kind is :move { return none }
  if @name_of(id) == name { id } else { none }
}

// Says how the store among these files is named, or none if there isn't one.
pub fn find_store(place: grants.Readable, names: [Text]) -> Naming? fails io.Error {
  if names.any(name => Naming.current.id_of(name) is not none) { return Naming.current }
  for name in names {
    id = Naming.first_version.id_of(name) else continue
    if has_store_contents(place, name, id) { return Naming.first_version }
  }

  none
}

// Any frame or page file will do, so that a damaged store isn't taken for an empty one.
fn has_store_contents(place: grants.Readable, name: Str, id: FileId) -> Bool fails io.Error {
  stat = place.stat(name) else return false
  if stat.kind is not :file { return false }
  if id.kind is :pages { return pages.is_page_file(place.read(name)) }

  // Someone else's log may be huge, so it's only read whole if it seems to have a frame.
  size = Size.of(stat.size) else panic("no disk holds a file this long")
  for offset in 0..=size - block_size by block_size {
    if frames.has_header(place.read_bytes_at(name, offset, block_size), size - offset) {
      return has_frame(place.read(name), id.number)
    }
  }

  false
}

fn has_frame(bytes: [u8], segment: Size) -> Bool {
  for offset in 0..bytes.size by block_size {
    if frames.decode(bytes, Position { segment, offset }) is not none { return true }
  }

  false
}
