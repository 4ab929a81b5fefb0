// Finds the bytes that no recovery can need, for when there's no room for a fresh segment.
//
// They're the zeros that were kept for this, what a stopped process didn't get to free, and what a
// power cut has brought back. The newest segments may be only in the cache, so the log behind them
// is kept too, back to the anchor: the newest segment that's known to be durable.

must only panic explicitly

import ../device { FileId }
import ./errors { Error }
import ./events
import ./numbering { segment_of_pages }
import ./replay { Contents, read_segment, segment_numbers }
import ./segment { segment_file }

// Only the first `size` bytes of the file are needed.
pub data Cut { file: FileId, size: Size }

// Make the cuts in this order, and stop at one that fails. Otherwise an entry's durable original
// could go before a copy that's only in the cache.
pub fn find(files: [FileId]) -> List<Cut> fails Error {
  var cuts = List<Cut>(), anchor: Size? = none, newer: Contents? = none
  var linked_sizes = Map<Size, Size>(), named_pages = Set<Size>()
  for number in reverse segment_numbers(files) {
    (file, linked_size) = (segment_file(number), copy linked_sizes.get(number))
    found = if anchor is none or linked_size is not none { read_segment(number) } else { none }
    contents = take found else {
      cuts.push(Cut { file, size: 0 })
      continue
    }

    if newer is some(spare) and spare.is_unsealed_copy_of(contents) {
      cuts.push(Cut { file: segment_file(spare.number), size: 0 })
    }

    size = if anchor is not none and linked_size is some(linked) { linked } else { contents.end }
    cuts.push(Cut { file, size })
    named_pages.extend(page_files_in(contents))
    if contents.link is some(link) {
      linked_sizes[link.segment] = max(link.offset, linked_sizes.get(link.segment) else 0)
    }

    // Nothing follows a segment's first frame, or links to it, until that's durable.
    if anchor is none and (contents.entries.size > 1 or linked_size is not none) { anchor = number }
    newer = if anchor is none { contents } else { none }
  }

  // Later pages may belong to a checkpoint that's on the disk, though it doesn't read back.
  durable = anchor else return cuts
  for file in files {
    if file.kind is :pages
        and segment_of_pages(file.number) < durable
        and not named_pages.has(file.number) {
      cuts.push(Cut { file, size: 0 })
    }
  }

  cuts
}

fn page_files_in(contents: Contents) -> List<Size> fails Error {
  first = contents.entries.first() else return []
  event = events.decode(first.bytes) catch _ { fail Error.damaged(segment_file(contents.number)) }
  if event is :checkpoint(_, directory) { directory.file_sizes.keys() } else { [] }
}
