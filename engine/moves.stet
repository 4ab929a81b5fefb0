// Writes a store onto a new device, so that it never passes for whole until it is.
//
// A move first makes its marker durable: an empty file, whose number says which segments and page
// files are the move's own. Once those are durable too, it makes an empty segment beyond them. The
// store is unfinished for as long as all of its files are some move's own. So names alone decide,
// and it doesn't matter what a power cut tears, or which removals it undoes.

must only panic explicitly

import ../device { FileId }
import ./remedy { max_failures }

pub fn is_unfinished(files: [FileId]) -> Bool { not files.is_empty() and not holds_store(files) }

// Any file that isn't a move's own will do, so that a damaged store isn't moved onto.
fn holds_store(files: [FileId]) -> Bool {
  files.any(file => not files.any(marker => marker.kind is :move and is_own(marker.number, file)))
}

// A move numbers its files as a checkpoint would, if the marker were the last segment.
fn is_own(marker: Size, file: FileId) -> Bool {
  match file.kind {
    :move => file.number == marker
    :pages => file.number / max_failures == marker
    :log => marker < file.number <= marker + max_failures
  }
}
