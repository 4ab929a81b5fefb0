// Decides what to do about a failure. Trying the same file again is never one of the choices.

import ../device { Fault, FileKind }

// How many files in a row one write may spoil before the store gives up.
pub const max_failures = 3

pub type Remedy = rewrite_segment | rebuild_pages | turn_read_only

// `failures` counts this one and the earlier ones of the same write.
pub fn remedy(target: FileKind, fault: Fault, failures: Int) -> Remedy {
  claim (result is :turn_read_only) == (fault is not :io_error or failures >= max_failures)

  if failures >= max_failures { :turn_read_only } else { classify(target, fault) }
}

// An I/O error may be about a few blocks, so other blocks are worth a try. The other faults would
// meet a fresh file just as they met this one.
table classify(target: FileKind, fault: Fault) -> Remedy {
  :log or :move | :io_error => :rewrite_segment
  :pages        | :io_error => :rebuild_pages
  _             | _         => :turn_read_only
}

// Whether a read that failed this way is a sign that its page is bad.
pub table counts_against_page(fault: Fault) -> Bool {
  :io_error or :no_space or :write_protected or :missing or :in_use => true
  :folder_moved or :folder_unreachable or :no_handles               => false
}
