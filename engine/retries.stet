// Decides whether a failure is worth another try. A write is never tried again in the same file.

import ../device { Fault }
import ./numbering

// How many files in a row one write may spoil before the store gives up.
pub const max_failures = 3

// Each of those files takes a number, and the file format only has so many for one write.
claim 1 <= max_failures <= numbering.run_size

// `failures` counts this one and the earlier ones of the same write.
pub fn should_try_fresh_file(fault: Fault, failures: Int) -> Bool {
  claim result == (fault is :io_error and failures < max_failures)

  failures < max_failures and may_spare_other_files(fault)
}

// An I/O error may be about a few blocks, so other blocks are worth a try. The other faults would
// meet a fresh file just as they met this one.
table may_spare_other_files(fault: Fault) -> Bool {
  :io_error => true
  else      => false
}

// Whether a read that failed this way is a sign that its page is bad.
pub table counts_against_page(fault: Fault) -> Bool {
  :io_error or :no_space or :write_protected or :missing or :in_use => true
  :folder_moved or :folder_unreachable or :no_handles               => false
}
