// Decides whether a failure is worth another try. A write is never tried again in the same file.

must only panic explicitly

import ../device { Fault }
import ./durable { has_only_failed_below }
import ./numbering { page_file_number, run_size }
import ./pages { Directory }

// How many files in a row one write may spoil before the store gives up.
pub const max_failures = 3

// Each of those files takes a number, and the file format only has so many for one write.
claim 1 <= max_failures <= run_size

// `failures` counts this one and the earlier ones of the same write.
pub fn should_try_fresh_file(fault: Fault, failures: Int) -> Bool {
  claim result == (fault is :io_error and failures < max_failures)

  failures < max_failures and may_spare_other_files(fault)
}

// An I/O error may be about a few blocks, so other blocks are worth a try. The other faults would
// meet a fresh file just as they met this one.
table may_spare_other_files(fault: Fault) -> Bool {
  :io_error => true
  else      => false
}

// Calls `write` with each of a segment's page file numbers in turn, until it succeeds or another
// isn't worth a try. `fault_in` gives the fault in a failure, if that's of the disk being written.
pub fn in_fresh_page_file<E>(
  segment: Size,
  write: fn(Size) -> Directory fails E,
  fault_in: fn(E) -> Fault?,
  before_retry: fn(Size) fails E,
) -> Directory fails E {
  var failures = 0
  loop {
    // Each try has a higher number than any file that has failed.
    invariant has_only_failed_below(:pages, segment * run_size + failures)
    invariant 0 <= failures < max_failures

    file = page_file_number(segment, failures)
    return write(file) catch cause {
      failures += 1
      if fault_in(cause) is not some(fault) or not should_try_fresh_file(fault, failures) {
        fail cause
      }

      before_retry(file)
      continue
    }
  }
}

// Whether a read that failed this way is a sign that its page is bad.
pub table counts_against_page(fault: Fault) -> Bool {
  :io_error or :no_space or :write_protected or :missing or :in_use => true
  :folder_moved or :folder_unreachable or :no_handles               => false
}
