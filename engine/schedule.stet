// Decides when a commit is followed by a checkpoint.

must only panic explicitly

import ./frames

// Each recovery can add a segment, and opening the store reads them all.
const max_segments = 64

// A checkpoint is due once the log is full, or if it's been put off, once the log has grown that
// much again since it had this many bytes.
type Due = when_full | when_refilled_from(Size)

pub type Schedule {
  // How many bytes fill the log, or none if there are no automatic checkpoints.
  pub readonly limit: Size?,
  pub readonly logged_bytes: Size = 0,
  due: Due = :when_full,
}

pub fn Schedule.new(limit: Size?) -> Schedule { Schedule { limit } }

// Counts a transaction whose records have this size.
pub fn Schedule.add(edit self, size: Size) {
  logged_bytes = @logged_bytes + frames.frame_size(size)
  @logged_bytes = Size.of(logged_bytes) else panic("no disk holds a log this long")
}

pub fn Schedule.is_due(self, segments: Size) -> Bool {
  limit = @limit else return false
  match @due {
    :when_full => @logged_bytes >= limit or segments > max_segments
    :when_refilled_from(bytes) => @logged_bytes - bytes >= limit
  }
}

// Keeps a checkpoint that doesn't fit from being tried after every commit. That lasts until one
// succeeds, however the others in between fail.
pub fn Schedule.put_off(edit self) { @due = :when_refilled_from(@logged_bytes) }

// Call this once a checkpoint has emptied the log.
pub fn Schedule.start_over(edit self) { (@logged_bytes, @due) = (0, :when_full) }
