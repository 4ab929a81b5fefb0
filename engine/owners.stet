// Makes sure that a store still has the device that it acquired.

must only panic explicitly

import ../device { Device, FileId }
import ./errors { Error }

pub fn list_files(owner: Int) -> List<FileId> fails Error {
  listed = Device.list()
  check_owner(owner)
  match listed {
    :ok(files) => files
    :failed(fault) => fail Error.disk(fault)
    :timed_out | :canceled | :malformed => fail Error.disk(:io_error)
  }
}

// Two stores that wrote to one log would each cut off the other's commits. Another task can open
// the store whenever this one waits, so check again after listing or removing files.
pub fn check_owner(owner: Int) fails Error {
  if not Device.is_owned_by(owner) { fail Error.replaced }
}
