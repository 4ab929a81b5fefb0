// Makes sure that a store still has the device that it acquired. One that has moved has no owner.

must only panic explicitly

import ../device { Device, FileId }
import ./errors { Error }

// Returns the device's new owner.
pub fn acquire() -> Int fails Error {
  owner = Random.below(Int.max_value())
  Device.acquire(owner) catch fault { fail Error.disk(fault) }
  owner
}

pub fn list_files(owner: Int?) -> List<FileId> fails Error {
  listed = Device.list()
  check_owner(owner)
  files_in(listed)
}

pub fn files_in(take listed: Device.list) -> List<FileId> fails Error {
  match listed {
    :ok(files) => files
    :failed(fault) => fail Error.disk(fault)
    :timed_out | :canceled | :malformed => fail Error.disk(:io_error)
  }
}

pub fn is_owner(owner: Int?) -> Bool { owner is some(number) and Device.is_owned_by(number) }

// Two stores that wrote to one log would each cut off the other's commits. Another task can open
// the store whenever this one waits, so check again after listing or removing files.
pub fn check_owner(owner: Int?) fails Error {
  if not is_owner(owner) { fail Error.replaced }
}
