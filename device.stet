// What the store asks of a disk, and how little it trusts one.
//
// A call that fails may have done all, some or none of its work. After a failed write or flush, the
// file's unflushed blocks may be lost or garbled while reads still show them, and the next flush
// may succeed without saving them.
//
// The store does rely on three things:
// - A file's first flushes are honest: until one of its calls fails, a flush that succeeds has made
//   all of its writes durable.
// - Writing to one block never harms another.
// - The list of files includes every durable one that hasn't been removed.

pub module

// The unit that a disk may lose or garble.
pub const block_size = 4096

// A `move` file is empty. It marks a store that's still being moved onto the device.
pub type FileKind = log | pages | move
pub data FileId { kind: FileKind, number: Size }

// Why a call failed. `io_error` covers anything that has no case of its own, and `in_use` means
// that someone else has the store open. The cases after that say nothing about the file itself:
// - `folder_moved`: the path that the store was opened on no longer leads to its folder.
// - `folder_unreachable`: the system won't say where that path leads, as for a lack of permission.
// - `no_handles`: the process, or the whole system, has too many files open.
pub type Fault =
  | io_error
  | no_space
  | write_protected
  | missing
  | in_use
  | folder_moved
  | folder_unreachable
  | no_handles

Fault is Shown {
  fn text(self) -> Text {
    match self {
      :io_error => "the disk reported an error"
      :no_space => "the disk is full"
      :write_protected => "the disk refuses writes"
      :missing => "a file of the store is missing"
      :in_use => "the store is open elsewhere"
      :folder_moved => "the store's path no longer leads to its folder"
      :folder_unreachable => "the store's path can't be followed"
      :no_handles => "too many files are open"
    }
  }
}

pub port Device {
  // Shuts out other processes, and remembers `owner` in place of any earlier one.
  acquire(owner: Int) keeps fails Fault
  is_owned_by(owner: Int) readonly -> Bool

  list() within forever -> ok(List<FileId>) | failed(Fault)
  size(file: FileId) -> Size fails Fault

  // Returns fewer than `size` bytes only if the file ends first.
  read(file: FileId, at: Size, size: Size) -> List<u8> fails Fault

  // Makes an empty file, and fails if it exists. The store only writes to the file that it made
  // last, and never leaves a gap in it.
  create(file: FileId) keeps fails Fault
  write(file: FileId, at: Size, bytes: [u8]) keeps fails Fault

  // Makes the file's bytes durable, but not its name.
  flush(file: FileId) keeps fails Fault

  // Makes the names of new files durable.
  flush_names() keeps fails Fault

  // These two free space. A power cut may undo them.
  truncate(file: FileId, size: Size) keeps fails Fault
  remove(file: FileId) keeps within forever -> done | failed(Fault)
}

// The device that a store is moving off, while Device is the one that it's moving onto. A move can
// ask nothing else of it.
pub port OldDevice {
  is_owned_by(owner: Int) readonly -> Bool
  read(file: FileId, at: Size, size: Size) -> List<u8> fails Fault
}

// Stands for the Device that surrounds its `with`. So write
// `with Device = old, OldDevice = ThisDevice {}`, and from there call a function that says
// `with Device = new { store.move() }`.
pub data ThisDevice {}

pub ThisDevice is OldDevice {
  fn is_owned_by(self, owner: Int) -> Bool uses Device { Device.is_owned_by(owner) }

  fn read(self, file: FileId, at: Size, size: Size) -> List<u8> fails Fault uses Device {
    Device.read(file, at, size)
  }
}
