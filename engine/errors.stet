import ../device { Fault, FileId }

// - `damaged`: bytes that were durable no longer read back.
// - `replaced`: the store has been opened again since, or this isn't the device that it's on.
// - `lost`: the key, or some key of the visit or the listing, is in a range that a salvage left
//   behind.
// - `unfinished`: the device has only what a move left when it failed or was cut short.
// - `holds_store`: a move was refused, since the device has a store already.
pub type Error = disk(Fault) | damaged(FileId) | replaced | lost | unfinished | holds_store

Error is Shown {
  fn text(self) -> Text {
    match self {
      :disk(fault) => "{fault}"
      :damaged(file) => "{file.kind.name} file {file.number} is damaged"
      :replaced => "this store no longer owns the device"
      :lost => "records were lost with a bad page"
      :unfinished => "a move onto this device didn't finish"
      :holds_store => "there's a store already"
    }
  }
}

// Why a move failed, and which device was at fault.
pub type MoveError = old_device(Error) | new_device(Error)

MoveError is Shown {
  fn text(self) -> Text {
    match self {
      :old_device(cause) => "on the old device, {cause}"
      :new_device(cause) => "on the new device, {cause}"
    }
  }
}
