import ../device { Fault, FileId }

// - `damaged`: bytes that were durable no longer read back.
// - `replaced`: the store has been opened again since, or this isn't the device that it's on.
pub type Error = disk(Fault) | damaged(FileId) | replaced

Error is Shown {
  fn text(self) -> Text {
    match self {
      :disk(fault) => "{fault}"
      :damaged(file) => "{file.kind.name} file {file.number} is damaged"
      :replaced => "this store no longer owns the device"
    }
  }
}
