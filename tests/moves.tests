// Moves a store from one simulated disk to another.

import flushstore { Error, Store }
import ../device { Device, FileId }
import ../simulated { SimulatedDisk }

with Device = SimulatedDisk.new()

test "an unfinished store doesn't open, and isn't changed" {
  marker = FileId { kind: :move, number: 5 }
  Device.create(marker)
  expect Store.open() fails Error.unfinished
  expect Device.file_ids() == [marker]
}
