import ../simulated { Failure, Operation, SimulatedDisk }

with Device = SimulatedDisk.new()

fn payload_at(offset: Size) -> Text? {
  bytes = Device.read(segment_file(1), 0, 1 << 20)
  frames.decode(bytes, Position { segment: 1, offset })?.payload.utf8_lossy()
}

test "frames survive a power cut, and each after the first costs one flush" {
  first = Segment.create(1, "first")
  flushes = Device.flushes
  second = first.reserve(6).append("second")
  expect Device.flushes == flushes + 1
  expect second.end == Position { segment: 1, offset: 8192 }

  Device.cut_power()
  expect payload_at(0) == "first" and payload_at(4096) == "second" and payload_at(8192) is none
}

test "a segment isn't made unless every step succeeds" {
  Device.plan(Failure { operation: each(Operation.create, :write, :flush, :flush_names) })
  expect Segment.create(1, "first") fails :io_error
}

test "a full disk gets back the room that couldn't be used" {
  segment = Segment.create(1, "first")
  Device.capacity = 10_000
  expect segment.reserve(50_000) fails :no_space
  expect Device.used_bytes() == 4096 and payload_at(0) == "first"
}
