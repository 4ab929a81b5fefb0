import ../simulated { Failure, Loss, SimulatedDisk }
import ../tests/helpers { no_truncation }

with Device = SimulatedDisk.new()

fn log_of(entries: [Str]) -> Log {
  var log = Log.inherit(none, [], 0)
  log.resume(entries[0])
  for entry in entries[1..] { log.append(entry) }
  log
}

// The unproven entry is marked with a question mark.
fn replayed() -> List<Text> {
  found = replay(Device.file_ids())
  var names = found.durable.map(entry => entry.bytes.utf8_lossy())
  if found.unproven is some(entry) { names.push("{entry.bytes.utf8_lossy()}?") }
  names
}

test "an empty disk has no entries" { expect replayed().is_empty() }

test "the last entry is unproven, and the log ends before it" {
  _ = log_of(["a", "b", "c"])
  expect replayed() == ["a", "b", "c?"]
  expect replay(Device.file_ids()).log.end == Position { segment: 1, offset: 8192 }
}

test "a rewritten entry is found once, whatever became of the first copy" {
  if each(true, false) { Device.plan(no_truncation) }
  Device.loss = each(Loss.all)
  var log = log_of(["a", "b"])
  Device.plan(Failure { operation: :flush, times: 2 })
  log.append("c")
  log.append("d")
  if each(true, false) { Device.cut_power() }
  expect replayed() == ["a", "b", "c", "d?"]
  expect replay(Device.file_ids()).log.chain == [1, 3]
}

test "a fresh segment cuts off an entry that reached the disk after all" {
  Device.plan(no_truncation)
  Device.loss = :keeps_all
  var log = log_of(["a"])
  Device.plan(Failure { operation: :flush, times: 3 })
  expect log.append("b") fails _
  expect replayed() == ["a", "b?"]

  log.resume("c")
  expect replayed() == ["a", "c?"]
}

test "a segment whose first frame was lost is passed over, and its number isn't reused" {
  if each(true, false) { Device.plan(no_truncation) }
  var log = log_of(["a", "b"])
  Device.plan(Failure { operation: :flush, times: 3 })
  expect log.append("c") fails _
  Device.evict_cache()
  expect replayed() == ["a", "b?"]
  expect replay(Device.file_ids()).log.last_number == 3
}

test "damage before the last frame isn't taken for the end of the log" {
  var log = log_of(["a", "b"])
  log.resume("c")
  log.append("d")
  log.append("e")

  file = segment_file(each(1, 2))
  Device.corrupt(file, each(0, 1) * block_size + each(0, 1, 9, 17))
  expect replayed() fails Error.damaged(file)
}

test "a read error isn't taken for the end of the log" {
  var log = log_of(["a"])
  log.resume("b")
  Device.plan(Failure { operation: :read, after: each(0..3) })
  expect replayed() fails Error.disk(:io_error)
}

test "pages without a log aren't taken for a new store" {
  Device.create(FileId { kind: :pages, number: 2 })
  expect replayed() fails Error.damaged(_)
}
