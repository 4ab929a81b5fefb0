import ./segment
import ../simulated { Failure, Operation, SimulatedDisk }

with Device = SimulatedDisk.new()

fn started_log() -> Log {
  var log = Log.inherit(none, [], 0)
  log.resume("first")
  log
}

test "a healthy log stays in one segment" {
  var log = started_log()
  log.append("second")
  expect log.chain == [1] and log.end == Position { segment: 1, offset: 8192 }
  expect log.rewrites == 0
}

test "after an I/O error, the entry goes to a fresh segment that links to the durable end" {
  var log = started_log()
  Device.plan(
    each(
      Failure { operation: :write },
      Failure { operation: :write, after: 1 },
      Failure { operation: :flush },
    )
  )

  log.append("second")
  expect log.chain == [1, 2] and log.rewrites == 1 and Device.retries == 0

  Device.cut_power()
  bytes = Device.read(segment.segment_file(2), 0, 4096)
  frame = frames.decode(bytes, Position { segment: 2, offset: 0 }) else panic("no frame")
  first = split_link(frame.payload) else panic("no link")
  expect first.link == Position { segment: 1, offset: 4096 } and first.entry == "second"
}

test "a fresh segment that fails is left behind too" {
  var log = started_log()
  Device.plan(Failure { operation: :flush })
  Device.plan(Failure { operation: each(Operation.create, :flush_names) })
  log.append("second")
  expect log.chain == [1, 3] and log.rewrites == 2 and Device.retries == 0
}

test "the log gives up after three failures" {
  var log = started_log()
  Device.plan(Failure { operation: :flush, times: 3 })
  expect log.append("second") fails NotStored {
    fault: :io_error,
    may_be_on_disk: true,
    is_segment_missing: false,
  }

  expect not log.can_append() and log.end == Position { segment: 1, offset: 4096 }
}

test "no fresh segment is tried on a disk that's full or refuses writes" {
  var log = started_log()
  fault = each(Fault.no_space, :write_protected)
  operation = each(Operation.write, :flush)
  Device.plan(Failure { operation, fault })
  failure: NotStored? = {
    log.append("second")
    none
  } catch e {
    e
  }

  expect failure == NotStored { fault, may_be_on_disk: operation is :flush }
  expect log.last_number == 1
}

test "an append says so if its own segment is missing, but not if a fresh one is" {
  var log = started_log()
  is_own = each(true, false)
  if not is_own { Device.plan(Failure { operation: :create, fault: :missing }) }
  Device.plan(Failure { operation: :flush, fault: if is_own { :missing } else { :io_error } })
  expect log.append("second") fails NotStored { fault: :missing, is_segment_missing, .. }
    and is_segment_missing == is_own
}

test "trimming frees what a link has cut off, or says that the segment is missing" {
  var log = started_log()
  log.resume("second")
  if each(true, false) {
    expect log.trim_to_links() == :tried and Device.size(segment_file(1)) == 4096
  } else {
    expect Device.remove(segment_file(1)) == :done and log.trim_to_links() == :file_missing
  }
}

test "a restart drops the earlier segments, and one that fails ends appending" {
  var log = started_log()
  log.restart("all so far")
  expect log.chain == [2]

  Device.plan(Failure { fault: :no_space })
  expect log.restart("again") fails :no_space
  expect not log.can_append() and log.chain == [2]
}
