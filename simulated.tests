const file = FileId { kind: :log, number: 1 }

with Device = SimulatedDisk.new()

fn create_durable_file() {
  Device.create(file)
  Device.write(file, 0, "old")
  Device.flush(file)
  Device.flush_names()
}

fn contents() -> Text { Device.read(file, 0, 100).into_text_lossy() }

test "a failed flush drops data that still reads back, and the next flush succeeds" {
  create_durable_file()
  Device.write(file, 0, "new")
  Device.plan(Failure { operation: :flush })
  expect Device.flush(file) fails :io_error
  expect Device.flush(file) succeeds
  expect Device.retries == 1
  expect contents() == "new"

  if each(true, false) { Device.evict_cache() } else { Device.cut_power() }
  expect contents() == "old"
}

test "a failed flush or write may have saved its data all the same" {
  create_durable_file()
  Device.loss = :keeps_all
  Device.plan(Failure { times: 2 })
  expect Device.write(file, 0, "new") fails :io_error
  expect Device.flush(file) fails :io_error
  Device.loss = :drops_all
  Device.cut_power()
  expect contents() == "new"
}

test "unflushed data survives an eviction, but not a power cut" {
  create_durable_file()
  Device.write(file, 0, "new")
  Device.evict_cache()
  expect contents() == "new"
  Device.cut_power()
  expect contents() == "old"
}

test "a name whose flush failed isn't saved by the next flush" {
  Device.create(file)
  Device.plan(Failure { operation: :flush_names })
  expect Device.flush_names() fails :io_error
  Device.flush_names()
  expect Device.list() == :ok([file])
  Device.cut_power()
  expect Device.list() == :ok([])
}

test "a power cut undoes a removal that wasn't flushed" {
  create_durable_file()
  expect Device.remove(file) == :done
  expect Device.size(file) fails :missing
  Device.cut_power()
  expect contents() == "old"
}

test "a full disk keeps the bytes that fit, and truncating makes room" {
  create_durable_file()
  Device.capacity = 5
  expect Device.write(file, 3, "est") fails :no_space
  expect contents() == "oldes"
  Device.truncate(file, 3)
  expect Device.used_bytes() == 3
}

test "a planned failure counts only the calls of its operation" {
  create_durable_file()
  Device.plan(Failure { operation: :write, fault: :write_protected, after: 1, times: 2 })
  Device.flush(file)
  Device.write(file, 0, "a")
  expect Device.write(file, 0, "b") fails :write_protected
  expect Device.write(file, 0, "c") fails :write_protected
  Device.write(file, 0, "d")
  expect contents() == "dld"
}

test "mixed losses keep, drop and garble blocks" {
  create_durable_file()
  Device.loss = :mixed
  var seen = Set<Text>()
  for _ in 0..40 {
    Device.write(file, 0, "old")
    Device.flush(file)
    Device.write(file, 0, "new")
    Device.cut_power()
    found = contents()
    seen.add(if found == "old" or found == "new" { found } else { "garbled" })
  }

  expect seen.size == 3
}
