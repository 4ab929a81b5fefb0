import ../device { OldDevice, ThisDevice }
import ../simulated { Failure, Operation, SimulatedDisk }

with Device = SimulatedDisk.new()

fn key_of(number: Int) -> List<u8> { copy number.zero_pad(5).bytes }

// Sets every `step`th key below `end` to the value.
fn apply(directory: Directory, file: Size, end: Int, step: Int, value: [u8]?) -> Directory {
  keys = List.filled_by(end / step, i => key_of(i * step))
  write_pages(directory, keys.map(key => Record { key, value }), file)
}

fn thousand_records() -> Directory { apply(Directory {}, 1, 2000, 2, "x".repeat(93)) }

test "records are found in their pages after a power cut" {
  directory = thousand_records()
  Device.cut_power()
  for number in 0..2000 by 7 {
    expect directory.get(key_of(number))?.size == if number % 2 == 0 { some(93) } else { none }
  }

  expect directory.get("") is none and directory.get("z") is none
  expect directory.pages.size == 25 and directory.file_sizes[1] == 100_000
}

test "only the pages that change are written, and the old directory still works" {
  before = thousand_records()
  changes = [Record { key: "", value: "first" }, Record { key: "01000", value: none }]
  after = write_pages(before, changes, 2)
  expect after.pages.count(page => page.file == 2) == 2
  expect after.get("")?.size == 5 and after.get("01000") is none and after.get("01002") is not none
  expect before.get("") is none and before.get("01000") is not none
}

test "a full page splits evenly" {
  directory = write_pages(thousand_records(), [Record { key: "00001", value: "x".repeat(192) }], 2)
  expect directory.pages.filter(page => page.file == 2).map(page => page.size) == [2100, 2100]
}

test "pages that shrink are joined, and empty ones are dropped" {
  shrunk = apply(thousand_records(), 2, 2000, 2, "")
  expect shrunk.pages.size <= 7 and shrunk.file_sizes.keys() == [2]
  expect apply(shrunk, 3, 2000, 2, none) == Directory {}
}

test "a file that's mostly unused is emptied by the next checkpoint" {
  mostly_new = apply(thousand_records(), 2, 1600, 2, "y".repeat(93))
  expect mostly_new.sparse_files() == Set.of([1])

  compacted = write_pages(mostly_new, [], 3)
  expect compacted.file_sizes.keys() == [2, 3]
  expect compacted.get("01998") == copy "x".repeat(93).bytes
}

test "a large record gets a page of its own" {
  large = "x".repeat(300_000)
  directory = write_pages(thousand_records(), [Record { key: "00011", value: large }], 2)
  expect directory.get("00011") == copy large.bytes
  expect directory.pages.count(page => page.size > page_size) == 1
  expect directory.pages.any(page => page.first_key == "00011" and page.size == 300_009)
}

test "no directory is returned unless every step succeeds" {
  before = thousand_records()
  Device.plan(Failure { operation: each(Operation.read, :create, :write, :flush, :flush_names) })
  expect apply(before, 2, 2, 1, "new") fails Error.disk(:io_error)
}

test "a failure partway through a long file is reported" {
  Device.plan(Failure { operation: :write, after: each(0..3) })
  expect apply(Directory {}, 1, 200, 1, "x".repeat(3000)) fails Error.disk(:io_error)
  expect Device.flushes == 0
}

test "a damaged page is neither returned nor copied" {
  directory = thousand_records()
  Device.corrupt(page_file(1), 50)
  expect directory.get("00000") fails Error.damaged(page_file(1))
  expect apply(directory, 2, 2, 1, "new") fails Error.damaged(page_file(1))
}

test "pages are copied to another device with their changes, though two reads in a row fail" {
  directory = thousand_records()
  Device.plan(Failure { operation: :read, after: each(0, 24), times: 2 })
  changes = [Record { key: "", value: "first" }, Record { key: "01000", value: none }]
  with OldDevice = ThisDevice {}, Device = SimulatedDisk.new() {
    copied = copy_pages(directory, changes, 2)
    expect copied.file_sizes.keys() == [2] and copied.get("")?.size == 5
    expect copied.get("01000") is none and copied.get("01998")?.size == 93
  }
}

test "a third failed read in a row fails the copy" {
  directory = thousand_records()
  Device.plan(Failure { operation: :read, after: each(0, 24), times: 3 })
  with OldDevice = ThisDevice {}, Device = SimulatedDisk.new() {
    expect copy_pages(directory, [], 2) fails MoveError.old_device(:disk(:io_error))
  }
}

test "a salvage loses a page that can't be read, and later pages keep the deletions there" {
  directory = thousand_records()
  Device.plan(Failure { operation: :read, after: 1, times: 3 })
  with OldDevice = ThisDevice {}, Device = SimulatedDisk.new() {
    copied = copy_pages(directory, [Record { key: "00082", value: none }], 2, salvage: true)
    later = write_pages(copied, [Record { key: "00084", value: none }], 3)
    expect later.lost == [LostRange { start: key_of(80), end: key_of(160) }]
    expect later.get("00082") is none and later.get("00084") is none
    expect later.get("00086") fails Error.lost
  }
}

test "a directory reads back as it was written" (directory: Directory) {
  var bytes = List<u8>()
  directory.encode(edit bytes)
  var input = cursor.new(bytes)
  expect Directory.decode(edit input, not directory.lost.is_empty()) == directory
    and input.is_at_end()
}
