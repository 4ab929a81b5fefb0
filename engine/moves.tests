import ../device { FileKind }

fn file(kind: FileKind, number: Size) -> FileId { FileId { kind, number } }

test "a store is unfinished while it has files, and each is some move's own" {
  first_try = [file(:move, 5), file(:pages, 15), file(:pages, 17), file(:log, 6), file(:log, 8)]
  expect is_unfinished(first_try[..each(1..=5)])
  expect is_unfinished(first_try[..] + [file(:move, 9), file(:log, 10)])
  expect not is_unfinished([]) and not is_unfinished(first_try[1..])

  other = each(file(:log, 5), file(:log, 9), file(:pages, 14), file(:pages, 18))
  expect not is_unfinished(first_try[..] + [other])
}
