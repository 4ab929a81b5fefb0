test "a checkpoint that's put off waits for as many bytes again, however many segments there are" {
  // A small transaction takes one block.
  var schedule = Schedule(2 * 4096)
  schedule.add(1)
  expect not schedule.is_due(segments: 64) and schedule.is_due(segments: 65)

  schedule.put_off()
  schedule.add(1)
  expect not schedule.is_due(segments: 65)
  schedule.add(1)
  expect schedule.is_due(segments: 1)

  schedule.start_over()
  expect not schedule.is_due(segments: 64) and schedule.is_due(segments: 65)
}
