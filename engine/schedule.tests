test "a checkpoint that's put off waits for as many bytes again, however many segments there are" {
  var schedule = Schedule(100)
  schedule.add(99)
  expect not schedule.is_due(segments: 64) and schedule.is_due(segments: 65)

  schedule.put_off()
  schedule.add(99)
  expect not schedule.is_due(segments: 65)
  schedule.add(1)
  expect schedule.is_due(segments: 1)

  schedule.start_over()
  expect not schedule.is_due(segments: 64) and schedule.is_due(segments: 65)
}
