// Stores that exist rely on these numbers.
test page_file_number {
  1, 0 => 3
  1, 2 => 5
  4, 0 => 12
}

test segment_of_pages {
  2 => 0
  3 => 1
  5 => 1
  6 => 2
}
