test "the usual week is the 1st of 1, the 2nd of 2 to 8, and a quarter of the way up for more" {
  (count, rank) = each((1, 1), (2, 2), (3, 2), (4, 2), (5, 2), (8, 2), (9, 3), (27, 7), (53, 14))
  expect ordinary_minutes(List.filled_by(count, week => count - week)) == rank
}
