import zone

test "a day is written as the library writes it" (day: time.DayNumber) {
  expect day_text(day) == zone.format("%a %-d %b", date_of(day).start_of_day())
  expect monday_of(day) <= day < monday_of(day) + 7 and weekday_of(monday_of(day)) is :monday
}

test "the minute before midnight belongs to the day before" {
  day = each(-1, 0, 20_825)
  expect day_of(midnight_of(day)) == day and clock_text(midnight_of(day)) == "00:00"
  expect day_of(midnight_of(day) - 1) == day - 1 and clock_text(midnight_of(day) - 1) == "23:59"
}

expect full_day_text(20_825) == "Thu 7 Jan 2027"
