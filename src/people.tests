import ./helpers { at, person }

test "a meeting may begin as work begins and end as it ends" {
  ben = person("Ben", "Europe/London")
  expect ben.minutes_outside(at("2027-01-12 09:00"), 60) == 0
  expect ben.minutes_outside(at("2027-01-12 16:00"), 60) == 0
  expect ben.minutes_outside(at("2027-01-12 08:59"), 60) == 1
  expect ben.minutes_outside(at("2027-01-12 16:30"), 60) == 30
  expect ben.minutes_outside(at("2027-01-12 08:00"), 600) == 120
}

test "Friday afternoon in Los Angeles is the weekend in Sydney" {
  dai = person("Dai", "Australia/Sydney")
  expect dai.minutes_outside(at("2027-01-14 23:00"), 60) == 0
  expect dai.minutes_outside(at("2027-01-15 23:00"), 60) == 60
}

test "a night shift belongs to the day on which it begins" {
  hours = Hours { shift: DailyRange { start: 22 * 60, end: 6 * 60 }, days: [:friday] }
  expect hours.includes(at("2027-01-15 22:00")) and hours.includes(at("2027-01-16 05:59"))
  expect not hours.includes(at(each("2027-01-15 05:00", "2027-01-16 06:00", "2027-01-16 22:00")))
}

test "a clock change in the middle of a meeting counts" {
  var eve = person("Eve", "America/New_York")
  eve.hours = Hours { shift: DailyRange { start: 3 * 60, end: 11 * 60 }, days: [:sunday] }

  // It begins at 01:30, and half an hour later it's 03:00.
  expect eve.minutes_outside(at("2027-03-14 06:30"), 60) == 30
}

test "the working minutes are those of the shifts" (hours: Hours, minute_of_week: u16) {
  monday = at("2027-01-04 00:00")
  local = monday + minute_of_week % (7 * 1440)
  (start, end) = (hours.shift.start, hours.shift.end)
  shift_length = end - start + if end > start { 0 } else { 1440 }
  expect hours.includes(local) == hours.days.any(day => [-7, 0].any(days_back => {
    begins = monday + (Int(day) + days_back) * 1440 + start
    begins <= local < begins + shift_length
  }))
}

test "counting in runs agrees with counting each minute" (hours: Hours, lead: u16, length: Length) {
  eve = Person { ..person("Eve", each("America/New_York", "Australia/Lord_Howe")), hours }
  for change in eve.zone.changes[..2] {
    start = change.at - lead % 2000
    is_working = List.filled_by(length, minute => eve.is_working(start + minute))
    expect eve.minutes_outside(start, length) == is_working.count(working => not working)
  }
}

test "Never hours go by whatever the clock shows, on a day off too" {
  never_hours = DailyRange { start: 2 * 60, end: 3 * 60 }
  eve = Person { ..person("Eve", "America/New_York"), never_hours }
  expect eve.is_in_never_hours(at(each("2027-03-07 06:01", "2027-03-07 07:59")), 60)
  expect not eve.is_in_never_hours(at(each("2027-03-07 06:00", "2027-03-07 08:00")), 60)

  // Her clock skips that hour in March, and goes back just as it would begin in November.
  expect not eve.is_in_never_hours(at(each("2027-03-14 05:00", "2027-11-07 04:00")), 180)
  expect eve.is_in_never_hours(at("2027-11-07 04:00"), 181)
}
