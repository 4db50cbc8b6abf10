import ./helpers { at, weekly, zone_of }

test "a move may cross midnight at home" {
  meeting = weekly("Sync", "2027-01-04 09:00")
  moved = with_start(meeting, 2, zone_of("America/New_York"), at("2027-01-17 23:00"))
  expect moved == weekly("Sync", "2027-01-03 18:00")
}

test "only the selected one of the alternating times moves" {
  meeting = Meeting { ..weekly("Sync", "2027-01-05 09:00"), turns: [540, 1020] }
  expect with_home_time(meeting, 3, at("2027-01-25 23:00"))?.turns == [540, -60]
  expect with_home_time(meeting, 2, at("2027-01-18 23:00"))?.turns == [1380, 1020 + 1440]
  expect with_home_time(meeting, 3, at("2027-01-30 09:00")) is none
}

test "an old answer doesn't send a meeting to the wrong one of two repeated times" {
  new_york = zone_of("America/New_York")
  var meeting = weekly("Release", "2027-11-07 01:30")
  meeting.decide(meeting.occurrence(0, new_york).doubt() else panic("it's repeated"), :earlier)
  moved = with_start(meeting, 0, new_york, at("2027-11-07 06:30")) else panic("it can move")
  expect moved.occurrence(0, new_york).start() is :undecided(_)
}

test "typing one alternating time forgets the answers about that time alone" {
  // 14 March is the first occurrence, and 7 November is the 35th, so they take different turns.
  new_york = zone_of("America/New_York")
  var meeting = Meeting { ..weekly("Release", "2027-03-14 02:30"), turns: [150, 90, 150] }
  (march, november) =
    (meeting.occurrence(0, new_york).start(), meeting.occurrence(34, new_york).start())
  for start in [march, november] {
    :undecided(doubt) = start else panic("it's in doubt")
    meeting.decide(doubt, :cancel)
  }

  (number, typed, starts) = each(
    (3, "2027-04-04 02:30", [march, :canceled]),
    (2, "2027-03-28 02:30", [march, :canceled]),
    (1, "2027-03-21 01:30", [meetings.Start.canceled, november]),
    (2, "2027-03-28 09:00", [meetings.Start.canceled, :canceled]),
  )
  moved = with_home_time(meeting, number, at(typed)) else panic("it can move")
  expect [0, 34].map(week => moved.occurrence(week, new_york).start()) == starts
}

test "a new home shifts all the alternating times together" {
  meeting = Meeting { ..weekly("Sync", "2027-01-05 09:00"), turns: [540, 1020] }
  expect with_home(meeting, 1, 3, at("2027-01-13 09:00"))
    == Meeting { ..weekly("Sync", "2027-01-06 01:00"), home: 3, turns: [60, 540] }
}
