import ./helpers { at, weekly, zone_of }

fn start_in_new_york(meeting: Meeting, number: Size) -> Start {
  meeting.occurrence(number, zone_of("America/New_York")).start()
}

test "a meeting keeps its home time when the home clock changes" {
  meeting = weekly("Sync", "2027-03-09 09:00")
  expect start_in_new_york(meeting, 0) == :at(at("2027-03-09 14:00"))
  expect start_in_new_york(meeting, 1) == :at(at("2027-03-16 13:00"))
}

test "alternating times are taken in rotation" {
  meeting = Meeting { ..weekly("Sync", "2027-01-05 09:00"), turns: [540, -60], every_weeks: 2 }
  expect meeting.home_time(1) == at("2027-01-18 23:00")
  expect meeting.home_time(2) == at("2027-02-02 09:00")
}

test "a meeting every other week has none before its first day, or in between" {
  meeting = Meeting { ..weekly("Sync", "2027-01-17 09:00"), every_weeks: 2 }
  monday = calendar.day_of(at("2026-12-28 00:00"))
  expect List.filled_by(5, week => meeting.number_in_week(monday + 7 * week))
    == [none, none, 0, none, 1]
}

test "a skipped time waits for a decision, which can be changed" {
  var meeting = weekly("Release", "2027-03-14 02:30")
  expect start_in_new_york(meeting, 0) is :undecided(_)
  doubt = meeting.occurrence(0, zone_of("America/New_York")).doubt() else panic("it's skipped")

  meeting.decide(doubt, :later)
  expect start_in_new_york(meeting, 0) == :at(at("2027-03-14 07:30"))
  meeting.decide(doubt, :earlier)
  expect start_in_new_york(meeting, 0) == :at(at("2027-03-14 06:30"))
  meeting.decide(doubt, :cancel)
  expect start_in_new_york(meeting, 0) is :canceled

  // The answer doesn't cover next year, or another time on the same night.
  expect start_in_new_york(meeting, 52) is :undecided(_)
  meeting.turns = [2 * 60 + 15]
  expect start_in_new_york(meeting, 0) is :undecided(_)
}

test "an occurrence is found by its home time, and a saved file may ask about any time at all" {
  meeting = Meeting { ..weekly("Sync", "2027-01-05 09:00"), turns: [540, -60] }
  expect meeting.number_at(at("2027-01-11 23:00")) == 1
  expect meeting.number_at(each(at("2027-01-12 09:00"), Int.min_value(), Int.max_value())) is none
}

test "an occurrence that's called off uses up its turn, and waits for no decision" {
  meeting = Meeting { ..weekly("Sync", "2027-03-07 09:00"), turns: [540, 150], called_off: [1] }
  expect List.filled_by(4, number => start_in_new_york(meeting, number)) == [
    :at(at("2027-03-07 14:00")),
    :canceled,
    :at(at("2027-03-21 13:00")),
    :at(at("2027-03-28 06:30")),
  ]
}
