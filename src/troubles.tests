import ./helpers { team_with, weekly }

fn described(meeting: Meeting) -> List<Text> {
  plan = team_with([meeting])
  year = MeetingYear.of(plan, meeting, 20_822)
  find(meeting, year).map(trouble => describe(trouble, plan, meeting, year))
}

test "a run of weeks is one trouble, with the person's own dates" {
  expect described(Meeting { ..weekly("Early", "2027-01-05 04:00"), absent: [2, 3] }) == [
    "Ben: 60 min outside, 2 times from Tue 16 Mar to Tue 23 Mar",
    "Ben: 60 min outside, on Tue 2 Nov",
  ]
}

test "the weeks in between don't break up an alternating meeting's trouble" {
  meeting = Meeting { ..weekly("Late", "2027-01-05 17:00"), turns: [1020, 600], absent: [1, 2] }
  expect described(meeting) == ["Dai: 60 min outside, 17 times from Wed 17 Mar to Wed 27 Oct"]
}

test "skipped and repeated times are troubles" {
  expect described(weekly("Release", "2027-01-10 02:30"))
    == ["Ana: 02:30 is skipped on Sun 14 Mar 2027"]
  expect described(Meeting { ..weekly("Release", "2027-01-10 06:30"), home: 1 })
    == ["Ana: 01:30 2nd on Sun 7 Nov, when that hour is repeated"]
}
