import ./helpers { person, places, team_with, weekly }

fn described(meeting: Meeting) -> List<Text> {
  plan = team_with([meeting])
  year = MeetingYear.of(plan, meeting, 20_822)
  find(meeting, year).map(trouble => describe(trouble, plan, meeting, year))
}

test "a run of weeks is one trouble, with the person's own dates" {
  expect described(Meeting { ..weekly("Early", "2027-01-05 04:00"), absent: [2, 3] }) == [
    "Ben: 60 min outside, 2 times from Tue 16 Mar to Tue 23 Mar",
    "Ben: 60 min outside, on Tue 2 Nov",
  ]
}

test "the weeks in between don't break up an alternating meeting's trouble" {
  meeting = Meeting { ..weekly("Late", "2027-01-05 17:00"), turns: [1020, 600], absent: [1, 2] }
  expect described(meeting) == ["Dai: 60 min outside, 17 times from Wed 17 Mar to Wed 27 Oct"]
}

test "skipped and repeated times are troubles" {
  expect described(weekly("Release", "2027-01-10 02:30"))
    == ["Ana: 02:30 is skipped on Sun 14 Mar 2027"]
  expect described(Meeting { ..weekly("Release", "2027-01-10 06:30"), home: 1 })
    == ["Ana: 01:30 2nd on Sun 7 Nov, when that hour is repeated"]
}

type Place = Int where 0 <= it < places.size

// From late the evening before until noon, which includes the hours at which clocks change.
type Hour = Int where -3 <= it <= 12
type Few = Int where 1 <= it <= 3

test "the troubles list each troublesome week once, and no other" (
  guests: [Place; 3],
  hours: [Hour; 3],
  turn_count: Few,
  every_weeks: Few,
) {
  var plan = Plan.new()
  for column, place in guests { plan.put_person(column, person("Guest", places[place])) }
  turns = hours[..turn_count].map(hour => meetings.Turn(hour * 60))
  meeting = Meeting {
    ..weekly("Sync", each("2027-01-10 00:00", "2027-01-06 00:00")),
    turns,
    every_weeks,
  }

  year = MeetingYear.of(plan, meeting, 20_822)

  var listed = List<(Int, Int, Int)>(), marked = List<(Int, Int, Int)>()
  for trouble in find(meeting, year) {
    step = every_weeks * turn_count
    expect trouble.last == trouble.first + (trouble.count - 1) * step
    for week in trouble.first..=trouble.last by step {
      listed.push((week, trouble.column, Int(trouble.mark)))
      expect year.strips[trouble.column].minutes[week]
        == year.strips[trouble.column].minutes[trouble.first]
    }
  }

  for week in 0..weeks_shown {
    for column, strip in year.strips {
      // An undecided week is listed only for its home.
      mark = strip.marks[week]
      if mark is :pushed | :repeated or (mark is :undecided and column == meeting.home) {
        marked.push((week, column, Int(mark)))
      }
    }
  }

  expect listed.sorted() == marked
}
