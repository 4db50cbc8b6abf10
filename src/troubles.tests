import ./helpers { Crowd, Place, colleagues_in, plan_of, team_with, this_monday, weekly }
import ./meetings { Meeting }

fn described(meeting: Meeting, others: [Meeting] = []) -> List<Text> {
  plan = team_with([meeting] + others)
  outlook = Outlook.of(plan, this_monday)
  find(plan, outlook, 0).map(trouble => describe(trouble, plan, outlook, 0).text())
}

test "a run of weeks is one trouble, with the person's own dates" {
  expect described(Meeting { ..weekly("Early", "2027-01-05 04:00"), absent: [2, 3] }) == [
    "Ben: 60 min outside, 2 times from Tue 16 Mar to Tue 23 Mar",
    "Ben: 60 min outside, on Tue 2 Nov",
  ]
}

test "the weeks in between don't break up an alternating meeting's trouble" {
  meeting = Meeting { ..weekly("Late", "2027-01-05 17:00"), turns: [1020, 600], absent: [1, 2] }
  expect described(meeting) == ["Dai: 60 min outside, 17 times from Wed 17 Mar to Wed 27 Oct"]
}

test "skipped and repeated times are troubles" {
  expect described(weekly("Release", "2027-01-10 02:30"))
    == ["Ana: 02:30 is skipped on Sun 14 Mar 2027"]
  expect described(Meeting { ..weekly("Release", "2027-01-10 06:30"), home: 1 })
    == ["Ana: 01:30 2nd on Sun 7 Nov, when that hour is repeated"]
}

test "a clash has a stretch for each other meeting, however the minutes outside hours change" {
  meeting = Meeting { ..weekly("Early", "2027-01-05 04:00"), absent: [0, 2, 3] }
  expect described(meeting, [meeting, Meeting { ..meeting, every_weeks: 30 }]) == [
    "Ben: clashes with Early, 53 times from Tue 5 Jan to Tue 4 Jan",
    "Ben: clashes with Early, on Tue 5 Jan",
    "Ben: 60 min outside, 2 times from Tue 16 Mar to Tue 23 Mar",
    "Ben: clashes with Early, on Tue 3 Aug",
    "Ben: 60 min outside, on Tue 2 Nov",
  ]
}

// From late the evening before until noon, which includes the hours at which clocks change.
type Hour = Int where -3 <= it <= 12
type Few = Int where 1 <= it <= 3

test "the troubles list each troublesome week once, and no other" (
  guests: [Place; 3],
  hours: [Hour; 3],
  turn_count: Few,
  every_weeks: Few,
) {
  turns = hours[..turn_count].map(hour => meetings.Turn(hour * 60))
  meeting = Meeting {
    ..weekly("Sync", each("2027-01-10 00:00", "2027-01-06 00:00")),
    turns,
    every_weeks,
  }

  plan = plan_of(colleagues_in(guests), [meeting])
  outlook = Outlook.of(plan, this_monday)
  year = outlook.years[0]

  var listed = List<(Int, Int, Int)>(), marked = List<(Int, Int, Int)>()
  for trouble in find(plan, outlook, 0) {
    :marked(mark) = trouble.kind else panic("there's nothing to conflict with")
    step = every_weeks * turn_count
    expect trouble.last == trouble.first + (trouble.count - 1) * step
    for week in trouble.first..=trouble.last by step {
      listed.push((week, trouble.column, Int(mark)))
      expect year.strips[trouble.column].minutes[week]
        == year.strips[trouble.column].minutes[trouble.first]
    }
  }

  for week in 0..weeks_shown {
    for column, strip in year.strips {
      // An undecided week is listed only for its home.
      mark = strip.marks[week]
      if mark is :pushed | :repeated or (mark is :undecided and column == meeting.home) {
        marked.push((week, column, Int(mark)))
      }
    }
  }

  expect listed.sorted() == marked
}

test "the troubles list each conflict once, in order, in stretches that can't be joined" (
  crowd: Crowd,
) {
  plan = crowd.plan()
  (meeting, outlook) = (plan.meetings[0], Outlook.of(plan, this_monday))
  (found, step) = (find(plan, outlook, 0), meeting.every_weeks * meeting.turns.size)
  expect found.map(trouble => (trouble.first, trouble.column)).is_sorted()

  var listed = List<(Int, Int, Cause)>()
  for trouble in found {
    :conflict(cause) = trouble.kind else continue
    expect trouble.last == trouble.first + (trouble.count - 1) * step
    expect not listed.has((trouble.first - step, trouble.column, cause))
    for week in trouble.first..=trouble.last by step { listed.push((week, trouble.column, cause)) }
  }

  var count = 0
  for week, conflicts in outlook.conflicts[0] {
    for column in 0..plan.people.size {
      for cause in conflicts.causes_for(plan, meeting, column) {
        expect listed.has((week, column, cause))
        count += 1
      }
    }
  }

  expect listed.size == count
}
