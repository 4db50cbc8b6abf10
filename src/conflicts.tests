import ./helpers { Crowd, at, team_with, this_monday, weekly }
import ./outlook { Outlook }

fn weeks_by_row(rows: [Meeting]) -> List<List<calendar.Week>> {
  outlook = Outlook.of(team_with(rows), this_monday)
  List.filled_by(rows.size, row => outlook.conflict_weeks(row))
}

test "meetings clash if they share a minute, and not if they're back to back" {
  (time, count) = each(("08:00", 0), ("08:01", 53), ("09:59", 53), ("10:00", 0))
  rows = [weekly("One", "2027-01-05 09:00"), weekly("Two", "2027-01-05 {time}")]
  expect weeks_by_row(rows).map(weeks => weeks.size) == [count, count]
}

test "meetings with nobody in common don't clash" {
  one = weekly("One", "2027-01-05 09:00")
  expect weeks_by_row([Meeting { ..one, absent: [0, 1] }, Meeting { ..one, absent: [2, 3] }])
    == [[], []]
}

test "a meeting clashes with nothing before its first date" {
  rows = [weekly("One", "2027-01-05 09:00"), weekly("Two", "2028-01-04 09:00")]
  expect weeks_by_row(rows) == [[52], [52]]
}

test "an occurrence that's called off neither has nor causes a clash" {
  one = Meeting { ..weekly("One", "2027-01-05 09:00"), every_weeks: 26, called_off: [1] }
  expect weeks_by_row([one, weekly("Two", "2027-01-05 09:00")]) == [[0, 52], [0, 52]]
}

test "a meeting whose alternating times overlap doesn't clash with itself" {
  meeting = Meeting { ..weekly("Long", "2027-01-05 00:00"), turns: [0, 5759, -4320] }
  expect weeks_by_row([meeting]) == [[]]
}

// A slow model, which lists every occurrence from the first and looks at each of its minutes.
fn expected_causes(plan: Plan, row: Size, start: Instant, column: Size) -> List<Cause> {
  (meeting, person) = (plan.meetings[row], plan.people[column])
  if meeting.absent.has(column) { return [] }

  var causes = List<Cause>()
  if person.never_hours is some(range) and any minute in start..start + meeting.length {
    time = person.zone.local_at(minute) % 1440
    (range.start <= time and (time < range.end or range.end <= range.start))
      or (time < range.end and range.end <= range.start)
  } {
    causes.push(:never_hours)
  }

  for other, rival in plan.meetings {
    if other != row and not rival.absent.has(column) and any number in 0..60 {
      not rival.called_off.has(number)
        and plan.occurrence(rival, number).start() is :at(begins)
        and max(begins, start) < min(begins + rival.length, start + meeting.length)
    } {
      causes.push(:clash(other))
    }
  }

  causes
}

test "every week has the conflicts that a slow model finds, and no others" (crowd: Crowd) {
  plan = crowd.plan()
  outlook = Outlook.of(plan, this_monday)
  for row, meeting in plan.meetings {
    for week, occurrence in outlook.years[row].occurrences {
      expected = List.filled_by(plan.people.size, column => {
        if occurrence is some(listed)
            and not meeting.called_off.has(listed.number)
            and listed.start() is :at(start) {
          expected_causes(plan, row, start, column)
        } else {
          List<Cause>()
        }
      })

      for column, causes in expected {
        expect outlook.conflicts[row][week].causes_for(plan, meeting, column) == causes
      }

      expect outlook.conflict_weeks(row).has(week) == expected.any(causes => not causes.is_empty())
    }
  }
}
