// Gathers a meeting's troublesome weeks into stretches, and describes them.
import ./calendar { Week, weeks_shown }
import ./cells
import ./meetings { Meeting }
import ./outlook { Mark, MeetingYear }
import ./plans { Plan }

// Weeks in which one person has the same trouble, at one of the meeting's alternating times.
pub data Trouble { column: Size, mark: Mark, first: Week, last: Week, count: Size = 1 }

// Returns them in the order in which they begin.
pub fn find(meeting: Meeting, year: MeetingYear) -> List<Trouble> {
  cycle = meeting.every_weeks * meeting.turns.size
  var found = List<Trouble>()
  for week in 0..weeks_shown {
    if year.worst_mark(week) is :undecided {
      found.push(Trouble { column: meeting.home, mark: :undecided, first: week, last: week })
      continue
    }

    for column, strip in year.strips {
      mark = strip.marks[week]
      if not mark.is_trouble { continue }
      continued = found.find_last_where(trouble => {
        trouble.column == column
          and trouble.mark == mark
          and trouble.last + cycle == week
          and strip.minutes[trouble.last] == strip.minutes[week]
      })

      if continued is some(index) {
        found[index].last = week
        found[index].count += 1
      } else {
        found.push(Trouble { column, mark, first: week, last: week })
      }
    }
  }

  found
}

// As in "Ben: 60 min outside, 2 times from Tue 16 Mar to Tue 23 Mar". The dates are that
// person's own.
pub fn describe(trouble: Trouble, plan: Plan, meeting: Meeting, year: MeetingYear) -> Text {
  person = plan.people[trouble.column]
  first = year.occurrences[trouble.first] else panic("a troubled week has a meeting")
  last = year.occurrences[trouble.last] else panic("a troubled week has a meeting")
  (:at(first_start), :at(last_start)) = (first.start, last.start) else {
    doubt = first.doubt else panic("only a doubt leaves a time undecided")
    return "{person.name}: {doubt.text()}"
  }

  cell = cells.cell_of(person, first_start, meeting.length)
  first_date = calendar.day_text(cell.day)
  if trouble.mark is :repeated {
    return "{person.name}: {cell.time_text()} on {first_date}, when that hour is repeated"
  }

  last_date = calendar.day_text(calendar.day_of(person.zone.local_at(last_start)))
  dates = if trouble.count == 1 {
    "on {first_date}"
  } else {
    "{trouble.count} times from {first_date} to {last_date}"
  }

  "{person.name}: {cell.minutes_outside} min outside, {dates}"
}
