// Gathers a meeting's troublesome weeks into stretches, and describes them.
import ./calendar { Week, weeks_shown }
import ./cells
import ./conflicts { Cause }
import ./outlook { Outlook }
import ./plans { Plan }
import ./strips { Mark }

pub type Kind = conflict(Cause) | marked(Mark)

// Weeks in which one person has the same trouble, at one of the meeting's alternating times.
pub data Trouble { column: Size, kind: Kind, first: Week, last: Week, count: Size = 1 }

// Returns them in order of their first week and then their column, with conflicts first in a tie.
pub fn find(plan: Plan, outlook: Outlook, row: Size) -> List<Trouble> {
  (meeting, year) = (plan.meetings[row], outlook.years[row])
  cycle = meeting.every_weeks * meeting.turns.size
  var found = List<Trouble>()

  // Where `found` has the latest stretch for each column, kind and week of the cycle.
  var latest = Map<(Size, Kind, Int), Size>()
  for week in 0..weeks_shown {
    if year.worst_mark(week) is :undecided {
      found.push(Trouble {
        column: meeting.home,
        kind: :marked(:undecided),
        first: week,
        last: week,
      })

      continue
    }

    for column, strip in year.strips {
      causes = outlook.conflicts[row][week].causes_for(plan, meeting, column)
      var kinds = causes.map(cause => Kind.conflict(cause))
      if strip.marks[week].is_trouble { kinds.push(:marked(strip.marks[week])) }
      for kind in kinds {
        key = (column, kind, week % cycle)
        if latest.get(key) is some(index)
            and found[index].last + cycle == week
            and (kind is :conflict(_) or strip.minutes[week - cycle] == strip.minutes[week]) {
          found[index].last = week
          found[index].count += 1
        } else {
          latest[key] = found.size
          found.push(Trouble { column, kind, first: week, last: week })
        }
      }
    }
  }

  found
}

// A trouble in words. Only `name` and `title` can be long, and only a clash has a title.
pub data Description { name: Text, problem: Text, title: Text = "", dates: Text = "" }

pub fn Description.text(self) -> Text { "{@name}: {@problem}{@title}{@dates}" }

// As in "Ben: 60 min outside, 2 times from Tue 16 Mar to Tue 23 Mar". The dates are that
// person's own.
pub fn describe(trouble: Trouble, plan: Plan, outlook: Outlook, row: Size) -> Description {
  (person, year) = (plan.people[trouble.column], outlook.years[row])
  (first, last) =
    (year.occurrences[trouble.first]?.start(), year.occurrences[trouble.last]?.start())
  if first is some(:undecided(doubt)) {
    return Description { name: person.name, problem: doubt.text() }
  }

  (some(:at(first_start)), some(:at(last_start))) =
    (first, last) else panic("a week that's empty or canceled has no trouble")
  cell = cells.cell_of(person, first_start, plan.meetings[row].length)
  first_date = calendar.day_text(cell.day)
  if trouble.kind is :marked(:repeated) {
    problem = "{cell.time_text()} on {first_date}, when that hour is repeated"
    return Description { name: person.name, problem }
  }

  last_date = calendar.day_text(calendar.day_of(person.zone.local_at(last_start)))
  dates = if trouble.count == 1 {
    "on {first_date}"
  } else {
    "{trouble.count} times from {first_date} to {last_date}"
  }

  (problem, title): (Text, Text) = match trouble.kind {
    :conflict(:never_hours) => ("in Never hours", "")
    :conflict(:clash(other)) => ("clashes with ", plan.meetings[other].title)
    :marked(_) => ("{cell.minutes_outside} min outside", "")
  }

  Description { name: person.name, problem, title, dates: ", {dates}" }
}
