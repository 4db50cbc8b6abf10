// Why the search's totals are the ones that the table would show. None of this runs.
part of proposals

// Whether the search was set up for this meeting, from its present year and totals.
spec fn is_search_for(
  finder: Search,
  plan: Plan,
  meeting: Meeting,
  year: MeetingYear,
  totals: [Int],
) -> Bool {
  attendees = meeting.attendees(plan.people.size)
  meeting.home < plan.people.size
    and year.strips.size == plan.people.size
    and totals.size == plan.people.size
    and finder.other_minutes.size == attendees.size
    and (every person, column in attendees {
      finder.other_minutes[person] == totals[column] - year.strips[column].minutes.sum()
    })
    and finder.numbers == year.occurrences.map(occurrence => occurrence?.number)
    and finder.has_costs_of(
      meeting,
      plan.people[meeting.home].zone,
      attendees.map(column => plan.people[column]),
    )
}

spec fn is_retimed(moved: Meeting, meeting: Meeting) -> Bool {
  moved == Meeting { ..meeting, turns: moved.turns, decisions: moved.decisions }
}

// A meeting's minutes don't depend on the other meetings.
proof fn same_minutes(plan: Plan, changed: Plan, meeting: Meeting, monday: Day) {
  require changed.people == plan.people
  claim if MeetingYear.of(plan, meeting, monday) returns before
      and MeetingYear.of(changed, meeting, monday) returns after {
    every column in 0..plan.people.size {
      after.strips[column].minutes == before.strips[column].minutes
    }
  }
}

// Changing one row leaves everyone's minutes from the other rows as they were.
proof fn only_the_row_differs(plan: Plan, row: Size, monday: Day, moved: Meeting, changed: Plan) {
  require row < plan.meetings.size
  require changed.people == plan.people
    and changed.meetings == plan.meetings.with_item_at(row, moved)
  claim if Outlook.of(plan, monday) returns before and Outlook.of(changed, monday) returns after {
    every column in 0..plan.people.size {
      after.totals[column] - after.years[row].strips[column].minutes.sum()
        == before.totals[column] - before.years[row].strips[column].minutes.sum()
    }
  }

  if Outlook.of(plan, monday) returns before and Outlook.of(changed, monday) returns after {
    prove every other in 0..plan.meetings.size {
      if other != row {
        every column in 0..plan.people.size {
          after.years[other].strips[column].minutes == before.years[other].strips[column].minutes
        }
      }
    } by {
      same_minutes(plan, changed, plan.meetings[other], monday)
    }

    prove every column in 0..plan.people.size {
      after.totals[column] - after.years[row].strips[column].minutes.sum()
        == before.totals[column] - before.years[row].strips[column].minutes.sum()
    } by {
      spec was = before.years.map(year => year.strips[column].minutes.sum())
      spec now = after.years.map(year => year.strips[column].minutes.sum())
      prove now == was.with_item_at(row, now[row])
      prove before.totals[column] == was.sum()
      prove after.totals[column] == now.sum()
    }
  }
}

// Whether the search and the moved meeting's year have the same doubt and minutes in this week.
spec fn week_agrees(
  finder: Search,
  moved: Meeting,
  people_count: Size,
  year: MeetingYear,
  week: Int,
) -> Bool {
  times = moved.turns
  if finder.time_in(times, times.size, week) is some(time)
      and finder.minutes_at(time, week) is none {
    return year.occurrences[week]?.doubt is not none
  }

  year.occurrences[week]?.doubt is none and every person, column in moved.attendees(people_count) {
    year.strips[column].minutes[week] == finder.weekly(times, times.size, person, week)
  }
}

proof fn the_week_agrees(
  finder: Search,
  plan: Plan,
  meeting: Meeting,
  monday: Day,
  totals: [Int],
  moved: Meeting,
  changed: Plan,
  week: Size,
) {
  require week < weeks_shown, is_retimed(moved, meeting), is_simple(moved.turns)
  require changed.people == plan.people
  claim if MeetingYear.of(plan, meeting, monday) returns before
      and MeetingYear.of(changed, moved, monday) returns year
      and is_search_for(finder, plan, meeting, before, totals) {
    week_agrees(finder, moved, plan.people.size, year, week)
  }
}

// Whether the search and the table, with these times in the row, say the same about them.
spec fn agrees(finder: Search, times: [Int], plan: Plan, row: Size, outlook: Outlook) -> Bool {
  is_clear(outlook, row) == finder.is_clear(times, times.size)
    and if is_clear(outlook, row) {
      attended(plan, row, outlook.totals) == finder.totals(times, times.size)
    }
}

// This is the lemma that `for_row` uses. The others are its parts.
proof fn the_year_agrees(finder: Search, plan: Plan, row: Size, monday: Day, moved: Meeting) {
  require row < plan.meetings.size, is_retimed(moved, plan.meetings[row]), is_simple(moved.turns)
  claim if Outlook.of(plan, monday) returns before
      and plan.with_meeting(row, moved) returns changed
      and Outlook.of(changed, monday) returns after
      and is_search_for(finder, plan, plan.meetings[row], before.years[row], before.totals) {
    agrees(finder, moved.turns, plan, row, after) and every column in plan.meetings[row].absent {
      after.totals[column] == before.totals[column]
    }
  }

  if Outlook.of(plan, monday) returns before
      and plan.with_meeting(row, moved) returns changed
      and Outlook.of(changed, monday) returns after
      and is_search_for(finder, plan, plan.meetings[row], before.years[row], before.totals) {
    spec (meeting, year, times) = (plan.meetings[row], after.years[row], moved.turns)
    only_the_row_differs(plan, row, monday, moved, changed)
    prove every week in 0..weeks_shown {
      week_agrees(finder, moved, plan.people.size, year, week)
    } by {
      the_week_agrees(finder, plan, meeting, monday, before.totals, moved, changed, week)
    }

    the_weeks_add_up(finder, moved, plan.people.size, year)
    prove every person, column in meeting.attendees(plan.people.size) {
      if is_clear(after, row) {
        after.totals[column] == finder.total(times, times.size, person)
      }
    }

    the_absent_have_none(plan, meeting, monday)
    the_absent_have_none(changed, moved, monday)
  }
}

proof fn the_weeks_add_up(finder: Search, moved: Meeting, people_count: Size, year: MeetingYear) {
  require year.strips.size == people_count,
    finder.numbers.size == weeks_shown,
    is_simple(moved.turns)
  require every week in 0..weeks_shown { week_agrees(finder, moved, people_count, year, week) }
  claim year.occurrences.all(occurrence => occurrence?.doubt is none)
    == finder.is_clear(moved.turns, moved.turns.size)
  claim every person, column in moved.attendees(people_count) {
    if finder.is_clear(moved.turns, moved.turns.size) {
      year.strips[column].minutes.sum() == range_list(0, weeks_shown)
        .sum(week => finder.weekly(moved.turns, moved.turns.size, person, week))
    }
  } by {
    prove if finder.is_clear(moved.turns, moved.turns.size) {
      year.strips[column].minutes == range_list(0, weeks_shown)
        .map(week => finder.weekly(moved.turns, moved.turns.size, person, week))
    }
  }
}

proof fn the_absent_have_none(plan: Plan, meeting: Meeting, monday: Day) {
  claim if MeetingYear.of(plan, meeting, monday) returns year {
    every column, strip in year.strips {
      if meeting.absent.has(column) { strip.minutes.sum() == 0 }
    }
  }
}
