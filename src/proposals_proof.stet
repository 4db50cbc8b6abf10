// Why the search's totals and conflicts are the ones that the table would show. None of this runs.
part of proposals

// Whether the search was set up for this meeting, from its present year and totals.
spec fn is_search_for(
  finder: Search,
  plan: Plan,
  meeting: Meeting,
  year: MeetingYear,
  totals: [Int],
) -> Bool {
  attendees = meeting.attendees(plan.people.size)
  meeting.home < plan.people.size
    and year.strips.size == plan.people.size
    and totals.size == plan.people.size
    and finder.other_minutes.size == attendees.size
    and (every person, column in attendees {
      finder.other_minutes[person] == totals[column] - year.strips[column].minutes.sum()
    })
    and finder.numbers == year.occurrences.map(occurrence => occurrence?.number)
    and finder.has_costs_of(
      meeting,
      plan.people[meeting.home].zone,
      attendees.map(column => plan.people[column]),
    )
}

spec fn is_retimed(moved: Meeting, meeting: Meeting) -> Bool {
  moved == Meeting { ..meeting, turns: moved.turns, decisions: moved.decisions }
}

// A meeting's minutes don't depend on the other meetings.
proof fn same_minutes(plan: Plan, changed: Plan, meeting: Meeting, monday: Day) {
  require changed.people == plan.people
  claim if MeetingYear.of(plan, meeting, monday) returns before
      and MeetingYear.of(changed, meeting, monday) returns after {
    every column in 0..plan.people.size {
      after.strips[column].minutes == before.strips[column].minutes
    }
  }
}

// Changing one row leaves everyone's minutes from the other rows as they were.
proof fn only_the_row_differs(plan: Plan, row: Size, monday: Day, moved: Meeting, changed: Plan) {
  require row < plan.meetings.size
  require changed.people == plan.people
    and changed.meetings == plan.meetings.with_item_at(row, moved)
  claim if Outlook.of(plan, monday) returns before and Outlook.of(changed, monday) returns after {
    every column in 0..plan.people.size {
      after.totals[column] - after.years[row].strips[column].minutes.sum()
        == before.totals[column] - before.years[row].strips[column].minutes.sum()
    }
  }

  if Outlook.of(plan, monday) returns before and Outlook.of(changed, monday) returns after {
    prove every other in 0..plan.meetings.size {
      if other != row {
        every column in 0..plan.people.size {
          after.years[other].strips[column].minutes == before.years[other].strips[column].minutes
        }
      }
    } by {
      same_minutes(plan, changed, plan.meetings[other], monday)
    }

    prove every column in 0..plan.people.size {
      after.totals[column] - after.years[row].strips[column].minutes.sum()
        == before.totals[column] - before.years[row].strips[column].minutes.sum()
    } by {
      spec was = before.years.map(year => year.strips[column].minutes.sum())
      spec now = after.years.map(year => year.strips[column].minutes.sum())
      prove now == was.with_item_at(row, now[row])
      prove before.totals[column] == was.sum()
    }
  }
}

// Whether the search and the moved meeting's year have the same doubt and minutes in this week.
spec fn week_agrees(
  finder: Search,
  moved: Meeting,
  people_count: Size,
  year: MeetingYear,
  week: Int,
) -> Bool {
  times = moved.turns
  if finder.time_in(times, times.size, week) is some(time)
      and finder.minutes_at(time, week) is none {
    return year.occurrences[week]?.doubt() is not none
  }

  year.occurrences[week]?.doubt() is none
    and every person, column in moved.attendees(people_count) {
      year.strips[column].minutes[week] == finder.weekly(times, times.size, person, week)
    }
}

proof fn the_week_agrees(
  finder: Search,
  plan: Plan,
  meeting: Meeting,
  monday: Day,
  totals: [Int],
  moved: Meeting,
  changed: Plan,
  week: Size,
) {
  require week < weeks_shown, is_retimed(moved, meeting), is_simple(moved.turns)
  require changed.people == plan.people
  claim if MeetingYear.of(plan, meeting, monday) returns before
      and MeetingYear.of(changed, moved, monday) returns year
      and is_search_for(finder, plan, meeting, before, totals) {
    week_agrees(finder, moved, plan.people.size, year, week)
  }
}

// Whether the search and the table, with these times in the row, say the same about them.
spec fn agrees(finder: Search, times: [Int], plan: Plan, row: Size, outlook: Outlook) -> Bool {
  is_clear(outlook, row) == finder.is_clear(times, times.size)
    and if is_clear(outlook, row) {
      attended(plan, row, outlook.totals) == finder.totals(times, times.size)
    }
}

// This is the lemma that `within_limit` uses. The others are its parts.
proof fn the_year_agrees(finder: Search, plan: Plan, row: Size, monday: Day, moved: Meeting) {
  require row < plan.meetings.size, is_retimed(moved, plan.meetings[row]), is_simple(moved.turns)
  claim if Outlook.of(plan, monday) returns before
      and plan.with_meeting(row, moved) returns changed
      and Outlook.of(changed, monday) returns after
      and is_search_for(finder, plan, plan.meetings[row], before.years[row], before.totals) {
    agrees(finder, moved.turns, plan, row, after) and every column in plan.meetings[row].absent {
      after.totals[column] == before.totals[column]
    }
  }

  if Outlook.of(plan, monday) returns before
      and plan.with_meeting(row, moved) returns changed
      and Outlook.of(changed, monday) returns after
      and is_search_for(finder, plan, plan.meetings[row], before.years[row], before.totals) {
    spec (meeting, year, times) = (plan.meetings[row], after.years[row], moved.turns)
    only_the_row_differs(plan, row, monday, moved, changed)
    prove every week in 0..weeks_shown {
      week_agrees(finder, moved, plan.people.size, year, week)
    } by {
      the_week_agrees(finder, plan, meeting, monday, before.totals, moved, changed, week)
    }

    the_weeks_add_up(finder, moved, plan.people.size, year)
    prove every person, column in meeting.attendees(plan.people.size) {
      if is_clear(after, row) {
        after.totals[column] == finder.total(times, times.size, person)
      }
    }

    the_absent_have_none(plan, meeting, monday)
    the_absent_have_none(changed, moved, monday)
  }
}

proof fn the_weeks_add_up(finder: Search, moved: Meeting, people_count: Size, year: MeetingYear) {
  require year.strips.size == people_count,
    finder.numbers.size == weeks_shown,
    is_simple(moved.turns)
  require every week in 0..weeks_shown { week_agrees(finder, moved, people_count, year, week) }
  claim year.occurrences.all(occurrence => occurrence?.doubt() is none)
    == finder.is_clear(moved.turns, moved.turns.size)
  claim every person, column in moved.attendees(people_count) {
    if finder.is_clear(moved.turns, moved.turns.size) {
      year.strips[column].minutes.sum() == range_list(0, weeks_shown)
        .sum(week => finder.weekly(moved.turns, moved.turns.size, person, week))
    }
  } by {
    prove if finder.is_clear(moved.turns, moved.turns.size) {
      year.strips[column].minutes == range_list(0, weeks_shown)
        .map(week => finder.weekly(moved.turns, moved.turns.size, person, week))
    }
  }
}

proof fn the_absent_have_none(plan: Plan, meeting: Meeting, monday: Day) {
  claim if MeetingYear.of(plan, meeting, monday) returns year {
    every column, strip in year.strips {
      if meeting.absent.has(column) { strip.minutes.sum() == 0 }
    }
  }
}

// Whether the search has, for each half hour, the occurrences that wouldn't be free then.
spec fn knows_conflicts(finder: Search, plan: Plan, row: Size, monday: Day) -> Bool {
  every slot in 0..search.slot_count {
    with_turns(plan.meetings[row], [slot * search.step]) returns _ and every number: Size {
      finder.unfree[slot].has(number) == conflicts.spoils(
        plan,
        row,
        with_turns(plan.meetings[row], [slot * search.step]),
        number,
        monday,
      )
    }
  }
}

// An occurrence starts when it would if its turn's time were the meeting's only one.
proof fn the_turn_is_enough(
  plan: Plan,
  meeting: Meeting,
  turns: Turns,
  time: meetings.Turn,
  number: Size,
) {
  require turns[number % turns.size] == time
  claim if with_turns(meeting, turns) returns moved and with_turns(meeting, [time]) returns single {
    conflicts.start_of(plan, moved, number) == conflicts.start_of(plan, single, number)
  }

  if with_turns(meeting, turns) returns moved and with_turns(meeting, [time]) returns single {
    prove Meeting { ..meeting, turns }.due_time(number) == moved.due_time(number)
    prove Meeting { ..meeting, turns: [time] }.due_time(number) == moved.due_time(number)
    prove every doubt: zones.Doubt {
      if doubt.local == moved.due_time(number) { moved.answer_to(doubt) == single.answer_to(doubt) }
    }
  }
}

// The search calls simple times free exactly when they are.
proof fn freedom_agrees(finder: Search, plan: Plan, row: Size, monday: Day, turns: Turns) {
  require row < plan.meetings.size, is_simple(turns), knows_conflicts(finder, plan, row, monday)
  claim if with_turns(plan.meetings[row], turns) returns moved {
    finder.is_free(turns, turns.size) == conflicts.are_free(plan, row, moved, monday)
  }

  if with_turns(plan.meetings[row], turns) returns moved {
    prove every number: Size {
      finder.unfree[turns[number % turns.size] / search.step].has(number)
        == conflicts.spoils(plan, row, moved, number, monday)
    } by {
      spec time = turns[number % turns.size]
      spec slot = time / search.step
      the_turn_is_enough(plan, plan.meetings[row], turns, slot * search.step, number)
      conflicts.same_start_spoils_alike(
        plan,
        row,
        moved,
        with_turns(plan.meetings[row], [slot * search.step]),
        number,
        monday,
      )
    }

    search.free_by_number(finder, turns)
  }
}

// A week's occurrence in the table is one of the year's, and doesn't depend on the other meetings.
proof fn a_week_starts_alike(
  plan: Plan,
  changed: Plan,
  meeting: Meeting,
  monday: Day,
  week: Size,
  listed: meetings.Occurrence,
  start: Int,
) {
  require changed.people == plan.people,
    meeting.home < plan.people.size,
    week < weeks_shown,
    monday < 1 << 40
  require outlook.listed_in(changed, meeting, monday + 7 * week) == listed,
    listed.start() is :at(begins) and begins == start
  claim outlook.listed_in(plan, meeting, monday + 7 * week) == listed
  claim conflicts.is_listed_in_year(meeting, listed.number, monday)
  claim conflicts.start_of(plan, meeting, listed.number) == start
}

proof fn one_week_gains_none(
  plan: Plan,
  changed: Plan,
  row: Size,
  monday: Day,
  moved: Meeting,
  other: Size,
  week: Size,
) {
  require row < plan.meetings.size, other < plan.meetings.size, week < weeks_shown, monday < 1 << 40
  require changed.people == plan.people, changed.meetings == plan.meetings.with_item_at(row, moved)
  require conflicts.are_free(plan, row, moved, monday)
  claim if Outlook.of(plan, monday) returns before and Outlook.of(changed, monday) returns after {
    found = after.conflicts[other][week]
    (other != row or found.is_empty())
      and found.are_among(before.conflicts[other][week])
      and not found.clashes.has(row)
  }

  if Outlook.of(plan, monday) returns before and Outlook.of(changed, monday) returns after {
    spec (meeting, occurrence) = (changed.meetings[other], after.years[other].occurrences[week])
    if occurrence is some(listed) and listed.start() is :at(start) {
      a_week_starts_alike(plan, changed, meeting, monday, week, listed, start)
      if other == row {
        conflicts.the_row_has_none(plan, changed, row, moved, monday, listed.number, start)
      } else {
        // The other meeting had this same occurrence before.
        prove before.years[other] == MeetingYear.of(plan, meeting, monday)
        prove before.years[other].occurrences[week]
          == outlook.listed_in(plan, meeting, monday + 7 * week)
        prove after.conflicts[other][week].are_those_at(changed, other, meeting, start)
        prove every column: Size {
          conflicts.meets_never_hours(changed, meeting, start, column)
            == conflicts.meets_never_hours(plan, meeting, start, column)
        }

        prove before.conflicts[other][week].are_those_at(plan, other, meeting, start)
        conflicts.others_gain_none(plan, changed, row, moved, monday, other, listed.number, start)
      }
    }
  }
}

// Free times do in the table what they're meant to. The two lemmas above are its parts.
proof fn free_times_only_end_conflicts(plan: Plan, row: Size, monday: Day, moved: Meeting) {
  require row < plan.meetings.size, monday < 1 << 40, conflicts.are_free(plan, row, moved, monday)
  claim if Outlook.of(plan, monday) returns before
      and plan.with_meeting(row, moved) returns changed
      and Outlook.of(changed, monday) returns after {
    only_ends_conflicts(before, after, row)
  }

  if Outlook.of(plan, monday) returns before
      and plan.with_meeting(row, moved) returns changed
      and Outlook.of(changed, monday) returns after {
    prove every other in 0..plan.meetings.size {
      every week in 0..weeks_shown {
        found = after.conflicts[other][week]
        (other != row or found.is_empty())
          and found.are_among(before.conflicts[other][week])
          and not found.clashes.has(row)
      }
    } by {
      one_week_gains_none(plan, changed, row, monday, moved, other, week)
    }
  }
}
