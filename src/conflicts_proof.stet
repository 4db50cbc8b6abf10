// What a conflict is, for the claims. None of this runs.
part of conflicts

// When an occurrence starts, unless it's undecided or canceled. Those that are billions of years
// away are left out too, which keeps the arithmetic within an Int.
pub spec fn start_of(plan: Plan, meeting: Meeting, number: Size) -> Instant? {
  claim if result is some(start) {
    zones.min_offset <= meeting.due_time(number) - start <= zones.max_offset
  }

  home = try plan.people.get(meeting.home)
  due = meeting.due_time(number)
  if due > 1 << 62 or meeting.called_off.has(number) { return none }
  match home.zone.read(due) {
    :clear(start) => start
    :doubtful(doubt) => if meetings.start_for(doubt, meeting.answer_to(doubt)) is :at(start) {
      start
    } else {
      none
    }
  }
}

// Whether an occurrence takes up any of the `length` minutes from `start`.
pub spec fn takes_up(plan: Plan, meeting: Meeting, number: Size, start: Int, length: Int) -> Bool {
  start_of(plan, meeting, number) is some(begins)
    and max(begins, start) < min(begins + meeting.length, start + length)
}

spec fn is_on_during(plan: Plan, row: Size, start: Int, length: Int) -> Bool {
  row < plan.meetings.size
    and any number: Size { takes_up(plan, plan.meetings[row], number, start, length) }
}

// Whether `other` is another row, whose meeting has an attendee in common with this one.
pub spec fn is_rival(plan: Plan, row: Size, meeting: Meeting, other: Size) -> Bool {
  other != row and other < plan.meetings.size and any column in 0..plan.people.size {
    not meeting.absent.has(column) and not plan.meetings[other].absent.has(column)
  }
}

spec fn are_rivals(rivals: [Size], plan: Plan, row: Size, meeting: Meeting) -> Bool {
  every other: Size { rivals.has(other) == is_rival(plan, row, meeting, other) }
}

// Whether, from `start`, someone who attends the meeting is needed in the one in row `other` too.
pub spec fn clashes_with(plan: Plan, row: Size, meeting: Meeting, start: Int, other: Size) -> Bool {
  is_rival(plan, row, meeting, other) and is_on_during(plan, other, start, meeting.length)
}

// Whether this colleague attends the meeting, and from `start` has a minute in their Never hours.
pub spec fn meets_never_hours(plan: Plan, meeting: Meeting, start: Int, column: Size) -> Bool {
  column < plan.people.size
    and not meeting.absent.has(column)
    and plan.people[column].has_never_minute(start, meeting.length)
}

// Whether these are all the conflicts that the meeting has from `start`, and nothing else.
pub spec fn Conflicts.are_those_at(
  self,
  plan: Plan,
  row: Size,
  meeting: Meeting,
  start: Int,
) -> Bool {
  (every column: Size {
    @in_never_hours.has(column) == meets_never_hours(plan, meeting, start, column)
  })
    and every other: Size {
      @clashes.has(other) == clashes_with(plan, row, meeting, start, other)
    }
}

// Whether someone who attends from `start` is in their Never hours or double-booked.
pub spec fn is_conflict(plan: Plan, row: Size, meeting: Meeting, start: Int) -> Bool {
  (any column: Size { meets_never_hours(plan, meeting, start, column) })
    or any other: Size { clashes_with(plan, row, meeting, start, other) }
}

// Whether these are the conflicts of that occurrence, or none if it doesn't start.
pub spec fn Conflicts.are_those_of(
  self,
  plan: Plan,
  row: Size,
  meeting: Meeting,
  occurrence: Occurrence?,
) -> Bool {
  if occurrence?.start() is some(:at(start)) {
    @are_those_at(plan, row, meeting, start)
      and @is_empty() != is_conflict(plan, row, meeting, start)
  } else {
    @is_empty()
  }
}

pub spec fn Conflicts.are_among(self, others: Conflicts) -> Bool {
  @in_never_hours.all(column => others.in_never_hours.has(column))
    and @clashes.all(row => others.clashes.has(row))
}

proof fn empty_means_none(found: Conflicts, plan: Plan, row: Size, meeting: Meeting, start: Int) {
  require found.are_those_at(plan, row, meeting, start)
  claim found.is_empty() != is_conflict(plan, row, meeting, start)
}

pub spec fn is_listed_in_year(meeting: Meeting, number: Size, monday: Day) -> Bool {
  monday <= meeting.first_day + number * 7 * meeting.every_weeks < monday + 7 * weeks_shown
}

// Whether, from `start`, the meeting gives the one in row `other` a clash in the year.
spec fn disturbs(
  plan: Plan,
  row: Size,
  meeting: Meeting,
  start: Int,
  other: Size,
  monday: Day,
) -> Bool {
  is_rival(plan, row, meeting, other) and any number: Size {
    is_listed_in_year(plan.meetings[other], number, monday)
      and takes_up(plan, plan.meetings[other], number, start, meeting.length)
  }
}

// Whether this occurrence has a conflict in the year, or causes one there.
pub spec fn spoils(plan: Plan, row: Size, meeting: Meeting, number: Size, monday: Day) -> Bool {
  start = start_of(plan, meeting, number) else return false
  (is_listed_in_year(meeting, number, monday) and is_conflict(plan, row, meeting, start))
    or any other: Size { disturbs(plan, row, meeting, start, other, monday) }
}

pub spec fn are_free(plan: Plan, row: Size, meeting: Meeting, monday: Day) -> Bool {
  every number: Size { not spoils(plan, row, meeting, number, monday) }
}

// Only an occurrence's start matters, and not the times of the others.
pub proof fn same_start_spoils_alike(
  plan: Plan,
  row: Size,
  one: Meeting,
  other: Meeting,
  number: Size,
  monday: Day,
) {
  require one == Meeting { ..other, turns: one.turns, decisions: one.decisions }
  require start_of(plan, one, number) == start_of(plan, other, number)
  claim spoils(plan, row, one, number, monday) == spoils(plan, row, other, number, monday)
}

// With free times in `row`, one of its occurrences in the year has no conflict.
pub proof fn the_row_has_none(
  plan: Plan,
  changed: Plan,
  row: Size,
  moved: Meeting,
  monday: Day,
  number: Size,
  start: Int,
) {
  require row < plan.meetings.size,
    changed.people == plan.people,
    changed.meetings == plan.meetings.with_item_at(row, moved)
  require are_free(plan, row, moved, monday), is_listed_in_year(moved, number, monday)
  require start_of(plan, moved, number) == start
  claim not is_conflict(changed, row, moved, start)

  prove not spoils(plan, row, moved, number, monday)
}

// An occurrence of another row in the year doesn't clash with them, and has no other new clash.
pub proof fn others_gain_none(
  plan: Plan,
  changed: Plan,
  row: Size,
  moved: Meeting,
  monday: Day,
  other: Size,
  number: Size,
  start: Int,
) {
  require row < plan.meetings.size,
    changed.people == plan.people,
    changed.meetings == plan.meetings.with_item_at(row, moved)
  require other != row, other < plan.meetings.size
  require are_free(plan, row, moved, monday),
    is_listed_in_year(plan.meetings[other], number, monday)
  require start_of(plan, plan.meetings[other], number) == start
  claim not clashes_with(changed, other, plan.meetings[other], start, row)
  claim every third: Size {
    if third != row {
      clashes_with(changed, other, plan.meetings[other], start, third)
        == clashes_with(plan, other, plan.meetings[other], start, third)
    }
  }

  // An occurrence of `moved` that overlapped this one would cause a conflict in the year.
  prove every own: Size {
    if is_rival(changed, other, plan.meetings[other], row) {
      not takes_up(changed, moved, own, start, plan.meetings[other].length)
    }
  } by {
    // Its times are free, so none of its occurrences does that.
    prove not spoils(plan, row, moved, own, monday)
  }
}
