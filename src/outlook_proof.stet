// The terms in which the outlook's claims are made, and what canceling a week has to mean in it.
// None of this runs.
part of outlook

// The meeting's occurrence that's listed in the week that begins on `monday`.
pub spec fn listed_in(plan: Plan, meeting: Meeting, monday: Day) -> Occurrence? {
  number = try meeting.number_in_week(monday)
  meeting.occurrence(number, plan.people[meeting.home].zone)
}

spec fn is_undecided(plan: Plan, meeting: Meeting, monday: Day) -> Bool {
  listed_in(plan, meeting, monday) is some(listed) and listed.start() is :undecided(_)
}

// The minutes that a person spends outside their hours in one week of a meeting.
pub spec fn weekly_burden(plan: Plan, meeting: Meeting, column: Size, monday: Day) -> Int {
  if listed_in(plan, meeting, monday) is some(listed)
      and listed.start() is :at(start)
      and not meeting.absent.has(column) {
    plan.people[column].minutes_outside(start, meeting.length)
  } else {
    0
  }
}

// What canceling a week has to mean in the table, whether that was by itself or by an answer.
pub proof fn canceled_is_harmless(plan: Plan, monday: Day, row: Size, week: Week, number: Size) {
  require row < plan.meetings.size, monday < 1 << 40
  require is_canceled(plan, plan.meetings[row], number)

  // In its own week, it's marked, costs nobody a minute and has no conflict.
  claim if Outlook.of(plan, monday) returns outlook
      and plan.meetings[row].number_in_week(monday + 7 * week) == number {
    outlook.conflicts[row][week].is_empty() and every column, strip in outlook.years[row].strips {
      strip.minutes[week] == 0
        and (strip.marks[week] is :canceled or plan.meetings[row].absent.has(column))
    }
  }

  // It takes up no minute, which is what a clash with it would need.
  claim every start: Int {
    every length: Int {
      not conflicts.takes_up(plan, plan.meetings[row], number, start, length)
    }
  }
}

// Canceling a week with `o`, or bringing it back, changes nobody's mark in any other week.
pub proof fn canceling_changes_no_other_mark(
  plan: Plan,
  before: Meeting,
  after: Meeting,
  number: Size,
  monday: Day,
  column: Size,
  week: Week,
) {
  require column < plan.people.size, monday < 1 << 40
  require meetings.toggles_only(before, after, number)
  claim if MeetingYear.of(plan, before, monday) returns year
      and MeetingYear.of(plan, after, monday) returns changed
      and before.number_in_week(monday + 7 * week) != number {
    changed.strips[column].marks[week] == year.strips[column].marks[week]
  }

  if MeetingYear.of(plan, before, monday) returns year
      and MeetingYear.of(plan, after, monday) returns changed
      and planned_minutes(plan.people[column], before, year.occurrences) returns planned
      and planned_minutes(plan.people[column], after, changed.occurrences) returns replanned {
    prove replanned == planned
    pushed_out.only_home_times_matter(
      before, after, year.occurrences, changed.occurrences, planned, week,
    )
  }
}

spec fn is_canceled(plan: Plan, meeting: Meeting, number: Size) -> Bool {
  meeting.called_off.has(number)
    or (meeting.due_time(number) <= Int.max_value()
      and plan.people[meeting.home].zone.read(meeting.due_time(number)) is :doubtful(doubt)
      and meeting.answer_to(doubt) == :cancel)
}
