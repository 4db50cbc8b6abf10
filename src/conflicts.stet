// Finds what someone can't attend: an occurrence in their Never hours, or in another of their
// meetings. Where there's a `meeting` beside a `row`, it stands in for the plan's meeting there.
part conflicts_proof

import ./calendar { Day, Instant, weeks_shown }
import ./meetings { Meeting, Occurrence }
import ./people { Length }
import ./plans { Plan }
import ./zones

pub const symbol = "#"

// Why one person can't attend. A clash is with the meeting in that row.
pub type Cause = never_hours | clash(Size)

// One occurrence's conflicts: the attendees who are in their Never hours, and the rows of the
// meetings that need one of its attendees at the same time.
pub data Conflicts { in_never_hours: List<Size> = [], clashes: List<Size> = [] }

pub fn Conflicts.is_empty(self) -> Bool { @in_never_hours.is_empty() and @clashes.is_empty() }

// Returns the conflicts of each of these occurrences of the meeting in `row`.
pub fn find(plan: Plan, row: Size, occurrences: [Occurrence?]) -> List<Conflicts> {
  claim result.size == occurrences.size and every index, found in result {
    found.are_those_of(plan, row, plan.meetings[row], occurrences[index])
  }

  meeting = plan.meetings[row]
  rivals = rivals_of(plan, row, meeting)
  occurrences.map(occurrence => {
    if occurrence?.start() is some(:at(start)) {
      found = Conflicts.at(plan, meeting, rivals, start)
      proof empty_means_none(found, plan, row, meeting, start)
      found
    } else {
      Conflicts {}
    }
  })
}

// The rows of the other meetings that have an attendee in common with this one.
fn rivals_of(plan: Plan, row: Size, meeting: Meeting) -> List<Size> {
  claim are_rivals(result, plan, row, meeting)

  attendees = meeting.attendees(plan.people.size)
  List.filled_by(plan.meetings.size, other => Size(other)).filter(other => {
    other != row and attendees.any(column => plan.meetings[other].includes(column))
  })
}

fn Conflicts.at(plan: Plan, meeting: Meeting, rivals: [Size], start: Instant) -> Conflicts {
  claim every column: Size {
    result.in_never_hours.has(column) == meets_never_hours(plan, meeting, start, column)
  }

  claim every other: Size {
    result.clashes.has(other)
      == (rivals.has(other) and is_on_during(plan, other, start, meeting.length))
  }

  Conflicts {
    in_never_hours: meeting.attendees(plan.people.size)
      .filter(column => plan.people[column].is_in_never_hours(start, meeting.length)),
    clashes: rivals.filter(other => {
      not numbers_during(plan, plan.meetings[other], start, meeting.length).is_empty()
    }),
  }
}

// The meeting's occurrences that take up any of the `length` minutes from `start`, in any week.
fn numbers_during(plan: Plan, meeting: Meeting, start: Instant, length: Length) -> List<Size> {
  require -(1 << 60) < start < 1 << 60  // This keeps the claim's arithmetic within an Int.
  claim every number: Size {
    result.has(number) == takes_up(plan, meeting, number, start, length)
  }

  claim result.is_empty() != any number: Size { takes_up(plan, meeting, number, start, length) }

  // Reading the home clock is slow, so that's done only for a home time that's near enough.
  earliest = start - meeting.length + zones.min_offset
  latest = start + length + zones.max_offset

  // A home time is within three days of its listed day.
  first = meeting.first_number_from(calendar.day_of(earliest) - 3)
  end = meeting.first_number_from(calendar.day_of(latest) + 4)
  var found = List<Size>()
  for number in first..end {
    invariant every done: Size {
      found.has(done) == (done < number and takes_up(plan, meeting, done, start, length))
    }

    if earliest < meeting.home_time(number) < latest
        and plan.occurrence(meeting, number).start() is :at(other_start)
        and other_start < start + length
        and start < other_start + meeting.length {
      found.push(number)
    }
  }

  found
}

// Why this colleague can't attend the occurrence of `meeting`, with their Never hours first.
pub fn Conflicts.causes_for(self, plan: Plan, meeting: Meeting, column: Size) -> List<Cause> {
  claim every cause: Cause {
    result.has(cause)
      == (not meeting.absent.has(column) and match cause {
        :never_hours => @in_never_hours.has(column)
        :clash(other) => @clashes.has(other) and not plan.meetings[other].absent.has(column)
      })
  }

  if not meeting.includes(column) { return [] }
  clashes =
    @clashes.filter(other => plan.meetings[other].includes(column)).map(other => Cause.clash(other))
  if @in_never_hours.has(column) { [Cause.never_hours] + clashes } else { clashes }
}

// Whether the meeting in `row` has no conflict in the year from `monday`, and causes none there.
pub fn is_free(plan: Plan, row: Size, monday: Day) -> Bool {
  claim result == are_free(plan, row, plan.meetings[row], monday)

  unfree_numbers(plan, row, plan.meetings[row], monday).is_empty()
}

// The occurrences of `meeting` that have a conflict in the year from `monday`, or cause one there.
pub fn unfree_numbers(plan: Plan, row: Size, meeting: Meeting, monday: Day) -> List<Size> {
  claim every number: Size {
    result.has(number) == spoils(plan, row, meeting, number, monday)
  }

  claim result.is_empty() == are_free(plan, row, meeting, monday)

  // One that's just outside the year can still overlap another meeting's that's inside it.
  first = meeting.first_number_from(monday - 14)
  end = meeting.first_number_from(monday + 7 * weeks_shown + 14)
  rivals = rivals_of(plan, row, meeting)
  var found = List<Size>()
  for number in first..end {
    invariant every done: Size {
      found.has(done) == (done < number and spoils(plan, row, meeting, done, monday))
    }

    if is_unfree(plan, row, meeting, rivals, number, monday) { found.push(number) }
  }

  found
}

fn is_unfree(
  plan: Plan,
  row: Size,
  meeting: Meeting,
  rivals: [Size],
  number: Size,
  monday: Day,
) -> Bool {
  proved require are_rivals(rivals, plan, row, meeting)
  claim result == spoils(plan, row, meeting, number, monday)

  :at(start) = plan.occurrence(meeting, number).start() else return false
  if is_in_year(meeting, number, monday) {
    found = Conflicts.at(plan, meeting, rivals, start)
    proof empty_means_none(found, plan, row, meeting, start)
    return not found.is_empty()
  }

  rivals.any(other => is_on_in_year(plan, plan.meetings[other], start, meeting.length, monday))
}

// Whether an occurrence that's listed in the year takes up any of the `length` minutes from
// `start`.
fn is_on_in_year(
  plan: Plan,
  meeting: Meeting,
  start: Instant,
  length: Length,
  monday: Day,
) -> Bool {
  claim result == any number: Size {
    is_listed_in_year(meeting, number, monday) and takes_up(plan, meeting, number, start, length)
  }

  numbers_during(plan, meeting, start, length).any(number => is_in_year(meeting, number, monday))
}

fn is_in_year(meeting: Meeting, number: Size, monday: Day) -> Bool {
  monday <= meeting.listed_day(number) < monday + 7 * weeks_shown
}
