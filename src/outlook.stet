// How the meetings fall for each colleague in each week of the coming year, and their totals.
part outlook_queries, outlook_proof

import ./calendar { Day, Week, weeks_shown }
import ./conflicts { Conflicts }
import ./meetings { Meeting, Occurrence }
import ./plans { Plan }
import ./pushed_out { is_pushed }
import ./strips { Mark, Strip, plain_mark, planned_minutes }
import ./zones { Doubt }

// There's a strip for each colleague.
pub data MeetingYear { occurrences: List<Occurrence?>, strips: List<Strip> }
  where occurrences.size == weeks_shown

// There's a year for each meeting, and a total of minutes outside hours for each colleague.
// `conflicts[row][week]` are those of that meeting's occurrence in that week.
pub data Outlook { years: List<MeetingYear>, totals: List<Int>, conflicts: List<List<Conflicts>> }

pub fn Outlook.of(plan: Plan, monday: Day) -> Outlook {
  claim result.years.size == plan.meetings.size
    and every row, year in result.years { year == MeetingYear.of(plan, plan.meetings[row], monday) }
  claim result.totals.size == plan.people.size and every column, total in result.totals {
    total == result.years.sum(year => year.strips[column].minutes.sum())
  }

  claim every year in result.years {
    every column, strip in year.strips { 0 <= strip.minutes.sum() <= result.totals[column] }
  }

  // Every week that's waiting for a decision is counted, and no other is.
  claim result.undecided_count() == result.years.sum(year => {
    range_list(0, weeks_shown).count(week => year.worst_mark(week) is :undecided)
  })

  // A week has a conflict exactly when someone who attends is double-booked or in their Never
  // hours.
  claim result.conflicts.size == plan.meetings.size and every row, weeks in result.conflicts {
    weeks.size == weeks_shown and every week, found in weeks {
      found.are_those_of(plan, row, plan.meetings[row], result.years[row].occurrences[week])
    }
  }

  years =
    List.filled_by(plan.meetings.size, row => MeetingYear.of(plan, plan.meetings[row], monday))
  totals =
    List.filled_by(plan.people.size, column => years.sum(year => year.strips[column].minutes.sum()))
  prove every year in years {
    every strip in year.strips { strip.minutes.all(minutes => minutes >= 0) }
  }

  prove every year in years {
    every strip in year.strips { strip.minutes.sum() >= 0 }
  }

  Outlook {
    years,
    totals,
    conflicts: List.filled_by(years.size, row => conflicts.find(plan, row, years[row].occurrences)),
  }
}

pub fn MeetingYear.of(plan: Plan, meeting: Meeting, monday: Day) -> MeetingYear {
  claim result.occurrences.size == weeks_shown and every week, occurrence in result.occurrences {
    occurrence == listed_in(plan, meeting, monday + 7 * week)
  }

  claim result.strips.size == plan.people.size and every column, strip in result.strips {
    strip.minutes.size == weeks_shown and every week, minutes in strip.minutes {
      minutes >= 0 and minutes == weekly_burden(plan, meeting, column, monday + 7 * week)
    }
  }

  // A week that's called off is compared at the minutes that it would have had.
  claim every column, person in plan.people {
    restored = Meeting { ..meeting, called_off: [] }
    every week, minutes in planned_minutes(person, meeting, result.occurrences) {
      meeting.absent.has(column)
        or minutes == weekly_burden(plan, restored, column, monday + 7 * week)
    }
  }

  claim every column, strip in result.strips {
    planned = planned_minutes(plan.people[column], meeting, result.occurrences)
    strip.marks.size == weeks_shown and every week, mark in strip.marks {
      mark
        == if meeting.absent.has(column) {
          :no_meeting
        } else if result.occurrences[week]?.start() == :canceled {
          :canceled
        } else if is_pushed(meeting, result.occurrences, planned, week) {
          :pushed
        } else {
          plain_mark(plan.people[column], result.occurrences[week], strip.minutes[week])
        }
    }
  }

  // No week with a minute outside working hours looks fine, in that person's strip or in
  // everyone's.
  claim every strip in result.strips {
    every week in 0..weeks_shown {
      if strip.minutes[week] > 0 {
        strip.marks[week] is :outside | :repeated | :pushed
          and result.worst_mark(week) is :outside | :repeated | :pushed
      }
    }
  }

  // An undecided week is marked, whoever attends. No other mark hides someone who's pushed out.
  claim every week in 0..weeks_shown {
    (result.worst_mark(week) is :undecided) == is_undecided(plan, meeting, monday + 7 * week)
      and (result.worst_mark(week) is :pushed)
        == result.strips.any(strip => strip.marks[week] is :pushed)
  }

  claim result.undecided_count()
    == range_list(0, weeks_shown).count(week => result.worst_mark(week) is :undecided)

  occurrences = List.filled_by(weeks_shown, week => {
    meeting.number_in_week(monday + 7 * week).map(number => plan.occurrence(meeting, number))
  })

  by_column = List.filled_by(plan.people.size, column => {
    if meeting.includes(column) {
      Strip.of(plan.people[column], meeting, occurrences)
    } else {
      Strip.excused()
    }
  })

  MeetingYear { occurrences, strips: by_column }
}
