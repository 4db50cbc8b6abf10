// Proposes times for a meeting that share out the minutes outside working hours.
part proposals_proof

import ./calendar { Day, weeks_shown }
import ./conflicts
import ./meetings { Meeting, Turns }
import ./outlook { MeetingYear, Outlook }
import ./plans { Plan }
import ./search { Search }
import ./zones

// A rotation longer than this is hard for anyone to remember.
const max_turns = 3

// `totals` has each colleague's minutes outside their hours, over all meetings, if it's accepted.
pub data Proposal { meeting: Meeting, totals: List<Int> }

// Returns the best free single time, pair and trio, leaving out any that's no fairer than a simpler
// proposal, or than the meeting as it is if that's free.
pub fn for_row(plan: Plan, row: Size, monday: Day) -> List<Proposal> {
  require monday < 1 << 40  // This keeps the claims' arithmetic within an Int.
  claim every proposal in result { keeps_its_promise(plan, row, monday, proposal) }
  claim grows_fairer(plan, row, monday, result)

  // Accepting one leaves the meeting with no conflict, and gives no other meeting a new one.
  claim every proposal in result {
    if plan.with_meeting(row, proposal.meeting) returns changed
        and Outlook.of(changed, monday) returns after {
      only_ends_conflicts(Outlook.of(plan, monday), after, row)
    }
  } by {
    prove keeps_its_promise(plan, row, monday, proposal)
    free_times_only_end_conflicts(plan, row, monday, proposal.meeting)
  }

  // Nobody ends up above the heaviest total if the present times are free.
  claim if has_free_times(plan, row, monday) {
    result.all(
      proposal => keeps_limit(plan, row, proposal.totals, present_limit(plan, row, monday))
    )
  }

  // Nor do they if any other choice keeps that limit, and then none of those is missed. If there's
  // a conflict and no proposal keeps the limit, no choice at all is missed.
  claim every turns: Turns {
    if with_turns(plan.meetings[row], turns) returns moved
        and Outlook.of(plan.with_meeting(row, moved), monday) returns rival
        and is_choice(plan, row, monday, moved, rival) {
      limit = present_limit(plan, row, monday)
      score = search.squares(attended(plan, row, rival.totals))
      if keeps_limit(plan, row, rival.totals, limit) {
        result.all(proposal => keeps_limit(plan, row, proposal.totals, limit))
          and is_matched(plan, row, monday, result, turns.size, score)
      } else {
        has_free_times(plan, row, monday)
          or result.any(proposal => keeps_limit(plan, row, proposal.totals, limit))
          or is_matched(plan, row, monday, result, turns.size, score)
      }
    }
  }

  attendees = plan.meetings[row].attendees(plan.people.size)
  found = within_limit(plan, row, monday, heaviest(Outlook.of(plan, monday).totals, attendees))
  if not found.is_empty() or conflicts.is_free(plan, row, monday) { return found }

  // Nothing else would end the conflict.
  within_limit(plan, row, monday, Int.max_value())
}

// The proposals that leave no attendee's total above `limit`.
fn within_limit(plan: Plan, row: Size, monday: Day, limit: Int) -> List<Proposal> {
  claim every proposal in result { keeps_its_promise(plan, row, monday, proposal) }
  claim every proposal in result { keeps_limit(plan, row, proposal.totals, limit) }
  claim grows_fairer(plan, row, monday, result)
  claim every turns: Turns {
    if with_turns(plan.meetings[row], turns) returns moved
        and Outlook.of(plan.with_meeting(row, moved), monday) returns rival
        and is_choice(plan, row, monday, moved, rival)
        and keeps_limit(plan, row, rival.totals, limit) {
      is_matched(
        plan,
        row,
        monday,
        result,
        turns.size,
        search.squares(attended(plan, row, rival.totals)),
      )
    }
  }

  (meeting, before) = (plan.meetings[row], Outlook.of(plan, monday))
  attendees = meeting.attendees(plan.people.size)
  finder = search_for(plan, row, monday, before.years[row], before.totals)
  var found = List<Proposal>()
  var to_beat: Int? = if conflicts.is_free(plan, row, monday) {
    unfairness(before.totals, attendees)
  } else {
    none
  }

  for count in 1..max_turns + 1 {
    invariant (to_beat is none) == (found.is_empty() and not has_free_times(plan, row, monday))
    invariant if to_beat is some(score) {
      score == search.squares(attended(plan, row, found.last()?.totals else before.totals))
    }

    invariant every proposal in found { keeps_its_promise(plan, row, monday, proposal) }
    invariant grows_fairer(plan, row, monday, found)
    invariant found.all(proposal => proposal.meeting.turns.size < count)
    invariant every turns: Turns {
      if turns.size < count and finder.allows(turns, limit) {
        is_matched(plan, row, monday, found, turns.size, finder.score(turns))
      }
    }

    times = finder.best_times(count, limit) else continue
    proposed = with_turns(meeting, times.map(time => meetings.Turn(time)))
    totals = Outlook.of((copy plan).with_meeting(row, proposed), monday).totals

    // The table gives these times the totals that the search did.
    prove proposed.turns == times
    proof the_year_agrees(finder, plan, row, monday, proposed)
    proof freedom_agrees(finder, plan, row, monday, proposed.turns)
    prove attended(plan, row, totals) == finder.totals(times, count)
    is_better = if to_beat is some(score) { unfairness(totals, attendees) < score } else { true }
    if is_better {
      to_beat = unfairness(totals, attendees)
      found.push(Proposal { meeting: proposed, totals })
    }
  }

  // It would for any other times too, so the search's best is the table's best.
  prove every turns: Turns {
    if is_simple(turns)
        and with_turns(meeting, turns) returns moved
        and Outlook.of(plan.with_meeting(row, moved), monday) returns rival {
      agrees(finder, turns, plan, row, rival)
        and finder.is_free(turns, turns.size) == conflicts.are_free(plan, row, moved, monday)
    }
  } by {
    the_year_agrees(finder, plan, row, monday, with_turns(meeting, turns))
    freedom_agrees(finder, plan, row, monday, turns)
  }

  found
}

// `year` and `totals` are as the table has them now.
fn search_for(plan: Plan, row: Size, monday: Day, year: MeetingYear, totals: [Int]) -> Search {
  proved require year.strips.size == plan.people.size
    and totals.size == plan.people.size
    and every column, strip in year.strips { strip.minutes.sum() <= totals[column] }
  claim is_search_for(result, plan, plan.meetings[row], year, totals)
  claim knows_conflicts(result, plan, row, monday)

  meeting = plan.meetings[row]
  attendees = meeting.attendees(plan.people.size)
  Search.new(
    meeting,
    year.occurrences.map(occurrence => occurrence?.number),
    plan.people[meeting.home].zone,
    attendees.map(column => plan.people[column]),
    attendees.map(column => totals[column] - year.strips[column].minutes.sum()),
    List.filled_by(search.slot_count, slot => {
      conflicts.unfree_numbers(plan, row, with_turns(meeting, [slot * search.step]), monday)
    }),
  )
}

fn with_turns(meeting: Meeting, take turns: Turns) -> Meeting {
  Meeting { ..meeting, turns }.with_answers_of(meeting)
}

// Only the times change, along with any answers about them, and they're a choice that's allowed.
// The totals are the ones that the table will then show, and those who don't attend aren't
// affected.
spec fn keeps_its_promise(plan: Plan, row: Size, monday: Day, proposal: Proposal) -> Bool {
  meeting = plan.meetings[row]
  retimed = Meeting { ..meeting, turns: proposal.meeting.turns, decisions: [] }
  after = Outlook.of(plan.with_meeting(row, proposal.meeting), monday)
  proposal.meeting == retimed.with_answers_of(meeting)
    and is_choice(plan, row, monday, proposal.meeting, after)
    and proposal.totals == after.totals
    and every column in meeting.absent {
      proposal.totals[column] == Outlook.of(plan, monday).totals[column]
    }
}

// Each is fairer than the one before it, and the first is fairer than the present times if those
// are free.
spec fn grows_fairer(plan: Plan, row: Size, monday: Day, offers: [Proposal]) -> Bool {
  every index, offer in offers {
    if index > 0 {
      is_fairer(plan, row, offer.totals, offers[index - 1].totals)
    } else {
      not has_free_times(plan, row, monday)
        or is_fairer(plan, row, offer.totals, Outlook.of(plan, monday).totals)
    }
  }
}

// Whether this row is left with no conflict, and every other conflict was there before.
spec fn only_ends_conflicts(before: Outlook, after: Outlook, row: Size) -> Bool {
  after.conflicts[row].all(found => found.is_empty()) and every other, weeks in after.conflicts {
    every week, found in weeks {
      found.are_among(before.conflicts[other][week]) and not found.clashes.has(row)
    }
  }
}

spec fn has_free_times(plan: Plan, row: Size, monday: Day) -> Bool {
  conflicts.are_free(plan, row, plan.meetings[row], monday)
}

// Whether `moved` has times that are simple, clear and free. `outlook` is the table with them.
spec fn is_choice(plan: Plan, row: Size, monday: Day, moved: Meeting, outlook: Outlook) -> Bool {
  is_simple(moved.turns) and is_clear(outlook, row) and conflicts.are_free(plan, row, moved, monday)
}

spec fn present_limit(plan: Plan, row: Size, monday: Day) -> Int {
  heaviest(Outlook.of(plan, monday).totals, plan.meetings[row].attendees(plan.people.size))
}

spec fn keeps_limit(plan: Plan, row: Size, totals: [Int], limit: Int) -> Bool {
  attended(plan, row, totals).all(total => total <= limit)
}

// Whether these are at most three half hours on the meeting's own day.
spec fn is_simple(turns: [Int]) -> Bool {
  turns.size <= 3 and turns.all(time => search.is_half_hour(time))
}

// Whether no clock change skips or repeats this row's home time in any week.
spec fn is_clear(outlook: Outlook, row: Size) -> Bool {
  outlook.years[row].occurrences.all(occurrence => occurrence?.doubt() is none)
}

// Whether present times that are free, or a proposal with at most `count` times, are as fair as
// `score`.
spec fn is_matched(
  plan: Plan,
  row: Size,
  monday: Day,
  offers: [Proposal],
  count: Int,
  score: Int,
) -> Bool {
  now = search.squares(attended(plan, row, Outlook.of(plan, monday).totals))
  (has_free_times(plan, row, monday) and now <= score) or offers.any(offer => {
    offer.meeting.turns.size <= count and search.squares(attended(plan, row, offer.totals)) <= score
  })
}

// The totals of those who attend the meeting in this row.
spec fn attended(plan: Plan, row: Size, totals: [Int]) -> [Int] {
  plan.meetings[row].attendees(plan.people.size).map(column => totals.get(column) else 0)
}

spec fn is_fairer(plan: Plan, row: Size, totals: [Int], others: [Int]) -> Bool {
  search.squares(attended(plan, row, totals)) < search.squares(attended(plan, row, others))
}

pub fn heaviest(totals: [Int], attendees: [Size]) -> Int {
  claim every column in attendees { totals[column] <= result }
  claim attendees.is_empty() or attendees.any(column => totals[column] == result)

  attendees.map(column => totals[column]).max() else 0
}

fn unfairness(totals: [Int], attendees: [Size]) -> Int {
  search.unfairness(attendees.map(column => totals[column]))
}
