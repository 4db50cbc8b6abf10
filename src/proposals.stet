// Proposes times for a meeting that share out the minutes outside working hours.
part proposals_proof

import ./calendar { Day, weeks_shown }
import ./conflicts
import ./meetings { Meeting, Turns }
import ./outlook { MeetingYear, Outlook }
import ./plans { Plan }
import ./search { Search }

// A rotation longer than this is hard for anyone to remember.
const max_turns = 3

// `totals` has each colleague's minutes outside their hours, over all meetings, if it's accepted.
pub data Proposal { meeting: Meeting, totals: List<Int> }

// Returns the best free single time, pair and trio, leaving out any that's no fairer than a simpler
// proposal, or than the meeting as it is if that's free.
pub fn for_row(plan: Plan, row: Size, monday: Day) -> List<Proposal> {
  claim every proposal in result { keeps_its_promise(plan, row, monday, proposal) }

  // No clock change skips or repeats a proposed time in the coming year, and those who don't attend
  // aren't affected.
  claim every proposal in result {
    is_simple(proposal.meeting.turns)
      and is_clear(Outlook.of(plan.with_meeting(row, proposal.meeting), monday), row)
      and every column in plan.meetings[row].absent {
        proposal.totals[column] == Outlook.of(plan, monday).totals[column]
      }
  }

  // Each is fairer than the one before it, and the first is fairer than the meeting as it is.
  claim every index, proposal in result {
    rival = if index == 0 { Outlook.of(plan, monday).totals } else { result[index - 1].totals }
    is_fairer(plan, row, proposal.totals, rival)
  }

  // Any other simple times that are clear, and leave nobody above the heaviest total, are no fairer
  // than the meeting as it is, or than a proposal with as few times. So none is missed.
  claim every turns: Turns {
    if Outlook.of(
      plan.with_meeting(row, Meeting { ..plan.meetings[row], turns }),
      monday,
    ) returns rival {
      now = Outlook.of(plan, monday)
      totals = attended(plan, row, rival.totals)
      limit = heaviest(now.totals, plan.meetings[row].attendees(plan.people.size))
      if is_simple(turns) and is_clear(rival, row) and totals.all(total => total <= limit) {
        is_matched(plan, row, now, result, turns.size, search.squares(totals))
      }
    }
  }

  attendees = plan.meetings[row].attendees(plan.people.size)
  found = within_limit(plan, row, monday, heaviest(Outlook.of(plan, monday).totals, attendees))
  if not found.is_empty() or conflicts.is_free(plan, row, monday) { return found }

  // Nothing else would end the conflict.
  within_limit(plan, row, monday, Int.max_value())
}

// The proposals that leave no attendee's total above `limit`.
fn within_limit(plan: Plan, row: Size, monday: Day, limit: Int) -> List<Proposal> {
  (meeting, before) = (plan.meetings[row], Outlook.of(plan, monday))
  attendees = meeting.attendees(plan.people.size)
  finder = search_for(plan, row, monday, before.years[row], before.totals)
  var found = List<Proposal>()
  var to_beat: Int? = if conflicts.is_free(plan, row, monday) {
    unfairness(before.totals, attendees)
  } else {
    none
  }

  for count in 1..max_turns + 1 {
    invariant found.all(proposal => proposal.meeting.turns.size < count)
    invariant every turns: Turns {
      if turns.size < count and finder.allows(turns, limit) {
        is_matched(plan, row, before, found, turns.size, finder.score(turns))
      }
    }

    times = finder.best_times(count, limit) else continue
    proposed = with_turns(meeting, times.map(time => meetings.Turn(time)))
    totals = Outlook.of((copy plan).with_meeting(row, proposed), monday).totals

    // The table gives these times the totals that the search did.
    prove proposed.turns == times
    proof the_year_agrees(finder, plan, row, monday, proposed)
    prove attended(plan, row, totals) == finder.totals(times, count)
    prove heaviest(totals, attendees) <= limit
    is_better = if to_beat is some(score) { unfairness(totals, attendees) < score } else { true }
    if heaviest(totals, attendees) <= limit and is_better {
      to_beat = unfairness(totals, attendees)
      found.push(Proposal { meeting: proposed, totals })
    }
  }

  // It would for any other times too, so the search's best is the table's best.
  prove every turns: Turns {
    if is_simple(turns)
        and Outlook.of(plan.with_meeting(row, Meeting { ..meeting, turns }), monday) returns rival {
      agrees(finder, turns, plan, row, rival)
    }
  } by {
    the_year_agrees(finder, plan, row, monday, Meeting { ..meeting, turns })
  }

  found
}

// `year` and `totals` are as the table has them now.
fn search_for(plan: Plan, row: Size, monday: Day, year: MeetingYear, totals: [Int]) -> Search {
  proved require year.strips.size == plan.people.size
    and totals.size == plan.people.size
    and every column, strip in year.strips { strip.minutes.sum() <= totals[column] }
  claim is_search_for(result, plan, plan.meetings[row], year, totals)

  meeting = plan.meetings[row]
  attendees = meeting.attendees(plan.people.size)
  Search.new(
    meeting,
    year.occurrences.map(occurrence => occurrence?.number),
    plan.people[meeting.home].zone,
    attendees.map(column => plan.people[column]),
    attendees.map(column => totals[column] - year.strips[column].minutes.sum()),
    List.filled_by(search.slot_count, slot => {
      conflicts.unfree_numbers(plan, row, with_turns(meeting, [slot * search.step]), monday)
    }),
  )
}

fn with_turns(meeting: Meeting, take turns: Turns) -> Meeting {
  Meeting { ..meeting, turns }.with_answers_of(meeting)
}

// Only the times change, along with any answers about them. The totals are the ones that the table
// will then show, and no attendee ends up with more than the heaviest attendee has now.
spec fn keeps_its_promise(plan: Plan, row: Size, monday: Day, proposal: Proposal) -> Bool {
  meeting = plan.meetings[row]
  attendees = meeting.attendees(plan.people.size)
  retimed = Meeting { ..meeting, turns: proposal.meeting.turns, decisions: [] }
  proposal.meeting == retimed.with_answers_of(meeting)
    and proposal.totals == Outlook.of(plan.with_meeting(row, proposal.meeting), monday).totals
    and heaviest(proposal.totals, attendees) <= heaviest(Outlook.of(plan, monday).totals, attendees)
}

// Whether these are at most three half hours on the meeting's own day.
spec fn is_simple(turns: [Int]) -> Bool {
  turns.size <= 3 and turns.all(time => search.is_half_hour(time))
}

// Whether no clock change skips or repeats this row's home time in any week.
spec fn is_clear(outlook: Outlook, row: Size) -> Bool {
  outlook.years[row].occurrences.all(occurrence => occurrence?.doubt is none)
}

// Whether the meeting as it is, or a proposal with at most `count` times, is as fair as `score`.
spec fn is_matched(
  plan: Plan,
  row: Size,
  now: Outlook,
  offers: [Proposal],
  count: Int,
  score: Int,
) -> Bool {
  search.squares(attended(plan, row, now.totals)) <= score or offers.any(offer => {
    offer.meeting.turns.size <= count and search.squares(attended(plan, row, offer.totals)) <= score
  })
}

// The totals of those who attend the meeting in this row.
spec fn attended(plan: Plan, row: Size, totals: [Int]) -> [Int] {
  plan.meetings[row].attendees(plan.people.size).map(column => totals.get(column) else 0)
}

spec fn is_fairer(plan: Plan, row: Size, totals: [Int], others: [Int]) -> Bool {
  search.squares(attended(plan, row, totals)) < search.squares(attended(plan, row, others))
}

pub fn heaviest(totals: [Int], attendees: [Size]) -> Int {
  claim every column in attendees { totals[column] <= result }
  claim attendees.is_empty() or attendees.any(column => totals[column] == result)

  attendees.map(column => totals[column]).max() else 0
}

fn unfairness(totals: [Int], attendees: [Size]) -> Int {
  search.unfairness(attendees.map(column => totals[column]))
}
