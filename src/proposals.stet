// Proposes times for a meeting that share out the minutes outside working hours.
import ./calendar { Day }
import ./meetings { Meeting }
import ./outlook { Outlook }
import ./plans { Plan }
import ./search { Search }

// A rotation longer than this is hard for anyone to remember.
const max_turns = 3

// `totals` has each colleague's minutes outside their hours, over all meetings, if it's accepted.
pub data Proposal { meeting: Meeting, totals: List<Int> }

// Returns the best single time, pair and trio, leaving out any that's no fairer than the meeting as
// it is, or than a simpler proposal.
pub fn for_row(plan: Plan, row: Size, monday: Day) -> List<Proposal> {
  claim every proposal in result { keeps_its_promise(plan, row, monday, proposal) }

  // Each is fairer than the one before it, and the first is fairer than the meeting as it is.
  claim every index, proposal in result {
    rival = if index == 0 { Outlook.of(plan, monday).totals } else { result[index - 1].totals }
    is_fairer(plan, row, proposal.totals, rival)
  }

  (meeting, before) = (plan.meetings[row], Outlook.of(plan, monday))
  (year, attendees) = (before.years[row], meeting.attendees(plan.people.size))
  finder = Search.new(
    meeting,
    year.occurrences.map(occurrence => occurrence?.number),
    plan.people[meeting.home].zone,
    attendees.map(column => plan.people[column]),
    attendees.map(column => before.totals[column] - year.strips[column].minutes.sum()),
  )

  limit = heaviest(before.totals, attendees)
  var found = List<Proposal>(), to_beat = unfairness(before.totals, attendees)
  for count in 1..max_turns + 1 {
    invariant to_beat
      == search.squares(attended(plan, row, found.last()?.totals else before.totals))

    times = finder.best_times(count, limit) else continue
    proposed = with_turns(meeting, times.map(time => meetings.Turn(time)))
    totals = Outlook.of((copy plan).with_meeting(row, proposed), monday).totals
    if heaviest(totals, attendees) <= limit and unfairness(totals, attendees) < to_beat {
      to_beat = unfairness(totals, attendees)
      found.push(Proposal { meeting: proposed, totals })
    }
  }

  found
}

fn with_turns(meeting: Meeting, take turns: meetings.Turns) -> Meeting {
  Meeting { ..meeting, turns }.with_answers_of(meeting)
}

// Only the times change, along with any answers about them. The totals are the ones that the table
// will then show, and no attendee ends up with more than the heaviest attendee has now.
spec fn keeps_its_promise(plan: Plan, row: Size, monday: Day, proposal: Proposal) -> Bool {
  meeting = plan.meetings[row]
  attendees = meeting.attendees(plan.people.size)
  proposal.meeting
      == Meeting { ..meeting, turns: proposal.meeting.turns, decisions: [] }.with_answers_of(
        meeting
      )
    and proposal.totals == Outlook.of(plan.with_meeting(row, proposal.meeting), monday).totals
    and heaviest(proposal.totals, attendees) <= heaviest(Outlook.of(plan, monday).totals, attendees)
}

// The totals of those who attend the meeting in this row.
spec fn attended(plan: Plan, row: Size, totals: [Int]) -> [Int] {
  plan.meetings[row].attendees(plan.people.size).map(column => totals.get(column) else 0)
}

spec fn is_fairer(plan: Plan, row: Size, totals: [Int], others: [Int]) -> Bool {
  search.squares(attended(plan, row, totals)) < search.squares(attended(plan, row, others))
}

pub fn heaviest(totals: [Int], attendees: [Size]) -> Int {
  claim every column in attendees { totals[column] <= result }
  claim attendees.is_empty() or attendees.any(column => totals[column] == result)

  attendees.map(column => totals[column]).max() else 0
}

fn unfairness(totals: [Int], attendees: [Size]) -> Int {
  search.unfairness(attendees.map(column => totals[column]))
}
