// The rule for who's pushed out, which compares one person's weeks at the same home time.
part pushed_out_proof

import ./calendar { Week, weeks_shown }
import ./meetings { Meeting, Occurrence, Turn }

// Whether each week has more minutes outside hours than is ordinary at its home time.
pub fn find(meeting: Meeting, occurrences: [Occurrence?], minutes: [Int]) -> List<Bool> {
  require minutes.size == occurrences.size
  claim result.size == occurrences.size
    and every week, found in result { found == is_pushed(meeting, occurrences, minutes, week) }

  ordinary_by_turn =
    meeting.turns.map(time => ordinary_minutes(minutes_at(time, meeting, occurrences, minutes)))
  List.filled_by(occurrences.size, week => {
    occurrences[week] is some(listed)
      and ordinary_by_turn[meeting.turn_of(listed.number)] is some(ordinary)
      and minutes[week] > ordinary
  })
}

// The minutes outside hours in each week that has this home time, in whichever turn. A week whose
// time had to be decided is left out, or one lucky answer could make all the others look pushed.
fn minutes_at(
  time: Turn,
  meeting: Meeting,
  occurrences: [Occurrence?],
  minutes: [Int],
) -> List<Int> {
  require minutes.size == occurrences.size
  claim result
    == range_list(0, occurrences.size)
      .filter(week => is_at(time, meeting, occurrences[week]))
      .map(week => minutes[week])

  var found = List<Int>()
  for week, occurrence in occurrences {
    invariant found
      == range_list(0, week)
        .filter(done => is_at(time, meeting, occurrences[done]))
        .map(done => minutes[done])

    if occurrence is some(listed)
        and listed.doubt() is none
        and meeting.turns[meeting.turn_of(listed.number)] == time {
      found.push(minutes[week])
    }
  }

  found
}

// The lesser of the first week's minutes and the usual ones. Those are a quarter of the way up, but
// at least the second smallest if there is one, since the smallest may be a lucky week's.
fn ordinary_minutes(weeks: [Int]) -> Int? {
  claim every minutes: Int {
    (result is some(limit) and minutes > limit) == is_unusual(minutes, weeks)
  }

  first = try weeks.first()
  sorted = weeks.sorted()
  rank = max(weeks.size.ceil_div(4), min(weeks.size, 2))
  usual = sorted[rank - 1]
  prove every minutes: Int {
    (minutes > usual) == (sorted.count(other => other < minutes) >= rank)
  } by {
    count_below(sorted, rank, minutes)
  }

  min(first, usual)
}
