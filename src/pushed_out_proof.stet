// What it is to be pushed out, for the claims, and the lemmas about that. None of this runs.
part of pushed_out

// Whether a week has this home time, and that's neither skipped nor repeated.
spec fn is_at(time: Int, meeting: Meeting, occurrence: Occurrence?) -> Bool {
  occurrence is some(listed)
    and listed.doubt() is none
    and meeting.turns[listed.number % meeting.turns.size] == time
}

// Whether `minutes` is more than the first of `others`, or more than at least two of them that make
// up at least a quarter.
spec fn is_unusual(minutes: Int, others: [Int]) -> Bool {
  better = others.count(other => other < minutes)
  others.size > 0 and (minutes > others[0] or (better >= 2 and 4 * better >= others.size))
}

// A week is pushed exactly when it's unusual for its home time. So one that's worse than the first
// always is, and a few lucky weeks later on can't put the blame on the ordinary ones.
pub spec fn is_pushed(
  meeting: Meeting,
  occurrences: [Occurrence?],
  minutes: [Int],
  week: Int,
) -> Bool {
  listed = occurrences[week] else return false
  time = meeting.turns[listed.number % meeting.turns.size]
  peers = range_list(0, occurrences.size).filter(peer => is_at(time, meeting, occurrences[peer]))
  is_unusual(minutes[week], peers.map(peer => minutes[peer]))
}

// What `is_pushed` has to mean to someone, whatever figures it goes by. `first` is the year's first
// week at the home time that `week` has.
pub proof fn blame_is_fair(
  meeting: Meeting,
  occurrences: [Occurrence?],
  minutes: [Int],
  time: Int,
  first: Week,
  week: Week,
  lucky: Week,
) {
  require occurrences.size == weeks_shown, minutes.size == weeks_shown
  require occurrences[week] is some(listed)
    and meeting.turns[listed.number % meeting.turns.size] == time
  require is_at(time, meeting, occurrences[first])
  require every earlier in 0..first { not is_at(time, meeting, occurrences[earlier]) }

  // A week that's worse than the first is always pushed out.
  claim if minutes[week] > minutes[first] { is_pushed(meeting, occurrences, minutes, week) }

  // If only one later week is better than it, it isn't, however few weeks there are.
  claim if lucky > first and every other in 0..weeks_shown {
    if other != lucky and is_at(time, meeting, occurrences[other]) {
      minutes[other] >= minutes[week]
    }
  } {
    not is_pushed(meeting, occurrences, minutes, week)
  }

  peers = range_list(0, occurrences.size).filter(peer => is_at(time, meeting, occurrences[peer]))
  prove range_list(0, occurrences.size)
    == range_list(0, first) + [first] + range_list(first + 1, occurrences.size)
  prove peers.size > 0 and peers[0] == first
  prove range_list(0, occurrences.size).count(peer => peer == lucky) <= 1
  prove peers.count(peer => peer == lucky) <= 1
  prove if peers.all(peer => peer == lucky or minutes[peer] >= minutes[week]) {
    peers.map(peer => minutes[peer]).count(other => other < minutes[week]) <= 1
  }
}

// The rule looks at each occurrence's home time, and not at whether it's called off.
pub proof fn only_home_times_matter(
  before: Meeting,
  after: Meeting,
  listed: [Occurrence?],
  relisted: [Occurrence?],
  minutes: [Int],
  week: Week,
) {
  require after.turns == before.turns
  require listed.size == weeks_shown, relisted.size == weeks_shown, minutes.size == weeks_shown
  require every other in 0..weeks_shown {
    relisted[other]?.number == listed[other]?.number
      and relisted[other]?.reading == listed[other]?.reading
  }

  claim is_pushed(after, relisted, minutes, week) == is_pushed(before, listed, minutes, week)

  if listed[week] is some(occurrence) {
    spec time = before.turns[occurrence.number % before.turns.size]
    same_peers(time, before, after, listed, relisted, weeks_shown)
  }
}

// The same ones of the first `count` weeks have this home time.
proof fn same_peers(
  time: Int,
  before: Meeting,
  after: Meeting,
  listed: [Occurrence?],
  relisted: [Occurrence?],
  count: Int,
) {
  require 0 <= count <= listed.size, count <= relisted.size
  require every peer in 0..count {
    is_at(time, after, relisted[peer]) == is_at(time, before, listed[peer])
  }

  claim range_list(0, count).filter(peer => is_at(time, after, relisted[peer]))
    == range_list(0, count).filter(peer => is_at(time, before, listed[peer]))

  if count > 0 { same_peers(time, before, after, listed, relisted, count - 1) }
}

// A number is above the item at `rank`, counting from 1, when it's above that many items.
proof fn count_below(sorted: [Int], rank: Int, minutes: Int) {
  require sorted.is_sorted(), 1 <= rank <= sorted.size
  claim (minutes > sorted[rank - 1]) == (sorted.count(other => other < minutes) >= rank)
  prove if minutes > sorted[rank - 1] { sorted[..rank].count(other => other < minutes) == rank }
  prove if minutes <= sorted[rank - 1] { sorted[rank - 1..].count(other => other < minutes) == 0 }
}
