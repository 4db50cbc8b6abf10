// Finds the fairest times for a meeting to rotate among, by trying every choice of half hours.
part search_proof

import ./calendar { ClockTime, Instant, minutes_per_day }
import ./meetings { Meeting, Turns }
import ./people { Person }
import ./zones { Zone }

pub const step = 30
pub const slot_count = minutes_per_day / step

// Adding up squares rewards both fewer minutes and a more even spread. Going by the heaviest total
// alone would put three people outside their hours to spare a fourth a few minutes.
pub fn unfairness(totals: [Int]) -> Int {
  claim result == squares(totals)

  totals.sum(total => total * total)
}

pub spec fn squares(totals: [Int]) -> Int { totals.sum(total => total * total) }

// What a time costs each attendee in minutes outside their hours, and how unsociable those are.
data Cost { minutes: List<Int>, strain: Int = 0 }

// The unfairness, and then the strain to break a tie. Lower is better.
type Score = (Int, Int)

data Choice { times: List<ClockTime>, score: Score }

// `costs[slot][week]` is for that half hour, at occurrence `numbers[week]`. It's none if there's no
// occurrence, or if a clock change skips or repeats that time. `unfree[slot]` has the occurrences
// that would have or cause a conflict at that half hour.
pub type Search {
  pub readonly numbers: List<Size?>,
  costs: List<List<Cost?>>,
  pub readonly other_minutes: List<Int>,
  pub readonly unfree: List<List<Size>>,
}
  claim @unfree.size == slot_count
  claim @other_minutes.all(minutes => minutes >= 0)
  claim @costs.size == slot_count and every weeks in @costs {
    weeks.size == @numbers.size and every cost in weeks {
      if cost is some(known) {
        known.minutes.size == @other_minutes.size and known.minutes.all(minutes => minutes >= 0)
      }
    }
  }

// `numbers` has the meeting's occurrence in each week of the coming year, and `other_minutes` are
// each attendee's total from their other meetings.
pub fn Search.new(
  meeting: Meeting,
  take numbers: List<Size?>,
  home_zone: Zone,
  attendees: [Person],
  take other_minutes: List<Int>,
  take unfree: List<List<Size>>,
) -> Search {
  proved require unfree.size == slot_count
  proved require other_minutes.size == attendees.size and other_minutes.all(minutes => minutes >= 0)
  claim result.numbers == old numbers and result.other_minutes == old other_minutes
  claim result.unfree == old unfree
  claim result.has_costs_of(meeting, home_zone, attendees)

  costs = List.filled_by(slot_count, slot => numbers.map(listed => {
    number = try listed
    local = calendar.midnight_of(meeting.listed_day(number)) + slot * step
    match home_zone.read(local) {
      :doubtful(_) => none
      :clear(_) if meeting.is_called_off(number) => Cost { minutes: List.filled(attendees.size, 0) }
      :clear(start) => cost_at(start, meeting.length, attendees)
    }
  }))

  Search { numbers, costs, other_minutes, unfree }
}

fn cost_at(start: Instant, length: people.Length, attendees: [Person]) -> Cost? {
  claim result is some(cost)
    and cost.minutes.size == attendees.size
    and every index, minutes in cost.minutes {
      minutes == attendees[index].minutes_outside(start, length) and minutes >= 0
    }

  var cost = Cost { minutes: [] }
  for person in attendees {
    minutes = person.minutes_outside(start, length)
    distance = distance_from_midshift(person, start + length / 2)
    cost.minutes.push(minutes)
    cost.strain += minutes * distance * distance
  }

  cost
}

// How many minutes `instant` is from the middle of the person's working day, either way round.
fn distance_from_midshift(person: Person, instant: Instant) -> Int {
  shift = person.hours.shift
  since = calendar.clock_time_of(person.zone.local_at(instant) - shift.start - shift.length() / 2)
  min(since, minutes_per_day - since)
}

fn Cost.add(edit self, other: Cost) {
  proved require other.minutes.size == @minutes.size
  claim @minutes.size == other.minutes.size
    and every index, minutes in @minutes { minutes == (old @minutes)[index] + other.minutes[index] }

  for index, minutes in other.minutes { @minutes[index] += minutes }
  @strain += other.strain
}

// The best `count` times to take in rotation, of the free ones that leave nobody's total above
// `limit` and that no clock change skips or repeats. Returns none if there are no such times.
pub fn Search.best_times(self, count: Size, limit: Int) -> List<ClockTime>? {
  require count > 0
  claim if result is some(times) { times.size == count and @allows(times, limit) }
  claim every rival: Turns {
    if rival.size == count and @allows(rival, limit) {
      result is some(times) and @score(times) <= @score(rival)
    }
  }

  turns =
    List.filled_by(count, turn => List.filled_by(slot_count, slot => @turn_cost(slot, turn, count)))
  var best: Choice? = none
  @try_turns(turns, limit, [], Cost { minutes: @other_minutes }, edit best)
  best?.times
}

// The year's cost of giving one of `count` turns to this half hour, if it can be given.
fn Search.turn_cost(self, slot: Size, turn: Size, count: Size) -> Cost? {
  require slot < slot_count, count > 0
  claim @is_turn_cost(result, slot, turn, count)

  if @unfree[slot].any(number => number % count == turn) { return none }
  var total = Cost { minutes: List.filled(@other_minutes.size, 0) }
  for week, listed in @numbers {
    invariant total.minutes.size == @other_minutes.size and every person, minutes in total.minutes {
      minutes == range_list(0, week).sum(done => @share(slot, turn, count, person, done))
    }

    if listed is some(number) and number % count == turn { total.add(try @costs[slot][week]) }
  }

  total
}

// Tries every way to give times to the turns that come after those `chosen`.
fn Search.try_turns(
  self,
  turns: [List<Cost?>],
  limit: Int,
  chosen: [ClockTime],
  so_far: Cost,
  edit best: Choice?,
) {
  proved require every turn, slots in turns {
    slots.size == slot_count
      and every slot, cost in slots { @is_turn_cost(cost, slot, turn, turns.size) }
  }

  proved require 0 < turns.size and chosen.size <= turns.size and @is_clear(chosen, turns.size)
  proved require @is_free(chosen, turns.size)
  proved require so_far.minutes == @totals(chosen, turns.size)
  proved require @is_sound(best, turns.size, limit)
  claim @is_sound(best, turns.size, limit)
  claim if old best is some(leader) { beats(best, leader.score.0) }
  claim every rival: Turns {
    if rival.size == turns.size and extends(rival, chosen) and @allows(rival, limit) {
      beats(best, @score(rival))
    }
  }

  // More turns can only add to the totals and the score.
  prove every rival: Turns {
    if rival.size == turns.size and extends(rival, chosen) and @allows(rival, limit) {
      so_far.minutes.all(total => total <= limit) and squares(so_far.minutes) <= @score(rival)
    }
  } by {
    more_turns_only_add(self, chosen, rival, limit)
  }

  if so_far.minutes.any(total => total > limit) { return }
  score = (unfairness(so_far.minutes), so_far.strain)
  if best is some(leader) and score >= leader.score { return }
  if chosen.size == turns.size {
    best = Choice { times: chosen, score }
    return
  }

  for slot, cost in turns[chosen.size] {
    invariant every rival: Turns {
      if rival.size == turns.size
          and extends(rival, chosen)
          and @allows(rival, limit)
          and rival[chosen.size] < slot * step {
        beats(best, @score(rival))
      }
    }

    proof one_more_turn(self, chosen, turns.size, slot, cost)
    var total = copy so_far
    total.add(cost else continue)
    @try_turns(turns, limit, chosen + [slot * step], total, edit best)
  }
}
