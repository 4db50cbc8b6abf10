// Finds the fairest times for a meeting to rotate among, by trying every choice of half hours.
import ./calendar { ClockTime, Instant, minutes_per_day }
import ./meetings { Meeting }
import ./people { Person }
import ./zones { Zone }

const step = 30
const slot_count = minutes_per_day / step

// Adding up squares rewards both fewer minutes and a more even spread. Going by the heaviest total
// alone would put three people outside their hours to spare a fourth a few minutes.
pub fn unfairness(totals: [Int]) -> Int {
  claim result == squares(totals)

  totals.sum(total => total * total)
}

pub spec fn squares(totals: [Int]) -> Int { totals.sum(total => total * total) }

// What a time costs each attendee in minutes outside their hours, and how unsociable those are.
data Cost { minutes: List<Int>, strain: Int = 0 }

// The unfairness, and then the strain to break a tie. Lower is better.
type Score = (Int, Int)

data Choice { times: List<ClockTime>, score: Score }

// `costs[slot][index]` is for that half hour, at occurrence `numbers[index]`. It's none if a clock
// change skips or repeats that time.
pub type Search { numbers: List<Size>, costs: List<List<Cost?>>, other_minutes: List<Int> }

// `numbers` are the meeting's occurrences in the coming year, and `other_minutes` are each
// attendee's total from their other meetings.
pub fn Search.new(
  meeting: Meeting,
  take numbers: List<Size>,
  home_zone: Zone,
  attendees: [Person],
  take other_minutes: List<Int>,
) -> Search {
  costs = List.filled_by(slot_count, slot => numbers.map(number => {
    local = calendar.midnight_of(meeting.scheduled_day(number)) + slot * step
    if home_zone.read(local) is :clear(start) {
      cost_at(start, meeting.length, attendees)
    } else {
      none
    }
  }))

  Search { numbers, costs, other_minutes }
}

fn cost_at(start: Instant, length: people.Length, attendees: [Person]) -> Cost? {
  var cost = Cost { minutes: [] }
  for person in attendees {
    minutes = person.minutes_outside(start, length)
    distance = distance_from_midshift(person, start + length / 2)
    cost.minutes.push(minutes)
    cost.strain += minutes * distance * distance
  }

  cost
}

// How many minutes `instant` is from the middle of the person's working day, either way round.
fn distance_from_midshift(person: Person, instant: Instant) -> Int {
  shift_length = (person.hours.end - person.hours.start - 1).floor_mod(minutes_per_day) + 1
  since =
    calendar.clock_time_of(person.zone.local_at(instant) - person.hours.start - shift_length / 2)
  min(since, minutes_per_day - since)
}

fn Cost.add(edit self, other: Cost) {
  for index, minutes in other.minutes { @minutes[index] += minutes }
  @strain += other.strain
}

// The best `count` times to take in rotation, of those that leave nobody's total above `limit` and
// that no clock change skips or repeats. Returns none if there are no such times.
pub fn Search.best_times(self, count: Size, limit: Int) -> List<ClockTime>? {
  require count > 0

  turns =
    List.filled_by(count, turn => List.filled_by(slot_count, slot => @turn_cost(slot, turn, count)))
  var best: Choice? = none
  try_turns(turns, limit, [], Cost { minutes: @other_minutes }, edit best)
  best?.times
}

// The year's cost of giving one of `count` turns to this half hour.
fn Search.turn_cost(self, slot: Size, turn: Size, count: Size) -> Cost? {
  var total = Cost { minutes: List.filled(@other_minutes.size, 0) }
  for index, number in @numbers {
    if number % count == turn { total.add(try @costs[slot][index]) }
  }

  total
}

// Tries every way to give times to the turns that come after those `chosen`.
fn try_turns(
  turns: [List<Cost?>],
  limit: Int,
  chosen: [ClockTime],
  so_far: Cost,
  edit best: Choice?,
) {
  // More turns can only add to the totals and the score.
  if so_far.minutes.any(total => total > limit) { return }
  score = (unfairness(so_far.minutes), so_far.strain)
  if best is some(leader) and score >= leader.score { return }
  if chosen.size == turns.size {
    best = Choice { times: chosen, score }
    return
  }

  for slot, cost in turns[chosen.size] {
    var total = copy so_far
    total.add(cost else continue)
    try_turns(turns, limit, chosen + [slot * step], total, edit best)
  }
}
