// The terms in which the search's claims are made, and the lemmas behind them. None of this runs.
// A `person` is a position among the attendees. Where there's a `count` of turns, `times` may be
// for only the first few of them.
part of search

// Each attendee's minutes outside hours, if the meeting is at this half hour in this week.
pub spec fn Search.minutes_at(self, time: Int, week: Int) -> List<Int>? {
  cost = try (try @costs.get(time / step)).get(week)
  cost?.minutes
}

// Whether the table has the right cost for every half hour in every week.
pub spec fn Search.has_costs_of(
  self,
  meeting: Meeting,
  home_zone: Zone,
  attendees: [Person],
) -> Bool {
  every time: ClockTime {
    every week, listed in @numbers {
      if is_half_hour(time) and listed is some(number) {
        local = (meeting.first_day + number * 7 * meeting.every_weeks) * minutes_per_day + time
        local <= Int.max_value() and match home_zone.read(local) {
          :doubtful(_) => @minutes_at(time, week) is none
          :clear(start) => @minutes_at(time, week) is some(minutes)
            and minutes.size == attendees.size
            and every person, outside in minutes {
              outside
                == if meeting.called_off.has(number) {
                  0
                } else {
                  attendees[person].minutes_outside(start, meeting.length)
                }
            }
        }
      }
    }
  }
}

pub spec fn is_half_hour(time: Int) -> Bool { 0 <= time < minutes_per_day and time % 30 == 0 }

// The meeting's time in this week, if one is listed then and its turn has been given one.
pub spec fn Search.time_in(self, times: [Int], count: Int, week: Int) -> Int? {
  number = try (try @numbers.get(week))
  if count > 0 { times.get(number % count) } else { none }
}

// Whether these are half hours that no clock change skips or repeats in the weeks that take them.
pub spec fn Search.is_clear(self, times: [Int], count: Int) -> Bool {
  times.all(time => is_half_hour(time)) and every week in 0..@numbers.size {
    if @time_in(times, count, week) is some(time) { @minutes_at(time, week) is not none }
  }
}

// Whether none of this turn's occurrences would have or cause a conflict at this half hour.
spec fn Search.can_take(self, slot: Int, turn: Int, count: Int) -> Bool {
  @unfree.get(slot) is some(numbers) and count > 0 and numbers.all(number => number % count != turn)
}

pub spec fn Search.is_free(self, times: [Int], count: Int) -> Bool {
  every turn, time in times { @can_take(time / step, turn, count) }
}

pub spec fn Search.weekly(self, times: [Int], count: Int, person: Int, week: Int) -> Int {
  time = @time_in(times, count, week) else return 0
  minutes = @minutes_at(time, week) else return 0
  minutes.get(person) else 0
}

pub spec fn Search.total(self, times: [Int], count: Int, person: Int) -> Int {
  (@other_minutes.get(person) else 0)
    + range_list(0, @numbers.size).sum(week => @weekly(times, count, person, week))
}

pub spec fn Search.totals(self, times: [Int], count: Int) -> [Int] {
  range_list(0, @other_minutes.size).map(person => @total(times, count, person))
}

pub spec fn Search.allows(self, times: [Int], limit: Int) -> Bool {
  @is_clear(times, times.size)
    and @is_free(times, times.size)
    and @totals(times, times.size).all(total => total <= limit)
}

pub spec fn Search.score(self, times: [Int]) -> Int { squares(@totals(times, times.size)) }

spec fn Search.takes(self, turn: Int, count: Int, week: Int) -> Bool {
  @numbers.get(week) is some(some(number)) and count > 0 and number % count == turn
}

// What one week adds to the cost of giving a turn to a half hour.
spec fn Search.share(self, slot: Int, turn: Int, count: Int, person: Int, week: Int) -> Int {
  if @takes(turn, count, week) and @minutes_at(slot * step, week) is some(minutes) {
    minutes.get(person) else 0
  } else {
    0
  }
}

spec fn Search.is_turn_cost(self, cost: Cost?, slot: Int, turn: Int, count: Int) -> Bool {
  (cost is not none)
      == (@can_take(slot, turn, count) and every week in 0..@numbers.size {
        if @takes(turn, count, week) { @minutes_at(slot * step, week) is not none }
      })
    and if cost is some(known) {
      known.minutes.size == @other_minutes.size and every person, minutes in known.minutes {
        minutes == range_list(0, @numbers.size).sum(week => @share(slot, turn, count, person, week))
      }
    }
}

// Whether the best choice so far is allowed, and has its true score.
spec fn Search.is_sound(self, best: Choice?, count: Int, limit: Int) -> Bool {
  choice = best else return true
  choice.times.size == count
    and @allows(choice.times, limit)
    and choice.score.0 == @score(choice.times)
}

spec fn extends(times: [Int], chosen: [Int]) -> Bool { chosen.is_prefix_of(times) }

spec fn beats(best: Choice?, score: Int) -> Bool {
  best is some(choice) and choice.score.0 <= score
}

// This is why the search may give up on `chosen` without trying the turns that are left.
proof fn more_turns_only_add(search: Search, chosen: [Int], rival: [Int], limit: Int) {
  require chosen.is_prefix_of(rival), search.allows(rival, limit)
  claim search.totals(chosen, rival.size).all(total => total <= limit)
  claim squares(search.totals(chosen, rival.size)) <= search.score(rival)

  prove every person in 0..search.other_minutes.size {
    0 <= search.total(chosen, rival.size, person) <= search.total(rival, rival.size, person)
  }

  squares_grow(search.totals(chosen, rival.size), search.totals(rival, rival.size))
}

proof fn squares_grow(low: [Int], high: [Int]) {
  require low.size == high.size, every index in 0..low.size { 0 <= low[index] <= high[index] }
  claim squares(low) <= squares(high)

  if low.size > 0 { squares_grow(low[..low.size - 1], high[..low.size - 1]) }
}

// Giving the next turn a half hour adds just that turn's cost, and one without a cost isn't both
// clear and free.
proof fn one_more_turn(search: Search, chosen: [Int], count: Int, slot: Int, cost: Cost?) {
  require chosen.size < count, 0 <= slot < slot_count, search.is_clear(chosen, count)
  require search.is_free(chosen, count), search.is_turn_cost(cost, slot, chosen.size, count)
  claim if cost is some(known) {
    search.is_clear(chosen + [slot * step], count)
      and search.is_free(chosen + [slot * step], count)
      and every person in 0..search.other_minutes.size {
        search.total(chosen + [slot * step], count, person)
          == search.total(chosen, count, person) + known.minutes[person]
      }
  }

  claim every rival: List<Int> {
    if rival.size == count
        and rival[chosen.size] == slot * step
        and search.is_clear(rival, count)
        and search.is_free(rival, count) {
      cost is not none
    }
  }

  prove every person in 0..search.other_minutes.size {
    every week in 0..search.numbers.size {
      search.weekly(chosen + [slot * step], count, person, week)
        == search.weekly(chosen, count, person, week)
          + search.share(slot, chosen.size, count, person, week)
    }
  }
}

// Times are free exactly when no occurrence is listed against the time that it takes.
pub proof fn free_by_number(search: Search, times: Turns) {
  require times.all(time => is_half_hour(time))
  claim search.is_free(times, times.size) == every number: Size {
    not search.unfree[times[number % times.size] / step].has(number)
  }
}
