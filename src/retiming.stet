// Changes a meeting's time or its home zone, from one of its occurrences.
import ./calendar { Instant, LocalTime }
import ./meetings { Meeting }
import ./zones { Zone }

// Whether there's no answer about this occurrence's home time, in any week that has that time.
pub spec fn has_no_answers(meeting: Meeting, number: Size) -> Bool {
  every other: Size {
    if meeting.turns[other % meeting.turns.size] == meeting.turns[number % meeting.turns.size] {
      meeting.decisions.all(decision => decision.doubt.local != meeting.due_time(other))
    }
  }
}

// Whether `moved` differs only in the time of this occurrence's turn. The answers about its other
// times are kept, and none is made up.
pub spec fn moves_only(meeting: Meeting, moved: Meeting, number: Size) -> Bool {
  rest = Meeting {
    ..meeting,
    first_day: moved.first_day,
    turns: moved.turns,
    decisions: moved.decisions,
  }

  keeps_times = every other: Size {
    if other % meeting.turns.size != number % meeting.turns.size {
      moved.due_time(other) == meeting.due_time(other)
    }
  }

  keeps_answers = every other: Size {
    if moved.turns[other % moved.turns.size] != moved.turns[number % moved.turns.size] {
      every decision in meeting.decisions {
        if decision.doubt.local == meeting.due_time(other) { moved.decisions.has(decision) }
      }
    }
  }

  moved == rest
    and keeps_times
    and keeps_answers
    and moved.decisions.all(decision => meeting.decisions.has(decision))
}

// Sets the home time of this occurrence, and so of the others that take the same turn. Their
// answers are forgotten, as are any others about the same time, so that each is asked again.
// Returns none when `Meeting.with_times` does.
pub fn with_home_time(meeting: Meeting, number: Size, local: LocalTime) -> Meeting? {
  claim if result is some(moved) {
    moved.due_time(number) == local
      and moved.decisions.all(decision => decision.doubt.local != local)
  }

  claim if result is some(moved) { has_no_answers(moved, number) }
  claim if result is some(moved) { moves_only(meeting, moved, number) }

  var times = meeting.turns.map(turn => Int(turn))
  times[meeting.turn_of(number)] = local - calendar.midnight_of(meeting.listed_day(number))
  var moved = try meeting.with_times(times)
  typed = moved.turns[moved.turn_of(number)]
  moved.decisions = meeting.decisions.filter(decision => {
    moved.number_at(decision.doubt.local) is some(other)
      and moved.turns[moved.turn_of(other)] != typed
  })

  moved
}

// Moves this occurrence to `instant`.
pub fn with_start(meeting: Meeting, number: Size, home_zone: Zone, instant: Instant) -> Meeting? {
  claim if result is some(moved) { has_no_answers(moved, number) }
  claim if result is some(moved) { moves_only(meeting, moved, number) }

  // It starts exactly then, unless the home clock shows that time twice. Then the user is asked.
  claim if result is some(moved) and not meeting.called_off.has(number) {
    moved.occurrence(number, home_zone).start() == :at(instant)
      or (moved.occurrence(number, home_zone).start() is :undecided(doubt)
        and (doubt.earlier == instant or doubt.later == instant))
  }

  with_home_time(meeting, number, home_zone.local_at(instant))
}

// Fixes the meeting to another clock, which shows `local` at the start of this occurrence. Any
// alternating times keep their distance from it.
pub fn with_home(meeting: Meeting, number: Size, home: Size, local: LocalTime) -> Meeting? {
  claim if result is some(moved) {
    moved == Meeting {
      ..meeting,
      home,
      first_day: moved.first_day,
      turns: moved.turns,
      decisions: [],
    }
      and moved.due_time(number) == local
      and every other: Size {
        moved.due_time(other) - local == meeting.due_time(other) - meeting.due_time(number)
      }
  }

  shift = local - meeting.home_time(number)
  Meeting { ..meeting, home, decisions: [] }.with_times(meeting.turns.map(turn => turn + shift))
}
