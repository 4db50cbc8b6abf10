// A recurring meeting, and when each of its occurrences starts. Occurrences are numbered from 0.
import ./calendar { Day, Instant, LocalTime, SupportedDay, minutes_per_day }
import ./people { Length }
import ./zones { Doubt, Reading, Zone }

// Weeks from one occurrence to the next.
pub type Interval = Int where 1 <= it <= 52

// A time on the home clock, in minutes from the start of an occurrence's listed day. One of a
// meeting's alternating times may be on a nearby day, as when it was typed across the date line.
pub type Turn = Int where -3 * minutes_per_day <= it < 4 * minutes_per_day

// Occurrences take these in rotation. Most meetings have just one.
pub type Turns = List<Turn> where it.size > 0

pub type Answer = earlier | later | cancel

// This applies only while the question is exactly the same. An edit of the meeting's time, its home
// or the clock change also forgets it, or it would apply again if they were changed back.
pub data Decision { doubt: Doubt, answer: Answer }

// `home` and `absent` hold positions in the plan's list of people.
pub data Meeting {
  title: Text,
  home: Size,
  first_day: SupportedDay,
  turns: Turns,
  length: Length,
  every_weeks: Interval = 1,
  absent: List<Size> = [],
  decisions: List<Decision> = [],
  // The occurrences that were canceled by themselves, and not by an answer. These are numbers and
  // not dates, so that they follow the meeting to any other time or home.
  called_off: List<Size> = [],
}

pub type Start = at(Instant) | undecided(Doubt) | canceled

// `reading` is what the home clock makes of its home time. If that's skipped or repeated, `answer`
// is the one that the user gave, if any.
pub data Occurrence { number: Size, reading: Reading, answer: Answer?, is_called_off: Bool }

// When it would start if it weren't called off.
pub fn Occurrence.planned_start(self) -> Start {
  match @reading {
    :clear(instant) => :at(instant)
    :doubtful(doubt) => start_for(doubt, @answer)
  }
}

pub fn Occurrence.start(self) -> Start {
  if @is_called_off { :canceled } else { @planned_start() }
}

// There's one exactly if a clock change skips or repeats the home time, even once that's been
// decided or the occurrence has been called off.
pub fn Occurrence.doubt(self) -> Doubt? {
  if @reading is :doubtful(doubt) { doubt } else { none }
}

// What the user can be asked about it. One that's called off asks nothing, since it would stay
// canceled whatever was chosen.
pub fn Occurrence.question(self) -> Doubt? {
  if @is_called_off { none } else { @doubt() }
}

pub fn Meeting.includes(self, person: Size) -> Bool { not @absent.has(person) }

pub fn Meeting.attendees(self, people_count: Size) -> List<Size> {
  claim result == range_list(0, people_count).filter(person => not @absent.has(person))

  List.filled_by(people_count, person => Size(person)).filter(person => @includes(person))
}

// The date that an occurrence would have at the meeting's first time. It's listed in that day's
// week, and the strips, counts and totals go by that.
pub fn Meeting.listed_day(self, number: Size) -> Day { @first_day + number * 7 * @every_weeks }

pub fn Meeting.turn_of(self, number: Size) -> Size { number % @turns.size }

// What the home clock has to show when an occurrence starts. Claims use this, so that they share no
// helper with the code.
pub spec fn Meeting.due_time(self, number: Size) -> Int {
  (@first_day + number * 7 * @every_weeks) * minutes_per_day + @turns[number % @turns.size]
}

pub fn Meeting.home_time(self, number: Size) -> LocalTime {
  claim result == @due_time(number)

  calendar.midnight_of(@listed_day(number)) + @turns[@turn_of(number)]
}

// The date at home on which an occurrence is held, which for an alternating time may not be its
// listed day.
pub fn Meeting.home_day(self, number: Size) -> Day { calendar.day_of(@home_time(number)) }

// The number of the occurrence whose home time is `local`, if there is one.
pub fn Meeting.number_at(self, local: LocalTime) -> Size? {
  claim every other: Size { (result == other) == (@due_time(other) == local) }

  // An occurrence is within three days of its listed day, so there's just one to try.
  day = calendar.day_of(local)
  number = @first_number_from(day - 3)
  turn = @turns[@turn_of(number)]
  if @listed_day(number) + calendar.day_of(turn) != day { return none }
  if calendar.clock_time_of(turn) == calendar.clock_time_of(local) { number } else { none }
}

// The number of the first occurrence whose listed day is on or after `day`.
pub fn Meeting.first_number_from(self, day: Day) -> Size {
  claim @listed_day(result) >= day
  claim result == 0 or @listed_day(result - 1) < day

  if day <= @first_day { 0 } else { (day - @first_day).ceil_div(7 * @every_weeks) }
}

// The number of the occurrence that's listed in the week from `monday`, if there is one. That goes
// by its listed day, so its date at home may be in the week before or after.
pub fn Meeting.number_in_week(self, monday: Day) -> Size? {
  claim every other: Size {
    (result == other) == (monday <= @first_day + other * 7 * @every_weeks < monday + 7)
  }

  number = @first_number_from(monday)
  if @listed_day(number) < monday + 7 { number } else { none }
}

// How many weeks an occurrence's date at home is after the week from `monday`.
spec fn Meeting.weeks_after(self, monday: Day, number: Size) -> Int {
  (@due_time(number) - monday * minutes_per_day).floor_div(7 * minutes_per_day)
}

// The occurrence that the meeting's row shows in the week from `monday`.
pub fn Meeting.number_shown(self, monday: Day) -> Size {
  // It's the one that's listed in that week, or else the first that's held in it or after it.
  claim if @number_in_week(monday) is some(listed) {
    result == listed
  } else {
    @weeks_after(monday, result) >= 0 and every other: Size {
      if other < result { @weeks_after(monday, other) < 0 }
    }
  }

  next = @first_number_from(monday)
  if @number_in_week(monday) is none and next > 0 and @home_day(next - 1) >= monday {
    next - 1
  } else {
    next
  }
}

// When the occurrence that a row shows is held. It's `later` if it isn't listed in the row's week,
// and isn't held in it either.
pub type Timing = last_week | this_week | next_week | later

pub fn Meeting.timing_in(self, monday: Day) -> Timing {
  claim match result {
    :last_week => @weeks_after(monday, @number_shown(monday)) == -1
    :this_week => @weeks_after(monday, @number_shown(monday)) == 0
    :next_week => @weeks_after(monday, @number_shown(monday)) == 1
    // A week in which the meeting has a date at home is never passed off as an empty one.
    :later => every other: Size { @weeks_after(monday, other) != 0 }
  }

  day = @home_day(@number_shown(monday))
  if monday <= day < monday + 7 { return :this_week }
  if @number_in_week(monday) is none { return :later }
  if day < monday { :last_week } else { :next_week }
}

// Returns the meeting with these times, which count from the start of its listed days as they
// are now. Those days then move to wherever the first time falls. Returns none if another time is
// more than three days from that, or if the first day isn't supported.
pub fn Meeting.with_times(self, times: [Int]) -> Meeting? {
  require times.size > 0
  claim (result is not none)
    == (0 <= @first_day + calendar.day_of(times[0]) < 376_200
      and times.all(time => -3 <= calendar.day_of(time) - calendar.day_of(times[0]) <= 3))
  claim if result is some(moved) {
    moved == Meeting { ..self, first_day: moved.first_day, turns: moved.turns }
      and moved.turns.size == times.size
      and every index, turn in moved.turns {
        moved.first_day * minutes_per_day + turn == @first_day * minutes_per_day + times[index]
      }
  }

  shift = calendar.day_of(times[0])
  var turns = List<Turn>()
  for time in times { turns.push(try Turn.of(time - calendar.midnight_of(shift))) }
  Meeting { ..self, first_day: try SupportedDay.of(@first_day + shift), turns }
}

// Whether any occurrence has this home time.
pub spec fn Meeting.is_due_at(self, local: Int) -> Bool {
  any number: Size { @due_time(number) == local }
}

// Whether an edit that turns `before` into `after` leaves the question about `local` alone.
pub spec fn keeps_question(before: Meeting, after: Meeting, local: Int) -> Bool {
  after.home == before.home and after.is_due_at(local) == before.is_due_at(local)
}

// Returns this edited meeting, with the answers from `before` whose questions it leaves alone.
pub fn Meeting.with_answers_of(self, before: Meeting) -> Meeting {
  claim result == Meeting { ..self, decisions: result.decisions }
  claim every decision: Decision {
    result.decisions.has(decision)
      == (before.decisions.has(decision) and keeps_question(before, self, decision.doubt.local))
  }

  claim every doubt: Doubt {
    result.answer_to(doubt)
      == if keeps_question(before, self, doubt.local) { before.answer_to(doubt) } else { none }
  }

  decisions = before.decisions.filter(decision => {
    local = decision.doubt.local
    @home == before.home and (@number_at(local) is none) == (before.number_at(local) is none)
  })

  Meeting { ..self, decisions }
}

pub fn Meeting.answer_to(self, doubt: Doubt) -> Answer? {
  @decisions.first_where(decision => decision.doubt == doubt)?.answer
}

// Whether `after` has this answer, and is otherwise the same as `before`.
pub spec fn adds_answer(before: Meeting, after: Meeting, added: Decision) -> Bool {
  after == Meeting { ..before, decisions: after.decisions } and every decision: Decision {
    after.decisions.has(decision)
      == if decision.doubt == added.doubt {
        decision == added
      } else {
        before.decisions.has(decision)
      }
  }
}

pub fn Meeting.decide(edit self, doubt: Doubt, answer: Answer) {
  claim @answer_to(doubt) == answer
  claim adds_answer(old self, self, Decision { doubt, answer })

  @decisions.retain(decision => decision.doubt != doubt)
  @decisions.push(Decision { doubt, answer })
}

pub fn Meeting.is_called_off(self, number: Size) -> Bool { @called_off.has(number) }

// Whether `after` differs from `before` in just this: that occurrence is called off, or is back.
pub spec fn toggles_only(before: Meeting, after: Meeting, number: Size) -> Bool {
  after == Meeting { ..before, called_off: after.called_off } and every other: Size {
    after.called_off.has(other) == (before.called_off.has(other) != (other == number))
  }
}

// Calls this occurrence off, or brings it back.
pub fn Meeting.toggle_called_off(edit self, number: Size) {
  claim toggles_only(old self, self, number)

  if @is_called_off(number) {
    @called_off.retain(other => other != number)
  } else {
    @called_off.push(number)
  }
}

pub fn Meeting.occurrence(self, number: Size, home_zone: Zone) -> Occurrence {
  claim result.number == number
  claim result.is_called_off == @called_off.has(number)
  claim if @called_off.has(number) { result.start() is :canceled }
  claim (result.doubt() is none) == (home_zone.read(@home_time(number)) is :clear(_))

  // Without a doubt, it starts at the one instant at which the home clock shows the meeting's time.
  claim if result.doubt() is none and not @called_off.has(number) {
    result.start() is :at(start) and every instant: Int {
      home_zone.shows(@home_time(number), instant) == (instant == start)
    }
  }

  // A time that's skipped or repeated stays undecided until the user has answered that question.
  claim if result.doubt() is some(doubt) and not @called_off.has(number) {
    home_zone.read(@home_time(number)) == :doubtful(doubt) and match result.start() {
      :undecided(asked) => asked == doubt and @decisions.all(decision => decision.doubt != doubt)
      :canceled => @decisions.has(Decision { doubt, answer: :cancel })
      :at(start) => (start == doubt.earlier
          and @decisions.has(Decision { doubt, answer: :earlier }))
        or (start == doubt.later and @decisions.has(Decision { doubt, answer: :later }))
    }
  }

  reading = home_zone.read(@home_time(number))
  answer = if reading is :doubtful(doubt) { @answer_to(doubt) } else { none }
  Occurrence { number, reading, answer, is_called_off: @is_called_off(number) }
}

pub fn start_for(doubt: Doubt, answer: Answer?) -> Start {
  match answer else return :undecided(doubt) {
    :earlier => :at(doubt.earlier)
    :later => :at(doubt.later)
    :cancel => :canceled
  }
}

// As in "09:00", or "09:00, Mon 23:00" if it alternates with a time on another day.
pub fn Meeting.times_text(self) -> Text {
  texts = @turns.map(turn => {
    days = calendar.day_of(turn)
    weekday = if days == 0 { "" } else { "{calendar.weekday_of(@first_day + days).label} " }
    "{weekday}{calendar.clock_text(turn)}"
  })

  texts.join(", ")
}
