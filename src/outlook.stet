// How the meetings fall for each colleague in each week of the coming year.
import ./calendar { Day, Week, weeks_shown }
import ./cells
import ./conflicts { Conflicts }
import ./meetings { Meeting, Occurrence, Turn }
import ./people { Person }
import ./plans { Plan }

// How one week goes for one person, from the least to the most in need of attention. Someone is
// `pushed` if they have more minutes outside than is ordinary at the same home time, which only a
// clock change can cause. Someone who's excused has `no_meeting` in every week.
pub table Mark | symbol: Str | meaning: Str                   | is_trouble: Bool {
  no_meeting   | " "         | "no meeting"                   | false
  inside       | "·"         | "in hours"                     | false
  canceled     | "×"         | "canceled"                     | false
  outside      | "▄"         | "outside hours"                | false
  repeated     | "="         | "repeated hour"                | true
  pushed       | "█"         | "pushed out by a clock change" | true
  undecided    | "?"         | "to decide"                    | true
}

// One meeting's year for one person.
pub data Strip { minutes: List<Int>, marks: List<Mark> }
  where minutes.size == weeks_shown and marks.size == weeks_shown

// There's a strip for each colleague.
pub data MeetingYear { occurrences: List<Occurrence?>, strips: List<Strip> }
  where occurrences.size == weeks_shown

// There's a year for each meeting, and a total of minutes outside hours for each colleague.
// `conflicts[row][week]` are those of that meeting's occurrence in that week.
pub data Outlook { years: List<MeetingYear>, totals: List<Int>, conflicts: List<List<Conflicts>> }

// The meeting's occurrence that's listed in the week that begins on `monday`.
pub spec fn listed_in(plan: Plan, meeting: Meeting, monday: Day) -> Occurrence? {
  number = try meeting.number_in_week(monday)
  meeting.occurrence(number, plan.people[meeting.home].zone)
}

spec fn is_undecided(plan: Plan, meeting: Meeting, monday: Day) -> Bool {
  listed_in(plan, meeting, monday) is some(listed) and listed.start() is :undecided(_)
}

// The minutes that a person spends outside their hours in one week of a meeting.
pub spec fn weekly_burden(plan: Plan, meeting: Meeting, column: Size, monday: Day) -> Int {
  if listed_in(plan, meeting, monday) is some(listed)
      and listed.start() is :at(start)
      and not meeting.absent.has(column) {
    plan.people[column].minutes_outside(start, meeting.length)
  } else {
    0
  }
}

// Whether a week has this home time, and that's neither skipped nor repeated.
spec fn is_at(time: Int, meeting: Meeting, occurrence: Occurrence?) -> Bool {
  occurrence is some(listed)
    and listed.doubt() is none
    and meeting.turns[listed.number % meeting.turns.size] == time
}

// Whether `minutes` is more than the first of `others`, or more than at least two of them that make
// up at least a quarter.
spec fn is_unusual(minutes: Int, others: [Int]) -> Bool {
  better = others.count(other => other < minutes)
  others.size > 0 and (minutes > others[0] or (better >= 2 and 4 * better >= others.size))
}

// A week is pushed exactly when it's unusual for its home time. So one that's worse than the first
// always is, and a few lucky weeks later on can't put the blame on the ordinary ones.
spec fn is_pushed(meeting: Meeting, occurrences: [Occurrence?], minutes: [Int], week: Int) -> Bool {
  listed = occurrences[week] else return false
  time = meeting.turns[listed.number % meeting.turns.size]
  peers = range_list(0, occurrences.size).filter(peer => is_at(time, meeting, occurrences[peer]))
  is_unusual(minutes[week], peers.map(peer => minutes[peer]))
}

// What `is_pushed` has to mean to someone, whatever figures it goes by. `first` is the year's first
// week at the home time that `week` has.
pub proof fn blame_is_fair(
  meeting: Meeting,
  occurrences: [Occurrence?],
  minutes: [Int],
  time: Int,
  first: Week,
  week: Week,
  lucky: Week,
) {
  require occurrences.size == weeks_shown, minutes.size == weeks_shown
  require occurrences[week] is some(listed)
    and meeting.turns[listed.number % meeting.turns.size] == time
  require is_at(time, meeting, occurrences[first])
  require every earlier in 0..first { not is_at(time, meeting, occurrences[earlier]) }

  // A week that's worse than the first is always pushed out.
  claim if minutes[week] > minutes[first] { is_pushed(meeting, occurrences, minutes, week) }

  // If only one later week is better than it, it isn't, however few weeks there are.
  claim if lucky > first and every other in 0..weeks_shown {
    if other != lucky and is_at(time, meeting, occurrences[other]) {
      minutes[other] >= minutes[week]
    }
  } {
    not is_pushed(meeting, occurrences, minutes, week)
  }

  peers = range_list(0, occurrences.size).filter(peer => is_at(time, meeting, occurrences[peer]))
  prove range_list(0, occurrences.size)
    == range_list(0, first) + [first] + range_list(first + 1, occurrences.size)
  prove peers.size > 0 and peers[0] == first
  prove range_list(0, occurrences.size).count(peer => peer == lucky) <= 1
  prove peers.count(peer => peer == lucky) <= 1
  prove if peers.all(peer => peer == lucky or minutes[peer] >= minutes[week]) {
    peers.map(peer => minutes[peer]).count(other => other < minutes[week]) <= 1
  }
}

// The rule looks at each occurrence's home time, and not at whether it's called off.
proof fn only_home_times_matter(
  before: Meeting,
  after: Meeting,
  listed: [Occurrence?],
  relisted: [Occurrence?],
  minutes: [Int],
  week: Week,
) {
  require after.turns == before.turns
  require listed.size == weeks_shown, relisted.size == weeks_shown, minutes.size == weeks_shown
  require every other in 0..weeks_shown {
    relisted[other]?.number == listed[other]?.number
      and relisted[other]?.reading == listed[other]?.reading
  }

  claim is_pushed(after, relisted, minutes, week) == is_pushed(before, listed, minutes, week)

  if listed[week] is some(occurrence) {
    spec time = before.turns[occurrence.number % before.turns.size]
    prove every peer in 0..weeks_shown {
      is_at(time, after, relisted[peer]) == is_at(time, before, listed[peer])
    }

    prove range_list(0, weeks_shown).filter(peer => is_at(time, after, relisted[peer]))
      == range_list(0, weeks_shown).filter(peer => is_at(time, before, listed[peer]))
  }
}

// The mark for someone who attends, in a week that doesn't push them out.
spec fn plain_mark(person: Person, occurrence: Occurrence?, minutes: Int) -> Mark {
  listed = occurrence else return :no_meeting
  match listed.start() {
    :undecided(_) => :undecided
    :canceled => :canceled
    :at(start)
      if listed.doubt() is none and person.zone.read(person.zone.local_at(start)) is :doubtful(_) =>
        :repeated
    :at(_) => if minutes > 0 { :outside } else { :inside }
  }
}

pub fn Outlook.of(plan: Plan, monday: Day) -> Outlook {
  claim result.years.size == plan.meetings.size
    and every row, year in result.years { year == MeetingYear.of(plan, plan.meetings[row], monday) }
  claim result.totals.size == plan.people.size and every column, total in result.totals {
    total == result.years.sum(year => year.strips[column].minutes.sum())
  }

  claim every year in result.years {
    every column, strip in year.strips { 0 <= strip.minutes.sum() <= result.totals[column] }
  }

  // Every week that's waiting for a decision is counted, and no other is.
  claim result.undecided_count() == result.years.sum(year => {
    range_list(0, weeks_shown).count(week => year.worst_mark(week) is :undecided)
  })

  // A week has a conflict exactly when someone who attends is double-booked or in their Never
  // hours.
  claim result.conflicts.size == plan.meetings.size and every row, weeks in result.conflicts {
    weeks.size == weeks_shown and every week, found in weeks {
      found.are_those_of(plan, row, plan.meetings[row], result.years[row].occurrences[week])
    }
  }

  years =
    List.filled_by(plan.meetings.size, row => MeetingYear.of(plan, plan.meetings[row], monday))
  totals =
    List.filled_by(plan.people.size, column => years.sum(year => year.strips[column].minutes.sum()))
  prove every year in years {
    every strip in year.strips { strip.minutes.all(minutes => minutes >= 0) }
  }

  prove every year in years {
    every strip in year.strips { strip.minutes.sum() >= 0 }
  }

  Outlook {
    years,
    totals,
    conflicts: List.filled_by(years.size, row => conflicts.find(plan, row, years[row].occurrences)),
  }
}

// What canceling a week has to mean in the table, whether that was by itself or by an answer.
pub proof fn canceled_is_harmless(plan: Plan, monday: Day, row: Size, week: Week, number: Size) {
  require row < plan.meetings.size, monday < 1 << 40
  require is_canceled(plan, plan.meetings[row], number)

  // In its own week, it's marked, costs nobody a minute and has no conflict.
  claim if Outlook.of(plan, monday) returns outlook
      and plan.meetings[row].number_in_week(monday + 7 * week) == number {
    outlook.conflicts[row][week].is_empty() and every column, strip in outlook.years[row].strips {
      strip.minutes[week] == 0
        and (strip.marks[week] is :canceled or plan.meetings[row].absent.has(column))
    }
  }

  // It takes up no minute, which is what a clash with it would need.
  claim every start: Int {
    every length: Int {
      not conflicts.takes_up(plan, plan.meetings[row], number, start, length)
    }
  }
}

// Canceling a week with `o`, or bringing it back, changes nobody's mark in any other week.
pub proof fn canceling_changes_no_other_mark(
  plan: Plan,
  before: Meeting,
  after: Meeting,
  number: Size,
  monday: Day,
  column: Size,
  week: Week,
) {
  require column < plan.people.size, monday < 1 << 40
  require meetings.toggles_only(before, after, number)
  claim if MeetingYear.of(plan, before, monday) returns year
      and MeetingYear.of(plan, after, monday) returns changed
      and before.number_in_week(monday + 7 * week) != number {
    changed.strips[column].marks[week] == year.strips[column].marks[week]
  }

  if MeetingYear.of(plan, before, monday) returns year
      and MeetingYear.of(plan, after, monday) returns changed
      and planned_minutes(plan.people[column], before, year.occurrences) returns planned
      and planned_minutes(plan.people[column], after, changed.occurrences) returns replanned {
    prove replanned == planned
    only_home_times_matter(before, after, year.occurrences, changed.occurrences, planned, week)
  }
}

spec fn is_canceled(plan: Plan, meeting: Meeting, number: Size) -> Bool {
  meeting.called_off.has(number)
    or (meeting.due_time(number) <= Int.max_value()
      and plan.people[meeting.home].zone.read(meeting.due_time(number)) is :doubtful(doubt)
      and meeting.answer_to(doubt) == :cancel)
}

pub fn Outlook.conflict_weeks(self, row: Size) -> List<Week> {
  claim every week: Week { result.has(week) != @conflicts[row][week].is_empty() }
  claim result.size
    == range_list(0, weeks_shown).count(week => not @conflicts[row][week].is_empty())

  List
    .filled_by(weeks_shown, week => Week(week))
    .filter(week => not @conflicts[row][week].is_empty())
}

pub fn MeetingYear.of(plan: Plan, meeting: Meeting, monday: Day) -> MeetingYear {
  claim result.occurrences.size == weeks_shown and every week, occurrence in result.occurrences {
    occurrence == listed_in(plan, meeting, monday + 7 * week)
  }

  claim result.strips.size == plan.people.size and every column, strip in result.strips {
    strip.minutes.size == weeks_shown and every week, minutes in strip.minutes {
      minutes >= 0 and minutes == weekly_burden(plan, meeting, column, monday + 7 * week)
    }
  }

  // A week that's called off is compared at the minutes that it would have had.
  claim every column, person in plan.people {
    restored = Meeting { ..meeting, called_off: [] }
    every week, minutes in planned_minutes(person, meeting, result.occurrences) {
      meeting.absent.has(column)
        or minutes == weekly_burden(plan, restored, column, monday + 7 * week)
    }
  }

  claim every column, strip in result.strips {
    planned = planned_minutes(plan.people[column], meeting, result.occurrences)
    strip.marks.size == weeks_shown and every week, mark in strip.marks {
      mark
        == if meeting.absent.has(column) {
          :no_meeting
        } else if result.occurrences[week]?.start() == :canceled {
          :canceled
        } else if is_pushed(meeting, result.occurrences, planned, week) {
          :pushed
        } else {
          plain_mark(plan.people[column], result.occurrences[week], strip.minutes[week])
        }
    }
  }

  // No week with a minute outside working hours looks fine, in that person's strip or in
  // everyone's.
  claim every strip in result.strips {
    every week in 0..weeks_shown {
      if strip.minutes[week] > 0 {
        strip.marks[week] is :outside | :repeated | :pushed
          and result.worst_mark(week) is :outside | :repeated | :pushed
      }
    }
  }

  // An undecided week is marked, whoever attends. No other mark hides someone who's pushed out.
  claim every week in 0..weeks_shown {
    (result.worst_mark(week) is :undecided) == is_undecided(plan, meeting, monday + 7 * week)
      and (result.worst_mark(week) is :pushed)
        == result.strips.any(strip => strip.marks[week] is :pushed)
  }

  claim result.undecided_count()
    == range_list(0, weeks_shown).count(week => result.worst_mark(week) is :undecided)

  occurrences = List.filled_by(weeks_shown, week => {
    meeting.number_in_week(monday + 7 * week).map(number => plan.occurrence(meeting, number))
  })

  strips = List.filled_by(plan.people.size, column => {
    if meeting.includes(column) {
      Strip.of(plan.people[column], meeting, occurrences)
    } else {
      Strip.excused()
    }
  })

  MeetingYear { occurrences, strips }
}

fn Strip.excused() -> Strip {
  Strip { minutes: List.filled(weeks_shown, 0), marks: List.filled(weeks_shown, Mark.no_meeting) }
}

// The strip of someone who attends.
fn Strip.of(person: Person, meeting: Meeting, occurrences: [Occurrence?]) -> Strip {
  require occurrences.size == weeks_shown

  // No week with a minute outside working hours looks fine, and no other week is marked as outside.
  claim every week, mark in result.marks {
    if result.minutes[week] > 0 {
      mark is :outside | :pushed | :repeated
    } else {
      mark is not :outside | :pushed
    }
  }

  claim every week, mark in result.marks {
    (mark is :pushed)
      == (occurrences[week]?.start() != :canceled
        and is_pushed(meeting, occurrences, planned_minutes(person, meeting, occurrences), week))
  }

  claim every week, mark in result.marks {
    mark is :pushed or mark == plain_mark(person, occurrences[week], result.minutes[week])
  }

  // Weeks are compared as if none were called off, so that canceling one can't change the others.
  planned = planned_minutes(person, meeting, occurrences)
  pushed = pushed_weeks(meeting, occurrences, planned)
  Strip {
    minutes: List.filled_by(weeks_shown, week => {
      if occurrences[week]?.is_called_off == true { 0 } else { planned[week] }
    }),
    marks: List.filled_by(weeks_shown, week => {
      mark_for(person, occurrences[week], planned[week], is_pushed_out: pushed[week])
    }),
  }
}

// The person's minutes outside their hours in each week, even if it's called off.
fn planned_minutes(person: Person, meeting: Meeting, occurrences: [Occurrence?]) -> List<Int> {
  occurrences.map(occurrence => {
    if occurrence?.planned_start() is some(:at(start)) {
      person.minutes_outside(start, meeting.length)
    } else {
      0
    }
  })
}

fn mark_for(person: Person, occurrence: Occurrence?, minutes: Int, is_pushed_out: Bool) -> Mark {
  listed = occurrence else return :no_meeting
  match listed.start() {
    :undecided(_) => :undecided
    :canceled => :canceled
    :at(_) if is_pushed_out => :pushed
    :at(start) if listed.doubt() is none and cells.showing_at(person.zone, start) is not :only =>
      :repeated
    :at(_) => if minutes > 0 { :outside } else { :inside }
  }
}

// Whether each week has more minutes outside hours than is ordinary at its home time.
fn pushed_weeks(meeting: Meeting, occurrences: [Occurrence?], minutes: [Int]) -> List<Bool> {
  require minutes.size == occurrences.size
  claim result.size == occurrences.size
    and every week, found in result { found == is_pushed(meeting, occurrences, minutes, week) }

  ordinary_by_turn =
    meeting.turns.map(time => ordinary_minutes(minutes_at(time, meeting, occurrences, minutes)))
  List.filled_by(occurrences.size, week => {
    occurrences[week] is some(listed)
      and ordinary_by_turn[meeting.turn_of(listed.number)] is some(ordinary)
      and minutes[week] > ordinary
  })
}

// The minutes outside hours in each week that has this home time, in whichever turn. A week whose
// time had to be decided is left out, or one lucky answer could make all the others look pushed.
fn minutes_at(
  time: Turn,
  meeting: Meeting,
  occurrences: [Occurrence?],
  minutes: [Int],
) -> List<Int> {
  require minutes.size == occurrences.size
  claim result
    == range_list(0, occurrences.size)
      .filter(week => is_at(time, meeting, occurrences[week]))
      .map(week => minutes[week])

  var found = List<Int>()
  for week, occurrence in occurrences {
    invariant found
      == range_list(0, week)
        .filter(done => is_at(time, meeting, occurrences[done]))
        .map(done => minutes[done])

    if occurrence is some(listed)
        and listed.doubt() is none
        and meeting.turns[meeting.turn_of(listed.number)] == time {
      found.push(minutes[week])
    }
  }

  found
}

// The lesser of the first week's minutes and the usual ones. Those are a quarter of the way up, but
// at least the second smallest if there is one, since the smallest may be a lucky week's.
fn ordinary_minutes(weeks: [Int]) -> Int? {
  claim every minutes: Int {
    (result is some(limit) and minutes > limit) == is_unusual(minutes, weeks)
  }

  first = try weeks.first()
  sorted = weeks.sorted()
  rank = max(weeks.size.ceil_div(4), min(weeks.size, 2))
  usual = sorted[rank - 1]
  prove every minutes: Int {
    (minutes > usual) == (sorted.count(other => other < minutes) >= rank)
  } by {
    count_below(sorted, rank, minutes)
  }

  min(first, usual)
}

// A number is above the item at `rank`, counting from 1, when it's above that many items.
proof fn count_below(sorted: [Int], rank: Int, minutes: Int) {
  require sorted.is_sorted(), 1 <= rank <= sorted.size
  claim (minutes > sorted[rank - 1]) == (sorted.count(other => other < minutes) >= rank)
  prove if minutes > sorted[rank - 1] { sorted[..rank].count(other => other < minutes) == rank }
  prove if minutes <= sorted[rank - 1] { sorted[rank - 1..].count(other => other < minutes) == 0 }
}

// The mark of whoever has the worst of this week. It's undecided even if nobody attends.
pub fn MeetingYear.worst_mark(self, week: Week) -> Mark {
  claim never panics
  claim if @occurrences[week]?.start() is some(:undecided(_)) {
    result is :undecided
  } else {
    @strips.all(strip => Int(strip.marks[week]) <= Int(result))
      and (result is :no_meeting or @strips.any(strip => strip.marks[week] == result))
  }

  if @occurrences[week]?.start() is some(:undecided(_)) { return :undecided }
  @strips.map(strip => strip.marks[week]).max_by(mark => Int(mark)) else :no_meeting
}

pub fn MeetingYear.weeks_marked(self, mark: Mark) -> List<Week> {
  claim every week: Week { result.has(week) == (@worst_mark(week) == mark) }
  claim result.size == range_list(0, weeks_shown).count(week => @worst_mark(week) == mark)

  List.filled_by(weeks_shown, week => Week(week)).filter(week => @worst_mark(week) == mark)
}

// The rows and weeks whose home time is skipped or repeated, whether or not that's been decided.
pub fn Outlook.doubtful_weeks(self) -> List<(Size, Week)> {
  claim every row, year in @years {
    every week: Week {
      result.has((row, week)) == (year.occurrences[week]?.doubt() is not none)
    }
  }

  var found = List<(Size, Week)>()
  for row, year in @years {
    for week in 0..weeks_shown {
      invariant every other: Size {
        every done: Week {
          found.has((other, done))
            == ((other < row or (other == row and done < week))
              and @years[other].occurrences[done]?.doubt() is not none)
        }
      }

      if year.occurrences[week]?.doubt() is not none { found.push((row, week)) }
    }
  }

  found
}

fn MeetingYear.undecided_count(self) -> Int {
  @occurrences.count(occurrence => occurrence?.start() is some(:undecided(_)))
}

pub fn Outlook.undecided_count(self) -> Int { @years.sum(year => year.undecided_count()) }
