// A colleague, and how a meeting falls in their working hours and their Never hours.
import ./calendar { ClockTime, Instant, LocalTime, Weekday, minutes_per_day }
import ./zones { Zone }

// How long a meeting lasts, in minutes.
pub type Length = Int where 1 <= it <= minutes_per_day

// From one clock time to another. If `end` isn't after `start`, it's on the next day.
pub data DailyRange { start: ClockTime, end: ClockTime }

// A shift begins on each of `days`.
pub data Hours { shift: DailyRange, days: List<Weekday> }

// A saved plan has the shift's two times beside the days.
pub data SavedHours { start: ClockTime, end: ClockTime, days: List<Weekday> }

pub Hours is StandIn {
  fn stand_in(self) -> SavedHours {
    SavedHours { start: @shift.start, end: @shift.end, days: @days }
  }

  fn from_stand_in(take saved: SavedHours) -> Hours? {
    Hours { shift: DailyRange { start: saved.start, end: saved.end }, days: saved.days }
  }
}

// `never_hours` apply on every day.
pub data Person { name: Text, hours: Hours, never_hours: DailyRange? = none, zone: Zone }

// Whether the minute that begins at `local` is in the range.
pub spec fn DailyRange.includes(self, local: Int) -> Bool {
  time = local.floor_mod(minutes_per_day)
  if @start < @end { @start <= time < @end } else { time >= @start or time < @end }
}

pub fn DailyRange.length(self) -> Length { (@end - @start - 1).floor_mod(minutes_per_day) + 1 }

// Whether any of the `length` minutes from `time` is in the range.
fn DailyRange.meets(self, time: ClockTime, length: Length) -> Bool {
  claim result == any minute in 0..length { @includes(time + minute) }

  until_start = (@start - time).floor_mod(minutes_per_day)
  prove @includes(time + until_start)
  (time - @start).floor_mod(minutes_per_day) < @length() or until_start < length
}

// Whether the two have a clock minute in common, which they don't if they only touch.
pub fn DailyRange.overlaps(self, other: DailyRange) -> Bool {
  claim result == any time: ClockTime { @includes(time) and other.includes(time) }

  @meets(other.start, other.length())
}

// Whether `local` is in the shift that begins on `day`. Day 4 was a Monday.
pub spec fn Hours.is_in_shift(self, day: Int, local: Int) -> Bool {
  last_day = if @shift.start < @shift.end { day } else { day + 1 }
  @days.any(weekday => Int(weekday) == (day - 4).floor_mod(7))
    and day * minutes_per_day + @shift.start <= local < last_day * minutes_per_day + @shift.end
}

// Whether the minute that begins at `local` is a working one.
pub fn Hours.includes(self, local: LocalTime) -> Bool {
  claim result == any day: Int { @is_in_shift(day, local) }

  (day, time) = (calendar.day_of(local), calendar.clock_time_of(local))
  prove (@is_in_shift(day, local) or @is_in_shift(day - 1, local))
    == any other: Int { @is_in_shift(other, local) }
  if @shift.start < @shift.end {
    return @shift.start <= time < @shift.end and @days.has(calendar.weekday_of(day))
  }

  if time >= @shift.start { return @days.has(calendar.weekday_of(day)) }
  time < @shift.end and @days.has(calendar.weekday_of(day - 1))
}

pub fn Person.is_working(self, instant: Instant) -> Bool {
  // It goes by the person's own clock.
  claim result == @hours.includes(instant + @zone.offset_at(instant))

  @hours.includes(@zone.local_at(instant))
}

// The minutes from `local` to the next start of work, end of work or midnight.
fn Hours.steady_minutes(self, local: LocalTime) -> Size {
  time = calendar.clock_time_of(local)
  to_start = if time < @shift.start { @shift.start } else { minutes_per_day }
  to_end = if time < @shift.end { @shift.end } else { minutes_per_day }
  min(to_start, to_end) - time
}

// A number of minutes from `instant`, up to `limit`, that are all working ones or all not.
fn Person.steady_minutes(self, instant: Instant, limit: Size) -> Size {
  require limit > 0
  require -(1 << 60) < instant < 1 << 60  // This keeps the claim's arithmetic within an Int.
  claim 0 < result <= limit
  claim every minute in 0..result { @is_working(instant + minute) == @is_working(instant) }

  min(@zone.steady_minutes(instant, limit), @hours.steady_minutes(@zone.local_at(instant)))
}

// Each minute counts by the clock at that minute, which may change in the middle of a meeting.
pub fn Person.minutes_outside(self, start: Instant, length: Length) -> Int {
  claim result == range_list(0, length).count(minute => not @is_working(start + minute))
  claim 0 <= result <= length

  var outside = 0, done = 0
  while done < length {
    invariant 0 <= outside <= done <= length
    invariant outside == range_list(0, done).count(minute => not @is_working(start + minute))

    run = @steady_minutes(start + done, length - done)

    // The run is all in hours or all outside them. Saying so keeps the proof quick.
    prove every minute in done..done + run {
      @is_working(start + minute) == @is_working(start + done)
    }

    prove range_list(done, done + run).count(minute => not @is_working(start + minute))
      == if @is_working(start + done) { 0 } else { run }

    if not @is_working(start + done) { outside += run }
    done += run
  }

  outside
}

// Whether their clock shows a time in their Never hours at `instant`, on any day of the week.
spec fn Person.is_never_minute(self, instant: Int) -> Bool {
  @never_hours is some(range)
    and Int.min_value() <= instant <= Int.max_value()
    and range.includes(instant + @zone.offset_at(instant))
}

pub spec fn Person.has_never_minute(self, start: Int, length: Int) -> Bool {
  any instant in start..start + length { @is_never_minute(instant) }
}

pub fn Person.is_in_never_hours(self, start: Instant, length: Length) -> Bool {
  require -(1 << 60) < start < 1 << 60  // This keeps the claim's arithmetic within an Int.
  claim result == @has_never_minute(start, length)

  range = @never_hours else return false
  var done = 0
  while done < length {
    invariant 0 <= done <= length and not @has_never_minute(start, done)

    run = @zone.steady_minutes(start + done, length - done)
    spec time = calendar.clock_time_of(@zone.local_at(start + done))
    prove every minute in 0..run {
      @zone.offset_at(start + done + minute) == @zone.offset_at(start + done)
    }

    prove every minute in 0..run {
      @is_never_minute(start + done + minute) == range.includes(time + minute)
    }

    if range.meets(calendar.clock_time_of(@zone.local_at(start + done)), run) { return true }
    done += run
  }

  false
}

// As in "09:00-17:00".
pub fn DailyRange.text(self) -> Text { "{calendar.clock_text(@start)}-{calendar.clock_text(@end)}" }
