// A colleague, and how much of a meeting falls outside their working hours.
import ./calendar { ClockTime, Instant, LocalTime, Weekday, minutes_per_day }
import ./zones { Zone }

// How long a meeting lasts, in minutes.
pub type Length = Int where 1 <= it <= minutes_per_day

// A shift begins at `start` on each of `days`. If `end` isn't after `start`, it's on the next day.
pub data Hours { start: ClockTime, end: ClockTime, days: List<Weekday> }

pub data Person { name: Text, hours: Hours, zone: Zone }

// Whether the minute that begins at `local` is a working one.
pub fn Hours.includes(self, local: LocalTime) -> Bool {
  (day, time) = (calendar.day_of(local), calendar.clock_time_of(local))
  if @start < @end {
    return @start <= time < @end and @days.has(calendar.weekday_of(day))
  }

  if time >= @start { return @days.has(calendar.weekday_of(day)) }
  time < @end and @days.has(calendar.weekday_of(day - 1))
}

pub fn Person.is_working(self, instant: Instant) -> Bool {
  @hours.includes(@zone.local_at(instant))
}

// Each minute is judged by itself, since the clock may change in the middle of a meeting.
pub fn Person.minutes_outside(self, start: Instant, length: Length) -> Int {
  claim result == range_list(0, length).count(minute => not @is_working(start + minute))
  claim 0 <= result <= length

  var outside = 0
  for minute in 0..length {
    if not @is_working(start + minute) { outside += 1 }
  }

  outside
}

// As in "09:00-17:00".
pub fn Hours.times_text(self) -> Text {
  "{calendar.clock_text(@start)}-{calendar.clock_text(@end)}"
}
