// Days and minutes as whole numbers, and how they're written. Nothing here knows about time zones.
import time

pub const minutes_per_day = 1440

// Days since 1 January 1970.
pub type Day = Int

// A day from 1970 to 2999, which is as much as the user may enter.
pub type SupportedDay = Day where 0 <= it < 376_200

// Minutes since 1970 began in UTC. This is the same for everyone.
pub type Instant = Int

// What one clock and the calendar beside it show, as minutes since they showed the start of 1970.
pub type LocalTime = Int

// Minutes since midnight.
pub type ClockTime = Int where 0 <= it < minutes_per_day

pub table Weekday | label: Str {
  monday          | "Mon"
  tuesday         | "Tue"
  wednesday       | "Wed"
  thursday        | "Thu"
  friday          | "Fri"
  saturday        | "Sat"
  sunday          | "Sun"
}

// With 52, late on a Sunday the weeks that are left would be six days short of a year.
pub const weeks_shown = 53

// One of the weeks of the coming year. Week 0 is the present one.
pub type Week = Int where 0 <= it < weeks_shown

pub fn instant_of(moment: Moment) -> Instant { moment.ms().floor_div(60_000) }

pub fn day_of(local: LocalTime) -> Day { local.floor_div(minutes_per_day) }

pub fn clock_time_of(local: LocalTime) -> ClockTime { local.floor_mod(minutes_per_day) }

pub fn midnight_of(day: Day) -> LocalTime { day * minutes_per_day }

// Day 0 was a Thursday.
pub fn weekday_of(day: Day) -> Weekday { Weekday.all[(day + 3).floor_mod(7)] }

pub fn monday_of(day: Day) -> Day { day - Int(weekday_of(day)) }

// The day with this weekday that's within three days of `day`.
pub fn nearest(day: Day, weekday: Weekday) -> Day {
  claim day - 3 <= result <= day + 3 and weekday_of(result) == weekday

  day + (Int(weekday) - Int(weekday_of(day)) + 3).floor_mod(7) - 3
}

pub fn date_of(day: Day) -> time.Date { time.Date.from_day_number(day) }

// As in "Mar".
pub fn month_text(day: Day) -> Text { time.month_names[date_of(day).month - 1][..3] }

// As in "Tue 16 Mar".
pub fn day_text(day: Day) -> Text {
  "{weekday_of(day).label} {date_of(day).day} {month_text(day)}"
}

// As in "Tue 16 Mar 2027".
pub fn full_day_text(day: Day) -> Text { "{day_text(day)} {date_of(day).year}" }

// As in "09:30".
pub fn clock_text(local: LocalTime) -> Text {
  minutes = clock_time_of(local)
  "{(minutes / 60).zero_pad(2)}:{(minutes % 60).zero_pad(2)}"
}
