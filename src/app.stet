// The state of the interface, and what the user can do to it. There are no ports here, so the
// caller says what time it is.
import ./calendar { Day, Instant, Week }

pub data App {
  // The day on which week 0 begins.
  monday: Day,
  week: Week = 0,
}

pub fn App.new(now: Instant) -> App { App { monday: calendar.monday_of(calendar.day_of(now)) } }

// Stops at either end of the year.
pub fn App.move_week(edit self, weeks: Int) {
  @week = (@week + weeks).clamp(0, calendar.weeks_shown - 1)
}
