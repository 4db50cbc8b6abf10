// What one instant is for each colleague, which is a row of the table.
import ./calendar { ClockTime, Day, Instant, minutes_per_day }
import ./people { Length, Person }
import ./zones { Zone }

// When a clock goes back, it shows some times twice.
pub table Showing | suffix: Str {
  only            | ""
  first           | " 1st"
  second          | " 2nd"
}

pub data Cell { day: Day, time: ClockTime, showing: Showing, minutes_outside: Int }

pub fn row_of(colleagues: [Person], start: Instant, length: Length) -> List<Cell> {
  // Each cell's date and time are what that person's clock shows at the one instant.
  claim result.size == colleagues.size and every column, cell in result {
    colleagues[column].zone.shows(cell.day * minutes_per_day + cell.time, start)
  }

  claim every column, cell in result { cell == cell_of(colleagues[column], start, length) }

  colleagues.map(person => cell_of(person, start, length))
}

pub fn cell_of(person: Person, start: Instant, length: Length) -> Cell {
  claim person.zone.shows(result.day * minutes_per_day + result.time, start)

  // A time that isn't marked can't be mistaken for another instant.
  claim if result.showing is :only {
    every other: Int {
      if person.zone.shows(result.day * minutes_per_day + result.time, other) { other == start }
    }
  }

  // One that's marked has a twin, which comes after a "1st" and before a "2nd".
  claim if result.showing is not :only {
    person.zone.read(result.day * minutes_per_day + result.time) is :doubtful(doubt)
      and doubt.oddity is :repeated
      and start == if result.showing is :first { doubt.earlier } else { doubt.later }
  }

  claim result.minutes_outside == person.minutes_outside(start, length)

  local = person.zone.local_at(start)
  Cell {
    day: calendar.day_of(local),
    time: calendar.clock_time_of(local),
    showing: showing_at(person.zone, start),
    minutes_outside: person.minutes_outside(start, length),
  }
}

pub fn showing_at(zone: Zone, instant: Instant) -> Showing {
  match zone.read(zone.local_at(instant)) {
    :clear(_) => :only
    :doubtful(doubt) => if instant == doubt.earlier { :first } else { :second }
  }
}

// As in "09:30" or "01:30 2nd".
pub fn Cell.time_text(self) -> Text { "{calendar.clock_text(@time)}{@showing.suffix}" }

// As in "Tue 09:30".
pub fn Cell.weekday_text(self) -> Text { "{calendar.weekday_of(@day).label} {@time_text()}" }
