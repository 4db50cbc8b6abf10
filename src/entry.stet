// Reads the times, days and offsets that people type. Each reader returns none for anything else.
import time
import ./calendar { ClockTime, Day, LocalTime, SupportedDay, Weekday, minutes_per_day }
import ./zones { Offset }

// The parts of a list such as "a, b", or none at all if the text is blank.
pub fn items(text: Str) -> List<Str> {
  text.split_in(separators).map(item => item.trim()).filter(item => not item.is_empty())
}

const separators = ascii_set(",;\n")

// Reads "9", "930", "09:30" or "9.30" as hours and minutes.
fn hours_and_minutes(text: Str) -> (Int, Int)? {
  digits = text.replace(".", ":")
  if not digits.is_ascii() { return none }
  (hours, minutes) = match digits.cut(':') {
    (before, some(after)) => (before, after)
    _ if digits.size > 2 => (digits[..digits.size - 2], digits[digits.size - 2..])
    else => (digits[..], "00")
  }

  if hours.size > 2 or minutes.size != 2 { return none }
  (hour, minute) = (Int(try hours.parse_digits(10)), Int(try minutes.parse_digits(10)))
  if minute < 60 { (hour, minute) } else { none }
}

// Reads a time such as "14:30" or "2:30pm" as minutes since midnight. It may be "24:00".
pub fn time_or_day_end(text: Str) -> Int? {
  lower = text.trim().lower_ascii()
  for (suffix, first_hour) in [("am", 0), ("pm", 12)] {
    digits = lower.strip_suffix(suffix) else continue
    (hour, minute) = try hours_and_minutes(digits.trim())
    return if 1 <= hour <= 12 { (first_hour + hour % 12) * 60 + minute } else { none }
  }

  (hour, minute) = try hours_and_minutes(lower)
  if hour * 60 + minute <= minutes_per_day { hour * 60 + minute } else { none }
}

pub fn clock_time(text: Str) -> ClockTime? { ClockTime.of(try time_or_day_end(text)) }

// Whether a valid time is like "5", "530" or "5:30", with a one-digit hour and no am or pm.
pub fn has_bare_hour(text: Str) -> Bool {
  // The minutes have two digits or none.
  text.bytes.count(byte => byte.is_digit()) % 2 == 1
    and not text.bytes.any(byte => byte.is_letter())
}

// Reads "Wednesday", or at least its first two letters.
pub fn weekday(text: Str) -> Weekday? {
  lower = text.trim().lower_ascii()
  if lower.size < 2 { return none }
  Weekday.all.first_where(day => day.name.starts_with(lower))
}

// Reads "9:30" as that time on `day`, and "Wed 9:30" as that time on the nearest Wednesday.
pub fn time_near(day: Day, text: Str) -> LocalTime? {
  claim if result is some(local) { (day - 3) * 1440 <= local < (day + 4) * 1440 }

  if text.trim().cut(' ') is (word, some(rest)) and weekday(word) is some(named) {
    return calendar.midnight_of(calendar.nearest(day, named)) + try clock_time(rest)
  }

  calendar.midnight_of(day) + try clock_time(text)
}

// Reads days such as "Mon-Fri" or "Sun-Tue, Thu". They're returned in order, from Monday.
pub fn weekdays(text: Str) -> List<Weekday>? {
  var chosen = List<Weekday>()
  for item in items(text) {
    (from, to) = item.cut('-')
    (first, last) = (Int(try weekday(from)), Int(try weekday(to else from)))
    for step in 0..=(last - first).floor_mod(7) { chosen.push(Weekday.all[(first + step) % 7]) }
  }

  if chosen.is_empty() { none } else { Weekday.all.filter(day => chosen.has(day)) }
}

// Writes days so that `weekdays` reads them back.
pub fn weekdays_text(days: [Weekday]) -> Text {
  var runs = List<(Weekday, Weekday)>()
  for day in Weekday.all.filter(day => days.has(day)) {
    if edit runs.last() is some(run) and Int(run.1) + 1 == Int(day) {
      run.1 = day
    } else {
      runs.push((day, day))
    }
  }

  runs
    .map(((first, last)) => if first == last {
      "{first.label}"
    } else {
      "{first.label}-{last.label}"
    })
    .join(", ")
}

// Reads an offset such as "-8", "+5:30" or "UTC+0545". It refuses "5.5", and also "5.50", which
// could mean 5:30 or 5:50.
pub fn offset(text: Str) -> Offset? {
  lower = text.trim().lower_ascii()
  if lower == "utc" { return 0 }
  if lower.has('.') { return none }

  signed = lower.trim_prefix("utc")
  (sign, digits) = if signed.strip_prefix("-") is some(rest) {
    (-1, rest)
  } else {
    (1, signed.trim_prefix("+"))
  }

  (hours, minutes) = try hours_and_minutes(digits)
  Offset.of(sign * (hours * 60 + minutes))
}

// Reads a date such as "2027-03-14".
pub fn date(text: Str) -> SupportedDay? {
  SupportedDay.of((try time.Date.parse(text.trim())).day_number())
}
