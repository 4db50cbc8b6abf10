import ./helpers { person, places }

fn with_changes(changes: Str) -> PersonForm { PersonForm { name: "Ana", offset: "-5", changes } }

test "changes are typed by the clock before them, in any order" {
  zone = with_changes("2026-11-01 2am -5, 2026-03-08 02:00 -4,").read().zone
  expect zone.changes == helpers.zone_of("America/New_York").changes[..2]
}

test "a change at the end of a day can be typed as 24:00" {
  expect with_changes("2027-04-03 24:00 -6").read() == with_changes("2027-04-04 00:00 -6").read()
}

test "opening a colleague's form and saving it changes nothing" {
  before = person("Zoë", each(places))
  expect PersonForm.of(before).read() == before
}

fn with_hours(hours: Str) -> PersonForm { PersonForm { name: "Ana", offset: "-5", hours } }

test "hours may end at 24:00" {
  expect with_hours(each("9-24", "9-24:00", "9-00", "9-12am")).read().hours.shift.text()
    == "09:00-00:00"
}

test "a time without am or pm is on the 24-hour clock, on either side of a range" {
  (typed, shown) = each(
    ("2-6pm", "02:00-18:00"),
    ("1pm-9", "13:00-09:00"),
    ("8pm-12", "20:00-12:00"),
    ("2pm-6pm", "14:00-18:00"),
  )

  expect with_hours(typed).read().hours.shift.text() == shown
}

test "hours that can mean only one thing are read, and their form can be saved again" {
  (typed, shown) = each(
    ("9-17", "09:00-17:00"),
    ("9am-5pm", "09:00-17:00"),
    ("22-6", "22:00-06:00"),
    ("10pm-6am", "22:00-06:00"),
    ("09:00-05:00", "09:00-05:00"),
  )

  saved = with_hours(typed).read()
  expect saved.hours.shift.text() == shown and PersonForm.of(saved).read() == saved
}

// Each way to write a time. If `has_one_digit`, its hour has just one, and there's no am or pm.
data Spelling { text: Text, has_one_digit: Bool }

fn spellings(hour: Int, minute: Int) -> List<Spelling> {
  var found = List<Spelling>()
  var endings = [":", ".", ""].map(separator => "{separator}{minute.zero_pad(2)}")
  if minute == 0 { endings.push("") }
  for ending in endings {
    found.push(Spelling { text: "{hour}{ending}", has_one_digit: hour < 10 })
    found.push(Spelling { text: "{hour.zero_pad(2)}{ending}", has_one_digit: false })
    for suffix in if hour < 12 { ["am", " AM"] } else { ["pm", " PM"] } {
      found.push(Spelling { text: "{(hour + 11) % 12 + 1}{ending}{suffix}", has_one_digit: false })
    }
  }

  found
}

test "hours are read as written, or refused if their end may be in the afternoon" {
  for start in 0..1440 by 30 {
    for end in 0..1440 by 30 {
      for from in spellings(start / 60, start % 60).first_items(3) {
        for to in spellings(end / 60, end % 60) {
          form = with_hours("{from.text} - {to.text} ")
          if start < 13 * 60 and end <= start and to.has_one_digit {
            expect form.read() fails Mistake { field: :hours, .. }
          } else {
            expect form.read().hours.shift == DailyRange { start, end }
          }
        }
      }
    }
  }
}

test "a day that ends by 9pm, typed without the pm, is never saved as an overnight one" {
  (start, end) = (each(1..=12), each(1..=9))
  hours = with_hours("{start}{each("", ":30", "am")}-{end}{each("", ":30")}").read().hours catch _ {
    return
  }

  expect hours.shift.start < hours.shift.end
}

test "any saved hours can be opened and saved again" (
  start: calendar.ClockTime,
  end: calendar.ClockTime,
) {
  var before = person("Zoë", "Europe/London")
  before.hours.shift = DailyRange { start, end }
  expect PersonForm.of(before).read() == before
}

fn with_never(never_hours: Str) -> PersonForm {
  PersonForm { name: "Eve", offset: "0", never_hours }
}

test "Never hours may be blank or touch the working ones, and their form can be saved again" {
  (typed, shown) = each(
    ("", ""),
    (" ", ""),
    ("17:00-09:00", "17:00-09:00"),
    ("11pm-6am", "23:00-06:00"),
    ("22-24", "22:00-00:00"),
  )

  saved = with_never(typed).read()
  expect PersonForm.of(saved).never_hours == shown and PersonForm.of(saved).read() == saved
}

test "Never hours are refused as Hours are, even if they'd leave the working ones alone" {
  form = PersonForm { ..with_never(each("11-6", "23", "23-25", "24-6", "night")), hours: "7-10" }
  expect form.read() fails Mistake { field: :never_hours, .. }
}

test "a range that can't be read is refused with an example for its own field" {
  expect with_hours("x").read() fails Mistake { message: "Type hours such as 09:00-17:30.", .. }
  expect with_never("x").read() fails Mistake { message: "Type hours such as 23:00-06:00.", .. }
}

test "Never hours are refused exactly if they share a clock minute with the working ones" {
  ranges = List.filled_by(64, index => DailyRange { start: index / 8 * 180, end: index % 8 * 180 })
  for shift in ranges {
    for range in ranges {
      form = PersonForm { ..with_never(range.text()), hours: shift.text(), days: "Wed" }
      if hours_in(range).any(hour => hours_in(shift).has(hour)) {
        expect form.read() fails Mistake { field: :never_hours, .. }
      } else {
        expect form.read().never_hours == range
      }
    }
  }
}

// The hours that a clock shows on its way from the start of a range to its end.
fn hours_in(range: DailyRange) -> List<Int> {
  var hours: List<Int> = [range.start / 60]
  while (hours[0] + hours.size) % 24 != range.end / 60 { hours.push((hours[0] + hours.size) % 24) }
  hours
}

test "a mistake is blamed on its field" {
  good = with_changes("")
  expect PersonForm { ..good, name: " " }.read() fails Mistake { field: :person_name, .. }
  expect PersonForm { ..good, hours: each("9", "9-25", "24-9") }.read() fails Mistake {
    field: :hours,
    ..,
  }

  expect PersonForm { ..good, days: "" }.read() fails Mistake { field: :days, .. }
  expect PersonForm { ..good, offset: each("", "+15") }.read() fails Mistake { field: :offset, .. }
}

test "a change that can't be right is refused" {
  changes = each(
    "2027-03-14 -4",
    "2027-02-30 02:00 -4",
    "2027-03-14 02:00 -5",
    "2027-03-14 02:00 -4, 2027-03-15 02:00 -5",
  )
  expect with_changes(changes).read() fails Mistake { field: :changes, .. }
}

test "the first and last days can have a change, at any offset" {
  form = with_changes("1970-01-01 00:00 -12, 2999-12-31 24:00 +14")
  expect PersonForm { ..form, offset: "+14" }.read().zone.changes.size == 2
}

test "a colleague with a change at the last midnight can be edited again" {
  saved = with_changes("2999-12-31 24:00 -4").read()
  expect PersonForm.of(saved).read() == saved
}

test "any clock change that the form accepts can be opened and saved again" (
  any_day: calendar.SupportedDay,
  any_time: calendar.ClockTime,
  offsets: [Offset; 2],
) {
  if offsets[0] == offsets[1] { return }
  date = each("1970-01-01", "{calendar.date_of(any_day)}", "2999-12-31")
  time = each("00:00", "{calendar.clock_text(any_time)}", "24:00")
  form = with_changes("{date} {time} {zones.offset_text(offsets[1])}")
  saved = PersonForm { ..form, offset: zones.offset_text(offsets[0]) }.read()
  expect PersonForm.of(saved).read() == saved
}

fn with_times(times: Str) -> MeetingForm {
  MeetingForm { title: "Sync", home: 0, first_date: "2027-01-12", times }
}

test "several times alternate, and may be on nearby days" {
  meeting = with_times("9, 5pm, Mon 23:00").read(none)
  expect meeting.turns == [540, 1020, -60] and meeting.times_text() == "09:00, 17:00, Mon 23:00"
  expect with_times("Wed 9").read(none).home_time(0) == helpers.at("2027-01-13 09:00")
}

test "a weekday before the first time is the first such day from the first date" {
  day = each(calendar.Weekday.all)
  meeting = with_times("{day.label} 9").read(none)
  expect calendar.weekday_of(meeting.first_day) == day and meeting.turns == [540]
  expect with_times("Mon 9, Sun 23").read(none).home_time(1) == helpers.at("2027-01-24 23:00")
}

test "any mix of weekdays is accepted, and each time is on the nearest such day to the first" {
  // A time with no weekday is on the first date's.
  prefixes = calendar.Weekday.all.map(day => "{day.label} ") + [""]
  first_date = helpers.at("2027-01-04 00:00") / 1440 + each(0..7)
  for choice in 0..8 * 8 * 8 {
    picks = [choice % 8, choice / 8 % 8, choice / 64]
    times = "{prefixes[picks[0]]}12:00, {prefixes[picks[1]]}00:00, {prefixes[picks[2]]}23:59"
    form = MeetingForm { ..with_times(times), first_date: "{calendar.date_of(first_date)}" }
    meeting = form.read(none)
    begins = meeting.home_day(0)
    expect first_date <= begins < first_date + 7
    for number, pick in picks {
      day = meeting.home_day(number)
      expect calendar.weekday_of(day)
        == (calendar.Weekday.all.get(pick) else calendar.weekday_of(first_date))
      expect (day - (begins + 7 * number)).abs() <= 3
      expect meeting.home_time(number) % 1440 == [720, 0, 1439][number]
    }
  }
}

test "opening a meeting's form and saving it changes nothing" (meeting: Meeting) {
  before = Meeting { ..meeting, title: "Sync" }.with_times(meeting.turns.map(turn => Int(turn)))
    else return
  expect MeetingForm.of(before).read(before) == before
}

test "a mistake in a meeting is blamed on its field" {
  good = with_times("9")
  expect MeetingForm { ..good, title: "" }.read(none) fails Mistake { field: :title, .. }
  expect MeetingForm { ..good, first_date: "12 Jan" }.read(none) fails Mistake {
    field: :first_date,
    ..,
  }

  expect with_times(each("", "9, x")).read(none) fails Mistake { field: :times, .. }
  too_late = MeetingForm { ..with_times("Wed 9"), first_date: "2999-12-31" }
  expect too_late.read(none) fails Mistake { field: :times, .. }
  expect MeetingForm { ..good, length: each("0", "1441") }.read(none) fails Mistake {
    field: :length,
    ..,
  }

  expect MeetingForm { ..good, every_weeks: each("0", "53") }.read(none) fails Mistake {
    field: :every_weeks,
    ..,
  }
}
