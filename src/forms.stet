// The text in the forms, and how it becomes a colleague or a meeting.
import unicode
import ./calendar { Day, LocalTime }
import ./entry
import ./meetings { Interval, Meeting }
import ./people { DailyRange, Hours, Length, Person }
import ./zones { Change, Offset, Zone }

pub table Field | label: Str {
  person_name   | "Name"
  hours         | "Hours"
  days          | "Days"
  never_hours   | "Never"
  offset        | "UTC offset"
  changes       | "Clock changes"
  title         | "Title"
  home          | "Home zone"
  first_date    | "First date"
  times         | "Time"
  length        | "Minutes"
  every_weeks   | "Every (weeks)"
}

// What's wrong with a form, and where.
pub data Mistake { field: Field, message: Text }

fn mistake(field: Field, message: Str) -> Mistake { Mistake { field, message } }

pub data PersonForm {
  name: Text = "",
  hours: Text = "09:00-17:00",
  days: Text = "Mon-Fri",
  never_hours: Text = "",
  offset: Text = "",
  changes: Text = "",
}

pub fn PersonForm.of(person: Person) -> PersonForm {
  PersonForm {
    name: person.name,
    hours: person.hours.shift.text(),
    days: entry.weekdays_text(person.hours.days),
    never_hours: person.never_hours?.text() else "",
    offset: zones.offset_text(person.zone.first_offset),
    changes: List
      .filled_by(person.zone.changes.size, index => change_text(person.zone, index))
      .join(", "),
  }
}

// A change is written the way that governments announce it, by what the clock shows as it's
// changed.
fn change_text(zone: Zone, index: Size) -> Text {
  change = zone.changes[index]
  local = change.at + zone.offset_after(index)
  (day, offset) = (calendar.day_of(local), zones.offset_text(change.offset))

  // The midnight that ends the last supported day can only be typed as 24:00.
  if calendar.clock_time_of(local) == 0 and calendar.SupportedDay.of(day) is none {
    return "{calendar.date_of(day - 1)} 24:00 {offset}"
  }

  "{calendar.date_of(day)} {calendar.clock_text(local)} {offset}"
}

pub fn PersonForm.read(self) -> Person {
  name = unicode.trim(@name)
  if name.is_empty() { fail mistake(:person_name, "Type a name.") }

  shift = hours_field.read(@hours)
  days = entry.weekdays(@days) else fail mistake(:days, "Type days such as Mon-Fri, or Mon, Wed.")
  never_hours = read_never_hours(@never_hours, shift)
  first_offset = entry.offset(@offset)
    else fail mistake(:offset, "Type an offset from -12 to +14, such as -8 or +5:30.")

  Person {
    name,
    hours: Hours { shift, days },
    never_hours,
    zone: read_zone(first_offset, @changes),
  }
}

fn read_never_hours(text: Str, shift: DailyRange) -> DailyRange? {
  if unicode.trim(text).is_empty() { return none }
  range = never_field.read(text)
  if range.overlaps(shift) {
    fail mistake(:never_hours, "Never can't overlap Hours, which are {shift.text()}.")
  }

  range
}

// A field that takes a range of clock times, and the words in which it's refused.
data RangeField { field: Field, example: Text, if_ambiguous: Text }

const hours_field = RangeField {
  field: :hours,
  example: "09:00-17:30",
  if_ambiguous: "Type 09:00-17:00 or 9am-5pm, or two digits for a shift that ends the next morning.",
}

const never_field = RangeField {
  field: :never_hours,
  example: "23:00-06:00",
  if_ambiguous: "Type 23:00-06:00 or 11pm-6am, since that end could be am or pm.",
}

fn RangeField.read(self, text: Str) -> DailyRange {
  (from, rest) = text.cut('-')
  to = rest else ""
  (some(start), some(end)) = (entry.clock_time(from), entry.time_or_day_end(to))
    else fail mistake(@field, "Type hours such as {@example}.")

  // "9-5" may end that afternoon or the next morning, so it isn't guessed.
  if start < 13 * 60 and end <= start and entry.has_bare_hour(to) {
    fail mistake(@field, @if_ambiguous)
  }

  DailyRange { start, end: calendar.clock_time_of(end) }
}

// A clock change as it was typed.
data TypedChange { text: Str, local: LocalTime, offset: Offset }

fn read_change(text: Str) -> TypedChange? {
  [date, time, offset] = text.words().list() else return none
  local = calendar.midnight_of(try entry.date(date)) + try entry.time_or_day_end(time)
  TypedChange { text, local, offset: try entry.offset(offset) }
}

// The changes may be typed in any order.
fn read_zone(first_offset: Offset, text: Str) -> Zone {
  typed = entry.items(text).map(item => {
    read_change(item)
      else fail mistake(:changes, "\"{item}\" should look like 2027-03-14 02:00 -4.")
  })

  var zone = Zone.new(first_offset)
  for change in typed.sorted_by(change => change.local) {
    before = zone.offset_after(zone.changes.size)

    // This catches someone who gave today's offset, where the one before the first change belongs.
    if change.offset == before {
      fail mistake(
        :changes,
        "The offset is already {zones.offset_text(before)} before \"{change.text}\".",
      )
    }

    if not zone.add_change(Change { at: change.local - before, offset: change.offset }) {
      fail mistake(:changes, "\"{change.text}\" is within two days of the change before it.")
    }
  }

  zone
}

pub data MeetingForm {
  title: Text = "",
  home: Size,
  first_date: Text,
  times: Text = "",
  length: Text = "60",
  every_weeks: Text = "1",
}

pub fn MeetingForm.new(home: Size, first_day: Day) -> MeetingForm {
  MeetingForm { home, first_date: "{calendar.date_of(first_day)}" }
}

pub fn MeetingForm.of(meeting: Meeting) -> MeetingForm {
  MeetingForm {
    ..MeetingForm.new(meeting.home, meeting.first_day),
    title: meeting.title,
    times: meeting.times_text(),
    length: "{meeting.length}",
    every_weeks: "{meeting.every_weeks}",
  }
}

// The form doesn't show absences, decisions or the occurrences that are called off, so those are
// kept from the meeting that's `edited`.
pub fn MeetingForm.read(self, edited: Meeting?) -> Meeting {
  // It begins less than a week after its first date, and never before that.
  claim if succeeds {
    entry.date(@first_date) is some(day) and day * 1440 <= result.due_time(0) < (day + 7) * 1440
  }

  // An answer is kept exactly if the edit leaves its question alone.
  claim if succeeds {
    every decision: meetings.Decision {
      result.decisions.has(decision)
        == (edited is some(before)
          and before.decisions.has(decision)
          and meetings.keeps_question(before, result, decision.doubt.local))
    }
  }

  // What's called off stays so, unless it now begins on another date or has another interval.
  claim if succeeds {
    if edited is some(before)
        and result.due_time(0).floor_div(1440) == before.due_time(0).floor_div(1440)
        and result.every_weeks == before.every_weeks {
      result.called_off == before.called_off
    } else {
      result.called_off.is_empty()
    }
  }

  title = unicode.trim(@title)
  if title.is_empty() { fail mistake(:title, "Type a title.") }

  first_day = entry.date(@first_date)
    else fail mistake(:first_date, "Type a date such as 2027-01-12, from 1970 to 2999.")
  times = read_times(first_day, @times)
    else fail mistake(:times, "Type a time such as 09:30, or several to alternate.")
  length =
    read_length(@length) else fail mistake(:length, "Type a number of minutes, from 1 to 1440.")
  every_weeks = read_interval(@every_weeks)
    else fail mistake(:every_weeks, "Type a number of weeks, from 1 to 52.")

  meeting = Meeting {
    title,
    home: @home,
    first_day,
    turns: [0],
    length,
    every_weeks,
    absent: edited?.absent else [],
    called_off: [],
  }

  var timed = meeting.with_times(times) else fail mistake(:times, out_of_reach)
  before = edited else return timed

  // From another date or at another interval, the same numbers would be other weeks.
  if timed.home_day(0) == before.home_day(0) and every_weeks == before.every_weeks {
    timed.called_off = before.called_off
  }

  timed.with_answers_of(before)
}

pub const out_of_reach = "Keep a meeting's times within three days of its first, from 1970 to 2999."

fn read_length(text: Str) -> Length? { Length.of(try text.trim().to_int()) }

fn read_interval(text: Str) -> Interval? { Interval.of(try text.trim().to_int()) }

// Returns at least one time, in minutes from the start of `day`. The first is on the first day from
// then that has its weekday, and each of the others on the nearest to that one.
fn read_times(day: Day, text: Str) -> List<Int>? {
  claim if result is some(times) { times.size > 0 and 0 <= times[0] < 7 * 1440 }

  // No mix of weekdays is too far apart for a meeting.
  claim if result is some(times) {
    times.all(time => -3 <= time.floor_div(1440) - times[0].floor_div(1440) <= 3)
  }

  var typed = List<LocalTime>()
  for item in entry.items(text) { typed.push(try entry.time_near(day, item)) }

  first_day = calendar.nearest(day + 3, calendar.weekday_of(calendar.day_of(try typed.first())))
  typed.map(local => {
    own_day = calendar.nearest(first_day, calendar.weekday_of(calendar.day_of(local)))
    calendar.midnight_of(own_day - day) + calendar.clock_time_of(local)
  })
}
