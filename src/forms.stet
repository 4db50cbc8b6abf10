// The text in the forms, and how it becomes a colleague or a meeting.
import unicode
import ./calendar { LocalTime }
import ./entry
import ./people { Hours, Person }
import ./zones { Change, Offset, Zone }

pub table Field | label: Str {
  person_name   | "Name"
  hours         | "Hours"
  days          | "Days"
  offset        | "UTC offset"
  changes       | "Clock changes"
}

// What's wrong with a form, and where.
pub data Mistake { field: Field, message: Text }

fn mistake(field: Field, message: Str) -> Mistake { Mistake { field, message } }

pub data PersonForm {
  name: Text = "",
  hours: Text = "09:00-17:00",
  days: Text = "Mon-Fri",
  offset: Text = "",
  changes: Text = "",
}

pub fn PersonForm.of(person: Person) -> PersonForm {
  PersonForm {
    name: person.name,
    hours: person.hours.times_text(),
    days: entry.weekdays_text(person.hours.days),
    offset: zones.offset_text(person.zone.first_offset),
    changes: List
      .filled_by(person.zone.changes.size, index => change_text(person.zone, index))
      .join(", "),
  }
}

// A change is written the way that governments announce it, by what the clock shows as it's
// changed.
fn change_text(zone: Zone, index: Size) -> Text {
  change = zone.changes[index]
  local = change.at + zone.offset_after(index)
  date = calendar.date_of(calendar.day_of(local))
  "{date} {calendar.clock_text(local)} {zones.offset_text(change.offset)}"
}

pub fn PersonForm.read(self) -> Person {
  name = unicode.trim(@name)
  if name.is_empty() { fail mistake(:person_name, "Type a name.") }

  (start, end) = read_hours(@hours) else fail mistake(:hours, "Type hours such as 09:00-17:30.")
  days = entry.weekdays(@days) else fail mistake(:days, "Type days such as Mon-Fri, or Mon, Wed.")
  first_offset = entry.offset(@offset)
    else fail mistake(:offset, "Type an offset from -12 to +14, such as -8 or +5:30.")

  Person { name, hours: Hours { start, end, days }, zone: read_zone(first_offset, @changes) }
}

fn read_hours(text: Str) -> (calendar.ClockTime, calendar.ClockTime)? {
  (from, to) = text.cut('-')
  (try entry.clock_time(from), calendar.clock_time_of(try entry.time_or_day_end(try to)))
}

// A clock change as it was typed.
data TypedChange { text: Str, local: LocalTime, offset: Offset }

fn read_change(text: Str) -> TypedChange? {
  [date, time, offset] = text.words().list() else return none
  local = calendar.midnight_of(try entry.date(date)) + try entry.time_or_day_end(time)
  TypedChange { text, local, offset: try entry.offset(offset) }
}

// The changes may be typed in any order.
fn read_zone(first_offset: Offset, text: Str) -> Zone {
  typed = entry.items(text).map(item => {
    read_change(item)
      else fail mistake(:changes, "\"{item}\" should look like 2027-03-14 02:00 -4.")
  })

  var zone = Zone.new(first_offset)
  for change in typed.sorted_by(change => change.local) {
    before = zone.offset_after(zone.changes.size)

    // This catches someone who gave today's offset, where the one before the first change belongs.
    if change.offset == before {
      fail mistake(
        :changes,
        "The offset is already {zones.offset_text(before)} before \"{change.text}\".",
      )
    }

    if not zone.add_change(Change { at: change.local - before, offset: change.offset }) {
      fail mistake(:changes, "\"{change.text}\" is within two days of the change before it.")
    }
  }

  zone
}
