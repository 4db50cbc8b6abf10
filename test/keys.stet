// What a terminal sends for each key, for the scripts beside this file and for the tests in src.

pub const up = "\x1b[A"
pub const down = "\x1b[B"
pub const left = "\x1b[D"
pub const right = "\x1b[C"
pub const home_key = "\x1b[H"
pub const page_up = "\x1b[5~"
pub const page_down = "\x1b[6~"
pub const escape = "\x1b"

// Ctrl-U, which empties a form's field.
pub const clear = "\x15"

// What a terminal sends when this text is pasted.
pub fn paste(text: Str) -> Text { "\x1b[200~{text}\x1b[201~" }

// Goes to this week of the coming year, counting from 0.
pub fn to_week(week: Size) -> Text { home_key + "]".repeat(week) }

// Opens a colleague's form with `key`, types in each field that's named, and presses Enter. What's
// typed is added to the field's text, unless it begins with `clear`.
pub fn person_form(
  key: Str,
  name: Str = "",
  hours: Str = "",
  days: Str = "",
  never_hours: Str = "",
  offset: Str = "",
  changes: Str = "",
) -> Text {
  key + fill([name, hours, days, never_hours, offset, changes])
}

// The same for a meeting's form, in which `home` takes `left` and `right`.
pub fn meeting_form(
  key: Str,
  title: Str = "",
  home: Str = "",
  first_date: Str = "",
  times: Str = "",
  length: Str = "",
  every_weeks: Str = "",
) -> Text {
  key + fill([title, home, first_date, times, length, every_weeks])
}

// Enter is pressed in the last field that's typed in.
fn fill(fields: [Str]) -> Text {
  last = fields.find_last_where(keys => keys != "") else panic("no field is named")
  "{fields[..last + 1].join("\t")}\r"
}
