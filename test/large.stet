// Opens, edits and rebalances a far larger table than anyone would type, and prints how long each
// takes.
import io
import ./driver { Program }
import ./keys { down }

const people_count = 40
const meeting_count = 100

fn person(index: Int, never_hours: Str) -> Text {
  offset = index % 24 * 60 - 660
  changes = List.filled_by(60, half_year => {
    at = (20_520 + half_year * 182 + index) * 1440
    "\{\"at\": {at}, \"offset\": {offset + (half_year + 1) % 2 * 60}}"
  })

  hours = `{"start": 540, "end": 1020, "days": ["monday", "tuesday", "wednesday", "thursday"]}`
  zone = "\{\"first_offset\": {offset}, \"changes\": [{changes.join(", ")}]}"
  times = "\"hours\": {hours}, \"never_hours\": {never_hours}"
  "\{\"name\": \"Person {index}\", {times}, \"zone\": {zone}}"
}

fn meeting_at(index: Int, home: Int, weekday: Int, time: Int, length: Int) -> Text {
  when = "\"first_day\": {20_458 + weekday}, \"turns\": [{time}], \"length\": {length}"

  // Most of 2026 was canceled, so there's a long list to look through for every later week.
  called_off = "\"called_off\": [{List.filled_by(50, number => "{number}").join(", ")}]"
  "\{\"title\": \"Call {index}\", \"home\": {home}, {when}, {called_off}}"
}

// Many of these clash, but they leave free times on the first one's day. The last has Saturday to
// itself and lasts a whole day, which is the slowest to find times for.
fn spread_meeting(index: Int) -> Text {
  if index == meeting_count - 1 { return meeting_at(index, 0, 5, 480, 1440) }
  meeting_at(index, index % people_count, index % 4, 480 + index * 5, 15)
}

// Each of these clashes with all the others, for everyone.
fn piled_meeting(index: Int) -> Text { meeting_at(index, 0, 0, 480, 1440) }

fn timed(edit program: Program, what: Str, keys: Str, text: Str) {
  began = Clock.monotonic()
  program.press(keys, text)
  Console.print("{what}: {Clock.monotonic() - began}")
}

fn start_with(meeting: fn(Int) -> Text, never_hours: Str) -> Program {
  people = List.filled_by(people_count, index => person(index, never_hours)).join(", ")
  meetings = List.filled_by(meeting_count, index => meeting(index)).join(", ")
  io.save("meetings.json", "\{\"people\": [{people}], \"meetings\": [{meetings}]}")
  Program.start()
}

fn with_spread_meetings() {
  var program = start_with(spread_meeting, "null")
  timed(edit program, "typing a time", "12:34\r", "Now 12:34")
  timed(edit program, "proposing", "p", "Free times")
  program.dismiss("Free times")
  timed(edit program, "99 rows down", down.repeat(99), "Call 99:")
  timed(edit program, "proposing for a whole day", "p", "airer")
  program.dismiss("airer")
  program.press("]", "(2 of 53)")
  program.quit()
}

fn with_piled_meetings() {
  var program = start_with(piled_meeting, `{"start": 1380, "end": 360}`)
  timed(edit program, "excusing someone when everything clashes", " ", "doesn't attend")
  timed(edit program, "going to a clash", "n", "Person 1: ")
  timed(edit program, "canceling a week", "o", "Canceled Call 0")
  timed(edit program, "finding that no time is free", "p", "No half hours on its day are free")
  program.quit()
}

fn main() {
  with_spread_meetings()
  with_piled_meetings()
}
