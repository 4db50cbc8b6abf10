// Opens, edits and rebalances a far larger table than anyone would type, and prints how long each
// takes. The last meeting lasts a whole day, which is the slowest to find times for.
import io
import ./driver { Program }

const people_count = 40
const meeting_count = 100

fn person(index: Int) -> Text {
  offset = index % 24 * 60 - 660
  changes = List.filled_by(60, half_year => {
    at = (20_520 + half_year * 182 + index) * 1440
    "\{\"at\": {at}, \"offset\": {offset + (half_year + 1) % 2 * 60}}"
  })

  hours = `{"start": 540, "end": 1020, "days": ["monday", "tuesday", "wednesday", "thursday"]}`
  zone = "\{\"first_offset\": {offset}, \"changes\": [{changes.join(", ")}]}"
  "\{\"name\": \"Person {index}\", \"hours\": {hours}, \"zone\": {zone}}"
}

fn meeting(index: Int) -> Text {
  length = if index == meeting_count - 1 { 1440 } else { 60 }
  when = "\"first_day\": {20_458 + index % 4}, \"turns\": [{480 + index * 5}], \"length\": {length}"
  "\{\"title\": \"Call {index}\", \"home\": {index % people_count}, {when}}"
}

fn timed(edit program: Program, what: Str, keys: Str, text: Str) {
  began = Clock.monotonic()
  program.press(keys, text)
  Console.print("{what}: {Clock.monotonic() - began}")
}

fn main() {
  people = List.filled_by(people_count, person).join(", ")
  meetings = List.filled_by(meeting_count, meeting).join(", ")
  io.save("meetings.json", "\{\"people\": [{people}], \"meetings\": [{meetings}]}")

  var program = Program.start()
  timed(edit program, "typing a time", "12:34\r", "Now 12:34")
  timed(edit program, "proposing", "p", "airer")
  program.dismiss("airer")
  timed(edit program, "99 rows down", "\x1b[B".repeat(99), "Call 99:")
  timed(edit program, "proposing for a whole day", "p", "airer")
  program.dismiss("airer")
  program.press("]", "(2 of 53)")
  program.quit()
}
