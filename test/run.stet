// Enters a small plan in the built program, and finds it there at the next start.
import ./driver { Program }
import ./keys { left, meeting_form, person_form }

fn main() {
  var first = Program.start()
  first.press(person_form("c", name: "Ana", offset: "-3"), "UTC-3")
  first.press(person_form("c", name: "Chitra", offset: "+5:30"), "UTC+5:30")
  first.press(meeting_form("m", title: "Sync", times: "18:00"), "18:00 60 out")
  first.press("{left}10\r", "18:30 60 out")
  first.quit()

  var second = Program.start()
  second.press("", "18:30 60 out")
  second.quit()
}
