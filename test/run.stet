// Enters a small plan in the built program, and finds it there at the next start.
import ./driver { Program }

fn main() {
  var first = Program.start()
  first.press("cAna\t\t\t\t-3\r", "UTC-3")
  first.press("cChitra\t\t\t\t+5:30\r", "UTC+5:30")
  first.press("mSync\t\t\t18:00\r", "18:00 60 out")
  first.press("\x1b[D10\r", "18:30 60 out")
  first.quit()

  var second = Program.start()
  second.press("", "18:30 60 out")
  second.quit()
}
