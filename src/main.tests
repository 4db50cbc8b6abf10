// These tests run the real main on a fake terminal. Time is simulated, so waiting takes no time.
import sockets { FakeSignals }
import system { FakeDisk, FakeEnv, FakeLog, FakeStdin, FakeStdout }
import tasks
import unix { FakeTerminal }
import extra/tui
import ./forms
import ./helpers { team_with }
import ./plans
import /test/keys { clear, escape, left, meeting_form, person_form }

with Env = FakeEnv.new(),
  Fs, Disk, FileInfo, FileControl = FakeDisk.new(),
  Log = FakeLog.new(),
  Signals = FakeSignals.new(),
  Stdin = FakeStdin { input: [], stays_open: true },
  Stdout, Console = FakeStdout.new(),
  Terminal = FakeTerminal.new()

const add_eve = person_form("c", name: "Eve", offset: "+2")

fn saved_names() -> List<Text> {
  storage.load("meetings.json").people.map(person => person.name)
}

// Runs main while another program saves four colleagues in the same file, at one second.
fn main_beside_a_rival() -> u8 {
  (code, _) = tasks.all(main, () => {
    _ = tasks.sleep(1s)
    io.save("meetings.json", storage.encode(team_with([])))
  })

  code
}

// Runs main, which has to succeed, and returns what was on the screen after this long.
fn screen_after(wait: Duration) -> Text {
  Stdout.out.clear()
  (code, drawn) = tasks.all(main, () => {
    _ = tasks.sleep(wait)
    copy Stdout.out
  })

  expect code == 0
  var screen = tui.Pane.new(80, 24, 0)
  _ = screen.push(drawn)
  screen.frame(0).text()
}

test "q quits, and the terminal is put back" {
  // If the q were lost, the program would rightly keep running.
  run_as_written()
  Stdin.after(1s, "]")
  Stdin.after(2s, "q")
  expect main() == 0 and Terminal.mode is :normal
  expect Stdout.out.contains("Week of")
}

test "Ctrl-C isn't a success" {
  run_as_written()
  Stdin.after(1s, "\x03")
  expect main() == 130
}

test "after SIGTERM, the terminal is put back and the last edit is saved" {
  run_as_written()  // If the signal were lost, the program would rightly keep running.
  Stdin.after(990ms, add_eve)
  Signals.after(1s, :term)
  _ = main()
  expect Terminal.mode is :normal and Signals.exit_signal == :term
  expect saved_names() == ["Eve"]
}

test "it says so if there's no terminal" {
  Terminal.attached = false
  expect main() == 1 and Log.lines.any(line => line.contains("can't use the terminal"))
}

test "the plan is there at the next start" {
  run_as_written()
  Stdin.after(1s, "{add_eve}q")
  expect main() == 0
  Stdin.after(1s, person_form("c", name: "Finn", offset: "-3") + "q")
  expect main() == 0 and saved_names() == ["Eve", "Finn"]
}

test "a plan is kept in the file that's named, and not in meetings.json" {
  run_as_written()
  Env.arguments = ["team.json"]
  Stdin.after(1s, "{add_eve}q")
  expect screen_after(500ms).contains("Press c to add a colleague")
  expect Fs.files.has("team.json") and not Fs.files.has("meetings.json")

  Stdin.after(1s, "q")
  screen = screen_after(500ms)
  expect screen.contains("Eve") and screen.contains("UTC+2")
}

test "Never hours are there at the next start" {
  run_as_written()
  Stdin.after(1s, person_form("c", name: "Eve", never_hours: "11pm-6am", offset: "0") + "q")
  expect main() == 0
  Stdin.after(1s, "C")
  Stdin.after(2s, "\x03")
  expect main() == 130 and Stdout.out.contains("Edit colleague")
  expect forms.PersonForm.of(storage.load("meetings.json").people[0]).never_hours == "23:00-06:00"
}

test "Alt-Enter starts a new line of clock changes, and doesn't throw the form away" {
  run_as_written()
  changes = "2027-04-30 00:00 +3\x1b\r2027-10-29 00:00 +2"
  Stdin.after(1s, person_form("c", name: "Eve", offset: "+2", changes: changes))
  Stdin.after(2s, "\x03")
  _ = main()
  expect storage.load("meetings.json").people.map(person => person.zone.changes.size) == [2]
}

test "no key that's pressed with Alt loses what's in a form, or reaches the table behind it" {
  run_as_written()
  key = each("abcdefghijklmnopqrstuvwxyz0123456789 .\r\x7f".char_list())

  // It's pressed in the empty list of clock changes, where it has nothing to delete.
  Stdin.after(1s, add_eve + person_form("c", name: "Finn", offset: "-3", changes: "\x1b{key}"))
  Stdin.after(2s, "\x03")
  expect main() == 130 and saved_names() == ["Eve", "Finn"]
}

test "Esc by itself closes a form" {
  run_as_written()
  Stdin.after(1s, add_eve.trim_suffix("\r") + escape)
  Stdin.after(1200ms, "q")
  expect main() == 0 and saved_names().is_empty()
}

// A test begins at 09:00 UTC on Monday 1 March 2027, when it's still Sunday for Sam.
const add_sam = person_form("c", name: "Sam", offset: "-11")

// The first date that a new meeting is given after these keys, which is this week's Monday.
fn monday_after(keys: Str) -> Text {
  Stdin.after(1s, keys)
  Stdin.after(2s, meeting_form("m", title: "Sync", times: "9") + "q")
  expect main() == 0
  calendar.day_text(storage.load("meetings.json").meetings[0].first_day)
}

test "the year goes by the first colleague's clock as soon as they're added" {
  run_as_written()
  expect monday_after(add_sam) == "Mon 22 Feb"
}

test "the new week is drawn without waiting for another key" {
  run_as_written()
  Stdin.after(1s, add_sam)
  Stdin.after(2s, "q")
  expect screen_after(1100ms).contains("Week of Mon 22 Feb 2027")
}

test "whichever edit changes the first colleague's clock, the year follows at once" {
  run_as_written()
  (keys, monday) = each(
    (add_eve + person_form("C", offset: "{clear}-11"), "Mon 22 Feb"),
    ("{add_eve}{add_sam}{left}xc", "Mon 22 Feb"),
    ("{add_sam}{add_eve}{left}xc", "Mon 1 Mar"),
    ("{add_sam}{add_eve}{left}xcu", "Mon 22 Feb"),
    ("{add_eve}{add_sam}", "Mon 1 Mar"),
  )
  expect monday_after(keys) == monday
}

test "the year moves on at midnight with no key pressed, or once an open dialog has closed" {
  run_as_written()
  (before, after) = each(("", ""), ("x", "\x1b"))
  Stdin.after(1s, add_sam)
  Stdin.after(1h, before)
  Stdin.after(2h + 90s, after)
  Stdin.after(2h + 91s, meeting_form("m", title: "Sync", times: "9") + "q")
  expect main() == 0
  expect calendar.day_text(storage.load("meetings.json").meetings[0].first_day) == "Mon 1 Mar"
}

test "a plan that can't be saved says so, and is printed at the end" {
  run_as_written()
  Fs.free_bytes = 0
  Stdin.after(1s, add_eve)
  Stdin.after(2s, "q")
  expect main() == 1
  expect Stdout.out.contains("Not saved") and Stdout.out.contains(`"name": "Eve"`)
}

test "a save that failed is tried again, with no key pressed" {
  run_as_written()
  Fs.free_bytes = 0
  Stdin.after(1s, add_eve)
  Stdin.after(4s, "q")
  (code, names) = tasks.all(main, () => {
    _ = tasks.sleep(2s)
    Fs.free_bytes = 1_000_000
    _ = tasks.sleep(1s)
    saved_names()
  })

  expect Stdout.out.contains("Not saved") and code == 0 and names == ["Eve"]
}

test "an edit that's undone after its save failed doesn't stay in the file" {
  run_as_written()
  storage.save("meetings.json", team_with([]), plans.Plan.new())

  // The file is replaced, and then its folder can't be synced.
  Fs.syncs_before_failure = 1
  Stdin.after(1s, "xc")
  Stdin.after(3s, "uq")
  (code, _) = tasks.all(main, () => {
    _ = tasks.sleep(2s)
    expect saved_names() == ["Ben", "Chitra", "Dai"]
    _ = tasks.sleep(999ms)
    Fs.syncs_before_failure = none
  })

  expect code == 0 and saved_names() == ["Ana", "Ben", "Chitra", "Dai"]
}

test "a file that stops being a plan is left alone, and the plan is printed" {
  run_as_written()
  Stdin.after(2s, add_eve)
  Stdin.after(3s, "Wq")
  (code, _) = tasks.all(main, () => {
    _ = tasks.sleep(1s)
    io.save("meetings.json", "shopping list")
  })

  expect code == 1 and io.read_text("meetings.json") == "shopping list"
  expect Stdout.out.contains("Not saved") and Stdout.out.contains(`"name": "Eve"`)
}

test "an empty file starts a new plan" {
  run_as_written()
  Fs.files["meetings.json"] = []
  Stdin.after(1s, "{add_eve}q")
  expect main() == 0 and saved_names() == ["Eve"]
}

test "a file that isn't a plan is left alone" {
  run_as_written()
  Fs.files["meetings.json"] = copy each("shopping list", `{"name": "my-app"}`).bytes
  before = Fs.files["meetings.json"]
  expect main() == 1 and Fs.files["meetings.json"] == before
}

test "another program's plan is overwritten only when the user says so" {
  run_as_written()
  (keys, code, names) = each(
    ("q", 1, "Ana Ben Chitra Dai"),
    ("Rq", 0, "Ana Ben Chitra Dai"),
    ("Wq", 0, "Eve"),
    ("Ruq", 0, "Eve"),
  )
  Stdin.after(2s, add_eve)
  Stdin.after(3s, keys)
  expect main_beside_a_rival() == code and saved_names().join(" ") == names
  expect Stdout.out.contains("changed elsewhere")
}

test "W overwrites only while that's offered, and never from inside a time" {
  run_as_written()
  (keys, code, times) = each(
    ("wed 10\rq", 1, ""),
    ("\rWed 10\rq", 1, ""),
    ("Wq", 0, "Mon 1 Mar 09:00"),
    ("WWed 10\rq", 0, "Wed 3 Mar 10:00"),
  )

  Stdin.after(2s, add_eve + meeting_form("m", title: "Sync", times: "9"))
  Stdin.after(3s, keys)
  expect main_beside_a_rival() == code
  saved = storage.load("meetings.json").meetings
  expect saved.map(row => "{calendar.day_text(row.first_day)} {row.times_text()}").join("") == times
}

test "a canceled week is there at the next start" {
  run_as_written()
  Stdin.after(1s, add_eve + meeting_form("m", title: "Sync", times: "9") + "]oq")
  expect main() == 0
  Stdin.after(1s, "]")
  Stdin.after(2s, "o")
  Stdin.after(3s, "q")
  expect storage.load("meetings.json").meetings[0].called_off == [1]
  expect main() == 0 and storage.load("meetings.json").meetings[0].called_off.is_empty()
}
