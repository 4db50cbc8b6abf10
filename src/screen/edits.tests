// Excusing, removing and undoing.
import ../helpers { team_with, weekly }
import ../outlook
import ../plans { Plan }
import ./desks { Desk }
import ./reading { shows, status_text }
import ./samples { desk_for_two, desk_with_sync }
import /test/keys { down, escape, left, meeting_form, page_down, person_form, right, up }

// Each is a key or a short run of keys, so that a random list of them gets into every dialog.
const strokes: List<Text> = [
  up,
  down,
  left,
  right,
  "\r",
  "\t",
  escape,
  " ",
  "]",
  "[",
  page_down,
  "230\r",
  "130\r",
  "\rsun 1\r",
  "\rthu 23\r",
  "9",
  "c",
  "C",
  person_form("c", name: "Eve", offset: "+14"),
  person_form("C", never_hours: "23-6"),
  "m",
  "M",
  meeting_form("m", title: "Call", times: "9, 21"),
  "x",
  "xm",
  "xc",
  "u",
  "h",
  "n",
  "o",
  "p",
  "d",
  "e",
  "l",
]

test "Space excuses a colleague, whose time is still shown" {
  var desk = desk_with_sync()
  screen = desk.press("{right}{right} ")
  expect shows(screen, "16:00 (21:30) 03:00") and screen.contains("Chitra doesn't attend Sync.")
  expect not desk.press(right).contains("doesn't attend")
}

test "removals can be undone, one at a time" {
  var desk = desk_with_sync()
  expect desk.press("xc").contains("Ana's zone is the home of Sync")
  _ = desk.press("xm{right}{right}{right}xcxcxcxc x")
  expect desk.state.plan == Plan.new() and desk.state.mode is :table
  expect shows(desk.press("uu"), "Ana Ben") and desk.state.plan.people.size == 2
  expect desk.press("uuuu").contains("nothing to undo")
  expect desk.state.plan == desk_with_sync().state.plan
}

test "h at home and d with no question say so, and neither is an edit" {
  var desk = desk_for_two("2027-01-05 10:00")
  expect status_text(desk.press("{left}h")) == "Sync is already on this clock."
  expect status_text(desk.press("d"))
    == "No meeting's time is skipped or repeated in the coming year."
  expect status_text(desk.press("u")) == "There's nothing to undo."
}

test "Space, x and u each say what they did, and Esc removes nothing" {
  var desk = desk_for_two("2027-01-05 10:00")
  plan = desk.state.plan
  expect status_text(desk.press("  ")) == "Ben attends Sync."

  offer = desk.press("x")
  expect offer.contains("The meeting Sync") and offer.contains("The colleague Ben")
  _ = desk.press(escape)
  expect desk.state.plan == plan and desk.state.mode is :table

  expect status_text(desk.press("xc")) == "Removed Ben. Press u to undo."
  expect status_text(desk.press("u")) == "Undone."
  screen = desk.press("xm")
  expect screen.contains("Removed Sync. Press u to undo.")
  expect screen.contains("Press m to add a recurring meeting.")
}

test "whatever is pressed, the year matches the plan, and undo leads back" (choices: List<u8>) {
  original = team_with([weekly("Release", "2027-01-10 02:30"), weekly("Sync", "2027-01-04 01:00")])
  var desk = Desk(original)
  for choice in choices.first_items(30) {
    _ = desk.press(strokes[choice % strokes.size])
    expect desk.state.outlook.value == outlook.Outlook.of(desk.state.plan, desk.state.monday)
  }

  _ = desk.press(escape)
  _ = desk.press("u".repeat(desk.state.history.size))
  expect desk.state.plan == original
}
