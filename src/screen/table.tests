// What the table's cells and counts say, and how the screen fits its terminal.
import extra/tui { Style }
import ../forms { PersonForm }
import ../helpers { person, team_with, weekly }
import ../look
import ../meetings { Meeting }
import ../people
import ./desks { Desk, desk_for }
import ./reading { shows }
import ./samples { ana, ben, desk_with_early_call, desk_with_standup, desk_with_sync, eve, fay }
import /test/keys { down, left, person_form, right, to_week }

type Width = Int where 40 <= it <= 120

test "a row has each colleague's time and date" {
  var desk = desk_with_sync()
  january = desk.press("")
  expect shows(january, "Sync 11:00 16:00 21:30 60 out 03:00 60 out")
  expect shows(january, "60 min/week Tue 5 Jan ⌂ Tue 5 Jan Tue 5 Jan Wed 6 Jan")
  expect shows(desk.press("]".repeat(9)), "UTC-5→-4 UTC+0 UTC+5:30 UTC+11")
  expect shows(desk.press("]"), "Sync 11:00 15:00 20:30 60 out 02:00 60 out")
}

test "a cell is red if it's pushed out or in conflict, and yellow if it's just outside hours" {
  // Ben is pushed out on 16 March, but a row that shows that call early is dim, and not red.
  early = Meeting { ..weekly("Early", "2027-01-05 04:00"), every_weeks: 2 }
  var desk = desk_for([ana, ben], [early])
  (keys, text, style) = each(
    ("", "09:00", look.plain),
    ("", "04:00 60 out", Style { ..look.outside, reverse: true }),
    (to_week(9), "08:00 60 out", Style { ..look.outside, dim: true }),
    (to_week(10), "08:00 60 out", look.error),
    (to_week(10) + "o", "canceled", look.muted),
    (to_week(10) + "{right} {left}", "(08:00)", look.muted),
    (person_form("C", never_hours: "23:00-06:00") + right, "04:00 never", look.conflict),
  )

  expect desk.frame_after(keys).runs()[5].any(run => run.text.contains(text) and run.style == style)
}

test "a cell that has no room for its minutes outside still says that it's out" {
  meeting = Meeting { ..weekly("Release", "2027-11-07 06:30"), home: 1, length: 120 }
  var desk = Desk(team_with([meeting]))
  expect shows(desk.press(""), "01:30 2nd out 06:30 120 out")
  desk.session.resize((120, 24))
  expect shows(desk.press(""), "01:30 2nd 120 out 06:30 120 out")
}

test "a cell's time and its minutes outside are never cut short" (
  length: people.Length,
  width: Width,
) {
  // It's the weekend for Ana, so every minute is outside her hours.
  (in_london, time) = each(("05:30", "01:30 1st"), ("06:30", "01:30 2nd"), ("07:30", "02:30"))
  meeting = Meeting { ..weekly("Release", "2027-11-07 {in_london}"), home: 1, length }
  var desk = Desk(team_with([meeting]))
  desk.session.resize((width, 24))
  row = desk.press("").lines()[5]
  expect shows(row, "{time} {length} out") or shows(row, "{time} out")
  expect not row.contains("…")
}

test "a conflict in a repeated hour is never cut short" (width: Width) {
  meeting = Meeting { ..weekly("Release", "2027-11-07 06:30"), home: 1 }
  (never_hours, word) = each(("23:00-06:00", "never"), ("", "clash"))
  var desk = desk_for([PersonForm { ..ana, never_hours }, ben, eve, fay], [meeting, meeting])
  desk.session.resize((width, 24))
  row = desk.press("").lines()[5]
  expect shows(row, "01:30 2nd {word}") and not row.contains("…")
}

test "nobody is shown a guess at a skipped time" {
  var desk = Desk(team_with([weekly("Release", "2027-01-10 02:30")]))
  expect shows(desk.press("]".repeat(9)), "Release ?1 02:30 ? ? ? ?")
}

test "the count of weeks to decide comes before conflicts, and that before the others" {
  sleeper = PersonForm { ..ana, never_hours: "23:00-06:00" }
  var undecided = desk_for([sleeper], [weekly("Watch", "2027-01-10 02:30")])
  expect undecided.counts_after("") == ["?1"] and undecided.counts_after("dc") == ["#52"]

  // The first pushes Ben out in three weeks, and the second is once in Ana's repeated hour.
  var desk = desk_for(
    [ana, ben],
    [
      weekly("Early", "2027-01-05 04:00"),
      Meeting { ..weekly("Release", "2027-01-10 06:30"), home: 1 },
    ],
  )

  expect desk.counts_after("") == ["!3", "=1"]
  expect desk.counts_after(person_form("C", never_hours: "23:00-06:00")) == ["#53", "#53"]
}

test "a table that's larger than the screen follows the cursor" {
  var plan = team_with(List.filled_by(20, row => weekly("Call {row + 1}", "2027-01-05 09:00")))
  plan.put_person(4, person("Eve", "Africa/Cairo"))
  var desk = Desk(plan)
  expect shows(desk.press(""), "Colleagues 1-4/5 Ana Ben Chitra Dai")
  screen = desk.press(right.repeat(9) + down.repeat(30))
  expect shows(screen, "Colleagues 2-5/5 Ben Chitra Dai Eve")
    and shows(screen, "Call 20 #53 14:00 clash")
}

test "the heading says which meetings are on the screen" {
  first = weekly("Call", "2027-01-05 09:00")
  rows = List.filled_by(20, row => Meeting { ..first, turns: [9 * 60 + 15 * row], length: 15 })
  var desk = desk_for([ana, ben], rows)
  expect desk.press("").contains("Meetings 1-4/20")
  expect desk.press(down.repeat(19)).contains("Meetings 17-20/20")
}

test "the screen can be any size" {
  var desk = each(desk_with_early_call(), desk_with_standup())
  desk.session.resize((each(0, 1, 23, 40, 200), each(0, 1, 8, 14, 60)))
  _ = desk.press("n{right}")
  _ = desk.press("M")
}

test "the key lines show every key at 80 columns" {
  var desk = desk_with_sync()
  expect desk.press("").lines().last_items(2).map(line => line.trim()) == [
    "←↑↓→ move  [ ] week  0-9 time  h home zone  n next trouble  p propose  o cancel",
    "c/C add/edit colleague  m/M meeting  Space attend  x remove  u undo  q quit",
  ]
}
