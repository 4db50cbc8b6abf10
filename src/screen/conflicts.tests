// Clashes and Never hours, in the cells, the counts and their own strip.
import ../forms { PersonForm }
import ../helpers { weekly }
import ../look
import ../meetings { Meeting }
import ./desks { Desk, desk_for }
import ./reading { shows }
import ./samples { ana, bo, cy, dai, desk_with_handover, desk_with_standup, eve, fay, strip_with }
import /test/keys { down, right }

// The weeks of the Conflicts strip, on a screen that's 80 columns wide.
fn conflicts_strip(screen: Str) -> Str? {
  line = try screen.lines().first_where(line => line.starts_with(" Conflicts "))
  line[look.margin_width + 1..].trim_end()
}

test "a clock change makes two meetings clash, for whoever attends both" {
  var desk = desk_with_standup()
  expect desk.counts_after("") == ["#3", "#3"] and desk.state.outlook.totals == [0, 0]
  expect desk.state.outlook.conflict_weeks(each(0, 1)) == [10, 11, 43]
  expect shows(desk.press(""), "Standup #3 09:00 14:00")

  screen = desk.press("]".repeat(10))
  expect shows(screen, "Standup #3 09:00 13:00 clash")
  expect shows(screen, "Planning #3 (09:00) 13:00 clash")
  expect desk.counts_after("{right}{down} ") == ["", ""] and not desk.press("").contains("clash")
  expect desk.counts_after("u") == ["#3", "#3"]
}

test "a clock change puts someone in their Never hours, which changes no total or strip" {
  var before = desk_for([ana, dai], [weekly("Handover", "2027-01-05 15:00")])
  var desk = desk_with_handover()
  expect shows(desk.press("]".repeat(12)), "Handover #26 15:00 06:00 60 out")
  screen = desk.press("]")
  expect shows(screen, "Handover #26 15:00 05:00 never") and shows(screen, "⌂ Wed 7 Apr")
  expect desk.state.outlook.totals == [0, 3180] and before.counts_after("") == [""]
  expect desk.state.outlook.years == before.state.outlook.years
}

test "a clash counts whichever week the other occurrence is listed in, even outside the year" {
  (every_weeks, first, count) = each((1, "2027-01-04", "#53"), (2, "2027-01-11", ""))
  var desk = desk_for(
    [cy, bo],
    [
      Meeting { ..weekly("Relay", "2027-01-03 17:00"), every_weeks },
      Meeting { ..weekly("Kickoff", "{first} 09:30"), home: 1, every_weeks },
    ],
  )

  expect desk.counts_after("") == [count, count]
}

test "an undecided or canceled occurrence has no conflict, and a decided one goes by its start" {
  var desk =
    desk_for([ana], [weekly("Watch", "2027-01-10 02:30"), weekly("Backup", "2027-01-10 03:30")])
  expect desk.counts_after("") == ["?1", ""] and desk.counts_after("dl") == ["#1", "#1"]
  expect desk.counts_after(each("de", "dc")) == ["", ""]
}

test "a cell says never before clash, for the occurrence that it shows, even past the year" {
  first = each("2027-01-06 05:00", "2027-02-03 05:00", "2029-01-03 05:00")
  colleagues = [PersonForm { ..eve, never_hours: "23:00-06:00" }, fay]
  var desk = desk_for(colleagues, [weekly("One", first), weekly("Two", first)])
  expect desk.press("").lines().count(line => shows(line, "05:00 never 12:00 clash")) == 2
}

test "a meeting has a strip for its conflicts, for as long as it has any" {
  var desk = desk_with_standup()
  screen = desk.press("")
  expect conflicts_strip(screen) == strip_with("#", " ").trim_end()
  expect shows(screen, "Ana 0 {"·".repeat(53)}") and shows(screen, "Ben 0 {"·".repeat(53)}")
  expect conflicts_strip(desk.press("{right} ")) is none
}

test "the strip of conflicts stays when some people's strips don't fit" {
  var plan = desk_with_standup().state.plan
  for column in 2..each(8, 40) {
    plan.put_person(column, eve.read())
    plan.toggle_attendance(1, column)
  }

  var desk = Desk(plan)
  desk.session.resize((80, each(16, 18, 24)))
  screen = desk.press(each("", right.repeat(39)))
  expect conflicts_strip(screen) == strip_with("#", " ").trim_end()
  expect screen.contains("Everyone")
}
