// The forms for a colleague and for a meeting.
import ../helpers { team_with, weekly }
import ../plans { Plan }
import ./desks { Desk }
import ./reading { shows }
import ./samples { desk_with_rota, desk_with_sync }
import /test/keys { clear, escape, meeting_form, person_form, right, to_week }

test "a colleague is added with a form" {
  var desk = desk_with_sync()
  screen = desk.press(
    person_form(
      "c",
      name: "Eve",
      hours: "{clear}8-16",
      offset: "+2",
      changes: "2027-04-30 00:00 +3",
    )
  )
  expect shows(screen, "Ben Chitra Dai Eve") and shows(screen, "03:00 60 out 18:00 60 out")
}

test "a form with a mistake stays open, at the field to mend" {
  var desk = Desk(Plan.new())
  expect desk.press("cEve\r").contains("Type an offset from -12 to +14")
  expect shows(desk.press("+2\r"), "UTC+2")
}

test "hours such as 9-5 are refused, and the form stays open at Hours" {
  var desk = desk_with_sync()
  typed = each("9-5", "8:30-5:30", "9am-5", "9-9")
  screen = desk.press(person_form("c", name: "Eve", hours: "{clear}{typed}", offset: "+2"))
  expect desk.state.plan == desk_with_sync().state.plan
  expect screen.contains("Type 09:00-17:00 or 9am-5pm, or two digits for a shift that ends the")
  expect screen.contains("morning.") and screen.contains("Esc cancel")
  expect shows(desk.press("{clear}8-16\r"), "09:00-17:00 08:00-16:00")
}

test "Never is refused with a reason, and the form stays open there" {
  (typed, reason) = each(
    ("22:00-09:30", "Never can't overlap Hours, which are 09:00-17:00."),
    ("12:00-13:00", "Never can't overlap Hours"),
    ("00:00-00:00", "Never can't overlap Hours"),
    ("11-6", "Type 23:00-06:00 or 11pm-6am"),
  )

  var desk = Desk(Plan.new())
  screen = desk.press(person_form("c", name: "Eve", never_hours: typed, offset: "0"))
  expect screen.contains(reason) and screen.contains("Esc cancel")
  expect desk.state.plan == Plan.new()
  _ = desk.press("{clear}17:00-09:00\r")
  expect desk.state.plan.people[0].never_hours?.text() == "17:00-09:00"
}

test "Hours that reach into Never are refused, until Never is changed or blanked" {
  var desk = Desk(Plan.new())
  screen = desk.press(
    person_form("c", name: "Eve", never_hours: "11pm-6am", offset: "0")
      + person_form("C", hours: "{clear}05:00-13:00")
  )
  expect screen.contains("Never can't overlap Hours, which are 05:00-13:00.")
  expect shows(desk.press("{clear}{each("", "23-5")}\r"), "05:00-13:00")
    and desk.state.mode is :table
}

test "editing the home colleague's offset keeps the meeting's clock time" {
  var desk = desk_with_sync()
  screen = desk.press(person_form("C", offset: "{clear}-6", changes: clear))
  expect shows(screen, "Sync 11:00 17:00")
}

test "Esc leaves a colleague as they were" {
  var desk = desk_with_sync()
  _ = desk.press("Cqx{escape}")
  expect desk.state == desk_with_sync().state and not desk.session.has_quit()
}

test "a meeting is added with a form, in the home zone that's chosen there" {
  var desk = desk_with_sync()
  screen = desk.press(
    meeting_form(
      "m",
      title: "Design",
      home: "{right}{right}",
      times: "Tue 14:30",
      length: "{clear}45",
    )
  )
  expect shows(screen, "Design 04:00 45 out 09:00 14:30 20:00 45 out")
  expect shows(screen, "45 min/week Tue 5 Jan Tue 5 Jan Tue 5 Jan ⌂")
}

test "a new meeting on Fridays begins on the Friday after its first date" {
  var desk = Desk(team_with([]))
  screen =
    desk.press("]]" + meeting_form("m", title: "Retro", times: "Fri 10", every_weeks: "{clear}2"))
  expect screen.contains("Week of Mon 18 Jan") and shows(screen, "60 min/2 wk Fri 22 Jan ⌂")
}

test "the arrows move through a field's text without changing the home zone" {
  var desk = desk_with_sync()
  _ = desk.press("M{right} up\r")
  expect desk.state.plan.meetings == [weekly("Sync up", "2027-01-05 11:00")]
}

test "the first meeting needs a colleague" {
  var desk = Desk(Plan.new())
  expect desk.press("MCm").contains("New colleague")
}

test "a new meeting can alternate between Thursday and Friday, or any other two days" {
  (times, days) = each(
    ("Thu 17:00, Fri 09:00", [7, 15, 21, 29]),
    ("Fri 09:00, Thu 17:00", [8, 14, 22, 28]),
    ("Tue 09:00, Fri 17:00", [5, 15, 19, 29]),
    ("Tue 09:00, Sat 09:00", [5, 9, 19, 23]),
  )

  var desk = desk_with_rota("2027-01-04", times, 1)
  expect desk.state.mode is :table
  for week, day in days { expect shows(desk.press(to_week(week)), " {day} Jan ⌂") }
}
