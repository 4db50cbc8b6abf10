// Choosing a meeting's home with h.
import ../calendar
import ../helpers { Place, team_with, weekly }
import ../meetings { Meeting }
import ./desks { Desk }
import ./reading { shows }
import ./samples { MiddleWeek, desk_between, desk_with_sync }
import /test/keys { right }

test "h changes whose clock the meeting keeps" {
  var desk = desk_with_sync()
  expect shows(desk.press("{right}h"), "Tue 5 Jan Tue 5 Jan ⌂ Tue 5 Jan Wed 6 Jan")
  expect shows(desk.press("]".repeat(10)), "Sync 12:00 16:00 21:30")
}

test "h is accepted between any two places, and the row goes on showing the same instant" (
  pair: [Place; 2],
  weekday: calendar.Weekday,
  time: calendar.ClockTime,
  middle: MiddleWeek,
) {
  var desk = desk_between(pair, weekday, time)
  week = each(0, middle, 52)
  desk.state.week = week
  :at(start) = desk.shown_start() else return
  _ = desk.press("h")
  if desk.state.mode is :deciding(_, doubt) {
    _ = desk.press(if start == doubt.earlier { "e" } else { "l" })
  }

  expect desk.state.plan.meetings[0].home == 1
  desk.expect_moved(week, start)
}

test "h asks which is meant if the new home repeats the time" {
  var desk = Desk(team_with([weekly("Release", "2027-10-30 21:30")]))
  expect desk.press("{right}h").contains("On Ben's clock, 01:30 is repeated on Sun 31 Oct 2027.")
  expect shows(desk.press("l"), "21:30 60 out 01:30 2nd")
}

test "h is refused in a week whose home time is in doubt, even once that's decided" {
  var desk = Desk(team_with([weekly("Release", "2027-03-14 02:30")]))
  expect desk.press("{each("", "dl")}{right}h").contains("Choose the home in another week.")
  expect desk.state.plan.meetings[0].home == 0
}

test "if h puts the first occurrence in last week, the row shows the next one" {
  var desk = Desk(team_with([Meeting { ..weekly("Sync", "2027-01-04 09:00"), home: 3 }]))
  start = desk.shown_start()
  screen = desk.press("h")
  expect shows(screen, "Sun 10 Jan ⌂ Sun 10 Jan Mon 11 Jan Mon 11 Jan")
  expect screen.contains("That moved it into last week")
  expect desk.state.plan.occurrence(desk.state.plan.meetings[0], 0).start() == start
}
