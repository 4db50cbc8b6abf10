// Which occurrence a row shows, when it's held in one week and listed in another or not at all.
import ../calendar
import ../helpers { team_with, weekly }
import ../look
import ../meetings { Meeting }
import ./desks { Desk, desk_for }
import ./reading { dialog_line, shows, totals_on }
import ./samples { desk_with_rota, eve }
import /test/keys { clear, meeting_form, right, to_week }

type Shift = Int where -3 <= it <= 3

// A meeting whose other times are up to three days from its first.
data Rota {
  first_day: Int where -14 <= it < 21,
  shifts: [Shift; 2],
  turn_count: Int where 1 <= it <= 3,
  every_weeks: Int where 1 <= it <= 3,
}

test "a meeting that isn't held this week shows its next time" {
  var desk = Desk(team_with([Meeting { ..weekly("Review", "2027-01-05 09:00"), every_weeks: 2 }]))
  expect shows(desk.press("]"), "not this week; next: Tue 19 Jan ⌂")
}

test "a row shows a time that falls after the weekend in both weeks, and o cancels that one" {
  var desk = desk_with_rota("2027-01-08", "17:00, Mon 09:00", 2)
  expect shows(desk.press("]"), "not this week; next: Mon 25 Jan")
  expect shows(desk.press("]"), "held next week: Mon 25 Jan")
  expect shows(desk.press("]"), "60 min/2 wk, 2 times Mon 25 Jan")

  screen = desk.press("o")
  expect screen.contains("Canceled Rota on Mon 25 Jan.") and totals_on(screen) == ["840", "840"]
  expect desk.canceled_weeks() == [2] and shows(desk.press("]"), "Rota 17:00")
}

test "a row says so if its time falls before the weekend" {
  var desk = desk_with_rota("2027-01-04", "09:00, Fri 09:00", 1)
  expect shows(desk.press("]"), "held last week: Fri 8 Jan")
  screen = desk.press(meeting_form("M", every_weeks: "{clear}2"))
  expect shows(screen, "60 min/2 wk, 2 times Fri 15 Jan")
  expect shows(desk.press("]"), "held last week: Fri 15 Jan")
}

test "a typed time and h act on a call that's listed in another week, and the cursor stays" {
  // The call on Monday 4 January is listed before the coming year.
  (first_date, week, date) = each(("2027-01-08", 3, "Mon 25 Jan"), ("2026-12-18", 0, "Mon 4 Jan"))
  var desk = desk_with_rota(first_date, "17:00, Mon 09:00", 2)
  screen = desk.press("{to_week(week)}10\r{each("", "{right}h")}")
  expect shows(screen, "10:00 15:00") and shows(screen, "60 min/2 wk, 2 times {date}")
  expect desk.state.week == week and screen.contains(" Now ")
}

test "the cursor follows a call that's typed back across the weekend" {
  var desk = desk_with_rota("2027-01-08", "17:00, Mon 09:00", 2)
  screen = desk.press("{to_week(3)}Fri 10\r")
  expect screen.contains("Week of Mon 18 Jan") and shows(screen, "2 times Fri 22 Jan")
}

test "a cell that's pushed out is red where its call is listed, and where it's held" {
  var desk = desk_with_rota("2027-02-26", "17:00, Mon 12:00", 2)
  expect shows(desk.press(to_week(each(13, 14))), "Mon 12 Apr ⌂")
  frame = desk.frame_after("")
  expect frame.runs()[5].any(run => run.text.contains("17:00 60 out") and run.style == look.error)
}

test "a proposal's local times begin with the call that's shown, wherever that's listed" {
  // The call on 29 March moves to the 26th. Ben is four hours ahead then, and five at the next.
  var desk = desk_with_rota("2027-03-12", "17:00, Mon 09:00", 2)
  promised = dialog_line(desk.press("{to_week(12)}p"), "Ben")[2..].join(" ")
  screen = desk.press("\r")
  expect promised == "Fri 13:00"
    and shows(screen, "Rota 09:00 13:00")
    and shows(screen, "Fri 26 Mar ⌂")
}

test "in any week, a row shows the right occurrence, is true about when it's held, and o takes it" (
  rota: Rota,
) {
  days = [0, rota.shifts[0], rota.shifts[1]]
  var meeting = Meeting { ..weekly("Rota", "2027-01-04 00:00"), every_weeks: rota.every_weeks }
  monday = meeting.first_day
  meeting.first_day += rota.first_day
  meeting.turns = days[..rota.turn_count].map(day => meetings.Turn(day * 1440 + 600))
  var desk = desk_for([eve], [meeting])

  // These count from Monday 4 January.
  listed = List.filled_by(60, number => rota.first_day + 7 * rota.every_weeks * number)
  held = List.filled_by(60, number => listed[number] + days[number % rota.turn_count])
  for week in [0, 1, 2, 3, 4, 5, 52] {
    in_list = listed.find_where(day => day.floor_div(7) == week)
    in_week = held.find_where(day => day.floor_div(7) == week)
    number =
      in_list else in_week else held.find_where(day => day >= 7 * week) else panic("it recurs")
    note = if in_list is none and in_week is none {
      "not this week; next:"
    } else {
      ["held last week:", "60 min/", "held next week:"][held[number].floor_div(7) - week + 1]
    }

    desk.state.week = week
    line = desk.press("").lines()[6]
    date = calendar.day_text(monday + held[number])
    expect line.starts_with(" {note}") and line.contains(date)
    expect desk.press("o").contains("Canceled Rota on {date}.")
    desk.state.undo()
  }
}
