// Typing a time in a cell, and that none of its keys is taken for a command.
import extra/term_ui as ui
import ../calendar
import ../forms { PersonForm }
import ../helpers { Place, team_with, weekly }
import ../meetings { Meeting }
import ./desks { Desk, desk_for }
import ./reading { shows }
import ./samples {
  MiddleWeek, ana, ben, desk_between, desk_for_two, desk_with_answer, desk_with_early_call,
  desk_with_relay, desk_with_sync,
}
import /test/keys { escape, home_key, left, paste, person_form, right, to_week, up }

// Enter, and each key that a time can begin with, apart from Monday's.
fn first_keys() -> List<Text> {
  initials = calendar.Weekday.all[1..].map(day => copy day.label[..1])
  digits = List.filled_by(10, digit => "{digit}")
  Set.of(initials + initials.map(key => key.lower_ascii()) + digits + ["\r"]).keys()
}

type Printable = u8 where ' ' <= it <= '~'

// Each key draws a frame, so this stops at about three times what a cell can show.
type LaterKeys = List<Printable> where it.size <= 60

test "a time typed in any cell moves the whole row, and reveals the troublesome weeks" {
  var desk = desk_with_early_call()
  expect shows(desk.press("{right}{right}16:45\x7f\x7f3"), "09:00 16:3 (20:00)")
  screen = desk.press("0\r")
  expect shows(screen, "Early !19 06:00 60 out 11:00 16:30 30 out (22:00)")
  expect screen.contains("Now 06:00 on Ana's clock. Clock changes push someone out in 19 weeks.")
}

test "a typed time keeps its cell's date, and the cursor follows it into another week" {
  var desk = Desk(team_with([weekly("Sync", "2027-01-04 01:00")]))
  screen = desk.press("]]{right.repeat(3)}9\r")
  expect shows(screen, "Sun 17 Jan ⌂ Sun 17 Jan Mon 18 Jan Mon 18 Jan") and desk.state.week == 1
  expect shows(desk.press("\rwed 9am\r"), "Tue 19 Jan ⌂ Tue 19 Jan Wed 20 Jan Wed 20 Jan")
}

test "any clear time can be typed in a cell, which then shows it on the same date" (
  pair: [Place; 2],
  weekday: calendar.Weekday,
  times: [calendar.ClockTime; 2],
  middle: MiddleWeek,
) {
  var desk = desk_between(pair, weekday, times[0])
  week = each(0, middle, 52)
  desk.state.week = week
  zone = desk.state.plan.people[1].zone
  :at(before) = desk.shown_start() else return
  :clear(after) = zone.read(zone.local_at(before) / 1440 * 1440 + times[1]) else return
  _ = desk.press("{calendar.clock_text(times[1])}\r")
  if desk.state.mode is :deciding(_, doubt) {
    _ = desk.press(if after == doubt.earlier { "e" } else { "l" })
  }

  desk.expect_moved(week, after)
}

test "what isn't a time changes nothing" {
  var desk = desk_with_sync()
  expect desk.press("25q\r").contains("Type a time such as")
  _ = desk.press(escape)
  expect desk.state == desk_with_sync().state and not desk.session.has_quit()
}

test "it says so if a typed time takes the occurrence out of the weeks that can be shown" {
  // 9:00 on Monday for Dai is on Sunday for Ana, so his cell goes on to the other alternating time.
  meeting = Meeting { ..weekly("Sync", "2027-01-04 01:00"), turns: [60, 12 * 60] }
  var desk = Desk(team_with([meeting]))
  screen = desk.press("{right.repeat(3)}9\r")
  expect shows(screen, "22:30 60 out 04:00 60 out")
  expect screen.contains("That moved it into last week, so the row shows its next occurrence.")

  var late = Desk(team_with([weekly("Sync", "2027-01-10 12:00")]))
  expect late.press("{"]".repeat(52)}\rmon 9\r")
    .contains("That moved it past the coming year, so the row shows an earlier occurrence.")
}

test "a time that's too far from the others is refused" {
  meeting = Meeting { ..weekly("Sync", "2027-01-05 09:00"), turns: [540, 3 * 1440 + 540] }
  var desk = Desk(team_with([meeting]))
  expect desk.press("\rmon 9\r").contains("within three days of its first")
  expect desk.state.plan.meetings == [meeting] and desk.state.mode is :table
}

test "a time can be typed in any cell of an undecided row" {
  var desk = Desk(team_with([weekly("Release", "2027-03-14 02:30")]))
  expect shows(desk.press(each("10\r", "{right}14\r")), "Release 10:00 60 out 14:00 60 out")
  expect desk.state.plan.meetings == [weekly("Release", "2027-03-14 10:00")]
}

test "in a row with no start, a typed time is on the date that the later choice would give" {
  // Ana's skipped 02:30 would be 23:30 on Saturday for Cy, or else 00:30 on Sunday.
  colleagues = [ana, PersonForm { name: "Cy", offset: "-7" }]
  var desk = desk_for(colleagues, [weekly("Watch", "2027-03-14 02:30")])
  _ = desk.press("{each("", "dc")}{right}10\r")
  expect desk.state.plan.meetings == [weekly("Watch", "2027-03-14 13:00")]
}

test "a time can still be typed in a week that an answer canceled" {
  var desk = desk_with_answer()
  expect shows(desk.press("{to_week(9)}10\r"), "Release 10:00")
}

test "a paste goes only into typing that's open, and its line break isn't Enter" {
  var desk = desk_for_two("2027-01-05 10:00")
  before = desk.state
  _ = desk.press(paste("Tue 14:00"))
  expect desk.state == before

  expect shows(desk.press("\r" + paste(" Wed 14:00\n")), "Sync 10:00 Wed 14:00")
  expect desk.state.mode == :typing("Wed 14:00") and desk.state.plan == before.plan
  _ = desk.press("\r")
  expect desk.state.plan.meetings == [weekly("Sync", "2027-01-06 09:00")]
}

test "a time that begins with a weekday needs no Enter first, unless that's Monday" {
  var desk = desk_for_two("2027-01-05 10:00")
  screen = desk.press(person_form("c", name: "Chitra", offset: "+5:30") + "{left}Tue 14:00\r")
  expect shows(screen, "Ana Ben Chitra") and shows(screen, "Sync 09:00 14:00 19:30")
  expect desk.state.plan.meetings == [weekly("Sync", "2027-01-05 09:00")]

  moved = desk.press("wed 16:00\r")
  expect shows(moved, "Sync 11:00 16:00") and shows(moved, "60 min/week Wed 6 Jan ⌂")
  plan = desk.state.plan
  _ = desk.press("s{escape}")
  expect desk.state.plan == plan and desk.state.mode is :table
  expect desk.press("M").contains("Edit meeting")
}

test "from a time's first key to Enter or Esc, no key is a command, in any kind of week" (
  later_keys: LaterKeys,
) {
  // The row is ordinary, canceled by o, undecided, canceled by an answer, or in a later week.
  var ready = desk_for([ana, ben], [weekly("Watch", "2027-03-07 02:30")])
  _ = ready.press("{right}  {to_week(8)}{each("", "o", "]", "dc", "[")}")
  typed = later_keys.map(key => "{Char(key)}").join("")
  for first in first_keys() {
    var desk = Desk { state: ready.state, session: ui.Session.new((80, 24)) }
    _ = desk.press("{first}{typed}{up}{left}{home_key}\t")
    expect desk.state.mode == :typing(first.trim() + typed) and not desk.session.has_quit()
    _ = desk.press(escape)
    ready.state.notice = none
    expect desk.state == ready.state
  }
}

test "a time or h on a canceled week says to bring it back first" {
  var desk = desk_with_relay()
  before = desk.state.plan
  expect desk.press(each("", left) + each("1\r", "\r\r", "h"))
    .contains("Press o to bring it back first.")
  expect desk.state.plan == before and desk.state.mode is :table
  expect desk.press("o").contains("Relay is back on Sun 24 Jan.")
}

test "no key of a time that's typed on a canceled week is taken for a command" {
  var desk = desk_with_relay()
  _ = desk.press("{left} ")
  plan = desk.state.plan
  time =
    each("10:00", "2pm", "9 AM", "14:00pm", "23\x7fpm", "\rMon 9", "\rmonday 2 pm", "\rThu 14:00")
  for key in time.chars {
    _ = desk.press("{key}")
    expect desk.state.plan == plan and desk.state.mode is :typing(_)
  }

  expect desk.press("\r").contains("Press o to bring it back first.")
  expect desk.state.plan == plan and desk.state.mode is :table
}

test "whatever is typed on a canceled week, Enter says to bring it back, and Esc says nothing" {
  var desk = desk_for_two("2027-01-05 10:00")
  _ = desk.press("o")
  plan = desk.state.plan
  for keys in ["\rWed  14:00", "\r 9:30", "\rnoon", "Weds 14:00", "2pm", "\r"] {
    expect desk.press("{keys}\r").contains("Press o to bring it back first.")
    expect desk.state.plan == plan and desk.state.mode is :table
  }

  expect not desk.press("Tue{escape}").contains("Press o") and desk.state.plan == plan
  expect desk.press("o").contains("Sync is back on Tue 5 Jan.")
  expect desk.state.plan.meetings == [weekly("Sync", "2027-01-05 10:00")]
}

test "once Enter or Esc has closed a time on a canceled week, keys work as usual" {
  var refused = desk_with_relay(), plain = desk_with_relay()
  _ = refused.press(each("9", "\r") + each("\r", escape))
  key = each("o", "u", "p", "M", "m", "]")
  expect refused.press(key) == plain.press(key) and refused.state == plain.state
}
