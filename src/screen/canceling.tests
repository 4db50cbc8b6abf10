// Canceling one week with o, and what brings it back.
import json
import ../helpers { team_with, weekly }
import ../meetings { Meeting }
import ../plans { Plan }
import ./desks { Desk, desk_for }
import ./reading { shows, totals_on }
import ./samples {
  ana, dai, desk_with_handover, desk_with_relay, desk_with_standup, eve, fay, retimings,
}
import /test/keys { clear, escape, home_key, left, meeting_form, person_form, right, to_week }

const weeks_are_back = "Its canceled weeks are back."

fn desk_with_weekly_review() -> Desk { desk_for([eve], [weekly("Review", "2027-01-06 10:00")]) }

// 3 February and 29 December.
const cancel_two = "{to_week(4)}o{to_week(51)}o"

test "o does nothing if there are no meetings" {
  var desk = Desk(each(Plan.new(), team_with([])))
  before = desk.state
  _ = desk.press("o")
  expect desk.state == before
}

test "o cancels the weeks that clash and brings them back, and u undoes either" {
  var desk = desk_with_standup()
  screen = desk.press("no")
  expect screen.contains("Canceled Standup on Tue 16 Mar.")
  expect shows(screen, "Standup #2 canceled canceled")
  expect screen.lines()[7].words().list() == ["Planning", "#2", "(09:00)", "13:00"]
  expect shows(screen, "Ben 0 {"·".repeat(10)}×{"·".repeat(42)}")

  expect desk.counts_after("]o{to_week(43)}o") == ["", ""]
  expect desk.press("{to_week(11)}o").contains("Standup is back on Tue 23 Mar.")
  expect desk.counts_after("") == ["#1", "#1"] and desk.counts_after("u") == ["", ""]
  expect desk.counts_after("uuu") == ["#3", "#3"]
}

test "a canceled week leaves the count and the total, and splits its stretch of troubles" {
  var desk = desk_with_handover()
  expect desk.press("{to_week(25)}o").contains("Canceled Handover on Tue 29 Jun.")

  var restarted = Desk(json.decode_saved<Plan>(json.encode(desk.state.plan)))
  screen = each(desk.press(""), restarted.press(""))
  expect shows(screen, "Handover #25") and totals_on(screen) == ["0", "3,120"]
  expect screen.contains("Dai: in Never hours, 12 times from Wed 7 Apr to Wed 23 Jun")
  expect screen.contains("Dai: in Never hours, 13 times from Wed 7 Jul to Wed 29 Sep")
}

test "a canceled week uses up its turn" {
  var desk =
    desk_for([eve, fay], [Meeting { ..weekly("Design", "2027-01-06 08:00"), turns: [480, 600] }])
  expect totals_on(desk.press("")) == ["1,620", "1,560"]
  expect totals_on(desk.press("]]o")) == ["1,560", "1,560"]
  expect shows(desk.press("]"), "Design 10:00") and shows(desk.press("]"), "Design 08:00")
}

test "o gives an alternating time's own date" {
  meeting = Meeting { ..weekly("Design", "2027-01-04 08:00"), turns: [480, -60] }
  var desk = desk_for([eve, fay], [meeting])
  expect desk.press("]{right}o").contains("Canceled Design on Sun 10 Jan.")
}

test "o cancels the next occurrence if that's what the row shows" {
  var desk = desk_for([eve], [Meeting { ..weekly("Retro", "2027-01-06 10:00"), every_weeks: 2 }])
  screen = desk.press("]o")
  expect screen.contains("Canceled Retro on Wed 20 Jan.") and shows(screen, "Retro canceled")
  expect desk.canceled_weeks() == [2] and desk.state.week == 1
}

test "o opens the question about a skipped time, whether or not that's been answered" {
  var desk = desk_for([ana], [weekly("Watch", "2027-01-10 02:30")])
  expect desk.press("{to_week(9)}o").contains("When is Watch that week?")
  expect desk.counts_after(escape) == ["?1"]
  expect shows(desk.press("oc"), "Watch canceled")
  expect desk.press("o").contains("When is Watch that week?")
  expect shows(desk.press("l"), "Watch 03:30")
}

test "o opens its own week's question, even while another is waiting" {
  rows = [weekly("Watch", "2027-01-10 02:30"), weekly("Backup", "2027-01-10 01:30")]
  var desk = desk_for([ana], rows)
  expect desk.press("dco").contains("When is Watch that week?")
}

test "a canceled week whose time becomes a skipped one asks nothing until it's brought back" {
  var desk = desk_for([ana], [weekly("Watch", "2027-01-10 12:00")])
  screen = desk.press("{to_week(9)}o{home_key}2:30\r{each("", to_week(9))}d")
  expect desk.state.mode is :table and not screen.contains("Press d")
  expect desk.canceled_weeks() == [9]

  back = desk.press("{to_week(9)}o")
  expect back.contains("Watch is back on Sun 14 Mar.") and shows(back, "Watch ?1 02:30 ?")
  expect desk.press("d").contains("When is Watch that week?")
}

test "a week stays canceled when another home and time give it another date" {
  var desk = desk_with_relay()
  _ = desk.press("{home_key}h10:00\r")
  expect desk.canceled_weeks() == [3]
  screen = desk.press("{to_week(3)}o")
  expect screen.contains("Relay is back on Mon 25 Jan.") and shows(screen, "Relay (18:00) 10:00")
}

test "a week stays canceled through a proposal, a new home in the form, and edits of colleagues" {
  var desk = desk_with_relay()
  before = desk.state.plan
  _ = desk.press(
    each(
      "{left} {home_key}12\rp\r",
      meeting_form("M", home: right),
      left + person_form("C", offset: "{clear}+14"),
      person_form("c", name: "Eve", offset: "0"),
      "{left} {right}xc",
    )
  )

  expect desk.state.plan != before and desk.state.mode is :table and desk.canceled_weeks() == [2]
}

test "canceled weeks stay if the form leaves the day that it begins on and the interval" {
  var desk = desk_with_weekly_review()
  expect desk.press(cancel_two).contains("Canceled Review on Wed 29 Dec.")
  screen = desk.press(
    each(
      meeting_form("M", title: " two", times: "{clear}11:00", length: "{clear}30"),
      meeting_form("M", times: "{clear}11:00, Thu 9:00"),
      meeting_form("M", first_date: "{clear}2027-01-04", times: "{clear}Wed 11:00"),
    )
  )

  expect desk.state.plan.meetings[0].turns[0] == 11 * 60
  expect desk.canceled_weeks() == [4, 51] and not screen.contains(weeks_are_back)
}

test "another first day or interval brings the canceled weeks back, with a warning if there are any" {
  keys = each(
    meeting_form("M", every_weeks: "{clear}2"),
    meeting_form("M", first_date: "{clear}2027-01-07"),
    meeting_form("M", first_date: "{clear}2027-01-13"),
    meeting_form("M", times: "{clear}Thu 10:00"),
  )
  var desk = desk_with_weekly_review()
  expect not desk.press(keys).contains(weeks_are_back)

  expect desk.press("u{cancel_two}{keys}").contains(weeks_are_back)
    and desk.state.notice is some(:warning(_))
  expect desk.canceled_weeks().is_empty() and desk.state.plan.meetings[0].called_off.is_empty()
  expect shows(desk.press("u"), "60 min/week") and desk.canceled_weeks() == [4, 51]
}

test "a form that's refused brings nothing back" {
  var desk = desk_with_weekly_review()
  screen = desk.press(
    cancel_two + meeting_form("M", first_date: "{clear}2027-01-07", every_weeks: "{clear}0")
  )
  expect screen.contains("Type a number of weeks") and not screen.contains(weeks_are_back)
  expect desk.canceled_weeks() == [4, 51]
}

test "whatever else is edited, a canceled week stays canceled, or there's a warning" (
  choices: [u8; 8],
) {
  var desk = desk_for([ana, dai], [weekly("Release", "2027-01-10 12:00")])
  _ = desk.press("{to_week(9)}o{each("", "[")}")
  edits = retimings.filter(keys => keys != "u")
  for choice in choices {
    if desk.press(edits[choice % edits.size]).contains(weeks_are_back) { return }
    expect desk.state.plan.occurrence(desk.state.plan.meetings[0], 9).start() is :canceled
  }
}
