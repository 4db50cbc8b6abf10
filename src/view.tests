// A Session runs the view with no terminal.
import json
import ./forms { PersonForm }
import ./helpers { Place, colleagues_in, four_names, plan_of, team_with, weekly }
import ./meetings { Meeting }
import ./plans { Plan }
import ./proposals
import ./screen/desks { Desk, desk_for }
import ./screen/reading { dialog_line, dialog_lines, shows, time_in_cell, totals_on }
import ./screen/samples {
  Column, ana, bo, cy, dai, desk_with_handover, desk_with_relay, desk_with_standup, eve, fay,
  retimings,
}
import /test/keys {
  clear, down, escape, home_key, left, meeting_form, person_form, right, to_week, up,
}

test "an accepted proposal alternates, and gives the totals that it showed" {
  var desk = Desk(team_with([Meeting { ..weekly("Pair", "2027-01-05 12:00"), absent: [1, 3] }]))
  offer = desk.press("p")
  expect shows(offer, "Now 12:00 3,180 3,180") and shows(offer, "▶ 05:30, 09:00 1,620 3,180")
  expect shows(offer, "Chitra 3,180 1,560 Tue 16:00, Tue 19:30")

  screen = desk.press("\r")
  expect shows(screen, "Pair 05:30 60 out") and desk.state.outlook.totals == [1620, 0, 1560, 0]
  expect shows(desk.press("]"), "Pair 09:00 (14:00) 19:30 60 out")
  expect desk.press("p").contains("would make Pair any fairer")
}

test "a proposal passes over canceled weeks to give its local times" {
  meeting = Meeting { ..weekly("Pair", "2027-01-05 12:00"), absent: [1, 3], called_off: [0, 1, 2] }
  var desk = Desk(team_with([meeting]))
  offer = desk.press("p")
  expect shows(offer, "▶ 05:30, 09:00 1,500 3,000")
  expect shows(offer, "Chitra 3,000 1,500 Tue 16:00, Tue 19:30")
  expect shows(desk.press("\r"), "Pair canceled")
  expect desk.state.outlook.totals == [1500, 0, 1500, 0]
}

test "the arrows choose a proposal, and Enter accepts the one that's marked" {
  var desk = Desk(team_with([weekly("All hands", "2027-01-05 03:00")]))
  offers = proposals.for_row(desk.state.plan, 0, desk.state.monday)
  (arrow, offer) = each((up, offers[0]), (down, offers[offers.size - 1]))
  expect offers.size > 1
  expect shows(desk.press("p{arrow.repeat(3)}"), "▶ {offer.meeting.times_text()}")
  _ = desk.press("\r")
  expect desk.state.plan.meetings == [offer.meeting] and desk.state.outlook.totals == offer.totals
}

test "each of three proposals gives the times and totals that it showed" {
  colleagues = [("Ana", "0"), ("Bo", "+8"), ("Cy", "-8")]
  forms = colleagues.map(((name, offset)) => PersonForm { name, offset })
  var desk = desk_for(forms, [weekly("Sync", "2027-01-06 12:00")])
  (arrow, times, totals) = each(
    (up, "00:30", ["3,180", "1,590", "1,590"]),
    ("", "00:30, 12:30", ["1,620", "2,370", "2,370"]),
    (down, "00:30, 12:30, 00:30", ["2,100", "2,130", "2,130"]),
  )

  offer = desk.press("p{arrow}")
  expect desk.state.mode is :proposing(offers, _) and offers.size == 3
  expect shows(offer, "▶ {times} ")
  expect forms.map(form => dialog_line(offer, form.name)[1]) == totals
  expect totals_on(desk.press("\r")) == totals
  expect desk.state.plan.meetings[0].times_text() == times
}

// This leaves room in the year for three turns.
type EarlyWeek = Int where 0 <= it <= 50

const raises_heaviest = "Every free choice raises the heaviest total."

test "whichever proposal is marked, Enter gives the times and totals that were on the screen" (
  four: [Place; 4],
  home: Column,
  time: calendar.ClockTime,
  week: EarlyWeek,
) {
  sync = Meeting { ..weekly("Sync", "2027-01-06 00:00"), home, turns: [time] }
  var desk = Desk(plan_of(colleagues_in(four), [sync, weekly("Other", "2027-01-07 12:00")]))
  desk.state.week = week
  _ = desk.press("p")
  :proposing(offers, _) = desk.state.mode else return
  heaviest_before = desk.state.outlook.totals.max() else panic("there are four")

  for position in 0..offers.size {
    offer = desk.press(up.repeat(2) + down.repeat(position))
    lines = dialog_lines(offer)
    warnings = offer.count(raises_heaviest)
    expect lines.find_where(words => words.first() == "▶") == 3 + warnings + position

    // A colleague's line has their total now, their total then, and their time for each turn.
    promises = four_names.map(name => dialog_line(offer, name))
    expect totals_on(desk.press("\r")) == promises.map(words => words[1])

    (meeting, totals) = (desk.state.plan.meetings[0], desk.state.outlook.totals)
    heaviest = totals.max() else panic("there are four")
    expect (warnings == 1) == (heaviest > heaviest_before)
    expect dialog_line(offer, "▶").join(" ")
      == "{meeting.times_text()} {heaviest.with_commas()} {totals.sum().with_commas()}"
    for later in week..week + meeting.turns.size {
      desk.state.week = later
      screen = desk.press("")
      for column, words in promises {
        times = words[2..].join(" ")
        expect times.split_text(", ").get(later % meeting.turns.size)
          == time_in_cell(screen, column)
      }
    }

    desk.state.undo()
    desk.state.week = week
    _ = desk.press("p")
  }
}

// Each proposal's times and heaviest total, as the open dialog lists them.
fn listed_offers(screen: Str) -> List<(List<Str>, Str)> {
  lines = dialog_lines(screen)
  now = lines.find_where(words => words.first() == "Now") else panic("there's no dialog")
  var offers = List<(List<Str>, Str)>()
  for words in lines[now + 1..] {
    times = words.filter(word => word.has(':')).map(word => word.trim_suffix(","))
    if times.is_empty() { break }
    offers.push((times, words[words.size - 2]))
  }

  offers
}

// How many times each proposal has, and its heaviest total.
fn offer_sizes(screen: Str) -> List<(Int, Str)> {
  listed_offers(screen).map(((times, heaviest)) => (Int(times.size), heaviest))
}

test "a proposal that ends a clash needn't be any fairer" {
  var desk = desk_with_standup()
  offer = desk.press("p")
  expect offer.contains("Free times for Standup") and offer_sizes(offer) == [(1, "0")]
  expect desk.counts_after("\r") == ["", ""] and desk.state.outlook.totals == [0, 0]
}

fn desk_around_the_world(never_hours: Str) -> Desk {
  colleagues = [eve, bo, cy].map(form => PersonForm { ..form, never_hours })
  desk_for(colleagues, [weekly("Sync", "2027-01-06 12:00")])
}

test "proposals keep out of everyone's Never hours" {
  var desk = desk_around_the_world("23:00-06:00")
  expect shows(desk.press(""), "Sync #53 12:00 20:00 60 out 04:00 never")
  offer = desk.press("p")
  expect offer.contains("Free times for Sync") and not offer.contains(raises_heaviest)
  expect offer_sizes(offer) == [(1, "3,180"), (2, "3,180"), (3, "2,160")]
  expect listed_offers(offer)
    .all(((times, _)) => times.all(time => time is "06:00" | "14:00" | "22:00"))
  expect desk.counts_after("{each(up, "", down)}\r") == [""]
}

test "p says so if no half hours are free, and changes nothing" {
  var desk = desk_around_the_world("17:00-09:00")
  expect desk.press("p").contains("No half hours on its day are free for Sync.")
  expect desk.state.mode is :table and desk.state.history.is_empty()
}

// The cursor is in Eve's cell for Design.
fn desk_with_design() -> Desk {
  rows = [weekly("Budget", "2027-01-06 09:00"), weekly("Design", "2027-01-06 12:00")]
  var desk = desk_for([eve, fay], rows)
  expect desk.counts_after(down) == ["", ""]
  desk
}

test "a fairer time isn't proposed on top of another meeting" {
  var desk = desk_with_design()
  offer = desk.press("p")
  expect offer.contains("Fairer times for Design") and offer_sizes(offer) == [(2, "1,620")]
  expect desk.counts_after("\r") == ["", ""] and desk.state.outlook.totals.sorted() == [1560, 1620]
}

test "the heaviest total is raised if nothing else would end a clash, and the dialog says so" {
  var desk = desk_with_design()
  expect desk.counts_after("9:00\r") == ["#53", "#53"] and desk.state.outlook.totals == [0, 0]
  offer = desk.press("p{each(up, down)}")
  expect offer.contains("Free times for Design") and offer.contains(raises_heaviest)
  expect offer_sizes(offer) == [(1, "3,180"), (2, "1,620")]
  expect totals_on(desk.press("\r")) == ["Eve", "Fay"].map(name => dialog_line(offer, name)[1])
  expect desk.counts_after("") == ["", ""]
}

test "the warning about the heaviest total is on the screen, however many attend" {
  var plan = desk_with_design().state.plan
  for column in 2..40 { plan.put_person(column, eve.read()) }
  var desk = Desk(plan)
  desk.session.resize((80, each(12, 24)))
  expect desk.press("{down}9:00\rp").contains(raises_heaviest)
}

test "o does nothing if there are no meetings" {
  var desk = Desk(each(Plan.new(), team_with([])))
  before = desk.state
  _ = desk.press("o")
  expect desk.state == before
}

test "o cancels the weeks that clash and brings them back, and u undoes either" {
  var desk = desk_with_standup()
  screen = desk.press("no")
  expect screen.contains("Canceled Standup on Tue 16 Mar.")
  expect shows(screen, "Standup #2 canceled canceled")
  expect screen.lines()[7].words().list() == ["Planning", "#2", "(09:00)", "13:00"]
  expect shows(screen, "Ben 0 {"·".repeat(10)}×{"·".repeat(42)}")

  expect desk.counts_after("]o{to_week(43)}o") == ["", ""]
  expect desk.press("{to_week(11)}o").contains("Standup is back on Tue 23 Mar.")
  expect desk.counts_after("") == ["#1", "#1"] and desk.counts_after("u") == ["", ""]
  expect desk.counts_after("uuu") == ["#3", "#3"]
}

test "a canceled week leaves the count and the total, and splits its stretch of troubles" {
  var desk = desk_with_handover()
  expect desk.press("{to_week(25)}o").contains("Canceled Handover on Tue 29 Jun.")

  var restarted = Desk(json.decode_saved<Plan>(json.encode(desk.state.plan)))
  screen = each(desk.press(""), restarted.press(""))
  expect shows(screen, "Handover #25") and totals_on(screen) == ["0", "3,120"]
  expect screen.contains("Dai: in Never hours, 12 times from Wed 7 Apr to Wed 23 Jun")
  expect screen.contains("Dai: in Never hours, 13 times from Wed 7 Jul to Wed 29 Sep")
}

test "a canceled week uses up its turn" {
  var desk =
    desk_for([eve, fay], [Meeting { ..weekly("Design", "2027-01-06 08:00"), turns: [480, 600] }])
  expect totals_on(desk.press("")) == ["1,620", "1,560"]
  expect totals_on(desk.press("]]o")) == ["1,560", "1,560"]
  expect shows(desk.press("]"), "Design 10:00") and shows(desk.press("]"), "Design 08:00")
}

test "o gives an alternating time's own date" {
  meeting = Meeting { ..weekly("Design", "2027-01-04 08:00"), turns: [480, -60] }
  var desk = desk_for([eve, fay], [meeting])
  expect desk.press("]{right}o").contains("Canceled Design on Sun 10 Jan.")
}

test "a week stays canceled when another home and time give it another date" {
  var desk = desk_with_relay()
  _ = desk.press("{home_key}h10:00\r")
  expect desk.canceled_weeks() == [3]
  screen = desk.press("{to_week(3)}o")
  expect screen.contains("Relay is back on Mon 25 Jan.") and shows(screen, "Relay (18:00) 10:00")
}

test "a week stays canceled through a proposal, a new home in the form, and edits of colleagues" {
  var desk = desk_with_relay()
  before = desk.state.plan
  _ = desk.press(
    each(
      "{left} {home_key}12\rp\r",
      meeting_form("M", home: right),
      left + person_form("C", offset: "{clear}+14"),
      person_form("c", name: "Eve", offset: "0"),
      "{left} {right}xc",
    )
  )

  expect desk.state.plan != before and desk.state.mode is :table and desk.canceled_weeks() == [2]
}

const weeks_are_back = "Its canceled weeks are back."

fn desk_with_weekly_review() -> Desk { desk_for([eve], [weekly("Review", "2027-01-06 10:00")]) }

// 3 February and 29 December.
const cancel_two = "{to_week(4)}o{to_week(51)}o"

test "canceled weeks stay if the form leaves the day that it begins on and the interval" {
  var desk = desk_with_weekly_review()
  expect desk.press(cancel_two).contains("Canceled Review on Wed 29 Dec.")
  screen = desk.press(
    each(
      meeting_form("M", title: " two", times: "{clear}11:00", length: "{clear}30"),
      meeting_form("M", times: "{clear}11:00, Thu 9:00"),
      meeting_form("M", first_date: "{clear}2027-01-04", times: "{clear}Wed 11:00"),
    )
  )

  expect desk.state.plan.meetings[0].turns[0] == 11 * 60
  expect desk.canceled_weeks() == [4, 51] and not screen.contains(weeks_are_back)
}

test "another first day or interval brings the canceled weeks back, with a warning if there are any" {
  keys = each(
    meeting_form("M", every_weeks: "{clear}2"),
    meeting_form("M", first_date: "{clear}2027-01-07"),
    meeting_form("M", first_date: "{clear}2027-01-13"),
    meeting_form("M", times: "{clear}Thu 10:00"),
  )
  var desk = desk_with_weekly_review()
  expect not desk.press(keys).contains(weeks_are_back)

  expect desk.press("u{cancel_two}{keys}").contains(weeks_are_back)
    and desk.state.notice is some(:warning(_))
  expect desk.canceled_weeks().is_empty() and desk.state.plan.meetings[0].called_off.is_empty()
  expect shows(desk.press("u"), "60 min/week") and desk.canceled_weeks() == [4, 51]
}

test "a form that's refused brings nothing back" {
  var desk = desk_with_weekly_review()
  screen = desk.press(
    cancel_two + meeting_form("M", first_date: "{clear}2027-01-07", every_weeks: "{clear}0")
  )
  expect screen.contains("Type a number of weeks") and not screen.contains(weeks_are_back)
  expect desk.canceled_weeks() == [4, 51]
}

test "whatever else is edited, a canceled week stays canceled, or there's a warning" (
  choices: [u8; 8],
) {
  var desk = desk_for([ana, dai], [weekly("Release", "2027-01-10 12:00")])
  _ = desk.press("{to_week(9)}o{each("", "[")}")
  edits = retimings.filter(keys => keys != "u")
  for choice in choices {
    if desk.press(edits[choice % edits.size]).contains(weeks_are_back) { return }
    expect desk.state.plan.occurrence(desk.state.plan.meetings[0], 9).start is :canceled
  }
}

test "o cancels the next occurrence if that's what the row shows" {
  var desk = desk_for([eve], [Meeting { ..weekly("Retro", "2027-01-06 10:00"), every_weeks: 2 }])
  screen = desk.press("]o")
  expect screen.contains("Canceled Retro on Wed 20 Jan.") and shows(screen, "Retro canceled")
  expect desk.canceled_weeks() == [2] and desk.state.week == 1
}

test "o opens the question about a skipped time, whether or not that's been answered" {
  var desk = desk_for([ana], [weekly("Watch", "2027-01-10 02:30")])
  expect desk.press("{to_week(9)}o").contains("When is Watch that week?")
  expect desk.counts_after(escape) == ["?1"]
  expect shows(desk.press("oc"), "Watch canceled")
  expect desk.press("o").contains("When is Watch that week?")
  expect shows(desk.press("l"), "Watch 03:30")
}

test "o opens its own week's question, even while another is waiting" {
  rows = [weekly("Watch", "2027-01-10 02:30"), weekly("Backup", "2027-01-10 01:30")]
  var desk = desk_for([ana], rows)
  expect desk.press("dco").contains("When is Watch that week?")
}

test "a canceled week whose time becomes a skipped one asks nothing until it's brought back" {
  var desk = desk_for([ana], [weekly("Watch", "2027-01-10 12:00")])
  screen = desk.press("{to_week(9)}o{home_key}2:30\r{each("", to_week(9))}d")
  expect desk.state.mode is :table and not screen.contains("Press d")
  expect desk.canceled_weeks() == [9]

  back = desk.press("{to_week(9)}o")
  expect back.contains("Watch is back on Sun 14 Mar.") and shows(back, "Watch ?1 02:30 ?")
  expect desk.press("d").contains("When is Watch that week?")
}
