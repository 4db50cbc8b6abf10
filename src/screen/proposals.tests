// The dialog that p opens, and that a proposal gives what it showed.
import ../calendar
import ../forms { PersonForm }
import ../helpers { Place, colleagues_in, four_names, plan_of, team_with, weekly }
import ../meetings { Meeting }
import ../proposals
import ./desks { Desk, desk_for }
import ./reading { dialog_line, dialog_lines, shows, time_in_cell, totals_on }
import ./samples { Column, bo, cy, desk_with_standup, eve, fay }
import /test/keys { down, up }

// This leaves room in the year for three turns.
type EarlyWeek = Int where 0 <= it <= 50

const raises_heaviest = "Every free choice raises the heaviest total."

// Each proposal's times and heaviest total, as the open dialog lists them.
fn listed_offers(screen: Str) -> List<(List<Str>, Str)> {
  lines = dialog_lines(screen)
  now = lines.find_where(words => words.first() == "Now") else panic("there's no dialog")
  var offers = List<(List<Str>, Str)>()
  for words in lines[now + 1..] {
    times = words.filter(word => word.has(':')).map(word => word.trim_suffix(","))
    if times.is_empty() { break }
    offers.push((times, words[words.size - 2]))
  }

  offers
}

// How many times each proposal has, and its heaviest total.
fn offer_sizes(screen: Str) -> List<(Int, Str)> {
  listed_offers(screen).map(((times, heaviest)) => (Int(times.size), heaviest))
}

fn desk_around_the_world(never_hours: Str) -> Desk {
  colleagues = [eve, bo, cy].map(form => PersonForm { ..form, never_hours })
  desk_for(colleagues, [weekly("Sync", "2027-01-06 12:00")])
}

// The cursor is in Eve's cell for Design.
fn desk_with_design() -> Desk {
  rows = [weekly("Budget", "2027-01-06 09:00"), weekly("Design", "2027-01-06 12:00")]
  var desk = desk_for([eve, fay], rows)
  expect desk.counts_after(down) == ["", ""]
  desk
}

test "an accepted proposal alternates, and gives the totals that it showed" {
  var desk = Desk(team_with([Meeting { ..weekly("Pair", "2027-01-05 12:00"), absent: [1, 3] }]))
  offer = desk.press("p")
  expect shows(offer, "Now 12:00 3,180 3,180") and shows(offer, "▶ 05:30, 09:00 1,620 3,180")
  expect shows(offer, "Chitra 3,180 1,560 Tue 16:00, Tue 19:30")

  screen = desk.press("\r")
  expect shows(screen, "Pair 05:30 60 out") and desk.state.outlook.totals == [1620, 0, 1560, 0]
  expect shows(desk.press("]"), "Pair 09:00 (14:00) 19:30 60 out")
  expect desk.press("p").contains("would make Pair any fairer")
}

test "a proposal passes over canceled weeks to give its local times" {
  meeting = Meeting { ..weekly("Pair", "2027-01-05 12:00"), absent: [1, 3], called_off: [0, 1, 2] }
  var desk = Desk(team_with([meeting]))
  offer = desk.press("p")
  expect shows(offer, "▶ 05:30, 09:00 1,500 3,000")
  expect shows(offer, "Chitra 3,000 1,500 Tue 16:00, Tue 19:30")
  expect shows(desk.press("\r"), "Pair canceled")
  expect desk.state.outlook.totals == [1500, 0, 1500, 0]
}

test "the arrows choose a proposal, and Enter accepts the one that's marked" {
  var desk = Desk(team_with([weekly("All hands", "2027-01-05 03:00")]))
  offers = proposals.for_row(desk.state.plan, 0, desk.state.monday)
  (arrow, offer) = each((up, offers[0]), (down, offers[offers.size - 1]))
  expect offers.size > 1
  expect shows(desk.press("p{arrow.repeat(3)}"), "▶ {offer.meeting.times_text()}")
  _ = desk.press("\r")
  expect desk.state.plan.meetings == [offer.meeting] and desk.state.outlook.totals == offer.totals
}

test "each of three proposals gives the times and totals that it showed" {
  colleagues = [("Ana", "0"), ("Bo", "+8"), ("Cy", "-8")]
  forms = colleagues.map(((name, offset)) => PersonForm { name, offset })
  var desk = desk_for(forms, [weekly("Sync", "2027-01-06 12:00")])
  (arrow, times, totals) = each(
    (up, "00:30", ["3,180", "1,590", "1,590"]),
    ("", "00:30, 12:30", ["1,620", "2,370", "2,370"]),
    (down, "00:30, 12:30, 00:30", ["2,100", "2,130", "2,130"]),
  )

  offer = desk.press("p{arrow}")
  expect desk.state.mode is :proposing(offers, _) and offers.size == 3
  expect shows(offer, "▶ {times} ")
  expect forms.map(form => dialog_line(offer, form.name)[1]) == totals
  expect totals_on(desk.press("\r")) == totals
  expect desk.state.plan.meetings[0].times_text() == times
}

test "whichever proposal is marked, Enter gives the times and totals that were on the screen" (
  four: [Place; 4],
  home: Column,
  time: calendar.ClockTime,
  week: EarlyWeek,
) {
  sync = Meeting { ..weekly("Sync", "2027-01-06 00:00"), home, turns: [time] }
  var desk = Desk(plan_of(colleagues_in(four), [sync, weekly("Other", "2027-01-07 12:00")]))
  desk.state.week = week
  _ = desk.press("p")
  :proposing(offers, _) = desk.state.mode else return
  heaviest_before = desk.state.outlook.totals.max() else panic("there are four")

  for position in 0..offers.size {
    offer = desk.press(up.repeat(2) + down.repeat(position))
    lines = dialog_lines(offer)
    warnings = offer.count(raises_heaviest)
    expect lines.find_where(words => words.first() == "▶") == 3 + warnings + position

    // A colleague's line has their total now, their total then, and their time for each turn.
    promises = four_names.map(name => dialog_line(offer, name))
    expect totals_on(desk.press("\r")) == promises.map(words => words[1])

    (meeting, totals) = (desk.state.plan.meetings[0], desk.state.outlook.totals)
    heaviest = totals.max() else panic("there are four")
    expect (warnings == 1) == (heaviest > heaviest_before)
    expect dialog_line(offer, "▶").join(" ")
      == "{meeting.times_text()} {heaviest.with_commas()} {totals.sum().with_commas()}"
    for later in week..week + meeting.turns.size {
      desk.state.week = later
      screen = desk.press("")
      for column, words in promises {
        times = words[2..].join(" ")
        expect times.split_text(", ").get(later % meeting.turns.size)
          == time_in_cell(screen, column)
      }
    }

    desk.state.undo()
    desk.state.week = week
    _ = desk.press("p")
  }
}

test "a proposal that ends a clash needn't be any fairer" {
  var desk = desk_with_standup()
  offer = desk.press("p")
  expect offer.contains("Free times for Standup") and offer_sizes(offer) == [(1, "0")]
  expect desk.counts_after("\r") == ["", ""] and desk.state.outlook.totals == [0, 0]
}

test "proposals keep out of everyone's Never hours" {
  var desk = desk_around_the_world("23:00-06:00")
  expect shows(desk.press(""), "Sync #53 12:00 20:00 60 out 04:00 never")
  offer = desk.press("p")
  expect offer.contains("Free times for Sync") and not offer.contains(raises_heaviest)
  expect offer_sizes(offer) == [(1, "3,180"), (2, "3,180"), (3, "2,160")]
  expect listed_offers(offer)
    .all(((times, _)) => times.all(time => time is "06:00" | "14:00" | "22:00"))
  expect desk.counts_after("{each(up, "", down)}\r") == [""]
}

test "p says so if no half hours are free, and changes nothing" {
  var desk = desk_around_the_world("17:00-09:00")
  expect desk.press("p").contains("No half hours on its day are free for Sync.")
  expect desk.state.mode is :table and desk.state.history.is_empty()
}

test "a fairer time isn't proposed on top of another meeting" {
  var desk = desk_with_design()
  offer = desk.press("p")
  expect offer.contains("Fairer times for Design") and offer_sizes(offer) == [(2, "1,620")]
  expect desk.counts_after("\r") == ["", ""] and desk.state.outlook.totals.sorted() == [1560, 1620]
}

test "the heaviest total is raised if nothing else would end a clash, and the dialog says so" {
  var desk = desk_with_design()
  expect desk.counts_after("9:00\r") == ["#53", "#53"] and desk.state.outlook.totals == [0, 0]
  offer = desk.press("p{each(up, down)}")
  expect offer.contains("Free times for Design") and offer.contains(raises_heaviest)
  expect offer_sizes(offer) == [(1, "3,180"), (2, "1,620")]
  expect totals_on(desk.press("\r")) == ["Eve", "Fay"].map(name => dialog_line(offer, name)[1])
  expect desk.counts_after("") == ["", ""]
}

test "the warning about the heaviest total is on the screen, however many attend" {
  var plan = desk_with_design().state.plan
  for column in 2..40 { plan.put_person(column, eve.read()) }
  var desk = Desk(plan)
  desk.session.resize((80, each(12, 24)))
  expect desk.press("{down}9:00\rp").contains(raises_heaviest)
}
