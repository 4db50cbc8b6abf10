// A Session runs the view with no terminal.
import json
import ./forms { PersonForm }
import ./helpers { Place, at, colleagues_in, four_names, person, plan_of, team_with, weekly }
import ./meetings { Meeting }
import ./plans { Plan }
import ./proposals
import ./zones
import ./screen/desks { Desk, desk_for }
import ./screen/reading { dialog_line, dialog_lines, shows, time_in_cell, totals_on }
import ./screen/samples {
  Column, MiddleWeek, ana, ben, bo, cy, dai, desk_between, desk_for_two, desk_with_answer,
  desk_with_early_call, desk_with_handover, desk_with_relay, desk_with_standup, desk_with_sync, eve,
  fay, retimings, zoe,
}
import /test/keys {
  clear, down, escape, home_key, left, meeting_form, person_form, right, to_week, up,
}

test "a time typed in any cell moves the whole row, and reveals the troublesome weeks" {
  var desk = desk_with_early_call()
  expect shows(desk.press("{right}{right}16:45\x7f\x7f3"), "09:00 16:3 (20:00)")
  screen = desk.press("0\r")
  expect shows(screen, "Early !19 06:00 60 out 11:00 16:30 30 out (22:00)")
  expect screen.contains("Now 06:00 on Ana's clock. Clock changes push someone out in 19 weeks.")
}

test "a typed time keeps its cell's date, and the cursor follows it into another week" {
  var desk = Desk(team_with([weekly("Sync", "2027-01-04 01:00")]))
  screen = desk.press("]]{right.repeat(3)}9\r")
  expect shows(screen, "Sun 17 Jan ⌂ Sun 17 Jan Mon 18 Jan Mon 18 Jan") and desk.state.week == 1
  expect shows(desk.press("\rwed 9am\r"), "Tue 19 Jan ⌂ Tue 19 Jan Wed 20 Jan Wed 20 Jan")
}

test "what isn't a time changes nothing" {
  var desk = desk_with_sync()
  expect desk.press("25q\r").contains("Type a time such as")
  _ = desk.press(escape)
  expect desk.state == desk_with_sync().state and not desk.session.has_quit()
}

test "h changes whose clock the meeting keeps" {
  var desk = desk_with_sync()
  expect shows(desk.press("{right}h"), "Tue 5 Jan Tue 5 Jan ⌂ Tue 5 Jan Wed 6 Jan")
  expect shows(desk.press("]".repeat(10)), "Sync 12:00 16:00 21:30")
}

test "h is accepted between any two places, and the row goes on showing the same instant" (
  pair: [Place; 2],
  weekday: calendar.Weekday,
  time: calendar.ClockTime,
  middle: MiddleWeek,
) {
  var desk = desk_between(pair, weekday, time)
  week = each(0, middle, 52)
  desk.state.week = week
  :at(start) = desk.shown_start() else return
  _ = desk.press("h")
  if desk.state.mode is :deciding(_, doubt) {
    _ = desk.press(if start == doubt.earlier { "e" } else { "l" })
  }

  expect desk.state.plan.meetings[0].home == 1
  desk.expect_moved(week, start)
}

test "any clear time can be typed in a cell, which then shows it on the same date" (
  pair: [Place; 2],
  weekday: calendar.Weekday,
  times: [calendar.ClockTime; 2],
  middle: MiddleWeek,
) {
  var desk = desk_between(pair, weekday, times[0])
  week = each(0, middle, 52)
  desk.state.week = week
  zone = desk.state.plan.people[1].zone
  :at(before) = desk.shown_start() else return
  :clear(after) = zone.read(zone.local_at(before) / 1440 * 1440 + times[1]) else return
  _ = desk.press("{calendar.clock_text(times[1])}\r")
  if desk.state.mode is :deciding(_, doubt) {
    _ = desk.press(if after == doubt.earlier { "e" } else { "l" })
  }

  desk.expect_moved(week, after)
}

test "h asks which is meant if the new home repeats the time" {
  var desk = Desk(team_with([weekly("Release", "2027-10-30 21:30")]))
  expect desk.press("{right}h").contains("On Ben's clock, 01:30 is repeated on Sun 31 Oct 2027.")
  expect shows(desk.press("l"), "21:30 60 out 01:30 2nd")
}

test "h is refused in a week whose home time is in doubt, even once that's decided" {
  var desk = Desk(team_with([weekly("Release", "2027-03-14 02:30")]))
  expect desk.press("{each("", "dl")}{right}h").contains("Choose the home in another week.")
  expect desk.state.plan.meetings[0].home == 0
}

test "if h puts the first occurrence in last week, the row shows the next one" {
  var desk = Desk(team_with([Meeting { ..weekly("Sync", "2027-01-04 09:00"), home: 3 }]))
  start = desk.shown_start()
  screen = desk.press("h")
  expect shows(screen, "Sun 10 Jan ⌂ Sun 10 Jan Mon 11 Jan Mon 11 Jan")
  expect screen.contains("That moved it into last week")
  expect desk.state.plan.occurrence(desk.state.plan.meetings[0], 0).start == start
}

test "it says so if a typed time takes the occurrence out of the weeks that can be shown" {
  // 9:00 on Monday for Dai is on Sunday for Ana, so his cell goes on to the other alternating time.
  meeting = Meeting { ..weekly("Sync", "2027-01-04 01:00"), turns: [60, 12 * 60] }
  var desk = Desk(team_with([meeting]))
  screen = desk.press("{right.repeat(3)}9\r")
  expect shows(screen, "22:30 60 out 04:00 60 out")
  expect screen.contains("That moved it into last week, so the row shows its next occurrence.")

  var late = Desk(team_with([weekly("Sync", "2027-01-10 12:00")]))
  expect late.press("{"]".repeat(52)}\rmon 9\r")
    .contains("That moved it past the coming year, so the row shows an earlier occurrence.")
}

test "a time that's too far from the others is refused" {
  meeting = Meeting { ..weekly("Sync", "2027-01-05 09:00"), turns: [540, 3 * 1440 + 540] }
  var desk = Desk(team_with([meeting]))
  expect desk.press("\rmon 9\r").contains("within three days of its first")
  expect desk.state.plan.meetings == [meeting] and desk.state.mode is :table
}

test "a time can be typed in any cell of an undecided row" {
  var desk = Desk(team_with([weekly("Release", "2027-03-14 02:30")]))
  expect shows(desk.press(each("10\r", "{right}14\r")), "Release 10:00 60 out 14:00 60 out")
  expect desk.state.plan.meetings == [weekly("Release", "2027-03-14 10:00")]
}

test "a skipped time is raised until it's decided, and the answer can be changed" {
  var desk = Desk(team_with([weekly("Release", "2027-01-10 02:30")]))
  expect desk.press("").contains("skip or repeat 1 meeting time. Press d")
  question = desk.press("d")
  expect question.contains("On Ana's clock, 02:30 is skipped on Sun 14 Mar 2027.")
  expect question.contains("Earlier: Sun 01:30 (UTC-5)") and question.contains("Ben Sun 06:30")
  expect desk.press(escape).contains("Press d")

  decided = desk.press("dl")
  expect shows(decided, "Release 03:30 60 out 07:30") and not decided.contains("Press d")
  expect shows(desk.press("]dc"), "Release canceled canceled")
}

test "deciding the home time settles the week, even in a colleague's repeated hour" {
  var plan = team_with([weekly("Release", "2027-01-10 02:30")])
  plan.put_person(0, person("Ana", "Europe/Berlin"))
  var desk = Desk(plan)
  expect shows(desk.press("dcdl"), "Release 02:30 2nd out 01:30 2nd out")
  expect desk.press("n").contains("No clock change troubles Release")
}

test "d asks about the selected meeting before another" {
  rows = [weekly("Release", "2027-01-10 02:30"), weekly("Backup", "2027-01-10 01:30")]
  var desk = Desk(team_with(rows))
  expect desk.press("{down}d").contains("When is Backup that week?")

  // Once both are answered, it's still the selected meeting's answer that can be changed.
  _ = desk.press("edl{down}")
  expect desk.press("d").contains("When is Backup that week?")
}

test "an answer that's shown can be changed, even if it's beyond the coming year" {
  var desk = Desk(team_with([weekly("Release", "2028-03-12 02:30")]))
  expect shows(desk.press("dc"), "Release canceled")
  expect shows(desk.press("dl"), "Release 03:30")
}

// In New York, the first of these is skipped in March, and the second is repeated in November.
const sunday_times = ["02:30", "01:30", "09:00"]

data Sunday {
  time: Int where 0 <= it < sunday_times.size,
  every_weeks: Int where 1 <= it <= 3,
  is_next_year: Bool,
  is_answered: Bool,
  is_called_off: Bool,
}

fn plan_on_sundays(sundays: [Sunday]) -> Plan {
  var plan = team_with([])
  for row, sunday in sundays {
    date = if sunday.is_next_year { "2028-03-12" } else { "2027-01-10" }
    first = weekly("Call {row}", "{date} {sunday_times[sunday.time]}")
    var meeting = Meeting { ..first, every_weeks: sunday.every_weeks }
    for number in 0..calendar.weeks_shown {
      if sunday.is_answered and plan.occurrence(meeting, number).doubt is some(doubt) {
        meeting.decide(doubt, :cancel)
      } else if sunday.is_called_off and plan.occurrence(meeting, number).doubt is not none {
        meeting.toggle_called_off(number)
      }
    }

    plan.put_meeting(row, meeting)
  }

  plan
}

test "d opens a waiting question if there's one, and leaves the cursor's row only if it must" (
  sundays: [Sunday; 3],
  week: calendar.Week,
) {
  var desk = Desk(plan_on_sundays(sundays))
  selected = each(0..3)
  desk.state.move_cursor(selected, 0)
  desk.state.week = week
  shown = (selected, desk.state.shown_occurrence(desk.state.plan.meetings[selected]))

  var questions = [shown].filter(((_, held)) => held.doubt is not none)
  for row, year in desk.state.outlook.years {
    for held in year.occurrences.filter_map(occurrence => occurrence) {
      if held.doubt is not none { questions.push((row, held)) }
    }
  }

  questions.retain(((row, held)) => not desk.state.plan.meetings[row].called_off.has(held.number))
  waiting = questions.filter(((_, held)) => held.start is :undecided)
  wanted = if waiting.is_empty() { questions } else { waiting }
  _ = desk.press("d")
  expect (desk.state.mode is :table) == wanted.is_empty()
  :deciding(meeting, doubt) = desk.state.mode else return
  opened = (desk.state.row, desk.state.shown_occurrence(meeting))
  expect meeting == desk.state.plan.meetings[opened.0] and opened.1.doubt == doubt
  expect wanted.has(opened)
  if wanted.any(((row, _)) => row == selected) { expect opened.0 == selected }
  if wanted.has(shown) { expect opened == shown }
}

test "an answer is asked again when its time is typed again in another week" {
  var desk = desk_with_answer()
  expect desk.press(each("4:00\r2:30\r", "2:30\r", "{right}7:30\r")).contains("Press d")
  expect shows(desk.press("]".repeat(9)), "Release ?1 02:30 ? ? ? ?")
}

test "an answer is asked again when the form changes its time or its home, even back again" {
  // Eve's clock is the same as Ana's, so her question would be the very same one.
  var desk = desk_with_answer()
  desk.state.submit_person(4, PersonForm.of(person("Eve", "America/New_York")))
  keys = each(
    meeting_form("M", times: "{clear}4:00") + meeting_form("M", times: "{clear}2:30"),
    meeting_form("M", first_date: "{clear}2027-01-09")
      + meeting_form("M", first_date: "{clear}2027-01-10"),
    meeting_form("M", every_weeks: "{clear}2") + meeting_form("M", every_weeks: "{clear}1"),
    meeting_form("M", home: right) + meeting_form("M", home: left),
    meeting_form("M", home: left),
  )
  expect desk.press(keys).contains("skip or repeat 1 meeting time. Press d")
}

test "an answer is asked again when its clock change is edited, even back again" {
  var desk = desk_with_answer()
  form = PersonForm.of(desk.state.plan.people[0])
  changes = form.changes.replace(
    "2027-03-14 02:00",
    each("2027-03-14 01:45", "2027-03-14 04:00", "2027-03-13 02:00"),
  )
  desk.state.submit_person(0, PersonForm { ..form, changes })
  expect not desk.state.outlook.years[0].strips[0].marks.has(:canceled)
  desk.state.submit_person(0, form)
  expect desk.press("").contains("Press d")
}

test "an answer stays through edits that leave its question alone, and undo brings it back" {
  var desk = desk_with_answer()
  keys = each(
    meeting_form("M", title: " party", length: "{clear}30"),
    meeting_form("M", first_date: "{clear}2027-01-03"),
    meeting_form("M", times: "{clear}9:00, 2:30"),
    person_form("C", hours: "{clear}8-16", changes: ", 2029-03-11 02:00 -4"),
    right + person_form("C", changes: clear),
    "4:00\ru",
  )
  expect not desk.press(keys).contains("Press d") and desk.state.mode is :table
  expect desk.state.outlook.years[0].weeks_marked(:canceled) == [9]
}

test "an answer that an earlier version left behind isn't used" {
  var plan = desk_with_answer().state.plan
  plan.put_meeting(0, Meeting { ..plan.meetings[0], turns: [4 * 60] })
  var desk = Desk(plan)
  expect desk.press(each("2:30\r", meeting_form("M", times: "{clear}2:30"))).contains("Press d")
}

test "whatever is edited, no answer outlives its question, to be used again later" (
  choices: [u8; 8],
) {
  var desk = desk_with_answer()
  for choice in choices {
    _ = desk.press(retimings[choice % retimings.size])
    meeting = desk.state.plan.meetings[0]
    asked = List.filled_by(120, number => desk.state.plan.occurrence(meeting, number).doubt)
    expect meeting.decisions.all(decision => asked.has(decision.doubt))
  }
}

test "a skipped time that's typed at home is asked about, and the other weeks keep it" {
  var desk = Desk(team_with([weekly("Release", "2027-03-14 12:00")]))
  expect desk.press("230\r").contains("02:30 is skipped on Sun 14 Mar 2027")
  expect desk.state.history.is_empty()
  expect shows(desk.press("e"), "Release 01:30 60 out 06:30")
  expect shows(desk.press("]"), "Release 02:30 60 out 06:30")
}

test "a repeated time that's typed away from home is asked about" {
  var desk = Desk(team_with([weekly("Release", "2027-10-31 08:00")]))
  expect desk.press("{right}130\r")
    .contains("On Ben's clock, 01:30 is repeated on Sun 31 Oct 2027.")
  (key, row) = each(("e", "20:30 60 out 01:30 1st"), ("l", "21:30 60 out 01:30 2nd"))
  expect shows(desk.press(key), row)
}

test "a clear time that's repeated at home is asked about too" {
  var desk = Desk(team_with([weekly("Release", "2027-11-07 08:00")]))
  expect desk.press("{right}630\r").contains("On Ana's clock, 01:30 is repeated on Sun 7 Nov 2027.")
  expect shows(desk.press("l"), "06:30 60 out")
}

test "an accepted proposal alternates, and gives the totals that it showed" {
  var desk = Desk(team_with([Meeting { ..weekly("Pair", "2027-01-05 12:00"), absent: [1, 3] }]))
  offer = desk.press("p")
  expect shows(offer, "Now 12:00 3,180 3,180") and shows(offer, "▶ 05:30, 09:00 1,620 3,180")
  expect shows(offer, "Chitra 3,180 1,560 Tue 16:00, Tue 19:30")

  screen = desk.press("\r")
  expect shows(screen, "Pair 05:30 60 out") and desk.state.outlook.totals == [1620, 0, 1560, 0]
  expect shows(desk.press("]"), "Pair 09:00 (14:00) 19:30 60 out")
  expect desk.press("p").contains("would make Pair any fairer")
}

test "a proposal passes over canceled weeks to give its local times" {
  meeting = Meeting { ..weekly("Pair", "2027-01-05 12:00"), absent: [1, 3], called_off: [0, 1, 2] }
  var desk = Desk(team_with([meeting]))
  offer = desk.press("p")
  expect shows(offer, "▶ 05:30, 09:00 1,500 3,000")
  expect shows(offer, "Chitra 3,000 1,500 Tue 16:00, Tue 19:30")
  expect shows(desk.press("\r"), "Pair canceled")
  expect desk.state.outlook.totals == [1500, 0, 1500, 0]
}

test "the arrows choose a proposal, and Enter accepts the one that's marked" {
  var desk = Desk(team_with([weekly("All hands", "2027-01-05 03:00")]))
  offers = proposals.for_row(desk.state.plan, 0, desk.state.monday)
  (arrow, offer) = each((up, offers[0]), (down, offers[offers.size - 1]))
  expect offers.size > 1
  expect shows(desk.press("p{arrow.repeat(3)}"), "▶ {offer.meeting.times_text()}")
  _ = desk.press("\r")
  expect desk.state.plan.meetings == [offer.meeting] and desk.state.outlook.totals == offer.totals
}

test "each of three proposals gives the times and totals that it showed" {
  colleagues = [("Ana", "0"), ("Bo", "+8"), ("Cy", "-8")]
  forms = colleagues.map(((name, offset)) => PersonForm { name, offset })
  var desk = desk_for(forms, [weekly("Sync", "2027-01-06 12:00")])
  (arrow, times, totals) = each(
    (up, "00:30", ["3,180", "1,590", "1,590"]),
    ("", "00:30, 12:30", ["1,620", "2,370", "2,370"]),
    (down, "00:30, 12:30, 00:30", ["2,100", "2,130", "2,130"]),
  )

  offer = desk.press("p{arrow}")
  expect desk.state.mode is :proposing(offers, _) and offers.size == 3
  expect shows(offer, "▶ {times} ")
  expect forms.map(form => dialog_line(offer, form.name)[1]) == totals
  expect totals_on(desk.press("\r")) == totals
  expect desk.state.plan.meetings[0].times_text() == times
}

// This leaves room in the year for three turns.
type EarlyWeek = Int where 0 <= it <= 50

const raises_heaviest = "Every free choice raises the heaviest total."

test "whichever proposal is marked, Enter gives the times and totals that were on the screen" (
  four: [Place; 4],
  home: Column,
  time: calendar.ClockTime,
  week: EarlyWeek,
) {
  sync = Meeting { ..weekly("Sync", "2027-01-06 00:00"), home, turns: [time] }
  var desk = Desk(plan_of(colleagues_in(four), [sync, weekly("Other", "2027-01-07 12:00")]))
  desk.state.week = week
  _ = desk.press("p")
  :proposing(offers, _) = desk.state.mode else return
  heaviest_before = desk.state.outlook.totals.max() else panic("there are four")

  for position in 0..offers.size {
    offer = desk.press(up.repeat(2) + down.repeat(position))
    lines = dialog_lines(offer)
    warnings = offer.count(raises_heaviest)
    expect lines.find_where(words => words.first() == "▶") == 3 + warnings + position

    // A colleague's line has their total now, their total then, and their time for each turn.
    promises = four_names.map(name => dialog_line(offer, name))
    expect totals_on(desk.press("\r")) == promises.map(words => words[1])

    (meeting, totals) = (desk.state.plan.meetings[0], desk.state.outlook.totals)
    heaviest = totals.max() else panic("there are four")
    expect (warnings == 1) == (heaviest > heaviest_before)
    expect dialog_line(offer, "▶").join(" ")
      == "{meeting.times_text()} {heaviest.with_commas()} {totals.sum().with_commas()}"
    for later in week..week + meeting.turns.size {
      desk.state.week = later
      screen = desk.press("")
      for column, words in promises {
        times = words[2..].join(" ")
        expect times.split_text(", ").get(later % meeting.turns.size)
          == time_in_cell(screen, column)
      }
    }

    desk.state.undo()
    desk.state.week = week
    _ = desk.press("p")
  }
}

// Each colleague's time beside this key in the dialog, as in "Ben Sun 01:30 2nd", in order of name.
// The first line says whose clock is in question, and a choice gives that one's time first.
fn times_offered(screen: Str, key: Str) -> List<Text> {
  lines = dialog_lines(screen)
  top = lines.find_where(words => words.first() == key) else panic("{key} isn't offered")
  own = "{lines[0][1].trim_suffix("'s")} {lines[top][2..lines[top].size - 1].join(" ")}"
  all = "{own}, {lines[top + 1].join(" ")}"
  all.split_text(", ").map(item => copy item).sorted()
}

test "a decision starts the meeting at the times that its choice showed" {
  var desk = desk_for([zoe, ben], [weekly("Watch", "2027-01-10 02:30")])
  (key, for_zoe, for_ben, row) = each(
    ("e", "Earlier: Sun 01:30 (UTC-8)", "Sun 09:30", "Watch 01:30 60 out 09:30 60 out"),
    ("l", "Later: Sun 03:30 (UTC-7)", "Sun 10:30", "Watch 03:30 60 out 10:30 60 out"),
  )

  question = desk.press("d")
  expect question.contains("On Zoë's clock, 02:30 is skipped on Sun 14 Mar 2027.")
  expect shows(question, "{key} {for_zoe}") and times_offered(question, key).has("Ben {for_ben}")
  expect shows(question, "c Cancel it that week")
  expect shows(desk.press(key), row)
}

test "a choice about a typed time starts the meeting at the times that it showed" {
  var desk = desk_for([zoe, ben], [weekly("Sync", "2027-01-09 17:00")])
  (key, for_zoe, for_ben, row) = each(
    ("e", "Sat 17:30", "Earlier: Sun 01:30 1st (UTC+1)", "17:30 60 out 01:30 1st"),
    ("l", "Sat 18:30", "Later: Sun 01:30 2nd (UTC+0)", "18:30 60 out 01:30 2nd"),
  )

  expect desk.press("]".repeat(42)).contains("Week of Mon 25 Oct 2027")
  question = desk.press("{right}1:30\r")
  expect shows(question, "{key} {for_ben}") and times_offered(question, key).has("Zoë {for_zoe}")
  expect shows(desk.press(key), row)
}

// A time that each of the clock's changes in 2027 skips or repeats.
fn doubtful_times(zone: zones.Zone, minute: u8) -> List<calendar.LocalTime> {
  zone.changes
    .filter(change => at("2027-01-11 00:00") < change.at < at("2028-01-01 00:00"))
    .map(change => {
      before = zone.offset_at(change.at - 1)
      change.at + min(before, change.offset) + Int(minute) % (change.offset - before).abs()
    })
}

// Answers the open question with `key`, and expects the row to have the times that were beside it.
fn Desk.expect_choice_kept(edit self, key: Str) {
  offered = times_offered(@press(""), key)
  var screen = @press(key)

  // The home clock may repeat that time as well, and then the same times are offered again.
  if @state.mode is :deciding(_, _) {
    again = ["e", "l"].filter(other => times_offered(screen, other) == offered)
    expect again.size == 1
    screen = @press(again[0])
  }

  expect List.filled_by(4, column => "{four_names[column]} {time_in_cell(screen, column)}")
    == offered
}

test "a typed time that's also repeated at home gives the times that were chosen" {
  // Ben is in London, and the home is an hour ahead or on the same clock.
  var plan = team_with([weekly("Release", "2027-10-31 12:00")])
  plan.put_person(0, person("Ana", each("Europe/Berlin", "Europe/London")))
  var desk = Desk(plan)
  _ = desk.press("{right}1:30\r")
  desk.expect_choice_kept(each("e", "l"))
}

test "whichever way a question is answered, the row has the times that were beside that key" (
  four: [Place; 4],
  home: Column,
  column: Column,
  minute: u8,
) {
  var plan = plan_of(colleagues_in(four))
  (key, is_typed) = (each("e", "l"), each(true, false))
  for local in doubtful_times(plan.people[column].zone, minute) {
    // A time is typed in a row that has any home, or else it's the meeting's own home time.
    due = if is_typed {
      noon = calendar.midnight_of(calendar.day_of(local)) + 12 * 60
      plan.people[home].zone.local_at(noon - plan.people[column].zone.offset_at(noon))
    } else {
      local
    }

    plan.put_meeting(0, Meeting {
      title: "Sync",
      home: if is_typed { home } else { column },
      first_day: calendar.day_of(due),
      turns: [calendar.clock_time_of(due)],
      length: 60,
      every_weeks: 52,
    })

    var desk = Desk(plan)
    _ = desk.press(
      right.repeat(column) + if is_typed { "{calendar.clock_text(local)}\r" } else { "d" }
    )
    desk.expect_choice_kept(key)
  }
}

// Each proposal's times and heaviest total, as the open dialog lists them.
fn listed_offers(screen: Str) -> List<(List<Str>, Str)> {
  lines = dialog_lines(screen)
  now = lines.find_where(words => words.first() == "Now") else panic("there's no dialog")
  var offers = List<(List<Str>, Str)>()
  for words in lines[now + 1..] {
    times = words.filter(word => word.has(':')).map(word => word.trim_suffix(","))
    if times.is_empty() { break }
    offers.push((times, words[words.size - 2]))
  }

  offers
}

// How many times each proposal has, and its heaviest total.
fn offer_sizes(screen: Str) -> List<(Int, Str)> {
  listed_offers(screen).map(((times, heaviest)) => (Int(times.size), heaviest))
}

test "a proposal that ends a clash needn't be any fairer" {
  var desk = desk_with_standup()
  offer = desk.press("p")
  expect offer.contains("Free times for Standup") and offer_sizes(offer) == [(1, "0")]
  expect desk.counts_after("\r") == ["", ""] and desk.state.outlook.totals == [0, 0]
}

fn desk_around_the_world(never_hours: Str) -> Desk {
  colleagues = [eve, bo, cy].map(form => PersonForm { ..form, never_hours })
  desk_for(colleagues, [weekly("Sync", "2027-01-06 12:00")])
}

test "proposals keep out of everyone's Never hours" {
  var desk = desk_around_the_world("23:00-06:00")
  expect shows(desk.press(""), "Sync #53 12:00 20:00 60 out 04:00 never")
  offer = desk.press("p")
  expect offer.contains("Free times for Sync") and not offer.contains(raises_heaviest)
  expect offer_sizes(offer) == [(1, "3,180"), (2, "3,180"), (3, "2,160")]
  expect listed_offers(offer)
    .all(((times, _)) => times.all(time => time is "06:00" | "14:00" | "22:00"))
  expect desk.counts_after("{each(up, "", down)}\r") == [""]
}

test "p says so if no half hours are free, and changes nothing" {
  var desk = desk_around_the_world("17:00-09:00")
  expect desk.press("p").contains("No half hours on its day are free for Sync.")
  expect desk.state.mode is :table and desk.state.history.is_empty()
}

// The cursor is in Eve's cell for Design.
fn desk_with_design() -> Desk {
  rows = [weekly("Budget", "2027-01-06 09:00"), weekly("Design", "2027-01-06 12:00")]
  var desk = desk_for([eve, fay], rows)
  expect desk.counts_after(down) == ["", ""]
  desk
}

test "a fairer time isn't proposed on top of another meeting" {
  var desk = desk_with_design()
  offer = desk.press("p")
  expect offer.contains("Fairer times for Design") and offer_sizes(offer) == [(2, "1,620")]
  expect desk.counts_after("\r") == ["", ""] and desk.state.outlook.totals.sorted() == [1560, 1620]
}

test "the heaviest total is raised if nothing else would end a clash, and the dialog says so" {
  var desk = desk_with_design()
  expect desk.counts_after("9:00\r") == ["#53", "#53"] and desk.state.outlook.totals == [0, 0]
  offer = desk.press("p{each(up, down)}")
  expect offer.contains("Free times for Design") and offer.contains(raises_heaviest)
  expect offer_sizes(offer) == [(1, "3,180"), (2, "1,620")]
  expect totals_on(desk.press("\r")) == ["Eve", "Fay"].map(name => dialog_line(offer, name)[1])
  expect desk.counts_after("") == ["", ""]
}

test "the warning about the heaviest total is on the screen, however many attend" {
  var plan = desk_with_design().state.plan
  for column in 2..40 { plan.put_person(column, eve.read()) }
  var desk = Desk(plan)
  desk.session.resize((80, each(12, 24)))
  expect desk.press("{down}9:00\rp").contains(raises_heaviest)
}

test "o does nothing if there are no meetings" {
  var desk = Desk(each(Plan.new(), team_with([])))
  before = desk.state
  _ = desk.press("o")
  expect desk.state == before
}

test "o cancels the weeks that clash and brings them back, and u undoes either" {
  var desk = desk_with_standup()
  screen = desk.press("no")
  expect screen.contains("Canceled Standup on Tue 16 Mar.")
  expect shows(screen, "Standup #2 canceled canceled")
  expect screen.lines()[7].words().list() == ["Planning", "#2", "(09:00)", "13:00"]
  expect shows(screen, "Ben 0 {"·".repeat(10)}×{"·".repeat(42)}")

  expect desk.counts_after("]o{to_week(43)}o") == ["", ""]
  expect desk.press("{to_week(11)}o").contains("Standup is back on Tue 23 Mar.")
  expect desk.counts_after("") == ["#1", "#1"] and desk.counts_after("u") == ["", ""]
  expect desk.counts_after("uuu") == ["#3", "#3"]
}

test "a canceled week leaves the count and the total, and splits its stretch of troubles" {
  var desk = desk_with_handover()
  expect desk.press("{to_week(25)}o").contains("Canceled Handover on Tue 29 Jun.")

  var restarted = Desk(json.decode_saved<Plan>(json.encode(desk.state.plan)))
  screen = each(desk.press(""), restarted.press(""))
  expect shows(screen, "Handover #25") and totals_on(screen) == ["0", "3,120"]
  expect screen.contains("Dai: in Never hours, 12 times from Wed 7 Apr to Wed 23 Jun")
  expect screen.contains("Dai: in Never hours, 13 times from Wed 7 Jul to Wed 29 Sep")
}

test "a canceled week uses up its turn" {
  var desk =
    desk_for([eve, fay], [Meeting { ..weekly("Design", "2027-01-06 08:00"), turns: [480, 600] }])
  expect totals_on(desk.press("")) == ["1,620", "1,560"]
  expect totals_on(desk.press("]]o")) == ["1,560", "1,560"]
  expect shows(desk.press("]"), "Design 10:00") and shows(desk.press("]"), "Design 08:00")
}

test "o gives an alternating time's own date" {
  meeting = Meeting { ..weekly("Design", "2027-01-04 08:00"), turns: [480, -60] }
  var desk = desk_for([eve, fay], [meeting])
  expect desk.press("]{right}o").contains("Canceled Design on Sun 10 Jan.")
}

test "a time or h on a canceled week says to bring it back first" {
  var desk = desk_with_relay()
  before = desk.state.plan
  expect desk.press(each("", left) + each("1\r", "\r\r", "h"))
    .contains("Press o to bring it back first.")
  expect desk.state.plan == before and desk.state.mode is :table
  expect desk.press("o").contains("Relay is back on Sun 24 Jan.")
}

test "no key of a time that's typed on a canceled week is taken for a command" {
  var desk = desk_with_relay()
  _ = desk.press("{left} ")
  plan = desk.state.plan
  time =
    each("10:00", "2pm", "9 AM", "14:00pm", "23\x7fpm", "\rMon 9", "\rmonday 2 pm", "\rThu 14:00")
  for key in time.chars {
    _ = desk.press("{key}")
    expect desk.state.plan == plan and desk.state.mode is :typing(_)
  }

  expect desk.press("\r").contains("Press o to bring it back first.")
  expect desk.state.plan == plan and desk.state.mode is :table
}

test "once Enter or Esc has closed a time on a canceled week, keys work as usual" {
  var refused = desk_with_relay(), plain = desk_with_relay()
  _ = refused.press(each("9", "\r") + each("\r", escape))
  key = each("o", "u", "p", "M", "m", "]")
  expect refused.press(key) == plain.press(key) and refused.state == plain.state
}

test "a week stays canceled when another home and time give it another date" {
  var desk = desk_with_relay()
  _ = desk.press("{home_key}h10:00\r")
  expect desk.canceled_weeks() == [3]
  screen = desk.press("{to_week(3)}o")
  expect screen.contains("Relay is back on Mon 25 Jan.") and shows(screen, "Relay (18:00) 10:00")
}

test "a week stays canceled through a proposal, a new home in the form, and edits of colleagues" {
  var desk = desk_with_relay()
  before = desk.state.plan
  _ = desk.press(
    each(
      "{left} {home_key}12\rp\r",
      meeting_form("M", home: right),
      left + person_form("C", offset: "{clear}+14"),
      person_form("c", name: "Eve", offset: "0"),
      "{left} {right}xc",
    )
  )

  expect desk.state.plan != before and desk.state.mode is :table and desk.canceled_weeks() == [2]
}

const weeks_are_back = "Its canceled weeks are back."

fn desk_with_weekly_review() -> Desk { desk_for([eve], [weekly("Review", "2027-01-06 10:00")]) }

// 3 February and 29 December.
const cancel_two = "{to_week(4)}o{to_week(51)}o"

test "canceled weeks stay if the form leaves the day that it begins on and the interval" {
  var desk = desk_with_weekly_review()
  expect desk.press(cancel_two).contains("Canceled Review on Wed 29 Dec.")
  screen = desk.press(
    each(
      meeting_form("M", title: " two", times: "{clear}11:00", length: "{clear}30"),
      meeting_form("M", times: "{clear}11:00, Thu 9:00"),
      meeting_form("M", first_date: "{clear}2027-01-04", times: "{clear}Wed 11:00"),
    )
  )

  expect desk.state.plan.meetings[0].turns[0] == 11 * 60
  expect desk.canceled_weeks() == [4, 51] and not screen.contains(weeks_are_back)
}

test "another first day or interval brings the canceled weeks back, with a warning if there are any" {
  keys = each(
    meeting_form("M", every_weeks: "{clear}2"),
    meeting_form("M", first_date: "{clear}2027-01-07"),
    meeting_form("M", first_date: "{clear}2027-01-13"),
    meeting_form("M", times: "{clear}Thu 10:00"),
  )
  var desk = desk_with_weekly_review()
  expect not desk.press(keys).contains(weeks_are_back)

  expect desk.press("u{cancel_two}{keys}").contains(weeks_are_back)
    and desk.state.notice is some(:warning(_))
  expect desk.canceled_weeks().is_empty() and desk.state.plan.meetings[0].called_off.is_empty()
  expect shows(desk.press("u"), "60 min/week") and desk.canceled_weeks() == [4, 51]
}

test "a form that's refused brings nothing back" {
  var desk = desk_with_weekly_review()
  screen = desk.press(
    cancel_two + meeting_form("M", first_date: "{clear}2027-01-07", every_weeks: "{clear}0")
  )
  expect screen.contains("Type a number of weeks") and not screen.contains(weeks_are_back)
  expect desk.canceled_weeks() == [4, 51]
}

test "whatever else is edited, a canceled week stays canceled, or there's a warning" (
  choices: [u8; 8],
) {
  var desk = desk_for([ana, dai], [weekly("Release", "2027-01-10 12:00")])
  _ = desk.press("{to_week(9)}o{each("", "[")}")
  edits = retimings.filter(keys => keys != "u")
  for choice in choices {
    if desk.press(edits[choice % edits.size]).contains(weeks_are_back) { return }
    expect desk.state.plan.occurrence(desk.state.plan.meetings[0], 9).start is :canceled
  }
}

test "o cancels the next occurrence if that's what the row shows" {
  var desk = desk_for([eve], [Meeting { ..weekly("Retro", "2027-01-06 10:00"), every_weeks: 2 }])
  screen = desk.press("]o")
  expect screen.contains("Canceled Retro on Wed 20 Jan.") and shows(screen, "Retro canceled")
  expect desk.canceled_weeks() == [2] and desk.state.week == 1
}

test "o opens the question about a skipped time, whether or not that's been answered" {
  var desk = desk_for([ana], [weekly("Watch", "2027-01-10 02:30")])
  expect desk.press("{to_week(9)}o").contains("When is Watch that week?")
  expect desk.counts_after(escape) == ["?1"]
  expect shows(desk.press("oc"), "Watch canceled")
  expect desk.press("o").contains("When is Watch that week?")
  expect shows(desk.press("l"), "Watch 03:30")
}

test "o opens its own week's question, even while another is waiting" {
  rows = [weekly("Watch", "2027-01-10 02:30"), weekly("Backup", "2027-01-10 01:30")]
  var desk = desk_for([ana], rows)
  expect desk.press("dco").contains("When is Watch that week?")
}

test "a canceled week whose time becomes a skipped one asks nothing until it's brought back" {
  var desk = desk_for([ana], [weekly("Watch", "2027-01-10 12:00")])
  screen = desk.press("{to_week(9)}o{home_key}2:30\r{each("", to_week(9))}d")
  expect desk.state.mode is :table and not screen.contains("Press d")
  expect desk.canceled_weeks() == [9]

  back = desk.press("{to_week(9)}o")
  expect back.contains("Watch is back on Sun 14 Mar.") and shows(back, "Watch ?1 02:30 ?")
  expect desk.press("d").contains("When is Watch that week?")
}

test "a time can still be typed in a week that an answer canceled" {
  var desk = desk_with_answer()
  expect shows(desk.press("{to_week(9)}10\r"), "Release 10:00")
}

test "a time that begins with a weekday needs no Enter first, unless that's Monday" {
  var desk = desk_for_two("2027-01-05 10:00")
  screen = desk.press(person_form("c", name: "Chitra", offset: "+5:30") + "{left}Tue 14:00\r")
  expect shows(screen, "Ana Ben Chitra") and shows(screen, "Sync 09:00 14:00 19:30")
  expect desk.state.plan.meetings == [weekly("Sync", "2027-01-05 09:00")]

  moved = desk.press("wed 16:00\r")
  expect shows(moved, "Sync 11:00 16:00") and shows(moved, "60 min/week Wed 6 Jan ⌂")
  plan = desk.state.plan
  _ = desk.press("s{escape}")
  expect desk.state.plan == plan and desk.state.mode is :table
  expect desk.press("M").contains("Edit meeting")
}

test "whatever is typed on a canceled week, Enter says to bring it back, and Esc says nothing" {
  var desk = desk_for_two("2027-01-05 10:00")
  _ = desk.press("o")
  plan = desk.state.plan
  for keys in ["\rWed  14:00", "\r 9:30", "\rnoon", "Weds 14:00", "2pm", "\r"] {
    expect desk.press("{keys}\r").contains("Press o to bring it back first.")
    expect desk.state.plan == plan and desk.state.mode is :table
  }

  expect not desk.press("Tue{escape}").contains("Press o") and desk.state.plan == plan
  expect desk.press("o").contains("Sync is back on Tue 5 Jan.")
  expect desk.state.plan.meetings == [weekly("Sync", "2027-01-05 10:00")]
}

// Enter, and each key that a time can begin with, apart from Monday's.
fn first_keys() -> List<Text> {
  initials = calendar.Weekday.all[1..].map(day => copy day.label[..1])
  digits = List.filled_by(10, digit => "{digit}")
  Set.of(initials + initials.map(key => key.lower_ascii()) + digits + ["\r"]).keys()
}

type Printable = u8 where ' ' <= it <= '~'

// Each key draws a frame, so this stops at about three times what a cell can show.
type LaterKeys = List<Printable> where it.size <= 60

test "from a time's first key to Enter or Esc, no key is a command, in any kind of week" (
  later_keys: LaterKeys,
) {
  // The row is ordinary, canceled by o, undecided, canceled by an answer, or in a later week.
  var ready = desk_for([ana, ben], [weekly("Watch", "2027-03-07 02:30")])
  _ = ready.press("{right}  {to_week(8)}{each("", "o", "]", "dc", "[")}")
  typed = later_keys.map(key => "{Char(key)}").join("")
  for first in first_keys() {
    var desk = Desk { state: ready.state, session: ui.Session.new((80, 24)) }
    _ = desk.press("{first}{typed}{up}{left}{home_key}\t")
    expect desk.state.mode == :typing(first.trim() + typed) and not desk.session.has_quit()
    _ = desk.press(escape)
    ready.state.notice = none
    expect desk.state == ready.state
  }
}
