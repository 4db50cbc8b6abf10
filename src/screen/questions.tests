// When a skipped or repeated time is asked about, and that each choice gives what it showed.
import ../calendar
import ../helpers { Place, at, colleagues_in, four_names, person, plan_of, team_with, weekly }
import ../meetings { Meeting }
import ../plans { Plan }
import ../zones
import ./desks { Desk, desk_for }
import ./reading { dialog_lines, shows, time_in_cell }
import ./samples { Column, ben, zoe }
import /test/keys { down, escape, right }

// In New York, the first of these is skipped in March, and the second is repeated in November.
const sunday_times = ["02:30", "01:30", "09:00"]

data Sunday {
  time: Int where 0 <= it < sunday_times.size,
  every_weeks: Int where 1 <= it <= 3,
  is_next_year: Bool,
  is_answered: Bool,
  is_called_off: Bool,
}

fn plan_on_sundays(sundays: [Sunday]) -> Plan {
  var plan = team_with([])
  for row, sunday in sundays {
    date = if sunday.is_next_year { "2028-03-12" } else { "2027-01-10" }
    first = weekly("Call {row}", "{date} {sunday_times[sunday.time]}")
    var meeting = Meeting { ..first, every_weeks: sunday.every_weeks }
    for number in 0..calendar.weeks_shown {
      if sunday.is_answered and plan.occurrence(meeting, number).doubt() is some(doubt) {
        meeting.decide(doubt, :cancel)
      } else if sunday.is_called_off and plan.occurrence(meeting, number).doubt() is not none {
        meeting.toggle_called_off(number)
      }
    }

    plan.put_meeting(row, meeting)
  }

  plan
}

// Each colleague's time beside this key in the dialog, as in "Ben Sun 01:30 2nd", in order of name.
// The first line says whose clock is in question, and a choice gives that one's time first.
fn times_offered(screen: Str, key: Str) -> List<Text> {
  lines = dialog_lines(screen)
  top = lines.find_where(words => words.first() == key) else panic("{key} isn't offered")
  own = "{lines[0][1].trim_suffix("'s")} {lines[top][2..lines[top].size - 1].join(" ")}"
  all = "{own}, {lines[top + 1].join(" ")}"
  all.split_text(", ").map(item => copy item).sorted()
}

// Answers the open question with `key`, and expects the row to have the times that were beside it.
fn Desk.expect_choice_kept(edit self, key: Str) {
  offered = times_offered(@press(""), key)
  var screen = @press(key)

  // The home clock may repeat that time as well, and then the same times are offered again.
  if @state.mode is :deciding(_, _) {
    again = ["e", "l"].filter(other => times_offered(screen, other) == offered)
    expect again.size == 1
    screen = @press(again[0])
  }

  expect List.filled_by(4, column => "{four_names[column]} {time_in_cell(screen, column)}")
    == offered
}

// A time that each of the clock's changes in 2027 skips or repeats.
fn doubtful_times(zone: zones.Zone, minute: u8) -> List<calendar.LocalTime> {
  zone.changes
    .filter(change => at("2027-01-11 00:00") < change.at < at("2028-01-01 00:00"))
    .map(change => {
      before = zone.offset_at(change.at - 1)
      change.at + min(before, change.offset) + Int(minute) % (change.offset - before).abs()
    })
}

test "a skipped time is raised until it's decided, and the answer can be changed" {
  var desk = Desk(team_with([weekly("Release", "2027-01-10 02:30")]))
  expect desk.press("").contains("skip or repeat 1 meeting time. Press d")
  question = desk.press("d")
  expect question.contains("On Ana's clock, 02:30 is skipped on Sun 14 Mar 2027.")
  expect question.contains("Earlier: Sun 01:30 (UTC-5)") and question.contains("Ben Sun 06:30")
  expect desk.press(escape).contains("Press d")

  decided = desk.press("dl")
  expect shows(decided, "Release 03:30 60 out 07:30") and not decided.contains("Press d")
  expect shows(desk.press("]dc"), "Release canceled canceled")
}

test "deciding the home time settles the week, even in a colleague's repeated hour" {
  var plan = team_with([weekly("Release", "2027-01-10 02:30")])
  plan.put_person(0, person("Ana", "Europe/Berlin"))
  var desk = Desk(plan)
  expect shows(desk.press("dcdl"), "Release 02:30 2nd out 01:30 2nd out")
  expect desk.press("n").contains("No clock change troubles Release")
}

test "d asks about the selected meeting before another" {
  rows = [weekly("Release", "2027-01-10 02:30"), weekly("Backup", "2027-01-10 01:30")]
  var desk = Desk(team_with(rows))
  expect desk.press("{down}d").contains("When is Backup that week?")

  // Once both are answered, it's still the selected meeting's answer that can be changed.
  _ = desk.press("edl{down}")
  expect desk.press("d").contains("When is Backup that week?")
}

test "an answer that's shown can be changed, even if it's beyond the coming year" {
  var desk = Desk(team_with([weekly("Release", "2028-03-12 02:30")]))
  expect shows(desk.press("dc"), "Release canceled")
  expect shows(desk.press("dl"), "Release 03:30")
}

test "d opens a waiting question if there's one, and leaves the cursor's row only if it must" (
  sundays: [Sunday; 3],
  week: calendar.Week,
) {
  var desk = Desk(plan_on_sundays(sundays))
  selected = each(0..3)
  desk.state.move_cursor(selected, 0)
  desk.state.week = week
  shown = (selected, desk.state.shown_occurrence(desk.state.plan.meetings[selected]))

  var questions = [shown].filter(((_, asked)) => asked.doubt() is not none)
  for row, year in desk.state.outlook.years {
    for listed in year.occurrences.filter_map(occurrence => occurrence) {
      if listed.doubt() is not none { questions.push((row, listed)) }
    }
  }

  questions.retain(((row, asked)) => not desk.state.plan.meetings[row].called_off.has(asked.number))
  waiting = questions.filter(((_, asked)) => asked.start() is :undecided(_))
  wanted = if waiting.is_empty() { questions } else { waiting }
  _ = desk.press("d")
  expect (desk.state.mode is :table) == wanted.is_empty()
  :deciding(meeting, doubt) = desk.state.mode else return
  opened = (desk.state.row, desk.state.shown_occurrence(meeting))
  expect meeting == desk.state.plan.meetings[opened.0] and opened.1.doubt() == doubt
  expect wanted.has(opened)
  if wanted.any(((row, _)) => row == selected) { expect opened.0 == selected }
  if wanted.has(shown) { expect opened == shown }
}

test "a skipped time that's typed at home is asked about, and the other weeks keep it" {
  var desk = Desk(team_with([weekly("Release", "2027-03-14 12:00")]))
  expect desk.press("230\r").contains("02:30 is skipped on Sun 14 Mar 2027")
  expect desk.state.history.is_empty()
  expect shows(desk.press("e"), "Release 01:30 60 out 06:30")
  expect shows(desk.press("]"), "Release 02:30 60 out 06:30")
}

test "a repeated time that's typed away from home is asked about" {
  var desk = Desk(team_with([weekly("Release", "2027-10-31 08:00")]))
  expect desk.press("{right}130\r")
    .contains("On Ben's clock, 01:30 is repeated on Sun 31 Oct 2027.")
  (key, row) = each(("e", "20:30 60 out 01:30 1st"), ("l", "21:30 60 out 01:30 2nd"))
  expect shows(desk.press(key), row)
}

test "a clear time that's repeated at home is asked about too" {
  var desk = Desk(team_with([weekly("Release", "2027-11-07 08:00")]))
  expect desk.press("{right}630\r").contains("On Ana's clock, 01:30 is repeated on Sun 7 Nov 2027.")
  expect shows(desk.press("l"), "06:30 60 out")
}

test "a decision starts the meeting at the times that its choice showed" {
  var desk = desk_for([zoe, ben], [weekly("Watch", "2027-01-10 02:30")])
  (key, for_zoe, for_ben, row) = each(
    ("e", "Earlier: Sun 01:30 (UTC-8)", "Sun 09:30", "Watch 01:30 60 out 09:30 60 out"),
    ("l", "Later: Sun 03:30 (UTC-7)", "Sun 10:30", "Watch 03:30 60 out 10:30 60 out"),
  )

  question = desk.press("d")
  expect question.contains("On Zoë's clock, 02:30 is skipped on Sun 14 Mar 2027.")
  expect shows(question, "{key} {for_zoe}") and times_offered(question, key).has("Ben {for_ben}")
  expect shows(question, "c Cancel it that week")
  expect shows(desk.press(key), row)
}

test "a choice about a typed time starts the meeting at the times that it showed" {
  var desk = desk_for([zoe, ben], [weekly("Sync", "2027-01-09 17:00")])
  (key, for_zoe, for_ben, row) = each(
    ("e", "Sat 17:30", "Earlier: Sun 01:30 1st (UTC+1)", "17:30 60 out 01:30 1st"),
    ("l", "Sat 18:30", "Later: Sun 01:30 2nd (UTC+0)", "18:30 60 out 01:30 2nd"),
  )

  expect desk.press("]".repeat(42)).contains("Week of Mon 25 Oct 2027")
  question = desk.press("{right}1:30\r")
  expect shows(question, "{key} {for_ben}") and times_offered(question, key).has("Zoë {for_zoe}")
  expect shows(desk.press(key), row)
}

test "a typed time that's also repeated at home gives the times that were chosen" {
  // Ben is in London, and the home is an hour ahead or on the same clock.
  var plan = team_with([weekly("Release", "2027-10-31 12:00")])
  plan.put_person(0, person("Ana", each("Europe/Berlin", "Europe/London")))
  var desk = Desk(plan)
  _ = desk.press("{right}1:30\r")
  desk.expect_choice_kept(each("e", "l"))
}

test "whichever way a question is answered, the row has the times that were beside that key" (
  four: [Place; 4],
  home: Column,
  column: Column,
  minute: u8,
) {
  var plan = plan_of(colleagues_in(four))
  (key, is_typed) = (each("e", "l"), each(true, false))
  for local in doubtful_times(plan.people[column].zone, minute) {
    // A time is typed in a row that has any home, or else it's the meeting's own home time.
    due = if is_typed {
      noon = calendar.midnight_of(calendar.day_of(local)) + 12 * 60
      plan.people[home].zone.local_at(noon - plan.people[column].zone.offset_at(noon))
    } else {
      local
    }

    plan.put_meeting(0, Meeting {
      title: "Sync",
      home: if is_typed { home } else { column },
      first_day: calendar.day_of(due),
      turns: [calendar.clock_time_of(due)],
      length: 60,
      every_weeks: 52,
    })

    var desk = Desk(plan)
    _ = desk.press(
      right.repeat(column) + if is_typed { "{calendar.clock_text(local)}\r" } else { "d" }
    )
    desk.expect_choice_kept(key)
  }
}
