// The colleagues, plans and edits that the tests of several rules start from.
import ../calendar
import ../forms { PersonForm }
import ../helpers { Place, colleagues_in, plan_of, team_with, this_monday, weekly }
import ../meetings { Meeting }
import ./desks { Desk, desk_for }
import ./reading { shows }
import /test/keys { clear, left, meeting_form, person_form, right }

pub const ana = PersonForm {
  name: "Ana",
  offset: "-5",
  changes: "2027-03-14 02:00 -4, 2027-11-07 02:00 -5, 2028-03-12 02:00 -4",
}

pub const ben = PersonForm {
  name: "Ben",
  offset: "0",
  changes: "2027-03-28 01:00 +1, 2027-10-31 02:00 0",
}

pub const zoe = PersonForm {
  name: "Zoë",
  offset: "-8",
  changes: "2027-03-14 02:00 -7, 2027-11-07 02:00 -8, 2028-03-12 02:00 -7",
}

pub const dai = PersonForm {
  name: "Dai",
  offset: "+11",
  changes: "2027-04-04 03:00 +10, 2027-10-03 02:00 +11",
}

pub const eve = PersonForm { name: "Eve", offset: "0" }

pub const fay = PersonForm { name: "Fay", offset: "+7" }

pub const bo = PersonForm { name: "Bo", offset: "+8" }

pub const cy = PersonForm { name: "Cy", offset: "-8" }

pub fn desk_with_sync() -> Desk { Desk(team_with([weekly("Sync", "2027-01-05 11:00")])) }

pub fn desk_with_early_call() -> Desk {
  Desk(team_with([Meeting { ..weekly("Early", "2027-01-05 04:00"), absent: [3] }]))
}

// A weekly meeting whose home is the first of two places. The cursor is on the second.
pub fn desk_between(pair: [Place; 2], weekday: calendar.Weekday, time: calendar.ClockTime) -> Desk {
  first_day = this_monday + Int(weekday)
  meeting = Meeting { ..weekly("Sync", "2027-01-04 00:00"), first_day, turns: [time] }
  var desk = Desk(plan_of(colleagues_in(pair), [meeting]))
  _ = desk.press(right)
  desk
}

// Release is on Sundays at 02:30 in New York, and has been canceled on 14 March, when that's
// skipped. The cursor is back in the first week.
pub fn desk_with_answer() -> Desk {
  var desk = Desk(team_with([weekly("Release", "2027-01-10 02:30")]))
  expect shows(desk.press("dc"), "Release canceled")
  expect not desk.press("[".repeat(9)).contains("Press d")
  desk
}

// Standup and the other meeting are back to back for Ben, except when Ana's clock is on summer time
// and his isn't. He and that meeting can be given other names.
pub fn desk_with_standup(name: Str = "Ben", title: Str = "Planning") -> Desk {
  other = Meeting { ..weekly(title, "2027-01-05 13:00"), home: 1, absent: [0] }
  desk_for([ana, PersonForm { ..ben, name }], [weekly("Standup", "2027-01-05 09:00"), other])
}

// Dai is given his Never hours in his form.
pub fn desk_with_handover() -> Desk {
  var desk = desk_for([ana, dai], [weekly("Handover", "2027-01-05 15:00")])
  _ = desk.press(right + person_form("C", never_hours: "23:00-06:00"))
  desk
}

// Only Bo attends, and the cursor is in his cell on 24 January, which is canceled.
pub fn desk_with_relay() -> Desk {
  var desk = desk_for([cy, bo], [Meeting { ..weekly("Relay", "2027-01-10 17:00"), absent: [0] }])
  expect desk.press("{right}]]o").contains("Canceled Relay on Sun 24 Jan.")
  expect desk.canceled_weeks() == [2]
  desk
}

// Sync is on Ana's clock, and Ben attends. The cursor is in his cell.
pub fn desk_for_two(first: Str) -> Desk {
  var desk = desk_for([ana, ben], [weekly("Sync", first)])
  _ = desk.press(right)
  desk
}

// Rota is entered with its form, on Ana's clock.
pub fn desk_with_rota(first_date: Str, times: Str, every_weeks: Int) -> Desk {
  var desk = desk_for([ana, ben], [])
  _ = desk.press(
    meeting_form(
      "m",
      title: "Rota",
      first_date: "{clear}{first_date}",
      times: times,
      every_weeks: "{clear}{every_weeks}",
    )
  )
  desk
}

// A strip with `odd` in the weeks of 15 March, 22 March and 1 November, when Ana's and Zoë's
// clocks are on summer time and Ben's isn't.
pub fn strip_with(odd: Str, ordinary: Str) -> Text {
  ordinary.repeat(10) + odd.repeat(2) + ordinary.repeat(31) + odd + ordinary.repeat(9)
}

// Any week but the year's first and last.
pub type MiddleWeek = Int where 1 <= it <= 51

// Edits of a Sunday meeting's time, home and clock changes, and the keys that answer about them.
pub const retimings: List<Text> = [
  "230\r",
  "130\r",
  "4\r",
  "de",
  "dc",
  "l",
  "]",
  "[".repeat(9),
  left,
  right,
  "h",
  "u",
  "p\r",
  meeting_form("M", home: right),
  meeting_form("M", home: left),
  meeting_form("M", times: "{clear}2:30"),
  meeting_form("M", times: "{clear}1:30, 2:30"),
  meeting_form("M", every_weeks: "{clear}3"),
  person_form("C", offset: "{clear}-5", changes: clear),
  person_form("C", offset: "{clear}-5", changes: "{clear}2027-03-14 02:00 -4, 2027-11-07 02:00 -5"),
]

// One of four colleagues.
pub type Column = Int where 0 <= it < 4
