// Who's shown as pushed out, in the strips and beside a title.
import json
import ../calendar
import ../forms { PersonForm }
import ../helpers { at, weekly }
import ../meetings { Meeting }
import ../plans { Plan }
import ./desks { Desk, desk_for }
import ./reading { shows, totals_on }
import ./samples { ana, ben, desk_for_two, desk_with_early_call, strip_with, zoe }
import /test/keys { clear, meeting_form, to_week }

// Sync is on Mondays at 09:00 on the first colleague's clock.
fn desk_with_monday_sync(colleagues: [PersonForm]) -> Desk {
  desk_for(colleagues, [weekly("Sync", "2027-01-04 09:00")])
}

// Review is at 09:00 on Zoë's clock.
fn desk_with_review(guest: PersonForm, first_date: Str, every_weeks: meetings.Interval) -> Desk {
  desk_for([zoe, guest], [Meeting { ..weekly("Review", "{first_date} 09:00"), every_weeks }])
}

// The second colleague's mark in each week that has the meeting, as in "1 Feb ▄, 3 May ·".
fn Desk.guest_marks(self) -> Text {
  var dated = List<Text>()
  for week, mark in @state.outlook.years[0].strips[1].marks {
    day = @state.monday + 7 * week
    if mark is not :no_meeting {
      dated.push("{calendar.date_of(day).day} {calendar.month_text(day)} {mark.symbol}")
    }
  }

  dated.join(", ")
}

const example_plan: [u8] = embed "../../examples/team.json"

test "the totals and the troublesome weeks are on the screen" {
  var desk = desk_with_early_call()
  screen = desk.press("")
  expect shows(screen, "Early !3 04:00 60 out 09:00 14:30 (20:00)")
  expect shows(screen, "Minutes outside/year 3,180 ■■■■■■ 180 ■ 0 0")
  expect shows(screen, "Ben 180 {"·".repeat(10)}██{"·".repeat(31)}█{"·".repeat(9)}")
  expect screen.contains("Ben: 60 min outside, 2 times from Tue 16 Mar to Tue 23 Mar")
}

test "three lucky weeks don't make the other fifty look pushed out" {
  var desk = desk_with_monday_sync([zoe, ben])
  screen = desk.press("")
  expect shows(screen, "Sync 09:00 17:00 60 out")
  expect shows(screen, "Ben 3,000 {strip_with("·", "▄")}")
  expect desk.press("n").contains("No clock change troubles Sync")
  expect desk.press("9\r").contains("Clock changes push nobody out.")
}

test "one colleague's lucky weeks don't bury those in which another is pushed out" {
  var desk =
    desk_with_monday_sync([zoe, ben, PersonForm { ..ben, name: "Kai", hours: "17:00-23:00" }])
  screen = desk.press("")
  expect shows(screen, "Sync !3 09:00")
  expect shows(screen, "Ben 3,000 {strip_with("·", "▄")}")
  expect shows(screen, "Kai 180 {strip_with("█", "·")}")
  expect desk.press("n").contains("Week of Mon 15 Mar 2027") and desk.state.column == 2
}

test "a lucky week at one alternating time doesn't push out that time's other weeks" {
  var desk = desk_with_monday_sync([zoe, ben])
  screen = desk.press(meeting_form("M", times: "{clear}09:00, 08:00"))
  expect shows(screen, "Sync 09:00 17:00 60 out")
  expect desk.state.outlook.totals == [1560, 1560]
}

test "if the year begins in a lucky week, the worse ones are pushed out" {
  var desk = desk_with_monday_sync([zoe, ben])
  desk.state.set_time(at("2027-03-15 12:00"))
  screen = desk.press("")
  expect shows(screen, "Sync !49 09:00 16:00")
  expect shows(screen, "Ben 2,940 ··{"█".repeat(31)}·{"█".repeat(18)}·")
}

test "a lasting clock change pushes someone out, however few weeks come before it" {
  var desk = desk_with_monday_sync([
    PersonForm { ..zoe, changes: "" },
    PersonForm { ..ben, hours: "09:00-18:00", changes: "2027-01-31 01:00 +1" },
  ])
  screen = desk.press("")
  expect shows(screen, "Sync !49 09:00") and shows(screen, "Ben 2,940 ····{"█".repeat(49)}")
}

test "one lucky week doesn't make a quarterly meeting's other weeks look pushed out" {
  var desk = desk_with_review(ben, "2027-02-01", 13)
  screen = desk.press("")
  expect desk.guest_marks() == "1 Feb ▄, 3 May ▄, 2 Aug ▄, 1 Nov ·"
  expect shows(screen, "Review 09:00 17:00 60 out") and shows(screen, "Ben 180 ▄ ▄ ▄ ·")
  expect desk.press("n").contains("No clock change troubles Review")
}

test "one lucky week of two doesn't make the other look pushed out" {
  var desk = desk_with_review(ben, "2027-05-03", 26)
  expect desk.guest_marks() == "3 May ▄, 1 Nov ·"
  expect shows(desk.press(""), "Review 09:00 17:00 60 out")
}

test "if a quarterly meeting's first week is the lucky one, the others are pushed out" {
  var desk = desk_with_review(ben, "2027-03-15", 13)
  expect desk.guest_marks() == "15 Mar ·, 14 Jun █, 13 Sep █, 13 Dec █"
  expect shows(desk.press(""), "Review !3 09:00 16:00")
}

test "a quarterly meeting's one bad week is pushed out, even if it's the first" {
  var desk = desk_with_review(PersonForm { ..ben, changes: "" }, "2027-02-01", 13)
  expect desk.guest_marks() == "1 Feb █, 3 May ·, 2 Aug ·, 1 Nov ·"
  expect shows(desk.press(""), "Review !1 09:00 17:00 60 out")
}

test "in the example plan, Design review pushes out only Chitra" {
  var desk = Desk(json.decode_saved<Plan>(example_plan))
  desk.session.resize((80, 40))
  screen = desk.press("")
  expect shows(screen, "All hands !19") and shows(screen, "Pacific handover !34")
  expect shows(screen, "Design review !11")
  expect desk.state.outlook.years[2].strips.map(strip => strip.marks.count(mark => mark is :pushed))
    == [0, 0, 11, 0]
  expect desk.state.outlook.totals == [5520, 0, 900, 4980]
}

test "canceling the year's first week raises no alarm" {
  var sync = desk_for_two("2027-03-09 12:00")
  expect sync.counts_after("") == [""] and totals_on(sync.press("")) == ["0", "2,460"]
  expect sync.counts_after("o") == [""]
  expect shows(sync.press(""), "Ben 2,400 ×··▄▄")

  var board =
    desk_for([ana, ben], [Meeting { ..weekly("Board", "2027-02-09 12:00"), every_weeks: 5 }])
  expect board.counts_after("o") == [""] and totals_on(board.press("")) == ["0", "480"]
}

test "canceling the good weeks doesn't hide that the others are pushed out" {
  var desk = desk_for_two("2027-03-16 12:00")
  expect desk.counts_after("") == ["!40"]
  expect desk.counts_after("{to_week(10)}o]o") == ["!40"]
  expect desk.counts_after("]o") == ["!39"]
}
