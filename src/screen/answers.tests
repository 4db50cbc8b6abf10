// When an answer about a skipped or repeated time is kept, and when it's asked again.
import ../forms { PersonForm }
import ../helpers { person }
import ../meetings { Meeting }
import ./desks { Desk }
import ./reading { shows }
import ./samples { desk_with_answer, retimings }
import /test/keys { clear, left, meeting_form, person_form, right }

test "an answer is asked again when its time is typed again in another week" {
  var desk = desk_with_answer()
  expect desk.press(each("4:00\r2:30\r", "2:30\r", "{right}7:30\r")).contains("Press d")
  expect shows(desk.press("]".repeat(9)), "Release ?1 02:30 ? ? ? ?")
}

test "an answer is asked again when the form changes its time or its home, even back again" {
  // Eve's clock is the same as Ana's, so her question would be the very same one.
  var desk = desk_with_answer()
  desk.state.submit_person(4, PersonForm.of(person("Eve", "America/New_York")))
  keys = each(
    meeting_form("M", times: "{clear}4:00") + meeting_form("M", times: "{clear}2:30"),
    meeting_form("M", first_date: "{clear}2027-01-09")
      + meeting_form("M", first_date: "{clear}2027-01-10"),
    meeting_form("M", every_weeks: "{clear}2") + meeting_form("M", every_weeks: "{clear}1"),
    meeting_form("M", home: right) + meeting_form("M", home: left),
    meeting_form("M", home: left),
  )
  expect desk.press(keys).contains("skip or repeat 1 meeting time. Press d")
}

test "an answer is asked again when its clock change is edited, even back again" {
  var desk = desk_with_answer()
  form = PersonForm.of(desk.state.plan.people[0])
  changes = form.changes.replace(
    "2027-03-14 02:00",
    each("2027-03-14 01:45", "2027-03-14 04:00", "2027-03-13 02:00"),
  )
  desk.state.submit_person(0, PersonForm { ..form, changes })
  expect not desk.state.outlook.years[0].strips[0].marks.has(:canceled)
  desk.state.submit_person(0, form)
  expect desk.press("").contains("Press d")
}

test "an answer stays through edits that leave its question alone, and undo brings it back" {
  var desk = desk_with_answer()
  keys = each(
    meeting_form("M", title: " party", length: "{clear}30"),
    meeting_form("M", first_date: "{clear}2027-01-03"),
    meeting_form("M", times: "{clear}9:00, 2:30"),
    person_form("C", hours: "{clear}8-16", changes: ", 2029-03-11 02:00 -4"),
    right + person_form("C", changes: clear),
    "4:00\ru",
  )
  expect not desk.press(keys).contains("Press d") and desk.state.mode is :table
  expect desk.state.outlook.years[0].weeks_marked(:canceled) == [9]
}

test "an answer that an earlier version left behind isn't used" {
  var plan = desk_with_answer().state.plan
  plan.put_meeting(0, Meeting { ..plan.meetings[0], turns: [4 * 60] })
  var desk = Desk(plan)
  expect desk.press(each("2:30\r", meeting_form("M", times: "{clear}2:30"))).contains("Press d")
}

test "whatever is edited, no answer outlives its question, to be used again later" (
  choices: [u8; 8],
) {
  var desk = desk_with_answer()
  for choice in choices {
    _ = desk.press(retimings[choice % retimings.size])
    meeting = desk.state.plan.meetings[0]
    asked = List.filled_by(120, number => desk.state.plan.occurrence(meeting, number).doubt())
    expect meeting.decisions.all(decision => asked.has(decision.doubt))
  }
}
