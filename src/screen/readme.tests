// That README.md's example runs as it's shown there, and so do its examples of limits.
import ../forms { PersonForm }
import ../helpers { weekly }
import ../meetings { Meeting }
import ../plans { Plan }
import ./desks { Desk, desk_for }
import ./reading { shows, status_text, totals_on }
import ./samples { ana, bo, desk_with_rota, eve }
import /test/keys { clear, home_key, left, meeting_form, person_form, right, to_week }

const readme: [u8] = embed "../../README.md"

// The lines of one of its pictures, counting from 0.
fn picture(index: Size) -> List<Str> {
  text = readme.utf8() else panic("README.md isn't text")
  (text.split_text("```\n").get(2 * index + 1) else panic("there's no such picture")).lines()
}

test "the first meeting is planned as README.md shows" {
  var desk = Desk(Plan.new())
  for (name, offset, changes) in [
    ("Ana", "-5", "2027-03-14 02:00 -4, 2027-11-07 02:00 -5"),
    ("Ben", "0", "2027-03-28 01:00 +1, 2027-10-31 02:00 0"),
    ("Chitra", "+5:30", ""),
  ] {
    _ = desk.press(person_form("c", name: name, offset: offset, changes: changes))
  }

  added = desk.press(meeting_form("m", title: "Sync", home: right, times: "Tue 10:00"))
  expect shows(added, "Sync 10:00 15:00 20:30")
  expect desk.press("{left}9:00\r").lines().map(line => line.trim_end()) == picture(0)

  trouble = desk.press("n")
  expect shows(trouble, "04:00 60 out 08:00 60 out") and shows(trouble, "Tue 16 Mar ⌂")

  offer = desk.press("p")
  expect picture(1).size == 12 and picture(1).all(line => offer.contains(line))
  accepted = desk.press("\r")
  expect totals_on(accepted) == ["1,620", "0", "1,560"]
  expect status_text(accepted) == "Now 05:30, 09:00 on Ana's clock. Clock changes push nobody out."
}

test "p can offer a time in Never hours for a turn whose only week this year is canceled" {
  colleagues = [eve, PersonForm { ..bo, offset: "+9" }].map(form => PersonForm {
    ..form,
    never_hours: "23:00-06:00",
  })

  var desk =
    desk_for(colleagues, [Meeting { ..weekly("Board", "2027-01-06 09:00"), every_weeks: 26 }])
  expect shows(desk.press("{to_week(26)}o{home_key}p"), "▶ 07:00, 00:00, 09:00")
  expect shows(desk.press("\r{to_week(26)}o"), "00:00 never")
}

test "leaving only a second time in the form can move a fortnightly meeting to the other weeks" {
  var desk = desk_with_rota("2027-01-05", "09:00, Mon 17:00", 2)
  expect shows(desk.press(to_week(2)), "Mon 18 Jan ⌂")
  _ = desk.press(meeting_form("M", times: "{clear}Mon 17:00"))
  expect shows(desk.press(to_week(1)), "60 min/2 wk Mon 11 Jan ⌂")
  expect shows(desk.press(to_week(3)), "60 min/2 wk Mon 25 Jan ⌂")
}

test "a clock that has only its spring change gets no reminder" {
  var desk = desk_for([PersonForm { ..ana, changes: "2027-03-14 02:00 -4" }], [])
  expect not desk.press("").contains("run out")
}
