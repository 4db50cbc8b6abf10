// Which week is selected, and how the coming year moves on.
import ../helpers { at, person, plan_of, weekly }
import ../meetings { Meeting }
import ./desks { Desk }
import ./reading { shows }
import ./samples { desk_for_two, desk_with_sync }
import /test/keys { home_key, page_down, page_up }

test "the brackets step through the weeks of the coming year" {
  var desk = desk_with_sync()
  expect desk.press("").contains("Week of Mon 4 Jan 2027 (1 of 53)")
  expect desk.press("[]]][").contains("Week of Mon 18 Jan 2027 (3 of 53)")
  expect desk.press("]".repeat(60)).contains("Week of Mon 3 Jan 2028 (53 of 53)")
}

test "Page Up and Page Down go four weeks, and stop at the ends of the year" {
  var desk = desk_for_two("2027-01-05 10:00")
  expect desk.press(page_down.repeat(2)).contains("Week of Mon 1 Mar 2027 (9 of 53)")
  expect desk.press(page_up).contains("Week of Mon 1 Feb 2027 (5 of 53)")
  expect desk.press(page_down.repeat(14)).contains("(53 of 53)")
  expect desk.press(page_up).contains("Week of Mon 6 Dec 2027 (49 of 53)")
  expect desk.press(home_key + page_up).contains("(1 of 53)")
}

test "the year moves on when Monday comes for the first colleague" {
  var desk = desk_with_sync()
  _ = desk.press("]]")
  desk.state.set_time(at("2027-01-11 04:59"))
  expect desk.press("").contains("Week of Mon 18 Jan 2027 (3 of 53)")
  desk.state.set_time(at("2027-01-11 05:00"))
  expect desk.press("").contains("Week of Mon 18 Jan 2027 (2 of 53)")
}

test "a call that's on Sunday at home is last week's once the first colleague's Monday begins" {
  // It's 09:00 on Monday 11 January in Sydney, three hours before the call.
  colleagues = [person("Dai", "Australia/Sydney"), person("Zoë", "America/Los_Angeles")]
  var desk = Desk(plan_of(colleagues, [Meeting { ..weekly("Call", "2027-01-10 17:00"), home: 1 }]))
  expect shows(desk.press(""), "Mon 11 Jan Sun 10 Jan ⌂")
  desk.state.set_time(at("2027-01-10 22:00"))
  expect shows(desk.press(""), "Mon 18 Jan Sun 17 Jan ⌂")
}

test "there's a reminder when the year reaches past the dates that were entered" {
  // The last changes are in 2028, and New York's are the first to be missed, on 11 March 2029.
  var desk = desk_with_sync()
  desk.state.set_time(at("2028-03-01 12:00"))
  expect not desk.press("").contains("run out")
  desk.state.set_time(at("2028-03-08 12:00"))
  expect desk.press("")
    .lines()
    .has(" Clock change dates run out within the year (C adds more): Ana")
}
