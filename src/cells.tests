import ./helpers { at, person }

fn row_at(places: [Str], start: Str) -> List<Text> {
  cells = row_of(places.map(place => person(place, place)), at(start), 60)
  cells.map(cell => "{calendar.day_text(cell.day)} {cell.time_text()}")
}

test "one instant can have three dates" {
  expect row_at(["Pacific/Pago_Pago", "Asia/Kathmandu", "Pacific/Kiritimati"], "2027-12-31 10:30")
    == ["Thu 30 Dec 23:30", "Fri 31 Dec 16:15", "Sat 1 Jan 00:30"]
}

test "a repeated time says which of the two it is" {
  places = ["America/New_York", "Europe/London"]
  expect row_at(places, "2027-11-07 05:30") == ["Sun 7 Nov 01:30 1st", "Sun 7 Nov 05:30"]
  expect row_at(places, "2027-11-07 06:30") == ["Sun 7 Nov 01:30 2nd", "Sun 7 Nov 06:30"]
}
