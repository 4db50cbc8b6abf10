import ./helpers { person, places }

fn with_changes(changes: Str) -> PersonForm { PersonForm { name: "Ana", offset: "-5", changes } }

test "changes are typed by the clock before them, in any order" {
  zone = with_changes("2026-11-01 2am -5, 2026-03-08 02:00 -4,").read().zone
  expect zone.changes == helpers.zone_of("America/New_York").changes[..2]
}

test "a change at the end of a day can be typed as 24:00" {
  expect with_changes("2027-04-03 24:00 -6").read() == with_changes("2027-04-04 00:00 -6").read()
}

test "opening a colleague's form and saving it changes nothing" {
  before = person("Zoë", each(places))
  expect PersonForm.of(before).read() == before
}

test "a mistake is blamed on its field" {
  good = with_changes("")
  expect PersonForm { ..good, name: " " }.read() fails Mistake { field: :person_name, .. }
  expect PersonForm { ..good, hours: each("9", "9-25", "24-9") }.read() fails Mistake {
    field: :hours,
    ..,
  }

  expect PersonForm { ..good, days: "" }.read() fails Mistake { field: :days, .. }
  expect PersonForm { ..good, offset: each("", "+15") }.read() fails Mistake { field: :offset, .. }
}

test "a change that can't be right is refused" {
  changes = each(
    "2027-03-14 -4",
    "2027-02-30 02:00 -4",
    "2027-03-14 02:00 -5",
    "2027-03-14 02:00 -4, 2027-03-15 02:00 -5",
  )
  expect with_changes(changes).read() fails Mistake { field: :changes, .. }
}

test "the first and last days can have a change, at any offset" {
  form = with_changes("1970-01-01 00:00 -12, 2999-12-31 24:00 +14")
  expect PersonForm { ..form, offset: "+14" }.read().zone.changes.size == 2
}
