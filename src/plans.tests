import ./helpers { team_with, weekly }

test "removing a colleague leaves the others' homes and absences as they were" {
  var plan = team_with([Meeting { ..weekly("Sync", "2027-01-05 09:00"), home: 2, absent: [1, 3] }])
  plan.remove_person(1)
  expect plan.people.map(person => person.name) == ["Ana", "Chitra", "Dai"]
  expect plan.meetings[0].home == 1 and plan.meetings[0].absent == [2]
}

test "a colleague whose zone is a meeting's home stays" {
  var plan = team_with([weekly("Sync", "2027-01-05 09:00")])
  expect plan.remove_person(0) fails StillHome { title: "Sync" }
  plan.remove_meeting(0)
  plan.remove_person(0)
  expect plan.people.size == 3
}

test "a colleague can be excused, and invited again" {
  var plan = team_with([weekly("Sync", "2027-01-05 09:00")])
  plan.toggle_attendance(0, 3)
  expect not plan.meetings[0].includes(3) and plan.meetings[0].includes(2)
  plan.toggle_attendance(0, 3)
  expect plan.meetings[0].includes(3)
}
