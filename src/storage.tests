import sim
import system { FakeDisk }
import tasks
import ./helpers { plan_with, team_with }
import ./meetings { Meeting }

with Fs, Disk, FileInfo, FileControl = FakeDisk.new()

test "a saved plan reads back" (meeting: Meeting) {
  plan = team_with([Meeting { ..meeting, home: 3, absent: [0, 2] }])
  expect decode(encode(plan).bytes) == plan
}

test "a file that couldn't have been saved is refused" {
  (good, bad) = each(
    (`"home": 0`, `"home": 4`),
    (`"length": 60`, `"length": 0`),
    (`"first_offset": -300`, `"first_offset": -900`),
    (`"at": 29549220`, `"at": 39549220`),
    (`"title"`, `"from_the_future": 1, "title"`),
  )
  text = encode(plan_with("Sync"))
  expect text.contains(good)
  expect decode(text.replace(good, bad).bytes) fails json.Error { .. }
}

test "of two copies that save at once, one is told about the other's plan" {
  save("plan.json", plan_with("Old"), Plan.new())
  outcomes = tasks.map(["One", "Two"], title => {
    save("plan.json", plan_with(title), plan_with("Old")) catch ChangedElsewhere(_) { return none }
    plan_with(title)
  })

  expect outcomes.filter_map(outcome => outcome) == [load("plan.json")]
}

test "a crash or a failing disk leaves the old plan or the new one" {
  (before, after) = (plan_with("Old"), plan_with("New"))
  save("plan.json", before, Plan.new())
  is_saved = simulate(() => sim.with_crashes(() => {
    save("plan.json", after, before) catch _ { return false }
    true
  }))

  Disk.restart(Sim.below(9))
  expect load("plan.json") == after or (not is_saved and load("plan.json") == before)
}

const example: [u8] = embed "../examples/team.json"

test "the ready-made plan that README.md names can be read" {
  expect decode(example)?.people.size == 4
}

test "working hours are saved as a start, an end and days, side by side" {
  text = encode(team_with([])).words().list().join("")
  expect text.contains(`"hours":{"start":540,"end":1020,"days":["monday",`)
}

test "a plan that was saved before there were Never hours loads with none" {
  hours = `{"start": 540, "end": 1020, "days": ["monday"]}`
  eve = "\{\"name\": \"Eve\", \"hours\": {hours}, \"zone\": {`{"first_offset": 0, "changes": []}`}}"
  plan = decode("\{\"people\": [{eve}], \"meetings\": []}".bytes) else panic("it isn't empty")
  expect plan.people.map(person => person.never_hours) == [none]
}

test "a plan that was saved before weeks could be called off loads with none" {
  expect not example.contains("called_off")
  plan = decode(example) else panic("it isn't empty")
  expect plan.meetings.map(meeting => meeting.called_off.size) == [0, 0, 0, 0]
}
