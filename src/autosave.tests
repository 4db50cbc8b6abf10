import sim
import system { FakeDisk }
import ./helpers { plan_with }

with Fs, Disk, FileInfo, FileControl = FakeDisk.new()

fn started_with(plan: Plan) -> Autosave {
  storage.save("plan.json", plan, Plan.new())
  Autosave { saved: plan }
}

test "after a save that failed at its last step, an undo or another edit is saved" {
  var autosave = started_with(plan_with("Old"))

  // The new file takes the old one's place, and then its folder can't be synced.
  Fs.syncs_before_failure = 1
  expect autosave.save("plan.json", plan_with("New")) fails _
  expect storage.load("plan.json") == plan_with("New")

  Fs.syncs_before_failure = none
  plan = plan_with(each("Old", "New", "Newer"))
  autosave.save("plan.json", plan)
  expect storage.load("plan.json") == plan
}

test "a failed save doesn't excuse overwriting another program's plan" {
  var autosave = started_with(plan_with("Old"))
  Fs.syncs_before_failure = each(0, 1)
  expect autosave.save("plan.json", plan_with("New")) fails _

  Fs.syncs_before_failure = none
  Fs.files["plan.json"] = storage.encode(plan_with("Theirs")).into_bytes()
  expect autosave.save("plan.json", plan_with("Newer")) fails ChangedElsewhere { .. }
  expect storage.load("plan.json") == plan_with("Theirs")
}

test "whatever the disk does, a plan that's reported as saved is in the file" {
  var autosave = started_with(plan_with("Old"))
  titles = ["New", each("Old", "New", "Newer"), each("Old", "New")]
  is_saved = simulate(() => {
    var has_succeeded = false
    for title in titles {
      has_succeeded = true
      autosave.save("plan.json", plan_with(title)) catch e {
        // Nobody else is using the file.
        expect e is not ChangedElsewhere(_)
        has_succeeded = false
      }
    }

    has_succeeded
  })

  Disk.restart(Sim.below(9))
  found = storage.load("plan.json")
  expect if is_saved {
    found == plan_with(titles[2])
  } else {
    ["Old", "New", "Newer"].any(title => found == plan_with(title))
  }
}
