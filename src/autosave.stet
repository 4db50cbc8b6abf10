// Saves the plan shortly after each edit, and says so on the screen for as long as it can't.
import io
import extra/term_ui as ui
import ./app { App }
import ./plans { Plan }
import ./storage { ChangedElsewhere }

const delay = 200ms

pub data Autosave {
  // What the file held when it was last read or saved.
  saved: Plan,
  // The plans that have failed to save since. A save can fail after it has replaced the file, so
  // that may hold any of them.
  attempted: List<Plan> = [],
  // What another program has put there since.
  rival: Plan? = none,
}

pub fn Autosave.save(edit self, path: Path, plan: Plan) {
  // It succeeds without writing only if the plan is the saved one, and no write has failed since.
  claim if succeeds and (plan != old @saved or not (old @attempted).is_empty()) {
    storage.save(plan: plan) returned _
  }

  claim @saved == if succeeds { plan } else { old @saved }

  if plan == @saved and @attempted.is_empty() { return }
  storage.save(path, plan, @saved, @attempted) catch io.Error(e) {
    @attempted.push_unique(plan)
    fail e
  }

  (@saved, @attempted) = (plan, [])
}

// Call this from the view.
pub fn Autosave.run(edit self, path: Path, edit state: App) {
  if (state.plan != @saved or state.save_problem is not none) and ui.every("save", delay) {
    (@rival, state.save_problem) = (none, none)
    @save(path, state.plan) catch e {
      if e is ChangedElsewhere(changed) { @rival = changed.found }
      keys = if @rival is none { "" } else { ". R loads that, W overwrites it." }
      state.save_problem = "Not saved: {e}{keys}"
    }
  }

  if state.mode is :table and @rival is some(found) {
    takes_theirs = ui.is_pressed(:char('R'))
    if takes_theirs or ui.is_pressed(:char('W')) {
      if takes_theirs { state.commit(found) }
      self = Autosave { saved: found }
      state.save_problem = none
    }
  }
}
