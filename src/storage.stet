// Keeps the plan in a JSON file, without overwriting what another program has put there.
import io
import json
import ./plans { Plan }

// How long a save waits for another copy of this program to finish its own.
const patience = 1s

// The file holds `found`, which isn't what was last read or saved.
pub data ChangedElsewhere { found: Plan }

pub ChangedElsewhere is Shown {
  fn text(self) -> LogLine { "the file was changed elsewhere" }
}

pub fn encode(plan: Plan) -> Text { "{json.pretty(json.encode(plan))}\n" }

fn decode(contents: [u8]?) -> Plan? {
  bytes = try contents
  if bytes.is_empty() { none } else { json.decode_saved<Plan>(bytes) }
}

// A file that's missing or empty holds a new plan.
pub fn load(path: Path) -> Plan {
  bytes = io.read(path) catch io.Error { reason: :missing, .. } { return Plan.new() }
  decode(bytes) else Plan.new()
}

// `expected` is the plan that the file held when it was last read or saved, and `attempted` are
// those that have failed to save since.
pub fn save(path: Path, plan: Plan, expected: Plan, attempted: [Plan] = []) {
  io.update(path, wait: patience, contents => {
    // The file may already hold one of ours, after a save that failed at its last step.
    if decode(contents) is some(found)
        and found != expected
        and found != plan
        and not attempted.has(found) {
      fail ChangedElsewhere { found }
    }

    encode(plan).into_bytes()
  })
}
