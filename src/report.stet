// What a revision does to the saved sequences, and to the activities that are built from it.
import json { Json }
import ./violation { Violation }

// A sequence that uses the activity, at any level. `second` is when it first goes wrong with the
// revision, and `violation` is how. `previous_second` is when it did without the revision.
pub data Finding {
  id: Text,
  title: Text,
  planner: Text,
  version: Int,
  second: Int?,
  previous_second: Int?,
  violation: Violation?,
}

// An activity with a step whose arguments don't suit the revision.
pub data Misfit { activity: Text, field: Text, message: Text }

// A sequence that's valid either way is only counted.
pub data Report {
  sequences_checked: Int,
  broken: List<Finding>,
  still_invalid: List<Finding>,
  repaired: List<Finding>,
  misfits: List<Misfit>,
}

pub Report is Json

pub fn Report.new(findings: [Finding], misfits: List<Misfit>) -> Report {
  Report {
    sequences_checked: findings.size,
    broken: findings.filter(found => found.previous_second is none and found.second is not none),
    still_invalid: findings.filter(
      found => found.previous_second is not none and found.second is not none
    ),
    repaired: findings.filter(found => found.previous_second is not none and found.second is none),
    misfits,
  }
}
