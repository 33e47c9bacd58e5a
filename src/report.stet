// What a revision does to the saved sequences, and to the activities that are built from it, or
// what a change to a sequence does to those that follow it.
import json { Json }
import ./violation { Violation }

// A sequence that's affected. `second` is when it first goes wrong with the revision or the change,
// and `violation` is how. `previous_second` is when it did without it.
pub data Finding {
  id: Text,
  title: Text,
  planner: Text,
  version: Int,
  second: Int?,
  previous_second: Int?,
  violation: Violation?,
}

// An activity with a step whose arguments don't suit the revision.
pub data Misfit { activity: Text, field: Text, message: Text }

// A sequence that's valid either way is only counted.
pub data Report {
  sequences_checked: Int,
  broken: List<Finding>,
  still_invalid: List<Finding>,
  repaired: List<Finding>,
  misfits: List<Misfit>,
}

pub Report is Json

// Whether the report counts these findings, and each list has just those that belong in it.
pub spec fn Report.lists(self, findings: [Finding]) -> Bool {
  @sequences_checked == findings.size and every found: Finding {
    (was_valid, is_valid) = (found.previous_second is none, found.second is none)
    @broken.has(found) == (findings.has(found) and was_valid and not is_valid)
      and @still_invalid.has(found) == (findings.has(found) and not was_valid and not is_valid)
      and @repaired.has(found) == (findings.has(found) and not was_valid and is_valid)
  }
}

pub fn Report.new(findings: [Finding], misfits: List<Misfit>) -> Report {
  claim result.lists(findings)

  Report {
    sequences_checked: findings.size,
    broken: findings.filter(found => found.previous_second is none and found.second is not none),
    still_invalid: findings.filter(
      found => found.previous_second is not none and found.second is not none
    ),
    repaired: findings.filter(found => found.previous_second is not none and found.second is none),
    misfits,
  }
}

// The report on a changed sequence's followers, which has no misfits and isn't kept.
pub data FollowerReport {
  sequences_checked: Int,
  broken: List<Finding>,
  still_invalid: List<Finding>,
  repaired: List<Finding>,
}

pub fn FollowerReport.new(findings: [Finding]) -> FollowerReport {
  spec whole = Report(findings, [])
  claim result.sequences_checked == whole.sequences_checked and result.broken == whole.broken
  claim result.still_invalid == whole.still_invalid and result.repaired == whole.repaired

  Report { sequences_checked, broken, still_invalid, repaired, .. } = Report(findings, [])
  FollowerReport { sequences_checked, broken, still_invalid, repaired }
}
