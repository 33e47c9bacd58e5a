// Whether a sequence is valid, as a reply tells it. A verdict is never stored, so it always goes by
// the definitions, and the sequences before it, as they are now.
import json { Json }
import ./dictionary { Dictionary }
import ./handover { Handover }
import ./sequence { Sequence }
import ./violation { Violation }

const violations_per_page = 100

pub data Verdict is Json { valid: Bool, violation_count: Int, violations: List<Violation> }

// Whether the verdict says what these violations do, and lists them from `skip` on.
pub spec fn Verdict.tells(self, found: [Violation], skip: Int) -> Bool {
  @valid == found.is_empty()
    and @violation_count == found.size
    and @violations.size == min(max(found.size - skip, 0), 100)
    and every index, listed in @violations { listed == found[skip + index] }
}

pub fn judge(
  planned: Sequence,
  inherited: Handover?,
  activities: Dictionary,
  skip: Size = 0,
) -> Verdict {
  claim result.tells(handover.violations(planned, inherited, activities), skip)

  violations = handover.violations(planned, inherited, activities)
  Verdict {
    valid: violations.is_empty(),
    violation_count: violations.size,
    violations: violations[min(skip, violations.size)..].first_items(violations_per_page),
  }
}
