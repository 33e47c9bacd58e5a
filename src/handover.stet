// What a sequence hands on to those that follow it, and what that makes of them.
import ./dictionary { Dictionary }
import ./sequence { Sequence, Start }
import ./timeline
import ./violation { Cause, Violation }

// After a valid sequence, how the next one starts. After an invalid one, its only violation.
pub type Handover = start(Frozen<Start>) | failure(Violation)

// Here and below, `inherited` is none for a sequence that follows no other.
pub fn opening(planned: Sequence, inherited: Handover?) -> Handover {
  claim if inherited is some(given) {
    identical(result, given)
  } else {
    result is :start(start) and identical(start.value, planned.start())
  }

  inherited else :start(Frozen.of(planned.start()))
}

// The sequence is valid if there are none.
pub fn violations(
  planned: Sequence,
  inherited: Handover?,
  activities: Dictionary,
) -> List<Violation> {
  claim match opening(planned, inherited) {
    :start(start) => result == timeline.play(start.value, planned.steps, activities).violations
    :failure(only) => result == [only]
  }

  match opening(planned, inherited) {
    :start(start) => timeline.play(start.value, planned.steps, activities).violations
    :failure(only) => [only]
  }
}

// `violation` is the sequence's first.
pub data Ending { violation: Violation?, handed_on: Handover }

// Plays the sequence that has this id.
pub fn ending(id: Str, planned: Sequence, inherited: Handover?, activities: Dictionary) -> Ending {
  claim result.violation == violations(planned, inherited, activities).first()
  claim match (opening(planned, inherited), result.violation) {
    (:failure(earlier), _) => result.handed_on is :failure(next) and next == earlier
    (:start(_), some(first)) => result.handed_on is :failure(next) and blames(next, id, first)
    (:start(start), none) => result.handed_on is :start(next)
      and timeline.play(start.value, planned.steps, activities).ends_with(start.value, next.value)
  }

  match opening(planned, inherited) {
    :failure(earlier) => Ending { violation: earlier, handed_on: :failure(earlier) }
    :start(start) => {
      played = timeline.play(start.value, planned.steps, activities)
      match played.violations.first() {
        some(first) => Ending { violation: first, handed_on: :failure(earlier_invalid(id, first)) }
        none => Ending { violation: none, handed_on: :start(Frozen.of(played.ending(start.value))) }
      }
    }
  }
}

spec fn blames(found: Violation, id: Str, first: Violation) -> Bool {
  (found.kind is :earlier_invalid and found.second == 0 and found.trace == first.trace)
    and found.cause is some(cause)
    and (cause.id == id and cause.second == first.second)
}

fn earlier_invalid(id: Str, first: Violation) -> Violation {
  Violation {
    second: 0,
    kind: :earlier_invalid,
    message: "an earlier sequence, {id}, goes wrong at second {first.second}",
    trace: first.trace,
    cause: Cause { id, second: first.second },
  }
}
