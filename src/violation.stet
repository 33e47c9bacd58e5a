// What can be wrong with a sequence, and where it comes from.
import json { Json }
import ./sequence { Second }

// One level of expansion. `step` is a position, from 0, among the steps of the level above, and
// `repetition` says which of that step's repeats this is, from 0 too.
pub data Link { step: Size, activity: Text, repetition: Int = 0 }

// The planner's own step, and then each level below it.
pub type Trace = Frozen<List<Link>>

// Violations in the same second are listed in this order, so that a cause comes before its effects.
pub type Kind =
  | unknown_activity
  | bad_argument
  | bad_formula
  | overrun
  | too_large
  | state_conflict
  | state_not_held
  | battery_low
  | memory_full
  | earlier_invalid

// The earliest invalid sequence in a chain, and the second of its first violation.
pub data Cause { id: Text, second: Second }

// Only `earlier_invalid` has a cause, and its trace is into that sequence.
pub data Violation {
  second: Second,
  kind: Kind,
  state: Text? = none,
  message: Text,
  trace: Trace,
  cause: Cause? = none,
}

pub Violation is Json
