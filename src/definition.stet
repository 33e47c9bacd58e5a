// An activity's definition, as its team writes it and as it's stored.
import json { Json }
import ./formula { Kind, Value }
import ./names { Choices, Name }

// A formula's text. A plain number needs no quotes.
pub type Written = number(Int) | text(FormulaText)
pub Written is Json { tag = :untagged }

pub type FormulaText = Text where it.size <= 500, "must be at most 500 bytes"
pub type Description = Text where it.size <= 4_000, "must be at most 4,000 bytes"
pub type Parameters = Map<Name, Parameter> where it.size <= 32, "must have at most 32 entries"
pub type Formulas = Map<Name, Written> where it.size <= 32, "must have at most 32 entries"
pub type Steps = List<Step> where it.size <= 200, "must have at most 200 steps"

pub data Definition {
  team: Name,
  description: Description = "",
  parameters: Parameters = Map(),
  duration: Written? = none,  // Without one, the activity lasts until the last of its steps ends.
  energy: Written = :number(0),  // This and `data` are its own, on top of its steps'.
  data: Written = :number(0),
  requires: Formulas = Map(),  // by state
  leaves: Formulas = Map(),    // by state
  steps: Steps = [],
}

pub Definition is Json

// A smaller activity inside a larger one.
pub data Step {
  activity: Name,
  at: Written? = none,  // Seconds into the larger one. Without it, this follows the step before.
  repeat: Written = :number(1),
  arguments: Formulas = Map(),
}

pub type Parameter = integer(IntegerParameter) | choice(ChoiceParameter)
pub Parameter is Json { tag = :member("type") }

pub data IntegerParameter { min: Int? = none, max: Int? = none, default: Int? = none }
pub data ChoiceParameter { choices: Choices, default: Name? = none }

pub fn Parameter.kind(self) -> Kind {
  match self {
    :integer(_) => :number
    :choice(choice) => :words(choice.choices.map(word => Text(word)))
  }
}

pub fn Parameter.default(self) -> Value? {
  match self {
    :integer(integer) => :number(try integer.default)
    :choice(choice) => :word(try choice.default)
  }
}

pub fn Parameter.accepts(self, value: Value) -> Bool {
  match (self, value) {
    (:integer(range), :number(number)) =>
      (range.min else number) <= number <= (range.max else number)
    (:choice(choice), :word(word)) => choice.choices.any(allowed => allowed == word)
    else => false
  }
}

// Says what the parameter accepts, to follow "must be".
pub fn Parameter.accepted(self) -> Text {
  match self {
    :choice(choice) => "one of {choice.choices.join(", ")}"
    :integer(range) => match (range.min, range.max) {
      (some(low), some(high)) => "an integer from {low} to {high}"
      (some(low), none) => "an integer of at least {low}"
      (none, some(high)) => "an integer of at most {high}"
      (none, none) => "an integer"
    }
  }
}
