// A definition whose formulas have been parsed and checked, so that it's ready to be expanded.
import ./definition { Definition, Formulas, Parameter, Written }
import ./formula { Formula, Kind }

pub data Activity {
  revision: Int,
  parameters: Map<Text, Parameter>,
  duration: Formula?,
  energy: Formula,
  data: Formula,
  requires: Map<Text, Formula>,
  leaves: Map<Text, Formula>,
  steps: List<Step>,
}

pub data Step { activity: Text, at: Formula?, repeat: Formula, arguments: Map<Text, Formula> }

// The names of the activities that this one is directly built from.
pub fn Activity.parts(self) -> List<Text> { @steps.map(step => step.activity) }

// Why something that was sent can't be saved. `field` is a path, such as "steps[0].at".
pub data Invalid { field: Text, reason: Text }

// The name by which the energy and data formulas get the activity's duration.
pub const duration_name = "duration"

// Checks all that can be checked without the rest of the dictionary.
pub fn compile(written: Definition, revision: Int) -> Activity {
  // A revision finds its users by their written steps, and it's the compiled ones that are played.
  claim if succeeds {
    result.parts() == written.steps.map(step => Text(step.activity))
  }

  var parameters = Map<Text, Parameter>()
  for name, parameter in written.parameters {
    check_parameter(name, parameter, written.parameters.keys().map(other => Text(other)))
    parameters[name] = parameter
  }

  if written.duration is none and written.steps.is_empty() {
    fail Invalid { field: "duration", reason: "an activity without steps needs a duration" }
  }

  scope = scope_of(parameters)
  var cost_scope = copy scope
  cost_scope[duration_name] = :number

  var steps = List<Step>()
  for index, step in written.steps {
    steps.push(Step {
      activity: step.activity,
      at: optional_number("steps[{index}].at", step.at, scope),
      repeat: number("steps[{index}].repeat", step.repeat, scope),
      arguments: each_checked("steps[{index}].arguments", step.arguments, scope),
    })
  }

  Activity {
    revision,
    parameters,
    duration: optional_number("duration", written.duration, scope),
    energy: number("energy", written.energy, cost_scope),
    data: number("data", written.data, cost_scope),
    requires: each_checked("requires", written.requires, scope),
    leaves: each_checked("leaves", written.leaves, scope),
    steps,
  }
}

pub fn scope_of(parameters: Map<Text, Parameter>) -> Map<Text, Kind> {
  Map.of_pairs(parameters.map((name, parameter) => (name, parameter.kind())))
}

fn check_parameter(name: Str, parameter: Parameter, all_names: [Text]) {
  field = "parameters.{name}"
  if name == duration_name { fail Invalid { field, reason: "that name is reserved" } }
  match parameter {
    :integer(range) => if range.min is some(low) and range.max is some(high) and low > high {
      fail Invalid { field, reason: "its min is above its max" }
    }
    // A formula would take such a word for the parameter.
    :choice(choice) => for word in choice.choices {
      if word == duration_name or all_names.has(word) {
        fail Invalid {
          field,
          reason: "{word} can't be a choice, since it names a value in formulas",
        }
      }
    }
  }

  if parameter.default() is some(value) and not parameter.accepts(value) {
    fail Invalid { field: "{field}.default", reason: "it must be {parameter.accepted()}" }
  }
}

fn checked(field: Str, written: Written, scope: Map<Text, Kind>, is_number: Bool) -> Formula {
  {
    parsed: Formula = match written {
      :number(constant) => :number(constant)
      :text(text) => formula.parse(text)
    }

    kind = parsed.kind(scope)
    if is_number { _ = kind.as_number() }
    parsed
  } catch mistake {
    fail Invalid { field, reason: mistake.reason }
  }
}

fn number(field: Str, written: Written, scope: Map<Text, Kind>) -> Formula {
  checked(field, written, scope, is_number: true)
}

fn optional_number(field: Str, written: Written?, scope: Map<Text, Kind>) -> Formula? {
  number(field, try written, scope)
}

fn each_checked(field: Str, written: Formulas, scope: Map<Text, Kind>) -> Map<Text, Formula> {
  var formulas = Map<Text, Formula>()
  for name, text in written {
    formulas[name] = checked("{field}.{name}", text, scope, is_number: false)
  }

  formulas
}
