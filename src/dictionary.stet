// How activities fit with each other and with the declared states.
import ./activity { Activity, Invalid, Step }
import ./definition { Parameter }
import ./formula { Formula, Kind, Value }
import ./sequence { Sequence }

// Some of the activities, by name, along with all that they're built from.
pub type Dictionary = Map<Text, Activity>

// Whether each activity is as `find` gives it, and has all of its parts that `find` knows.
pub spec fn is_loaded(dictionary: Dictionary, find: fn(Str) -> Activity?) -> Bool {
  every name, defined in dictionary {
    identical(find(name), some(defined)) and every step in defined.steps {
      dictionary.has(step.activity) or find(step.activity) is none
    }
  }
}

// Whether it has all that this sequence uses, at every level, as `find` gives them.
pub spec fn is_for(dictionary: Dictionary, planned: Sequence, find: fn(Str) -> Activity?) -> Bool {
  is_loaded(dictionary, find)
    and every step in planned.steps { dictionary.has(step.activity) or find(step.activity) is none }
}

// Adds these activities and all that they're built from. One that's already in the dictionary is
// kept, and is taken to have its parts there too. One that `find` doesn't have is left out. Returns
// the names that it looked up.
pub fn load(
  edit dictionary: Dictionary,
  take wanted: List<Text>,
  find: fn(Str) -> Activity?,
) -> List<Text> {
  claim every name, defined in old dictionary { identical(dictionary.get(name), some(defined)) }
  claim every name in result { identical(dictionary.get(name), find(name)) }
  claim every name in old wanted { (old dictionary).has(name) or result.has(name) }
  claim every name, defined in dictionary {
    if not (old dictionary).has(name) {
      result.has(name) and every step in defined.steps {
        (old dictionary).has(step.activity) or result.has(step.activity)
      }
    }
  }

  var looked_up = List<Text>()
  while wanted.pop() is some(name) {
    invariant every other, defined in old dictionary {
      identical(dictionary.get(other), some(defined))
    }

    invariant every other in looked_up { identical(dictionary.get(other), find(other)) }
    invariant every other in old wanted {
      (old dictionary).has(other) or looked_up.has(other) or wanted.has(other)
    }

    invariant every other, defined in dictionary {
      if not (old dictionary).has(other) {
        looked_up.has(other) and every step in defined.steps {
          (old dictionary).has(step.activity)
            or looked_up.has(step.activity)
            or wanted.has(step.activity)
        }
      }
    }

    if dictionary.has(name) { continue }
    looked_up.push(name)
    found = find(name) else continue
    wanted.append(found.parts())
    dictionary[name] = found
  }

  looked_up
}

// Checks that `new` can be saved under this name. `values_of` gives a declared state's values.
pub fn check_fits(
  name: Str,
  new: Activity,
  find: fn(Str) -> Activity?,
  values_of: fn(Str) -> List<Text>?,
) {
  scope = activity.scope_of(new.parameters)
  for (section, formulas) in [("requires", new.requires), ("leaves", new.leaves)] {
    for state, value in formulas {
      field = "{section}.{state}"
      values = values_of(state) else fail Invalid { field, reason: "no such state is declared" }
      if not is_among(kind_of(value, scope), values) {
        fail Invalid { field, reason: "it must be one of {values.join(", ")}" }
      }
    }
  }

  var parts = Dictionary()
  for index, step in new.steps {
    field = "steps[{index}].activity"
    _ = load(edit parts, [step.activity], find)
    if step.activity == name or parts.has(name) {
      fail Invalid { field, reason: "{name} would be built from itself" }
    }

    part = parts.get(step.activity) else fail Invalid { field, reason: "there is no such activity" }
    check_step(new, index, part)
  }
}

// Checks that a step's arguments suit the activity that it names. The range of a number is only
// checked here if it has a fixed value, and otherwise as a sequence is expanded.
pub fn check_step(user: Activity, index: Size, part: Activity) {
  (step, scope) = (user.steps[index], activity.scope_of(user.parameters))
  for name, argument in step.arguments {
    field = "steps[{index}].arguments.{name}"
    parameter = part.parameters.get(name)
      else fail Invalid { field, reason: "{step.activity} has no such parameter" }
    if not suits(argument, scope, parameter) {
      fail Invalid { field, reason: "it must be {parameter.accepted()}" }
    }
  }

  for name, parameter in part.parameters {
    if parameter.default() is none and not step.arguments.has(name) {
      fail Invalid { field: "steps[{index}].arguments.{name}", reason: "it's needed" }
    }
  }
}

fn suits(argument: Formula, scope: Map<Text, Kind>, parameter: Parameter) -> Bool {
  // A fixed argument is judged by its value alone, just as it would be in a sequence.
  claim if argument.is_fixed(scope) and formula.meaning(argument, SpecMap()) is some(value) {
    result == parameter.accepts(value)
  }

  if fixed_value(argument, scope) is some(value) { return parameter.accepts(value) }

  match parameter.kind() {
    :number => kind_of(argument, scope) is :number
    :words(choices) => is_among(kind_of(argument, scope), choices)
  }
}

// Returns none if the formula names a parameter, or has no value.
fn fixed_value(checked: Formula, scope: Map<Text, Kind>) -> Value? {
  if not checked.is_fixed(scope) { return none }
  checked.value(Map()) catch _ { return none }
}

fn kind_of(checked: Formula, scope: Map<Text, Kind>) -> Kind {
  checked.kind(scope) catch _ {
    panic("an Activity's formulas were checked as it was compiled")
  }
}

fn is_among(kind: Kind, allowed: [Text]) -> Bool {
  kind is :words(words) and words.all(word => allowed.has(word))
}
