// Expands a planner's steps into every activity that they come to, at every level.
import ./activity { Activity, duration_name }
import ./dictionary { Dictionary }
import ./formula { Formula, Value }
import ./sequence { Second, Step, horizon, max_units }
import ./violation { Kind, Link, Trace, Violation }

// These bound the work that checking one sequence takes.
const max_levels = 16
const max_occurrences = 10_000
const max_running_seconds = 50_000_000

// Energy that's used or data that's made. It's negative for a charge or a downlink.
pub type Amount = Int where -max_units <= it <= max_units

// One run of an activity. It takes up the seconds from `start` up to, but not including, `end`.
pub data Occurrence {
  trace: Trace,
  revision: Int,
  arguments: Map<Text, Value>,
  start: Second,
  end: Second,
  energy: Amount,
  data: Amount,
  requires: Map<Text, Text>,
  leaves: Map<Text, Text>,
} where start < end

// `failures` has a violation for each of the planner's steps that couldn't be expanded.
pub data Expansion { occurrences: List<Occurrence>, failures: List<Violation> }

data Fault { kind: Kind, message: Text, trace: Trace }

// What's been spent of the limits. A step that fails doesn't give its share back.
data Spent { occurrences: Int = 0, seconds: Int = 0 }

// Whether each level after the first names a step of the activity above it.
spec fn is_chain(links: [Link], activities: Dictionary) -> Bool {
  links.size >= 1 and every level in 1..links.size {
    activities.get(links[level - 1].activity) is some(outer)
      and outer.steps.get(links[level].step)?.activity == links[level].activity
  }
}

spec fn descends(links: [Link], root: Link, activities: Dictionary) -> Bool {
  is_chain(links, activities) and links[0] == root
}

// Whether a trace begins with one of the planner's steps, and skips no level below it.
pub spec fn is_traced(links: [Link], steps: [Step], activities: Dictionary) -> Bool {
  is_chain(links, activities) and steps.get(links[0].step)?.activity == links[0].activity
}

// A step that can't be expanded fails as a whole, at its own start, and none of it happens. So
// whatever else goes wrong for lack of it comes no earlier than its own violation.
pub fn expand(steps: [Step], activities: Dictionary) -> Expansion {
  claim every run in result.occurrences { is_traced(run.trace.value, steps, activities) }
  claim every failure in result.failures { is_traced(failure.trace.value, steps, activities) }

  var expansion = Expansion { occurrences: [], failures: [] }, spent = Spent {}
  for index, step in steps {
    trace: Trace = Frozen.of([Link { step: index, activity: step.activity }])
    given = Map.of_pairs(step.arguments.map((name, value) => (Text(name), value)))
    var placed = List<Occurrence>()
    _ = place(edit placed, edit spent, activities, trace, step.at, given) catch fault {
      Fault { kind, message, .. } = fault
      expansion.failures.push(Violation { second: step.at, kind, message, trace: fault.trace })
      continue
    }

    expansion.occurrences.append(placed)
  }

  expansion
}

// Adds the activity at the end of `trace`, after all of its parts, and returns when it ends.
fn place(
  edit placed: List<Occurrence>,
  edit spent: Spent,
  activities: Dictionary,
  trace: Trace,
  start: Second,
  given: Map<Text, Value>,
) -> Second {
  proved require is_chain(trace.value, activities)
  proved require every run in placed { descends(run.trace.value, trace.value[0], activities) }
  claim every run in placed { descends(run.trace.value, trace.value[0], activities) }
  claim if fails Fault(fault) { descends(fault.trace.value, trace.value[0], activities) }

  name = trace.value[trace.size - 1].activity
  defined = activities.get(name)
    else fail Fault { kind: :unknown_activity, message: "{name} isn't defined", trace }
  if trace.size > max_levels {
    fail too_large(trace, "is more than {max_levels} levels deep")
  }

  if spent.occurrences >= max_occurrences {
    fail too_large(trace, "has over {max_occurrences} activities")
  }

  spent.occurrences += 1
  arguments = bind(defined, given, trace)

  var next = start, last_end = start
  for index, step in defined.steps {
    if step.at is some(at) {
      next = later(start, number("steps[{index}].at", at, arguments, 0, horizon, trace), trace)
    }

    repeats = number("steps[{index}].repeat", step.repeat, arguments, 0, max_occurrences, trace)
    for repetition in 0..repeats {
      inner: Trace =
        Frozen.of(copy trace.value + [Link { step: index, activity: step.activity, repetition }])
      passed = values("steps[{index}].arguments", step.arguments, arguments, trace)

      // allow(may-not-terminate): each level makes the trace longer, up to max_levels.
      next = place(edit placed, edit spent, activities, inner, next, passed)
      last_end = max(last_end, next)
    }
  }

  occurrence = occur(defined, arguments, start, last_end, trace)
  if spent.seconds > max_running_seconds - (occurrence.end - start) {
    fail too_large(trace, "has activities that last over {max_running_seconds} seconds in all")
  }

  spent.seconds += occurrence.end - start
  end = occurrence.end
  placed.push(occurrence)
  end
}

// Returns a value for each of the activity's parameters.
fn bind(defined: Activity, given: Map<Text, Value>, trace: Trace) -> Map<Text, Value> {
  for name, _ in given {
    if not defined.parameters.has(name) {
      fail Fault { kind: :bad_argument, message: "{name} isn't a parameter", trace }
    }
  }

  var arguments = Map<Text, Value>()
  for name, parameter in defined.parameters {
    value = given.get(name)
      else parameter.default()
      else fail Fault { kind: :bad_argument, message: "{name} is needed", trace }
    if not parameter.accepts(value) {
      message = "{name} is {value}, but must be {parameter.accepted()}"
      fail Fault { kind: :bad_argument, message, trace }
    }

    arguments[name] = value
  }

  arguments
}

// Works out the activity's own formulas, given when the last of its steps ends.
fn occur(
  defined: Activity,
  arguments: Map<Text, Value>,
  start: Second,
  last_end: Second,
  trace: Trace,
) -> Occurrence {
  span = last_end - start
  duration = number("duration", defined.duration else :number(span), arguments, 1, horizon, trace)
  if span > duration {
    fail Fault {
      kind: :overrun,
      message: "it lasts {duration} s, but its steps take {span} s",
      trace,
    }
  }

  var with_duration = copy arguments
  with_duration[duration_name] = :number(duration)
  Occurrence {
    trace,
    revision: defined.revision,
    arguments,
    start,
    end: later(start, duration, trace),
    energy: number("energy", defined.energy, with_duration, -max_units, max_units, trace),
    data: number("data", defined.data, with_duration, -max_units, max_units, trace),
    requires: words(values("requires", defined.requires, arguments, trace)),
    leaves: words(values("leaves", defined.leaves, arguments, trace)),
  }
}

fn later(start: Second, seconds: Second, trace: Trace) -> Second {
  Second.of(start + seconds) else fail too_large(trace, "goes on past second {horizon}")
}

fn too_large(trace: Trace, excess: Str) -> Fault {
  Fault { kind: :too_large, message: "the sequence {excess}", trace }
}

fn undefined(field: Str, reason: formula.Undefined, trace: Trace) -> Fault {
  what = match reason {
    :overflow => "overflows"
    :division_by_zero => "divides by zero"
  }

  Fault { kind: :bad_formula, message: "{field} {what}", trace }
}

fn number(
  field: Str,
  written: Formula,
  arguments: Map<Text, Value>,
  low: Int,
  high: Int,
  trace: Trace,
) -> Int {
  claim if succeeds { low <= result <= high }

  found = written.number_for(arguments) catch reason { fail undefined(field, reason, trace) }
  if not low <= found <= high {
    message = "{field} comes to {found}, but must be from {low} to {high}"
    fail Fault { kind: :bad_formula, message, trace }
  }

  found
}

fn values(
  field: Str,
  formulas: Map<Text, Formula>,
  arguments: Map<Text, Value>,
  trace: Trace,
) -> Map<Text, Value> {
  var found = Map<Text, Value>()
  for name, written in formulas {
    found[name] = written.value(arguments) catch reason {
      fail undefined("{field}.{name}", reason, trace)
    }
  }

  found
}

fn words(of_states: Map<Text, Value>) -> Map<Text, Text> {
  Map.of_pairs(of_states.map((state, value) => (state, "{value}")))
}
