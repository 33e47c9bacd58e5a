// Expands a planner's steps into every activity that they come to, at every level.
import ./activity { Activity, duration_name }
import ./dictionary { Dictionary }
import ./formula { Bindings, Formula, Value }
import ./sequence { Second, Step, horizon, max_units }
import ./unfolding { Run, Unfolded }
import ./violation { Kind, Link, Trace, Violation }

// These bound the work that checking one sequence takes.
const max_levels = 16
const max_occurrences = 10_000
const max_running_seconds = 50_000_000

// Energy that's used or data that's made. It's negative for a charge or a downlink.
pub type Amount = Int where -max_units <= it <= max_units

// One run of an activity. It takes up the seconds from `start` up to, but not including, `end`.
pub data Occurrence {
  trace: Trace,
  revision: Int,
  arguments: Map<Text, Value>,
  start: Second,
  end: Second,
  energy: Amount,
  data: Amount,
  requires: Map<Text, Text>,
  leaves: Map<Text, Text>,
} where start < end

// `failures` has a violation for each of the planner's steps that couldn't be expanded.
pub data Expansion { occurrences: List<Occurrence>, failures: List<Violation> }

data Fault { kind: Kind, message: Text, trace: Trace }

// What's been spent of the limits. A step that fails doesn't give its share back.
data Spent { occurrences: Int = 0, seconds: Int = 0 }

spec fn Spent.has_room_for(self, runs: [Run]) -> Bool {
  @occurrences + runs.size <= max_occurrences
    and @seconds + unfolding.seconds_in(runs) <= max_running_seconds
}

// `open` counts the activities that have been begun, and aren't yet among the runs.
spec fn Spent.is_after(self, earlier: Spent, runs: [Run], open: Int) -> Bool {
  @occurrences == earlier.occurrences + runs.size + open
    and @seconds == earlier.seconds + unfolding.seconds_in(runs)
}

// Whether an occurrence is that run, in every respect.
pub spec fn is_run(found: Occurrence, run: Run) -> Bool {
  opaque

  found.trace.value == run.trace
    and found.revision == run.revision
    and SpecMap.of(found.arguments) == run.arguments
    and (found.start == run.start and found.end == run.end)
    and (found.energy == run.energy and found.data == run.data)
    and are_words(found.requires, run.requires)
    and are_words(found.leaves, run.leaves)
}

// A definition that gives a state a number isn't saved, so this doesn't say how one is written.
spec fn are_words(found: Map<Text, Text>, expected: Bindings) -> Bool {
  every state: Text {
    found.has(state) == expected.has(state)
      and if expected.get(state) is some(:word(word)) { found.get(state) == word }
  }
}

pub spec fn are_runs(found: [Occurrence], runs: [Run]) -> Bool {
  found.size == runs.size and every i in 0..found.size { is_run(found[i], runs[i]) }
}

spec fn adds_runs(now: [Occurrence], before: [Occurrence], runs: [Run]) -> Bool {
  now.size == before.size + runs.size
    and (every i in 0..before.size { identical(now[i], before[i]) })
    and every i in before.size..now.size { is_run(now[i], runs[i - before.size]) }
}

// Whether each level after the first names a step of the activity above it.
spec fn is_chain(links: [Link], activities: Dictionary) -> Bool {
  links.size >= 1 and every level in 1..links.size {
    activities.get(links[level - 1].activity) is some(outer)
      and outer.steps.get(links[level].step)?.activity == links[level].activity
  }
}

spec fn descends(links: [Link], root: Link, activities: Dictionary) -> Bool {
  is_chain(links, activities) and links[0] == root
}

// Whether a trace begins with one of the planner's steps, and skips no level below it.
pub spec fn is_traced(links: [Link], steps: [Step], activities: Dictionary) -> Bool {
  is_chain(links, activities) and steps.get(links[0].step)?.activity == links[0].activity
}

// Whether each of the steps at these positions that can't be expanded has a violation at its start.
pub spec fn are_reported(
  positions: [Int],
  steps: [Step],
  violations: [Violation],
  activities: Dictionary,
) -> Bool {
  every index, step in steps {
    if positions.has(index) and unfolding.of_step(index, step, activities) is none {
      any found in violations {
        found.second == step.at and found.trace.value.first()?.step == index
      }
    }
  }
}

// Whether a violation is at the start of a step that can't be expanded, or else is about size.
pub spec fn is_real_failure(found: Violation, steps: [Step], activities: Dictionary) -> Bool {
  found.trace.value.first() is some(link)
    and steps.get(link.step) is some(step)
    and found.second == step.at
    and (found.kind is :too_large or unfolding.of_step(link.step, step, activities) is none)
}

// A step that can't be expanded fails as a whole, at its own start, and none of it happens. So
// whatever else goes wrong for lack of it comes no earlier than its own violation. The steps are
// taken in order of time, so that none has its share of the limits spent by a later one.
pub fn expand(steps: [Step], activities: Dictionary) -> Expansion {
  claim every run in result.occurrences { is_traced(run.trace.value, steps, activities) }
  claim every failure in result.failures { is_traced(failure.trace.value, steps, activities) }

  // No step is dropped: each one either fails or is expanded in full.
  claim are_reported(range_list(0, steps.size), steps, result.failures, activities)
  claim if every failure in result.failures { failure.kind is not :too_large } {
    are_runs(result.occurrences, unfolding.of_steps(sequence.by_start(steps), steps, activities))
  }

  // And none fails without cause.
  claim every failure in result.failures { is_real_failure(failure, steps, activities) }
  claim if unfolding.is_expandable_through(horizon, steps, activities) {
    result.failures.is_empty()
  }

  // Nor for a cause that only comes later.
  claim every failure in result.failures {
    not unfolding.is_expandable_through(failure.second, steps, activities)
  }

  var expansion = Expansion { occurrences: [], failures: [] }, spent = Spent {}
  order = sequence.by_start(steps)
  for done, index in order {
    invariant are_reported(order[..done], steps, expansion.failures, activities)
    invariant every failure in expansion.failures { is_real_failure(failure, steps, activities) }
    invariant if every failure in expansion.failures { failure.kind is not :too_large } {
      are_runs(expansion.occurrences, unfolding.of_steps(order[..done], steps, activities))
    }

    invariant every failure in expansion.failures {
      not unfolding.is_expandable_through(failure.second, steps, activities)
    }

    invariant every second: Int {
      if unfolding.is_expandable_through(second, steps, activities)
          and (done == 0 or steps[order[done - 1]].at <= second) {
        expansion.failures.is_empty()
          and spent.is_after(Spent {}, unfolding.of_steps(order[..done], steps, activities), 0)
      }
    }

    step = steps[index]
    spec so_far = unfolding.of_steps(order[..done + 1], steps, activities)
    prove every second: Int {
      if unfolding.is_expandable_through(second, steps, activities) and step.at <= second {
        Spent {}.has_room_for(so_far)
      }
    } by {
      unfolding.started_steps_fit(second, order, done + 1, steps, activities)
    }

    trace: Trace = Frozen.of([Link { step: index, activity: step.activity }])
    given = given_by(step)
    var placed = List<Occurrence>()
    _ = place(edit placed, edit spent, activities, trace, step.at, given) catch fault {
      Fault { kind, message, .. } = fault
      expansion.failures.push(Violation { second: step.at, kind, message, trace: fault.trace })
      continue
    }

    expansion.occurrences.append(placed)
  }

  expansion
}

fn given_by(step: Step) -> Map<Text, Value> {
  claim identical(SpecMap.of(result), unfolding.bindings_of(step.arguments.entry_list()))

  var given = Map<Text, Value>()
  spec entries = step.arguments.entry_list()
  spec var done = 0
  for name, value in step.arguments {
    // `given` has the arguments so far.
    invariant done == entries.size - _rest.size()
    invariant identical(SpecMap.of(given), unfolding.bindings_of(entries[..done]))

    spec later = SpecMap.of(given).with_entry(name, value)
    spec done += 1
    given[name] = value
    prove identical(SpecMap.of(given), later)
  }

  given
}

// Adds the activity at the end of `trace`, after all of its parts, and returns when it ends.
fn place(
  edit placed: List<Occurrence>,
  edit spent: Spent,
  activities: Dictionary,
  trace: Trace,
  start: Second,
  given: Map<Text, Value>,
) -> Second {
  proved require is_chain(trace.value, activities)
  proved require every run in placed { descends(run.trace.value, trace.value[0], activities) }
  claim every run in placed { descends(run.trace.value, trace.value[0], activities) }
  claim if fails Fault(fault) { descends(fault.trace.value, trace.value[0], activities) }

  spec expected = unfolding.whole(trace.value, start, SpecMap.of(given), activities)
  claim if succeeds {
    expected is some(all) and result == all.end and adds_runs(placed, old placed, all.runs)
  }

  claim if succeeds and expected is some(all) { spent.is_after(old spent, all.runs, 0) }
  claim if fails Fault(fault) and expected is some(all) {
    fault.kind is :too_large and not (old spent).has_room_for(all.runs)
  }

  name = trace.value[trace.size - 1].activity
  defined = activities.get(name)
    else fail Fault { kind: :unknown_activity, message: "{name} isn't defined", trace }
  if trace.size > max_levels {
    fail too_large(trace, "is more than {max_levels} levels deep")
  }

  if spent.occurrences >= max_occurrences {
    fail too_large(trace, "has over {max_occurrences} activities")
  }

  spent.occurrences += 1
  arguments = bind(defined, given, trace)

  var next = start, last_end = start
  spec bindings = SpecMap.of(arguments)
  spec var done = Unfolded { runs: [], next: start, end: start }
  for index, step in defined.steps {
    invariant identical(
      unfolding.first_steps(index, defined, trace.value, start, bindings, activities),
      some(done),
    )
    invariant every run in placed { descends(run.trace.value, trace.value[0], activities) }
    invariant spent.is_after(old spent, done.runs, 1)
    invariant done.next == next
      and done.end == last_end
      and adds_runs(placed, old placed, done.runs)

    proof unfolding.steps_only_add(
      index + 1,
      defined.steps.size,
      defined,
      trace.value,
      start,
      bindings,
      activities,
    )
    if step.at is some(at) {
      next = later(start, number("steps[{index}].at", at, arguments, 0, horizon, trace), trace)
    }

    repeats = number("steps[{index}].repeat", step.repeat, arguments, 0, max_occurrences, trace)
    spec done = Unfolded { ..done, next }
    spec before = done
    prove identical(
      unfolding.first_steps(index + 1, defined, trace.value, start, bindings, activities),
      unfolding.first_repeats(repeats, before, index, step, trace.value, bindings, activities),
    )
    for repetition in 0..repeats {
      invariant identical(
        unfolding.first_repeats(repetition, before, index, step, trace.value, bindings, activities),
        some(done),
      )
      invariant spent.is_after(old spent, done.runs, 1)
      invariant done.next == next
        and done.end == last_end
        and adds_runs(placed, old placed, done.runs)

      proof unfolding.repeats_only_add(
        repetition + 1,
        repeats,
        before,
        index,
        step,
        trace.value,
        bindings,
        activities,
      )
      inner: Trace =
        Frozen.of(copy trace.value + [Link { step: index, activity: step.activity, repetition }])
      passed = values("steps[{index}].arguments", step.arguments, arguments, trace)

      prove inner.value[0] == trace.value[0]

      // allow(may-not-terminate): each level makes the trace longer, up to max_levels.
      next = place(edit placed, edit spent, activities, inner, next, passed)
      last_end = max(last_end, next)
      spec done = unfolding.first_repeats(
        repetition + 1,
        before,
        index,
        step,
        trace.value,
        bindings,
        activities,
      ) else done
    }
  }

  occurrence = occur(defined, arguments, start, last_end, trace)
  if spent.seconds > max_running_seconds - (occurrence.end - start) {
    fail too_large(trace, "has activities that last over {max_running_seconds} seconds in all")
  }

  spent.seconds += occurrence.end - start
  end = occurrence.end
  placed.push(occurrence)
  end
}

// Returns a value for each of the activity's parameters.
fn bind(defined: Activity, given: Map<Text, Value>, trace: Trace) -> Map<Text, Value> {
  spec expected = unfolding.bound(defined, SpecMap.of(given))
  claim if succeeds { identical(expected, some(SpecMap.of(result))) }
  claim if fails { expected is none }
  claim if fails Fault(fault) { fault.trace == trace }

  for name, _ in given {
    if not defined.parameters.has(name) {
      fail Fault { kind: :bad_argument, message: "{name} isn't a parameter", trace }
    }
  }

  var arguments = Map<Text, Value>()
  spec entries = defined.parameters.entry_list()
  spec var done = 0
  for name, parameter in defined.parameters {
    invariant identical(
      unfolding.each_bound(entries[..done], SpecMap.of(given)),
      some(SpecMap.of(arguments)),
    )

    prove identical(entries[done], MapEntry { key: name, value: parameter })
    spec earlier = SpecMap.of(arguments)
    spec done += 1
    proof unfolding.bound_stays_none(entries, done, SpecMap.of(given))
    value = given.get(name)
      else parameter.default()
      else fail Fault { kind: :bad_argument, message: "{name} is needed", trace }
    if not parameter.accepts(value) {
      message = "{name} is {value}, but must be {parameter.accepted()}"
      fail Fault { kind: :bad_argument, message, trace }
    }

    arguments[name] = value
    prove identical(SpecMap.of(arguments), earlier.with_entry(name, value))
  }

  arguments
}

// Works out the activity's own formulas, given when the last of its steps ends.
fn occur(
  defined: Activity,
  arguments: Map<Text, Value>,
  start: Second,
  last_end: Second,
  trace: Trace,
) -> Occurrence {
  spec expected = unfolding.own_run(defined, trace.value, start, SpecMap.of(arguments), last_end)
  claim if succeeds { expected is some(run) and is_run(result, run) }
  claim if succeeds { result.trace == trace and result.start == start }
  claim if fails { expected is none }
  claim if fails Fault(fault) { fault.trace == trace }

  span = last_end - start
  duration = number("duration", defined.duration else :number(span), arguments, 1, horizon, trace)
  if span > duration {
    fail Fault {
      kind: :overrun,
      message: "it lasts {duration} s, but its steps take {span} s",
      trace,
    }
  }

  var with_duration = copy arguments
  with_duration[duration_name] = :number(duration)
  prove identical(
    SpecMap.of(with_duration),
    SpecMap.of(arguments).with_entry("duration", :number(duration)),
  )
  Occurrence {
    trace,
    revision: defined.revision,
    arguments,
    start,
    end: later(start, duration, trace),
    energy: number("energy", defined.energy, with_duration, -max_units, max_units, trace),
    data: number("data", defined.data, with_duration, -max_units, max_units, trace),
    requires: words(values("requires", defined.requires, arguments, trace)),
    leaves: words(values("leaves", defined.leaves, arguments, trace)),
  }
}

fn later(start: Second, seconds: Second, trace: Trace) -> Second {
  Second.of(start + seconds) else fail too_large(trace, "goes on past second {horizon}")
}

fn too_large(trace: Trace, excess: Str) -> Fault {
  Fault { kind: :too_large, message: "the sequence {excess}", trace }
}

fn undefined(field: Str, reason: formula.Undefined, trace: Trace) -> Fault {
  what = match reason {
    :overflow => "overflows"
    :division_by_zero => "divides by zero"
  }

  Fault { kind: :bad_formula, message: "{field} {what}", trace }
}

fn number(
  field: Str,
  written: Formula,
  arguments: Map<Text, Value>,
  low: Int,
  high: Int,
  trace: Trace,
) -> Int {
  claim if succeeds { low <= result <= high }
  claim if succeeds {
    unfolding.number(written, SpecMap.of(arguments), low, high) == result
  }

  claim if fails {
    unfolding.number(written, SpecMap.of(arguments), low, high) is none
  }

  found = written.number_for(arguments) catch reason { fail undefined(field, reason, trace) }
  if not low <= found <= high {
    message = "{field} comes to {found}, but must be from {low} to {high}"
    fail Fault { kind: :bad_formula, message, trace }
  }

  found
}

fn values(
  field: Str,
  formulas: Map<Text, Formula>,
  arguments: Map<Text, Value>,
  trace: Trace,
) -> Map<Text, Value> {
  spec expected = unfolding.values(formulas.entry_list(), SpecMap.of(arguments))
  claim if succeeds { identical(expected, some(SpecMap.of(result))) }
  claim if fails { expected is none }
  claim if fails Fault(fault) { fault.trace == trace }

  var found = Map<Text, Value>()
  spec entries = formulas.entry_list()
  spec var done = 0
  for name, written in formulas {
    invariant identical(
      unfolding.values(entries[..done], SpecMap.of(arguments)),
      some(SpecMap.of(found)),
    )

    spec earlier = SpecMap.of(found)
    spec done += 1
    proof unfolding.values_stay_none(entries, done, SpecMap.of(arguments))
    value = written.value(arguments) catch reason {
      fail undefined("{field}.{name}", reason, trace)
    }

    spec later = earlier.with_entry(name, value)
    found[name] = value
    prove identical(SpecMap.of(found), later)
  }

  found
}

fn words(of_states: Map<Text, Value>) -> Map<Text, Text> {
  claim are_words(result, SpecMap.of(of_states))

  Map.of_pairs(of_states.map((state, value) => (state, "{value}")))
}
