// What a planner's step comes to, by the rules in README.md and NOTES.md. None of this runs. It's
// what `expansion.expand` is proved to match, so it mustn't call that module or share its limits.
import ./activity { Activity }
import ./definition { Parameter }
import ./dictionary { Dictionary }
import ./formula { Bindings, Formula, Value, meaning }
import ./names { Name }
import ./sequence { Step, horizon, max_units }
import ./violation { Link }

// One run of an activity.
pub spec data Run {
  trace: [Link],
  revision: Int,
  arguments: Bindings,
  start: Int,
  end: Int,
  energy: Int,
  data: Int,
  requires: Bindings,
  leaves: Bindings,
}

// Some activities, each after its own parts. `next` is when a step that follows them would start,
// and `end` is when all of them have ended.
pub spec data Unfolded { runs: [Run], next: Int, end: Int }

// What the planner's step at `index` comes to. It's none if it can't be expanded.
pub spec fn of_step(index: Size, step: Step, activities: Dictionary) -> Unfolded? {
  trace = [Link { step: index, activity: step.activity, repetition: 0 }]
  whole(trace, step.at, bindings_of(step.arguments.entry_list()), activities)
}

// What the planner's steps at these positions come to, apart from those that can't be expanded.
pub spec fn of_steps(order: [Int], steps: [Step], activities: Dictionary) -> [Run] {
  index = order.last() else return []
  of_steps(order[..order.size - 1], steps, activities)
    + if_started(horizon, index, steps, activities)
}

// Whether the steps that have started by this second can all be expanded, and together are within
// a sequence's limits.
pub spec fn is_expandable_through(second: Int, steps: [Step], activities: Dictionary) -> Bool {
  all = range_list(0, steps.size)
  (every index, step in steps {
    if step.at <= second { of_step(index, step, activities) is not none }
  })
    and all.sum(index => if_started(second, index, steps, activities).size) <= 10_000
    and all.sum(index => seconds_in(if_started(second, index, steps, activities))) <= 50_000_000
}

// What the step at `index` comes to, if it has started by this second.
spec fn if_started(second: Int, index: Int, steps: [Step], activities: Dictionary) -> [Run] {
  (some(position), some(step)) = (Size.of(index), steps.get(index)) else return []
  if step.at <= second { of_step(position, step, activities)?.runs else [] } else { [] }
}

pub spec fn seconds_in(runs: [Run]) -> Int {
  claim result >= 0

  runs.sum(run => max(run.end - run.start, 0))
}

// What the activity at the end of `trace` comes to. It's none if it can't be expanded.
pub spec fn whole(trace: [Link], start: Int, given: Bindings, activities: Dictionary) -> Unfolded? {
  decreases (max(17 - trace.size, 0), 0, 0)

  if trace.size > 16 { return none }

  defined = try activities.get((try trace.last()).activity)
  arguments = try bound(defined, given)
  parts = try first_steps(defined.steps.size, defined, trace, start, arguments, activities)
  run = try own_run(defined, trace, start, arguments, parts.end)
  Unfolded { runs: parts.runs + [run], next: run.end, end: run.end }
}

// What an activity's first `count` steps come to.
pub spec fn first_steps(
  count: Size,
  defined: Activity,
  trace: [Link],
  start: Int,
  arguments: Bindings,
  activities: Dictionary,
) -> Unfolded? {
  decreases (max(16 - trace.size, 0), 2, count)

  if count == 0 { return Unfolded { runs: [], next: start, end: start } }

  earlier = try first_steps(count - 1, defined, trace, start, arguments, activities)
  step = try defined.steps.get(count - 1)
  next = if step.at is some(at) {
    start + try number(at, arguments, 0, horizon - start)
  } else {
    earlier.next
  }

  repeats = try number(step.repeat, arguments, 0, 10_000)
  first_repeats(
    repeats,
    Unfolded { ..earlier, next },
    count - 1,
    step,
    trace,
    arguments,
    activities,
  )
}

// Adds the first `count` repetitions of the step at `index` to what came before it.
pub spec fn first_repeats(
  count: Size,
  before: Unfolded,
  index: Size,
  step: activity.Step,
  trace: [Link],
  arguments: Bindings,
  activities: Dictionary,
) -> Unfolded? {
  decreases (max(16 - trace.size, 0), 1, count)

  if count == 0 { return before }

  earlier = try first_repeats(count - 1, before, index, step, trace, arguments, activities)
  link = Link { step: index, activity: step.activity, repetition: count - 1 }
  passed = try values(step.arguments.entry_list(), arguments)
  part = try whole(trace + [link], earlier.next, passed, activities)
  Unfolded { runs: earlier.runs + part.runs, next: part.end, end: max(earlier.end, part.end) }
}

// The activity's own run, if its steps have all ended by `parts_end`.
pub spec fn own_run(
  defined: Activity,
  trace: [Link],
  start: Int,
  arguments: Bindings,
  parts_end: Int,
) -> Run? {
  duration = if defined.duration is some(stated) {
    try number(stated, arguments, 1, horizon)
  } else {
    parts_end - start
  }

  end = start + duration
  if not (1 <= duration <= horizon and parts_end <= end <= horizon) { return none }

  for_costs = arguments.with_entry("duration", :number(duration))
  Run {
    trace,
    revision: defined.revision,
    arguments,
    start,
    end,
    energy: try number(defined.energy, for_costs, -max_units, max_units),
    data: try number(defined.data, for_costs, -max_units, max_units),
    requires: try values(defined.requires.entry_list(), arguments),
    leaves: try values(defined.leaves.entry_list(), arguments),
  }
}

pub spec fn number(formula: Formula, arguments: Bindings, low: Int, high: Int) -> Int? {
  some(:number(found)) = meaning(formula, arguments) else return none
  if low <= found <= high { found } else { none }
}

pub spec fn values(formulas: [MapEntry<Text, Formula>], arguments: Bindings) -> Bindings? {
  last = formulas.last() else return Bindings()
  earlier = try values(formulas[..formulas.size - 1], arguments)
  earlier.with_entry(last.key, try meaning(last.value, arguments))
}

pub spec fn bindings_of(arguments: [MapEntry<Name, Value>]) -> Bindings {
  last = arguments.last() else return Bindings()
  bindings_of(arguments[..arguments.size - 1]).with_entry(last.key, last.value)
}

// Each parameter's value, which is what it was given, or else its default.
pub spec fn bound(defined: Activity, given: Bindings) -> Bindings? {
  if any name, _ in given { not defined.parameters.has(name) } { return none }
  each_bound(defined.parameters.entry_list(), given)
}

pub spec fn each_bound(parameters: [MapEntry<Text, Parameter>], given: Bindings) -> Bindings? {
  last = parameters.last() else return Bindings()
  earlier = try each_bound(parameters[..parameters.size - 1], given)
  value = try (given.get(last.key) else default_of(last.value))
  if allows(last.value, value) { earlier.with_entry(last.key, value) } else { none }
}

spec fn default_of(parameter: Parameter) -> Value? {
  match parameter {
    :integer(range) => :number(try range.default)
    :choice(choice) => :word(try choice.default)
  }
}

spec fn allows(parameter: Parameter, value: Value) -> Bool {
  match (parameter, value) {
    (:integer(range), :number(found)) => (if range.min is some(low) { low <= found })
      and if range.max is some(high) { found <= high }
    (:choice(choice), :word(word)) => choice.choices.has(word)
    else => false
  }
}

// Once one item of a list fails, so does the whole list.
pub proof fn values_stay_none(
  formulas: [MapEntry<Text, Formula>],
  count: Int,
  arguments: Bindings,
) {
  require 0 <= count <= formulas.size
  claim if values(formulas[..count], arguments) is none { values(formulas, arguments) is none }
}

pub proof fn bound_stays_none(
  parameters: [MapEntry<Text, Parameter>],
  count: Int,
  given: Bindings,
) {
  require 0 <= count <= parameters.size
  claim if each_bound(parameters[..count], given) is none { each_bound(parameters, given) is none }
}

// Whether `part` exists if `all` does, and is no larger.
pub spec fn is_within(part: Unfolded?, all: Unfolded?) -> Bool {
  if all is some(more) {
    part is some(less)
      and less.runs.size <= more.runs.size
      and seconds_in(less.runs) <= seconds_in(more.runs)
  }
}

pub proof fn steps_only_add(
  count: Size,
  more: Size,
  defined: Activity,
  trace: [Link],
  start: Int,
  arguments: Bindings,
  activities: Dictionary,
) {
  require count <= more
  claim is_within(
    first_steps(count, defined, trace, start, arguments, activities),
    first_steps(more, defined, trace, start, arguments, activities),
  )

  if count < more {
    steps_only_add(count, more - 1, defined, trace, start, arguments, activities)
    prove every repeats: Size, before: Unfolded, step: activity.Step {
      is_within(
        before,
        first_repeats(repeats, before, more - 1, step, trace, arguments, activities),
      )
    } by {
      repeats_only_add(0, repeats, before, more - 1, step, trace, arguments, activities)
    }
  }
}

pub proof fn repeats_only_add(
  count: Size,
  more: Size,
  before: Unfolded,
  index: Size,
  step: activity.Step,
  trace: [Link],
  arguments: Bindings,
  activities: Dictionary,
) {
  require count <= more
  claim is_within(
    first_repeats(count, before, index, step, trace, arguments, activities),
    first_repeats(more, before, index, step, trace, arguments, activities),
  )

  if count < more {
    repeats_only_add(count, more - 1, before, index, step, trace, arguments, activities)
  }
}

// Any of the steps that have started are within the limits, if all of them together are.
pub proof fn started_steps_fit(
  second: Int,
  order: [Int],
  count: Size,
  steps: [Step],
  activities: Dictionary,
) {
  require is_permutation(order, range_list(0, steps.size)) and count <= order.size
  require every index in order[..count] { steps.get(index) is some(step) and step.at <= second }
  require is_expandable_through(second, steps, activities)
  claim of_steps(order[..count], steps, activities).size <= 10_000
  claim seconds_in(of_steps(order[..count], steps, activities)) <= 50_000_000

  steps_add_up(second, order, count, steps, activities)

  // The totals are the same in any order.
  all = range_list(0, steps.size)
  permutation_sum(order, all, index => if_started(second, index, steps, activities).size)
  permutation_sum(order, all, index => seconds_in(if_started(second, index, steps, activities)))
}

proof fn steps_add_up(
  second: Int,
  order: [Int],
  count: Size,
  steps: [Step],
  activities: Dictionary,
) {
  require count <= order.size
  require every index in order[..count] { steps.get(index) is some(step) and step.at <= second }
  claim of_steps(order[..count], steps, activities).size
    <= order.sum(index => if_started(second, index, steps, activities).size)
  claim seconds_in(of_steps(order[..count], steps, activities))
    <= order.sum(index => seconds_in(if_started(second, index, steps, activities)))

  if order.size > 0 {
    steps_add_up(second, order[..order.size - 1], min(count, order.size - 1), steps, activities)
  }
}
