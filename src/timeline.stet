// Plays a sequence through, and finds all that's wrong with it.
part proofs/timeline

import ./dictionary { Dictionary }
import ./expansion { Occurrence }
import ./history { History, Setting }
import ./levels { Load }
import ./names { Name }
import ./sequence { Battery, Memory, Second, Start, Step }
import ./unfolding
import ./violation { Kind, Violation }

// `battery` and `free_memory` have the level at each second from 0 through `end`.
pub data Timeline {
  occurrences: List<Occurrence>,
  end: Second,
  states: Map<Text, History>,
  battery: List<Int>,
  free_memory: List<Int>,
  violations: List<Violation>,  // in order of time
}

// Every time that this state is set: at the start, and by each activity that leaves it.
spec fn settings_of(state: Str, initial: Map<Name, Name>, occurrences: [Occurrence]) -> [Setting] {
  last = occurrences.last() else {
    value = initial.get(state) else return []
    return [Setting { second: 0, value }]
  }

  earlier = settings_of(state, initial, occurrences[..occurrences.size - 1])
  value = last.leaves.get(state) else return earlier
  earlier + [Setting { second: last.end, value }]
}

spec fn needs_are_met(
  run: Occurrence,
  initial: Map<Name, Name>,
  occurrences: [Occurrence],
) -> Bool {
  every state, needed in run.requires {
    every second in run.start..run.end {
      history.holds(settings_of(state, initial, occurrences), needed, second)
    }
  }
}

spec fn has_value(states: Map<Text, History>, state: Str, value: Str, second: Int) -> Bool {
  states.get(state) is some(known) and history.holds(known.settings, value, second)
}

// What the activities are judged against.
spec data Scene { states: Map<Text, History>, battery: [Int], minimum: Int, free_memory: [Int] }

spec fn has_problem(
  run: Occurrence,
  kind: Kind,
  state: Text?,
  second: Second,
  scene: Scene,
) -> Bool {
  match (kind, state) {
    (:state_not_held, some(name)) => lacks(run, name, second, scene.states)
    (:state_conflict, some(name)) => leaves_unknown(run, name, second, scene.states)
    (:battery_low, none) => levels.overdraws(
      Load { start: run.start, end: run.end, units: run.energy },
      scene.battery,
      scene.minimum,
      second,
    )
    (:memory_full, none) => levels.overdraws(
      Load { start: run.start, end: run.end, units: run.data },
      scene.free_memory,
      0,
      second,
    )
    else => false
  }
}

spec fn lacks(run: Occurrence, state: Str, second: Int, states: Map<Text, History>) -> Bool {
  run.requires.get(state) is some(needed)
    and run.start <= second < run.end
    and not has_value(states, state, needed, second)
}

spec fn leaves_unknown(
  run: Occurrence,
  state: Str,
  second: Int,
  states: Map<Text, History>,
) -> Bool {
  run.leaves.has(state)
    and second == run.end
    and every value: Text { not has_value(states, state, value, second) }
}

// Whether a violation names this activity, and a problem that it has at that second.
spec fn is_about(found: Violation, run: Occurrence, scene: Scene) -> Bool {
  opaque

  found.trace == run.trace and has_problem(run, found.kind, found.state, found.second, scene)
}

spec fn is_listed(
  violations: [Violation],
  run: Occurrence,
  kind: Kind,
  state: Text?,
  second: Int,
) -> Bool {
  any found in violations {
    found.trace == run.trace
      and found.kind == kind
      and found.state == state
      and found.second <= second
  }
}

// Whether each of the activity's problems has a violation, by the first second that it has it.
spec fn has_all_listed(run: Occurrence, violations: [Violation], scene: Scene) -> Bool {
  opaque

  every kind: Kind, state: Text?, second: Second {
    if has_problem(run, kind, state, second, scene) {
      is_listed(violations, run, kind, state, second)
    }
  }
}

// The sequence is valid if the result has no violations.
pub fn play(start: Start, steps: [Step], activities: Dictionary) -> Timeline {
  // A step that can't be expanded has a violation. The activities are just what the other steps
  // come to, unless the sequence is too large.
  claim expansion.are_reported(range_list(0, steps.size), steps, result.violations, activities)
  claim if every found in result.violations { found.kind is not :too_large } {
    expansion.are_runs(
      result.occurrences,
      unfolding.of_steps(sequence.by_start(steps), steps, activities),
    )
  }

  claim if result.violations.is_empty() {
    every run in result.occurrences { needs_are_met(run, start.states.value, result.occurrences) }
  }

  // The levels count every activity, and run until the last has ended.
  claim result.battery.size == result.end + 1 == result.free_memory.size
  claim every run in result.occurrences { run.end <= result.end }
  claim levels.are_levels(
    result.battery,
    result.occurrences.map(run => Load { start: run.start, end: run.end, units: run.energy }),
    start.battery.initial,
    start.battery.capacity,
  )
  claim levels.are_levels(
    result.free_memory,
    result.occurrences.map(run => Load { start: run.start, end: run.end, units: run.data }),
    start.memory.capacity - start.memory.initial,
    start.memory.capacity,
  )

  claim if result.violations.is_empty() {
    result.battery.all(level => level >= start.battery.minimum)
  }

  claim if result.violations.is_empty() { result.free_memory.all(level => level >= 0) }

  claim every found in result.violations {
    expansion.is_traced(found.trace.value, steps, activities)
  }

  // The states follow from the start and from what each activity leaves.
  claim every state: Text, value: Text, second: Int {
    has_value(result.states, state, value, second)
      == history.holds(settings_of(state, start.states.value, result.occurrences), value, second)
  }

  // No problem is missed or reported late, no violation is made up, and the earliest comes first.
  spec scene = Scene {
    states: result.states,
    battery: result.battery,
    minimum: start.battery.minimum,
    free_memory: result.free_memory,
  }

  claim every run in result.occurrences { has_all_listed(run, result.violations, scene) }
  claim every found in result.violations {
    (any run in result.occurrences { is_about(found, run, scene) })
      or (expansion.is_real_failure(found, steps, activities)
        and not unfolding.is_expandable_through(found.second, steps, activities))
  }

  claim every found in result.violations { result.violations[0].second <= found.second }

  // So the rover can safely follow even an invalid sequence, up to its first violation.
  spec until = result.violations.first()?.second else sequence.horizon
  claim every second, level in result.battery {
    if second <= until { level >= start.battery.minimum }
  }

  claim every second, level in result.free_memory {
    if second <= until { level >= 0 }
  }

  expanded = expansion.expand(steps, activities)
  occurrences = expanded.occurrences
  end = last_end(occurrences)
  states = histories(start.states.value, occurrences)

  (battery, memory) = (start.battery, start.memory)
  charge =
    levels.simulate_reserve(occurrences.map(energy_load), battery.initial, battery.capacity, end)
  free = memory.capacity - memory.initial
  free_memory = levels.simulate_reserve(occurrences.map(data_load), free, memory.capacity, end)

  violations = all_violations(expanded.failures, occurrences, start, states, charge, free_memory)
  spec first = violations.first()?.second else sequence.horizon
  spec judged = Scene { states, battery: charge, minimum: battery.minimum, free_memory }
  prove every run in occurrences { is_harmless_before(run, first, judged) } by {
    harmless_until_listed(run, violations, first, judged)
  }

  prove every run in occurrences {
    if violations.is_empty() { finds_its_needs(run, states) }
  } by {
    needs_are_met_unless_listed(run, violations, judged)
  }

  proof levels.no_overdraw_is_late(
    charge,
    occurrences.map(energy_load),
    battery.initial,
    battery.capacity,
    battery.minimum,
    first,
  )
  proof levels.no_overdraw_is_late(
    free_memory,
    occurrences.map(data_load),
    free,
    memory.capacity,
    0,
    first,
  )
  Timeline { occurrences, end, states, battery: charge, free_memory, violations }
}

// Whether `next` has the same limits as `start`, and the levels and states at the timeline's end.
pub spec fn Timeline.ends_with(self, start: Start, next: Start) -> Bool {
  (next.battery.capacity == start.battery.capacity
      and next.battery.minimum == start.battery.minimum)
    and next.memory.capacity == start.memory.capacity
    and @battery.get(@end) == next.battery.initial
    and @free_memory.get(@end) == next.memory.capacity - next.memory.initial
    and every state: Name, value: Name {
      (next.states.value.get(state) == value) == has_value(@states, state, value, @end)
    }
}

// Returns how a valid sequence leaves the rover, given how it started.
pub fn Timeline.ending(self, start: Start) -> Start {
  require @violations.is_empty()
  claim @ends_with(start, result)

  var states = Map<Name, Name>()
  for state, known in @states {
    invariant every name: Name, value: Name {
      (states.get(name) == value) == (not _rest.has(name) and has_value(@states, name, value, @end))
    }

    if known.value_at(@end) is some(value) { states[state] = value }
  }

  Start {
    battery: Battery { ..start.battery, initial: @battery[@end] },
    memory: Memory { ..start.memory, initial: start.memory.capacity - @free_memory[@end] },
    // A report holds every sol's ending, so those that leave the states as they were share them.
    states: if states == start.states.value { start.states } else { Frozen.of(states) },
  }
}

fn last_end(occurrences: [Occurrence]) -> Second {
  claim every run in occurrences { run.end <= result }

  occurrences.map(run => run.end).max() else 0
}

fn energy_load(run: Occurrence) -> Load {
  Load { start: run.start, end: run.end, units: run.energy }
}

fn data_load(run: Occurrence) -> Load { Load { start: run.start, end: run.end, units: run.data } }

// Returns the settings of each state that's ever set.
fn settings_by_state(
  initial: Map<Name, Name>,
  occurrences: [Occurrence],
) -> Map<Text, List<Setting>> {
  claim every state: Text {
    (result.get(state) else []) == settings_of(state, initial, occurrences)
  }

  var settings = Map<Text, List<Setting>>()
  for state, value in initial {
    invariant every other: Text {
      (settings.get(other) else [])
        == if _rest.has(other) { [] } else { settings_of(other, initial, []) }
    }

    settings[state] = [Setting { second: 0, value }]
  }

  for done, run in occurrences {
    invariant every state: Text {
      (settings.get(state) else []) == settings_of(state, initial, occurrences[..done])
    }

    for state, value in run.leaves {
      invariant every other: Text {
        (settings.get(other) else []) == settings_of(
          other,
          initial,
          occurrences[..if _rest.has(other) { done } else { done + 1 }],
        )
      }

      settings.get_or_insert(state, []).push(Setting { second: run.end, value })
    }
  }

  settings
}

spec fn are_histories(
  states: Map<Text, History>,
  initial: Map<Name, Name>,
  occurrences: [Occurrence],
) -> Bool {
  every state, known in states {
    every value: Text, second: Int {
      history.holds(known.settings, value, second)
        == history.holds(settings_of(state, initial, occurrences), value, second)
    }
  }
}

fn histories(initial: Map<Name, Name>, occurrences: [Occurrence]) -> Map<Text, History> {
  claim are_histories(result, initial, occurrences)
  claim every state: Text {
    result.has(state) or settings_of(state, initial, occurrences).is_empty()
  }

  var states = Map<Text, History>()
  for state, settings in settings_by_state(initial, occurrences) {
    states[state] = History(settings)
  }

  states
}

// Returns the failures and each activity's violations, in order of time.
fn all_violations(
  failures: [Violation],
  occurrences: [Occurrence],
  start: Start,
  states: Map<Text, History>,
  charge: [Int],
  free_memory: [Int],
) -> List<Violation> {
  spec scene = Scene { states, battery: charge, minimum: start.battery.minimum, free_memory }
  claim every found in failures { result.has(found) }
  claim every run in occurrences { has_all_listed(run, result, scene) }
  claim every found in result {
    failures.has(found)
      or any run in occurrences { found.trace == run.trace and is_about(found, run, scene) }
  }

  claim every found in result { result[0].second <= found.second }

  of_runs = occurrences.flat_map(run => violations_of(run, start, states, charge, free_memory))
  in_order = (failures + of_runs).sorted_by(
    found => (found.second, Int(found.kind), found.trace.value[0].step)
  )
  prove every run in occurrences { has_all_listed(run, in_order, scene) } by {
    stays_listed(run, violations_of(run, start, states, charge, free_memory), in_order, scene)
  }

  in_order
}

fn violations_of(
  run: Occurrence,
  start: Start,
  states: Map<Text, History>,
  charge: [Int],
  free_memory: [Int],
) -> List<Violation> {
  claim every found in result { found.trace == run.trace }
  spec scene = Scene { states, battery: charge, minimum: start.battery.minimum, free_memory }
  claim every found in result { is_about(found, run, scene) }
  claim has_all_listed(run, result, scene)

  var found = conflicts(run, states) + unmet_needs(run, states)
  if battery_low(run, charge, start.battery) is some(low) { found.push(low) }
  if memory_full(run, free_memory, start.memory) is some(full) { found.push(full) }
  found
}

fn unmet_needs(run: Occurrence, states: Map<Text, History>) -> List<Violation> {
  claim every found in result { found.trace == run.trace }
  claim every found in result {
    found.kind is :state_not_held
      and found.state is some(state)
      and lacks(run, state, found.second, states)
  }

  claim every state: Text, second: Second {
    if lacks(run, state, second, states) { is_listed(result, run, :state_not_held, state, second) }
  }

  var unmet = List<Violation>()
  for state, needed in run.requires {
    second = first_unmet(run, state, needed, states) else continue
    message =
      "{state} must be {needed}, but is {states.get(state)?.value_at(second) else "unknown"}"
    unmet.push(Violation { second, kind: :state_not_held, state, message, trace: run.trace })
  }

  unmet
}

fn first_unmet(run: Occurrence, state: Str, needed: Str, states: Map<Text, History>) -> Second? {
  known = states.get(state) else return run.start
  try known.first_unmet(needed, run.start, run.end)
}

fn conflicts(run: Occurrence, states: Map<Text, History>) -> List<Violation> {
  claim every found in result { found.trace == run.trace }
  claim every found in result {
    found.kind is :state_conflict
      and found.state is some(state)
      and leaves_unknown(run, state, found.second, states)
  }

  claim every state: Text {
    if leaves_unknown(run, state, run.end, states) {
      is_listed(result, run, :state_conflict, state, run.end)
    }
  }

  run.leaves.filter_map((state, value) => {
    if states.get(state)?.value_at(run.end) is not none { return none }

    message = "it leaves {state} {value} just as another activity leaves it otherwise"
    Violation { second: run.end, kind: :state_conflict, state, message, trace: run.trace }
  })
}

// Whether there's a violation just when the load overdraws, and it's of this kind and activity, at
// the first second that it does.
spec fn blames_overdraw(
  found: Violation?,
  run: Occurrence,
  kind: Kind,
  load: Load,
  reserve: [Int],
  minimum: Int,
) -> Bool {
  until = found?.second else sequence.horizon
  (every second in 0..until { not levels.overdraws(load, reserve, minimum, second) })
    and if found is some(it) {
      (it.trace == run.trace and it.kind == kind and it.state is none)
        and levels.overdraws(load, reserve, minimum, it.second)
    }
}

fn battery_low(run: Occurrence, charge: [Int], battery: Battery) -> Violation? {
  claim blames_overdraw(result, run, :battery_low, energy_load(run), charge, battery.minimum)

  second = try energy_load(run).first_overdraw(charge, battery.minimum)
  message = "the battery falls to {charge[second + 1]}, below its minimum of {battery.minimum}"
  Violation { second, kind: :battery_low, message, trace: run.trace }
}

fn memory_full(run: Occurrence, free: [Int], memory: Memory) -> Violation? {
  claim blames_overdraw(result, run, :memory_full, data_load(run), free, 0)

  second = try data_load(run).first_overdraw(free, 0)
  message =
    "memory reaches {memory.capacity - free[second + 1]}, over its capacity of {memory.capacity}"
  Violation { second, kind: :memory_full, message, trace: run.trace }
}
