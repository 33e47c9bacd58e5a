// Plays a sequence through, and finds all that's wrong with it.
import ./dictionary { Dictionary }
import ./expansion { Occurrence }
import ./history { History, Setting }
import ./levels { Load }
import ./names { Name }
import ./sequence { Battery, Memory, Second, Sequence }
import ./unfolding
import ./violation { Violation }

// `battery` and `free_memory` have the level at each second from 0 through `end`.
pub data Timeline {
  occurrences: List<Occurrence>,
  end: Second,
  states: Map<Text, History>,
  battery: List<Int>,
  free_memory: List<Int>,
  violations: List<Violation>,  // in order of time
}

// Every time that this state is set: at the start, and by each activity that leaves it.
spec fn settings_of(state: Str, initial: Map<Name, Name>, occurrences: [Occurrence]) -> [Setting] {
  last = occurrences.last() else {
    value = initial.get(state) else return []
    return [Setting { second: 0, value }]
  }

  earlier = settings_of(state, initial, occurrences[..occurrences.size - 1])
  value = last.leaves.get(state) else return earlier
  earlier + [Setting { second: last.end, value }]
}

spec fn needs_are_met(
  run: Occurrence,
  initial: Map<Name, Name>,
  occurrences: [Occurrence],
) -> Bool {
  every state, needed in run.requires {
    every second in run.start..run.end {
      history.holds(settings_of(state, initial, occurrences), needed, second)
    }
  }
}

// The sequence is valid if the result has no violations.
pub fn play(planned: Sequence, activities: Dictionary) -> Timeline {
  // A step that can't be expanded has a violation. The activities are just what the other steps
  // come to, unless the sequence is too large.
  claim expansion.are_reported(planned.steps.size, planned.steps, result.violations, activities)
  claim if every found in result.violations { found.kind is not :too_large } {
    expansion.are_runs(
      result.occurrences,
      unfolding.of_steps(planned.steps.size, planned.steps, activities),
    )
  }

  claim if result.violations.is_empty() {
    every run in result.occurrences { needs_are_met(run, planned.states, result.occurrences) }
  }

  // The levels count every activity, and run until the last has ended.
  claim result.battery.size == result.end + 1 == result.free_memory.size
  claim every run in result.occurrences { run.end <= result.end }
  claim levels.are_levels(
    result.battery,
    result.occurrences.map(run => Load { start: run.start, end: run.end, units: run.energy }),
    planned.battery.initial,
    planned.battery.capacity,
  )
  claim levels.are_levels(
    result.free_memory,
    result.occurrences.map(run => Load { start: run.start, end: run.end, units: run.data }),
    planned.memory.capacity - planned.memory.initial,
    planned.memory.capacity,
  )

  claim if result.violations.is_empty() {
    result.battery.all(level => level >= planned.battery.minimum)
  }

  claim if result.violations.is_empty() { result.free_memory.all(level => level >= 0) }

  claim every found in result.violations {
    expansion.is_traced(found.trace.value, planned.steps, activities)
  }

  expanded = expansion.expand(planned.steps, activities)
  occurrences = expanded.occurrences
  end = last_end(occurrences)
  states = histories(planned.states, occurrences)
  prove every run in occurrences {
    if finds_its_needs(run, states) { needs_are_met(run, planned.states, occurrences) }
  } by {
    found_needs_are_met(run, states, planned.states, occurrences)
  }

  (battery, memory) = (planned.battery, planned.memory)
  charge =
    levels.simulate_reserve(occurrences.map(energy_load), battery.initial, battery.capacity, end)
  free = memory.capacity - memory.initial
  free_memory = levels.simulate_reserve(occurrences.map(data_load), free, memory.capacity, end)

  proof levels.no_overdraw_is_missed(
    charge,
    occurrences.map(energy_load),
    battery.initial,
    battery.capacity,
    battery.minimum,
  )
  proof levels.no_overdraw_is_missed(
    free_memory,
    occurrences.map(data_load),
    free,
    memory.capacity,
    0,
  )

  violations = expanded.failures
    + occurrences.flat_map(run => violations_of(run, planned, states, charge, free_memory))

  Timeline {
    occurrences,
    end,
    states,
    battery: charge,
    free_memory,
    violations: violations.sorted_by(found => (found.second, Int(found.kind))),
  }
}

fn last_end(occurrences: [Occurrence]) -> Second {
  claim every run in occurrences { run.end <= result }

  occurrences.map(run => run.end).max() else 0
}

fn energy_load(run: Occurrence) -> Load {
  Load { start: run.start, end: run.end, units: run.energy }
}

fn data_load(run: Occurrence) -> Load { Load { start: run.start, end: run.end, units: run.data } }

// Returns the settings of each state that's ever set.
fn settings_by_state(
  initial: Map<Name, Name>,
  occurrences: [Occurrence],
) -> Map<Text, List<Setting>> {
  claim every state: Text {
    (result.get(state) else []) == settings_of(state, initial, occurrences)
  }

  var settings = Map<Text, List<Setting>>()
  for state, value in initial {
    invariant every other: Text {
      (settings.get(other) else [])
        == if _rest.has(other) { [] } else { settings_of(other, initial, []) }
    }

    settings[state] = [Setting { second: 0, value }]
  }

  for done, run in occurrences {
    invariant every state: Text {
      (settings.get(state) else []) == settings_of(state, initial, occurrences[..done])
    }

    for state, value in run.leaves {
      invariant every other: Text {
        (settings.get(other) else []) == settings_of(
          other,
          initial,
          occurrences[..if _rest.has(other) { done } else { done + 1 }],
        )
      }

      settings.get_or_insert(state, []).push(Setting { second: run.end, value })
    }
  }

  settings
}

spec fn are_histories(
  states: Map<Text, History>,
  initial: Map<Name, Name>,
  occurrences: [Occurrence],
) -> Bool {
  every state, known in states {
    every value: Text, second: Int {
      history.holds(known.settings, value, second)
        == history.holds(settings_of(state, initial, occurrences), value, second)
    }
  }
}

fn histories(initial: Map<Name, Name>, occurrences: [Occurrence]) -> Map<Text, History> {
  claim are_histories(result, initial, occurrences)

  var states = Map<Text, History>()
  for state, settings in settings_by_state(initial, occurrences) {
    states[state] = History(settings)
  }

  states
}

spec fn finds_its_needs(run: Occurrence, states: Map<Text, History>) -> Bool {
  every state, needed in run.requires {
    states.get(state) is some(known)
      and every second in run.start..run.end { history.holds(known.settings, needed, second) }
  }
}

proof fn found_needs_are_met(
  run: Occurrence,
  states: Map<Text, History>,
  initial: Map<Name, Name>,
  occurrences: [Occurrence],
) {
  require are_histories(states, initial, occurrences)
  claim if finds_its_needs(run, states) { needs_are_met(run, initial, occurrences) }
}

fn violations_of(
  run: Occurrence,
  planned: Sequence,
  states: Map<Text, History>,
  charge: [Int],
  free_memory: [Int],
) -> List<Violation> {
  claim every found in result { found.trace == run.trace }
  claim if result.is_empty() {
    finds_its_needs(run, states)
      and levels.never_overdraws(energy_load(run), charge, planned.battery.minimum)
      and levels.never_overdraws(data_load(run), free_memory, 0)
  }

  var found = conflicts(run, states) + unmet_needs(run, states)
  if battery_low(run, charge, planned.battery) is some(low) { found.push(low) }
  if memory_full(run, free_memory, planned.memory) is some(full) { found.push(full) }
  found
}

fn unmet_needs(run: Occurrence, states: Map<Text, History>) -> List<Violation> {
  claim if result.is_empty() { finds_its_needs(run, states) }
  claim every found in result { found.trace == run.trace }

  var unmet = List<Violation>()
  for state, needed in run.requires {
    second = first_unmet(run, state, needed, states) else continue
    message =
      "{state} must be {needed}, but is {states.get(state)?.value_at(second) else "unknown"}"
    unmet.push(Violation { second, kind: :state_not_held, state, message, trace: run.trace })
  }

  unmet
}

fn first_unmet(run: Occurrence, state: Str, needed: Str, states: Map<Text, History>) -> Second? {
  known = states.get(state) else return run.start
  try known.first_unmet(needed, run.start, run.end)
}

fn conflicts(run: Occurrence, states: Map<Text, History>) -> List<Violation> {
  claim every found in result { found.trace == run.trace }

  run.leaves.filter_map((state, value) => {
    if states.get(state)?.value_at(run.end) is not none { return none }

    message = "it leaves {state} {value} just as another activity leaves it otherwise"
    Violation { second: run.end, kind: :state_conflict, state, message, trace: run.trace }
  })
}

fn battery_low(run: Occurrence, charge: [Int], battery: Battery) -> Violation? {
  claim if result is none {
    levels.never_overdraws(energy_load(run), charge, battery.minimum)
  }

  second = try energy_load(run).first_overdraw(charge, battery.minimum)
  message = "the battery falls to {charge[second + 1]}, below its minimum of {battery.minimum}"
  Violation { second, kind: :battery_low, message, trace: run.trace }
}

fn memory_full(run: Occurrence, free: [Int], memory: Memory) -> Violation? {
  claim if result is none { levels.never_overdraws(data_load(run), free, 0) }

  second = try data_load(run).first_overdraw(free, 0)
  message =
    "memory reaches {memory.capacity - free[second + 1]}, over its capacity of {memory.capacity}"
  Violation { second, kind: :memory_full, message, trace: run.trace }
}
