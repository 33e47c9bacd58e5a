// A timeline as it's sent to a client.
import error
import json { Json }
import ./formula { Value }
import ./handover
import ./history { History }
import ./refusals
import ./replay
import ./sequence { Memory, Sequence }
import ./state { State }
import ./timeline { Timeline }
import ./violation { Trace }

pub data TimelineView is Json {
  valid: Bool,
  end: Int,
  lowest_battery: Sample,
  fullest_memory: Sample,
  activities: List<ActivityView>,
  states: Map<Text, List<StateChange>>,
  levels: List<Sample>,
}

pub data ActivityView {
  activity: Text,
  revision: Int,
  start: Int,
  end: Int,
  energy: Int,
  data: Int,
  arguments: Map<Text, Value>,
  trace: Trace,
}

// `value` is null while the state is unknown.
pub data StateChange { second: Int, value: Text? }
pub StateChange is Json { writes_null = true }

// The levels at the start of a second.
pub data Sample { second: Int, battery: Int, memory: Int }

pub type Interval = Int where it >= 1

// Plays the sequence, or fails with 409 if it comes after an invalid one.
pub fn of_sequence(state: State, planned: Sequence, interval: Interval?) -> TimelineView {
  spec inherited = replay.inherited_by(state, planned)
  claim fails == (inherited is some(:failure(_)))
  claim if succeeds {
    result.valid
      == handover.violations(planned, inherited, state.dictionary_for(planned)).is_empty()
  }

  match handover.opening(planned, replay.inherited_by(state, planned)) {
    :failure(only) =>
      fail refusals.with_reason(error.conflict(code: "earlier_invalid"), only.message)
    :start(start) => {
      played = timeline.play(start.value, planned.steps, state.dictionary_for(planned))
      of(played, start.memory, interval)
    }
  }
}

// The levels are sampled wherever an activity starts or ends, and at each multiple of `interval`.
pub fn of(played: Timeline, memory: Memory, interval: Interval?) -> TimelineView {
  claim result.valid == played.violations.is_empty()

  var seconds: List<Int> = [0]
  for run in played.occurrences { seconds.extend([run.start, run.end]) }
  if interval is some(step) {
    for count in 1..=played.end / step { seconds.push(count * step) }
  }

  seconds.sort()
  seconds.dedup()

  TimelineView {
    valid: played.violations.is_empty(),
    end: played.end,
    lowest_battery: sample(played, memory, first_lowest(played.battery)),
    fullest_memory: sample(played, memory, first_lowest(played.free_memory)),
    activities: activities(played),
    states: Map.of_pairs(played.states.map((state, known) => (state, changes(known)))),
    levels: seconds.map(second => sample(played, memory, second)),
  }
}

// In order of their starts, with an activity before its parts.
fn activities(played: Timeline) -> List<ActivityView> {
  var views = played.occurrences.map(run => ActivityView {
    activity: run.trace.value[run.trace.size - 1].activity,
    revision: run.revision,
    start: run.start,
    end: run.end,
    energy: run.energy,
    data: run.data,
    arguments: run.arguments,
    trace: run.trace,
  })

  views.sort_by(view => (view.start, view.trace.value[0].step, view.trace.size))
  views
}

fn changes(known: History) -> List<StateChange> {
  var found =
    known.settings.map(set => StateChange { second: set.second, value: known.value_at(set.second) })
  found.dedup_by(change => change.value)
  found
}

fn sample(played: Timeline, memory: Memory, second: Int) -> Sample {
  Sample {
    second,
    battery: played.battery[second],
    memory: memory.capacity - played.free_memory[second],
  }
}

fn first_lowest(levels: [Int]) -> Int {
  levels.find_min_by(level => level) else panic("there's always a level for second 0")
}
