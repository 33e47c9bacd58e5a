// A planner's sequence, as they write it and as it's stored.
import json { Json }
import ./formula { Value }
import ./names { Name }

// The second by which every activity has to end. A sol is 88,775 seconds, so this is 11 of them.
pub const horizon = 1_000_000

// The most energy or data that an activity can use, or that the rover can hold.
pub const max_units = 1_000_000_000_000

// Seconds from the start of the sequence.
pub type Second = Int where 0 <= it <= horizon
pub type Level = Int where 0 <= it <= max_units

pub type Title = Text where 1 <= it.size <= 200, "must be 1 to 200 bytes"
pub type Arguments = Map<Name, Value> where it.size <= 32, "must have at most 32 entries"
pub type Steps = List<Step> where it.size <= 10_000, "must have at most 10,000 steps"

// One that's saved has either the id of the sequence that it `follows`, or a start of its own.
pub data Sequence {
  title: Title,
  follows: Text? = none,
  battery: Battery?,
  memory: Memory?,
  states: Map<Name, Name> = Map(),  // at the start. One that's left out is unknown.
  steps: Steps,
}

pub Sequence is Json

// How the rover stands at a sequence's second 0. A state that's left out is unknown.
pub data Start { battery: Battery, memory: Memory, states: Frozen<Map<Name, Name>> }

// This is only for a sequence that follows no other.
pub fn Sequence.start(self) -> Start {
  claim result.battery == @battery and result.memory == @memory and result.states.value == @states

  (some(battery), some(memory)) = (@battery, @memory) else panic("it has no start of its own")
  Start { battery, memory, states: Frozen.of(@states) }
}

// Makes this its own start, so that it follows no other.
pub fn Sequence.set_start(edit self, start: Start) {
  @follows = none
  @battery = start.battery
  @memory = start.memory
  @states = copy start.states.value
}

pub data Battery { capacity: Level, initial: Level, minimum: Level = 0 }
  where minimum <= initial <= capacity, "must start between its minimum and its capacity"

pub data Memory { capacity: Level, initial: Level = 0 }
  where initial <= capacity, "must start within its capacity"

pub data Step { activity: Name, at: Second, arguments: Arguments = Map() }

// Returns the steps' positions, in the order that they start.
pub fn by_start(steps: [Step]) -> List<Int> {
  claim is_permutation(result, range_list(0, steps.size))
  claim every index: Int { result.has(index) == (0 <= index < steps.size) }
  claim every i in 0..result.size {
    every j in i..result.size { steps[result[i]].at <= steps[result[j]].at }
  }

  positions = List.filled_by(steps.size, index => Int(index))
  prove positions == range_list(0, steps.size)
  positions.sorted_by(index => steps[index].at)
}

// The names of the activities that its own steps use.
pub fn Sequence.activities(self) -> List<Text> {
  claim every step in @steps { result.has(step.activity) }
  claim every name in result {
    any step in @steps { step.activity == name }
  }

  Set.of(@steps.map(step => Text(step.activity))).keys()
}
