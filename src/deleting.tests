import json
import random
import ./handover
import ./missions { Mission }
import ./model { Rover }
import ./names { Name }
import ./sequence { Start }
import ./timeline
import ./timeline_view

// Returns all that a planner can see of how the sequence plays: its violations and any timeline.
fn Mission.shown(self, id: Str) -> Text {
  planned = @saved(id).sequence
  match handover.opening(planned, replay.inherited_by(@state, planned)) {
    :failure(only) => json.encode(only)
    :start(start) => {
      played = timeline.play(start.value, planned.steps, @state.dictionary_for(planned))
      json.encode(played.violations) + json.encode(timeline_view.of(played, start.memory, 1))
    }
  }
}

// Puts a start in the model's terms.
fn rover_of(start: Start) -> Rover {
  expect (start.battery.capacity, start.battery.minimum, start.memory.capacity) == (60, 5, 50)
  names: List<Name> = ["s0", "s1"]
  states: List<Int?> = names.map(name => start.states.value.get(name)?.trim_prefix("v").to_int())
  Rover { battery: start.battery.initial, memory: start.memory.initial, states }
}

// Plays a sol's chain, changes the mission, and carries the sol over. Returns how many followers
// got a start, or none if it was refused.
fn compare_with_model(seed: u64) -> Int? {
  var rng = random.new(seed), mission = Mission {}
  for position in 0..model.positions { mission.define_at_random(edit rng, position) }
  for id in 0..8 { mission.save_at_random(edit rng, "{id}") }

  id = "{rng.below(3)}"
  early = Replay().to_end_of(mission.state, id)
  if rng.below(3) == 0 {
    mission.define_at_random(edit rng, rng.below(model.positions))
  }

  for _ in 0..rng.below(3) { mission.save_at_random(edit rng, "{rng.below(9)}") }

  before = copy mission
  expected = model.carried_over(mission.recipes, mission.plans, id)
  carry_over(edit mission.state, "ann", id, early) catch refusal {
    expect expected is none and refusal.client_code() == "earlier_invalid"
    return none
  }

  mission.state.sequences.remove(id)
  left = expected else panic("the model refuses it")
  for other, sol in left {
    expect mission.shown(other) == before.shown(other)

    (was, now) = (before.saved(other), mission.saved(other))
    if was.sequence.follows == id {
      expect now.sequence.follows is none and rover_of(now.sequence.start()) == sol.start
      expect now.version == was.version + 1
      expect (now.sequence.title, now.sequence.steps) == (was.sequence.title, was.sequence.steps)
    } else {
      expect now == was
    }
  }

  before.plans.values().count(sol => sol.follows == id)
}

test "a random carry-over agrees with the model" (seed: u64) { _ = compare_with_model(seed) }

test "carrying over changes no violations or timeline, whatever changed since its replay" {
  set_time_limit(120s)
  all = List.filled_by(1_000, seed => compare_with_model(u64(seed)))
  expect all.count(found => found is none) > 100
  expect all.count(found => found == 0) > 100
  expect all.count(found => found == 1) > 50
  expect all.count(found => found is some(count) and count > 1) > 20
}
