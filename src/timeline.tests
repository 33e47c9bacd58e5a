import json
import random
import ./model
import ./samples { activity_with, dictionary_of, path, sequence_of }
import ./sequence { Sequence }

const definitions: [(Str, Str)] = [
  ("deploy", `"duration":10,"requires":{"arm":"in"},"leaves":{"arm":"out"}`),
  ("stow", `"duration":10,"leaves":{"arm":"in"}`),
  ("drill", `"duration":20,"energy":20,"requires":{"arm":"out"}`),
  ("sample", `"steps":[{"activity":"deploy"},{"activity":"drill"},{"activity":"stow"}]`),
  ("campaign", `"steps":[{"activity":"sample","repeat":2}]`),
  ("image", `"duration":10,"data":60`),
  ("downlink", `"duration":10,"data":-500`),
  ("charge", `"duration":10,"energy":-500`),
  ("listen", `"duration":1,"requires":{"radio":"on"}`),
]

// Each step is an activity and its start.
fn timeline_of(steps: [(Str, Int)]) -> Timeline {
  written = steps.map(((name, at)) => "\{\"activity\":\"{name}\",\"at\":{at}}").join(",")
  planned = sequence_of(written)
  play(planned.start(), planned.steps, dictionary_of(definitions))
}

fn problems(steps: [(Str, Int)]) -> List<Text> {
  timeline_of(steps).violations.map(found => "{found.second} {path(found.trace)}: {found.message}")
}

test "a sequence that just keeps within its limits is valid, and so is an empty one" {
  expect problems([("campaign", 0)]).is_empty() and problems([]).is_empty()
}

test "a state that's taken away partway through is traced through each level" {
  expect problems([("stow", 59), ("campaign", 0)])
    == ["69 1:campaign 0:sample#1 1:drill: arm must be out, but is in"]
  expect problems([("stow", 60), ("campaign", 0)]).is_empty()
}

test "a state has to be there from the first second" {
  expect problems([("deploy", 0), ("drill", 9)]) == ["9 1:drill: arm must be out, but is in"]
  expect problems([("listen", 3)]) == ["3 0:listen: radio must be on, but is unknown"]
}

test "two activities that leave a state differently at once are both at fault" {
  expect problems([("drill", 10), ("deploy", 0), ("stow", 0)]) == [
    "10 1:deploy: it leaves arm out just as another activity leaves it otherwise",
    "10 2:stow: it leaves arm in just as another activity leaves it otherwise",
    "10 0:drill: arm must be out, but is unknown",
  ]
}

test "each activity that draws on a low battery is at fault, and a charge has to come in time" {
  drills = [("deploy", 0), ("drill", 10), ("drill", 10), ("drill", 25)]
  expect problems(drills) == [1, 2, 3].map(step => {
    "28 {step}:drill: the battery falls to 8, below its minimum of 10"
  })

  expect problems(drills + [("charge", 28)]).is_empty()
  expect problems(drills + [("charge", 29)]).size == 3
}

test "violations of one kind in one second are in the order that their steps are listed" {
  expect problems([("drill", 25), ("deploy", 0), ("drill", 10), ("drill", 10)])
    == [0, 2, 3].map(step => {
      "28 {step}:drill: the battery falls to 8, below its minimum of 10"
    })
}

test "a downlink frees only the memory that's in use" {
  expect problems([("downlink", 0), ("image", 10), ("image", 20)])
    == ["26 2:image: memory reaches 102, over its capacity of 100"]
  expect problems([("image", 0), ("downlink", 10), ("image", 20)]).is_empty()
}

test "a step that can't be expanded comes before what goes wrong without it" {
  expect problems([("drill", 5), ("unfold", 5)])
    == ["5 1:unfold: unfold isn't defined", "5 0:drill: arm must be out, but is in"]
}

test "a sequence ends with its last levels, and the states that are left at that very second" {
  start = sequence_of("").start()
  expect timeline_of([]).ending(start) == start
  expect timeline_of([("sample", 0), ("image", 3), ("deploy", 40)]).ending(start) == Start {
    battery: Battery { capacity: 100, initial: 30, minimum: 10 },
    memory: Memory { capacity: 100, initial: 60 },
    states: Frozen.of(Map.of_pairs([("arm", "out")])),
  }
}

// Returns the kinds of violation that this seed's mission has.
fn compare_with_model(seed: u64) -> List<Text> {
  var rng = random.new(seed), activities = Dictionary()
  recipes = model.random_recipes(edit rng)
  for position, recipe in recipes { activities["a{position}"] = activity_with(recipe.fields()) }

  plan = model.random_plan(edit rng, recipes)
  planned = json.decode<Sequence>(model.sequence_json(plan))
  played = play(planned.start(), planned.steps, activities)
  expect played.violations.map(found => found.second).is_sorted()

  violations = played.violations.map(found => {
    kind = "{found.kind.name} {found.state else ""}"
    (Int(found.second), Text(kind.trim()), path(found.trace))
  })

  states = List.filled_by(played.end + 1, second => {
    ["s0", "s1"].map(state => played.states.get(state)?.value_at(second) else "unknown").join(" ")
  })

  expect model.outcome(recipes, plan) == model.Outcome {
    violations: violations.sorted(),
    activities: played.occurrences
      .map(run => (path(run.trace), Int(run.start), Int(run.end)))
      .sorted(),
    battery: played.battery,
    memory: played.free_memory.map(free => 50 - free),
    states,
  }

  played.violations.map(found => Text(found.kind.name))
}

test "random missions agree with the model" (seed: u64) { _ = compare_with_model(seed) }

test "four thousand fixed missions agree with the model, and cover each of its outcomes" {
  set_time_limit(120s)
  var kinds = Map<Text, Int>(), valid = 0
  for seed in 0..4_000 {
    found = compare_with_model(u64(seed))
    for kind in Set.of(found) { kinds.increment(kind) }
    if found.is_empty() { valid += 1 }
  }

  // Only too_large is beyond these missions.
  expect kinds.size == 8 and kinds.all((_, missions) => missions > 100) and valid > 500
}
