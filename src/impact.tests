import json
import random
import ./handover
import ./missions { Mission, define, save }
import ./model { Effects }
import ./samples { activity_with, effects_of, sequence_of }
import ./sequence { Sequence }

test "an activity whose step no longer suits the revision is reported once" {
  var state = State {}
  define(edit state, "image", `"duration":1,"parameters":{"n":{"type":"integer"}}`)
  step = `{"activity":"image","arguments":{"n":5}}`
  define(edit state, "small", `"steps":[` + step.replace("5", "1") + "]")
  define(edit state, "large", `"steps":[{"activity":"small"},` + step + "," + step + "]")

  proposed = activity_with(`"duration":1,"parameters":{"n":{"type":"integer","max":4}}`)
  expect Forecast().report(state, "image", proposed).misfits == [
    Misfit {
      activity: "large",
      field: "steps[1].arguments.n",
      message: "it must be an integer of at most 4",
    },
  ]
}

test "an activity that's defined after a forecast was made isn't missed" {
  var state = State {}
  save(edit state, "sol", sequence_of(`{"activity":"a","at":0},{"activity":"b","at":7}`))
  proposed = activity_with(`"duration":1`)
  early = Forecast().updated(state, :activity("a", proposed))
  expect early.report(state, "a", proposed).still_invalid.map(found => found.second) == [some(7)]

  define(edit state, "b", `"duration":1`)
  expect early.report(state, "a", proposed).repaired.size == 1
}

test "a follower is played again if the one before it has changed since a forecast was made" {
  var state = State {}
  define(edit state, "a", `"duration":1`)
  once = sequence_of(`{"activity":"a","at":4}`)
  save(edit state, "first", sequence_of(""))
  save(edit state, "next", Sequence {
    ..once,
    follows: "first",
    battery: none,
    memory: none,
    states: Map(),
  })

  proposed = activity_with(`"duration":1,"energy":30`)
  early = Forecast().updated(state, :activity("a", proposed))
  expect early.report(state, "a", proposed).broken.is_empty()

  save(edit state, "first", once)
  expect effects_of(early.report(state, "a", proposed))
    == Effects { checked: 2, broken: [("next", none, 4)] }
}

// Makes a forecast, changes the mission, and compares the report with what the model says of every
// sequence.
fn compare_with_model(seed: u64) -> Effects {
  var rng = random.new(seed), mission = Mission {}
  for position, recipe in model.random_recipes(edit rng) { mission.set_recipe(position, recipe) }
  for id in 0..6 { mission.save_at_random(edit rng, "{id}") }

  position = rng.below(model.positions)
  recipe = model.random_recipe(edit rng, mission.recipes, position)
  (name, proposed) = ("a{position}", activity_with(recipe.fields()))
  early = Forecast().updated(mission.state, :activity(name, proposed))

  if rng.below(2) == 0 {
    mission.define_at_random(edit rng, rng.below(model.positions))
  }

  for _ in 0..rng.below(3) { mission.save_at_random(edit rng, "{rng.below(7)}") }
  if rng.below(3) == 0 and mission.plans.all((_, sol) => sol.follows != "0") {
    mission.state.sequences.remove("0")
    mission.plans.retain((id, _) => id != "0")
  }

  expected = model.effects(mission.recipes, mission.plans, position, recipe)
  reported = early.report(mission.state, name, proposed)
  expect effects_of(reported) == expected
  expect reported == Forecast().report(mission.state, name, proposed)

  // Each finding says what its planner would see, once the revision is saved.
  mission.set_recipe(position, recipe)
  for found in reported.broken + reported.still_invalid + reported.repaired {
    saved = mission.saved(found.id)
    planned = saved.sequence
    inherited = replay.inherited_by(mission.state, planned)
    expect found.violation
      == handover.violations(planned, inherited, mission.state.dictionary_for(planned)).first()
    if found.violation?.cause is some(cause) {
      expect model.outcome_in_chain(mission.recipes, mission.plans, found.id).violations[0].1
        == "earlier_invalid {cause.id} {cause.second}"
    }

    expect (found.title, found.planner, found.version)
      == (saved.sequence.title, saved.planner, saved.version)
  }

  expected
}

test "a random report agrees with the model" (seed: u64) { _ = compare_with_model(seed) }

test "a report agrees with the model, whatever changed since its forecast" {
  set_time_limit(120s)
  all = List.filled_by(1_000, seed => compare_with_model(u64(seed)))
  expect all.sum(effects => effects.broken.size) > 200
  expect all.sum(effects => effects.repaired.size) > 100
  expect all.sum(effects => effects.misfits.size) > 100
  expect all.sum(effects => effects.still_invalid.count(found => found.1 != found.2)) > 200
}

// The same for a change to a sequence.
fn compare_change_with_model(seed: u64) -> Effects {
  var rng = random.new(seed), mission = Mission {}
  for position, recipe in model.random_recipes(edit rng) { mission.set_recipe(position, recipe) }
  for id in 0..8 { mission.save_at_random(edit rng, "{id}") }

  id = "{rng.below(3)}"
  var sol = model.random_sol(edit rng, mission.recipes, mission.plans, id)

  // A random change seldom repairs a follower, so some undo an earlier change.
  if rng.below(2) == 0 {
    sol = mission.plans[id]
    mission.save_at_random(edit rng, id)
  }

  planned = json.decode<Sequence>(model.sequence_json(sol.plan, sol.follows))
  early = Forecast().updated(mission.state, :sequence(id, planned))

  if rng.below(3) == 0 {
    mission.define_at_random(edit rng, rng.below(model.positions))
  }

  for _ in 0..rng.below(3) { mission.save_at_random(edit rng, "{rng.below(9)}") }
  is_circular = sol.follows is some(earlier) and model.chain(mission.plans, earlier).has(id)
  expect chains.bad_link(mission.state, id, planned) == if is_circular { :circular } else { none }
  if is_circular { return Effects {} }

  expected = model.effects_of_change(mission.recipes, mission.plans, id, sol)
  findings = early.findings(mission.state, :sequence(id, planned))
  expect effects_of(Report(findings, [])) == expected
  expect findings == Forecast().findings(mission.state, :sequence(id, planned))
  expected
}

test "a changed sequence's report agrees with the model, whatever changed since its forecast" {
  set_time_limit(120s)
  all = List.filled_by(2_000, seed => compare_change_with_model(u64(seed)))
  expect all.sum(effects => effects.broken.size) > 50
  expect all.sum(effects => effects.repaired.size) > 30
  expect all.sum(effects => effects.still_invalid.count(found => found.1 != found.2)) > 50
}
