// Runs random missions through the routes, and compares each reply with the model.
import json
import random { Rng }
import server/scenarios { Reply, TestClient, kill, start }
import /src/model { Recipes, Sols }
import /src/report { Report }
import /src/samples
import ./support/requests {
  carry, define, effects_in, is_conflict, of_camera, results, with_server,
}
import ./support/set_ups { camera_owner }

with scenarios

// What the server should have, in the model's terms.
type ServedMission { recipes: Recipes = Map(), plans: Sols = Map() }

fn ServedMission.revise(edit self, edit rng: Rng, ann: TestClient, position: Int) {
  recipe = model.random_recipe(edit rng, @recipes, position)
  foreseen = ann.post("/activities/a{position}/preview", of_camera(recipe.fields()))
  revised = define(ann, "a{position}", recipe.fields())
  if not model.fits(@recipes, recipe) {
    expect foreseen.status() == 400 and revised.status() == 400
    return
  }

  expect samples.effects_of(json.decode<Report>(foreseen.body))
    == model.effects(@recipes, @plans, position, recipe)
  stored = ann.get("/activities/a{position}/revisions/{revised.int_at("revision")}/report")
  expect revised.json_at("report") == foreseen.body and stored.body == foreseen.body
  @recipes[position] = recipe
}

fn ServedMission.expect_verdict(self, reply: Reply, id: Str) {
  seconds = model.outcome_in_chain(@recipes, @plans, id).violations.map(found => found.0)
  expect reply.json_at("valid") == "{seconds.is_empty()}"
  expect reply.int_at("violation_count") == seconds.size
  expect List.filled_by(reply.int_at("violations.size"), i => reply.int_at("violations.{i}.second"))
    == seconds.first_items(100)
}

// Replaces the sequence with this id, or else saves a new one.
fn ServedMission.save(edit self, edit rng: Rng, ann: TestClient, known: Text?) {
  written = model.random_sol(edit rng, @recipes, @plans, known else "new")
  body = model.sequence_json(written.plan, written.follows)
  saved = match known {
    some(id) => ann.put("/sequences/{id}", body)
    none => ann.post("/sequences", body)
  }

  if known is some(id) {
    expect effects_in(saved) == model.effects_of_change(@recipes, @plans, id, written)
  }

  @plans[saved.text_at("id")] = written
  @expect_verdict(saved, known else saved.text_at("id"))
}

// An id can't be brought back, since a Forecast would take the new sequence for the old one.
fn ServedMission.delete(edit self, ann: TestClient, id: Str) {
  if @plans.any((_, other) => other.follows == id) {
    expect ann.delete("/sequences/{id}").status() == 409
    return
  }

  expect ann.delete("/sequences/{id}").status() == 204
  expect ann.put("/sequences/{id}", model.sequence_json([])).status() == 404
  @plans.retain((other, _) => other != id)
}

fn ServedMission.carry_over(edit self, ann: TestClient, id: Str) {
  others = @plans.keys().filter(other => other != id)
  before = results(ann, others)
  reply = carry(ann, id)
  if model.carried_over(@recipes, @plans, id) is some(left) {
    expect reply.status() == 204
    @plans = left
  } else {
    expect is_conflict(reply, "earlier_invalid")
  }

  expect results(ann, others) == before
}

data Sample is json.Json { battery: Int, memory: Int }

fn ServedMission.expect_shown(self, ann: TestClient) {
  listed = ann.get("/sequences")
  expect listed.int_at("sequences.size") == @plans.size
  for index, id in @plans.keys() {
    @expect_verdict(ann.get("/sequences/{id}"), id)

    expected = model.outcome_in_chain(@recipes, @plans, id)
    shown = ann.get("/sequences/{id}/timeline?interval=1")
    valid = "{expected.violations.is_empty()}"
    expect listed.json_at("sequences.{index}.valid") == valid
    if expected.violations.first() is some(first) {
      expect listed.int_at("sequences.{index}.first_violation.second") == first.0
    }

    if expected.violations.any(found => found.1.starts_with("earlier_invalid")) {
      expect shown.status() == 409
      continue
    }

    expect shown.json_at("valid") == valid
    levels = json.decode<List<Sample>>(shown.json_at("levels"))
    expect levels.map(sample => sample.battery) == expected.battery
    expect levels.map(sample => sample.memory) == expected.memory
    expect shown.int_at("activities.size") == expected.activities.size
  }
}

test "every verdict, timeline and report that the server sends agrees with the model" (seed: u64) {
  set_time_limit(120s)
  with_server(() => {
    ann = camera_owner()
    for state in ["s0", "s1"] {
      _ = ann.put("/states/{state}", `{"team":"camera","values":["v0","v1"]}`)
    }

    var rng = random.new(seed), mission = ServedMission {}
    for position in 0..model.positions { mission.revise(edit rng, ann, position) }
    for _ in 0..4 { mission.save(edit rng, ann, none) }
    for _ in 0..12 {
      id = mission.plans.keys().get(rng.below(6))
      match rng.below(9) {
        0 => {
          kill()
          start([])
        }
        1 => if id is some(known) { mission.delete(ann, known) }
        2 | 3 => mission.save(edit rng, ann, id)
        4 => if id is some(known) { mission.carry_over(ann, known) }
        else => mission.revise(edit rng, ann, rng.below(model.positions))
      }
    }

    mission.expect_shown(ann)
  })
}
