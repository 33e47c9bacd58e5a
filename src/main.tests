// These tests run the real server on a simulated network, disk and clock.
import json
import random { Rng }
import tasks
import server/access_test { Customer }
import server/request_search
import server/scenarios { Reply, TestClient, kill, start }
import ./model { Recipes, Sols }
import ./report { Report }
import ./samples
import ./scenes/support/requests {
  add, after, carry, define, effects_in, found_team, is_conflict, of_camera, results, sign_up, sol,
  with_server,
}
import ./scenes/support/set_ups { camera_owner, camera_with_activities, hungry_image, mast_down }

with scenarios

// Saves a sequence or a revision, with an idempotency key.
fn keyed_write(ann: TestClient, i: Int) -> Reply {
  client = ann.with_header("idempotency-key", "key-{i}")
  if i == 0 {
    define(client, "image?based_on=1", hungry_image)
  } else {
    client.post("/sequences", sol(mast_down))
  }
}

// Each run has a different fault: a crash, a power loss, a full disk or a failed sync.
test "whatever fails, what was acknowledged is kept, and a retry doesn't save it twice" {
  set_time_limit(120s)
  with_server(() => {
    ann = camera_with_activities()
    _ = ann.post("/sequences", sol(mast_down, [("panorama", 0)]))
    replies = simulate(() => tasks.map_index(2, i => keyed_write(ann, i)))
    if replies[0].end is :status(200) {
      expect ann.get("/activities/image").int_at("revision") == 2
    }

    if replies[1].end is :status(201) {
      expect ann.get("/sequences").contains(replies[1].text_at("id"))
    }

    expect keyed_write(ann, 0).int_at("report.broken.0.second") == 30
    expect keyed_write(ann, 1).status() == 201
    expect ann.get("/activities/image").int_at("revision") == 2
    expect ann.get("/activities/image/revisions/2/report").int_at("broken.size") == 1
    expect ann.get("/sequences").int_at("sequences.size") == 2
  })
}

// What the server should have, in the model's terms.
type Mission { recipes: Recipes = Map(), plans: Sols = Map() }

fn Mission.revise(edit self, edit rng: Rng, ann: TestClient, position: Int) {
  recipe = model.random_recipe(edit rng, @recipes, position)
  foreseen = ann.post("/activities/a{position}/preview", of_camera(recipe.fields()))
  revised = define(ann, "a{position}", recipe.fields())
  if not model.fits(@recipes, recipe) {
    expect foreseen.status() == 400 and revised.status() == 400
    return
  }

  expect samples.effects_of(json.decode<Report>(foreseen.body))
    == model.effects(@recipes, @plans, position, recipe)
  stored = ann.get("/activities/a{position}/revisions/{revised.int_at("revision")}/report")
  expect revised.json_at("report") == foreseen.body and stored.body == foreseen.body
  @recipes[position] = recipe
}

fn Mission.expect_verdict(self, reply: Reply, id: Str) {
  seconds = model.outcome_in_chain(@recipes, @plans, id).violations.map(found => found.0)
  expect reply.json_at("valid") == "{seconds.is_empty()}"
  expect reply.int_at("violation_count") == seconds.size
  expect List.filled_by(reply.int_at("violations.size"), i => reply.int_at("violations.{i}.second"))
    == seconds.first_items(100)
}

// Replaces the sequence with this id, or else saves a new one.
fn Mission.save(edit self, edit rng: Rng, ann: TestClient, known: Text?) {
  written = model.random_sol(edit rng, @recipes, @plans, known else "new")
  body = model.sequence_json(written.plan, written.follows)
  saved = match known {
    some(id) => ann.put("/sequences/{id}", body)
    none => ann.post("/sequences", body)
  }

  if known is some(id) {
    expect effects_in(saved) == model.effects_of_change(@recipes, @plans, id, written)
  }

  @plans[saved.text_at("id")] = written
  @expect_verdict(saved, known else saved.text_at("id"))
}

// An id can't be brought back, since a Forecast would take the new sequence for the old one.
fn Mission.delete(edit self, ann: TestClient, id: Str) {
  if @plans.any((_, other) => other.follows == id) {
    expect ann.delete("/sequences/{id}").status() == 409
    return
  }

  expect ann.delete("/sequences/{id}").status() == 204
  expect ann.put("/sequences/{id}", model.sequence_json([])).status() == 404
  @plans.retain((other, _) => other != id)
}

fn Mission.carry_over(edit self, ann: TestClient, id: Str) {
  others = @plans.keys().filter(other => other != id)
  before = results(ann, others)
  reply = carry(ann, id)
  if model.carried_over(@recipes, @plans, id) is some(left) {
    expect reply.status() == 204
    @plans = left
  } else {
    expect is_conflict(reply, "earlier_invalid")
  }

  expect results(ann, others) == before
}

data Sample is json.Json { battery: Int, memory: Int }

fn Mission.expect_shown(self, ann: TestClient) {
  listed = ann.get("/sequences")
  expect listed.int_at("sequences.size") == @plans.size
  for index, id in @plans.keys() {
    @expect_verdict(ann.get("/sequences/{id}"), id)

    expected = model.outcome_in_chain(@recipes, @plans, id)
    shown = ann.get("/sequences/{id}/timeline?interval=1")
    valid = "{expected.violations.is_empty()}"
    expect listed.json_at("sequences.{index}.valid") == valid
    if expected.violations.first() is some(first) {
      expect listed.int_at("sequences.{index}.first_violation.second") == first.0
    }

    if expected.violations.any(found => found.1.starts_with("earlier_invalid")) {
      expect shown.status() == 409
      continue
    }

    expect shown.json_at("valid") == valid
    levels = json.decode<List<Sample>>(shown.json_at("levels"))
    expect levels.map(sample => sample.battery) == expected.battery
    expect levels.map(sample => sample.memory) == expected.memory
    expect shown.int_at("activities.size") == expected.activities.size
  }
}

test "every verdict, timeline and report that the server sends agrees with the model" (seed: u64) {
  set_time_limit(120s)
  with_server(() => {
    ann = camera_owner()
    for state in ["s0", "s1"] {
      _ = ann.put("/states/{state}", `{"team":"camera","values":["v0","v1"]}`)
    }

    var rng = random.new(seed), mission = Mission {}
    for position in 0..model.positions { mission.revise(edit rng, ann, position) }
    for _ in 0..4 { mission.save(edit rng, ann, none) }
    for _ in 0..12 {
      id = mission.plans.keys().get(rng.below(6))
      match rng.below(9) {
        0 => {
          kill()
          start([])
        }
        1 => if id is some(known) { mission.delete(ann, known) }
        2 | 3 => mission.save(edit rng, ann, id)
        4 => if id is some(known) { mission.carry_over(ann, known) }
        else => mission.revise(edit rng, ann, rng.below(model.positions))
      }
    }

    mission.expect_shown(ann)
  })
}

// Gives a member one of everything, for the two tests below, which find the routes by themselves.
fn set_up_member(name: Str) -> Customer {
  member = sign_up(name)
  expect found_team(member, "{name}_team").status() == 201
  expect member.put("/teams/{name}_team/members/{name}", "").status() == 200
  lamp = `{"team":"NAME_team","values":["on","off"]}`.replace("NAME", name)
  expect member.put("/states/{name}_lamp", lamp).status() == 201
  glow =
    `{"team":"NAME_team","duration":5,"energy":2,"leaves":{"NAME_lamp":"on"}}`.replace("NAME", name)
  expect member.put("/activities/{name}_glow", glow).status() == 201
  expect member.get("/activities/{name}_glow/revisions/1").status() == 200
  planned = sol(mast_down, [("{name}_glow", 0)]).replace(`"mast":"down"`, "").replace("Sol", name)
  id = member.post("/sequences", planned).text_at("id")
  next = add(member, sol(after(id)))
  expect member.post("/sequences", sol(after(next))).status() == 201
  expect carry(member, next).status() == 204
  expect member.post("/sequences", sol(after(id))).status() == 201
  expect member.put("/sequences/{id}", planned).status() == 200
  expect member.post("/activities/{name}_glow/preview", glow).status() == 200
  expect member.put("/activities/{name}_glow", glow.replace(":2", ":200")).status() == 200
  expect member.get("/activities/{name}_glow/revisions/2/report").status() == 200
  Customer { people: [member] }
}

test "members share everything, and strangers see nothing" {
  set_time_limit(5m)
  access_test.run(with_server, set_up_member, [:shared("/*")])
}

// This sends thousands of generated requests, and fails if one breaks a rule in state.stet, causes
// a panic or gets a 500.
test "no sequence of requests breaks a rule" (seed: request_search.Seed) {
  request_search.run(with_server, seed, set_up_member)
}
