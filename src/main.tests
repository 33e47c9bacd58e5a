// Scenes about the server as a whole: faults, access and generated requests. Each feature has its
// own in scenes/.
import tasks
import server/access_test { Customer }
import server/request_search
import server/scenarios { Reply, TestClient }
import ./scenes/support/requests {
  add, after, carry, define, found_team, sign_up, sol, with_server,
}
import ./scenes/support/set_ups { camera_with_activities, hungry_image, mast_down }

with scenarios

// Saves a sequence or a revision, with an idempotency key.
fn keyed_write(ann: TestClient, i: Int) -> Reply {
  client = ann.with_header("idempotency-key", "key-{i}")
  if i == 0 {
    define(client, "image?based_on=1", hungry_image)
  } else {
    client.post("/sequences", sol(mast_down))
  }
}

// Each run has a different fault: a crash, a power loss, a full disk or a failed sync.
test "whatever fails, what was acknowledged is kept, and a retry doesn't save it twice" {
  set_time_limit(120s)
  with_server(() => {
    ann = camera_with_activities()
    _ = ann.post("/sequences", sol(mast_down, [("panorama", 0)]))
    replies = simulate(() => tasks.map_index(2, i => keyed_write(ann, i)))
    if replies[0].end is :status(200) {
      expect ann.get("/activities/image").int_at("revision") == 2
    }

    if replies[1].end is :status(201) {
      expect ann.get("/sequences").contains(replies[1].text_at("id"))
    }

    expect keyed_write(ann, 0).int_at("report.broken.0.second") == 30
    expect keyed_write(ann, 1).status() == 201
    expect ann.get("/activities/image").int_at("revision") == 2
    expect ann.get("/activities/image/revisions/2/report").int_at("broken.size") == 1
    expect ann.get("/sequences").int_at("sequences.size") == 2
  })
}

// Gives a member one of everything, for the two tests below, which find the routes by themselves.
fn set_up_member(name: Str) -> Customer {
  member = sign_up(name)
  expect found_team(member, "{name}_team").status() == 201
  expect member.put("/teams/{name}_team/members/{name}", "").status() == 200
  lamp = `{"team":"NAME_team","values":["on","off"]}`.replace("NAME", name)
  expect member.put("/states/{name}_lamp", lamp).status() == 201
  glow =
    `{"team":"NAME_team","duration":5,"energy":2,"leaves":{"NAME_lamp":"on"}}`.replace("NAME", name)
  expect member.put("/activities/{name}_glow", glow).status() == 201
  expect member.get("/activities/{name}_glow/revisions/1").status() == 200
  planned = sol(mast_down, [("{name}_glow", 0)]).replace(`"mast":"down"`, "").replace("Sol", name)
  id = member.post("/sequences", planned).text_at("id")
  next = add(member, sol(after(id)))
  expect member.post("/sequences", sol(after(next))).status() == 201
  expect carry(member, next).status() == 204
  expect member.post("/sequences", sol(after(id))).status() == 201
  expect member.put("/sequences/{id}", planned).status() == 200
  expect member.post("/activities/{name}_glow/preview", glow).status() == 200
  expect member.put("/activities/{name}_glow", glow.replace(":2", ":200")).status() == 200
  expect member.get("/activities/{name}_glow/revisions/2/report").status() == 200
  Customer { people: [member] }
}

test "members share everything, and strangers see nothing" {
  set_time_limit(5m)
  access_test.run(with_server, set_up_member, [:shared("/*")])
}

// This sends thousands of generated requests, and fails if one breaks a rule in state.stet, causes
// a panic or gets a 500.
test "no sequence of requests breaks a rule" (seed: request_search.Seed) {
  request_search.run(with_server, seed, set_up_member)
}
