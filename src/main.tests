// These tests run the real server on a simulated network, disk and clock.
import tasks
import server/access_test { Customer }
import server/request_search
import server/scenarios { Reply, TestClient, anonymous, as_user, kill, start }

with scenarios

fn with_server(scenario: fn()) { scenarios.run(main, scenario) }

fn sign_up(name: Str) -> TestClient {
  as_user(name).with_login(anonymous().post("/join", "name={name}&password={name}+password", :form))
}

fn found_team(client: TestClient, name: Str) -> Reply {
  client.post("/teams", `{"name":"NAME"}`.replace("NAME", name))
}

test "a team starts with its founder, and keeps its name after a crash" {
  with_server(() => {
    (ann, bo) = (sign_up("ann"), sign_up("bo"))
    expect found_team(anonymous(), "camera").status() == 401
    expect found_team(ann, "Camera").status() == 400
    expect found_team(ann, "camera").json_at("members") == `["ann"]`

    kill()
    start([])
    expect found_team(bo, "camera").status() == 409
  })
}

test "when two members found the same team at once, only one gets it" {
  with_server(() => {
    people = [sign_up("ann"), sign_up("bo")]
    statuses = simulate(only: [], () => tasks.map(people, who => found_team(who, "arm").status()))
    expect statuses.sorted() == [201, 409]
  })
}

// Gives a member one of everything, for the two tests below, which find the routes by themselves.
fn set_up_member(name: Str) -> Customer {
  member = sign_up(name)
  expect found_team(member, "{name}_team").status() == 201
  Customer { people: [member] }
}

test "members share everything, and strangers see nothing" {
  set_time_limit(5m)
  access_test.run(with_server, set_up_member, [:shared("/*")])
}

// This sends thousands of generated requests, and fails if one breaks a rule in state.stet, causes
// a panic or gets a 500.
test "no sequence of requests breaks a rule" (seed: request_search.Seed) {
  request_search.run(with_server, seed, set_up_member)
}
