// How the scenes start the server, send it requests and read its replies. It's the real server, on
// a simulated network, disk and clock.
import json
import tasks
import server/scenarios { Reply, TestClient, anonymous, as_user }
import /src/main
import /src/model { Effects }
import /src/report { FollowerReport, Report }
import /src/samples

pub fn with_server(scenario: fn()) { scenarios.run(main.main, scenario) }

pub fn sign_up(name: Str) -> TestClient {
  as_user(name).with_login(anonymous().post("/join", "name={name}&password={name}+password", :form))
}

pub fn found_team(client: TestClient, name: Str) -> Reply {
  client.post("/teams", `{"name":"NAME"}`.replace("NAME", name))
}

// `fields` is the inside of a definition's JSON, without its team.
pub fn of_camera(fields: Str) -> Text { `{"team":"camera",` + fields + "}" }

pub fn define(client: TestClient, name: Str, fields: Str) -> Reply {
  client.put("/activities/{name}", of_camera(fields))
}

// `opening` is the inside of a JSON object. Each step is an activity and its start.
pub fn sol(opening: Str, steps: [(Str, Int)] = []) -> Text {
  written = steps.map(((name, at)) => json.object().put("activity", name).put("at", at).finish())
  "\{\"title\":\"Sol\",{opening},\"steps\":[{written.join(",")}]}"
}

pub fn after(id: Str) -> Text { "\"follows\":\"{id}\"" }

pub fn add(planner: TestClient, body: Str) -> Text {
  planner.post("/sequences", body).text_at("id")
}

pub fn carry(planner: TestClient, id: Str) -> Reply {
  planner.delete("/sequences/{id}?carry_over=true")
}

pub fn at_once(first: fn() -> Reply, second: fn() -> Reply) -> List<Reply> {
  simulate(only: [], () => tasks.map_index(2, i => if i == 0 { first() } else { second() }))
}

// Returns the whole reply for each of these sequences, or for this part of it.
pub fn bodies(reader: TestClient, ids: [Text], part: Str = "") -> List<Text> {
  ids.map(id => reader.get("/sequences/{id}{part}").body)
}

// Each sequence's timeline at every second, or its refusal, and its violations.
pub fn results(reader: TestClient, ids: [Text]) -> List<Text> {
  bodies(reader, ids, "/timeline?interval=1")
    + ids.map(id => reader.get("/sequences/{id}").json_at("violations"))
}

data Reported is json.Json { report: FollowerReport }

// Returns what a revision or a change to a sequence says of the sequences.
pub fn effects_in(reply: Reply) -> Effects {
  FollowerReport { sequences_checked, broken, still_invalid, repaired } =
    json.decode<Reported>(reply.body).report
  samples.effects_of(Report { sequences_checked, broken, still_invalid, repaired, misfits: [] })
}

pub fn is_bad_follows(reply: Reply) -> Bool {
  reply.status() == 400 and reply.text_at("field") == "follows"
}

pub fn is_conflict(reply: Reply, code: Str) -> Bool {
  reply.status() == 409 and reply.text_at("error") == code
}
