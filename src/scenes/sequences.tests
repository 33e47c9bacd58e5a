// Saving and reading a sequence that has a start of its own.
import server/scenarios { kill, start }
import ./support/requests { sign_up, sol, with_server }
import ./support/set_ups {
  camera_owner, camera_with_activities, mast_down, plain_owner, plain_start,
}

with scenarios

test "a planner saves a sequence, sees what's wrong with it, and mends it" {
  with_server(() => {
    (ann, bo) = (camera_with_activities(), sign_up("bo"))
    saved = bo.post("/sequences", sol(mast_down, [("panorama", 0), ("panorama", 100)]))
    expect saved.status() == 201 and saved.json_at("valid") == "false"
    expect saved.json_at("violations")
      == `[{"second":125,"kind":"battery_low","message":"the battery falls to -1, below its minimum of 0",`
        + `"trace":[{"step":1,"activity":"panorama","repetition":0},{"step":1,"activity":"image","repetition":2}]}]`

    path = "/sequences/{saved.text_at("id")}"
    expect ann.get("/sequences").int_at("sequences.0.first_violation.second") == 125
    expect ann.get("/sequences?mine=true").int_at("sequences.size") == 0
    expect ann.put(path, sol(mast_down)).status() == 403 and ann.delete(path).status() == 403
    expect bo.put(path, sol(mast_down, [("panorama", 0)])).json_at("valid") == "true"

    kill()
    start([])
    expect ann.get(path).int_at("version") == 2 and ann.get(path).int_at("sequence.steps.size") == 1
    expect bo.get("/sequences?mine=true").json_at("sequences.0.valid") == "true"
    expect bo.delete(path).status() == 204 and bo.get(path).status() == 404
  })
}

test "a sequence with an impossible start is refused" {
  with_server(() => {
    ann = camera_owner()
    for (right, wrong) in [
      ("down", "dwon"),
      ("mast", "mats"),
      (":50", ":101"),
      (":50", ":-1"),
      (`"at":0`, `"at":-1`),
    ] {
      expect ann.post("/sequences", sol(mast_down, [("image", 0)]).replace(right, wrong)).status()
        == 400
    }

    expect ann.get("/sequences").int_at("sequences.size") == 0
  })
}

test "a sequence that follows no other needs its battery and its memory" {
  with_server(() => {
    ann = camera_owner()
    for (field, written) in [
      ("battery", `"battery":{"capacity":100,"initial":50},`),
      ("memory", `"memory":{"capacity":1000},`),
    ] {
      refusal = ann.post("/sequences", sol(mast_down).replace(written, ""))
      expect refusal.status() == 400
      expect refusal.body
        == `{"error":"bad_request","message":"X: is needed","field":"X"}`.replace("X", field)
    }
  })
}

test "violations come a hundred at a time" {
  with_server(() => {
    ann = camera_owner()
    saved = ann.post("/sequences", sol(mast_down, List.filled_by(130, at => ("unknown", at))))
    expect saved.int_at("violation_count") == 130 and saved.int_at("violations.size") == 100

    path = "/sequences/{saved.text_at("id")}?skip_violations="
    expect ann.get(path + "100").int_at("violations.0.second") == 100
    expect ann.get(path + "500").int_at("violations.size") == 0
  })
}

test "a timeline has each level's activities, the states and the levels" {
  with_server(() => {
    ann = camera_with_activities()
    id = ann.post("/sequences", sol(mast_down, [("raise", 40), ("panorama", 10)])).text_at("id")
    shown = ann.get("/sequences/{id}/timeline")
    expect shown.int_at("end") == 45 and shown.json_at("valid") == "true"

    spans = List.filled_by(shown.int_at("activities.size"), at => {
      ["activity", "start", "end"].map(field => shown.json_at("activities.{at}.{field}")).join(" ")
    })

    expect spans.join(", ").replace("\"", "")
      == "panorama 10 45, raise 10 15, image 15 25, image 25 35, image 35 45, raise 40 45"
    expect shown.json_at("states")
      == `{"mast":[{"second":0,"value":"down"},{"second":15,"value":"up"}]}`
    expect shown.int_at("levels.size") == 7
    expect shown.json_at("levels.3") == `{"second":25,"battery":40,"memory":20}`
    expect shown.json_at("lowest_battery") == `{"second":45,"battery":20,"memory":60}`
    expect shown.json_at("fullest_memory") == shown.json_at("lowest_battery")

    each_second = ann.get("/sequences/{id}/timeline?interval=1")
    expect each_second.int_at("levels.size") == 46
    expect each_second.json_at("levels.16") == `{"second":16,"battery":49,"memory":2}`
    expect ann.get("/sequences/{id}/timeline?interval=0").status() == 400
  })
}

test "an activity can conflict with its own step, and the state is unknown until it's left again" {
  with_server(() => {
    ann = plain_owner()
    _ = ann.put("/states/arm", `{"team":"t","values":["in","out"]}`)
    for (name, body) in [
      ("unstow", `{"team":"t","duration":10,"leaves":{"arm":"out"}}`),
      ("stow", `{"team":"t","duration":5,"leaves":{"arm":"in"}}`),
      ("wrap", `{"team":"t","steps":[{"activity":"unstow"}],"leaves":{"arm":"in"}}`),
    ] {
      expect ann.put("/activities/{name}", body).status() == 201
    }

    saved = ann.post("/sequences", sol(plain_start + `,"states":{"arm":"in"}`, [
      ("wrap", 0),
      ("stow", 20),
    ]))
    expect saved.int_at("violation_count") == 2
    for index, trace in [
      `[{"step":0,"activity":"wrap","repetition":0},{"step":0,"activity":"unstow","repetition":0}]`,
      `[{"step":0,"activity":"wrap","repetition":0}]`,
    ] {
      expect saved.text_at("violations.{index}.kind") == "state_conflict"
      expect saved.int_at("violations.{index}.second") == 10
      expect saved.json_at("violations.{index}.trace") == trace
    }

    expect ann.get("/sequences/{saved.text_at("id")}/timeline").json_at("states.arm")
      == `[{"second":0,"value":"in"},{"second":10,"value":null},{"second":25,"value":"in"}]`
  })
}
