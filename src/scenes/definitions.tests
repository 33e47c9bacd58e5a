// Defining activities, and what is refused or reported as a misfit.
import json
import tasks
import server/scenarios { kill, start }
import /src/report { Report }
import /src/samples
import ./support/requests { define, found_team, is_conflict, of_camera, sign_up, sol, with_server }
import ./support/set_ups { camera_owner, mast_down, plain_owner }

with scenarios

test "a team revises its activity, and everyone can read each revision" {
  with_server(() => {
    (ann, bo) = (camera_owner(), sign_up("bo"))
    _ = found_team(bo, "drill")
    expect define(bo, "image", `"duration":5`).status() == 403
    expect define(ann, "image", `"duration":5`).status() == 201
    expect define(ann, "image", `"duration":"2 * 3","requires":{"mast":"up"}`).status() == 200
    expect bo.put("/activities/image", `{"team":"drill","duration":1}`).status() == 403

    kill()
    start([])
    latest = bo.get("/activities/image")
    expect latest.int_at("revision") == 2 and latest.text_at("author") == "ann"
    expect latest.text_at("definition.duration") == "2 * 3"
    expect ann.put("/activities/image", latest.json_at("definition")).int_at("revision") == 3
    expect bo.get("/activities/image/revisions/1").int_at("definition.duration") == 5
    expect bo.get("/activities/image/revisions/4").status() == 404
    expect bo.get("/activities").int_at("activities.0.revision") == 3
  })
}

test "a bad definition is refused with its field and the reason" {
  with_server(() => {
    ann = camera_owner()
    refusal = define(ann, "image", `"duration":1,"requires":{"mast":"high"}`)
    expect refusal.status() == 400
    expect refusal.body
      == `{"error":"invalid","message":"it must be one of up, down","field":"requires.mast"}`
    expect define(ann, "image", `"duration":1,"require":{}`).status() == 400
    expect define(ann, "image", `"duration":1.5`).status() == 400
    expect ann.get("/activities/image").status() == 404
  })
}

test "a revision whose basis isn't the latest, or isn't a number, isn't saved" {
  with_server(() => {
    ann = camera_owner()
    expect define(ann, "image?based_on=0", `"duration":1`).status() == 201
    for (basis, status) in [("0", 409), ("2", 409), ("-1", 409), ("one", 400), ("", 400)] {
      expect define(ann, "image?based_on={basis}", `"duration":2`).status() == status
    }

    expect define(ann, "image?based_on=1", `"duration":2`).int_at("revision") == 2
  })
}

test "a preview is refused as its revision is, for another team or an old basis" {
  with_server(() => {
    ann = plain_owner()
    _ = found_team(ann, "u")
    _ = ann.put("/activities/x", `{"team":"t","duration":1}`)
    for (query, body, code) in [
      ("", `{"team":"u","duration":2}`, "other_team"),
      ("?based_on=0", `{"team":"t","duration":2}`, "not_latest"),
    ] {
      expect is_conflict(ann.put("/activities/x{query}", body), code)
      expect is_conflict(ann.post("/activities/x/preview{query}", body), code)
    }

    expect ann.get("/activities/x").int_at("revision") == 1
  })
}

test "of two revisions at once that share a basis, or that would make a cycle, one is refused" {
  with_server(() => {
    ann = camera_owner()
    for name in ["a", "b", "c"] { _ = define(ann, name, `"duration":1`) }
    revisions = [
      ("a", `"steps":[{"activity":"b"}]`),
      ("b", `"steps":[{"activity":"a"}]`),
      ("c?based_on=1", `"duration":2`),
      ("c?based_on=1", `"duration":3`),
    ]

    statuses = simulate(only: [], () => {
      tasks.map(revisions, ((name, fields)) => define(ann, name, fields).status())
    })

    expect statuses.sorted() == [200, 200, 400, 409]
  })
}

// The fields of an activity whose `angle` goes this far to either side of 0.
fn tilt(range: Int) -> Text {
  `"duration":1,"parameters":{"angle":{"type":"integer","min":-N,"max":N}}`.replace("N", "{range}")
}

// The fields of an activity that passes this JSON as the angle of "tilt". Its own parameter is `n`.
fn look(angle: Str, n_range: Str = `"min":0,"max":200`) -> Text {
  `"parameters":{"n":{"type":"integer",RANGE}},`.replace("RANGE", n_range)
    + `"steps":[{"activity":"tilt","arguments":{"angle":ANGLE}}]`.replace("ANGLE", angle)
}

test "a fixed argument that's out of range is refused, however it's written" {
  with_server(() => {
    ann = camera_owner()
    _ = define(ann, "tilt", tilt(90))
    for angle in ["-100", `"-100"`, `"-91"`, `"50+50"`, `"abs(-91)"`] {
      foreseen = ann.post("/activities/look/preview", of_camera(look(angle)))
      for refusal in [foreseen, define(ann, "look", look(angle))] {
        expect refusal.status() == 400 and refusal.text_at("field") == "steps[0].arguments.angle"
      }
    }

    for index, angle in [`"-90"`, `"45*2"`, `"if(0, 100, 90)"`, `"1/0"`, `"100 + 0 * n"`] {
      expect define(ann, "look_{index}", look(angle)).status() == 201
    }

    expect define(ann, "look", look(`"n"`)).status() == 201
    saved = ann.post(
      "/sequences",
      sol(mast_down, [("look", 7)]).replace(`"at":7`, `"at":7,"arguments":{"n":91}`),
    )
    expect saved.text_at("violations.0.kind") == "bad_argument"
    expect saved.int_at("violations.0.second") == 7
  })
}

test "narrowing a range makes a misfit of each fixed argument that's then outside it" {
  with_server(() => {
    ann = camera_owner()
    _ = define(ann, "tilt", tilt(90))
    for (name, angle) in [
      ("a", `"60"`),
      ("b", "-60"),
      ("c", `"-60"`),
      ("d", `"30+30"`),
      ("e", `"-45"`),
      ("f", `"n"`),
    ] {
      expect define(ann, name, look(angle, `"min":60,"max":90`)).status() == 201
    }

    foreseen = ann.post("/activities/tilt/preview", of_camera(tilt(45)))
    expect samples.effects_of(json.decode<Report>(foreseen.body)).misfits == ["a", "b", "c", "d"]
    expect define(ann, "tilt", tilt(45)).json_at("report") == foreseen.body

    // A stored definition that would now be refused is still shown and played.
    kill()
    start([])
    expect ann.get("/activities/c").text_at("definition.steps.0.arguments.angle") == "-60"
    expect ann.post("/sequences", sol(mast_down, [("c", 0)])).text_at("violations.0.kind")
      == "bad_argument"
  })
}
