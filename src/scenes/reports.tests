// What a revision reports of sequences that follow no other.
import tasks
import server/scenarios { kill, start }
import ./support/requests { define, of_camera, sign_up, sol, with_server }
import ./support/set_ups { camera_with_activities, hungry_image, mast_down }

with scenarios

test "a revision reports which sequences stop working and at what second" {
  with_server(() => {
    (ann, bo) = (camera_with_activities(), sign_up("bo"))
    ids = [
      sol(mast_down, [("panorama", 0)]),
      sol(mast_down, [("raise", 0), ("image", 5)]),
      sol(mast_down, [("raise", 0)]),
      sol(mast_down, [("panorama", 0), ("panorama", 100)]),
    ].map(planned => bo.post("/sequences", planned).text_at("id"))

    foreseen = ann.post("/activities/image/preview", of_camera(hungry_image))
    expect bo.post("/activities/image/preview", of_camera(hungry_image)).status() == 403
    expect bo.get("/sequences/{ids[0]}").json_at("valid") == "true"

    revised = define(ann, "image", hungry_image)
    expect revised.json_at("report") == foreseen.body
    expect foreseen.int_at("sequences_checked") == 3 and foreseen.int_at("broken.size") == 1
    expect foreseen.text_at("broken.0.id") == ids[0]
      and foreseen.text_at("broken.0.planner") == "bo"
    expect foreseen.int_at("broken.0.second") == 30
    expect foreseen.json_at("broken.0.violation")
      == bo.get("/sequences/{ids[0]}").json_at("violations.0")
    expect foreseen.text_at("still_invalid.0.id") == ids[3]
    expect foreseen.int_at("still_invalid.0.previous_second") == 125
    expect foreseen.int_at("still_invalid.0.second") == 30

    expect define(ann, "image", `"duration":10`).int_at("report.repaired.size") == 2
    kill()
    start([])
    expect bo.get("/activities/image/revisions/2/report").body == foreseen.body
  })
}

test "a revision that makes a step too large is reported at that step, wherever it's listed" {
  with_server(() => {
    ann = camera_with_activities()
    _ = ann.post("/sequences", sol(mast_down, [("panorama", 5_000), ("raise", 0)]))
    revised = define(ann, "panorama", `"steps":[{"activity":"raise","repeat":10000}]`)
    expect revised.int_at("report.broken.0.second") == 5_000
    expect revised.text_at("report.broken.0.violation.trace.0.activity") == "panorama"
  })
}

test "if a sequence is saved during a revision that breaks it, one of the two replies says so" {
  with_server(() => {
    (ann, bo) = (camera_with_activities(), sign_up("bo"))
    replies = simulate(only: [], () => tasks.map_index(4, i => {
      if i == 0 {
        define(ann, "image", hungry_image)
      } else {
        bo.post("/sequences", sol(mast_down, [("panorama", 0)]))
      }
    }))

    for saved in replies[1..] {
      expect replies[0].contains(saved.text_at("id")) == (saved.json_at("valid") == "true")
    }
  })
}

// The revision plays the first version early on, and mustn't go on to report from that.
test "if a sequence is changed during a revision, the report is of the version that it names" {
  with_server(() => {
    (ann, bo) = (camera_with_activities(), sign_up("bo"))
    id = bo.post("/sequences", sol(mast_down, [("panorama", 0)])).text_at("id")
    replies = simulate(only: [], () => tasks.map_index(2, i => {
      if i == 0 {
        define(ann, "image", hungry_image)
      } else {
        bo.put("/sequences/{id}", sol(mast_down, [("panorama", 7)]))
      }
    }))

    was_changed_first = replies[1].json_at("valid") == "true"
    found = ["version", "second"].map(field => replies[0].int_at("report.broken.0.{field}"))
    expect found == if was_changed_first { [2, 37] } else { [1, 30] }
  })
}

test "if two revisions at once only break a sequence together, the later one reports it" {
  with_server(() => {
    ann = camera_with_activities()
    _ = ann.post("/sequences", sol(mast_down, [("panorama", 0)]))
    revisions = [("image", `"duration":10,"energy":15`), ("raise", `"duration":5,"energy":15`)]
    replies =
      simulate(only: [], () => tasks.map(revisions, ((name, fields)) => define(ann, name, fields)))
    expect replies.map(reply => reply.int_at("report.broken.size")).sorted() == [0, 1]
  })
}
