// These tests run the real server on a simulated network, disk and clock.
import json
import random { Rng }
import tasks
import server/access_test { Customer }
import server/request_search
import server/scenarios { Reply, TestClient, kill, start }
import ./model { Effects, Recipes, Sols }
import ./report { Report }
import ./samples
import ./scenes/support/requests {
  add, after, at_once, bodies, carry, define, effects_in, found_team, is_bad_follows, is_conflict,
  of_camera, results, sign_up, sol, with_server,
}
import ./scenes/support/set_ups {
  Chain, camera_owner, camera_with_activities, drill, hungry_image, mast_down, measured_start,
  unstow, with_memory,
}

with scenarios

// Returns a valid sequence's battery and memory at its start, and then at its end.
fn Chain.levels(self, id: Str) -> List<Int> {
  shown = @bo.get("/sequences/{id}/timeline")
  expect shown.json_at("valid") == "true"
  last = shown.int_at("levels.size") - 1
  ["0.battery", "0.memory", "{last}.battery", "{last}.memory"].map(
    at => shown.int_at("levels.{at}")
  )
}

test "a sol starts where the one before it ended" {
  with_server(() => {
    chain = Chain(followed_by: :bo)
    Chain { bo, a, b, c, .. } = chain
    d = chain.extend_to(4)
    listed = bo.get("/sequences")
    expect listed.text_at("sequences.1.follows") == a and listed.body.count(`"valid":true`) == 4

    written = bo.get("/sequences/{b}").json_at("sequence")
    expect written.contains(after(a)) and not written.contains("battery")
    expect bo.put("/sequences/{b}", written).json_at("valid") == "true"
    for _ in 0..2 {
      expect chain.levels(b) == [90, 0, 60, 40] and chain.levels(c) == [60, 40, 30, 80]
      expect chain.levels(d) == [30, 80, 30, 80]
      for (id, end) in [(b, 10), (c, 15), (d, 0)] {
        shown = bo.get("/sequences/{id}/timeline")
        expect shown.int_at("end") == end
        expect shown.json_at("states") == `{"arm":[{"second":0,"value":"out"}]}`
      }

      kill()
      start([])
    }
  })
}

test "a revision reports the sols that it breaks further down the chain" {
  with_server(() => {
    chain = Chain(followed_by: :bo)
    Chain { ann, c, .. } = chain
    d = chain.extend_to(4)
    hungry = unstow.replace(`"energy":10`, `"energy":25`)
    foreseen = ann.post("/activities/unstow/preview", of_camera(hungry))
    revised = define(ann, "unstow", hungry)
    expect revised.json_at("report") == foreseen.body
    expect effects_in(revised) == Effects { checked: 4, broken: [(c, none, 13), (d, none, 0)] }
    expect foreseen.text_at("broken.0.violation.kind") == "battery_low"

    at = "broken.1.violation"
    expect foreseen.text_at("{at}.kind") == "earlier_invalid"
    expect foreseen.text_at("{at}.cause.id") == c and foreseen.int_at("{at}.cause.second") == 13
    expect foreseen.json_at("{at}.trace") == `[{"step":0,"activity":"drill","repetition":0}]`
    expect effects_in(define(ann, "unstow", unstow))
      == Effects { checked: 4, repaired: [(c, 13, none), (d, 0, none)] }

    kill()
    start([])
    expect ann.get("/activities/unstow/revisions/2/report").body == foreseen.body
  })
}

test "a change to a sol reports on those that follow it, and leaves their versions alone" {
  with_server(() => {
    chain = Chain(followed_by: :bo)
    Chain { bo, b, c, .. } = chain
    d = chain.extend_to(4)
    changed = chain.restart(with_memory(30))
    expect changed.json_at("valid") == "true" and not changed.contains("misfits")
    expect effects_in(changed) == Effects { checked: 3, broken: [(c, none, 12), (d, none, 0)] }
    expect changed.text_at("report.broken.0.violation.kind") == "memory_full"
    expect [b, c, d].all(id => bo.get("/sequences/{id}").int_at("version") == 1)
    expect effects_in(chain.restart(with_memory(34)))
      == Effects { checked: 3, still_invalid: [(c, 12, 11), (d, 0, 0)] }
    expect effects_in(bo.put("/sequences/{d}", sol(after(b)))) == Effects {}
  })
}

test "several sols may follow one, and a sol may move from one to another" {
  with_server(() => {
    chain = Chain(followed_by: :bo)
    Chain { bo, b, c, .. } = chain
    d = chain.extend_to(4)
    e = add(bo, sol(after(b), [("rest", 0)]))
    f = add(bo, sol(after(e), [("drill", 0)]))
    expect chain.levels(f) == [100, 0, 70, 40] and chain.levels(c) == [60, 40, 30, 80]
    expect effects_in(bo.put("/sequences/{c}", sol(after(e), [("drill", 5)])))
      == Effects { checked: 1 }
    expect chain.levels(d) == [70, 40, 70, 40]
  })
}

test "each sol after an invalid one has one violation, which names the earliest" {
  with_server(() => {
    chain = Chain(followed_by: :bo)
    Chain { bo, a, b, c, .. } = chain
    d = chain.extend_to(4)
    broken = chain.restart(measured_start.replace("stowed", "out"))
    expect broken.text_at("violations.0.kind") == "state_not_held"
      and broken.int_at("violations.0.second") == 7

    e = add(bo, sol(after(d), [("unknown", 0), ("unknown", 1)]))
    for id in [b, c, d, e] {
      shown = bo.get("/sequences/{id}")
      expect shown.json_at("valid") == "false" and shown.int_at("violation_count") == 1
      expect shown.text_at("violations.0.kind") == "earlier_invalid"
        and shown.int_at("violations.0.second") == 0
      expect shown.text_at("violations.0.cause.id") == a
        and shown.int_at("violations.0.cause.second") == 7
      expect shown.json_at("violations.0.trace")
        == `[{"step":0,"activity":"unstow","repetition":0}]`

      refusal = bo.get("/sequences/{id}/timeline")
      expect refusal.status() == 409 and refusal.text_at("error") == "earlier_invalid"
    }

    expect bo.get("/sequences/{a}/timeline").status() == 200
    expect effects_in(broken)
      == Effects { checked: 3, broken: [(b, none, 0), (c, none, 0), (d, none, 0)] }
    for index, id in [b, c, d] {
      expect broken.json_at("report.broken.{index}.violation")
        == bo.get("/sequences/{id}").json_at("violations.0")
    }

    _ = bo.delete("/sequences/{e}")
    expect effects_in(chain.restart(measured_start))
      == Effects { checked: 3, repaired: [(b, 0, none), (c, 0, none), (d, 0, none)] }
  })
}

test "a sol can't follow a missing one or itself, or have its own start as well" {
  with_server(() => {
    chain = Chain(followed_by: :bo)
    Chain { ann, bo, a, b, .. } = chain
    d = chain.extend_to(4)
    listed = bo.get("/sequences").body
    for id in ["unknown", "", "x".repeat(100_000)] {
      expect is_bad_follows(bo.post("/sequences", sol(after(id))))
      expect is_bad_follows(bo.put("/sequences/{b}", sol(after(id))))
    }

    for own in [
      `"battery":{"capacity":1,"initial":1}`,
      `"memory":{"capacity":1}`,
      `"states":{"arm":"out"}`,
    ] {
      expect is_bad_follows(bo.post("/sequences", sol("{after(a)},{own}")))
      expect is_bad_follows(bo.put("/sequences/{b}", sol("{after(a)},{own}")))
    }

    expect is_bad_follows(bo.put("/sequences/{b}", sol(after(b))))
    expect is_bad_follows(ann.put("/sequences/{a}", sol(after(d))))
    expect bo.get("/sequences").body == listed and bo.get("/sequences/{b}").int_at("version") == 1
  })
}

test "a sol can't be deleted while another follows it" {
  with_server(() => {
    chain = Chain(followed_by: :bo)
    Chain { ann, bo, a, b, c, .. } = chain
    refusal = ann.delete("/sequences/{a}")
    expect refusal.status() == 409 and bo.delete("/sequences/{a}").status() == 403
    expect refusal.body
      == `{"error":"followed","message":"The sequence B follows it."}`.replace("B", b)

    _ = bo.put("/sequences/{b}", sol(measured_start.replace("stowed", "out"), [("drill", 0)]))
    expect chain.levels(c) == [70, 40, 40, 80] and ann.delete("/sequences/{a}").status() == 204
  })
}

test "no save makes a chain longer than 30" {
  with_server(() => {
    chain = Chain(followed_by: :bo)
    Chain { ann, bo, b, .. } = chain
    expect is_bad_follows(bo.post("/sequences", sol(after(chain.extend_to(30)))))

    x = add(ann, sol(measured_start))
    expect is_bad_follows(chain.restart(after(x)))
    moved = bo.put("/sequences/{b}", sol(after(x), [("drill", 0)]))
    expect moved.text_at("violations.0.kind") == "state_not_held"
      and moved.int_at("violations.0.second") == 0
    expect moved.int_at("report.broken.size") == 28
  })
}

test "of two changes at once that would make a circle, one is refused" {
  with_server(() => {
    chain = Chain(followed_by: :bo)
    (d, x) = (chain.extend_to(4), add(chain.bo, sol(measured_start)))
    replies =
      at_once(() => chain.restart(after(x)), () => chain.bo.put("/sequences/{x}", sol(after(d))))
    expect replies.map(reply => reply.status()).sorted() == [200, 400]
  })
}

test "of two saves at once that would lengthen a chain of 29 at each end, one is refused" {
  set_time_limit(120s)
  with_server(() => {
    chain = Chain(followed_by: :bo)
    (x, last) = (add(chain.ann, sol(measured_start)), chain.extend_to(29))
    replies =
      at_once(() => chain.restart(after(x)), () => chain.bo.post("/sequences", sol(after(last))))
    expect replies.map(reply => reply.status()) is [200, 400] | [400, 201]
  })
}

test "a sol is either deleted or followed, if both are asked at once" {
  with_server(() => {
    chain = Chain(followed_by: :bo)
    Chain { ann, bo, .. } = chain
    d = chain.extend_to(4)
    replies =
      at_once(() => bo.delete("/sequences/{d}"), () => ann.post("/sequences", sol(after(d))))
    expect replies.map(reply => reply.status()) is [204, 400] | [409, 201]
  })
}

test "if a sol is saved while a change or a revision breaks its chain, one of the replies says so" {
  set_time_limit(120s)
  is_revision = each(false, true)
  with_server(() => {
    chain = Chain(followed_by: :bo)
    d = chain.extend_to(4)
    replies = at_once(
      () => if is_revision {
        define(chain.ann, "unstow", `"duration":1`)
      } else {
        chain.restart(with_memory(30))
      },
      () => chain.bo.post("/sequences", sol(after(d))),
    )
    expect replies[0].contains(replies[1].text_at("id")) == (replies[1].json_at("valid") == "true")
  })
}

test "if two writes at once only break a chain together, the later one reports it" {
  set_time_limit(120s)
  is_revision = each(false, true)
  with_server(() => {
    chain = Chain(followed_by: :bo)
    Chain { ann, bo, a, b, c, .. } = chain
    d = chain.extend_to(4)
    _ = define(ann, "note", `"duration":1,"data":15`)
    replies = at_once(
      () => chain.restart(with_memory(15)),
      () => if is_revision {
        define(ann, "unstow", unstow + `,"data":15`)
      } else {
        bo.put("/sequences/{b}", sol(after(a), [("drill", 0), ("note", 0)]))
      },
    )
    expect replies.flat_map(reply => effects_in(reply).broken) == [(c, none, 12), (d, none, 0)]
  })
}

// Expects it to follow none, and to start with these levels, the arm out and the mast unknown.
fn expect_own_start(shown: Reply, battery: Int, memory: Int) {
  expect not shown.contains("follows")
  expect shown.json_at("sequence.battery")
    == "\{\"capacity\":100,\"initial\":{battery},\"minimum\":20}"
  expect shown.json_at("sequence.memory") == "\{\"capacity\":100,\"initial\":{memory}}"
  expect shown.json_at("sequence.states") == `{"arm":"out"}`
}

test "carrying over deletes a sol, and writes its ending into the next as its own start" {
  with_server(() => {
    Chain { ann, a, b, c, .. } = Chain(followed_by: :ann)
    (was, timelines) = (ann.get("/sequences/{b}"), bodies(ann, [b, c], "/timeline"))
    last = ann.get("/sequences/{c}")
    expect carry(ann, a).status() == 204
    for _ in 0..2 {
      expect ann.get("/sequences/{a}").status() == 404
      shown = ann.get("/sequences/{b}")
      expect_own_start(shown, battery: 90, memory: 0)
      expect shown.int_at("version") == 2
      for kept in ["id", "planner", "sequence.title", "sequence.steps"] {
        expect shown.json_at(kept) == was.json_at(kept)
      }

      expect ann.get("/sequences/{c}").body == last.body
      expect last.text_at("sequence.follows") == b and last.int_at("version") == 1
      expect bodies(ann, [b, c], "/timeline") == timelines
      kill()
      start([])
    }

    expect ann.put("/sequences/{b}", ann.get("/sequences/{b}").json_at("sequence")).status() == 200
    expect bodies(ann, [b, c], "/timeline") == timelines
  })
}

test "a sol in the middle carries over into each of its followers, and the one before it stays" {
  with_server(() => {
    Chain { ann, a, b, c, .. } = Chain(followed_by: :ann)
    d = add(ann, sol(after(b), [("rest", 0)]))
    first = ann.get("/sequences/{a}")
    expect carry(ann, b).status() == 204
    for id in [c, d] {
      shown = ann.get("/sequences/{id}")
      expect_own_start(shown, battery: 60, memory: 40)
      expect shown.int_at("version") == 2
    }

    expect ann.get("/sequences/{a}").body == first.body and first.int_at("version") == 1
    expect ann.delete("/sequences/{a}").status() == 204
  })
}

test "once a sol is carried over, a revision no longer reaches its followers through it" {
  with_server(() => {
    Chain { ann, a, c, .. } = Chain(followed_by: :ann)
    hungry = of_camera(unstow.replace(`"energy":10`, `"energy":25`))
    expect samples.effects_of(
      json.decode<Report>(ann.post("/activities/unstow/preview", hungry).body)
    ) == Effects { checked: 3, broken: [(c, none, 13)] }

    expect carry(ann, a).status() == 204
    expect ann.post("/activities/unstow/preview", hungry).int_at("sequences_checked") == 0
    foreseen = ann.post("/activities/drill/preview", of_camera(drill.replace(":30", ":40")))
    expect samples.effects_of(json.decode<Report>(foreseen.body))
      == Effects { checked: 2, broken: [(c, none, 12)] }
    expect foreseen.text_at("broken.0.violation.kind") == "battery_low"
  })
}

test "an invalid follower keeps its violations when it's carried into, and so do those after it" {
  with_server(() => {
    Chain { ann, a, b, c, .. } = Chain(followed_by: :ann)
    was = ann.put("/sequences/{b}", sol(after(a), [("drill", 0), ("drill", 10), ("drill", 20)]))
    expect was.int_at("violation_count") == 2
    for index, (kind, second) in [("battery_low", 23), ("memory_full", 25)] {
      expect was.text_at("violations.{index}.kind") == kind
      expect was.int_at("violations.{index}.second") == second
    }

    expect carry(ann, a).status() == 204
    expect ann.get("/sequences/{b}").json_at("violations") == was.json_at("violations")
    last = ann.get("/sequences/{c}")
    expect last.text_at("violations.0.kind") == "earlier_invalid"
    expect last.text_at("violations.0.cause.id") == b
      and last.int_at("violations.0.cause.second") == 23
  })
}

test "an invalid sol has no ending to carry over, but is deleted if nothing follows it" {
  with_server(() => {
    Chain { ann, a, b, c, .. } = Chain(followed_by: :ann)
    _ = ann.put("/sequences/{a}", sol(measured_start.replace("stowed", "out"), [("unstow", 7)]))
    before = bodies(ann, [a, b, c])
    for id in [a, b] { expect is_conflict(carry(ann, id), "earlier_invalid") }

    expect bodies(ann, [a, b, c]) == before
    expect carry(ann, c).status() == 204 and ann.get("/sequences/{c}").status() == 404
  })
}

test "a sol is only carried over if the request says so" {
  with_server(() => {
    Chain { ann, a, b, c, .. } = Chain(followed_by: :ann)
    before = bodies(ann, [a, b, c])
    for query in ["", "?carry_over=false"] {
      expect is_conflict(ann.delete("/sequences/{a}{query}"), "followed")
    }

    for value in ["maybe", ""] {
      for id in [a, c] {
        expect ann.delete("/sequences/{id}?carry_over={value}").status() == 400
      }
    }

    expect carry(ann, "unknown").status() == 404
    expect bodies(ann, [a, b, c]) == before
  })
}

test "carrying over the first of 30 sols makes room for another" {
  set_time_limit(120s)
  with_server(() => {
    chain = Chain(followed_by: :ann)
    Chain { ann, a, .. } = chain
    last = chain.extend_to(30)
    expect is_bad_follows(ann.post("/sequences", sol(after(last))))

    expect carry(ann, a).status() == 204
    shown = ann.get("/sequences/{add(ann, sol(after(last)))}/timeline")
    expect shown.json_at("levels") == `[{"second":0,"battery":30,"memory":80}]`
    expect shown.json_at("states") == `{"arm":[{"second":0,"value":"out"}]}`
  })
}

test "carrying over never changes another planner's sol" {
  with_server(() => {
    Chain { ann, bo, a, b, c, .. } = Chain(followed_by: :ann)
    d = add(bo, sol(after(b)))
    before = bodies(ann, [a, b, c, d])
    expect carry(bo, a).status() == 403 and carry(bo, b).status() == 403
    refusal = carry(ann, b)
    expect is_conflict(refusal, "followed")
    expect refusal.text_at("message")
      == "The sequence {d} follows it, and only bo may change that one."
    expect bodies(ann, [a, b, c, d]) == before

    // Further down the chain, it's no obstacle.
    expect carry(ann, a).status() == 204 and bodies(ann, [d]) == before[3..]

    _ = ann.put("/sequences/{b}", sol(measured_start, [("drill", 0)]))
    expect is_conflict(carry(ann, b), "earlier_invalid")
  })
}

test "if a sol is carried over during a revision, it hands on the ending that the report goes by" {
  set_time_limit(120s)
  with_server(() => {
    Chain { ann, a, b, c, .. } = Chain(followed_by: :ann)
    replies = at_once(
      () => carry(ann, a),
      () => define(ann, "unstow", unstow.replace(`"energy":10`, `"energy":25`)),
    )
    expect replies[0].status() == 204

    is_revised_first = effects_in(replies[1]) == Effects { checked: 3, broken: [(c, none, 13)] }
    expect is_revised_first or effects_in(replies[1]) == Effects {}
    battery = if is_revised_first { 75 } else { 90 }
    expect_own_start(ann.get("/sequences/{b}"), battery, memory: 0)
  })
}

test "if a sol is carried over while it or an earlier one is changed, the ending isn't stale" {
  set_time_limit(120s)
  is_itself = each(false, true)
  with_server(() => {
    Chain { ann, a, b, c, .. } = Chain(followed_by: :ann)
    replies = at_once(
      () => carry(ann, if is_itself { a } else { b }),
      () => ann.put("/sequences/{a}", sol(with_memory(15), [("unstow", 7)])),
    )
    expect replies[0].status() == 204

    is_changed_first = replies[1].status() == 200 and effects_in(replies[1]).checked == 2
    if not is_changed_first {
      expect replies[1].status() == if is_itself { 404 } else { 200 }
    }

    expect ann.get("/sequences/{c}/timeline").int_at("levels.0.memory")
      == if is_changed_first { 55 } else { 40 }
  })
}

test "a follower that's saved during a carry-over is either carried into or refused" {
  set_time_limit(120s)
  (is_last, is_anns) = (each(false, true), each(false, true))
  with_server(() => {
    Chain { ann, bo, b, c, .. } = Chain(followed_by: :ann)
    (planner, id) = (if is_anns { ann } else { bo }, if is_last { c } else { b })
    replies = at_once(() => carry(ann, id), () => planner.post("/sequences", sol(after(id))))
    if is_bad_follows(replies[1]) {
      expect replies[0].status() == 204
      return
    }

    shown = ann.get("/sequences/{replies[1].text_at("id")}")
    if is_anns {
      (battery, memory) = if is_last { (30, 80) } else { (60, 40) }
      expect replies[0].status() == 204
      expect_own_start(shown, battery, memory)
    } else {
      expect is_conflict(replies[0], "followed") and shown.text_at("sequence.follows") == id
    }
  })
}

test "if a follower is changed during a carry-over, the change is either kept or refused" {
  set_time_limit(120s)
  with_server(() => {
    Chain { ann, a, b, .. } = Chain(followed_by: :ann)
    replies =
      at_once(() => carry(ann, a), () => ann.put("/sequences/{b}", sol(after(a), [("rest", 0)])))
    is_kept = replies[1].status() == 200
    expect replies[0].status() == 204 and (is_kept or is_bad_follows(replies[1]))

    shown = ann.get("/sequences/{b}")
    expect_own_start(shown, battery: 90, memory: 0)
    expect (shown.int_at("version"), shown.text_at("sequence.steps.0.activity"))
      == if is_kept { (3, "rest") } else { (2, "drill") }
  })
}

test "two sols in a row may be carried over at once, and a reader sees no difference" {
  set_time_limit(120s)
  with_server(() => {
    Chain { ann, a, b, c, .. } = Chain(followed_by: :ann)
    path = "/sequences/{c}/timeline"
    before = ann.get(path).body
    replies = simulate(only: [], () => {
      tasks.map_index(4, i => if i < 2 { carry(ann, [a, b][i]) } else { ann.get(path) })
    })

    expect replies[..2].all(reply => reply.status() == 204)
    expect replies[2..].all(reply => reply.body == before) and ann.get(path).body == before
    expect_own_start(ann.get("/sequences/{c}"), battery: 60, memory: 40)
  })
}

// Each run has a different fault: a crash, a power loss, a full disk or a failed sync.
test "whatever fails, a carry-over happens whole or not at all, and a retry does it once" {
  set_time_limit(120s)
  with_server(() => {
    Chain { ann, a, b, c, .. } = Chain(followed_by: :ann)
    d = add(ann, sol(after(b), [("rest", 0)]))
    (before, played) = (bodies(ann, [b, c, d]), results(ann, [a, c, d]))
    keyed = ann.with_header("idempotency-key", "key")
    reply = simulate(() => carry(keyed, b))
    if ann.get("/sequences/{b}").status() == 200 {
      expect reply.end is not :status(204) and bodies(ann, [b, c, d]) == before
      expect carry(keyed, b).status() == 204
    }

    for _ in 0..2 {
      expect ann.get("/sequences/{b}").status() == 404 and results(ann, [a, c, d]) == played
      for id in [c, d] {
        shown = ann.get("/sequences/{id}")
        expect_own_start(shown, battery: 60, memory: 40)
        expect shown.int_at("version") == 2
      }

      expect carry(keyed, b).status() == 204
    }
  })
}

// Saves a sequence or a revision, with an idempotency key.
fn keyed_write(ann: TestClient, i: Int) -> Reply {
  client = ann.with_header("idempotency-key", "key-{i}")
  if i == 0 {
    define(client, "image?based_on=1", hungry_image)
  } else {
    client.post("/sequences", sol(mast_down))
  }
}

// Each run has a different fault: a crash, a power loss, a full disk or a failed sync.
test "whatever fails, what was acknowledged is kept, and a retry doesn't save it twice" {
  set_time_limit(120s)
  with_server(() => {
    ann = camera_with_activities()
    _ = ann.post("/sequences", sol(mast_down, [("panorama", 0)]))
    replies = simulate(() => tasks.map_index(2, i => keyed_write(ann, i)))
    if replies[0].end is :status(200) {
      expect ann.get("/activities/image").int_at("revision") == 2
    }

    if replies[1].end is :status(201) {
      expect ann.get("/sequences").contains(replies[1].text_at("id"))
    }

    expect keyed_write(ann, 0).int_at("report.broken.0.second") == 30
    expect keyed_write(ann, 1).status() == 201
    expect ann.get("/activities/image").int_at("revision") == 2
    expect ann.get("/activities/image/revisions/2/report").int_at("broken.size") == 1
    expect ann.get("/sequences").int_at("sequences.size") == 2
  })
}

// What the server should have, in the model's terms.
type Mission { recipes: Recipes = Map(), plans: Sols = Map() }

fn Mission.revise(edit self, edit rng: Rng, ann: TestClient, position: Int) {
  recipe = model.random_recipe(edit rng, @recipes, position)
  foreseen = ann.post("/activities/a{position}/preview", of_camera(recipe.fields()))
  revised = define(ann, "a{position}", recipe.fields())
  if not model.fits(@recipes, recipe) {
    expect foreseen.status() == 400 and revised.status() == 400
    return
  }

  expect samples.effects_of(json.decode<Report>(foreseen.body))
    == model.effects(@recipes, @plans, position, recipe)
  stored = ann.get("/activities/a{position}/revisions/{revised.int_at("revision")}/report")
  expect revised.json_at("report") == foreseen.body and stored.body == foreseen.body
  @recipes[position] = recipe
}

fn Mission.expect_verdict(self, reply: Reply, id: Str) {
  seconds = model.outcome_in_chain(@recipes, @plans, id).violations.map(found => found.0)
  expect reply.json_at("valid") == "{seconds.is_empty()}"
  expect reply.int_at("violation_count") == seconds.size
  expect List.filled_by(reply.int_at("violations.size"), i => reply.int_at("violations.{i}.second"))
    == seconds.first_items(100)
}

// Replaces the sequence with this id, or else saves a new one.
fn Mission.save(edit self, edit rng: Rng, ann: TestClient, known: Text?) {
  written = model.random_sol(edit rng, @recipes, @plans, known else "new")
  body = model.sequence_json(written.plan, written.follows)
  saved = match known {
    some(id) => ann.put("/sequences/{id}", body)
    none => ann.post("/sequences", body)
  }

  if known is some(id) {
    expect effects_in(saved) == model.effects_of_change(@recipes, @plans, id, written)
  }

  @plans[saved.text_at("id")] = written
  @expect_verdict(saved, known else saved.text_at("id"))
}

// An id can't be brought back, since a Forecast would take the new sequence for the old one.
fn Mission.delete(edit self, ann: TestClient, id: Str) {
  if @plans.any((_, other) => other.follows == id) {
    expect ann.delete("/sequences/{id}").status() == 409
    return
  }

  expect ann.delete("/sequences/{id}").status() == 204
  expect ann.put("/sequences/{id}", model.sequence_json([])).status() == 404
  @plans.retain((other, _) => other != id)
}

fn Mission.carry_over(edit self, ann: TestClient, id: Str) {
  others = @plans.keys().filter(other => other != id)
  before = results(ann, others)
  reply = carry(ann, id)
  if model.carried_over(@recipes, @plans, id) is some(left) {
    expect reply.status() == 204
    @plans = left
  } else {
    expect is_conflict(reply, "earlier_invalid")
  }

  expect results(ann, others) == before
}

data Sample is json.Json { battery: Int, memory: Int }

fn Mission.expect_shown(self, ann: TestClient) {
  listed = ann.get("/sequences")
  expect listed.int_at("sequences.size") == @plans.size
  for index, id in @plans.keys() {
    @expect_verdict(ann.get("/sequences/{id}"), id)

    expected = model.outcome_in_chain(@recipes, @plans, id)
    shown = ann.get("/sequences/{id}/timeline?interval=1")
    valid = "{expected.violations.is_empty()}"
    expect listed.json_at("sequences.{index}.valid") == valid
    if expected.violations.first() is some(first) {
      expect listed.int_at("sequences.{index}.first_violation.second") == first.0
    }

    if expected.violations.any(found => found.1.starts_with("earlier_invalid")) {
      expect shown.status() == 409
      continue
    }

    expect shown.json_at("valid") == valid
    levels = json.decode<List<Sample>>(shown.json_at("levels"))
    expect levels.map(sample => sample.battery) == expected.battery
    expect levels.map(sample => sample.memory) == expected.memory
    expect shown.int_at("activities.size") == expected.activities.size
  }
}

test "every verdict, timeline and report that the server sends agrees with the model" (seed: u64) {
  set_time_limit(120s)
  with_server(() => {
    ann = camera_owner()
    for state in ["s0", "s1"] {
      _ = ann.put("/states/{state}", `{"team":"camera","values":["v0","v1"]}`)
    }

    var rng = random.new(seed), mission = Mission {}
    for position in 0..model.positions { mission.revise(edit rng, ann, position) }
    for _ in 0..4 { mission.save(edit rng, ann, none) }
    for _ in 0..12 {
      id = mission.plans.keys().get(rng.below(6))
      match rng.below(9) {
        0 => {
          kill()
          start([])
        }
        1 => if id is some(known) { mission.delete(ann, known) }
        2 | 3 => mission.save(edit rng, ann, id)
        4 => if id is some(known) { mission.carry_over(ann, known) }
        else => mission.revise(edit rng, ann, rng.below(model.positions))
      }
    }

    mission.expect_shown(ann)
  })
}

// Gives a member one of everything, for the two tests below, which find the routes by themselves.
fn set_up_member(name: Str) -> Customer {
  member = sign_up(name)
  expect found_team(member, "{name}_team").status() == 201
  expect member.put("/teams/{name}_team/members/{name}", "").status() == 200
  lamp = `{"team":"NAME_team","values":["on","off"]}`.replace("NAME", name)
  expect member.put("/states/{name}_lamp", lamp).status() == 201
  glow =
    `{"team":"NAME_team","duration":5,"energy":2,"leaves":{"NAME_lamp":"on"}}`.replace("NAME", name)
  expect member.put("/activities/{name}_glow", glow).status() == 201
  expect member.get("/activities/{name}_glow/revisions/1").status() == 200
  planned = sol(mast_down, [("{name}_glow", 0)]).replace(`"mast":"down"`, "").replace("Sol", name)
  id = member.post("/sequences", planned).text_at("id")
  next = add(member, sol(after(id)))
  expect member.post("/sequences", sol(after(next))).status() == 201
  expect carry(member, next).status() == 204
  expect member.post("/sequences", sol(after(id))).status() == 201
  expect member.put("/sequences/{id}", planned).status() == 200
  expect member.post("/activities/{name}_glow/preview", glow).status() == 200
  expect member.put("/activities/{name}_glow", glow.replace(":2", ":200")).status() == 200
  expect member.get("/activities/{name}_glow/revisions/2/report").status() == 200
  Customer { people: [member] }
}

test "members share everything, and strangers see nothing" {
  set_time_limit(5m)
  access_test.run(with_server, set_up_member, [:shared("/*")])
}

// This sends thousands of generated requests, and fails if one breaks a rule in state.stet, causes
// a panic or gets a 500.
test "no sequence of requests breaks a rule" (seed: request_search.Seed) {
  request_search.run(with_server, seed, set_up_member)
}
