// Deleting a sol, and carrying its ending over into those that follow it.
import json
import tasks
import server/scenarios { Reply, kill, start }
import /src/model { Effects }
import /src/report { Report }
import /src/samples
import ./support/requests {
  add, after, at_once, bodies, carry, define, effects_in, is_bad_follows, is_conflict, of_camera,
  results, sign_up, sol, with_server,
}
import ./support/set_ups {
  Chain, drill, measured_start, plain_owner, plain_start, unstow, with_memory,
}

with scenarios

// Expects it to follow none, and to start with these levels, the arm out and the mast unknown.
fn expect_own_start(shown: Reply, battery: Int, memory: Int) {
  expect not shown.contains("follows")
  expect shown.json_at("sequence.battery")
    == "\{\"capacity\":100,\"initial\":{battery},\"minimum\":20}"
  expect shown.json_at("sequence.memory") == "\{\"capacity\":100,\"initial\":{memory}}"
  expect shown.json_at("sequence.states") == `{"arm":"out"}`
}

test "carrying over deletes a sol, and writes its ending into the next as its own start" {
  with_server(() => {
    Chain { ann, a, b, c, .. } = Chain(followed_by: :ann)
    (was, timelines) = (ann.get("/sequences/{b}"), bodies(ann, [b, c], "/timeline"))
    last = ann.get("/sequences/{c}")
    expect carry(ann, a).status() == 204
    for _ in 0..2 {
      expect ann.get("/sequences/{a}").status() == 404
      shown = ann.get("/sequences/{b}")
      expect_own_start(shown, battery: 90, memory: 0)
      expect shown.int_at("version") == 2
      for kept in ["id", "planner", "sequence.title", "sequence.steps"] {
        expect shown.json_at(kept) == was.json_at(kept)
      }

      expect ann.get("/sequences/{c}").body == last.body
      expect last.text_at("sequence.follows") == b and last.int_at("version") == 1
      expect bodies(ann, [b, c], "/timeline") == timelines
      kill()
      start([])
    }

    expect ann.put("/sequences/{b}", ann.get("/sequences/{b}").json_at("sequence")).status() == 200
    expect bodies(ann, [b, c], "/timeline") == timelines
  })
}

test "a sol in the middle carries over into each of its followers, and the one before it stays" {
  with_server(() => {
    Chain { ann, a, b, c, .. } = Chain(followed_by: :ann)
    d = add(ann, sol(after(b), [("rest", 0)]))
    first = ann.get("/sequences/{a}")
    expect carry(ann, b).status() == 204
    for id in [c, d] {
      shown = ann.get("/sequences/{id}")
      expect_own_start(shown, battery: 60, memory: 40)
      expect shown.int_at("version") == 2
    }

    expect ann.get("/sequences/{a}").body == first.body and first.int_at("version") == 1
    expect ann.delete("/sequences/{a}").status() == 204
  })
}

test "once a sol is carried over, a revision no longer reaches its followers through it" {
  with_server(() => {
    Chain { ann, a, c, .. } = Chain(followed_by: :ann)
    hungry = of_camera(unstow.replace(`"energy":10`, `"energy":25`))
    expect samples.effects_of(
      json.decode<Report>(ann.post("/activities/unstow/preview", hungry).body)
    ) == Effects { checked: 3, broken: [(c, none, 13)] }

    expect carry(ann, a).status() == 204
    expect ann.post("/activities/unstow/preview", hungry).int_at("sequences_checked") == 0
    foreseen = ann.post("/activities/drill/preview", of_camera(drill.replace(":30", ":40")))
    expect samples.effects_of(json.decode<Report>(foreseen.body))
      == Effects { checked: 2, broken: [(c, none, 12)] }
    expect foreseen.text_at("broken.0.violation.kind") == "battery_low"
  })
}

test "an invalid follower keeps its violations when it's carried into, and so do those after it" {
  with_server(() => {
    Chain { ann, a, b, c, .. } = Chain(followed_by: :ann)
    was = ann.put("/sequences/{b}", sol(after(a), [("drill", 0), ("drill", 10), ("drill", 20)]))
    expect was.int_at("violation_count") == 2
    for index, (kind, second) in [("battery_low", 23), ("memory_full", 25)] {
      expect was.text_at("violations.{index}.kind") == kind
      expect was.int_at("violations.{index}.second") == second
    }

    expect carry(ann, a).status() == 204
    expect ann.get("/sequences/{b}").json_at("violations") == was.json_at("violations")
    last = ann.get("/sequences/{c}")
    expect last.text_at("violations.0.kind") == "earlier_invalid"
    expect last.text_at("violations.0.cause.id") == b
      and last.int_at("violations.0.cause.second") == 23
  })
}

test "an invalid sol has no ending to carry over, but is deleted if nothing follows it" {
  with_server(() => {
    Chain { ann, a, b, c, .. } = Chain(followed_by: :ann)
    _ = ann.put("/sequences/{a}", sol(measured_start.replace("stowed", "out"), [("unstow", 7)]))
    before = bodies(ann, [a, b, c])
    for id in [a, b] { expect is_conflict(carry(ann, id), "earlier_invalid") }

    expect bodies(ann, [a, b, c]) == before
    expect carry(ann, c).status() == 204 and ann.get("/sequences/{c}").status() == 404
  })
}

test "a sol is only carried over if the request says so" {
  with_server(() => {
    Chain { ann, a, b, c, .. } = Chain(followed_by: :ann)
    before = bodies(ann, [a, b, c])
    for query in ["", "?carry_over=false"] {
      expect is_conflict(ann.delete("/sequences/{a}{query}"), "followed")
    }

    for value in ["maybe", ""] {
      for id in [a, c] {
        expect ann.delete("/sequences/{id}?carry_over={value}").status() == 400
      }
    }

    expect carry(ann, "unknown").status() == 404
    expect bodies(ann, [a, b, c]) == before
  })
}

test "an empty start may go with follows, and carry_over has other spellings" {
  with_server(() => {
    ann = plain_owner()
    _ = ann.put("/activities/sip", `{"team":"t","duration":10,"energy":30,"data":5}`)
    a = add(ann, sol(plain_start, [("sip", 0)]))
    saved = ann.post("/sequences", sol(after(a) + `,"battery":null,"memory":null,"states":{}`))
    expect saved.status() == 201

    b = saved.text_at("id")
    c = add(ann, sol(after(b)))
    expect is_conflict(ann.delete("/sequences/{a}?carry_over=0"), "followed")
    expect ann.delete("/sequences/{a}?carry_over=1").status() == 204
    expect ann.delete("/sequences/{b}?carry_over=yes").status() == 204

    shown = ann.get("/sequences/{c}")
    expect shown.int_at("version") == 2 and not shown.contains("follows")
    expect shown.int_at("sequence.battery.initial") == 70
    expect shown.int_at("sequence.memory.initial") == 5
  })
}

test "carrying over the first of 30 sols makes room for another" {
  set_time_limit(120s)
  with_server(() => {
    chain = Chain(followed_by: :ann)
    Chain { ann, a, .. } = chain
    last = chain.extend_to(30)
    expect is_bad_follows(ann.post("/sequences", sol(after(last))))

    expect carry(ann, a).status() == 204
    shown = ann.get("/sequences/{add(ann, sol(after(last)))}/timeline")
    expect shown.json_at("levels") == `[{"second":0,"battery":30,"memory":80}]`
    expect shown.json_at("states") == `{"arm":[{"second":0,"value":"out"}]}`
  })
}

test "carrying over never changes another planner's sol" {
  with_server(() => {
    Chain { ann, a, b, c, .. } = Chain(followed_by: :ann)
    bo = sign_up("bo")
    d = add(bo, sol(after(b)))
    before = bodies(ann, [a, b, c, d])
    expect carry(bo, a).status() == 403 and carry(bo, b).status() == 403
    refusal = carry(ann, b)
    expect is_conflict(refusal, "followed")
    expect refusal.text_at("message")
      == "The sequence {d} follows it, and only bo may change that one."
    expect bodies(ann, [a, b, c, d]) == before

    // Further down the chain, it's no obstacle.
    expect carry(ann, a).status() == 204 and bodies(ann, [d]) == before[3..]

    _ = ann.put("/sequences/{b}", sol(measured_start, [("drill", 0)]))
    expect is_conflict(carry(ann, b), "earlier_invalid")
  })
}

test "if a sol is carried over during a revision, it hands on the ending that the report goes by" {
  set_time_limit(120s)
  with_server(() => {
    Chain { ann, a, b, c, .. } = Chain(followed_by: :ann)
    replies = at_once(
      () => carry(ann, a),
      () => define(ann, "unstow", unstow.replace(`"energy":10`, `"energy":25`)),
    )
    expect replies[0].status() == 204

    is_revised_first = effects_in(replies[1]) == Effects { checked: 3, broken: [(c, none, 13)] }
    expect is_revised_first or effects_in(replies[1]) == Effects {}
    battery = if is_revised_first { 75 } else { 90 }
    expect_own_start(ann.get("/sequences/{b}"), battery, memory: 0)
  })
}

test "if a sol is carried over while it or an earlier one is changed, the ending isn't stale" {
  set_time_limit(120s)
  is_itself = each(false, true)
  with_server(() => {
    Chain { ann, a, b, c, .. } = Chain(followed_by: :ann)
    replies = at_once(
      () => carry(ann, if is_itself { a } else { b }),
      () => ann.put("/sequences/{a}", sol(with_memory(15), [("unstow", 7)])),
    )
    expect replies[0].status() == 204

    is_changed_first = replies[1].status() == 200 and effects_in(replies[1]).checked == 2
    if not is_changed_first {
      expect replies[1].status() == if is_itself { 404 } else { 200 }
    }

    expect ann.get("/sequences/{c}/timeline").int_at("levels.0.memory")
      == if is_changed_first { 55 } else { 40 }
  })
}

test "a follower that's saved during a carry-over is either carried into or refused" {
  set_time_limit(120s)
  (is_last, is_anns) = (each(false, true), each(false, true))
  with_server(() => {
    Chain { ann, b, c, .. } = Chain(followed_by: :ann)
    (planner, id) = (if is_anns { ann } else { sign_up("bo") }, if is_last { c } else { b })
    replies = at_once(() => carry(ann, id), () => planner.post("/sequences", sol(after(id))))
    if is_bad_follows(replies[1]) {
      expect replies[0].status() == 204
      return
    }

    shown = ann.get("/sequences/{replies[1].text_at("id")}")
    if is_anns {
      (battery, memory) = if is_last { (30, 80) } else { (60, 40) }
      expect replies[0].status() == 204
      expect_own_start(shown, battery, memory)
    } else {
      expect is_conflict(replies[0], "followed") and shown.text_at("sequence.follows") == id
    }
  })
}

test "if a follower is changed during a carry-over, the change is either kept or refused" {
  set_time_limit(120s)
  with_server(() => {
    Chain { ann, a, b, .. } = Chain(followed_by: :ann)
    replies =
      at_once(() => carry(ann, a), () => ann.put("/sequences/{b}", sol(after(a), [("rest", 0)])))
    is_kept = replies[1].status() == 200
    expect replies[0].status() == 204 and (is_kept or is_bad_follows(replies[1]))

    shown = ann.get("/sequences/{b}")
    expect_own_start(shown, battery: 90, memory: 0)
    expect (shown.int_at("version"), shown.text_at("sequence.steps.0.activity"))
      == if is_kept { (3, "rest") } else { (2, "drill") }
  })
}

test "two sols in a row may be carried over at once, and a reader sees no difference" {
  set_time_limit(120s)
  with_server(() => {
    Chain { ann, a, b, c, .. } = Chain(followed_by: :ann)
    path = "/sequences/{c}/timeline"
    before = ann.get(path).body
    replies = simulate(only: [], () => {
      tasks.map_index(4, i => if i < 2 { carry(ann, [a, b][i]) } else { ann.get(path) })
    })

    expect replies[..2].all(reply => reply.status() == 204)
    expect replies[2..].all(reply => reply.body == before) and ann.get(path).body == before
    expect_own_start(ann.get("/sequences/{c}"), battery: 60, memory: 40)
  })
}

// Each run has a different fault: a crash, a power loss, a full disk or a failed sync.
test "whatever fails, a carry-over happens whole or not at all, and a retry does it once" {
  set_time_limit(120s)
  with_server(() => {
    Chain { ann, a, b, c, .. } = Chain(followed_by: :ann)
    d = add(ann, sol(after(b), [("rest", 0)]))
    (before, played) = (bodies(ann, [b, c, d]), results(ann, [a, c, d]))
    keyed = ann.with_header("idempotency-key", "key")
    reply = simulate(() => carry(keyed, b))
    if ann.get("/sequences/{b}").status() == 200 {
      expect reply.end is not :status(204) and bodies(ann, [b, c, d]) == before
      expect carry(keyed, b).status() == 204
    }

    for _ in 0..2 {
      expect ann.get("/sequences/{b}").status() == 404 and results(ann, [a, c, d]) == played
      for id in [c, d] {
        shown = ann.get("/sequences/{id}")
        expect_own_start(shown, battery: 60, memory: 40)
        expect shown.int_at("version") == 2
      }

      expect carry(keyed, b).status() == 204
    }
  })
}
