// Sols that follow others.
import server/scenarios { kill, start }
import /src/model { Effects }
import ./support/requests {
  add, after, at_once, define, effects_in, is_bad_follows, of_camera, sol, with_server,
}
import ./support/set_ups { Chain, measured_start, plain_owner, plain_start, unstow, with_memory }

with scenarios

// Returns a valid sequence's battery and memory at its start, and then at its end.
fn Chain.levels(self, id: Str) -> List<Int> {
  shown = @planner.get("/sequences/{id}/timeline")
  expect shown.json_at("valid") == "true"
  last = shown.int_at("levels.size") - 1
  ["0.battery", "0.memory", "{last}.battery", "{last}.memory"].map(
    at => shown.int_at("levels.{at}")
  )
}

test "a sol starts where the one before it ended" {
  with_server(() => {
    chain = Chain(followed_by: :bo)
    Chain { planner: bo, a, b, c, .. } = chain
    d = chain.extend_to(4)
    listed = bo.get("/sequences")
    expect listed.text_at("sequences.1.follows") == a and listed.body.count(`"valid":true`) == 4

    written = bo.get("/sequences/{b}").json_at("sequence")
    expect written.contains(after(a)) and not written.contains("battery")
    expect bo.put("/sequences/{b}", written).json_at("valid") == "true"
    for _ in 0..2 {
      expect chain.levels(b) == [90, 0, 60, 40] and chain.levels(c) == [60, 40, 30, 80]
      expect chain.levels(d) == [30, 80, 30, 80]
      for (id, end) in [(b, 10), (c, 15), (d, 0)] {
        shown = bo.get("/sequences/{id}/timeline")
        expect shown.int_at("end") == end
        expect shown.json_at("states") == `{"arm":[{"second":0,"value":"out"}]}`
      }

      kill()
      start([])
    }
  })
}

test "a revision reports the sols that it breaks further down the chain" {
  with_server(() => {
    chain = Chain(followed_by: :bo)
    Chain { ann, c, .. } = chain
    d = chain.extend_to(4)
    hungry = unstow.replace(`"energy":10`, `"energy":25`)
    foreseen = ann.post("/activities/unstow/preview", of_camera(hungry))
    revised = define(ann, "unstow", hungry)
    expect revised.json_at("report") == foreseen.body
    expect effects_in(revised) == Effects { checked: 4, broken: [(c, none, 13), (d, none, 0)] }
    expect foreseen.text_at("broken.0.violation.kind") == "battery_low"

    at = "broken.1.violation"
    expect foreseen.text_at("{at}.kind") == "earlier_invalid"
    expect foreseen.text_at("{at}.cause.id") == c and foreseen.int_at("{at}.cause.second") == 13
    expect foreseen.json_at("{at}.trace") == `[{"step":0,"activity":"drill","repetition":0}]`
    expect effects_in(define(ann, "unstow", unstow))
      == Effects { checked: 4, repaired: [(c, 13, none), (d, 0, none)] }

    kill()
    start([])
    expect ann.get("/activities/unstow/revisions/2/report").body == foreseen.body
  })
}

test "a change to a sol reports on those that follow it, and leaves their versions alone" {
  with_server(() => {
    chain = Chain(followed_by: :bo)
    Chain { planner: bo, b, c, .. } = chain
    d = chain.extend_to(4)
    changed = chain.restart(with_memory(30))
    expect changed.json_at("valid") == "true" and not changed.contains("misfits")
    expect effects_in(changed) == Effects { checked: 3, broken: [(c, none, 12), (d, none, 0)] }
    expect changed.text_at("report.broken.0.violation.kind") == "memory_full"
    expect [b, c, d].all(id => bo.get("/sequences/{id}").int_at("version") == 1)
    expect effects_in(chain.restart(with_memory(34)))
      == Effects { checked: 3, still_invalid: [(c, 12, 11), (d, 0, 0)] }
    expect effects_in(bo.put("/sequences/{d}", sol(after(b)))) == Effects {}
  })
}

test "repeating a change's key gets its first reply and report, and saves nothing" {
  with_server(() => {
    ann = plain_owner()
    _ = ann.put("/activities/sip", `{"team":"t","duration":10,"energy":30}`)
    once = sol(plain_start, [("sip", 0)])
    a = add(ann, once)
    b = add(ann, sol(after(a), [("sip", 0)]))

    keyed = ann.with_header("idempotency-key", "key")
    thrice = sol(plain_start, [("sip", 0), ("sip", 10), ("sip", 20)])
    first = keyed.put("/sequences/{a}", thrice)
    expect first.int_at("version") == 2
    expect effects_in(first) == Effects { checked: 1, broken: [(b, none, 3)] }
    expect ann.put("/sequences/{a}", once).int_at("version") == 3

    repeated = keyed.put("/sequences/{a}", thrice)
    expect repeated.status() == 200 and repeated.body == first.body
    expect ann.get("/sequences/{a}").int_at("version") == 3
    expect ann.get("/sequences/{b}").json_at("valid") == "true"
  })
}

test "several sols may follow one, and a sol may move from one to another" {
  with_server(() => {
    chain = Chain(followed_by: :bo)
    Chain { planner: bo, b, c, .. } = chain
    d = chain.extend_to(4)
    e = add(bo, sol(after(b), [("rest", 0)]))
    f = add(bo, sol(after(e), [("drill", 0)]))
    expect chain.levels(f) == [100, 0, 70, 40] and chain.levels(c) == [60, 40, 30, 80]
    expect effects_in(bo.put("/sequences/{c}", sol(after(e), [("drill", 5)])))
      == Effects { checked: 1 }
    expect chain.levels(d) == [70, 40, 70, 40]
  })
}

test "each sol after an invalid one has one violation, which names the earliest" {
  with_server(() => {
    chain = Chain(followed_by: :bo)
    Chain { planner: bo, a, b, c, .. } = chain
    d = chain.extend_to(4)
    broken = chain.restart(measured_start.replace("stowed", "out"))
    expect broken.text_at("violations.0.kind") == "state_not_held"
      and broken.int_at("violations.0.second") == 7

    e = add(bo, sol(after(d), [("unknown", 0), ("unknown", 1)]))
    for id in [b, c, d, e] {
      shown = bo.get("/sequences/{id}")
      expect shown.json_at("valid") == "false" and shown.int_at("violation_count") == 1
      expect shown.text_at("violations.0.kind") == "earlier_invalid"
        and shown.int_at("violations.0.second") == 0
      expect shown.text_at("violations.0.cause.id") == a
        and shown.int_at("violations.0.cause.second") == 7
      expect shown.json_at("violations.0.trace")
        == `[{"step":0,"activity":"unstow","repetition":0}]`

      refusal = bo.get("/sequences/{id}/timeline")
      expect refusal.status() == 409 and refusal.text_at("error") == "earlier_invalid"
    }

    expect bo.get("/sequences/{a}/timeline").status() == 200
    expect effects_in(broken)
      == Effects { checked: 3, broken: [(b, none, 0), (c, none, 0), (d, none, 0)] }
    for index, id in [b, c, d] {
      expect broken.json_at("report.broken.{index}.violation")
        == bo.get("/sequences/{id}").json_at("violations.0")
    }

    _ = bo.delete("/sequences/{e}")
    expect effects_in(chain.restart(measured_start))
      == Effects { checked: 3, repaired: [(b, 0, none), (c, 0, none), (d, 0, none)] }
  })
}

test "a sol can't follow a missing one or itself, or have its own start as well" {
  with_server(() => {
    chain = Chain(followed_by: :bo)
    Chain { ann, planner: bo, a, b, .. } = chain
    d = chain.extend_to(4)
    listed = bo.get("/sequences").body
    for id in ["unknown", "", "x".repeat(100_000)] {
      expect is_bad_follows(bo.post("/sequences", sol(after(id))))
      expect is_bad_follows(bo.put("/sequences/{b}", sol(after(id))))
    }

    for own in [
      `"battery":{"capacity":1,"initial":1}`,
      `"memory":{"capacity":1}`,
      `"states":{"arm":"out"}`,
    ] {
      expect is_bad_follows(bo.post("/sequences", sol("{after(a)},{own}")))
      expect is_bad_follows(bo.put("/sequences/{b}", sol("{after(a)},{own}")))
    }

    expect is_bad_follows(bo.put("/sequences/{b}", sol(after(b))))
    expect is_bad_follows(ann.put("/sequences/{a}", sol(after(d))))
    expect bo.get("/sequences").body == listed and bo.get("/sequences/{b}").int_at("version") == 1
  })
}

test "a sol can't be deleted while another follows it" {
  with_server(() => {
    chain = Chain(followed_by: :bo)
    Chain { ann, planner: bo, a, b, c } = chain
    refusal = ann.delete("/sequences/{a}")
    expect refusal.status() == 409 and bo.delete("/sequences/{a}").status() == 403
    expect refusal.body
      == `{"error":"followed","message":"The sequence B follows it."}`.replace("B", b)

    _ = bo.put("/sequences/{b}", sol(measured_start.replace("stowed", "out"), [("drill", 0)]))
    expect chain.levels(c) == [70, 40, 40, 80] and ann.delete("/sequences/{a}").status() == 204
  })
}

test "no save makes a chain longer than 30" {
  with_server(() => {
    chain = Chain(followed_by: :bo)
    Chain { ann, planner: bo, b, .. } = chain
    expect is_bad_follows(bo.post("/sequences", sol(after(chain.extend_to(30)))))

    x = add(ann, sol(measured_start))
    expect is_bad_follows(chain.restart(after(x)))
    moved = bo.put("/sequences/{b}", sol(after(x), [("drill", 0)]))
    expect moved.text_at("violations.0.kind") == "state_not_held"
      and moved.int_at("violations.0.second") == 0
    expect moved.int_at("report.broken.size") == 28
  })
}

test "of two changes at once that would make a circle, one is refused" {
  with_server(() => {
    chain = Chain(followed_by: :bo)
    (d, x) = (chain.extend_to(4), add(chain.planner, sol(measured_start)))
    replies = at_once(
      () => chain.restart(after(x)),
      () => chain.planner.put("/sequences/{x}", sol(after(d))),
    )
    expect replies.map(reply => reply.status()).sorted() == [200, 400]
  })
}

test "of two saves at once that would lengthen a chain of 29 at each end, one is refused" {
  set_time_limit(120s)
  with_server(() => {
    chain = Chain(followed_by: :bo)
    (x, last) = (add(chain.ann, sol(measured_start)), chain.extend_to(29))
    replies = at_once(
      () => chain.restart(after(x)),
      () => chain.planner.post("/sequences", sol(after(last))),
    )
    expect replies.map(reply => reply.status()) is [200, 400] | [400, 201]
  })
}

test "a sol is either deleted or followed, if both are asked at once" {
  with_server(() => {
    chain = Chain(followed_by: :bo)
    Chain { ann, planner: bo, .. } = chain
    d = chain.extend_to(4)
    replies =
      at_once(() => bo.delete("/sequences/{d}"), () => ann.post("/sequences", sol(after(d))))
    expect replies.map(reply => reply.status()) is [204, 400] | [409, 201]
  })
}

test "if a sol is saved while a change or a revision breaks its chain, one of the replies says so" {
  set_time_limit(120s)
  is_revision = each(false, true)
  with_server(() => {
    chain = Chain(followed_by: :bo)
    d = chain.extend_to(4)
    replies = at_once(
      () => if is_revision {
        define(chain.ann, "unstow", `"duration":1`)
      } else {
        chain.restart(with_memory(30))
      },
      () => chain.planner.post("/sequences", sol(after(d))),
    )
    expect replies[0].contains(replies[1].text_at("id")) == (replies[1].json_at("valid") == "true")
  })
}

test "if two writes at once only break a chain together, the later one reports it" {
  set_time_limit(120s)
  is_revision = each(false, true)
  with_server(() => {
    chain = Chain(followed_by: :bo)
    Chain { ann, planner: bo, a, b, c } = chain
    d = chain.extend_to(4)
    _ = define(ann, "note", `"duration":1,"data":15`)
    replies = at_once(
      () => chain.restart(with_memory(15)),
      () => if is_revision {
        define(ann, "unstow", unstow + `,"data":15`)
      } else {
        bo.put("/sequences/{b}", sol(after(a), [("drill", 0), ("note", 0)]))
      },
    )
    expect replies.flat_map(reply => effects_in(reply).broken) == [(c, none, 12), (d, none, 0)]
  })
}
