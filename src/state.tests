// These tests break each rule in `State.rules` on purpose. The routes never do, so nothing else
// would notice if a rule were weakened or removed.
import ./samples

// Returns whether the rules let `user_id` make this edit. At the start, Ann is alone in the team
// "camera", which has the state "mast" and the activity "image", Bo is alone in "drill", and Cy
// has the sequence "sol".
fn is_allowed(user_id: Str, make_edit: fn(edit State)) -> Bool {
  var before = State {}
  add_team(edit before, "camera", "ann")
  add_team(edit before, "drill", "bo")
  put_state(edit before, "mast", "camera", ["up", "down"])
  put_activity(edit before, "image", "camera", 1)
  before.reports.put(("image", 1), Report([], []))
  put_sequence(edit before, "sol", "cy", 1)
  var after = copy before, tx = saved_state.fake_tx(user_id, Moment.epoch())
  make_edit(edit after)
  saved_state.run_rules(before, after, edit tx)
  tx.broken_rule is none
}

fn add_team(edit state: State, name: Str, member: Str) {
  state.teams.put(name, Team { founder: member, members: [member] })
}

test "only its members can change a team" {
  expect is_allowed("bo", state => add_team(edit state, "radio", "bo"))
  expect not is_allowed("bo", state => add_team(edit state, "camera", "bo"))
}

test "a member founds at most 100 teams" {
  expect is_allowed("cy", state => for i in 0..100 { add_team(edit state, "t{i}", "cy") })
  expect not is_allowed("cy", state => for i in 0..101 { add_team(edit state, "t{i}", "cy") })
}

fn put_state(edit state: State, name: Str, team: Str, values: List<Name>) {
  state.rover_states.put(name, RoverState { team, values })
}

test "only its team can declare a state" {
  expect is_allowed("ann", state => put_state(edit state, "mast", "camera", ["up", "down", "half"]))
  expect not is_allowed("bo", state => put_state(edit state, "lens", "camera", ["open"]))
  expect not is_allowed("bo", state => put_state(edit state, "mast", "drill", ["up", "down"]))
}

test "a state never loses a value" {
  expect not is_allowed("ann", state => put_state(edit state, "mast", "camera", ["up"]))
  expect not is_allowed("ann", state => state.rover_states.remove("mast"))
}

test "a team has at most 1,000 states" {
  expect is_allowed(
    "bo",
    state => for i in 0..1_000 { put_state(edit state, "s{i}", "drill", ["on"]) },
  )
  expect not is_allowed(
    "bo",
    state => for i in 0..1_001 { put_state(edit state, "s{i}", "drill", ["on"]) },
  )
}

fn put_activity(edit state: State, name: Str, team: Name, revision: Int) {
  written = Definition { team, duration: :number(revision) }
  state.activities.put(name, Current { revision, definition: written })
  state.revisions.put((name, revision), Revision {
    definition: written,
    author: "",
    saved_at: Moment.epoch(),
  })
}

test "only its team can define an activity" {
  expect is_allowed("ann", state => put_activity(edit state, "image", "camera", 2))
  expect not is_allowed(
    "bo",
    state => put_activity(edit state, "image", each("camera", "drill"), 2),
  )
  expect not is_allowed("bo", state => put_activity(edit state, "zoom", "camera", 1))
  expect not is_allowed("bo", state => state.activities.remove("image"))
}

test "each change to an activity is kept as its next revision, which never changes" {
  expect not is_allowed("ann", state => put_activity(edit state, "image", "camera", 3))
  expect not is_allowed("ann", state => {
    state.activities.put("image", Current {
      revision: 2,
      definition: Definition { team: "camera" },
    })
  })

  expect not is_allowed("ann", state => state.revisions.remove(("image", 1)))
  expect not is_allowed("ann", state => state.reports.remove(("image", 1)))
  expect not is_allowed("ann", state => {
    _ = state.revisions.update(("image", 1), row => { row.author = "bo" })
  })
}

test "a team saves at most 50,000 revisions" {
  expect is_allowed(
    "bo",
    state => for i in 0..50_000 { put_activity(edit state, "a{i}", "drill", 1) },
  )
  expect not is_allowed(
    "bo",
    state => for i in 0..50_001 { put_activity(edit state, "a{i}", "drill", 1) },
  )
}

fn put_sequence(edit state: State, id: Str, owner: Str, version: Int) {
  state.sequences.put(id, SavedSequence {
    owner,
    planner: owner,
    version,
    sequence: samples.sequence_of(""),
  })
}

test "only its planner can change a sequence" {
  expect is_allowed("cy", state => put_sequence(edit state, "sol", "cy", 2))
  expect is_allowed("cy", state => state.sequences.remove("sol"))
  expect not is_allowed("bo", state => put_sequence(edit state, "sol", each("bo", "cy"), 2))
  expect not is_allowed("bo", state => put_sequence(edit state, "new", "cy", 1))
  expect not is_allowed("bo", state => state.sequences.remove("sol"))
}

test "a planner has at most 10,000 sequences" {
  expect is_allowed("bo", state => for i in 0..10_000 { put_sequence(edit state, "{i}", "bo", 1) })
  expect not is_allowed(
    "bo",
    state => for i in 0..10_001 { put_sequence(edit state, "{i}", "bo", 1) },
  )
}
