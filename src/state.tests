// These tests break each rule in `State.rules` on purpose. The routes never do, so nothing else
// would notice if a rule were weakened or removed.
import ./samples

// Returns the first rule that this edit by `user_id` breaks. At the start, Ann is alone in the team
// "camera", which has the state "mast" and the activity "image", Bo is alone in "drill", and Cy
// has the sequence "sol".
fn broken_rule(user_id: Str, make_edit: fn(edit State)) -> Text? {
  var before = State {}
  add_team(edit before, "camera", "ann")
  add_team(edit before, "drill", "bo")
  put_state(edit before, "mast", "camera", ["up", "down"])
  put_activity(edit before, "image", "camera", 1, "ann")
  put_sequence(edit before, "sol", "cy", 1)
  var after = copy before, tx = saved_state.fake_tx(user_id, Moment.epoch())
  make_edit(edit after)
  saved_state.run_rules(before, after, edit tx)
  "{(try tx.broken_rule).text()}"
}

fn is_allowed(user_id: Str, make_edit: fn(edit State)) -> Bool {
  broken_rule(user_id, make_edit) is none
}

fn add_team(edit state: State, name: Str, member: Str) {
  state.teams.put(name, Team { founder: member, members: [member] })
}

test "only its members can change a team" {
  expect is_allowed("bo", state => add_team(edit state, "radio", "bo"))
  expect not is_allowed("bo", state => add_team(edit state, "camera", "bo"))
}

test "a team keeps at least one member" {
  expect not is_allowed("ann", state => state.teams.remove("camera"))
  expect not is_allowed("ann", state => {
    state.teams.put("camera", Team { founder: "ann", members: [] })
  })
}

test "a member founds at most 100 teams" {
  expect is_allowed("cy", state => for i in 0..100 { add_team(edit state, "t{i}", "cy") })
  expect not is_allowed("cy", state => for i in 0..101 { add_team(edit state, "t{i}", "cy") })
}

fn put_state(edit state: State, name: Str, team: Str, values: List<Name>) {
  state.rover_states.put(name, RoverState { team, values })
}

test "only its team can declare a state" {
  expect is_allowed("ann", state => put_state(edit state, "mast", "camera", ["up", "down", "half"]))
  expect not is_allowed("bo", state => put_state(edit state, "lens", "camera", ["open"]))
  expect not is_allowed("bo", state => put_state(edit state, "mast", "drill", ["up", "down"]))
}

test "a state never loses a value" {
  expect not is_allowed("ann", state => put_state(edit state, "mast", "camera", ["up"]))
  expect not is_allowed("ann", state => state.rover_states.remove("mast"))
}

test "a team has at most 1,000 states" {
  expect is_allowed(
    "bo",
    state => for i in 0..1_000 { put_state(edit state, "s{i}", "drill", ["on"]) },
  )
  expect not is_allowed(
    "bo",
    state => for i in 0..1_001 { put_state(edit state, "s{i}", "drill", ["on"]) },
  )
}

fn definition_of(team: Name, revision: Int) -> Definition {
  Definition { team, duration: :number(revision) }
}

// Adds a revision and its report, and leaves the activity as it is.
fn put_history(edit state: State, name: Str, team: Name, revision: Int, author: Str) {
  saved = Revision { definition: definition_of(team, revision), author, saved_at: Moment.epoch() }
  state.revisions.put((name, revision), saved)
  state.reports.put((name, revision), Report([], []))
}

fn put_activity(edit state: State, name: Str, team: Name, revision: Int, author: Str) {
  state.activities.put(name, Current { revision, definition: definition_of(team, revision) })
  put_history(edit state, name, team, revision, author)
}

test "only its team can define an activity" {
  expect is_allowed("ann", state => put_activity(edit state, "image", "camera", 2, "ann"))

  rule = "only its team can define an activity"
  team: Name = each("camera", "drill")
  expect broken_rule("bo", state => put_activity(edit state, "image", team, 2, "bo")) == rule
  expect broken_rule("bo", state => put_activity(edit state, "zoom", "camera", 1, "bo")) == rule
  expect broken_rule("bo", state => state.activities.remove("image")) == rule
}

test "each change to an activity is kept as its next revision" {
  rule = "each change to an activity is kept as its next revision"
  expect broken_rule("ann", state => put_activity(edit state, "image", "camera", 3, "ann")) == rule

  is_history_added = each(false, true)
  expect rule == broken_rule("ann", state => {
    if is_history_added { put_history(edit state, "image", "camera", 2, "ann") }
    other = Definition { team: "camera" }
    state.activities.put("image", Current { revision: 2, definition: other })
  })
}

test "a saved revision and its report never change" {
  rule = "a saved revision and its report never change"
  expect broken_rule("ann", state => state.revisions.remove(("image", 1))) == rule
  expect broken_rule("ann", state => state.reports.remove(("image", 1))) == rule
  expect rule == broken_rule("ann", state => {
    _ = state.revisions.update(("image", 1), row => { row.author = "bo" })
  })

  expect rule == broken_rule("ann", state => {
    _ = state.reports.update(("image", 1), row => { row.sequences_checked = 1 })
  })
}

test "a revision records its author's change to an activity" {
  rule = "a revision records its author's change to an activity"
  expect broken_rule("ann", state => put_activity(edit state, "image", "camera", 2, "bo")) == rule

  (user, name, number) = (each("ann", "bo"), each("image", "zoom"), each(0, 2, 3))
  team: Name = each("camera", "drill")
  expect broken_rule(user, state => put_history(edit state, name, team, number, user)) == rule

  // Nor can a real change bring another revision along.
  expect rule == broken_rule("ann", state => {
    put_activity(edit state, "image", "camera", 2, "ann")
    put_history(edit state, "image", "camera", 3, "ann")
  })
}

test "a revision and its report are saved together" {
  rule = "a revision and its report are saved together"
  expect rule == broken_rule("ann", state => {
    put_activity(edit state, "image", "camera", 2, "ann")
    state.reports.remove(("image", 2))
  })

  user = each("ann", "bo")
  expect broken_rule(user, state => state.reports.put(("image", 2), Report([], []))) == rule
}

test "a team saves at most 50,000 revisions" {
  expect is_allowed(
    "bo",
    state => for i in 0..50_000 { put_activity(edit state, "a{i}", "drill", 1, "bo") },
  )
  expect not is_allowed(
    "bo",
    state => for i in 0..50_001 { put_activity(edit state, "a{i}", "drill", 1, "bo") },
  )
}

fn put_sequence(edit state: State, id: Str, owner: Str, version: Int) {
  state.sequences.put(id, SavedSequence {
    owner,
    planner: owner,
    version,
    sequence: samples.sequence_of(""),
  })
}

test "only its planner can change a sequence" {
  expect is_allowed("cy", state => put_sequence(edit state, "sol", "cy", 2))
  expect is_allowed("cy", state => state.sequences.remove("sol"))
  expect not is_allowed("bo", state => put_sequence(edit state, "sol", each("bo", "cy"), 2))
  expect not is_allowed("bo", state => put_sequence(edit state, "new", "cy", 1))
  expect not is_allowed("bo", state => state.sequences.remove("sol"))
}

test "a changed sequence gets a later version" {
  version = each(0, 1)
  expect "a changed sequence gets a later version" == broken_rule("cy", state => {
    _ = state.sequences.update("sol", row => {
      row.sequence.title = "Sol 2"
      row.version = version
    })
  })
}

test "a planner has at most 10,000 sequences" {
  expect is_allowed("bo", state => for i in 0..10_000 { put_sequence(edit state, "{i}", "bo", 1) })
  expect not is_allowed(
    "bo",
    state => for i in 0..10_001 { put_sequence(edit state, "{i}", "bo", 1) },
  )
}

fn put_follower(edit state: State, id: Str, follows: Str, version: Int = 1) {
  planned = Sequence { title: "Sol", follows, battery: none, memory: none, steps: [] }
  state.sequences.put(id, SavedSequence { owner: "cy", planner: "cy", version, sequence: planned })
}

// Adds "1", which follows "sol", "2", which follows "1", and so on.
fn put_chain(edit state: State, count: Int) {
  for i in 1..=count {
    put_follower(edit state, "{i}", if i == 1 { "sol" } else { "{i - 1}" })
  }
}

test "a chain has a first sequence, and at most 30 in all" {
  rule = "a chain has a first sequence, and at most 30 in all"
  expect is_allowed("cy", state => put_chain(edit state, 29))
  expect broken_rule("cy", state => put_chain(edit state, 30)) == rule
  for follows in ["gone", "new"] {
    expect broken_rule("cy", state => put_follower(edit state, "new", follows)) == rule
  }

  expect rule == broken_rule("cy", state => {
    put_chain(edit state, 3)
    put_follower(edit state, "sol", "3", version: 2)
  })
}

test "a chain can't be broken or made too long by a change to its first sequence" {
  var before = State {}, tx = saved_state.fake_tx("cy", Moment.epoch())
  for id in ["sol", "other"] { put_sequence(edit before, id, "cy", 1) }
  put_chain(edit before, 29)
  var after = copy before
  if each(false, true) {
    after.sequences.remove("sol")
  } else {
    put_follower(edit after, "sol", "other", version: 2)
  }

  saved_state.run_rules(before, after, edit tx)
  expect tx.broken_rule.map(rule => "{rule.text()}")
    == "a chain has a first sequence, and at most 30 in all"
}
