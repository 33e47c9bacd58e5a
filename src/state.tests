// These tests break each rule in `State.rules` on purpose. The routes never do, so nothing else
// would notice if a rule were weakened or removed.

// Returns whether the rules let `user_id` make this edit, starting from a State in which Ann is
// alone in the team "camera".
fn is_allowed(user_id: Str, make_edit: fn(edit State)) -> Bool {
  var before = State {}
  add_team(edit before, "camera", "ann")
  var after = copy before, tx = saved_state.fake_tx(user_id, Moment.epoch())
  make_edit(edit after)
  saved_state.run_rules(before, after, edit tx)
  tx.broken_rule is none
}

fn add_team(edit state: State, name: Str, member: Str) {
  state.teams.put(name, Team { founder: member, members: [member] })
}

test "only its members can change a team" {
  expect is_allowed("bo", state => add_team(edit state, "drill", "bo"))
  expect not is_allowed("bo", state => add_team(edit state, "camera", "bo"))
}

test "a member founds at most 100 teams" {
  expect is_allowed("bo", state => for i in 0..100 { add_team(edit state, "t{i}", "bo") })
  expect not is_allowed("bo", state => for i in 0..101 { add_team(edit state, "t{i}", "bo") })
}
