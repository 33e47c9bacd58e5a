// The stored data, and the rules that every change to it follows.
import server/saved_state { Tx }
import server/store

// `founder` and `members` are members' ids. The founder has no extra rights, and is kept for the
// quota on teams.
pub data Team { founder: Text, members: List<Text> }

pub data TeamIndexes { founder: store.Index<Text> }

pub TeamIndexes is store.Indexes<Text, Team> {
  fn add_keys(edit self, _name: Text, team: Team) { @founder.add(team.founder) }
}

// Every member may read all of this, so no row is private.
pub type State {
  pub teams: store.Table<Text, Team, store.InMemory, TeamIndexes> = store.Table(),  // by name
}

pub State is store.Tables

pub fn State.is_in_team(self, member: Str, team: Str) -> Bool {
  @teams.get(team) is some(found) and found.members.has(member)
}

pub const database = saved_state.Database<State>.new()

pub State is saved_state.Stored {
  keeps_members = true

  // This runs after every change. If a rule is broken, nothing is saved.
  fn rules(before: State, after: State, edit tx: Tx) {
    State { teams } = after  // A new table won't compile until it's listed here.

    by_members = teams.all_old_rows(before.teams, team => team.members.has(tx.user_id))
    tx.guard_rule("only its members can change a team", by_members)

    tx.guard_rule(
      "a team keeps at least one member",
      teams.all_changes(before.teams, (_, _, team) => team is some(kept) and kept.members.size > 0),
      message: "A team can't lose its last member.",
    )

    tx.guard_rule(
      "a member founds at most 100 teams",
      teams.count_by(it => it.founder, tx.user_id) <= 100,
      message: "You have founded too many teams.",
    )
  }
}
