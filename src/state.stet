// The stored data, and the rules that every change to it follows.
import server/saved_state { Tx }
import server/store
import ./activity { Activity }
import ./chains
import ./definition { Definition }
import ./dictionary { Dictionary }
import ./names { Name }
import ./report { Report }
import ./sequence { Sequence }

// `founder` and `members` are members' ids. The founder has no extra rights, and is kept for the
// quota on teams.
pub data Team { founder: Text, members: List<Text> }

pub data TeamIndexes { founder: store.Index<Text> }

pub TeamIndexes is store.Indexes<Text, Team> {
  fn add_keys(edit self, _name: Text, team: Team) { @founder.add(team.founder) }
}

// Something about the rover that activities need and change, such as where its arm is.
pub data RoverState { team: Text, values: List<Name> }

pub fn RoverState.keeps_values_of(self, earlier: RoverState) -> Bool {
  claim result == every value in earlier.values { @values.has(value) }

  earlier.values.all(value => @values.has(value))
}

pub data RoverStateIndexes { team: store.Index<Text> }

pub RoverStateIndexes is store.Indexes<Text, RoverState> {
  fn add_keys(edit self, _name: Text, declared: RoverState) { @team.add(declared.team) }
}

// An activity as it's defined now.
pub data Current { revision: Int, definition: Definition }

pub data CurrentIndexes { part: store.Index<Text> }

pub CurrentIndexes is store.Indexes<Text, Current> {
  fn add_keys(edit self, _name: Text, current: Current) {
    claim every part: Text {
      @part.has(part)
        == ((old @part).has(part) or any step in current.definition.steps { step.activity == part })
    }

    for step in current.definition.steps { @part.add(step.activity) }
  }
}

// One version of an activity. Its key is the activity's name and its number, which counts from 1.
pub data Revision { definition: Definition, author: Text, saved_at: Moment }

pub data RevisionIndexes { team: store.Index<Text> }

pub RevisionIndexes is store.Indexes<(Text, Int), Revision> {
  fn add_keys(edit self, _key: (Text, Int), saved: Revision) { @team.add(saved.definition.team) }
}

// `owner` is the planner's id, and `planner` is their name, which never changes.
pub data SavedSequence { owner: Text, planner: Text, version: Int, sequence: Sequence }

pub data SequenceIndexes {
  owner: store.Index<Text>,
  activity: store.Index<Text>,
  follows: store.Index<Text>,
}

pub SequenceIndexes is store.Indexes<Text, SavedSequence> {
  fn add_keys(edit self, _id: Text, saved: SavedSequence) {
    claim every name: Text {
      @activity.has(name)
        == ((old @activity).has(name) or any step in saved.sequence.steps { step.activity == name })
    }

    claim every id: Text {
      @follows.has(id) == ((old @follows).has(id) or saved.sequence.follows == id)
    }

    @owner.add(saved.owner)
    if saved.sequence.follows is some(earlier) { @follows.add(earlier) }
    spec used = saved.sequence.activities()
    spec var done = 0
    for name in saved.sequence.activities() {
      invariant every other: Text {
        @activity.has(other) == ((old @activity).has(other) or used[..done].has(other))
      }

      @activity.add(name)
      spec done += 1
    }
  }
}

pub type Sequences = store.Table<Text, SavedSequence, store.InMemory, SequenceIndexes>

// Every member may read all of this, so no row is private.
pub type State {
  pub teams: store.Table<Text, Team, store.InMemory, TeamIndexes> = store.Table(),  // by name
  pub rover_states: store.Table<Text, RoverState, store.InMemory, RoverStateIndexes> =
    store.Table(),
  // by name
  pub activities: store.Table<Text, Current, store.InMemory, CurrentIndexes> = store.Table(),
  pub revisions: store.Table<(Text, Int), Revision, store.InMemory, RevisionIndexes> =
    store.Table(),
  // By revision. A small request can make a report of many megabytes, and none is ever removed.
  pub reports: store.Table<(Text, Int), Report, store.OnDisk> = store.Table(),
  pub sequences: store.Table<Text, SavedSequence, store.InMemory, SequenceIndexes> = store.Table(),
}

pub State is store.Tables

pub fn State.is_in_team(self, member: Str, team: Str) -> Bool {
  // The routes and the rules both rely on this, so a slip in it would get past them both.
  claim result == (@teams.row(team) is some(found) and any id in found.members { id == member })

  @teams.get(team) is some(found) and found.members.has(member)
}

pub fn State.values_of(self, rover_state: Str) -> List<Text>? {
  (try @rover_states.get(rover_state)).values.map(value => Text(value))
}

// Returns 0 if there's no such activity.
pub fn State.revision_of(self, name: Str) -> Int {
  @activities.read(name, current => current.revision) else 0
}

pub fn State.activity(self, name: Str) -> Activity? {
  current = try @activities.get(name)
  activity.compile(current.definition, current.revision) catch _ {
    panic("a definition is compiled before it's saved")
  }
}

pub fn State.dictionary_for(self, planned: Sequence) -> Dictionary {
  claim dictionary.is_for(result, planned, name => @activity(name))

  var activities = Dictionary()
  _ = dictionary.load(edit activities, planned.activities(), name => @activity(name))
  activities
}

// Whether each activity and sequence that's in both is either unchanged or has a later number.
// Every change is proved to come after the state before it. Then so does any run of changes, as
// long as a deleted sequence's id is never used again.
pub spec fn State.comes_after(self, earlier: State) -> Bool {
  (every name: Text {
    @revision_of(name) > earlier.revision_of(name)
      or identical(@activities.row(name), earlier.activities.row(name))
  })
    and every id: Text {
      if @sequences.row(id) is some(now) and earlier.sequences.row(id) is some(was) {
        now.version > was.version or identical(now, was)
      }
    }
}

pub const database = saved_state.Database<State>.new()

pub State is saved_state.Stored {
  keeps_members = true

  // This runs after every change. If a rule is broken, nothing is saved.
  fn rules(before: State, after: State, edit tx: Tx) {
    // A new table won't compile until it's listed here.
    State { teams, rover_states, activities, revisions, reports, sequences } = after

    by_members = teams.all_old_rows(before.teams, team => team.members.has(tx.user_id))
    kept_by_members = tx.keeps_rule("only its members can change a team", by_members)
    proved require kept_by_members

    states_by_owners = rover_states.all_changes(before.rover_states, (_, earlier, later) => {
      later is some(declared)
        and before.is_in_team(tx.user_id, declared.team)
        and (earlier is none or earlier?.team == declared.team)
    })

    kept_states_by_owners = tx.keeps_rule("only its team can declare a state", states_by_owners)
    proved require kept_states_by_owners

    // Saved definitions and sequences name these values.
    values_stay = rover_states.all_changes(before.rover_states, (_, earlier, later) => {
      was = earlier else return true
      later is some(declared) and declared.keeps_values_of(was)
    })

    kept_values_stay = tx.keeps_rule("a state never loses a value", values_stay)
    proved require kept_values_stay

    activities_by_owners = activities.all_changes(before.activities, (_, earlier, later) => {
      later is some(current)
        and before.is_in_team(tx.user_id, current.definition.team)
        and (earlier is none or earlier?.definition.team == current.definition.team)
    })

    kept_activities_by_owners =
      tx.keeps_rule("only its team can define an activity", activities_by_owners)
    proved require kept_activities_by_owners

    is_recorded = activities.all_changes(before.activities, (name, earlier, later) => {
      later is some(current)
        and current.revision - 1 == (earlier?.revision else 0)
        and revisions.get((name, current.revision))?.definition == current.definition
    })

    kept_is_recorded =
      tx.keeps_rule("each change to an activity is kept as its next revision", is_recorded)
    proved require kept_is_recorded

    history_is_fixed = revisions.all_old_rows(before.revisions, _ => false)
      and reports.all_old_rows(before.reports, _ => false)
    kept_history_is_fixed =
      tx.keeps_rule("a saved revision and its report never change", history_is_fixed)
    proved require kept_history_is_fixed

    // With the rules above, this also keeps other teams out of an activity's history.
    revisions_are_real = revisions.all_changes(before.revisions, ((name, number), _, later) => {
      later is some(saved)
        and saved.author == tx.user_id
        and before.revision_of(name) != number
        and after.revision_of(name) == number
    })

    kept_revisions_are_real =
      tx.keeps_rule("a revision records its author's change to an activity", revisions_are_real)
    proved require kept_revisions_are_real

    is_reported = revisions.all_changes(before.revisions, (key, _, _) => reports.has(key))
      and reports.all_changes(before.reports, (key, _, _) => {
        revisions.has(key) and not before.revisions.has(key)
      })

    kept_is_reported = tx.keeps_rule("a revision and its report are saved together", is_reported)
    proved require kept_is_reported

    by_planners = sequences.all_old_rows(before.sequences, saved => saved.owner == tx.user_id)
      and sequences.all_new_values(before.sequences, saved => saved.owner, id => id == tx.user_id)
    kept_by_planners = tx.keeps_rule("only its planner can change a sequence", by_planners)
    proved require kept_by_planners

    // A Forecast takes a sequence to be unchanged for as long as its version is.
    is_versioned = sequences.all_changes(before.sequences, (_, earlier, later) => {
      (some(was), some(saved)) = (earlier, later) else return true
      saved.version > was.version
    })

    kept_is_versioned = tx.keeps_rule("a changed sequence gets a later version", is_versioned)
    proved require kept_is_versioned
    if not tx.skips_proof {
      proved require after.comes_after(before)
    }

    // A chain can be broken by saving a sequence, or by removing one.
    tx.guard_rule(
      "a chain has a first sequence, and at most 30 in all",
      sequences.all_changes(before.sequences, (id, _, later) => {
        saved = later else return chains.followers(after, id).is_empty()
        chains.bad_link(after, id, saved.sequence) is none
      }),
    )

    if not tx.skips_proof {
      proved require if chains.are_sound(before.sequences) { chains.are_sound(sequences) }
    }

    // A request can run into the rules below, so each has a message for its 409.
    tx.guard_rule(
      "a team keeps at least one member",
      teams.all_changes(before.teams, (_, _, team) => team is some(kept) and kept.members.size > 0),
      message: "A team can't lose its last member.",
    )

    tx.guard_rule(
      "a member founds at most 100 teams",
      teams.count_by(it => it.founder, tx.user_id) <= 100,
      message: "You have founded too many teams.",
    )

    tx.guard_rule(
      "a team has at most 1,000 states",
      rover_states.all_new_values(
        before.rover_states,
        row => row.team,
        team => rover_states.count_by(it => it.team, team) <= 1_000,
      ),
      message: "The team has too many states.",
    )

    tx.guard_rule(
      "a team saves at most 50,000 revisions",
      revisions.all_new_values(
        before.revisions,
        row => row.definition.team,
        team => revisions.count_by(it => it.team, team) <= 50_000,
      ),
      message: "The team has saved too many revisions.",
    )

    tx.guard_rule(
      "a planner has at most 10,000 sequences",
      sequences.count_by(it => it.owner, tx.user_id) <= 10_000,
      message: "You have too many sequences.",
    )
  }
}
