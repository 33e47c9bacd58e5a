// Works out what a revision or a change to a sequence would do, by playing each sequence that it
// affects with it and without.
part proofs/impact

import ./activity { Activity }
import ./chains
import ./dictionary
import ./replay { Proposal, Replay }
import ./report { Finding, Misfit, Report }
import ./state { State }

// The sequences that one proposal affects, played without it and with it.
pub type Forecast { before: Replay, after: Replay }

pub spec fn Forecast.is_true_of(self, state: State, proposal: Proposal) -> Bool {
  @before.is_true_of(state, :nothing) and @after.is_true_of(state, proposal)
}

// Whether the outcomes that `updated` would keep in this state are still true.
pub spec fn Forecast.is_safe_in(self, state: State, proposal: Proposal) -> Bool {
  @before.is_safe_in(state, :nothing) and @after.is_safe_in(state, proposal)
}

pub fn Forecast.new() -> Forecast {
  claim every state: State, proposal: Proposal { result.is_safe_in(state, proposal) }

  Forecast { before: Replay(), after: Replay() }
}

// Returns the forecast for `state`. It only plays the sequences that this one, which was made for
// an earlier state and the same proposal, doesn't still cover.
pub fn Forecast.updated(self, state: State, proposal: Proposal) -> Forecast {
  claim if @is_safe_in(state, proposal) { result.is_true_of(state, proposal) }

  ids = affected_by(state, proposal)
  Forecast {
    before: @before.updated(state, :nothing, ids),
    after: @after.updated(state, proposal, ids),
  }
}

// Whether a finding says what came of its sequence, without the proposal and with it.
spec fn Forecast.shows(self, found: Finding) -> Bool {
  @before.outcomes.get(found.id) is some(was)
    and @after.outcomes.get(found.id) is some(now)
    and found.version == now.version
    and found.previous_second == was.violation?.second
    and found.violation == now.violation
    and found.second == found.violation?.second
}

// These are true if this forecast is new, or by `forecast_stays_safe`, if it was made earlier.
pub fn Forecast.findings(self, state: State, proposal: Proposal) -> List<Finding> {
  spec latest = @updated(state, proposal)
  claim if @is_safe_in(state, proposal) { latest.is_true_of(state, proposal) }
  claim every found in result { latest.shows(found) }
  claim every id: Text {
    if is_affected(state, id, proposal) {
      any found in result { found.id == id }
    }
  }

  current = @updated(state, proposal)
  affected_by(state, proposal).map(id => current.finding(state, id))
}

fn Forecast.finding(self, state: State, id: Str) -> Finding {
  claim result.id == id and @shows(result)

  (some(was), some(now)) = (@before.outcomes.get(id), @after.outcomes.get(id))
    else panic("each sequence that's affected has been played")
  (title, planner) = state.sequences.read(id, saved => (saved.sequence.title, saved.planner))
    else panic("an index only has rows that exist")
  Finding {
    id,
    title,
    planner,
    version: now.version,
    second: now.violation?.second,
    previous_second: was.violation?.second,
    violation: now.violation,
  }
}

pub fn Forecast.report(self, state: State, name: Str, proposed: Activity) -> Report {
  claim result.lists(@findings(state, :activity(name, proposed)))

  Report(@findings(state, :activity(name, proposed)), misfits(state, name, proposed))
}

// No stale outcome is kept, whatever is saved after the forecast is made.
pub proof fn forecast_stays_safe(made: Forecast, earlier: State, later: State, proposal: Proposal) {
  require made.is_true_of(earlier, proposal) and later.comes_after(earlier)
  claim made.is_safe_in(later, proposal)

  // Each of its replays stays safe by itself.
  replay.replay_stays_safe(made.before, earlier, later, :nothing)
  replay.replay_stays_safe(made.after, earlier, later, proposal)
}

// Whether a report has to cover the sequence with this id, whatever comes before it.
spec fn is_directly_affected(state: State, id: Str, proposal: Proposal) -> Bool {
  match proposal {
    :nothing => false
    :activity(name, _) => is_user(state, id, name)
    :sequence(changed, _) => chains.is_next(state, id, changed)
  }
}

spec fn is_affected(state: State, id: Str, proposal: Proposal) -> Bool {
  any first: Text, distance: Size {
    is_directly_affected(state, first, proposal) and chains.descends(state, id, first, distance)
  }
}

// Returns the ids of the sequences that a report covers, oldest first.
fn affected_by(state: State, proposal: Proposal) -> List<Text> {
  claim every id: Text {
    if is_affected(state, id, proposal) { result.has(id) }
  }

  directly: List<Text> = match proposal {
    :nothing => []
    :activity(name, _) => sequences_using(state, name)
    :sequence(changed, _) => chains.followers(state, changed)
  }

  chains.with_followers(state, directly).keys().sorted()
}

// Whether `user` is this part, or is built from it in at most so many levels.
spec fn is_built_from(state: State, user: Str, part: Str, levels: Size) -> Bool {
  decreases levels

  user == part
    or (levels > 0
      and state.activities.row(user) is some(current)
      and any step in current.definition.steps {
        is_built_from(state, step.activity, part, levels - 1)
      })
}

// Whether the sequence with this id uses the activity, at any level.
spec fn is_user(state: State, id: Str, name: Str) -> Bool {
  state.sequences.row(id) is some(saved) and any step in saved.sequence.steps {
    any levels: Size { is_built_from(state, step.activity, name, levels) }
  }
}

// Returns the ids of the sequences that use this activity at any level.
fn sequences_using(state: State, name: Str) -> List<Text> {
  claim every id: Text {
    if is_user(state, id, name) { result.has(id) }
  }

  var ids = Set<Text>(), seen = Set<Text>(), waiting: List<Text> = [name]
  while waiting.pop() is some(part) {
    invariant seen.has(name) or waiting.has(name)
    invariant every user: Text {
      if has_part_in(state, user, seen) { seen.has(user) or waiting.has(user) }
    }

    invariant every id: Text {
      if has_step_in(state, id, seen) { ids.has(id) }
    }

    if seen.has(part) { continue }

    seen.add(part)
    ids.extend(sequences_with_step(state, part))
    waiting.append(activities_with_step(state, part))
  }

  prove every user: Text, levels: Size {
    if is_built_from(state, user, name, levels) { seen.has(user) }
  } by {
    users_are_seen(state, user, name, levels, seen)
  }

  ids.keys()
}

fn sequences_with_step(state: State, part: Str) -> List<Text> {
  claim every id: Text {
    if state.sequences.row(id) is some(saved)
        and any step in saved.sequence.steps { step.activity == part } {
      result.has(id)
    }
  }

  state.sequences.all_with_key(it => it.activity, part).keys()
}

fn activities_with_step(state: State, part: Str) -> List<Text> {
  claim every user: Text {
    if state.activities.row(user) is some(current)
        and any step in current.definition.steps { step.activity == part } {
      result.has(user)
    }
  }

  state.activities.all_with_key(it => it.part, part).keys()
}

spec fn has_part_in(state: State, user: Str, names: Set<Text>) -> Bool {
  state.activities.row(user) is some(current)
    and any step in current.definition.steps { names.has(step.activity) }
}

spec fn has_step_in(state: State, id: Str, names: Set<Text>) -> Bool {
  state.sequences.row(id) is some(saved)
    and any step in saved.sequence.steps { names.has(step.activity) }
}

// These are reported even if no sequence uses them yet.
fn misfits(state: State, name: Str, proposed: Activity) -> List<Misfit> {
  var found = List<Misfit>()
  for user_name in activities_with_step(state, name) {
    user = state.activity(user_name) else panic("an index only has rows that exist")
    for index, step in user.steps {
      if step.activity != name { continue }

      dictionary.check_step(user, index, proposed) catch invalid {
        found.push(Misfit { activity: user_name, field: invalid.field, message: invalid.reason })
        break
      }
    }
  }

  found
}
