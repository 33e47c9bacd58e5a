// Works out what a revision would do, by playing each sequence that uses it with it and without.
part proofs/impact

import ./activity { Activity }
import ./dictionary { Dictionary }
import ./report { Finding, Misfit, Report }
import ./sequence { Sequence }
import ./state { SavedSequence, State }
import ./timeline
import ./violation { Violation }

// The findings for one proposed definition, by the sequence's id. `consulted` has the revision of
// each activity that they depend on, or 0 for one that didn't exist.
pub type Forecast { findings: Map<Text, Finding> = Map(), consulted: Map<Text, Int> = Map() }

// Whether it has a finding for every sequence that uses the activity, and each one is true.
pub spec fn Forecast.is_true_of(self, state: State, name: Str, proposed: Activity) -> Bool {
  are_current(@consulted, state)
    and (every id: Text {
      if is_user(state, id, name) { @findings.has(id) }
    })
    and every id, found in @findings {
      state.sequences.row(id) is some(saved)
        and is_finding(found, id, saved, state, name, proposed, @consulted)
    }
}

// Whether the findings that `updated` would keep in this state are still true.
pub spec fn Forecast.is_safe_in(self, state: State, name: Str, proposed: Activity) -> Bool {
  if are_current(@consulted, state) {
    every id, found in @findings {
      if state.sequences.row(id) is some(saved) and saved.version == found.version {
        is_finding(found, id, saved, state, name, proposed, @consulted)
      }
    }
  }
}

spec fn are_current(consulted: Map<Text, Int>, state: State) -> Bool {
  every name, revision in consulted { state.revision_of(name) == revision }
}

// Whether a finding is what comes of playing the sequence with the stored definitions, and then
// with the proposed one among them. It depends on no activity that wasn't consulted.
spec fn is_finding(
  found: Finding,
  id: Str,
  saved: SavedSequence,
  state: State,
  name: Str,
  proposed: Activity,
  consulted: Map<Text, Int>,
) -> Bool {
  opaque

  any before: Dictionary, after: Dictionary {
    are_versions(before, after, saved.sequence, state, name, proposed)
      and rests_on(before, saved.sequence, consulted)
      and rests_on(after, saved.sequence, consulted)
      and is_comparison(found, id, saved, before, after)
  }
}

spec fn are_versions(
  before: Dictionary,
  after: Dictionary,
  planned: Sequence,
  state: State,
  name: Str,
  proposed: Activity,
) -> Bool {
  dictionary.is_for(before, planned, other => state.activity(other))
    and dictionary.is_for(after, planned, other => if other == name {
      proposed
    } else {
      state.activity(other)
    })
}

spec fn rests_on(activities: Dictionary, planned: Sequence, consulted: Map<Text, Int>) -> Bool {
  (every step in planned.steps { consulted.has(step.activity) })
    and is_consulted(activities, consulted)
}

spec fn is_consulted(activities: Dictionary, consulted: Map<Text, Int>) -> Bool {
  every name, defined in activities {
    consulted.has(name) and every step in defined.steps { consulted.has(step.activity) }
  }
}

spec fn is_comparison(
  found: Finding,
  id: Str,
  saved: SavedSequence,
  before: Dictionary,
  after: Dictionary,
) -> Bool {
  (found.id == id and found.version == saved.version)
    and found.previous_second == first_violation(saved.sequence, before)?.second
    and found.violation == first_violation(saved.sequence, after)
    and found.second == found.violation?.second
}

pub fn Forecast.new() -> Forecast {
  claim every state: State, name: Text, proposed: Activity {
    result.is_safe_in(state, name, proposed)
  }

  Forecast {}
}

// Returns the forecast for `state`. It only plays the sequences that this one, which was made for
// an earlier state and the same definition, doesn't still cover.
pub fn Forecast.updated(self, state: State, name: Str, proposed: Activity) -> Forecast {
  claim if @is_safe_in(state, name, proposed) { result.is_true_of(state, name, proposed) }

  is_usable = @consulted.all((other, revision) => state.revision_of(other) == revision)
  var next = Forecast { consulted: if is_usable { @consulted } else { Map() } }
  var before = Dictionary(), after = Dictionary()
  ids = sequences_using(state, name)
  for done, id in ids {
    invariant are_current(next.consulted, state)
    invariant if is_usable {
      every other, _ in @consulted { next.consulted.has(other) }
    }

    invariant every i in 0..done { next.findings.has(ids[i]) }
    invariant dictionary.is_loaded(before, other => state.activity(other))
    invariant dictionary.is_loaded(after, other => if other == name {
      proposed
    } else {
      state.activity(other)
    })

    invariant is_consulted(before, next.consulted) and is_consulted(after, next.consulted)
    invariant if @is_safe_in(state, name, proposed) {
      every other, found in next.findings {
        state.sequences.row(other) is some(saved)
          and is_finding(found, other, saved, state, name, proposed, next.consulted)
      }
    }

    if is_usable
        and @findings.get(id) is some(found)
        and state.sequences.read(id, saved => saved.version) == found.version {
      proof findings_stay(state, state, name, proposed, @consulted, next.consulted)
      next.findings[id] = found
      continue
    }

    saved = state.sequences.get(id) else panic("an index only has rows that exist")
    spec consulted = next.consulted
    load(edit before, edit next.consulted, saved.sequence, state, other => state.activity(other))
    load(edit after, edit next.consulted, saved.sequence, state, other => if other == name {
      proposed
    } else {
      state.activity(other)
    })

    proof findings_stay(state, state, name, proposed, consulted, next.consulted)

    found = compare(id, saved, before, after)
    proof is_finding_by(found, id, saved, state, name, proposed, next.consulted, before, after)
    next.findings[id] = found
  }

  next
}

// Adds what the sequence uses, and notes the revision of each activity that's looked up.
fn load(
  edit activities: Dictionary,
  edit consulted: Map<Text, Int>,
  planned: Sequence,
  state: State,
  find: fn(Str) -> Activity?,
) {
  claim if dictionary.is_loaded(old activities, find) {
    dictionary.is_for(activities, planned, find)
  }

  claim if is_consulted(old activities, old consulted) { rests_on(activities, planned, consulted) }
  claim if are_current(old consulted, state) { are_current(consulted, state) }
  claim every name, _ in old consulted { consulted.has(name) }

  looked_up = dictionary.load(edit activities, planned.activities(), find)
  for name in looked_up { consulted[name] = state.revision_of(name) }

  prove every name in looked_up { consulted.has(name) }
  prove every name, _ in old consulted { consulted.has(name) }
  prove every name, defined in activities {
    if is_consulted(old activities, old consulted) {
      consulted.has(name) and every step in defined.steps { consulted.has(step.activity) }
    }
  } by {
    prove if (old activities).get(name) is some(was) { identical(was, defined) }
  }
}

// The report is true if this forecast is new, or by `forecast_stays_safe`, if it was made earlier.
pub fn Forecast.report(self, state: State, name: Str, proposed: Activity) -> Report {
  spec latest = @updated(state, name, proposed)
  claim result.lists(latest.findings.values())
  claim if @is_safe_in(state, name, proposed) { latest.is_true_of(state, name, proposed) }

  Report(@updated(state, name, proposed).findings.values(), misfits(state, name, proposed))
}

// No stale finding is kept, whatever is saved after the forecast is made.
pub proof fn forecast_stays_safe(
  made: Forecast,
  earlier: State,
  later: State,
  name: Str,
  proposed: Activity,
) {
  require made.is_true_of(earlier, name, proposed) and later.follows(earlier)
  claim made.is_safe_in(later, name, proposed)

  if are_current(made.consulted, later) {
    findings_stay(earlier, later, name, proposed, made.consulted, made.consulted)
  }
}

// Whether `user` is this part, or is built from it in at most so many levels.
spec fn is_built_from(state: State, user: Str, part: Str, levels: Size) -> Bool {
  decreases levels

  user == part
    or (levels > 0
      and state.activities.row(user) is some(current)
      and any step in current.definition.steps {
        is_built_from(state, step.activity, part, levels - 1)
      })
}

// Whether the sequence with this id uses the activity, at any level.
spec fn is_user(state: State, id: Str, name: Str) -> Bool {
  state.sequences.row(id) is some(saved) and any step in saved.sequence.steps {
    any levels: Size { is_built_from(state, step.activity, name, levels) }
  }
}

// Returns the ids of the sequences that use this activity at any level, oldest first.
fn sequences_using(state: State, name: Str) -> List<Text> {
  claim every id: Text {
    if is_user(state, id, name) { result.has(id) }
  }

  var ids = Set<Text>(), seen = Set<Text>(), waiting: List<Text> = [name]
  while waiting.pop() is some(part) {
    invariant seen.has(name) or waiting.has(name)
    invariant every user: Text {
      if has_part_in(state, user, seen) { seen.has(user) or waiting.has(user) }
    }

    invariant every id: Text {
      if has_step_in(state, id, seen) { ids.has(id) }
    }

    if seen.has(part) { continue }

    seen.add(part)
    ids.extend(sequences_with_step(state, part))
    waiting.append(activities_with_step(state, part))
  }

  prove every user: Text, levels: Size {
    if is_built_from(state, user, name, levels) { seen.has(user) }
  } by {
    users_are_seen(state, user, name, levels, seen)
  }

  ids.keys().sorted()
}

fn sequences_with_step(state: State, part: Str) -> List<Text> {
  claim every id: Text {
    if state.sequences.row(id) is some(saved)
        and any step in saved.sequence.steps { step.activity == part } {
      result.has(id)
    }
  }

  state.sequences.all_with_key(it => it.activity, part).keys()
}

fn activities_with_step(state: State, part: Str) -> List<Text> {
  claim every user: Text {
    if state.activities.row(user) is some(current)
        and any step in current.definition.steps { step.activity == part } {
      result.has(user)
    }
  }

  state.activities.all_with_key(it => it.part, part).keys()
}

spec fn has_part_in(state: State, user: Str, names: Set<Text>) -> Bool {
  state.activities.row(user) is some(current)
    and any step in current.definition.steps { names.has(step.activity) }
}

spec fn has_step_in(state: State, id: Str, names: Set<Text>) -> Bool {
  state.sequences.row(id) is some(saved)
    and any step in saved.sequence.steps { names.has(step.activity) }
}

fn compare(id: Str, saved: SavedSequence, before: Dictionary, after: Dictionary) -> Finding {
  claim is_comparison(result, id, saved, before, after)

  violation = first_violation(saved.sequence, after)
  Finding {
    id,
    title: saved.sequence.title,
    planner: saved.planner,
    version: saved.version,
    second: violation?.second,
    previous_second: first_violation(saved.sequence, before)?.second,
    violation,
  }
}

fn first_violation(planned: Sequence, activities: Dictionary) -> Violation? {
  claim result == timeline.play(planned.start(), planned.steps, activities).violations.first()

  timeline.play(planned.start(), planned.steps, activities).violations.first()
}

// These are reported even if no sequence uses them yet.
fn misfits(state: State, name: Str, proposed: Activity) -> List<Misfit> {
  var found = List<Misfit>()
  for user_name in activities_with_step(state, name) {
    user = state.activity(user_name) else panic("an index only has rows that exist")
    for index, step in user.steps {
      if step.activity != name { continue }

      dictionary.check_step(user, index, proposed) catch invalid {
        found.push(Misfit { activity: user_name, field: invalid.field, message: invalid.reason })
        break
      }
    }
  }

  found
}
