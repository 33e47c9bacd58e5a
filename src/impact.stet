// Works out what a revision would do, by playing each sequence that uses it with it and without.
import ./activity { Activity }
import ./dictionary { Dictionary }
import ./report { Finding, Misfit, Report }
import ./state { SavedSequence, State }
import ./timeline

// The findings for one proposed definition, by the sequence's id. `consulted` has the revision of
// each activity that they depend on, or 0 for one that didn't exist.
pub type Forecast { findings: Map<Text, Finding> = Map(), consulted: Map<Text, Int> = Map() }

pub fn Forecast.new() -> Forecast { Forecast {} }

// Returns the forecast for `state`. It only plays the sequences that this one, which was made for
// an earlier state and the same definition, doesn't still cover.
pub fn Forecast.updated(self, state: State, name: Str, proposed: Activity) -> Forecast {
  is_usable = @consulted.all((other, revision) => state.revision_of(other) == revision)
  var next = Forecast { consulted: if is_usable { @consulted } else { Map() } }
  var before = Dictionary(), after = Dictionary()
  for id in sequences_using(state, name) {
    if is_usable
        and @findings.get(id) is some(found)
        and state.sequences.read(id, saved => saved.version) == found.version {
      next.findings[id] = found
      continue
    }

    saved = state.sequences.get(id) else panic("an index only has rows that exist")
    used = saved.sequence.activities()
    dictionary.load(edit before, used, other => next.consult(state, other))
    dictionary.load(edit after, used, other => if other == name {
      proposed
    } else {
      next.consult(state, other)
    })

    next.findings[id] = compare(id, saved, before, after)
  }

  next
}

fn Forecast.consult(edit self, state: State, name: Str) -> Activity? {
  @consulted[name] = state.revision_of(name)
  state.activity(name)
}

pub fn Forecast.report(self, state: State, name: Str, proposed: Activity) -> Report {
  Report(@updated(state, name, proposed).findings.values(), misfits(state, name, proposed))
}

// Whether `user` is this part, or is built from it in at most so many levels.
spec fn is_built_from(state: State, user: Str, part: Str, levels: Size) -> Bool {
  decreases levels

  user == part
    or (levels > 0
      and state.activities.row(user) is some(current)
      and any step in current.definition.steps {
        is_built_from(state, step.activity, part, levels - 1)
      })
}

// Whether the sequence with this id uses the activity, at any level.
spec fn is_user(state: State, id: Str, name: Str) -> Bool {
  state.sequences.row(id) is some(saved) and any step in saved.sequence.steps {
    any levels: Size { is_built_from(state, step.activity, name, levels) }
  }
}

// Returns the ids of the sequences that use this activity at any level, oldest first.
fn sequences_using(state: State, name: Str) -> List<Text> {
  claim every id: Text {
    if is_user(state, id, name) { result.has(id) }
  }

  var ids = Set<Text>(), seen = Set<Text>(), waiting: List<Text> = [name]
  while waiting.pop() is some(part) {
    invariant seen.has(name) or waiting.has(name)
    invariant every user: Text {
      if has_part_in(state, user, seen) { seen.has(user) or waiting.has(user) }
    }

    invariant every id: Text {
      if has_step_in(state, id, seen) { ids.has(id) }
    }

    if seen.has(part) { continue }

    seen.add(part)
    ids.extend(sequences_with_step(state, part))
    waiting.append(activities_with_step(state, part))
  }

  prove every user: Text, levels: Size {
    if is_built_from(state, user, name, levels) { seen.has(user) }
  } by {
    users_are_seen(state, user, name, levels, seen)
  }

  ids.keys().sorted()
}

fn sequences_with_step(state: State, part: Str) -> List<Text> {
  claim every id: Text {
    if state.sequences.row(id) is some(saved)
        and any step in saved.sequence.steps { step.activity == part } {
      result.has(id)
    }
  }

  state.sequences.all_with_key(it => it.activity, part).keys()
}

fn activities_with_step(state: State, part: Str) -> List<Text> {
  claim every user: Text {
    if state.activities.row(user) is some(current)
        and any step in current.definition.steps { step.activity == part } {
      result.has(user)
    }
  }

  state.activities.all_with_key(it => it.part, part).keys()
}

spec fn has_part_in(state: State, user: Str, names: Set<Text>) -> Bool {
  state.activities.row(user) is some(current)
    and any step in current.definition.steps { names.has(step.activity) }
}

spec fn has_step_in(state: State, id: Str, names: Set<Text>) -> Bool {
  state.sequences.row(id) is some(saved)
    and any step in saved.sequence.steps { names.has(step.activity) }
}

proof fn users_are_seen(state: State, user: Str, name: Str, levels: Size, seen: Set<Text>) {
  require seen.has(name),
    every other: Text {
      if has_part_in(state, other, seen) { seen.has(other) }
    }

  claim if is_built_from(state, user, name, levels) { seen.has(user) }
  decreases levels

  if levels > 0 and state.activities.row(user) is some(current) {
    prove every step in current.definition.steps {
      if is_built_from(state, step.activity, name, levels - 1) { seen.has(step.activity) }
    } by {
      users_are_seen(state, step.activity, name, levels - 1, seen)
    }
  }
}

fn compare(id: Str, saved: SavedSequence, before: Dictionary, after: Dictionary) -> Finding {
  previous_second = timeline.play(saved.sequence, before).violations.first()?.second
  violations = timeline.play(saved.sequence, after).violations
  Finding {
    id,
    title: saved.sequence.title,
    planner: saved.planner,
    version: saved.version,
    second: violations.first()?.second,
    previous_second,
    violation: violations.first(),
  }
}

// These are reported even if no sequence uses them yet.
fn misfits(state: State, name: Str, proposed: Activity) -> List<Misfit> {
  var found = List<Misfit>()
  for user_name in activities_with_step(state, name) {
    user = state.activity(user_name) else panic("an index only has rows that exist")
    for index, step in user.steps {
      if step.activity != name { continue }

      dictionary.check_step(user, index, proposed) catch invalid {
        found.push(Misfit { activity: user_name, field: invalid.field, message: invalid.reason })
        break
      }
    }
  }

  found
}
