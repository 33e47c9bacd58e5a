// Lemmas for the claims in impact.stet.
part of impact

proof fn is_finding_by(
  found: Finding,
  id: Str,
  saved: SavedSequence,
  state: State,
  name: Str,
  proposed: Activity,
  consulted: Map<Text, Int>,
  before: Dictionary,
  after: Dictionary,
) {
  require are_versions(before, after, saved.sequence, state, name, proposed)
  require rests_on(before, saved.sequence, consulted) and rests_on(after, saved.sequence, consulted)
  require is_comparison(found, id, saved, before, after)
  claim is_finding(found, id, saved, state, name, proposed, consulted)
}

proof fn findings_stay(
  earlier: State,
  later: State,
  name: Str,
  proposed: Activity,
  consulted: Map<Text, Int>,
  more: Map<Text, Int>,
) {
  require every other, _ in consulted {
    more.has(other) and identical(later.activities.row(other), earlier.activities.row(other))
  }

  claim every found: Finding, id: Text, saved: SavedSequence {
    if is_finding(found, id, saved, earlier, name, proposed, consulted) {
      is_finding(found, id, saved, later, name, proposed, more)
    }
  } by {
    prove every other, _ in consulted { identical(later.activity(other), earlier.activity(other)) }
    prove every before: Dictionary, after: Dictionary {
      if are_versions(before, after, saved.sequence, earlier, name, proposed)
          and rests_on(before, saved.sequence, consulted)
          and rests_on(after, saved.sequence, consulted)
          and is_comparison(found, id, saved, before, after) {
        is_finding(found, id, saved, later, name, proposed, more)
      }
    } by {
      is_finding_by(found, id, saved, later, name, proposed, more, before, after)
    }
  }
}

proof fn users_are_seen(state: State, user: Str, name: Str, levels: Size, seen: Set<Text>) {
  require seen.has(name),
    every other: Text {
      if has_part_in(state, other, seen) { seen.has(other) }
    }

  claim if is_built_from(state, user, name, levels) { seen.has(user) }
  decreases levels

  if levels > 0 and state.activities.row(user) is some(current) {
    prove every step in current.definition.steps {
      if is_built_from(state, step.activity, name, levels - 1) { seen.has(step.activity) }
    } by {
      users_are_seen(state, step.activity, name, levels - 1, seen)
    }
  }
}
