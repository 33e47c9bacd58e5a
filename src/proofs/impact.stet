// Lemmas for the claims in impact.stet.
part of impact

proof fn users_are_seen(state: State, user: Str, name: Str, levels: Size, seen: Set<Text>) {
  require seen.has(name),
    every other: Text {
      if has_part_in(state, other, seen) { seen.has(other) }
    }

  claim if is_built_from(state, user, name, levels) { seen.has(user) }
  decreases levels

  if levels > 0 and state.activities.row(user) is some(current) {
    prove every step in current.definition.steps {
      if is_built_from(state, step.activity, name, levels - 1) { seen.has(step.activity) }
    } by {
      users_are_seen(state, step.activity, name, levels - 1, seen)
    }
  }
}
