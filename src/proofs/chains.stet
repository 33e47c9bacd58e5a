// Lemmas for the claims in chains.stet.
part of chains

proof fn followers_are_found(state: State, id: Str, first: Str, distance: Size, found: Set<Text>) {
  require found.has(first), descends(state, id, first, distance)
  require every later: Text, earlier: Text {
    if found.has(earlier) and is_next(state, later, earlier) { found.has(later) }
  }

  claim found.has(id)
  decreases distance

  if id != first
      and state.sequences.row(id) is some(saved)
      and saved.sequence.follows is some(earlier) {
    followers_are_found(state, earlier, first, distance - 1, found)
    prove is_next(state, id, earlier)
  }
}
