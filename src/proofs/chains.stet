// Lemmas for the claims in chains.stet.
part of chains

proof fn followers_are_found(state: State, id: Str, first: Str, distance: Size, found: Set<Text>) {
  require found.has(first), descends(state, id, first, distance)
  require every later: Text, earlier: Text {
    if found.has(earlier) and is_next(state, later, earlier) { found.has(later) }
  }

  claim found.has(id)
  decreases distance

  if id != first
      and state.sequences.row(id) is some(saved)
      and saved.sequence.follows is some(earlier) {
    followers_are_found(state, earlier, first, distance - 1, found)
  }
}

// Whether the only change is that the sequence with this id was saved, with this `follows`.
pub spec fn is_relinked(after: Sequences, before: Sequences, id: Str, follows: Text?) -> Bool {
  (after.row(id) is some(saved) and saved.sequence.follows == follows) and every other: Text {
    other == id or identical(after.row(other), before.row(other))
  }
}

spec fn has_room(state: State, id: Str, room: Int) -> Bool {
  decreases max(room + 1, 0)

  room >= 0 and every later: Text {
    if is_next(state, later, id) { has_room(state, later, room - 1) }
  }
}

// Whether this sequence's place in `after` leaves room for the followers that it had before.
pub spec fn fits(after: Sequences, before: State, id: Str) -> Bool {
  any length in 1..=30 {
    starts_within(after, id, length) and has_room(before, id, 30 - length)
  }
}

proof fn starts_within_more(rows: Sequences, id: Str, length: Int, more: Int) {
  require length <= more
  claim if starts_within(rows, id, length) { starts_within(rows, id, more) }
  decreases max(length, 0)

  if length > 0 and rows.row(id) is some(saved) and saved.sequence.follows is some(earlier) {
    starts_within_more(rows, earlier, length - 1, more - 1)
  }
}

pub proof fn saving_is_sound(before: State, after: Sequences, changed: Str, follows: Text?) {
  require is_relinked(after, before.sequences, changed, follows)
  require follows is none or fits(after, before, changed)
  claim if are_sound(before.sequences) { are_sound(after) }

  prove every id: Text {
    if id == changed or starts_within(before.sequences, id, 30) { starts_within(after, id, 30) }
  } by {
    stays_or_fits(before, after, changed, follows, id, 30)
    prove every length in 1..=30 {
      if starts_within(after, id, length) { starts_within(after, id, 30) }
    } by {
      starts_within_more(after, id, length, 30)
    }
  }
}

// A sequence's chain is either no longer than it was, or runs through the changed one.
proof fn stays_or_fits(
  before: State,
  after: Sequences,
  changed: Str,
  follows: Text?,
  id: Str,
  length: Int,
) {
  require is_relinked(after, before.sequences, changed, follows)
  require follows is none or fits(after, before, changed)
  claim if starts_within(before.sequences, id, length) {
    starts_within(after, id, length) or fits(after, before, id)
  }

  decreases max(length, 0)

  if id != changed
      and length > 0
      and before.sequences.row(id) is some(saved)
      and saved.sequence.follows is some(earlier) {
    stays_or_fits(before, after, changed, follows, earlier, length - 1)
  }
}

pub spec fn is_removal(after: Sequences, before: Sequences, id: Str) -> Bool {
  after.row(id) is none and every other: Text {
    other == id or identical(after.row(other), before.row(other))
  }
}

pub proof fn removing_is_sound(before: State, after: Sequences, removed: Str) {
  require every later: Text { not is_next(before, later, removed) }
  require is_removal(after, before.sequences, removed)
  claim if are_sound(before.sequences) { are_sound(after) }

  prove every id: Text {
    if id != removed and starts_within(before.sequences, id, 30) { starts_within(after, id, 30) }
  } by {
    outlasts_removal(before, after, removed, id, 30)
  }
}

proof fn outlasts_removal(before: State, after: Sequences, removed: Str, id: Str, length: Int) {
  require every later: Text { not is_next(before, later, removed) }
  require is_removal(after, before.sequences, removed), id != removed
  claim if starts_within(before.sequences, id, length) { starts_within(after, id, length) }
  decreases max(length, 0)

  if length > 0
      and before.sequences.row(id) is some(saved)
      and saved.sequence.follows is some(earlier) {
    outlasts_removal(before, after, removed, earlier, length - 1)
  }
}

// Whether there are the same sequences, and each follows the one that it did or else none.
pub spec fn is_only_unlinked(after: Sequences, before: Sequences) -> Bool {
  every id: Text {
    match (before.row(id), after.row(id)) {
      (some(was), some(now)) =>
        now.sequence.follows is none or now.sequence.follows == was.sequence.follows
      (none, none) => true
      else => false
    }
  }
}

pub proof fn unlinking_is_sound(before: Sequences, after: Sequences) {
  require is_only_unlinked(after, before)
  claim if are_sound(before) { are_sound(after) }

  prove every id: Text {
    if starts_within(before, id, 30) { starts_within(after, id, 30) }
  } by {
    outlasts_unlinking(before, after, id, 30)
  }
}

proof fn outlasts_unlinking(before: Sequences, after: Sequences, id: Str, length: Int) {
  require is_only_unlinked(after, before)
  claim if starts_within(before, id, length) { starts_within(after, id, length) }
  decreases max(length, 0)

  if length > 0 and before.row(id) is some(saved) and saved.sequence.follows is some(earlier) {
    outlasts_unlinking(before, after, earlier, length - 1)
  }
}
