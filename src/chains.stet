// How saved sequences follow one another.
part proofs/chains

import ./sequence { Sequence }
import ./state { Sequences, State }

// The most sequences in a chain, with its first and its last.
pub const max_length = 30

// Returns the ids of the sequences that directly follow this one, oldest first.
pub fn followers(state: State, id: Str) -> List<Text> {
  claim every other: Text { result.has(other) == is_next(state, other, id) }
  claim every i in 0..result.size {
    every j in 0..i { result[j] != result[i] }
  }

  state.sequences.all_with_key(it => it.follows, id).keys()
}

pub spec fn is_next(state: State, later: Str, earlier: Str) -> Bool {
  state.sequences.row(later) is some(saved) and saved.sequence.follows == earlier
}

// Whether `later` is `earlier`, or follows it at no more than this distance.
pub spec fn descends(state: State, later: Str, earlier: Str, distance: Size) -> Bool {
  decreases distance

  later == earlier
    or (distance > 0
      and state.sequences.row(later) is some(saved)
      and saved.sequence.follows is some(between)
      and descends(state, between, earlier, distance - 1))
}

// Returns these sequences, and all that follow them at any distance.
pub fn with_followers(state: State, ids: [Text]) -> Set<Text> {
  claim every later: Text, earlier: Text, distance: Size {
    if ids.has(earlier) and descends(state, later, earlier, distance) { result.has(later) }
  }

  var found = Set<Text>(), waiting = copy ids
  while waiting.pop() is some(id) {
    invariant every first in ids { found.has(first) or waiting.has(first) }
    invariant every later: Text, earlier: Text {
      if found.has(earlier) and is_next(state, later, earlier) {
        found.has(later) or waiting.has(later)
      }
    }

    if found.has(id) { continue }

    found.add(id)
    waiting.append(followers(state, id))
  }

  prove every later: Text, earlier: Text, distance: Size {
    if ids.has(earlier) and descends(state, later, earlier, distance) { found.has(later) }
  } by {
    followers_are_found(state, later, earlier, distance, found)
  }

  found
}

// No sequence follows a missing one or itself, and no chain is longer than 30.
pub spec fn are_sound(rows: Sequences) -> Bool {
  opaque

  every id: Text {
    if rows.row(id) is not none { starts_within(rows, id, 30) }
  }
}

// Whether the chain that ends with this sequence has a first one, and at most `length` in all.
spec fn starts_within(rows: Sequences, id: Str, length: Int) -> Bool {
  decreases max(length, 0)

  length > 0
    and rows.row(id) is some(saved)
    and if saved.sequence.follows is some(earlier) { starts_within(rows, earlier, length - 1) }
}

// This covers a new server, and data from before sequences could follow each other.
pub proof fn separate_ones_are_sound(rows: Sequences) {
  require every id: Text {
    if rows.row(id) is some(saved) { saved.sequence.follows is none }
  }

  claim are_sound(rows)
}

pub table BadLink | reason: Str {
  missing         | "there is no such sequence"
  circular        | "the sequence would follow itself"
  too_long        | "a chain would have more than 30 sequences"
}

// Returns why `planned` can't follow what it does, if it's saved under this id.
pub fn bad_link(state: State, id: Str, planned: Sequence) -> BadLink? {
  claim if result is none and planned.follows is not none {
    every after: Sequences {
      if is_relinked(after, state.sequences, id, planned.follows) { fits(after, state, id) }
    }
  }

  var earlier = try planned.follows
  for length in 2..=max_length {
    invariant every after: Sequences, rest: Size {
      if is_relinked(after, state.sequences, id, planned.follows)
          and rest <= 31 - length
          and starts_within(after, earlier, rest) {
        starts_within(after, id, rest + length - 1)
      }
    }

    if earlier == id { return :circular }

    next = state.sequences.read(earlier, saved => saved.sequence.follows) else return :missing
    earlier = next
      else return if ends_within(state, id, max_length - length) { none } else { :too_long }
  }

  if earlier == id { :circular } else { :too_long }
}

// Whether no chain has more than `room` sequences after this one.
fn ends_within(state: State, id: Str, room: Size) -> Bool {
  claim result == has_room(state, id, room)
  decreases room

  for later in followers(state, id) {
    // allow(deep-input): `room` is less than max_length.
    if room == 0 or not ends_within(state, later, room - 1) { return false }
  }

  true
}
