// Plays saved sequences, and keeps what came of each for as long as it's still true. So a request
// can do its slow work early, and catch up cheaply with what others have saved since.
part proofs/replay

import server/http { Request }
import ./activity { Activity }
import ./dictionary { Dictionary }
import ./handover { Ending, Handover }
import ./sequence { Sequence }
import ./state { SavedSequence, State }
import ./violation { Violation }

// What's played in place of something that's stored.
pub type Proposal =
  | nothing
  | activity(name: Text, proposed: Activity)
  | sequence(id: Text, planned: Sequence)

pub fn Proposal.activity_in(self, state: State, name: Str) -> Activity? {
  if self is :activity(revised, proposed) and revised == name {
    proposed
  } else {
    state.activity(name)
  }
}

pub fn Proposal.sequence_for(self, id: Str, saved: SavedSequence) -> read Sequence {
  if self is :sequence(changed, planned) and changed == id { planned } else { saved.sequence }
}

// What came of one version of a sequence, given what it inherited. `violation` is its first. What
// it hands on may have many states, so that's only worked out if another follows it.
pub data Outcome { version: Int, inherited: Handover?, violation: Violation?, handed_on: Handover? }

// By the sequence's id. Along with each sequence, they have all that it follows.
pub type Outcomes = Map<Text, Outcome>

// Whether a sequence with this `follows` inherits this.
pub spec fn hands_on(outcomes: Outcomes, follows: Text?, inherited: Handover?) -> Bool {
  id = follows else return inherited is none
  outcomes.get(id) is some(earlier) and inherited is not none and inherited == earlier.handed_on
}

pub fn handed_on_by(outcomes: Outcomes, follows: Text?) -> Handover? {
  claim hands_on(outcomes, follows, result)

  outcomes.get(try follows)?.handed_on else panic("a sequence is played before its followers")
}

// The outcomes under one proposal. `consulted` has the revision of each activity that they depend
// on, or 0 for one that didn't exist.
pub type Replay { pub readonly outcomes: Outcomes = Map(), consulted: Map<Text, Int> = Map() }

// Whether each outcome is what comes of playing its sequence, from its own start or else from the
// outcome of the one that it follows.
pub spec fn Replay.is_true_of(self, state: State, proposal: Proposal) -> Bool {
  are_current(@consulted, state) and every id, found in @outcomes {
    state.sequences.row(id) is some(saved)
      and saved.version == found.version
      and hands_on(@outcomes, proposal.sequence_for(id, saved).follows, found.inherited)
      and is_outcome(found, id, proposal.sequence_for(id, saved), state, proposal, @consulted)
  }
}

// Whether the outcomes that `updated` would keep in this state are still true.
pub spec fn Replay.is_safe_in(self, state: State, proposal: Proposal) -> Bool {
  if are_current(@consulted, state) {
    every id, found in @outcomes {
      if state.sequences.row(id) is some(saved) and saved.version == found.version {
        is_outcome(found, id, proposal.sequence_for(id, saved), state, proposal, @consulted)
      }
    }
  }
}

spec fn are_current(consulted: Map<Text, Int>, state: State) -> Bool {
  every name, revision in consulted { state.revision_of(name) == revision }
}

// Whether this is what comes of playing the sequence. It depends on no activity that wasn't
// consulted.
spec fn is_outcome(
  found: Outcome,
  id: Str,
  planned: Sequence,
  state: State,
  proposal: Proposal,
  consulted: Map<Text, Int>,
) -> Bool {
  opaque

  any activities: Dictionary {
    dictionary.is_for(activities, planned, name => proposal.activity_in(state, name))
      and rests_on(activities, planned, consulted)
      and is_play(found, id, planned, activities)
  }
}

spec fn is_play(found: Outcome, id: Str, planned: Sequence, activities: Dictionary) -> Bool {
  opaque

  any place: Place {
    identical(known_play(id, place, planned, found.inherited, activities), some(found))
  }
}

spec fn rests_on(activities: Dictionary, planned: Sequence, consulted: Map<Text, Int>) -> Bool {
  (every step in planned.steps { consulted.has(step.activity) })
    and is_consulted(activities, consulted)
}

spec fn is_consulted(activities: Dictionary, consulted: Map<Text, Int>) -> Bool {
  every name, defined in activities {
    consulted.has(name) and every step in defined.steps { consulted.has(step.activity) }
  }
}

pub fn Replay.new() -> Replay {
  claim every state: State, proposal: Proposal { result.is_safe_in(state, proposal) }

  Replay {}
}

// Returns the replay of these sequences in `state`, and of all that they follow. Each is played
// once at most, and not at all if this replay, of an earlier state and the same proposal, still
// covers it.
pub fn Replay.updated(
  self,
  state: State,
  proposal: Proposal,
  ids: [Text],
  are_followed: Bool = false,
) -> Replay {
  claim if @is_safe_in(state, proposal) { result.is_true_of(state, proposal) }
  claim every id in ids { result.outcomes.has(id) }

  is_usable = @consulted.all((name, revision) => state.revision_of(name) == revision)
  var next = Replay { consulted: if is_usable { @consulted } else { Map() } }
  var activities = Dictionary()
  places = with_earlier(state, proposal, ids, are_followed, except: Outcomes())
  for id, place in places {
    invariant every other: Text {
      next.outcomes.has(other) == (places.has(other) and not _rest.has(other))
    }

    invariant are_current(next.consulted, state)
    invariant if is_usable {
      every name, _ in @consulted { next.consulted.has(name) }
    }

    invariant dictionary.is_loaded(activities, name => proposal.activity_in(state, name))
    invariant is_consulted(activities, next.consulted)
    invariant if @is_safe_in(state, proposal) { next.is_true_of(state, proposal) }

    inherited = handed_on_by(next.outcomes, place.follows)
    if is_usable
        and @outcomes.get(id) is some(found)
        and (found.version == place.version and found.inherited == inherited)
        and (found.handed_on is not none or not place.is_followed) {
      proof outcomes_stay(state, state, proposal, @consulted, next.consulted)
      next.outcomes[id] = found
      continue
    }

    saved = state.sequences.get(id) else panic("only saved sequences are played")
    planned = proposal.sequence_for(id, saved)
    spec consulted = next.consulted
    load(
      edit activities,
      edit next.consulted,
      planned,
      state,
      name => proposal.activity_in(state, name),
    )
    proof outcomes_stay(state, state, proposal, consulted, next.consulted)

    found = play(id, place, planned, inherited, activities)
    proof is_outcome_by(found, id, planned, state, proposal, next.consulted, activities)
    next.outcomes[id] = found
  }

  next
}

// Plays a stored sequence to its end, so that the result has what it hands on.
pub fn Replay.to_end_of(self, state: State, id: Str) -> Replay {
  claim if @is_safe_in(state, :nothing) { result.is_true_of(state, :nothing) }

  @updated(state, :nothing, [id], are_followed: true)
}

// Returns the replay, as they're stored, of all the sequences that this one follows.
pub fn Replay.up_to(self, state: State, planned: Sequence) -> Replay {
  claim if @is_safe_in(state, :nothing) { result.is_true_of(state, :nothing) }

  @to_end_of(state, planned.follows else return Replay {})
}

// Returns what this sequence inherits from those that are stored.
pub fn inherited_by(state: State, planned: Sequence) -> Handover? {
  spec earlier = Replay().up_to(state, planned)
  claim earlier.is_true_of(state, :nothing) and hands_on(earlier.outcomes, planned.follows, result)

  handed_on_by(Replay().up_to(state, planned).outcomes, planned.follows)
}

// Whether each outcome is what comes of playing its sequence as it's stored.
pub spec fn are_as_stored(outcomes: Outcomes, state: State) -> Bool {
  every id, found in outcomes {
    state.sequences.row(id) is some(saved)
      and (if saved.sequence.follows is some(earlier) {
        outcomes.get(earlier)?.handed_on is not none
      })
      and is_stored_play(found, state, id, handed_on_by(outcomes, saved.sequence.follows))
  }
}

spec fn is_stored_play(found: Outcome, state: State, id: Str, inherited: Handover?) -> Bool {
  play_stored(state, id, inherited) returns _
    and identical(play_stored(state, id, inherited), found)
}

// Adds the outcomes of this stored sequence and of all that it follows. It's for the list, which
// asks for one row after another, all of the same state. So it differs from `Replay.updated`:
//
// - For speed, it takes the outcomes that it has as true, since checking and copying them all would
//   make each row slower than the last. So it needs no note of what was consulted.
// - For speed too, it works out what a sequence hands on if any stored one follows it. A later row
//   then never has to play it again.
// - It runs outside `database.read`, so that the list can watch the clock between rows. So it has
//   to use `compute`, to let other requests run.
pub fn add_stored(edit outcomes: Outcomes, request: Request, state: State, id: Str) {
  proved require are_as_stored(outcomes, state)
  claim if succeeds { are_as_stored(outcomes, state) and outcomes.has(id) }

  places = with_earlier(state, :nothing, [id], are_followed: false, except: outcomes)
  for other, place in places {
    invariant are_as_stored(outcomes, state)
    invariant every listed, _ in places { outcomes.has(listed) == not _rest.has(listed) }

    inherited = handed_on_by(outcomes, place.follows)
    outcomes[other] = request.compute(() => play_stored(state, other, inherited))
  }
}

fn play_stored(state: State, id: Str, inherited: Handover?) -> Outcome {
  saved = state.sequences.get(id) else panic("only saved sequences are played")
  is_followed = state.sequences.count_by(it => it.follows, id) > 0
  place = Place { version: saved.version, follows: saved.sequence.follows, is_followed }
  play(id, place, saved.sequence, inherited, state.dictionary_for(saved.sequence))
}

// Where a sequence stands in its chain.
data Place { version: Int, follows: Text?, is_followed: Bool }

spec fn are_places(places: Map<Text, Place>, state: State, proposal: Proposal) -> Bool {
  every id, place in places {
    state.sequences.row(id) is some(saved)
      and place.version == saved.version
      and place.follows == proposal.sequence_for(id, saved).follows
  }
}

// Returns these sequences and all that they follow, each after the one that it follows. It leaves
// out those in `except`, and goes no further back than them.
fn with_earlier(
  state: State,
  proposal: Proposal,
  ids: [Text],
  are_followed: Bool,
  except: Outcomes,
) -> Map<Text, Place> {
  claim are_places(result, state, proposal)
  claim every id in ids { result.has(id) or except.has(id) }
  claim every id, _ in result { not except.has(id) }

  var places = Map<Text, Place>()
  for id in ids {
    add_chain(edit places, state, proposal, id, are_followed, except)
  }

  places
}

fn add_chain(
  edit places: Map<Text, Place>,
  state: State,
  proposal: Proposal,
  id: Str,
  is_followed: Bool,
  except: Outcomes,
) {
  claim places.has(id) or except.has(id)
  claim every other, _ in old places { places.has(other) }
  claim every other, _ in places { (old places).has(other) or not except.has(other) }
  claim if are_places(old places, state, proposal) { are_places(places, state, proposal) }

  if except.has(id) { return }
  if places.has(id) {
    if is_followed { places[id].is_followed = true }
    return
  }

  place = state.sequences.read(id, saved => {
    Place { version: saved.version, follows: proposal.sequence_for(id, saved).follows, is_followed }
  }) else panic("only saved sequences are played")

  if place.follows is some(earlier) {
    // allow(may-not-terminate): a chain, stored or proposed, has passed `chains.bad_link`.
    add_chain(edit places, state, proposal, earlier, is_followed: true, except: except)
  }

  places[id] = place
}

// Adds what the sequence uses, and notes the revision of each activity that's looked up.
fn load(
  edit activities: Dictionary,
  edit consulted: Map<Text, Int>,
  planned: Sequence,
  state: State,
  find: fn(Str) -> Activity?,
) {
  claim if dictionary.is_loaded(old activities, find) {
    dictionary.is_for(activities, planned, find)
  }

  claim if is_consulted(old activities, old consulted) { rests_on(activities, planned, consulted) }
  claim if are_current(old consulted, state) { are_current(consulted, state) }
  claim every name, _ in old consulted { consulted.has(name) }

  looked_up = dictionary.load(edit activities, planned.activities(), find)
  for name in looked_up { consulted[name] = state.revision_of(name) }

  prove every name in looked_up { consulted.has(name) }
  prove every name, _ in old consulted { consulted.has(name) }
  prove every name, defined in activities {
    if is_consulted(old activities, old consulted) {
      consulted.has(name) and every step in defined.steps { consulted.has(step.activity) }
    }
  } by {
    prove if (old activities).get(name) is some(was) { identical(was, defined) }
  }
}

fn play(
  id: Str,
  place: Place,
  planned: Sequence,
  inherited: Handover?,
  activities: Dictionary,
) -> Outcome {
  claim result.version == place.version and identical(result.inherited, inherited)
  claim result.violation == handover.violations(planned, inherited, activities).first()
  claim if result.handed_on is some(next) {
    next == handover.ending(id, planned, inherited, activities).handed_on
  }

  version = place.version
  if place.is_followed {
    Ending { violation, handed_on } = handover.ending(id, planned, inherited, activities)
    Outcome { version, inherited, violation, handed_on }
  } else {
    violation = handover.violations(planned, inherited, activities).first()
    Outcome { version, inherited, violation, handed_on: none }
  }
}

// To a proof, this is none if `play` doesn't return, which lets a spec function call it.
fn known_play(
  id: Str,
  place: Place,
  planned: Sequence,
  inherited: Handover?,
  activities: Dictionary,
) -> Outcome? {
  play(id, place, planned, inherited, activities)
}

// No stale outcome is kept, whatever is saved after the replay is made.
pub proof fn replay_stays_safe(made: Replay, earlier: State, later: State, proposal: Proposal) {
  require made.is_true_of(earlier, proposal) and later.comes_after(earlier)
  claim made.is_safe_in(later, proposal)

  if are_current(made.consulted, later) {
    outcomes_stay(earlier, later, proposal, made.consulted, made.consulted)
  }
}
