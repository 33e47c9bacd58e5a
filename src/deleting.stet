// Deletes a sequence. If others follow it, its ending first has to be carried over into them.
import error
import server/http { Request, Response, SignedIn }
import ./access
import ./chains
import ./dictionary { Dictionary }
import ./handover { Handover }
import ./refusals
import ./replay { Replay }
import ./sequence { Sequence, Start }
import ./state { database, SavedSequence, Sequences, State }
import ./turn

pub data Removal is http.Query { carry_over: Bool = false }

// A carry-over takes the steps in turn.stet. It plays just one chain, which stands still once it
// has the turn, so it only has to catch up once.
pub fn delete(caller: SignedIn<Text>, request: Request, id: Str, removal: Removal) -> Response {
  if removal.carry_over and play_ending(caller, request, id, Replay()) is some(early) {
    return turn.hold(() => {
      save_removal(caller, request, id, removal, play_ending(caller, request, id, early) else early)
    })
  }

  save_removal(caller, request, id, removal, Replay())
}

// Returns the replay of the chain up to this sequence's end, or none if there's nothing for the
// caller to carry over.
fn play_ending(caller: SignedIn<Text>, request: Request, id: Str, last: Replay) -> Replay? {
  database.read(request, state => {
    _ = access.own_sequence(state, caller.id, id) catch _ { return none }  // The change refuses it.
    if chains.followers(state, id).is_empty() { return none }
    some(last.to_end_of(state, id))
  })
}

fn save_removal(
  caller: SignedIn<Text>,
  request: Request,
  id: Str,
  removal: Removal,
  early: Replay,
) -> Response {
  database.write(request, caller, (state, tx) => {
    _ = access.own_sequence(state, tx.user_id, id)
    if removal.carry_over { carry_over(edit state, tx.user_id, id, early) }
    check_unfollowed(state, id)
    state.sequences.remove(id)
    http.empty(204)
  })
}

fn check_unfollowed(state: State, id: Str) {
  claim every after: Sequences {
    if succeeds
        and chains.is_removal(after, state.sequences, id)
        and chains.are_sound(state.sequences) {
      chains.are_sound(after)
    }
  } by {
    chains.removing_is_sound(state, after, id)
  }

  if chains.followers(state, id).first() is some(follower) {
    reason = "The sequence {follower} follows it."
    fail refusals.with_reason(error.conflict(code: "followed"), reason)
  }
}

// Gives each direct follower what it inherits as a start of its own, or fails if this member can't.
// `early` is a replay of an earlier state, and only what it no longer covers is played.
fn carry_over(edit state: State, member: Str, id: Str, early: Replay) {
  spec before = old state
  spec latest = early.to_end_of(before, id)
  claim if early.is_safe_in(before, :nothing) and not chains.followers(before, id).is_empty() {
    latest.is_true_of(before, :nothing)
  }

  claim fails == any other: Text {
    chains.is_next(before, other, id)
      and (replay.handed_on_by(latest.outcomes, id) is some(:failure(_))
        or before.sequences.row(other)?.owner != member)
  }

  claim every other: Text {
    if succeeds and chains.is_next(before, other, id) {
      replay.handed_on_by(latest.outcomes, id) is some(:start(start))
        and is_carried(state.sequences.row(other), before.sequences.row(other), start.value)
    }
  }

  claim every other: Text {
    if succeeds and not chains.is_next(before, other, id) {
      identical(state.sequences.row(other), before.sequences.row(other))
    }
  }

  claim if succeeds and chains.are_sound(before.sequences) { chains.are_sound(state.sequences) }

  followers = chains.followers(state, id)
  if followers.is_empty() { return }

  played = early.to_end_of(state, id)
  start = match replay.handed_on_by(played.outcomes, id) {
    some(:start(start)) => start
    some(:failure(only)) => {
      reason = "Its followers have no start to be given, since {only.message}."
      fail refusals.with_reason(error.conflict(code: "earlier_invalid"), reason)
    }
    none => panic("a sequence that's followed hands something on")
  }

  for done, follower in followers {
    invariant every other: Text {
      if followers[..done].has(other) {
        before.sequences.row(other)?.owner == member
          and is_carried(state.sequences.row(other), before.sequences.row(other), start.value)
      } else {
        identical(state.sequences.row(other), before.sequences.row(other))
      }
    }

    _ = state.sequences.update(follower, saved => {
      // Only its planner can change a sequence, even like this.
      if saved.owner != member {
        reason = "The sequence {follower} follows it, and only {saved.planner} may change that one."
        fail refusals.with_reason(error.conflict(code: "followed"), reason)
      }

      saved.version += 1
      saved.sequence.set_start(start.value)
    })
  }

  proof chains.unlinking_is_sound(before.sequences, state.sequences)
}

// Whether the row is as it was, but for its next version and this start in place of `follows`.
spec fn is_carried(after: SavedSequence?, before: SavedSequence?, start: Start) -> Bool {
  (some(now), some(was)) = (after, before) else return false
  (now.owner == was.owner and now.planner == was.planner and now.version == was.version + 1)
    and (now.sequence.title == was.sequence.title
      and identical(now.sequence.steps, was.sequence.steps))
    and now.sequence.follows is none
    and now.sequence.battery == start.battery
    and now.sequence.memory == start.memory
    and identical(now.sequence.states, start.states.value)
}

// A follower that has been carried into plays just as it did, and hands on what it did.
pub proof fn carrying_changes_no_play(
  id: Str,
  now: SavedSequence,
  was: SavedSequence,
  start: Frozen<Start>,
  activities: Dictionary,
) {
  require is_carried(now, was, start.value)
  claim identical(
    handover.opening(now.sequence, none),
    handover.opening(was.sequence, :start(start)),
  )
  claim handover.violations(now.sequence, none, activities)
    == handover.violations(was.sequence, :start(start), activities)
  claim if handover.ending(id, was.sequence, :start(start), activities) returns before {
    if handover.ending(id, now.sequence, none, activities) returns after {
      identical(after, before)
    }
  }
}
