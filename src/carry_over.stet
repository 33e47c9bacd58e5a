// Writes a sequence's ending into those that directly follow it, so that it can be deleted.
import error
import ./chains
import ./dictionary { Dictionary }
import ./handover { Handover }
import ./refusals
import ./replay { Replay }
import ./sequence { Sequence, Start }
import ./state { SavedSequence, State }

// Gives each direct follower what it inherits as a start of its own, or fails if this member can't.
// `early` is a replay of an earlier state, and only what it no longer covers is played.
pub fn to_followers(edit state: State, member: Str, id: Str, early: Replay) {
  spec before = old state
  spec latest = early.updated(before, :nothing, [id], are_followed: true)
  claim if early.is_safe_in(before, :nothing) and not chains.followers(before, id).is_empty() {
    latest.is_true_of(before, :nothing)
  }

  claim fails == any other: Text {
    chains.is_next(before, other, id)
      and (latest.handed_on_by(id) is some(:failure(_))
        or before.sequences.row(other)?.owner != member)
  }

  claim every other: Text {
    if succeeds and chains.is_next(before, other, id) {
      latest.handed_on_by(id) is some(:start(start))
        and is_carried(state.sequences.row(other), before.sequences.row(other), start.value)
    }
  }

  claim every other: Text {
    if succeeds and not chains.is_next(before, other, id) {
      identical(state.sequences.row(other), before.sequences.row(other))
    }
  }

  claim if succeeds and chains.are_sound(before.sequences) { chains.are_sound(state.sequences) }

  followers = chains.followers(state, id)
  if followers.is_empty() { return }

  played = early.updated(state, :nothing, [id], are_followed: true)
  start = match played.handed_on_by(id) {
    some(:start(start)) => start
    some(:failure(only)) => {
      reason = "Its followers have no start to be given, since {only.message}."
      fail refusals.with_reason(error.conflict(code: "earlier_invalid"), reason)
    }
    none => panic("a sequence that's followed hands something on")
  }

  for done, follower in followers {
    invariant every other: Text {
      if followers[..done].has(other) {
        before.sequences.row(other)?.owner == member
          and is_carried(state.sequences.row(other), before.sequences.row(other), start.value)
      } else {
        identical(state.sequences.row(other), before.sequences.row(other))
      }
    }

    _ = state.sequences.update(follower, saved => {
      // Only its planner can change a sequence, even like this.
      if saved.owner != member {
        reason = "The sequence {follower} follows it, and only {saved.planner} may change that one."
        fail refusals.with_reason(error.conflict(code: "followed"), reason)
      }

      saved.version += 1
      saved.sequence.set_start(start.value)
    })
  }

  proof chains.unlinking_is_sound(before.sequences, state.sequences)
}

// Whether the row is as it was, but for its next version and this start in place of `follows`.
spec fn is_carried(after: SavedSequence?, before: SavedSequence?, start: Start) -> Bool {
  (some(now), some(was)) = (after, before) else return false
  (now.owner == was.owner and now.planner == was.planner and now.version == was.version + 1)
    and (now.sequence.title == was.sequence.title
      and identical(now.sequence.steps, was.sequence.steps))
    and now.sequence.follows is none
    and now.sequence.battery == start.battery
    and now.sequence.memory == start.memory
    and identical(now.sequence.states, start.states.value)
}

// A follower that has been carried into plays just as it did, and hands on what it did.
pub proof fn carrying_changes_no_play(
  id: Str,
  now: SavedSequence,
  was: SavedSequence,
  start: Frozen<Start>,
  activities: Dictionary,
) {
  require is_carried(now, was, start.value)
  claim identical(
    handover.opening(now.sequence, none),
    handover.opening(was.sequence, :start(start)),
  )
  claim handover.violations(now.sequence, none, activities)
    == handover.violations(was.sequence, :start(start), activities)
  claim if handover.ending(id, was.sequence, :start(start), activities) returns before {
    if handover.ending(id, now.sequence, none, activities) returns after {
      identical(after, before)
    }
  }
}
