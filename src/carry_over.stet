// Writes a sequence's ending into those that directly follow it, so that it can be deleted.
import error
import ./chains
import ./refusals
import ./replay { Replay }
import ./state { State }

// Gives each direct follower what it inherits as a start of its own, or fails if this member can't.
// `early` is a replay of an earlier state, and only what it no longer covers is played.
pub fn to_followers(edit state: State, member: Str, id: Str, early: Replay) {
  followers = chains.followers(state, id)
  if followers.is_empty() { return }

  played = early.updated(state, :nothing, [id], are_followed: true)
  start = match played.handed_on_by(id) {
    some(:start(start)) => start
    some(:failure(only)) => {
      reason = "Its followers have no start to be given, since {only.message}."
      fail refusals.with_reason(error.conflict(code: "earlier_invalid"), reason)
    }
    none => panic("a sequence that's followed hands something on")
  }

  for follower in followers {
    _ = state.sequences.update(follower, saved => {
      // Only its planner can change a sequence, even like this.
      if saved.owner != member {
        reason = "The sequence {follower} follows it, and only {saved.planner} may change that one."
        fail refusals.with_reason(error.conflict(code: "followed"), reason)
      }

      saved.version += 1
      saved.sequence.set_start(start.value)
    })
  }
}
