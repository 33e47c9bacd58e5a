// Who may do what. Every member may read everything, so this is only about changes.
import error
import ./state { SavedSequence, State }

pub fn check_in_team(state: State, member: Str, team: Str) {
  if not state.is_in_team(member, team) {
    fail error.forbidden("Only the team's members may do that.", code: "not_in_team")
  }
}

// Checks that a member may save a state or an activity for `team`. `owner` is the team that has it
// now, if it exists.
pub fn check_owner(state: State, member: Str, team: Str, owner: Str?) {
  check_in_team(state, member, owner else team)
  if owner is some(current) and current != team {
    fail error.conflict("It can't be moved to another team.", code: "other_team")
  }
}

pub fn own_sequence(state: State, member: Str, id: Str) -> SavedSequence {
  saved = error.found(state.sequences.get(id))
  if saved.owner != member {
    fail error.forbidden("Only its planner may do that.", code: "not_yours")
  }

  saved
}
