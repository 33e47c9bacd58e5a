// Who may do what. Every member may read everything, so this is only about changes.
import error
import ./state { State }

pub fn check_in_team(state: State, member: Str, team: Str) {
  if not state.is_in_team(member, team) {
    fail error.forbidden("Only the team's members may do that.", code: "not_in_team")
  }
}
