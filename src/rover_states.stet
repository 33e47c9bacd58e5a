// The routes for the rover's states, such as "arm", which is "stowed" or "deployed". They're
// declared so that a misspelled one is refused, where otherwise it would quietly affect nothing.
import error
import json { Json }
import server/http { Request, Response, SignedIn }
import server/verbs { Verbs }
import ./access
import ./names { Choices, Name }
import ./paging { Wanted }
import ./state { database, RoverState }

pub fn add_routes(edit router: http.Router<Text>) {
  router.read("GET /states", list)
  router.write("PUT /states/:name", declare)
}

data Declaration is Json { team: Name, values: Choices }
data StateView is Json { name: Text, team: Text, values: List<Name> }
data StateList is Json { states: List<StateView>, next: Text? }

fn view(name: Str, declared: RoverState) -> StateView {
  StateView { name, team: declared.team, values: declared.values }
}

fn list(_: SignedIn<Text>, request: Request, wanted: Wanted) -> StateList {
  database.read(request, state => {
    page = state.rover_states.all().page(wanted.from, wanted.limit, (name, row) => view(name, row))
    StateList { states: page.items, next: page.next }
  })
}

fn declare(caller: SignedIn<Text>, request: Request, name: Name, new: Declaration) -> Response {
  database.write(request, caller, (state, tx) => {
    existing = state.rover_states.get(name)
    access.check_owner(state, tx.user_id, new.team, existing?.team)
    declared = RoverState { team: new.team, values: new.values }
    if existing is some(earlier) and not declared.keeps_values_of(earlier) {
      fail error.conflict(
        "A state's values can be added to, but not removed.",
        code: "value_removed",
      )
    }

    state.rover_states.put(name, declared)
    http.json_of(if existing is none { 201 } else { 200 }, view(name, declared))
  })
}
