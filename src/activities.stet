// The routes that define, revise and show activities.
import error
import json { Json }
import server/http { Request, Response, SignedIn }
import server/members { Members }
import server/verbs { Verbs }
import ./access
import ./activity { Activity }
import ./definition { Definition }
import ./dictionary
import ./names { Name }
import ./paging { Wanted }
import ./refusals
import ./state { Current, database, Revision, State }
import ./teams

pub fn add_routes(edit router: http.Router<Text>) {
  router.read("GET /activities", list)
  router.read("GET /activities/:name", show)
  router.read("GET /activities/:name/revisions/:number", show_revision)
  router.write("PUT /activities/:name", revise)
}

data Summary is Json { name: Text, team: Text, revision: Int, description: Text }
data ActivityList is Json { activities: List<Summary>, next: Text? }

data RevisionView is Json {
  name: Text,
  revision: Int,
  author: Text,
  saved_at: Moment,
  definition: Definition,
}

fn view(name: Str, number: Int, saved: Revision, accounts: Members) -> RevisionView {
  RevisionView {
    name,
    revision: number,
    author: teams.member_name(accounts, saved.author),
    saved_at: saved.saved_at,
    definition: saved.definition,
  }
}

fn list(_: SignedIn<Text>, request: Request, wanted: Wanted) -> ActivityList {
  database.read(request, state => {
    page = state.activities.all().page(wanted.from, wanted.limit, (name, current) => {
      Definition { team, description, .. } = current.definition
      Summary { name, team, revision: current.revision, description }
    })

    ActivityList { activities: page.items, next: page.next }
  })
}

fn show(caller: SignedIn<Text>, request: Request, name: Name) -> RevisionView {
  show_revision(caller, request, name, error.found(database.state().activities.get(name)).revision)
}

fn show_revision(_: SignedIn<Text>, request: Request, name: Name, number: Int) -> RevisionView {
  saved = database.read(request, state => error.found(state.revisions.get((name, number))))
  view(name, number, saved, database.members())
}

// `based_on` is the revision that the author started from, or 0 for a new activity. It keeps them
// from undoing a teammate's work unawares.
data Basis is http.Query { based_on: Int? = none }

// Returns the activity as it would be, or fails if this member can't save it.
fn propose(state: State, member: Str, name: Str, basis: Basis, written: Definition) -> Activity {
  current = state.activities.get(name)
  access.check_owner(state, member, written.team, current?.definition.team)
  latest = current?.revision else 0
  if basis.based_on is some(number) and number != latest {
    fail error.conflict("The latest revision is {latest}.", code: "not_latest")
  }

  {
    proposed = activity.compile(written, latest + 1)
    dictionary.check_fits(name, proposed, part => state.activity(part), of => state.values_of(of))
    proposed
  } catch invalid {
    fail refusals.bad_input(invalid)
  }
}

fn revise(
  caller: SignedIn<Text>,
  request: Request,
  name: Name,
  basis: Basis,
  written: Definition,
) -> Response {
  database.write(request, caller, (state, tx) => {
    revision = propose(state, tx.user_id, name, basis, written).revision
    saved = Revision { definition: written, author: tx.user_id, saved_at: tx.now }
    state.activities.put(name, Current { revision, definition: written })
    state.revisions.insert((name, revision), saved)
    http.json_of(if revision == 1 { 201 } else { 200 }, view(name, revision, saved, tx.members))
  })
}
