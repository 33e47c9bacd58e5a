// The routes that define, revise and show activities.
import error
import json { Json }
import server/http { Request, Response, SignedIn }
import server/verbs { Verbs }
import ./access
import ./activity { Activity }
import ./definition { Definition }
import ./dictionary
import ./impact { Forecast }
import ./limits
import ./names { Name }
import ./paging { Wanted }
import ./refusals
import ./report { Report }
import ./room
import ./sequences
import ./state { Current, database, Revision, State }
import ./teams
import ./turn

pub fn add_routes(edit router: http.Router<Text>) {
  router.read("GET /activities", list)
  router.read("GET /activities/:name", show)
  router.read("GET /activities/:name/revisions/:number", show_revision)
  router.read("GET /activities/:name/revisions/:number/report", show_report)

  // These play every sequence that uses the activity, and the others in their chains.
  router.with(http.Options { ..limits.playing, max_body: limits.max_definition }, group => {
    group.read("POST /activities/:name/preview", preview)
    group.write("PUT /activities/:name", revise)
  })
}

data Summary is Json { name: Text, team: Text, revision: Int, description: Text }
data ActivityList is Json { activities: List<Summary>, next: Text? }

data RevisionView is Json {
  name: Text,
  revision: Int,
  author: Text,
  saved_at: Moment,
  definition: Definition,
}

fn list(_: SignedIn<Text>, request: Request, wanted: Wanted) -> ActivityList {
  database.read(request, state => {
    page = state.activities.all().page(wanted.from, wanted.limit, (name, current) => {
      Definition { team, description, .. } = current.definition
      Summary { name, team, revision: current.revision, description }
    })

    ActivityList { activities: page.items, next: page.next }
  })
}

fn show(caller: SignedIn<Text>, request: Request, name: Name) -> RevisionView {
  show_revision(caller, request, name, error.found(database.state().activities.get(name)).revision)
}

fn show_revision(_: SignedIn<Text>, request: Request, name: Name, number: Int) -> RevisionView {
  saved = database.read(request, state => error.found(state.revisions.get((name, number))))
  author = teams.member_name(database.members(), saved.author)
  RevisionView {
    name,
    revision: number,
    author,
    saved_at: saved.saved_at,
    definition: saved.definition,
  }
}

fn show_report(_: SignedIn<Text>, request: Request, name: Name, number: Int) -> Report {
  database.read(request, state => error.found(state.reports.get((name, number))))
}

// `based_on` is the revision that the author started from, or 0 for a new activity. It keeps them
// from undoing a teammate's work unawares.
data Basis { based_on: Int? = none }
Basis is http.Query { null_is_none = false }  // An empty value mustn't turn the check off.

// Returns the activity as it would be, or fails if this member can't save it.
fn propose(state: State, member: Str, name: Str, basis: Basis, written: Definition) -> Activity {
  current = state.activities.get(name)
  access.check_owner(state, member, written.team, current?.definition.team)
  latest = current?.revision else 0
  if basis.based_on is some(number) and number != latest {
    fail error.conflict("The latest revision is {latest}.", code: "not_latest")
  }

  {
    proposed = activity.compile(written, latest + 1)
    dictionary.check_fits(name, proposed, part => state.activity(part), of => state.values_of(of))
    proposed
  } catch invalid {
    fail refusals.bad_input(invalid)
  }
}

fn preview(
  caller: SignedIn<Text>,
  request: Request,
  name: Name,
  basis: Basis,
  written: Definition,
) -> Response {
  limits.check_as_read(written, limits.max_definition)
  room.within(
    () => database.read(request, state => {
      json.encode(Forecast().report(state, name, propose(state, caller.id, name, basis, written)))
    }),
    body => http.json(200, body),
  )
}

data Revised is Json { name: Text, revision: Int, report: Report }

fn revise(
  caller: SignedIn<Text>,
  request: Request,
  name: Name,
  basis: Basis,
  written: Definition,
) -> Response {
  limits.check_as_read(written, limits.max_definition)
  turn.save_with_forecast(
    request,
    propose: state => :activity(name, propose(state, caller.id, name, basis, written)),
    redo_other_work: () => (),
    save: (forecast, _) => database.write(request, caller, (state, tx) => {
      proposed = propose(state, tx.user_id, name, basis, written)
      (revision, effects) = (proposed.revision, forecast.report(state, name, proposed))
      state.activities.put(name, Current { revision, definition: written })
      state.revisions.insert((name, revision), Revision {
        definition: written,
        author: tx.user_id,
        saved_at: tx.now,
      })

      state.reports.insert((name, revision), effects)
      http.json_of(if revision == 1 { 201 } else { 200 }, Revised {
        name,
        revision,
        report: effects,
      })
    }),
  )
}
