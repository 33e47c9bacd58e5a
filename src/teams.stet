// The routes for instrument teams.
import error
import json { Json }
import server/http { Created, Reply, Request, Response, SignedIn }
import server/members { Members }
import server/verbs { Verbs }
import ./access
import ./names { Name }
import ./paging { Wanted }
import ./state { database, Team }

pub fn add_routes(edit router: http.Router<Text>) {
  router.read("GET /teams", list)
  router.write("POST /teams", create)
  router.write("PUT /teams/:name/members/:member", add_member)
  router.write("DELETE /teams/:name/members/:member", remove_member)
}

data NewTeam is Json { name: Name }
data TeamView is Json { name: Text, members: List<Text> }
data TeamList is Json { teams: List<TeamView>, next: Text? }

fn view(name: Str, team: Team, accounts: Members) -> TeamView {
  TeamView { name, members: team.members.map(id => member_name(accounts, id)) }
}

pub fn member_name(accounts: Members, id: Str) -> Text {
  accounts.get(id)?.name else panic("accounts are never removed")
}

fn list(_: SignedIn<Text>, request: Request, wanted: Wanted) -> TeamList {
  page = database.read(request, state => {
    state.teams.all().page(wanted.from, wanted.limit, (name, team) => (name, team))
  })

  accounts = database.members()  // This is read last, so it has everyone whom the teams name.
  TeamList { teams: page.items.map(((name, team)) => view(name, team, accounts)), next: page.next }
}

fn create(caller: SignedIn<Text>, request: Request, new: NewTeam) -> Response {
  database.write(request, caller, (state, tx) => {
    if state.teams.has(new.name) { fail error.conflict("A team has that name.", code: "taken") }

    team = Team { founder: tx.user_id, members: [tx.user_id] }
    state.teams.insert(new.name, team)
    Created(view(new.name, team, tx.members)).respond()
  })
}

fn add_member(caller: SignedIn<Text>, request: Request, name: Str, member: Str) -> Response {
  change_members(caller, request, name, member, true)
}

fn remove_member(caller: SignedIn<Text>, request: Request, name: Str, member: Str) -> Response {
  change_members(caller, request, name, member, false)
}

fn change_members(
  caller: SignedIn<Text>,
  request: Request,
  name: Str,
  member: Str,
  belongs: Bool,
) -> Response {
  database.write(request, caller, (state, tx) => {
    var team = error.found(state.teams.get(name))
    access.check_in_team(state, tx.user_id, name)

    // Members are trusted, so an e-mail address is just a name, and needs no confirming.
    id = error.found(tx.members.any_by_name(member)).id
    if belongs {
      _ = team.members.push_unique(id)
    } else {
      team.members.retain(other => other != id)
    }

    state.teams.put(name, team)
    http.json_of(200, view(name, team, tx.members))
  })
}
