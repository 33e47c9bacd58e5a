// The routes for instrument teams.
import error
import json { Json }
import server/http { Created, Reply, Request, Response, SignedIn }
import server/members { Members }
import server/verbs { Verbs }
import ./names { Name }
import ./state { database, Team }

pub fn add_routes(edit router: http.Router<Text>) { router.write("POST /teams", create) }

data NewTeam is Json { name: Name }
data TeamView is Json { name: Text, members: List<Text> }

fn view(name: Str, team: Team, accounts: Members) -> TeamView {
  TeamView { name, members: team.members.map(id => member_name(accounts, id)) }
}

pub fn member_name(accounts: Members, id: Str) -> Text {
  accounts.get(id)?.name else panic("accounts are never removed")
}

fn create(caller: SignedIn<Text>, request: Request, new: NewTeam) -> Response {
  database.write(request, caller, (state, tx) => {
    if state.teams.has(new.name) { fail error.conflict("A team has that name.", code: "taken") }

    team = Team { founder: tx.user_id, members: [tx.user_id] }
    state.teams.insert(new.name, team)
    Created(view(new.name, team, tx.members)).respond()
  })
}
