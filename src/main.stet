// The rover activity dictionary: teams define activities, and planners' sequences are checked
// against them. NOTES.md lists the rules that must always hold.
import cores
import semaphore
import settings
import system
import server/auth
import server/config
import server/http
import server/members
import server/saved_state
import server/saved_state_disk
import server/store
import ./accounts
import ./activities
import ./refusals
import ./room
import ./rover_states
import ./sequences
import ./state { Current, CurrentIndexes, database }
import ./teams
import ./turn

// Whatever changes a definition has to hold `turn.Turn`. Our only other semaphore can't stand in
// for it, since `room.within` may run without that. This only covers `put`, so save one with that.
claim before store.Table<Text, Current, store.InMemory, CurrentIndexes>.put(
  _, _, _,
) inside semaphore.with_permit {
  true
}

fn add_routes(edit router: http.Router<Text>) {
  accounts.add_routes(edit router)
  teams.add_routes(edit router)
  rover_states.add_routes(edit router)
  activities.add_routes(edit router)
  sequences.add_routes(edit router)
  router.health("/healthz", () => true)
}

fn sign_in(request: http.SignInRequest) -> auth.SignIn<Text> {
  members.identify_caller(request, database.members())
}

// HOSTS lists the names that the server answers to, and DATA is the folder for its data.
fn main() {
  system.private_file_modes()  // so that this machine's other users can't read what it saves
  host = settings.host("HOST") else "127.0.0.1"
  port = settings.port("PORT") else 8080
  http_config = http.Config { max_body: 65_536, logged_params: ["id", "name"] }

  // Check the settings first, since opening the data may upgrade it, and that can't be undone.
  http_config.validate(host)
  with saved_state.Store = saved_state_disk.open(database),
      turn.Turn = semaphore.Semaphore.new(1),
      room.LargeShare = semaphore.Semaphore.new(1) {
    cores.each(config.core_count(port), _ => {
      http.serve(
        host,
        port,
        http_config,
        sign_in,
        refusals.respond,
        add_routes,
        store: database.upkeep(),
      )
    })
  }
}
