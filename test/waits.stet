// Checks that small writes to the built server aren't held up while others play costly sequences.
import tasks
import web
import ./support/costly { define_sums, save_costly, time_revision }
import ./support/driver {
  afresh, call, check, define, delete, save, save_chain, saved_version, sol,
}

// Makes small writes until each of these has a second version, and returns the longest one's time.
fn longest_wait<E>(api: web.Client, names: [Text], version_of: fn(Str) -> Int fails E) -> Duration {
  var longest = 0s
  for name in names {
    while version_of(name) < 2 {
      started = Clock.monotonic()
      _ = call(api, "PUT", "/teams/camera/members/ann")
      longest = max(longest, Clock.monotonic() - started)
      _ = tasks.sleep(50ms)
    }
  }

  longest
}

// Each of these revisions outdates what the others have worked out. Other writers don't have to
// wait while the sequences are played again, which takes as long as the quickest revision does.
fn revisions_at_once(api: web.Client) {
  define_sums(api)
  _ = save_costly(api, "sums", 1)
  names: List<Text> = ["tick", "sum", "sums"]
  (waited, times) = tasks.all(
    () => longest_wait(
      api,
      names,
      name => call(api, "GET", "/activities/{name}").at("revision").int(),
    ),
    () => tasks.map(names, name => time_revision(api, name)),
  )
  if times.any(time => waited > time / 2) { panic("a write waited {waited} for revisions") }
}

// Defines "warm", and saves a chain of three empty sols and then four costly ones that use it.
fn save_costly_chain(api: web.Client) -> List<Text> {
  _ = define(api, "warm", `'duration':1000000,'energy':7,'data':7`)
  var ids = save_chain(api, 3, "warm", 0, 0)
  for _ in 0..4 { ids.push(save(api, sol("warm", 40, 0, ids.last()))) }
  ids
}

// Like `revisions_at_once`, for changes to the first three sols of a costly chain.
fn changes_at_once(api: web.Client) {
  ids = save_costly_chain(api)
  (waited, times) = tasks.all(
    () => longest_wait(api, ids[..3], id => saved_version(api, id)),
    () => tasks.map_index(3, i => {
      started = Clock.monotonic()
      _ = call(api, "PUT", "/sequences/{ids[i]}", sol("warm", 1, 0, ids.get(i - 1)))
      Clock.monotonic() - started
    }),
  )
  if times.any(time => waited > time / 2) { panic("a write waited {waited} for changes") }
}

// Other writers don't have to wait while a carry-over plays a costly chain. The write here is a
// plain delete of the same sol, which is refused until the sol is gone.
fn costly_carry_over(api: web.Client) {
  id = save_costly_chain(api)[5]
  (waited, time) = tasks.all(
    () => {
      var longest = 0s
      loop {
        started = Clock.monotonic()
        status = delete(api, id, carry_over: false)
        longest = max(longest, Clock.monotonic() - started)
        if status != 409 { return longest }
        _ = tasks.sleep(20ms)
      }
    },
    () => {
      started = Clock.monotonic()
      check("a costly carry-over's status", delete(api, id, carry_over: true), 204)
      Clock.monotonic() - started
    },
  )
  if waited > time / 2 { panic("a write waited {waited} for a carry-over") }
}

fn main() {
  afresh("revisions", scene: revisions_at_once)
  afresh("changes", scene: changes_at_once)
  afresh("carry_over", scene: costly_carry_over)
}
