// Saves sequences that take long to play, and times a revision over them.
import web
import ./driver { call, define, save, sol }

// One step of "sums" has 12 million additions to work out.
pub fn define_sums(api: web.Client) {
  _ = define(api, "tick", `'duration':1`)
  sum = List.filled(250, "n").join("+")
  steps = List.filled(100, "\{'activity':'tick','repeat':'{sum}'}").join(",")
  parameters = `'parameters':{'n':{'type':'integer','default':0}}`
  _ = define(api, "sum", "{parameters},'duration':1,'steps':[{steps}]")
  _ = define(api, "sums", `'steps':[{'activity':'sum','repeat':500}]`)
}

// Saves copies of a sequence that take at least 1.5 s to play between them, and returns their ids.
pub fn save_costly(api: web.Client, activity: Str, steps: Size) -> List<Text> {
  started = Clock.monotonic()
  var ids = List<Text>()
  while ids.size < 4 or Clock.monotonic() - started < 1.5s {
    ids.push(save(api, sol(activity, steps, 0)))
  }

  ids
}

// Saves an activity again as it is, and returns how long that took.
pub fn time_revision(api: web.Client, name: Str) -> Duration {
  definition = call(api, "GET", "/activities/{name}").at("definition").json()
  started = Clock.monotonic()
  _ = call(api, "PUT", "/activities/{name}", definition)
  Clock.monotonic() - started
}
