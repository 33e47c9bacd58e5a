// What the scripts in test/ and slow/ share. The program's path is in PROGRAM, and its address is
// in URL.
import exec
import json
import settings
import web

// Starts the server on this folder of data, and waits until it says that it's ready.
fn start(folder: Setting, memory: Setting?) -> exec.Child {
  var variables: List<exec.EnvVar> = [exec.EnvVar { name: "DATA", value: folder }]
  if memory is some(value) { variables.push(exec.EnvVar { name: "STET_MEMORY", value }) }

  program = settings.program("PROGRAM") else panic("PROGRAM isn't set")
  options = exec.Start {
    output: :pipe,
    error: :inherit,
    settings: variables,
    overrides: exec.any_environment(),
  }

  :started(server) = exec.start(program, options) else panic("the server didn't start")
  if Exec.stream(server, :output)?.next() is none { panic("the server didn't start") }
  server
}

// A body's JSON is written with single quotes.
pub fn send(api: web.Client, method: Str, path: Url, body: Str = "") -> web.Response {
  bytes = body.replace("'", "\"").into_bytes()
  sent: web.Body = if body.is_empty() { :empty } else { :bytes("application/json", bytes) }
  request = web.Request { method, body: sent, timeout: 2m, max_body: 200_000_000 }
  :response(reply) = api.send(path, request) else panic("{method} {path} got no reply")
  reply
}

// Panics unless the status is 2xx.
pub fn call(api: web.Client, method: Str, path: Url, body: Str = "") -> json.Doc {
  reply = send(api, method, path, body)
  if reply.status is not 200..=299 { panic("{method} {path} got {reply.status}") }
  json.parse(reply.body)
}

pub fn sign_up(name: Str) -> web.Client { sign_in("/join", name) }

fn sign_in(route: Url, name: Str) -> web.Client {
  url = settings.url("URL") else panic("URL isn't set")
  var api = web.Client { site: web.site(url) }
  reply = call(api, "POST", route, "\{'name':'{name}','password':'a long password'}")
  api.auth = web.bearer_from_secret(reply.at("token").text(), url)
  api
}

// Runs `scene` on a server with no data yet, as Ann, who has the team "camera". It then kills the
// server. Without `memory`, the server may use the whole machine's.
pub fn afresh<E>(folder: Setting, memory: Setting? = none, scene: fn(web.Client) fails E) {
  server = start(folder, memory)
  api = sign_up("ann")
  _ = call(api, "POST", "/teams", `{'name':'camera'}`)
  scene(api)
  _ = exec.stop(server, :kill, 0s)
}

// Runs `scene` as Ann on a server that starts with what `afresh` left. It then has to stop cleanly.
pub fn restarted<E>(folder: Setting, scene: fn(web.Client) fails E) {
  server = start(folder, none)
  scene(sign_in("/login", "ann"))
  if exec.stop(server, :term, 10s) is not :exited(0) { panic("the server didn't stop cleanly") }
}

pub fn define(api: web.Client, name: Str, fields: Str) -> json.Doc {
  call(api, "PUT", "/activities/{name}", "\{'team':'camera',{fields}}")
}

// A sequence with these steps. Unless it follows another, it starts with the largest battery and
// memory there are, and with `states`, each of which is a member of a JSON object.
pub fn sol_of(steps: [Text], follows: Text? = none, states: [Text] = []) -> Text {
  own = `'battery':{'capacity':1000000000000,'initial':1000000000000},`
    + `'memory':{'capacity':1000000000000}`
    + if states.is_empty() { "" } else { ",'states':\{{states.join(",")}}" }
  opening = follows.map(id => "'follows':'{id}'") else own
  "\{'title':'Sol',{opening},'steps':[{steps.join(",")}]}"
}

// `count` steps of one activity, `gap` seconds apart.
pub fn steps_of(activity: Str, count: Size, gap: Int) -> List<Text> {
  List.filled_by(count, i => "\{'activity':'{activity}','at':{i * gap}}")
}

// A sequence of just such steps.
pub fn sol(activity: Str, count: Size, gap: Int, follows: Text? = none) -> Text {
  sol_of(steps_of(activity, count, gap), follows)
}

// Returns the new sequence's id.
pub fn save(api: web.Client, body: Str) -> Text {
  call(api, "POST", "/sequences", body).at("id").text()
}

pub fn save_chain(
  api: web.Client,
  length: Int,
  activity: Str,
  steps: Size,
  gap: Int,
) -> List<Text> {
  var ids = List<Text>()
  for _ in 0..length { ids.push(save(api, sol(activity, steps, gap, ids.last()))) }
  ids
}

pub fn saved_version(api: web.Client, id: Str) -> Int {
  call(api, "GET", "/sequences/{id}").at("version").int()
}

// Returns the reply's status.
pub fn delete(api: web.Client, id: Str, carry_over: Bool) -> Int {
  request = web.Request { method: "DELETE", timeout: 2m }
  :response(reply) =
    api.send("/sequences/{id}?carry_over={carry_over}", request) else panic("a delete got no reply")
  reply.status
}

pub fn check(what: Str, found: Int, expected: Int) {
  if found != expected { panic("{what} is {found}, and not {expected}") }
}

pub fn delete_all(api: web.Client, ids: [Text]) {
  for id in ids {
    _ = api.request("/sequences/{id}", web.Request { method: "DELETE" })
  }
}
