// Sets up and makes requests that need much memory, while another planner saves sequences.
import json
import tasks
import web
import ./driver { call, check, define, save, send, sign_up, sol, sol_of, steps_of }

// Declares 1,000 states with the longest names, and returns a start's setting of each.
pub fn declare_many_states(api: web.Client) -> List<Text> {
  value = "v".repeat(64)
  List.filled_by(1_000, i => {
    state = "s{i}".pad_end(64, '_')
    _ = call(api, "PUT", "/states/{state}", "\{'team':'camera','values':['{value}']}")
    "'{state}':'{value}'"
  })
}

// Defines "aim", and "look", which passes it a number. Returns the fields of a revision of "aim"
// that takes one of 100 long words instead, so that each sol that looks adds 7 KB to its report.
pub fn define_aim_and_look(api: web.Client) -> Text {
  _ = define(api, "aim", `'duration':1,'parameters':{'at':{'type':'integer'}}`)
  _ = define(api, "look", `'steps':[{'activity':'aim','arguments':{'at':1}}]`)
  choices = List.filled_by(100, i => "'{"c{i}".pad_end(64, '_')}'").join(",")
  "'duration':1,'parameters':\{'at':\{'type':'choice','choices':[{choices}]}}"
}

// Sends `count` copies of a request at once, while Bob goes on saving. Each has to get 200 or 503,
// and none of Bob's saves may fail. Returns the replies of those that got 200.
pub fn beside_saves(
  api: web.Client,
  bob: web.Client,
  count: Size,
  method: Str,
  path: Url,
  body: Str = "",
) -> List<json.Doc> {
  (replies, _) = tasks.race(
    () => tasks.map_index(count, _ => send(api, method, path, body)),
    () => while not tasks.is_canceled() {
      saved = tasks.uncanceled(2m, () => send(bob, "POST", "/sequences", sol_of([])))
      check("the status of Bob's save", saved.status, 201)
      _ = tasks.sleep(10ms)
    },
  )
  for reply in replies {
    if reply.status is not 200 | 503 { panic("{method} {path} got {reply.status}") }
  }

  replies.filter(reply => reply.status == 200).map(reply => json.parse(reply.body))
}

// Previews and then revises an activity with these fields. Each report has to cover `checked`
// sequences, of which `invalid` are invalid, and a revision that gets 503 mustn't be saved. Returns
// how many of the requests got a report.
pub fn revise_beside_saves(
  api: web.Client,
  bob: web.Client,
  count: Size,
  activity: Str,
  fields: Str,
  checked: Int,
  invalid: Int = 0,
) -> Int {
  body = "\{'team':'camera',{fields}}"
  before = call(api, "GET", "/activities/{activity}").at("revision").int()
  previews = beside_saves(api, bob, count, "POST", "/activities/{activity}/preview", body)
  revisions = beside_saves(api, bob, count, "PUT", "/activities/{activity}", body)
  for reply in previews { check_report(reply.root(), checked, invalid) }
  for reply in revisions { check_report(reply.at("report"), checked, invalid) }

  after = call(api, "GET", "/activities/{activity}").at("revision").int()
  check("the number of revisions saved", after - before, revisions.size)
  previews.size + revisions.size
}

pub fn check_report(report: json.Node, checked: Int, invalid: Int) {
  check("the sequences checked", report.at("sequences_checked").int(), checked)
  listed = report.at("broken").items().count() + report.at("still_invalid").items().count()
  check("the invalid sequences", listed, invalid)
}

// Previews and revises an activity over chains of 30, which hand on 1,000 states unchanged.
pub fn unchanged_states(api: web.Client, chains: Int) {
  _ = define(api, "nop", `'duration':1`)
  first = sol_of(steps_of("nop", 1, 0), states: declare_many_states(api))
  for _ in 0..chains {
    var id = save(api, first)
    for _ in 1..30 { id = save(api, sol("nop", 1, 0, id)) }
  }

  given = revise_beside_saves(api, sign_up("bob"), 1, "nop", `'duration':2`, checked: chains * 30)
  check("the reports given", given, 2)
}
