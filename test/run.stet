// Runs the built server on real sockets and files, with the largest inputs that its limits allow.
// Each scene has a server and data of its own, so they may run in any order.
import json
import tasks
import web
import ./support/costly { define_sums, save_costly, time_revision }
import ./support/crowding { define_aim_and_look }
import ./support/driver {
  afresh, call, check, define, delete, delete_all, restarted, save, save_chain, saved_version, sol,
  sol_of,
}
import ./support/listing { pages }

// Whatever makes these sequences costly, no page of either list plays them all, and its pages have
// each one once.
fn check_cut_short(api: web.Client, activity: Str, ids: List<Text>) {
  for mine in [false, true] {
    listed = pages(api, mine).map(page => page.filter(id => ids.has(id)))
    if listed.has(ids) { panic("one page played every sequence of {activity}") }
    if listed.flat_map(page => page) != ids { panic("the pages of {activity} are wrong") }
  }

  delete_all(api, ids.reversed())
}

fn check_costly_list(api: web.Client, activity: Str, steps: Size) {
  check_cut_short(api, activity, save_costly(api, activity, steps))
}

fn costly_lists(api: web.Client) {
  define_sums(api)
  check_costly_list(api, "sums", steps: 1)
  check_cut_short(api, "sums", save_chain(api, 5, "sums", 1, 0))
}

// Fifty activities run for a million seconds each, and use up the battery to the last unit.
fn longest_sequence(api: web.Client) {
  _ = define(api, "heat", `'duration':1000000,'energy':20000000000,'data':7`)
  check_costly_list(api, "heat", steps: 50)
  id = save(api, sol("heat", 50, 0))
  check(
    "the long sequence's violations",
    call(api, "GET", "/sequences/{id}").at("violation_count").int(),
    0,
  )

  last = call(api, "GET", "/sequences/{id}/timeline?interval=1").at("levels").item(1_000_000).json()
  check("the last battery level", json.parse(last).at("battery").int(), 0)
  check("the last memory level", json.parse(last).at("memory").int(), 350)

  report = define(api, "heat", `'duration':1000000,'energy':20000000001`)
  check(
    "the second it breaks",
    report.at("report").at("broken").item(0).at("second").int(),
    999_999,
  )
}

// Ten thousand steps each need and leave 32 states, all with the longest names.
fn widest_sequence(api: web.Client) {
  (value, states) = ("v".repeat(64), List.filled_by(32, i => "s{i}".pad_end(64, '_')))
  for state in states {
    _ = call(api, "PUT", "/states/{state}", "\{'team':'camera','values':['{value}']}")
  }

  each_state = states.map(state => "'{state}':'{value}'").join(",")
  name = "w".repeat(64)
  _ = define(api, name, "'duration':1,'requires':\{{each_state}},'leaves':\{{each_state}}")
  check_costly_list(api, name, steps: 10_000)
  id = save(api, sol(name, 10_000, 0))
  check(
    "the wide sequence's violations",
    call(api, "GET", "/sequences/{id}").at("violation_count").int(),
    320_000,
  )
  check("its end", call(api, "GET", "/sequences/{id}/timeline").at("end").int(), 1)
}

// A revision breaks 300 sequences that each fill a sol, and which use it sixteen levels down.
fn many_sequences(api: web.Client) {
  _ = define(api, "level_16", `'duration':60,'energy':1`)
  for level in reverse 1..16 {
    _ = define(api, "level_{level}", "'steps':[\{'activity':'level_{level + 1}'}]")
  }

  for _ in 0..300 { _ = save(api, sol("level_1", 88, 1_000)) }
  _ = define(api, "level_16", `'duration':60,'energy':1000000000000`)
}

// The report that `many_sequences` made is really on the disk.
fn check_deep_report(api: web.Client) {
  report = call(api, "GET", "/activities/level_16/revisions/2/report")
  check("the sequences checked", report.at("sequences_checked").int(), 300)
  last = report.at("broken").item(299)
  check("the second that the last breaks", last.at("second").int(), 1_000)
  check("its deepest step", last.at("violation").at("trace").item(15).at("step").int(), 0)
}

// Saves 3,000 sols in chains of this length, and returns the best time of three revisions over
// them.
fn time_chains(api: web.Client, length: Int) -> Duration {
  name = "in_chains_of_{length}"
  _ = define(api, name, `'duration':60,'energy':1`)
  _ = tasks.map_index(
    10,
    _ => for _ in 0..300 / length { _ = save_chain(api, length, name, 10, 1_000) },
  )
  best = List.filled_by(3, _ => time_revision(api, name)).sorted()[0]
  report = call(api, "GET", "/activities/{name}/revisions/4/report")
  check("the sols checked", report.at("sequences_checked").int(), 3_000)
  best
}

fn many_chains(api: web.Client) {
  (separate, chained) = (time_chains(api, 1), time_chains(api, 30))
  if chained > separate * 3 {
    panic("a revision took {chained} over chains, and {separate} without")
  }
}

// A hundred followers of 0.8 MB are more than one change may write, so none of them is changed
// until there are fewer.
fn widest_carry_over(api: web.Client) {
  first = save(api, sol_of([]))
  ids = List.filled_by(100, _ => save(api, sol("u".repeat(64), 10_000, 0, first)))
  check("too wide a carry-over's status", delete(api, first, carry_over: true), 413)
  for i in [0, 99] { check("a follower's version", saved_version(api, ids[i]), 1) }

  delete_all(api, ids[50..])
  check("a wide carry-over's status", delete(api, first, carry_over: true), 204)
  for i in [0, 49] {
    check("a follower's new version", saved_version(api, ids[i]), 2)
  }
}

// Thirty sols have ten thousand steps each, and use all but 100,000 units of the battery.
fn longest_chain(api: web.Client) {
  _ = define(api, "drive", `'duration':100,'energy':3333333`)
  _ = define(api, "climb", `'duration':100,'energy':3333344`)
  ids = save_chain(api, 30, "drive", 10_000, 100)
  shown = call(api, "GET", "/sequences/{ids[29]}/timeline")
  check("the last sol's battery", shown.at("lowest_battery").at("battery").int(), 100_000)

  changed = call(api, "PUT", "/sequences/{ids[0]}", sol("climb", 10_000, 100))
  report = changed.at("report")
  check("the followers checked", report.at("sequences_checked").int(), 29)
  check("the followers broken", report.at("broken").items().count(), 1)
  check("the second that the last breaks", report.at("broken").item(0).at("second").int(), 999_999)

  path: Url = "/sequences/{ids[29]}/timeline"
  before = call(api, "GET", path).json()
  check("the longest carry-over's status", delete(api, ids[28], carry_over: true), 204)
  if call(api, "GET", path).json() != before { panic("carrying over changed the last timeline") }
}

// Each of these revisions has a report of 2 MB, which is kept for good. Together they're more than
// the 96 MB that a server with 128 MB lets its data take.
fn many_reports(api: web.Client) {
  fields = define_aim_and_look(api)
  for _ in 0..300 { _ = save(api, sol("look", 1, 0)) }
  for _ in 0..50 { _ = define(api, "aim", fields) }

  last = call(api, "GET", "/activities/aim/revisions/51/report")
  check("the sequences that are still invalid", last.at("still_invalid").items().count(), 300)
}

// Whatever the scene saves, the server has to be able to start again with it.
fn run<E>(folder: Setting, memory: Setting? = none, scene: fn(web.Client) fails E) {
  afresh(folder, memory, scene)
  restarted(folder, _ => {})
}

fn main() {
  run("many_reports", "128M", many_reports)
  run("costly_lists", scene: costly_lists)
  run("longest_sequence", scene: longest_sequence)
  run("widest_sequence", scene: widest_sequence)
  run("many_chains", scene: many_chains)
  run("widest_carry_over", scene: widest_carry_over)
  run("longest_chain", scene: longest_chain)

  afresh("many_sequences", scene: many_sequences)
  restarted("many_sequences", check_deep_report)
}
