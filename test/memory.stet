// Runs the built server short of memory. slow/memory.stet does so at a larger size.
import web
import ./support/crowding {
  beside_saves, check_report, declare_many_states, define_aim_and_look, revise_beside_saves,
  unchanged_states,
}
import ./support/driver { afresh, call, check, define, save, sign_up, sol, sol_of, steps_of }

// Each of these sols changes a state, so none hands on just what it inherited.
fn changing_states(api: web.Client) {
  _ = define(api, "nop", `'duration':1`)
  first = sol_of(steps_of("nop", 1, 0), states: declare_many_states(api))
  bob = sign_up("bob")
  _ = call(api, "POST", "/teams", `{'name':'power'}`)
  _ = call(api, "PUT", "/states/lamp", `{'team':'power','values':['on','off']}`)
  for value in ["on", "off"] {
    _ = define(api, value, "'duration':1,'leaves':\{'lamp':'{value}'}")
  }

  // The sols that head the list come to be the last of their chains, which a page has to play.
  lasts = List.filled_by(40, _ => save(api, sol_of([])))
  root = save(api, first)
  for last in lasts {
    var id = copy root
    for i in 0..14 { id = save(api, sol(["on", "off"][i % 2], 1, 0, id)) }
    _ = call(api, "PUT", "/sequences/{last}", sol_of([], id))
  }

  for count in [1, 6] {
    _ = revise_beside_saves(api, bob, count, "nop", `'duration':2`, checked: 601)
    for reply in beside_saves(api, bob, count, "PUT", "/sequences/{root}", first) {
      check_report(reply.at("report"), checked: 600, invalid: 0)
    }

    check("the pages given", beside_saves(api, bob, count, "GET", "/sequences").size, count)
  }
}

// The report grows with the sols, until there's no room to make or save it.
fn growing_reports(api: web.Client) {
  (bob, fields) = (sign_up("bob"), define_aim_and_look(api))
  var sols = 0
  while sols < 5_000 {
    more = 5 + sols / 4
    for _ in 0..more { _ = save(api, sol("look", 1, 0)) }
    sols += more
    for count in [1, 4] {
      given = revise_beside_saves(api, bob, count, "aim", fields, checked: sols, invalid: sols)
      if sols <= 100 { check("the small reports given", given, count * 2) }
    }
  }
}

fn main() {
  afresh("unchanged", "128M", api => unchanged_states(api, chains: 15))
  afresh("changing", "128M", changing_states)
  afresh("reports", "128M", growing_reports)
}
