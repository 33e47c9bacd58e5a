// Reads the largest sequences and definitions from the built server, and sends them back.
import web
import ./support/driver { afresh, call, check, define, send, sol }

fn sol_of(steps: [Text]) -> Text { sol("", 0, 0, none).replace("[]", "[{steps.join(",")}]") }

// Reads what's at this path, sends back its `part`, and checks that its `number` goes up by one.
fn send_back(api: web.Client, path: Url, part: Str, number: Str) {
  shown = call(api, "GET", path)
  saved = call(api, "PUT", path, shown.at(part).json())
  check("the new {number}", saved.at(number).int(), shown.at(number).int() + 1)
}

// Each of these is read back larger than it was written, with the fields that it left out.
fn short_forms(api: web.Client) {
  names = List.filled_by(14, i => "'parameter_number_{i.zero_pad(2)}'")
  parameters = names.map(name => "{name}:\{'type':'integer'}").join(",")
  _ = define(api, "big", "'duration':1,'parameters':\{{parameters}}")
  _ = define(api, "nop", `'duration':1`)
  big = "'activity':'big','arguments':\{{names.map(name => "{name}:1").join(",")}}"

  steps =
    List.filled_by(10_000, i => "\{{if i < 4_750 { big } else { "'activity':'nop'" }},'at':{i}}")
  id = call(api, "POST", "/sequences", sol_of(steps)).at("id").text()
  send_back(api, "/sequences/{id}", "sequence", "version")

  _ = define(api, "many", "'steps':[{List.filled(175, "\{{big}}").join(",")}]")
  send_back(api, "/activities/many", "definition", "revision")

  all_big = sol_of(List.filled_by(10_000, i => "\{{big},'at':{i}}"))
  check("too large a sequence's status", send(api, "POST", "/sequences", all_big).status, 413)
}

fn main() { afresh("sizes", "1G", short_forms) }
