// Reads the largest sequences and definitions from the built server, and sends them back.
import web
import ./support/driver { afresh, call, check, define, save, send, sol_of }

// Reads what's at this path, sends back its `part`, and checks that its `number` goes up by one.
fn send_back(api: web.Client, path: Url, part: Str, number: Str) {
  shown = call(api, "GET", path)
  saved = call(api, "PUT", path, shown.at(part).json())
  check("the new {number}", saved.at(number).int(), shown.at(number).int() + 1)
}

// Each of these is read back larger than it was written, with the fields that it left out.
fn short_forms(api: web.Client) {
  names = List.filled_by(14, i => "'parameter_number_{i.zero_pad(2)}'")
  parameters = names.map(name => "{name}:\{'type':'integer'}").join(",")
  _ = define(api, "big", "'duration':1,'parameters':\{{parameters}}")
  _ = define(api, "nop", `'duration':1`)
  big = "'activity':'big','arguments':\{{names.map(name => "{name}:1").join(",")}}"

  steps =
    List.filled_by(10_000, i => "\{{if i < 4_750 { big } else { "'activity':'nop'" }},'at':{i}}")
  id = save(api, sol_of(steps))
  send_back(api, "/sequences/{id}", "sequence", "version")

  _ = define(api, "many", "'steps':[{List.filled(175, "\{{big}}").join(",")}]")
  send_back(api, "/activities/many", "definition", "revision")

  all_big = sol_of(List.filled_by(10_000, i => "\{{big},'at':{i}}"))
  check("too large a sequence's status", send(api, "POST", "/sequences", all_big).status, 413)
}

// Returns this step's part of the padding, when it's spread evenly over `count` steps.
fn part_of(padding: Int, count: Int, step: Int) -> Size { (padding + step) / count }

// Their activities' names hold the padding.
fn light_steps(padding: Int, rest: Str) -> List<Text> {
  List.filled_by(9_350, i => {
    "\{'activity':'{"x".repeat(1 + part_of(padding, 9_350, i))}','at':0{rest}}"
  })
}

// A sequence of exactly this size, whose light steps each end with `rest`.
fn sequence_of_size(size: Int, rest: Str) -> Text {
  arguments = List.filled_by(32, i => "'{"p{i}".pad_end(64, '_')}':1").join(",")
  heavy = List.filled(650, "\{'activity':'a','at':0,'arguments':\{{arguments}}}")
  sol_of(heavy + light_steps(size - sol_of(heavy + light_steps(0, rest)).size, rest))
}

// Its steps' formulas hold the padding.
fn padded_definition(padding: Int, rest: Str) -> Text {
  steps = List.filled_by(200, i => {
    "\{'activity':'nop','at':'{"0".pad_end(1 + part_of(padding, 200, i))}'{rest}}"
  })

  "\{'team':'camera','steps':[{steps.join(",")}]}"
}

// A definition of exactly this size, whose steps each end with `rest`.
fn definition_of_size(size: Int, rest: Str) -> Text {
  padded_definition(size - padded_definition(0, rest).size, rest)
}

// Returns whether it was accepted, and if so sends it back.
fn try_sequence(api: web.Client, body: Str) -> Bool {
  id = save(api, sol_of([]))
  statuses = [send(api, "POST", "/sequences", body), send(api, "PUT", "/sequences/{id}", body)].map(
    reply => Int(reply.status)
  )
  if statuses == [413, 413] { return false }
  if statuses != [201, 200] { panic("a sequence of {body.size} bytes got {statuses}") }

  send_back(api, "/sequences/{id}", "sequence", "version")
  true
}

// The same for a definition, whose preview has to agree.
fn try_definition(api: web.Client, body: Str) -> Bool {
  statuses = [
    send(api, "POST", "/activities/many/preview", body),
    send(api, "PUT", "/activities/many", body),
  ].map(reply => Int(reply.status))
  if statuses == [413, 413] { return false }
  if statuses != [200, 200] { panic("a definition of {body.size} bytes got {statuses}") }

  send_back(api, "/activities/many", "definition", "revision")
  true
}

// Closes in on the largest size that's accepted, which is from `promised` to a tenth more.
fn find_limit<E>(promised: Int, is_accepted: fn(Int) -> Bool fails E) {
  var (fits, too_large) = (promised, promised + promised / 10)
  if not is_accepted(fits) or is_accepted(too_large) { panic("the limit isn't near {promised}") }
  while too_large - fits > 1 {
    size = (fits + too_large) / 2
    if is_accepted(size) { fits = size } else { too_large = size }
  }
}

fn main() {
  afresh("sizes", "1G", api => {
    short_forms(api)
    for rest in ["", `,'arguments':{}`] {
      find_limit(2_000_000, size => try_sequence(api, sequence_of_size(size, rest)))
    }

    for rest in ["", `,'repeat':1`, `,'repeat':1,'arguments':{}`] {
      find_limit(65_536, size => try_definition(api, definition_of_size(size, rest)))
    }
  })
}
