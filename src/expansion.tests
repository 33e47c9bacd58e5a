import random
import ./samples { dictionary_of, path, sequence_of }

const basics: [(Str, Str)] = [
  ("wait", `"parameters":{"s":{"type":"integer"}},"duration":"s"`),
  (
    "image",
    `"parameters":{"n":{"type":"integer","max":9,"default":1}},"duration":"2 * n","energy":"3 * duration","data":"60 / n"`,
  ),
]

// Expands these steps, with "top" defined by `fields`.
fn expanded(fields: Str, steps: Str) -> Expansion {
  expand(sequence_of(steps).steps, dictionary_of(basics + [("top", fields)]))
}

fn spans(expansion: Expansion) -> List<Text> {
  expansion.occurrences.map(run => "{run.start}-{run.end} {path(run.trace)}")
}

// Returns why "top" can't be expanded at second 100.
fn failure(fields: Str) -> Text {
  expansion = expanded(fields, `{"activity":"top","at":100}`)
  [found] = expansion.failures else return "none"
  expect found.second == 100 and expansion.occurrences.is_empty()
  "{found.kind.name} at {path(found.trace)}: {found.message}"
}

test "arguments and defaults decide the duration, the costs and the states" {
  heat = `"parameters":{"to":{"type":"choice","choices":["on","off"]}},"duration":1,"leaves":{"heater":"to"}`
  runs = expanded(
    heat,
    `{"activity":"image","at":5,"arguments":{"n":4}},{"activity":"image","at":0},{"activity":"top","at":0,"arguments":{"to":"off"}}`,
  ).occurrences
  expect runs.map(run => (run.start, run.end, run.energy, run.data))
    == [(0, 2, 6, 60), (0, 1, 0, 0), (5, 13, 24, 15)]
  expect runs[1].leaves.get("heater") == "off"
}

test "steps follow each other, unless they say when, and the whole lasts until the last ends" {
  top = `"steps":[{"activity":"image","repeat":2},{"activity":"wait","arguments":{"s":10}},`
    + `{"activity":"image","at":1},{"activity":"image","repeat":0},{"activity":"image"}]`
  expect spans(expanded(top, `{"activity":"top","at":100}`)) == [
    "100-102 0:top 0:image",
    "102-104 0:top 0:image#1",
    "104-114 0:top 1:wait",
    "101-103 0:top 2:image",
    "103-105 0:top 4:image",
    "100-114 0:top",
  ]
}

test "a step that can't be expanded is traced to the level at fault" {
  expect failure(`"steps":[{"activity":"image"},{"activity":"drill"}]`)
    == "unknown_activity at 0:top 1:drill: drill isn't defined"
  expect failure(`"steps":[{"activity":"wait"}]`) == "bad_argument at 0:top 0:wait: s is needed"
  expect failure(`"steps":[{"activity":"image","arguments":{"m":1}}]`)
    == "bad_argument at 0:top 0:image: m isn't a parameter"
  expect failure(`"steps":[{"activity":"image","arguments":{"n":"2 * 5"}}]`)
    == "bad_argument at 0:top 0:image: n is 10, but must be an integer of at most 9"
  expect failure(`"steps":[{"activity":"image","arguments":{"n":"red"}}]`)
    .starts_with("bad_argument")
  expect failure(`"steps":[{"activity":"image","arguments":{"n":"1 / 0"}}]`)
    == "bad_formula at 0:top: steps[0].arguments.n divides by zero"
  expect failure(`"duration":1,"energy":"9223372036854775807 + duration"`)
    == "bad_formula at 0:top: energy overflows"
  expect failure(`"steps":[{"activity":"wait","arguments":{"s":"red"}}]`)
    == "bad_argument at 0:top 0:wait: s is red, but must be an integer"
  expect failure(`"duration":3,"steps":[{"activity":"image","repeat":2}]`)
    == "overrun at 0:top: it lasts 3 s, but its steps take 4 s"
  expect failure(`"duration":4,"steps":[{"activity":"image","repeat":2}]`) == "none"
}

test "a formula's result has to be in range" {
  fields = each(
    `"duration":0`,
    `"steps":[{"activity":"image","repeat":0}]`,
    `"steps":[{"activity":"image","repeat":-1}]`,
    `"steps":[{"activity":"image","at":-1}]`,
    `"duration":1,"energy":1000000000001`,
    `"duration":1,"data":-1000000000001`,
  )

  expect failure(fields).starts_with("bad_formula at 0:top:")
}

test "the other steps are still expanded" {
  expansion = expanded(`"duration":0`, `{"activity":"top","at":0},{"activity":"image","at":1}`)
  expect spans(expansion) == ["1-3 1:image"] and expansion.failures.size == 1
}

test "an expansion may reach each limit, but not pass it" {
  expect failure(`"duration":999900`) == "none"
    and failure(`"duration":999901`).starts_with("too_large")
  expect failure(`"steps":[{"activity":"image","repeat":9999}]`) == "none"
  expect failure(`"steps":[{"activity":"image","repeat":10000}]`).starts_with("too_large")

  for (count, failures) in [(50, 0), (51, 1)] {
    steps = List.filled(count, `{"activity":"top","at":0}`).join(",")
    expect expanded(`"duration":1000000`, steps).failures.size == failures
  }

  // The limit is on the whole sequence, and the step that passes it is the one that fails.
  three = `{"activity":"top","at":0},{"activity":"image","at":3},{"activity":"image","at":7}`
  full = expanded(`"steps":[{"activity":"image","repeat":9998}]`, three)
  expect full.occurrences.size == 10_000
  expect full.failures.map(found => "{found.second} {found.kind.name}") == ["7 too_large"]

  // The routes refuse a cycle, so this stands for a long chain.
  [deep] = expanded(`"steps":[{"activity":"top"}]`, `{"activity":"top","at":0}`).failures
    else panic("it fails")
  expect deep.kind is :too_large and deep.trace.size == 17
}

// This comes to n activities beside itself, and lasts s seconds. It overruns if n is over s.
const bulk = `"parameters":{"n":{"type":"integer"},"s":{"type":"integer"}},"duration":"s",`
  + `"steps":[{"activity":"wait","repeat":"n","arguments":{"s":1}}]`

data Bulk { at: Int, n: Int, s: Int }

test "a sequence first fails when the steps that have started pass a limit, in any order" (
  seed: u64,
) {
  set_time_limit(120s)
  var rng = random.new(seed)
  plan = if rng.below(2) == 0 {
    List.filled_by(4, _ => Bulk { at: rng.below(9), n: rng.below(7_000), s: 6_000 })
  } else {
    List.filled_by(70, _ => Bulk { at: rng.below(9), n: 0, s: 500_000 + rng.below(499_000) })
  }

  expected = List.filled_by(9, second => second).find_where(second => {
    started = plan.filter(step => step.at <= second)
    started.any(step => step.n > step.s)
      or started.sum(step => step.n + 1) > 10_000
      or started.sum(step => step.n + step.s) > 50_000_000
  })

  steps = plan.map(step => {
    "\{'activity':'top','at':{step.at},'arguments':\{'n':{step.n},'s':{step.s}}}"
  })

  failures = expanded(bulk, steps.join(",").replace("'", "\"")).failures
  expect failures.map(found => Int(found.second)).min() == expected
}
