// A slow, plain model of the checker, for small random missions. It calls none of the checker's
// code, and steps through every second.
import random { Rng }

// An activity of the model has one parameter, n, from 0 to 3. The one at position i is called
// "a{i}", and is only built from earlier ones. States are "s0" and "s1", with values "v0" and "v1".
pub data Recipe {
  seconds: Int?,  // It lasts this plus n.
  energy: Int,    // It uses this times (n + 1).
  data: Int,      // It makes this plus its duration.
  requires: List<(Int, Int)>,
  leaves: List<(Int, Int)>,
  parts: List<Part>,
}

pub data Part { recipe: Int, at: Int?, repeat: Int, more: Int }  // It's passed n + more.
pub data Planned { recipe: Int, at: Int, n: Int }

// The battery holds 60, starts at 40 and has to keep 5. The memory holds 50 and starts at 10. The
// state s0 starts as v0, and s1 is unknown.
pub const start_json = `"title":"Sol","battery":{"capacity":60,"initial":40,"minimum":5},`
  + `"memory":{"capacity":50,"initial":10},"states":{"s0":"v0"}`

fn random_states(edit rng: Rng) -> List<(Int, Int)> {
  var states = List<(Int, Int)>()
  if rng.below(3) == 0 { states.push((0, rng.below(3) / 2)) }
  if rng.below(6) == 0 { states.push((1, rng.below(3) / 2)) }
  states
}

pub fn random_recipe(edit rng: Rng, position: Int) -> Recipe {
  var parts = List<Part>()
  for _ in 0..min(position, rng.below(3)) {
    at: Int? = if rng.below(2) == 0 { rng.below(4) } else { none }
    parts.push(Part {
      recipe: rng.below(position),
      at,
      repeat: [1, 1, 1, 2, 0][rng.below(5)],
      more: rng.below(4) / 3,
    })
  }

  seconds: Int? = if parts.is_empty() {
    1 + rng.below(5)
  } else if rng.below(4) == 0 {
    12
  } else {
    none
  }

  Recipe {
    seconds,
    energy: rng.below(14) - 5,
    data: rng.below(16) - 10,
    requires: random_states(edit rng),
    leaves: random_states(edit rng),
    parts,
  }
}

pub fn random_plan(edit rng: Rng, recipes: Int) -> List<Planned> {
  List.filled_by(1 + rng.below(4), _ => Planned {
    recipe: rng.below(recipes),
    at: rng.below(12),
    n: rng.below(4),
  })
}

fn braced(members: [Text]) -> Text { "\{" + members.join(",").replace("'", "\"") + "}" }

// Returns the inside of the definition's JSON, without its team.
pub fn Recipe.fields(self) -> Text {
  steps = @parts.map(part => {
    var members: List<Text> = ["'activity':'a{part.recipe}'", "'repeat':{part.repeat}"]
    if part.at is some(at) { members.push("'at':{at}") }
    braced(members + ["'arguments':" + braced(["'n':'n + {part.more}'"])])
  })

  var fields: List<Text> = [
    `'parameters':{'n':{'type':'integer','min':0,'max':3}}`,
    "'energy':'{@energy} * (n + 1)','data':'{@data} + duration','steps':[{steps.join(",")}]",
    "'requires':" + braced(@requires.map(((state, value)) => "'s{state}':'v{value}'")),
    "'leaves':" + braced(@leaves.map(((state, value)) => "'s{state}':'v{value}'")),
  ]

  if @seconds is some(seconds) { fields.push("'duration':'{seconds} + n'") }
  fields.join(",").replace("'", "\"")
}

pub fn sequence_json(plan: [Planned]) -> Text {
  steps = plan.map(step => {
    braced(["'activity':'a{step.recipe}','at':{step.at},'arguments':" + braced(["'n':{step.n}"])])
  })

  braced([start_json, "'steps':[{steps.join(",")}]"])
}

data Run { path: Text, recipe: Recipe, start: Int, end: Int, energy: Int, data: Int }
data Stopped { kind: Text, path: Text }

// The last of the result is the activity itself.
fn unfold(recipes: [Recipe], path: Str, recipe: Recipe, start: Int, n: Int) -> List<Run> {
  if n > 3 { fail Stopped { kind: "bad_argument", path } }

  var runs = List<Run>(), next = start
  for index, part in recipe.parts {
    if part.at is some(at) { next = start + at }
    for count in 0..part.repeat {
      inner = "{path} {index}:a{part.recipe}" + if count > 0 { "#{count}" } else { "" }
      runs.append(unfold(recipes, inner, recipes[part.recipe], next, n + part.more))
      next = runs[runs.size - 1].end
    }
  }

  parts_end = runs.map(run => run.end).max() else start
  end = if recipe.seconds is some(seconds) { start + seconds + n } else { parts_end }
  if end == start { fail Stopped { kind: "bad_formula", path } }
  if end < parts_end { fail Stopped { kind: "overrun", path } }

  runs + [
    Run {
      path,
      recipe,
      start,
      end,
      energy: recipe.energy * (n + 1),
      data: recipe.data + end - start,
    },
  ]
}

// The least whole number that isn't below the exact share of `units` for so many seconds.
fn portion(units: Int, seconds: Int, duration: Int) -> Int {
  var whole = -units.abs()
  while whole * duration < units * seconds { whole += 1 }
  whole
}

fn Run.during(self, second: Int, units: Int) -> Int {
  (done, duration) = (second - @start, @end - @start)
  portion(units, done + 1, duration) - portion(units, done, duration)
}

// A violation is its second, its kind along with any state, and its path. The levels are for each
// second, through the last activity's end.
pub data Outcome { violations: List<(Int, Text, Text)>, battery: List<Int>, memory: List<Int> }

fn Outcome.note(edit self, second: Int, kind: Str, path: Str) {
  if not @violations.any(found => found.1 == kind and found.2 == path) {
    @violations.push((second, kind, path))
  }
}

pub fn outcome(recipes: [Recipe], plan: [Planned]) -> Outcome {
  var found = Outcome { violations: [], battery: [], memory: [] }, runs = List<Run>()
  for index, step in plan {
    runs += unfold(
      recipes,
      "{index}:a{step.recipe}",
      recipes[step.recipe],
      step.at,
      step.n,
    ) catch e {
      found.note(step.at, e.kind, e.path)
      continue
    }
  }

  var states: List<Int?> = [0, none], battery = 40, memory = 10
  for second in 0..=(runs.map(run => run.end).max() else 0) {
    for state in 0..2 {
      setters =
        runs.filter(run => run.end == second and run.recipe.leaves.any(pair => pair.0 == state))
      values = [0, 1].filter(value => setters.any(run => run.recipe.leaves.has((state, value))))
      if values.size == 1 { states[state] = values[0] }
      if values.size == 2 {
        states[state] = none
        for run in setters { found.note(second, "state_conflict s{state}", run.path) }
      }
    }

    found.battery.push(battery)
    found.memory.push(memory)
    running = runs.filter(run => run.start <= second < run.end)
    battery = min(60, battery - running.sum(run => run.during(second, run.energy)))
    memory = max(0, memory + running.sum(run => run.during(second, run.data)))
    for run in running {
      if battery < 5 and run.during(second, run.energy) > 0 {
        found.note(second, "battery_low", run.path)
      }

      if memory > 50 and run.during(second, run.data) > 0 {
        found.note(second, "memory_full", run.path)
      }

      for (state, value) in run.recipe.requires {
        if states[state] != value { found.note(second, "state_not_held s{state}", run.path) }
      }
    }
  }

  found.violations.sort()
  found
}
