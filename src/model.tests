// A slow, plain model of the checker, for small random missions. It calls none of the checker's
// code, and steps through every second.
import random { Rng }

// An activity of the model has an integer parameter, n, and may have a choice, mode. The states are
// "s0" and "s1". Their values and the modes are "v0" and "v1", which the model knows as 0 and 1.
pub data Recipe {
  n_max: Int,  // The least is 0.
  n_default: Int?,
  modes: Int,  // How many it has to choose from. With 0, it has no such parameter.
  mode_default: Int?,
  seconds: Int?,  // It lasts this plus n.
  energy: Int,    // It uses this times (n + 1), and 3 more in mode 1.
  data: Int,      // It makes this plus its duration, divided by `divisor`.
  divisor: Number,
  requires: List<(Int, Word)>,
  leaves: List<(Int, Word)>,
  parts: List<Part>,
}

// The one at position i is called "a{i}", and is only built from earlier ones. Some may be missing.
pub type Recipes = Map<Int, Recipe>

// The model's formulas. `by_n` is 1 if n is over 1, and otherwise 0.
pub type Number = fixed(Int) | n_plus(Int)
pub type Word = fixed(Int) | mode | by_n

pub data Part { recipe: Int, at: Number?, repeat: Number, n: Number?, mode: Word? }
pub data Planned { recipe: Int, at: Int, n: Int?, mode: Int? }

// The saved sequences, by their ids. `start` only counts for one that follows no other.
pub data Sol { plan: List<Planned>, follows: Text?, start: Rover = Rover {} }
pub type Sols = Map<Text, Sol>

// The battery holds 60, starts at 40 and has to keep 5. The memory holds 50 and starts at 10. The
// state s0 starts as v0, and s1 is unknown.
const start_json = `"battery":{"capacity":60,"initial":40,"minimum":5},`
  + `"memory":{"capacity":50,"initial":10},"states":{"s0":"v0"}`

pub data Rover { battery: Int = 40, memory: Int = 10, states: List<Int?> = [0, none] }

fn one_in(edit rng: Rng, count: Int) -> Bool { rng.below(count) == 0 }

fn random_word(edit rng: Rng, modes: Int) -> Word {
  if modes > 0 and one_in(edit rng, 3) { return :mode }
  if one_in(edit rng, 5) { :by_n } else { :fixed(rng.below(3) / 2) }
}

fn random_states(edit rng: Rng, modes: Int) -> List<(Int, Word)> {
  var states = List<(Int, Word)>()
  if one_in(edit rng, 3) { states.push((0, random_word(edit rng, modes))) }
  if one_in(edit rng, 6) { states.push((1, random_word(edit rng, modes))) }
  states
}

// Returns whether to pass n and mode to this activity. It's now and then wrong.
fn random_passing(edit rng: Rng, callee: Recipe?) -> (Bool, Bool) {
  if one_in(edit rng, 20) { return (one_in(edit rng, 2), one_in(edit rng, 2)) }

  known = callee else return (true, false)
  passes_n = known.n_default is none or one_in(edit rng, 2)
  (passes_n, known.modes > 0 and (known.mode_default is none or one_in(edit rng, 2)))
}

fn random_part(edit rng: Rng, recipes: Recipes, position: Int, modes: Int) -> Part {
  recipe = rng.below(position)
  (passes_n, passes_mode) = random_passing(edit rng, recipes.get(recipe))
  starts: List<Number?> = [none, none, none, :fixed(0), :fixed(3), :n_plus(0)]
  repeats: List<Number> = [:fixed(1), :fixed(1), :fixed(1), :fixed(2), :fixed(0), :n_plus(0)]
  ns: List<Number> = [:n_plus(0), :n_plus(0), :n_plus(0), :n_plus(1), :fixed(1), :fixed(3)]
  Part {
    recipe,
    at: if one_in(edit rng, 30) { :n_plus(-1) } else { starts[rng.below(6)] },
    repeat: if one_in(edit rng, 30) { :n_plus(-1) } else { repeats[rng.below(6)] },
    n: if passes_n { ns[rng.below(6)] } else { none },
    mode: if passes_mode { random_word(edit rng, modes) } else { none },
  }
}

pub fn random_recipe(edit rng: Rng, recipes: Recipes, position: Int) -> Recipe {
  modes = [0, 0, 0, 1, 2, 2, 2, 2][rng.below(8)]
  count = min(position, rng.below(4))
  parts = List.filled_by(count, _ => random_part(edit rng, recipes, position, modes))
  seconds: Int? = if parts.is_empty() {
    1 + rng.below(5)
  } else if one_in(edit rng, 4) {
    12
  } else {
    none
  }

  Recipe {
    n_max: if one_in(edit rng, 8) { 2 } else { 3 },
    n_default: if one_in(edit rng, 3) { none } else { rng.below(3) },
    modes,
    mode_default: if modes == 0 or one_in(edit rng, 3) { none } else { rng.below(modes) },
    seconds,
    energy: rng.below(14) - 6,
    data: rng.below(16) - 10,
    divisor: if one_in(edit rng, 10) { :n_plus(0) } else { :fixed(1) },
    requires: random_states(edit rng, modes),
    leaves: random_states(edit rng, modes),
    parts,
  }
}

pub const positions = 5

pub fn random_recipes(edit rng: Rng) -> Recipes {
  var recipes = Recipes()
  for position in 0..positions {
    if not one_in(edit rng, 20) {
      recipes[position] = random_recipe(edit rng, recipes, position)
    }
  }

  recipes
}

pub fn random_plan(edit rng: Rng, recipes: Recipes) -> List<Planned> {
  List.filled_by(1 + rng.below(4), _ => {
    recipe = rng.below(positions)
    (passes_n, passes_mode) = random_passing(edit rng, recipes.get(recipe))
    Planned {
      recipe,
      at: rng.below(12),
      n: if not passes_n { none } else if one_in(edit rng, 40) { -1 } else { rng.below(4) },
      mode: if passes_mode { rng.below(3) / 2 } else { none },
    }
  })
}

// Writes an object, without the members that are none. Single quotes stand for double ones.
fn object(members: [(Text, Text?)]) -> Text {
  written = members.filter_map(((name, value)) => "'{name}':{try value}")
  "\{" + written.join(",").replace("'", "\"") + "}"
}

fn Number.written(self) -> Text {
  match self {
    :fixed(number) => "{number}"
    :n_plus(more) => "'n + {more}'"
  }
}

fn Word.written(self) -> Text {
  match self {
    :fixed(value) => "'v{value}'"
    :mode => "'mode'"
    :by_n => "'if(n > 1, v1, v0)'"
  }
}

fn Part.written(self) -> Text {
  object([
    ("activity", "'a{@recipe}'"),
    ("at", @at?.written()),
    ("repeat", @repeat.written()),
    ("arguments", object([("n", @n?.written()), ("mode", @mode?.written())])),
  ])
}

fn states_written(states: [(Int, Word)]) -> Text {
  object(states.map(((state, word)) => ("s{state}", some(word.written()))))
}

// Returns the inside of the definition's JSON, without its team.
pub fn Recipe.fields(self) -> Text {
  n = object([
    ("type", "'integer'"),
    ("min", "0"),
    ("max", "{@n_max}"),
    ("default", @n_default.map(number => "{number}")),
  ])

  mode = object([
    ("type", "'choice'"),
    ("choices", if @modes == 1 { "['v0']" } else { "['v0','v1']" }),
    ("default", @mode_default.map(value => "'v{value}'")),
  ])

  extra = if @modes == 2 { "if(mode == v1, 3, 0)" } else { "0" }
  whole = object([
    ("parameters", object([("n", n), ("mode", if @modes > 0 { mode } else { none })])),
    ("duration", @seconds.map(seconds => "'{seconds} + n'")),
    ("energy", "'{@energy} * (n + 1) + {extra}'"),
    ("data", "'({@data} + duration) / ({@divisor.written().trim_chars("'")})'"),
    ("requires", states_written(@requires)),
    ("leaves", states_written(@leaves)),
    ("steps", "[{@parts.map(part => part.written()).join(",")}]"),
  ])

  whole[1..whole.size - 1]
}

pub fn sequence_json(plan: [Planned], follows: Text? = none) -> Text {
  steps = plan.map(step => {
    arguments =
      object([("n", step.n.map(n => "{n}")), ("mode", step.mode.map(mode => "'v{mode}'"))])
    object([("activity", "'a{step.recipe}'"), ("at", "{step.at}"), ("arguments", arguments)])
  })

  start = follows.map(id => "\"follows\":\"{id}\"") else start_json
  "\{\"title\":\"Sol\",{start},\"steps\":[{steps.join(",")}]}"
}

fn Number.given(self, n: Int) -> Int {
  match self {
    :fixed(number) => number
    :n_plus(more) => n + more
  }
}

fn Word.given(self, n: Int, mode: Int?) -> Int {
  match self {
    :fixed(value) => value
    :mode => mode else panic("only an activity with modes uses one")
    :by_n => if n > 1 { 1 } else { 0 }
  }
}

data Run {
  path: Text,
  start: Int,
  end: Int,
  energy: Int,
  data: Int,
  requires: List<(Int, Int)>,
  leaves: List<(Int, Int)>,
}

data Stopped { kind: Text, path: Text }

// The last of the result is the activity itself.
fn unfold(recipes: Recipes, path: Str, call: Planned) -> List<Run> {
  recipe = recipes.get(call.recipe) else fail Stopped { kind: "unknown_activity", path }
  (bad_argument, bad_formula) =
    (Stopped { kind: "bad_argument", path }, Stopped { kind: "bad_formula", path })
  n = call.n else recipe.n_default else fail bad_argument
  mode = call.mode else recipe.mode_default
  is_mode_good = if mode is some(chosen) { chosen < recipe.modes } else { recipe.modes == 0 }
  if n < 0 or n > recipe.n_max or not is_mode_good { fail bad_argument }

  start = call.at
  var runs = List<Run>(), next = start
  for index, part in recipe.parts {
    if part.at is some(at) { next = start + at.given(n) }
    if next < start or part.repeat.given(n) < 0 { fail bad_formula }
    for count in 0..part.repeat.given(n) {
      inner = "{path} {index}:a{part.recipe}" + if count > 0 { "#{count}" } else { "" }
      (passed_n, passed_mode) = (part.n?.given(n), part.mode?.given(n, mode))
      passed = Planned { recipe: part.recipe, at: next, n: passed_n, mode: passed_mode }
      runs.append(unfold(recipes, inner, passed))
      next = runs[runs.size - 1].end
    }
  }

  parts_end = runs.map(run => run.end).max() else start
  end = if recipe.seconds is some(seconds) { start + seconds + n } else { parts_end }
  if end == start { fail bad_formula }
  if end < parts_end { fail Stopped { kind: "overrun", path } }
  if recipe.divisor.given(n) == 0 { fail bad_formula }

  runs + [
    Run {
      path,
      start,
      end,
      energy: recipe.energy * (n + 1) + if mode == 1 { 3 } else { 0 },
      data: (recipe.data + end - start).floor_div(recipe.divisor.given(n)),
      requires: recipe.requires.map(((state, word)) => (state, word.given(n, mode))),
      leaves: recipe.leaves.map(((state, word)) => (state, word.given(n, mode))),
    },
  ]
}

// The least whole number that isn't below the exact share of `units` for so many seconds.
fn portion(units: Int, seconds: Int, duration: Int) -> Int {
  var whole = -units.abs()
  while whole * duration < units * seconds { whole += 1 }
  whole
}

fn Run.during(self, second: Int, units: Int) -> Int {
  (done, duration) = (second - @start, @end - @start)
  portion(units, done + 1, duration) - portion(units, done, duration)
}

// A violation is its second, its kind along with any state, and its path. An activity is its path,
// its start and its end. The rest are for each second, through the last activity's end.
pub data Outcome {
  violations: List<(Int, Text, Text)> = [],
  activities: List<(Text, Int, Int)> = [],
  battery: List<Int> = [],
  memory: List<Int> = [],
  states: List<Text> = [],  // such as "v0 unknown"
}

fn Outcome.note(edit self, second: Int, kind: Str, path: Str) {
  if not @violations.any(found => found.1 == kind and found.2 == path) {
    @violations.push((second, kind, path))
  }
}

pub fn outcome(recipes: Recipes, plan: [Planned], start: Rover = Rover {}) -> Outcome {
  var found = Outcome {}, runs = List<Run>()
  for index, step in plan {
    runs += unfold(recipes, "{index}:a{step.recipe}", step) catch e {
      found.note(step.at, e.kind, e.path)
      continue
    }
  }

  var states = copy start.states, battery = start.battery, memory = start.memory
  for second in 0..=(runs.map(run => run.end).max() else 0) {
    for state in 0..2 {
      setters = runs.filter(run => run.end == second and run.leaves.any(pair => pair.0 == state))
      values = [0, 1].filter(value => setters.any(run => run.leaves.has((state, value))))
      if values.size == 1 { states[state] = values[0] }
      if values.size == 2 {
        states[state] = none
        for run in setters { found.note(second, "state_conflict s{state}", run.path) }
      }
    }

    found.battery.push(battery)
    found.memory.push(memory)
    found.states.push(states.map(known => known.map(value => "v{value}") else "unknown").join(" "))
    running = runs.filter(run => run.start <= second < run.end)
    battery = min(60, battery - running.sum(run => run.during(second, run.energy)))
    memory = max(0, memory + running.sum(run => run.during(second, run.data)))
    for run in running {
      if battery < 5 and run.during(second, run.energy) > 0 {
        found.note(second, "battery_low", run.path)
      }

      if memory > 50 and run.during(second, run.data) > 0 {
        found.note(second, "memory_full", run.path)
      }

      for (state, value) in run.requires {
        if states[state] != value { found.note(second, "state_not_held s{state}", run.path) }
      }
    }
  }

  found.violations.sort()
  found.activities = runs.map(run => (run.path, run.start, run.end)).sorted()
  found
}

// The ids of a sol's chain, from the first through its own.
pub fn chain(sols: Sols, id: Str) -> List<Text> {
  var ids: List<Text> = [id]
  while sols[ids[0]].follows is some(earlier) { ids.insert(0, earlier) }
  ids
}

// Plays a sol's whole chain, copying each ending into the next start as a planner would. After an
// invalid sol there's only a violation, whose kind also gives its cause.
pub fn outcome_in_chain(recipes: Recipes, sols: Sols, id: Str) -> Outcome {
  ids = chain(sols, id)
  var rover = sols[ids[0]].start
  for earlier in ids {
    found = outcome(recipes, sols[earlier].plan, rover)
    if earlier == id { return found }
    if found.violations.first() is some(first) {
      return Outcome { violations: [(0, "earlier_invalid {earlier} {first.0}", "")] }
    }

    rover = found.ending()
  }

  panic("a sol is in its own chain")
}

fn Outcome.ending(self) -> Rover {
  end = @battery.size - 1
  states: List<Int?> = @states[end].words().map(word => word.trim_prefix("v").to_int())
  Rover { battery: @battery[end], memory: @memory[end], states }
}

// Returns the sols that are left once this one is deleted with `carry_over`, or none if it's
// followed and invalid.
pub fn carried_over(recipes: Recipes, sols: Sols, id: Str) -> Sols? {
  var left = Sols()
  found = outcome_in_chain(recipes, sols, id)
  for other, sol in sols {
    if sol.follows == id {
      if not found.violations.is_empty() { return none }
      left[other] = Sol { plan: sol.plan, follows: none, start: found.ending() }
    } else if other != id {
      left[other] = sol
    }
  }

  left
}

// Half of these follow another sol, and many are valid, so that chains get some way.
pub fn random_sol(edit rng: Rng, recipes: Recipes, sols: Sols, id: Str) -> Sol {
  others = sols.keys().filter(other => not chain(sols, other).has(id))
  follows: Text? = if one_in(edit rng, 2) { none } else { rng.choice(others) }
  var tried = copy sols
  for _ in 0..[1, 6][rng.below(2)] {
    tried[id] = Sol { plan: random_plan(edit rng, recipes), follows }
    if first_wrong_second(recipes, tried, id) is none { break }
  }

  tried[id]
}

fn uses(recipes: Recipes, user: Int, used: Int) -> Bool {
  user == used
    or recipes.get(user) is some(recipe)
      and recipe.parts.any(part => uses(recipes, part.recipe, used))
}

// Whether a step's arguments suit its activity, as far as can be told without knowing n.
fn suits(user: Recipe, part: Part, callee: Recipe) -> Bool {
  n_suits = match part.n {
    none => callee.n_default is not none
    some(:fixed(n)) => n <= callee.n_max
    some(:n_plus(_)) => true
  }

  n_suits and match part.mode {
    none => callee.modes == 0 or callee.mode_default is not none
    some(:fixed(mode)) => mode < callee.modes
    some(:mode) => user.modes <= callee.modes
    some(:by_n) => callee.modes == 2
  }
}

// Whether the service should accept this as a definition.
pub fn fits(recipes: Recipes, recipe: Recipe) -> Bool {
  recipe.parts.all(part => recipes.get(part.recipe) is some(callee) and suits(recipe, part, callee))
}

// A finding is a sequence's id, and the first second that goes wrong without the revision and with
// it. Each list is sorted.
pub data Effects {
  checked: Int = 0,
  broken: List<(Text, Int?, Int?)> = [],
  still_invalid: List<(Text, Int?, Int?)> = [],
  repaired: List<(Text, Int?, Int?)> = [],
  misfits: List<Text> = [],
}

fn first_wrong_second(recipes: Recipes, sols: Sols, id: Str) -> Int? {
  outcome_in_chain(recipes, sols, id).violations.first()?.0
}

fn Effects.note(edit self, id: Str, was: Int?, now: Int?, is_checked: Bool) {
  if is_checked { @checked += 1 }
  match (was, now) {
    (none, none) => {}
    (none, some(_)) => @broken.push((id, was, now))
    (some(_), none) => @repaired.push((id, was, now))
    (some(_), some(_)) => if is_checked { @still_invalid.push((id, was, now)) }
  }
}

// Returns what it would do to put `recipe` at this position. It plays every sol, used or not.
pub fn effects(recipes: Recipes, sols: Sols, position: Int, recipe: Recipe) -> Effects {
  var revised = copy recipes, found = Effects {}
  revised[position] = recipe
  for id in sols.keys().sorted() {
    is_checked = chain(sols, id)
      .any(earlier => sols[earlier].plan.any(step => uses(recipes, step.recipe, position)))
    found.note(
      id,
      first_wrong_second(recipes, sols, id),
      first_wrong_second(revised, sols, id),
      is_checked,
    )
  }

  for other, user in recipes {
    if user.parts.any(part => part.recipe == position and not suits(user, part, recipe)) {
      found.misfits.push("a{other}")
    }
  }

  found.misfits.sort()
  found
}

// Returns what it would do to every other sol to save `sol` under this id.
pub fn effects_of_change(recipes: Recipes, sols: Sols, id: Str, sol: Sol) -> Effects {
  var changed = copy sols, found = Effects {}
  changed[id] = sol
  for other in sols.keys().sorted() {
    if other == id { continue }

    (was, now) =
      (first_wrong_second(recipes, sols, other), first_wrong_second(recipes, changed, other))
    found.note(other, was, now, chain(sols, other).has(id))
  }

  found
}
