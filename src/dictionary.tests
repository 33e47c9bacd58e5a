import random { Rng }
import ./samples { activity_with }

fn find_sample(name: Str) -> Activity? {
  fields = match name {
    "image" => `"duration":1,"parameters":{"frames":{"type":"integer","min":1,"max":9},`
      + `"filter":{"type":"choice","choices":["red","blue"],"default":"red"}}`
    "pair" => `"steps":[{"activity":"image","repeat":2,"arguments":{"frames":1}}]`
    "survey" => `"steps":[{"activity":"pair"},{"activity":"pair"}]`
    else => return none
  }

  activity_with(fields) catch _ { panic("the sample is valid") }
}

// Returns the field that's refused, or "" if none is.
fn refused(name: Str, fields: Str) -> Text {
  new = activity_with(fields)
  check_fits(name, new, find_sample, state => if state == "arm" {
    ["in", "out"]
  } else {
    none
  }) catch invalid {
    return invalid.field
  }

  ""
}

test "loading an activity loads its parts at every level, and nothing else" {
  var loaded = Dictionary()
  expect load(edit loaded, ["pair", "unknown"], find_sample) == ["unknown", "pair", "image"]
  expect loaded.keys() == ["pair", "image"]
  expect load(edit loaded, ["survey"], find_sample) == ["survey"]
  expect loaded.size == 3
}

test "states and their values have to be declared" {
  expect refused("new", `"duration":1,"requires":{"arm":"in"},"leaves":{"arm":"if(1, in, out)"}`)
    == ""
  expect refused("new", `"duration":1,"requires":{"ram":"in"}`) == "requires.ram"
  expect refused("new", `"duration":1,"requires":{"arm":1}`) == "requires.arm"
  expect refused("new", `"duration":1,"leaves":{"arm":"if(1, in, up)"}`) == "leaves.arm"
}

test "an activity can't be built from itself, at any distance, or from one that's unknown" {
  expect refused("new", `"steps":[{"activity":"survey"},{"activity":"pair"}]`) == ""
  expect refused(each("image", "pair", "survey"), `"steps":[{"activity":"survey"}]`)
    == "steps[0].activity"
  expect refused(each("new", "other"), `"steps":[{"activity":"new"}]`) == "steps[0].activity"
}

test "a step's arguments have to suit its activity" {
  for (arguments, field) in [
    (`"frames":"2 + 3","filter":"blue"`, ""),
    ("", "frames"),
    (`"frames":10`, "frames"),
    (`"frames":"red"`, "frames"),
    (`"frames":1,"filter":"green"`, "filter"),
    (`"frames":1,"filter":"1 + 1"`, "filter"),
    (`"frames":1,"zoom":1`, "zoom"),
  ] {
    found = refused("new", `"steps":[{"activity":"image","arguments":{` + arguments + "}}]")
    expect found.trim_prefix("steps[0].arguments.") == field
  }
}

// Returns the text of a formula for a number, which may name the parameter `n`.
fn random_number(edit rng: Rng, levels: Int) -> Text {
  if levels == 0 {
    return if rng.below(20) == 0 { "n" } else { "{rng.below(12)}" }
  }

  [a, b, c] = List.filled_by(3, _ => random_number(edit rng, rng.below(levels)))[..]
    else panic("there are three")
  forms: List<Text> = [
    "(-{a})",
    "abs({a} - {b})",
    "({a} + {b})",
    "({a} * {b})",
    "({a} / {b})",
    "max({a}, {b})",
    "if({a} < 6, {b}, {c})",
    "if(red == red, {a}, {b})",
  ]

  forms[rng.below(forms.size)]
}

fn value_of(number: Str) -> Int? {
  formula.parse(number).number_for(Map()) catch _ { return none }
}

fn is_refused(parameter: Str, argument: Str) -> Bool {
  others = if parameter == "frames" { "" } else { `"frames":1,` }
  step = "\{\"activity\":\"image\",\"arguments\":\{{others}\"{parameter}\":\"{argument}\"}}"
  refused("new", `"parameters":{"n":{"type":"integer"}},"steps":[` + step + "]") != ""
}

test "an argument is judged by its value if it's fixed, and otherwise by its kind" (seed: u64) {
  var rng = random.new(seed)
  number = random_number(edit rng, 3)
  fixed: Int? = if number.contains("n") { none } else { value_of(number) }
  expect is_refused("frames", number) == (fixed is some(value) and not (1 <= value <= 9))
  expect is_refused("filter", "if({number} > 4, blue, green)")
    == not (fixed is some(value) and value > 4)
  expect is_refused("filter", number) and is_refused("frames", "if({number}, red, blue)")
}
