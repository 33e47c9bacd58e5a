import ./samples { activity_with }

fn find_sample(name: Str) -> Activity? {
  fields = match name {
    "image" => `"duration":1,"parameters":{"frames":{"type":"integer","min":1,"max":9},`
      + `"filter":{"type":"choice","choices":["red","blue"],"default":"red"}}`
    "pair" => `"steps":[{"activity":"image","repeat":2,"arguments":{"frames":1}}]`
    "survey" => `"steps":[{"activity":"pair"},{"activity":"pair"}]`
    else => return none
  }

  activity_with(fields) catch _ { panic("the sample is valid") }
}

// Returns the field that's refused, or "" if none is.
fn refused(name: Str, fields: Str) -> Text {
  new = activity_with(fields)
  check_fits(name, new, find_sample, state => if state == "arm" {
    ["in", "out"]
  } else {
    none
  }) catch invalid {
    return invalid.field
  }

  ""
}

test "loading an activity loads its parts at every level, and nothing else" {
  var loaded = Dictionary()
  expect load(edit loaded, ["pair", "unknown"], find_sample) == ["unknown", "pair", "image"]
  expect loaded.keys() == ["pair", "image"]
  expect load(edit loaded, ["survey"], find_sample) == ["survey"]
  expect loaded.size == 3
}

test "states and their values have to be declared" {
  expect refused("new", `"duration":1,"requires":{"arm":"in"},"leaves":{"arm":"if(1, in, out)"}`)
    == ""
  expect refused("new", `"duration":1,"requires":{"ram":"in"}`) == "requires.ram"
  expect refused("new", `"duration":1,"requires":{"arm":1}`) == "requires.arm"
  expect refused("new", `"duration":1,"leaves":{"arm":"if(1, in, up)"}`) == "leaves.arm"
}

test "an activity can't be built from itself, at any distance, or from one that's unknown" {
  expect refused("new", `"steps":[{"activity":"survey"},{"activity":"pair"}]`) == ""
  expect refused(each("image", "pair", "survey"), `"steps":[{"activity":"survey"}]`)
    == "steps[0].activity"
  expect refused(each("new", "other"), `"steps":[{"activity":"new"}]`) == "steps[0].activity"
}

test "a step's arguments have to suit its activity" {
  for (arguments, field) in [
    (`"frames":"2 + 3","filter":"blue"`, ""),
    ("", "frames"),
    (`"frames":10`, "frames"),
    (`"frames":"red"`, "frames"),
    (`"frames":1,"filter":"green"`, "filter"),
    (`"frames":1,"filter":"1 + 1"`, "filter"),
    (`"frames":1,"zoom":1`, "zoom"),
  ] {
    found = refused("new", `"steps":[{"activity":"image","arguments":{` + arguments + "}}]")
    expect found.trim_prefix("steps[0].arguments.") == field
  }
}
