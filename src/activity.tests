import ./samples { activity_with }

// Returns the field that's refused, or "" if none is.
fn refused(fields: Str) -> Text {
  _ = activity_with(fields) catch invalid { return invalid.field }
  ""
}

test "formulas may use the parameters, and costs may use the duration too" {
  image = activity_with(
    `"parameters":{"n":{"type":"integer"}},"duration":"2 * n","energy":"duration * n"`
  )
  expect image.duration == :binary(:multiply, :number(2), :name("n")) and image.data == :number(0)
  expect refused(`"duration":"duration"`) == "duration"
}

test "a bad formula is refused by its field" {
  expect refused(`"duration":1,"energy":"n"`) == "energy"
  expect refused(`"duration":1,"data":"1 +"`) == "data"
  expect refused(`"duration":1,"requires":{"arm":"up + 1"}`) == "requires.arm"
  expect refused(`"duration":1,"leaves":{"arm":""}`) == "leaves.arm"
  expect refused(`"steps":[{"activity":"a"},{"activity":"a","at":"soon"}]`) == "steps[1].at"
  expect refused(`"steps":[{"activity":"a","repeat":"twice"}]`) == "steps[0].repeat"
  expect refused(`"steps":[{"activity":"a","arguments":{"n":"m + 1"}}]`) == "steps[0].arguments.n"
}

test "an activity needs a duration or steps" {
  expect refused(`"energy":1`) == "duration"
  expect refused(`"steps":[{"activity":"a"}]`) == ""
}

test "a parameter has to make sense" {
  for (parameters, field) in [
    (`"n":{"type":"integer","min":2,"max":2,"default":2}`, ""),
    (`"n":{"type":"integer","min":2,"max":1}`, "parameters.n"),
    (`"n":{"type":"integer","max":1,"default":2}`, "parameters.n.default"),
    (`"n":{"type":"integer","min":3,"default":2}`, "parameters.n.default"),
    (`"n":{"type":"choice","choices":["a"],"default":"b"}`, "parameters.n.default"),
    (`"n":{"type":"choice","choices":["m"]},"m":{"type":"integer"}`, "parameters.n"),
    (`"duration":{"type":"integer"}`, "parameters.duration"),
  ] {
    expect refused(`"duration":1,"parameters":{` + parameters + "}") == field
  }
}
