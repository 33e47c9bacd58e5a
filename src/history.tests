fn history_of(settings: [(Int, Str)]) -> History {
  History(settings.map(((second, value)) => Setting { second, value }))
}

test "a value has to hold from the first second of a span to its last" {
  arm = history_of([(30, "in"), (10, "out"), (0, "in"), (20, "out")])
  expect arm.first_unmet("out", 10, 30) is none
  expect arm.first_unmet("out", 9, 30) == 9 and arm.first_unmet("out", 10, 31) == 30
  expect arm.first_unmet("in", 0, 100) == 10  // It's right at both ends, but not between them.
  expect arm.first_unmet("in", 30, 1_000_000) is none
}

test "a state is unknown until it's set" {
  expect history_of([]).first_unmet("in", 0, 1) == 0
  arm = history_of([(5, "in")])
  expect arm.value_at(4) is none and arm.value_at(5) == "in"
}

test "settings that disagree at one second leave the state unknown until the next" {
  (first, second) = each(("in", "out"), ("out", "in"))
  arm = history_of([(0, "in"), (5, first), (5, second), (9, "in"), (9, "in")])
  expect [4, 5, 8, 9].map(at => arm.value_at(at) else "?") == ["in", "?", "?", "in"]
  expect arm.first_unmet("in", 0, 20) == 5 and arm.first_unmet(each("in", "out"), 6, 7) == 6
}
