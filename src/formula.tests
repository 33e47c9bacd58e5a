import random { Rng }

// These formulas have two parameters: n is 7, and filter is red, out of red and blue.

fn kind_of(text: Str) -> Kind {
  parse(text).kind(Map.of_pairs([("n", Kind.number), ("filter", Kind.words(["red", "blue"]))]))
}

fn value_of(text: Str) -> Text {
  _ = kind_of(text)
  "{parse(text).value(Map.of_pairs([("n", Value.number(7)), ("filter", Value.word("red"))]))}"
}

test "operators bind as in arithmetic" {
  expect value_of("2 + 3 * n") == "23" and value_of("(2 + 3) * n") == "35"
  expect value_of("20 - n - 3") == "10" and value_of("100 / n / 2") == "7"
  expect value_of("1 + n > 2 * 4") == "0" and value_of("3 - -n") == "10"
}

test "a comparison is 1 or 0" {
  for (symbol, expected) in [
    ("==", "010"),
    ("!=", "101"),
    ("<", "001"),
    ("<=", "011"),
    (">", "100"),
    (">=", "110"),
  ] {
    expect [6, 7, 8].map(other => value_of("n {symbol} {other}")).join("") == expected
  }
}

test "division rounds down, and ceil_div rounds up" {
  for (a, b, down, rest, up) in [
    (7, 2, 3, 1, 4),
    (-7, 2, -4, 1, -3),
    (7, -2, -4, -1, -3),
    (-7, -2, 3, -1, 4),
    (-6, 2, -3, 0, -3),
  ] {
    expect value_of("{a} / {b}") == "{down}" and value_of("{a} % {b}") == "{rest}"
    expect value_of("ceil_div({a}, {b})") == "{up}"
  }
}

test "functions and words" {
  expect value_of("min(n, 3) + max(n, 10) + abs(-n)") == "20"
  expect value_of("if(filter == red, 3, 2)") == "3" and value_of("if(filter != red, 3, 2)") == "2"
  expect value_of("if(n > 9, off, filter)") == "red"
  expect kind_of("if(n > 9, off, filter)") == :words(["off", "red", "blue"])
  expect value_of("if(n == 7, 0, 1 / (n - 7))") == "0"
}

test "a result that's undefined fails, and never wraps" {
  expect value_of(each("1 / (n - 7)", "1 % 0", "ceil_div(1, 0)")) fails Undefined.division_by_zero
  lowest = "(-9223372036854775807 - 1)"
  expect value_of(
    each("9223372036854775807 + 1", "{lowest} * 2", "{lowest} / -1", "abs({lowest})")
  ) fails Undefined.overflow
  expect value_of("{lowest} % -1") == "0"
}

test "a malformed formula is refused" {
  text = each("", "1 +", "(1", "1 2", "1.5", "N", "1 < n < 9", "min(1)", "sqrt(4)", "9".repeat(19))
  expect parse(text) fails Mistake { .. }
  expect parse("(".repeat(400)) fails Mistake { reason: "it's nested too deeply" }
}

test "a misspelled name, or a word used as a number, is refused" {
  expect kind_of("m * 2") fails Mistake { reason: "m is neither a number nor an integer parameter" }
  expect kind_of("filter == rde") fails Mistake { reason: "red or blue can never equal rde" }
  expect kind_of(
    each("filter < red", "filter == 1", "if(filter, 1, 2)", "if(n, 1, red)", "abs(red)")
  ) fails Mistake { .. }
}

test "a formula that passes its check never panics" (formula: Formula, n: Int) {
  kind = formula.kind(Map.of_pairs([("n", Kind.number)])) catch _ { return }
  value = formula.value(Map.of_pairs([("n", Value.number(n))])) catch _ { return }
  match value {
    :number(_) => expect kind is :number
    :word(word) => expect kind is :words(words) and words.has(word)
  }
}

// How tightly a formula binds as it's written: 0 for a comparison, up to 3 for an operand.
fn tightness(formula: Formula) -> Int {
  match formula {
    :binary(:equal | :unequal | :at_most | :at_least | :less | :greater, _, _) => 0
    :binary(:add | :subtract, _, _) => 1
    :binary(:multiply | :divide | :remainder, _, _) => 2
    else => 3
  }
}

// Writes it with only the parentheses that it needs, in a place that binds as tightly as `place`.
fn written(formula: Formula, place: Int, space: Str) -> Text {
  own = tightness(formula)
  text = match formula {
    :number(number) => "{number}"
    :name(name) => "{name}"
    :absolute(inner) => call("abs", [inner], space)
    :choose(condition, a, b) => call("if", [condition, a, b], space)
    :binary(operator, a, b) if own == 3 => call(operator.symbol, [a, b], space)
    :binary(operator, a, b) =>
      [written(a, max(own, 1), space), operator.symbol, written(b, own + 1, space)].join(space)
  }

  if own < place { "({text})" } else { text }
}

fn call(name: Str, arguments: [Formula], space: Str) -> Text {
  "{name}({arguments.map(argument => written(argument, 0, space)).join(",{space}")})"
}

fn random_formula(edit rng: Rng, levels: Int) -> Formula {
  if levels == 0 or rng.below(5) == 0 {
    leaves: List<Formula> = [:number(rng.below(1_000)), :name("n"), :name("min"), :name("max_2")]
    return leaves[rng.below(leaves.size)]
  }

  parts = List.filled_by(3, _ => random_formula(edit rng, levels - 1))
  match rng.below(10) {
    0 => :absolute(parts[0])
    1 => :choose(parts[0], parts[1], parts[2])
    else => :binary(Operator.all[rng.below(Operator.all.size)], parts[0], parts[1])
  }
}

// What a formula means is proved, so this is about getting from its text to the right one.
test "a formula reads back from its text, with or without spaces" (seed: u64, is_spaced: Bool) {
  var rng = random.new(seed)
  formula = random_formula(edit rng, 4)
  expect parse(written(formula, 0, if is_spaced { " " } else { "" })) == formula
}
