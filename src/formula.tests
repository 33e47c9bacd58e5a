// These formulas have two parameters: n is 7, and filter is red, out of red and blue.

fn kind_of(text: Str) -> Kind {
  parse(text).kind(Map.of_pairs([("n", Kind.number), ("filter", Kind.words(["red", "blue"]))]))
}

fn value_of(text: Str) -> Text {
  _ = kind_of(text)
  "{parse(text).value(Map.of_pairs([("n", Value.number(7)), ("filter", Value.word("red"))]))}"
}

test "operators bind as in arithmetic" {
  expect value_of("2 + 3 * n") == "23" and value_of("(2 + 3) * n") == "35"
  expect value_of("20 - n - 3") == "10" and value_of("100 / n / 2") == "7"
  expect value_of("1 + n > 2 * 4") == "0" and value_of("3 - -n") == "10"
}

test "a comparison is 1 or 0" {
  for (symbol, expected) in [
    ("==", "010"),
    ("!=", "101"),
    ("<", "001"),
    ("<=", "011"),
    (">", "100"),
    (">=", "110"),
  ] {
    expect [6, 7, 8].map(other => value_of("n {symbol} {other}")).join("") == expected
  }
}

test "division rounds down, and ceil_div rounds up" {
  for (a, b, down, rest, up) in [
    (7, 2, 3, 1, 4),
    (-7, 2, -4, 1, -3),
    (7, -2, -4, -1, -3),
    (-7, -2, 3, -1, 4),
    (-6, 2, -3, 0, -3),
  ] {
    expect value_of("{a} / {b}") == "{down}" and value_of("{a} % {b}") == "{rest}"
    expect value_of("ceil_div({a}, {b})") == "{up}"
  }
}

test "functions and words" {
  expect value_of("min(n, 3) + max(n, 10) + abs(-n)") == "20"
  expect value_of("if(filter == red, 3, 2)") == "3" and value_of("if(filter != red, 3, 2)") == "2"
  expect value_of("if(n > 9, off, filter)") == "red"
  expect kind_of("if(n > 9, off, filter)") == :words(["off", "red", "blue"])
  expect value_of("if(n == 7, 0, 1 / (n - 7))") == "0"
}

test "a result that's undefined fails, and never wraps" {
  expect value_of(each("1 / (n - 7)", "1 % 0", "ceil_div(1, 0)")) fails Undefined.division_by_zero
  lowest = "(-9223372036854775807 - 1)"
  expect value_of(
    each("9223372036854775807 + 1", "{lowest} * 2", "{lowest} / -1", "abs({lowest})")
  ) fails Undefined.overflow
  expect value_of("{lowest} % -1") == "0"
}

test "a malformed formula is refused" {
  text = each("", "1 +", "(1", "1 2", "1.5", "N", "1 < n < 9", "min(1)", "sqrt(4)", "9".repeat(19))
  expect parse(text) fails Mistake { .. }
  expect parse("(".repeat(400)) fails Mistake { reason: "it's nested too deeply" }
}

test "a misspelled name, or a word used as a number, is refused" {
  expect kind_of("m * 2") fails Mistake { reason: "m is neither a number nor an integer parameter" }
  expect kind_of("filter == rde") fails Mistake { reason: "red or blue can never equal rde" }
  expect kind_of(
    each("filter < red", "filter == 1", "if(filter, 1, 2)", "if(n, 1, red)", "abs(red)")
  ) fails Mistake { .. }
}

test "a formula that passes its check never panics" (formula: Formula, n: Int) {
  kind = formula.kind(Map.of_pairs([("n", Kind.number)])) catch _ { return }
  value = formula.value(Map.of_pairs([("n", Value.number(n))])) catch _ { return }
  match value {
    :number(_) => expect kind is :number
    :word(word) => expect kind is :words(words) and words.has(word)
  }
}
