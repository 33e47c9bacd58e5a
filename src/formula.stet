// Formulas, such as "20 + frames * if(filter == red, 3, 2)". They work in whole numbers, and in
// words, which are the values of choices and states. A name is a parameter if there is one with
// that name, and otherwise it's a word.
import bytes { Bytes }
import json { Json }
import scan { Scanner }
import ./names { Name, name_characters }

pub type Value = number(Int) | word(Name)
pub Value is Json { tag = :untagged }
pub Value is Bytes

pub Value is Shown {
  fn text(self) -> Text {
    match self {
      :number(number) => "{number}"
      :word(word) => word
    }
  }
}

pub type Formula =
  | number(Int)
  | name(Name)
  | absolute(Formula)
  | binary(Operator, Formula, Formula)
  | choose(Formula, Formula, Formula)

pub table Operator | symbol: Str {
  equal            | "=="
  unequal          | "!="
  at_most          | "<="
  at_least         | ">="
  less             | "<"
  greater          | ">"
  add              | "+"
  subtract         | "-"
  multiply         | "*"
  divide           | "/"
  remainder        | "%"
  ceil_div         | "ceil_div"
  min              | "min"
  max              | "max"
}

// What's wrong with a formula as it's written, in words for its author.
pub data Mistake { reason: Text }

pub fn parse(text: Str) -> Formula {
  var input = scan.new(text)
  {
    parsed = parse_comparison(edit input)
    input.expect_end()
    parsed
  } catch e {
    match e {
      scan.ParseError(found) => fail Mistake { reason: "{found.message} at byte {found.offset}" }
      TooDeep(_) => fail Mistake { reason: "it's nested too deeply" }
    }
  }
}

fn eat_operator(edit input: Scanner, operators: [Operator]) -> Operator? {
  for operator in operators {
    if input.eat_token(operator.symbol) { return operator }
  }

  none
}

// Comparisons don't chain, since "1 < n < 5" wouldn't mean what it seems to.
fn parse_comparison(edit input: Scanner) -> Formula {
  max_depth 32

  left = parse_sum(edit input)
  operator = eat_operator(edit input, [:equal, :unequal, :at_most, :at_least, :less, :greater])
    else return left
  :binary(operator, left, parse_sum(edit input))
}

fn parse_sum(edit input: Scanner) -> Formula {
  var sum = parse_product(edit input)
  while eat_operator(edit input, [:add, :subtract]) is some(operator) {
    sum = :binary(operator, sum, parse_product(edit input))
  }

  sum
}

fn parse_product(edit input: Scanner) -> Formula {
  var product = parse_signed(edit input)
  while eat_operator(edit input, [:multiply, :divide, :remainder]) is some(operator) {
    product = :binary(operator, product, parse_signed(edit input))
  }

  product
}

fn parse_signed(edit input: Scanner) -> Formula {
  if not input.eat_token("-") { return parse_operand(edit input) }
  :binary(:subtract, :number(0), parse_operand(edit input))
}

fn parse_operand(edit input: Scanner) -> Formula {
  if input.eat_token("(") {
    inner = parse_comparison(edit input)
    input.expect_token(")")
    return inner
  }

  start = input.offset()
  word = input.eat_word(name_characters)
  if word.to_int() is some(number) { return :number(number) }
  if not names.is_name(word) {
    fail input.error_at(start, "expected a name or a 64-bit number")
  }

  if not input.eat_token("(") { return :name(word) }

  var arguments: List<Formula> = [parse_comparison(edit input)]
  while input.eat_token(",") { arguments.push(parse_comparison(edit input)) }
  input.expect_token(")")
  match (word, arguments[..]) {
    ("abs", [a]) => :absolute(a)
    ("min", [a, b]) => :binary(:min, a, b)
    ("max", [a, b]) => :binary(:max, a, b)
    ("ceil_div", [a, b]) => :binary(:ceil_div, a, b)
    ("if", [condition, a, b]) => :choose(condition, a, b)
    else => fail input.error_at(
      start,
      "expected abs(a), min(a, b), max(a, b), ceil_div(a, b) or if(c, a, b)",
    )
  }
}

// What a formula can come to: any number, or one of these words.
pub type Kind = number | words(List<Text>)

// Returns the formula's kind, given its parameters' kinds. Fails if it mixes numbers with words,
// which is also how a misspelled parameter shows.
pub fn Formula.kind(self, scope: Map<Text, Kind>) -> Kind {
  match self {
    :number(_) => :number
    :name(name) => scope.get(name) else :words([name])
    :absolute(inner) => inner.kind(scope).as_number()
    :binary(operator, left, right) => match (operator, left.kind(scope), right.kind(scope)) {
      (:equal | :unequal, :words(these), :words(those)) => {
        if not these.any(word => those.has(word)) {
          fail Mistake { reason: "{these.join(" or ")} can never equal {those.join(" or ")}" }
        }

        :number
      }
      (_, first, second) => both_numbers(first, second)
    }
    :choose(condition, left, right) => {
      _ = condition.kind(scope).as_number()
      match (left.kind(scope), right.kind(scope)) {
        (:words(these), :words(those)) => :words(these + those.filter(word => not these.has(word)))
        (first, second) => both_numbers(first, second)
      }
    }
  }
}

pub fn Kind.as_number(self) -> Kind {
  :words(words) = self else return :number
  fail Mistake { reason: "{words.join(" or ")} is neither a number nor an integer parameter" }
}

fn both_numbers(first: Kind, second: Kind) -> Kind {
  _ = first.as_number()
  second.as_number()
}

// Whether it names none of these parameters, even in a branch that isn't taken.
pub fn Formula.is_fixed(self, scope: Map<Text, Kind>) -> Bool {
  match self {
    :number(_) => true
    :name(name) => not scope.has(name)
    :absolute(inner) => inner.is_fixed(scope)
    :binary(_, left, right) => left.is_fixed(scope) and right.is_fixed(scope)
    :choose(condition, left, right) =>
      condition.is_fixed(scope) and left.is_fixed(scope) and right.is_fixed(scope)
  }
}

pub type Undefined = overflow | division_by_zero

pub type Bindings = SpecMap<Text, Value>

// What a formula means, in exact arithmetic. It's none if any part that counts divides by zero or
// doesn't fit in 64 bits.
pub spec fn meaning(formula: Formula, bindings: Bindings) -> Value? {
  match formula {
    :number(number) => :number(number)
    :name(name) => bindings.get(name) else :word(name)
    :absolute(inner) => {
      some(:number(number)) = meaning(inner, bindings) else return none
      in_64_bits(max(number, -number))
    }
    :binary(operator, left, right) => {
      match (try meaning(left, bindings), try meaning(right, bindings)) {
        (:number(a), :number(b)) => in_64_bits(try arithmetic(operator, a, b))
        (a, b) => :number(if operator is :equal { one_if(a == b) } else { one_if(a != b) })
      }
    }
    :choose(condition, left, right) => {
      some(:number(number)) = meaning(condition, bindings) else return none
      if number == 0 { meaning(right, bindings) } else { meaning(left, bindings) }
    }
  }
}

spec fn arithmetic(operator: Operator, a: Int, b: Int) -> Int? {
  match operator {
    :equal => one_if(a == b)
    :unequal => one_if(a != b)
    :at_most => one_if(a <= b)
    :at_least => one_if(a >= b)
    :less => one_if(a < b)
    :greater => one_if(a > b)
    :add => a + b
    :subtract => a - b
    :multiply => a * b
    :divide => if b == 0 { none } else { a.floor_div(b) }
    :remainder => if b == 0 { none } else { a - a.floor_div(b) * b }
    :ceil_div => if b == 0 { none } else { -(-a).floor_div(b) }
    :min => if a < b { a } else { b }
    :max => if a < b { b } else { a }
  }
}

spec fn one_if(holds: Bool) -> Int {
  if holds { 1 } else { 0 }
}

spec fn in_64_bits(number: Int) -> Value? {
  if Int.min_value() <= number <= Int.max_value() { :number(number) } else { none }
}

// The formula must have passed `kind`, with the kinds of these arguments.
pub fn Formula.value(self, arguments: Map<Text, Value>) -> Value {
  claim if succeeds { meaning(self, SpecMap.of(arguments)) == result }
  claim if fails { meaning(self, SpecMap.of(arguments)) is none }

  match self {
    :number(number) => :number(number)
    :name(name) => arguments.get(name) else :word(name)
    :absolute(inner) => :number(exact(i128(inner.number_for(arguments)).abs()))
    :binary(operator, left, right) => match (left.value(arguments), right.value(arguments)) {
      (:number(a), :number(b)) => :number(operator.apply(a, b))
      (a, b) => :number(truth((a == b) == (operator is :equal)))  // Words can only be compared.
    }
    // Only the branch that's chosen is worked out, so it can guard a division.
    :choose(condition, left, right) => {
      if condition.number_for(arguments) != 0 {
        left.value(arguments)
      } else {
        right.value(arguments)
      }
    }
  }
}

pub fn Formula.number_for(self, arguments: Map<Text, Value>) -> Int {
  claim if succeeds { meaning(self, SpecMap.of(arguments)) == Value.number(result) }
  claim if fails { meaning(self, SpecMap.of(arguments)) is none }

  :number(number) = @value(arguments) else panic("the formula's kind was checked")
  number
}

fn Operator.apply(self, a: Int, b: Int) -> Int {
  claim if succeeds { arithmetic(self, a, b) == result }
  claim if fails and arithmetic(self, a, b) is some(number) { in_64_bits(number) is none }

  if b == 0 and self is :divide | :remainder | :ceil_div { fail Undefined.division_by_zero }

  match self {
    :equal => truth(a == b)
    :unequal => truth(a != b)
    :at_most => truth(a <= b)
    :at_least => truth(a >= b)
    :less => truth(a < b)
    :greater => truth(a > b)
    :add => exact(i128(a) + b)
    :subtract => exact(i128(a) - b)
    :multiply => exact(i128(a) * b)
    :divide => exact(round_down(a, b))
    :remainder => exact(a - round_down(a, b) * b)
    :ceil_div => exact(-round_down(-i128(a), b))
    :min => min(a, b)
    :max => max(a, b)
  }
}

fn round_down(a: i128, b: i128) -> i128 {
  if a % b != 0 and (a < 0) != (b < 0) { a / b - 1 } else { a / b }
}

fn exact(number: i128) -> Int { Int.of(number) else fail Undefined.overflow }

fn truth(holds: Bool) -> Int {
  if holds { 1 } else { 0 }
}
