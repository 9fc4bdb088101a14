import ./reading { read_model }
import ./samples { ratio, row }

fn values_after(text: Str, steps: Int) -> Values {
  model = read_model(text)
  rules = Rules.of(model.rules)
  var values = Values.of(model.start)
  for _ in 0..steps { values = rules.step(values) }

  values
}

test "all rules apply at once" {
  values = values_after("next a = a/2 + b/3\nnext b = -a\nwatch a\nstart a = 6", 4)
  expect "{Sum.of(row([1, 1])).value_in(values)}" == "19/24"
  expect "{Sum.of(row([0, -2], over: 3)).value_in(values)}" == "-5/6"
  expect "{Sum.of(row([0, 0])).value_in(values)}" == "0"
}

test "values that repeat don't grow a long denominator" {
  text = "next a = 1000 b\nnext b = a/1000\nwatch a\nstart a = 1\nstart b = 1/3"
  expect values_after(text, 100).denominator == Integer.from_int(3000)
}

type Numerator = Int where -9 <= it <= 9
type Divisor = Int where 1 <= it <= 12
data Row { numerators: [Numerator; 3], over: Divisor }

fn plain_value(sum: Row, state: [Fraction]) -> Fraction {
  var total = Fraction.whole(0)
  for i, value in state {
    total = total.add(value.times(Integer.from_int(sum.numerators[i])))
  }

  total.div(Fraction.whole(sum.over)) else panic("a divisor is never zero")
}

test "a run matches one in plain fractions" (
  rows: [Row; 3],
  total: Row,
  start: [(Numerator, Divisor); 3],
) {
  rules = Rules.of(rows.map(rule => row(rule.numerators.map(n => Int(n)), rule.over)))
  sum = Sum.of(row(total.numerators.map(n => Int(n)), total.over))
  var state = start.map(((numerator, over)) => ratio(numerator, over))
  var values = Values.of(state.map(value => Combination.constant(value)))
  for _ in 0..8 {
    expect "{sum.value_in(values)}" == "{plain_value(total, state)}"
    values = rules.step(values)
    state = rows.map(rule => plain_value(rule, state))
  }
}
