import ./groups { Workload }
import ./model_reader { read_model }
import ./samples { DrawnRow, ratio, row }

// With so few rows, quantities are kept apart wherever they can be.
const few_rows = Workload { steps: 1_000_000, rows: 2, is_exact: false, start_bits: 1 }

fn values_after(text: Str, steps: Int) -> Values {
  model = read_model(text)
  groups = Groups.of(model, few_rows)
  rules = Rules.of(model.rules, groups)
  var values = Values.of(model.start, groups.group_of)
  for _ in 0..steps { values = rules.step(values) }

  values
}

fn Values.show(self, sum: Combination) -> Text { "{Sum.of(sum, @group_of).value_in(self)}" }

test "all rules apply at once" {
  values = values_after("next a = a/2 + b/3\nnext b = -a\nwatch a\nstart a = 6", 4)
  expect values.show(row([1, 1])) == "19/24"
  expect values.show(row([0, -2], over: 3)) == "-5/6"
  expect values.show(row([0, 0])) == "0"
}

test "values that repeat don't grow a long denominator" {
  text = "next a = 1000 b\nnext b = a/1000\nwatch a\nstart a = 1\nstart b = 1/3"
  expect values_after(text, 100).denominators == [Integer.from_int(3000)]
}

type Numerator = Int where -9 <= it <= 9
type Divisor = Int where 1 <= it <= 12

// With small numbers, terms and factors often cancel.
type SmallRow = DrawnRow where it.over <= 12 and it.numerators.all(n => -9 <= n <= 9)

fn plain_value(sum: DrawnRow, state: [Fraction]) -> Fraction {
  var total = Fraction.whole(0)
  for i, value in state {
    total = total.add(value.times(Integer.from_int(sum.numerators[i])))
  }

  total.div(Fraction.whole(sum.over)) else panic("a divisor is never zero")
}

test "a run matches one in plain fractions" (
  rows: [SmallRow; 3],
  total: SmallRow,
  start: [(Numerator, Divisor); 3],
) {
  // Only quantities that are on the same side can be linked.
  sides = each([0, 0, 0], [0, 1, 0], [0, 1, 2])
  var kept = copy rows
  for i in 0..3 {
    for j in 0..3 {
      if sides[i] != sides[j] { kept[i].numerators[j] = 0 }
    }
  }

  var state = start.map(((numerator, over)) => ratio(numerator, over))
  model = Model {
    names: ["a", "b", "c"],
    rules: kept.map(rule => rule.combination()),
    start: state.map(value => value),
    total_names: ["t"],
    totals: [total.combination()],
  }

  groups = Groups.of(model, few_rows)
  rules = Rules.of(model.rules, groups)
  var values = Values.of(model.start, groups.group_of)
  for _ in 0..8 {
    expect values.show(total.combination()) == "{plain_value(total, state)}"
    values = rules.step(values)
    state = kept.map(rule => plain_value(rule, state))
  }
}
