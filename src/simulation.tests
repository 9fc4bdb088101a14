import ./model_reader { read_model }
import ./samples { DrawnRow, ratio }

// With so few rows, quantities are kept apart wherever they can be.
const few_rows = Workload { steps: 1_000_000, rows: 2, is_exact: false, start_bits: 1 }

// Returns the values and the totals after so many steps from the model's own start.
fn run_of(model: Model, steps: Int) -> (Values, List<Text>) {
  simulation = Simulation.of(model, few_rows)
  var values = simulation.first_values(model.start)
  for _ in 0..steps { values = simulation.step(values) }

  totals = simulation.totals_in(values).map(total => "{total}")
  (values, totals)
}

test "all rules apply at once" {
  model = read_model("""
    next a = a/2 + b/3
    next b = -a
    watch both = a + b
    watch one = -2/3 b
    watch neither = 0
    start a = 6
    """)
  expect run_of(model, 4).1 == ["19/24", "-5/6", "0"]
}

test "values that repeat don't grow a long denominator" {
  model = read_model("next a = 1000 b\nnext b = a/1000\nwatch a\nstart a = 1\nstart b = 1/3")
  expect run_of(model, 100).0.denominators == [Integer.from_int(3000)]
}

type Numerator = Int where -9 <= it <= 9
type Divisor = Int where 1 <= it <= 12

// With small numbers, terms and factors often cancel.
type SmallRow = DrawnRow where it.over <= 12 and it.numerators.all(n => -9 <= n <= 9)

fn plain_value(sum: DrawnRow, state: [Fraction]) -> Fraction {
  var total = Fraction.whole(0)
  for i, value in state {
    total = total.add(value.times(Integer.from_int(sum.numerators[i])))
  }

  total.div(Fraction.whole(sum.over)) else panic("a divisor is never zero")
}

test "a run matches one in plain fractions" (
  rows: [SmallRow; 3],
  total: SmallRow,
  start: [(Numerator, Divisor); 3],
) {
  // Only quantities that are on the same side can be linked.
  sides = each([0, 0, 0], [0, 1, 0], [0, 1, 2])
  var kept = copy rows
  for i in 0..3 {
    for j in 0..3 {
      if sides[i] != sides[j] { kept[i].numerators[j] = 0 }
    }
  }

  var state = start.map(((numerator, over)) => ratio(numerator, over))
  model = Model {
    names: ["a", "b", "c"],
    rules: kept.map(rule => rule.combination()),
    start: copy state[..],
    total_names: ["t"],
    totals: [total.combination()],
  }

  for step in 0..8 {
    expect run_of(model, step).1 == ["{plain_value(total, state)}"]
    state = kept.map(rule => plain_value(rule, state))
  }
}
