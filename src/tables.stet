// Prints CSV tables, each row as soon as it's known.
import io
import ./fraction { Fraction }
import ./model { Model }
import ./rounding { Digits }
import ./simulation { Rules, Sum, Values }

pub type Step = Int where 0 <= it <= 1_000_000_000
pub type Interval = Int where 1 <= it <= 1_000_000_000
pub type Precision = exact | rounded(Digits)
pub data Plan { last_step: Step, interval: Interval, precision: Precision }

pub fn print_run(model: Model, plan: Plan) {
  io.write_stdout(row("step", model.total_names))
  rules = Rules.of(model.rules)
  totals = model.totals.map(total => Sum.of(total))
  var values = Values.of(model.start)
  for step in 0..=plan.last_step {
    if step > 0 { values = rules.step(values) }
    if step % plan.interval == 0 or step == plan.last_step {
      io.write_stdout(row("{step}", cells(totals, values, plan.precision)))
    }
  }
}

fn cells(sums: [Sum], values: Values, precision: Precision) -> List<Text> {
  sums.map(sum => cell(sum.value_in(values), precision))
}

fn cell(value: Fraction, precision: Precision) -> Text {
  match precision {
    :exact => "{value}"
    :rounded(digits) => rounding.rounded_text(value, digits)
  }
}

fn row(label: Str, later: [Text]) -> Text {
  var text: Text = label
  for each in later { text += ",{each}" }

  text + "\n"
}
