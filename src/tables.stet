// Prints CSV tables, each row as soon as it's known.
import io
import ./fraction { Fraction }
import ./linear { Combination }
import ./model { Model }
import ./reduction { Reduction }
import ./rounding { Digits }
import ./simulation { Rules, Sum, Values }
import ./starts { Scenario }

pub type Step = Int where 0 <= it <= 1_000_000_000
pub type Interval = Int where 1 <= it <= 1_000_000_000
pub type Precision = exact | rounded(Digits)
pub data Plan { last_step: Step, interval: Interval, precision: Precision }

pub fn print_run(model: Model, scenarios: [Scenario]?, plan: Plan) {
  if scenarios is some(all) {
    io.write_stdout(row("scenario,step", model.total_names))
    for scenario in all {
      print_steps(model, scenario.start(model), "{scenario.name},", plan)
    }
  } else {
    io.write_stdout(row("step", model.total_names))
    print_steps(model, model.start, "", plan)
  }
}

fn print_steps(model: Model, start: [Combination], prefix: Str, plan: Plan) {
  rules = Rules.of(model.rules)
  totals = model.totals.map(total => Sum.of(total))
  var values = Values.of(start)
  for step in 0..=plan.last_step {
    if step > 0 { values = rules.step(values) }
    if step % plan.interval == 0 or step == plan.last_step {
      io.write_stdout(row("{prefix}{step}", cells(totals, values, plan.precision)))
    }
  }
}

// The table gives every variable a value, so the smaller model's own start never shows through.
pub fn print_translation(original: Model, reduction: Reduction, scenarios: [Scenario]) {
  io.write_stdout(row("scenario", reduction.smaller.names))
  entries = reduction.dictionary.entries.map(entry => Sum.of(entry))
  for scenario in scenarios {
    io.write_stdout(row(scenario.name, cells(entries, Values.of(scenario.start(original)), :exact)))
  }
}

fn cells(sums: [Sum], values: Values, precision: Precision) -> List<Text> {
  sums.map(sum => cell(sum.value_in(values), precision))
}

fn cell(value: Fraction, precision: Precision) -> Text {
  match precision {
    :exact => "{value}"
    :rounded(digits) => rounding.rounded_text(value, digits)
  }
}

fn row(label: Str, later: [Text]) -> Text {
  var text: Text = label
  for each in later { text += ",{each}" }

  text + "\n"
}
