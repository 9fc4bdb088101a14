// Prints CSV tables, each row as soon as it's known.
import io
import ./dictionary { is_translation }
import ./fraction { Fraction }
import ./groups { Workload }
import ./linear { Unit }
import ./model { Model, Run }
import ./plan { Plan, Precision }
import ./reduction { Reduction }
import ./rounding
import ./scenario { Scenario }
import ./simulation { Simulation, Translator, are_totals, reaches }

pub fn print_run(model: Model, scenarios: [Scenario]?, plan: Plan) {
  // Each run is of this model, from its own start or else from that of the scenario that it names.
  claim before print_steps(simulation, start, prefix, followed) {
    simulation.model == model
      and followed == plan
      and if scenarios is some(all) {
        any scenario in all {
          prefix == "{scenario.name}," and scenario.gives(start, model)
        }
      } else {
        prefix == "" and start == model.start
      }
  }

  claim if succeeds { print_steps.calls.size == (scenarios?.size else 1) }

  simulation = Simulation.of(model, Workload.of(model, scenarios else [], plan))
  if scenarios is some(all) {
    io.write_stdout(row("scenario,step", model.total_names))
    for scenario in all {
      print_steps(simulation, scenario.start(model), "{scenario.name},", plan)
    }
  } else {
    io.write_stdout(row("step", model.total_names))
    print_steps(simulation, model.start, "", plan)
  }
}

fn print_steps(simulation: Simulation, start: [Fraction], prefix: Str, plan: Plan) {
  // Rule 11 of NOTES.md: a row is for a step that the plan keeps, and is printed from that step's
  // exact totals.
  claim before print_row(label, found, precision) {
    precision == plan.precision and any step in 0..=plan.last_step {
      (step % plan.interval == 0 or step == plan.last_step)
        and label == "{prefix}{step}"
        and are_totals(found, simulation.model, start, step)
    }
  }

  var values = simulation.first_values(start)
  for step in 0..=plan.last_step {
    invariant every run: Run, unit: Unit {
      if reaches(run, simulation.model, start, step, unit) {
        simulation.means(values, run.states[max(step - 1, 0)], unit)
      }
    }

    if step > 0 { values = simulation.step(values) }
    if step % plan.interval == 0 or step == plan.last_step {
      print_row("{prefix}{step}", simulation.totals_in(values), plan.precision)
    }
  }
}

// The table gives every variable a value, so the smaller model's own start never shows through.
pub fn print_translation(original: Model, reduction: Reduction, scenarios: [Scenario]) {
  // Rule 2, for scenarios: a row is its scenario's start, translated by the dictionary and not
  // rounded.
  claim before print_row(label, found, precision) {
    precision is :exact and any scenario in scenarios, start: List<Fraction> {
      label == scenario.name
        and scenario.gives(start, original)
        and is_translation(found, reduction.dictionary.entries, start)
    }
  }

  claim if succeeds { print_row.calls.size == scenarios.size }

  io.write_stdout(row("scenario", reduction.smaller.names))
  translator = Translator.of(reduction.dictionary)
  for scenario in scenarios {
    print_row(scenario.name, translator.translate(scenario.start(original)), :exact)
  }
}

fn print_row(label: Str, values: [Fraction], precision: Precision) {
  claim before io.write_stdout(text) {
    any cells: List<Text> {
      is_row(text, label, cells)
        and cells.size == values.size
        and every i, value in values { shows(cells[i], value, precision) }
    }
  }

  claim io.write_stdout.calls.size == 1

  io.write_stdout(row(label, values.map(value => cell(value, precision))))
}

spec fn shows(text: [u8], value: Fraction, precision: Precision) -> Bool {
  match precision {
    :exact => value.is_written_as(text)
    :rounded(digits) => rounding.is_rounded_text(text, value, digits)
  }
}

fn cell(value: Fraction, precision: Precision) -> Text {
  claim shows(result, value, precision)

  match precision {
    :exact => "{value}"
    :rounded(digits) => rounding.rounded_text(value, digits)
  }
}

spec fn is_row(text: [u8], label: [u8], later: [Text]) -> Bool {
  text == label + later.flat_map(each => "," + each.bytes) + "\n"
}

fn row(label: Str, later: [Text]) -> Text {
  claim is_row(result, label, later)

  var text: Text = label
  for each in later { text += ",{each}" }

  text + "\n"
}
