// Every start has a run in whole numbers, by which two models' totals can be compared.
part of simulation

// The product of the start's denominators.
spec fn denominator_of(start: [Fraction]) -> Int {
  claim result > 0

  last = start.last() else return 1
  denominator_of(start[..start.size - 1]) * last.denominator.value()
}

proof fn denominator_is_a_factor(start: [Fraction], i: Int) {
  spec factor = start[i].denominator.value()

  require 0 <= i < start.size

  claim denominator_of(start) / factor * factor == denominator_of(start)

  if i < start.size - 1 { denominator_is_a_factor(start[..start.size - 1], i) }
}

spec fn unit_for(model: Model, start: [Fraction], steps: Int) -> Int {
  claim result > 0

  hidden.unit(model, steps) * denominator_of(start)
}

// The start, times a multiple of its common denominator.
spec fn whole_start(start: [Fraction], times: Int) -> State {
  common = denominator_of(start)
  State {
    values: start.map(each => times * (common / each.denominator.value()) * each.numerator.value()),
  }
}

spec fn run_from(model: Model, start: [Fraction], steps: Int, times: Int) -> Run {
  hidden.whole_run(model, whole_start(start, times), steps)
}

proof fn run_reaches(model: Model, start: [Fraction], step: Int, times: Int, unit: Unit) {
  spec run = run_from(model, start, step, times)

  require start.size == model.size(), step >= 0, unit.one == unit_for(model, start, step) * times

  claim reaches(run, model, start, step, unit)

  hidden.whole_run_is_a_run(model, whole_start(start, times), step)
  prove every i, value in start {
    value.numerator.value() * unit.one == value.denominator.value() * run.states[0].at(i)
  } by {
    denominator_is_a_factor(start, i)
    prove run.states[0].at(i) == hidden.unit(model, step) * whole_start(start, times).at(i)
  }
}

proof fn equal_sums_have_equal_values(
  a: Fraction,
  a_sum: Combination,
  a_state: State,
  b: Fraction,
  b_sum: Combination,
  b_state: State,
  unit: Unit,
) {
  require is_value(a, a_sum, a_state, unit), is_value(b, b_sum, b_state, unit), unit.one > 0
  require linear.same_value(a_sum, a_state, b_sum, b_state)
  claim a.is_same_as(b)

  (a_above, a_below) = (a_sum.numerator_in(a_state), a_sum.denominator.value() * unit.one)
  (b_above, b_below) = (b_sum.numerator_in(b_state), b_sum.denominator.value() * unit.one)
  (top, bottom) = (a.numerator.value(), a.denominator.value())
  ratios_chain(top, bottom, a_above, a_below, b_above, b_below)
  ratios_chain(top, bottom, b_above, b_below, b.numerator.value(), b.denominator.value())
}
