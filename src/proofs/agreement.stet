// Every start has a run in whole numbers, by which two models' totals can be compared.
part of simulation

pub spec fn is_start(start: [Combination], model: Model) -> Bool {
  start.size == model.size() and every value in start { value.numerators.size == 1 }
}

pub spec fn fractions_of(constants: [Combination]) -> List<Fraction> {
  constants.map(each => {
    Fraction {
      numerator: each.numerators.first() else Integer.from_int(0),
      denominator: each.denominator,
    }
  })
}

spec fn unit_for(model: Model, start: [Combination], steps: Int) -> Int {
  claim result > 0

  hidden.unit(model, steps) * linear.common_denominator(start)
}

// The start, times a multiple of its common denominator.
spec fn whole_start(start: [Combination], times: Int) -> State {
  common = linear.common_denominator(start)
  State {
    values: start.map(each => {
      times * (common / each.denominator.value()) * (each.numerators.first()?.value() else 0)
    }),
  }
}

spec fn run_from(model: Model, start: [Combination], steps: Int, times: Int) -> Run {
  hidden.whole_run(model, whole_start(start, times), steps)
}

proof fn run_reaches(model: Model, start: [Combination], step: Int, times: Int, one: State) {
  spec run = run_from(model, start, step, times)

  require is_start(start, model), step >= 0, one.at(0) == unit_for(model, start, step) * times

  claim reaches(run, model, start, step, one)

  hidden.whole_run_is_a_run(model, whole_start(start, times), step)
  prove every i, value in start {
    value.numerator_in(one) == value.denominator.value() * run.states[0].at(i)
  } by {
    linear.denominator_is_a_factor(start, i)
    prove run.states[0].at(i) == hidden.unit(model, step) * whole_start(start, times).at(i)
    prove value.numerator_in(one) == value.numerators[0].value() * one.at(0)
  }
}

proof fn translation_maps(
  entries: [Combination],
  state: State,
  small_start: [Combination],
  small_state: State,
  one: State,
) {
  require every value in small_start { value.numerators.size == 1 }
  require are_values(fractions_of(small_start), entries, state, one)
  require maps(small_start, one, small_state)
  claim maps(entries, state, small_state)

  prove every i, entry in entries {
    entry.numerator_in(state) == entry.denominator.value() * small_state.at(i)
  } by {
    linear.same_whole_value(entry, state, small_start[i], one, small_state.at(i))
  }
}

proof fn equal_sums_have_equal_values(
  a: Fraction,
  a_sum: Combination,
  a_state: State,
  b: Fraction,
  b_sum: Combination,
  b_state: State,
  one: State,
) {
  require is_value(a, a_sum, a_state, one), is_value(b, b_sum, b_state, one), one.at(0) > 0
  require linear.same_value(a_sum, a_state, b_sum, b_state)
  claim a.is_same_as(b)

  (a_above, a_below) = (a_sum.numerator_in(a_state), a_sum.denominator.value() * one.at(0))
  (b_above, b_below) = (b_sum.numerator_in(b_state), b_sum.denominator.value() * one.at(0))
  (top, bottom) = (a.numerator.value(), a.denominator.value())
  ratios_chain(top, bottom, a_above, a_below, b_above, b_below)
  ratios_chain(top, bottom, b_above, b_below, b.numerator.value(), b.denominator.value())
}
