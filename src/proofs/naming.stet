// Why the smaller model's totals are enough to tell which variables are exactly a total.
part of reduction

proof fn named_total_is_variable(
  original: Model,
  reduction: Reduction,
  state: State,
  small: State,
) {
  spec smaller = reduction.smaller

  require reduction.has_shape_for(original), same_totals(original, state, smaller, small)
  require reduction.dictionary.prefers_total_names(smaller.names, original)
  require reduction.dictionary.identifies(original.totals, smaller.totals)

  claim reduction.equal_their_totals_in(original, state, small)

  prove every variable, name in smaller.names {
    every i, total in original.totals {
      if name == original.total_names[i] and not original.names.has(name) {
        total.numerator_in(state) == total.denominator.value() * small.at(variable)
      }
    }
  } by {
    linear.value_of_variable(smaller.totals[i], variable, small)
    linear.same_whole_value(total, state, smaller.totals[i], small, small.at(variable))
  }
}

pub proof fn Reduction.named_totals_are_followed(self, original: Model) {
  require @keeps_totals(original), @has_shape_for(original), @dictionary.is_independent()
  require @dictionary.prefers_total_names(@smaller.names, original)
  claim @variables_equal_their_totals(original)

  totals_are_identified(original, self)
  prove every run: Run, small_run: Run {
    if original.produces(run)
        and @smaller.produces(small_run)
        and maps(@dictionary.entries, run.states[0], small_run.states[0]) {
      every step in 0..min(run.states.size, small_run.states.size) {
        @equal_their_totals_in(original, run.states[step], small_run.states[step])
      }
    }
  } by {
    prove every step in 0..min(run.states.size, small_run.states.size) {
      @equal_their_totals_in(original, run.states[step], small_run.states[step])
    } by {
      named_total_is_variable(original, self, run.states[step], small_run.states[step])
    }
  }
}

// A variable has the value of the quantity or the total that it's called after.
pub proof fn Reduction.names_have_their_values(self, original: Model, state: State, small: State) {
  require @dictionary.keeps_quantity_names(@smaller.names, original)
  require @variables_equal_their_totals(original)
  require @has_shape_for(original), maps(@dictionary.entries, state, small)
  claim @equal_their_totals_in(original, state, small)
  claim every variable, name in @smaller.names {
    every i, quantity in original.names {
      if name == quantity { small.at(variable) == state.at(i) }
    }
  } by {
    linear.value_of_variable(@dictionary.entries[variable], i, state)
  }

  (run, small_run) = (Run { states: [state] }, Run { states: [small] })
  prove original.produces(run) and @smaller.produces(small_run)
}

// In a state where only `other` isn't 0, the total has the value of `variable`. That gives away its
// coefficient for `other`.
proof fn isolated_coefficient(
  original: Model,
  reduction: Reduction,
  total: Int,
  variable: Int,
  other: Int,
  state: State,
  small: State,
) {
  spec entries = reduction.dictionary.entries
  spec sum = reduction.smaller.totals[total]

  require reduction.keeps_totals(original), reduction.smaller.size() == entries.size
  require 0 <= total < min(original.totals.size, reduction.smaller.totals.size)
  require 0 <= variable < entries.size, 0 <= other < entries.size
  require have_same_coefficients(original.totals[total], entries[variable])
  require reduction.dictionary.isolates(other, state, small)

  claim sum.numerators[other].value() == if other == variable { sum.denominator.value() } else { 0 }

  (run, small_run) = (Run { states: [state] }, Run { states: [small] })
  prove same_totals_throughout(original, run, reduction.smaller, small_run)
  linear.same_coefficients(original.totals[total], entries[variable])
  linear.same_whole_value(
    original.totals[total],
    state,
    entries[variable],
    state,
    small.at(variable),
  )
  linear.same_whole_value(sum, small, original.totals[total], state, small.at(variable))
  linear.sum_of_one_term(sum.numerators, small, other, entries.size)
}

proof fn matching_total_is_variable(
  original: Model,
  reduction: Reduction,
  total: Int,
  variable: Int,
) {
  spec entries = reduction.dictionary.entries
  spec sum = reduction.smaller.totals[total]

  require reduction.keeps_totals(original), reduction.smaller.size() == entries.size
  require reduction.dictionary.is_independent()
  require 0 <= total < min(original.totals.size, reduction.smaller.totals.size)
  require 0 <= variable < entries.size
  require have_same_coefficients(original.totals[total], entries[variable])

  claim sum.is_just(variable)

  prove every other, numerator in sum.numerators {
    numerator.value() == if other == variable { sum.denominator.value() } else { 0 }
  } by {
    // There is such a state, because the entries are independent.
    prove reduction.dictionary.can_isolate(other)
    prove every state: State, small: State {
      if reduction.dictionary.isolates(other, state, small) {
        numerator.value() == if other == variable { sum.denominator.value() } else { 0 }
      }
    } by {
      isolated_coefficient(original, reduction, total, variable, other, state, small)
    }
  }
}

// A total that's just one variable has its entry's value in a state where only one quantity isn't
// 0. That gives away its coefficient for that quantity.
proof fn variable_matches_total(original: Model, reduction: Reduction, total: Int, variable: Int) {
  spec entries = reduction.dictionary.entries
  spec sum = original.totals[total]

  require reduction.keeps_totals(original), reduction.has_shape_for(original)
  require 0 <= total < min(original.totals.size, reduction.smaller.totals.size)
  require 0 <= variable < entries.size, reduction.smaller.totals[total].is_just(variable)

  claim have_same_coefficients(sum, entries[variable])

  prove every quantity in 0..original.size() {
    sum.numerators[quantity].value() * entries[variable].denominator.value()
      == entries[variable].numerators[quantity].value() * sum.denominator.value()
  } by {
    state = linear.only(original.size(), quantity, linear.common_denominator(entries))
    small = linear.whole_column(entries, quantity)
    linear.column_is_mapped(entries, quantity, original.size())
    (run, small_run) = (Run { states: [state] }, Run { states: [small] })
    prove same_totals_throughout(original, run, reduction.smaller, small_run)
    linear.value_of_variable(reduction.smaller.totals[total], variable, small)
    linear.same_whole_value(sum, state, reduction.smaller.totals[total], small, small.at(variable))
    linear.sum_of_one_term(sum.numerators, state, quantity, original.size())
    linear.sum_of_one_term(entries[variable].numerators, state, quantity, original.size())
    (common, value) = (state.at(quantity), small.at(variable))
    prove common > 0
    prove sum.numerators[quantity].value() * common == value * sum.denominator.value()

    // The entry has that value too.
    prove entries[variable].numerators[quantity].value() * common
      == value * entries[variable].denominator.value()
  }
}

proof fn totals_are_identified(original: Model, reduction: Reduction) {
  spec entries = reduction.dictionary.entries
  spec totals = reduction.smaller.totals

  require reduction.keeps_totals(original), reduction.has_shape_for(original)
  require reduction.dictionary.is_independent()

  claim reduction.dictionary.identifies(original.totals, totals)

  zeros = Run { states: [zero_state()] }
  prove same_totals_throughout(original, zeros, reduction.smaller, zeros)
  prove every i, total in original.totals {
    every variable, entry in entries {
      totals[i].is_just(variable) == have_same_coefficients(total, entry)
    }
  } by {
    if totals[i].is_just(variable) { variable_matches_total(original, reduction, i, variable) }
    if have_same_coefficients(total, entry) {
      matching_total_is_variable(original, reduction, i, variable)
    }
  }
}
