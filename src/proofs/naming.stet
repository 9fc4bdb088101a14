// Why the smaller model's totals are enough to tell which variables are exactly a total.
part of reduction

proof fn named_total_is_variable(
  original: Model,
  reduction: Reduction,
  state: State,
  small: State,
) {
  spec smaller = reduction.smaller

  require reduction.is_named_fairly(original), same_totals(original, state, smaller, small)

  claim reduction.has_named_totals(original, state, small)

  prove every variable, name in smaller.names {
    every i, total in original.totals {
      if name == original.total_names[i] and not original.names.has(name) {
        total.numerator_in(state) == total.denominator.value() * small.at(variable)
      }
    }
  } by {
    linear.value_of_variable(smaller.totals[i], variable, small)
    linear.same_whole_value(total, state, smaller.totals[i], small, small.at(variable))
  }
}

pub proof fn Reduction.named_totals_are_followed(self, original: Model) {
  require @keeps_totals(original), @is_named_fairly(original)
  claim @follows_named_totals(original)

  prove every run: Run, small_run: Run {
    if original.produces(run)
        and @smaller.produces(small_run)
        and maps(@dictionary.entries, run.states[0], small_run.states[0]) {
      every step in 0..min(run.states.size, small_run.states.size) {
        @has_named_totals(original, run.states[step], small_run.states[step])
      }
    }
  } by {
    prove every step in 0..min(run.states.size, small_run.states.size) {
      @has_named_totals(original, run.states[step], small_run.states[step])
    } by {
      named_total_is_variable(original, self, run.states[step], small_run.states[step])
    }
  }
}

// A variable has the value of the quantity or the total that it's called after.
pub proof fn Reduction.names_have_their_values(self, original: Model, state: State, small: State) {
  require @is_named_fairly(original), @follows_named_totals(original)
  require @dictionary.width == original.size(), maps(@dictionary.entries, state, small)
  claim @has_named_totals(original, state, small)
  claim every variable, name in @smaller.names {
    every i, quantity in original.names {
      if name == quantity { small.at(variable) == state.at(i) }
    }
  } by {
    linear.value_of_variable(@dictionary.entries[variable], i, state)
  }

  (run, small_run) = (Run { states: [state] }, Run { states: [small] })
  prove original.produces(run) and @smaller.produces(small_run)
}

// In a state where only `other` isn't 0, the total has the value of `variable`. That gives away its
// coefficient for `other`.
proof fn isolated_coefficient(
  original: Model,
  reduction: Reduction,
  total: Int,
  variable: Int,
  other: Int,
  state: State,
  small: State,
) {
  spec entries = reduction.dictionary.entries
  spec sum = reduction.smaller.totals[total]

  require reduction.keeps_totals(original), reduction.smaller.size() == entries.size
  require 0 <= total < min(original.totals.size, reduction.smaller.totals.size)
  require 0 <= variable < entries.size, 0 <= other < entries.size
  require have_same_coefficients(original.totals[total], entries[variable])
  require reduction.dictionary.isolates(other, state, small)

  claim sum.numerators[other].value() == if other == variable { sum.denominator.value() } else { 0 }

  (run, small_run) = (Run { states: [state] }, Run { states: [small] })
  prove same_totals_throughout(original, run, reduction.smaller, small_run)
  linear.same_coefficients(original.totals[total], entries[variable])
  linear.same_whole_value(
    original.totals[total],
    state,
    entries[variable],
    state,
    small.at(variable),
  )
  linear.same_whole_value(sum, small, original.totals[total], state, small.at(variable))
  linear.sum_of_one_term(sum.numerators, small, other, entries.size)
}

proof fn matching_total_is_variable(
  original: Model,
  reduction: Reduction,
  total: Int,
  variable: Int,
) {
  spec entries = reduction.dictionary.entries
  spec sum = reduction.smaller.totals[total]

  require reduction.keeps_totals(original), reduction.smaller.size() == entries.size
  require reduction.dictionary.is_independent()
  require 0 <= total < min(original.totals.size, reduction.smaller.totals.size)
  require 0 <= variable < entries.size
  require have_same_coefficients(original.totals[total], entries[variable])

  claim sum.is_just(variable)

  prove every other, numerator in sum.numerators {
    numerator.value() == if other == variable { sum.denominator.value() } else { 0 }
  } by {
    // There is such a state, because the entries are independent.
    prove reduction.dictionary.can_isolate(other)
    prove every state: State, small: State {
      if reduction.dictionary.isolates(other, state, small) {
        numerator.value() == if other == variable { sum.denominator.value() } else { 0 }
      }
    } by {
      isolated_coefficient(original, reduction, total, variable, other, state, small)
    }
  }
}

pub proof fn Reduction.no_total_is_missed(self, original: Model) {
  require @keeps_totals(original), @is_named_fairly(original), @dictionary.is_independent()
  claim @names_every_total(original)

  prove every variable, name in @smaller.names {
    every i, total in original.totals {
      if have_same_coefficients(total, @dictionary.entries[variable])
          and not original.names.has(original.total_names[i]) {
        original.names.has(name) or any first in 0..=i { name == original.total_names[first] }
      }
    }
  } by {
    matching_total_is_variable(original, self, i, variable)
  }
}
