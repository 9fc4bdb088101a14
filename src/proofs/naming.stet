// Why the smaller model's totals are enough to tell which variables are exactly a total.
part of reduction

proof fn named_total_is_variable(
  original: Model,
  reduction: Reduction,
  state: State,
  small: State,
) {
  spec smaller = reduction.smaller

  require reduction.is_named_fairly(original), same_totals(original, state, smaller, small)

  claim reduction.has_named_totals(original, state, small)

  prove every variable, name in smaller.names {
    every i, total in original.totals {
      if name == original.total_names[i] and not original.names.has(name) {
        total.numerator_in(state) == total.denominator.value() * small.at(variable)
      }
    }
  } by {
    prove smaller.totals[i].is_just(variable)
    linear.value_of_variable(smaller.totals[i], variable, small)
    linear.same_whole_value(total, state, smaller.totals[i], small, small.at(variable))
  }
}

pub proof fn Reduction.named_totals_are_followed(self, original: Model) {
  require @keeps_totals(original), @is_named_fairly(original)
  claim @follows_named_totals(original)

  prove every run: Run, small_run: Run {
    if original.produces(run)
        and @smaller.produces(small_run)
        and maps(@dictionary.entries, run.states[0], small_run.states[0]) {
      every step in 0..min(run.states.size, small_run.states.size) {
        @has_named_totals(original, run.states[step], small_run.states[step])
      }
    }
  } by {
    prove same_totals_throughout(original, run, @smaller, small_run)
    prove every step in 0..min(run.states.size, small_run.states.size) {
      @has_named_totals(original, run.states[step], small_run.states[step])
    } by {
      named_total_is_variable(original, self, run.states[step], small_run.states[step])
    }
  }
}
