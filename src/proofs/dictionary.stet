// Why entries with pivots are independent: set one pivot, and leave every other quantity at 0.
part of dictionary

proof fn sum_of_one_term(entry: Combination, variable: Int, value: Int, count: Int) {
  require 0 <= variable < entry.numerators.size, 0 <= count <= entry.numerators.size
  claim linear.weighted_sum(entry.numerators, only(entry.numerators.size, variable, value), count)
    == if variable < count { entry.numerators[variable].value() * value } else { 0 }

  if count > 0 { sum_of_one_term(entry, variable, value, count - 1) }
}

proof fn Dictionary.pivot_isolates(self, variable: Int) {
  require 0 <= variable < @entries.size
  claim any state: State, small: State { @isolates(variable, state, small) }

  pivot = @pivots[variable]
  value = @entries[variable].denominator.value()
  state = only(@width, pivot, value)
  small = only(@entries.size, variable, @entries[variable].numerators[pivot].value())
  prove every entry in @entries {
    entry.numerator_in(state) == entry.numerators[pivot].value() * value
  } by {
    sum_of_one_term(entry, pivot, value, @width)
  }

  prove @isolates(variable, state, small)
}

pub proof fn Dictionary.pivots_give_independence(self) {
  claim @is_independent()

  prove every variable in 0..@entries.size {
    any state: State, small: State { @isolates(variable, state, small) }
  } by {
    @pivot_isolates(variable)
  }
}
