// Why entries with pivots are independent: set one pivot, and leave every other quantity at 0.
part of dictionary

proof fn Dictionary.pivot_isolates(self, variable: Int) {
  require 0 <= variable < @entries.size
  claim any state: State, small: State { @isolates(variable, state, small) }

  pivot = @pivots[variable]
  value = @entries[variable].denominator.value()
  state = only(@width, pivot, value)
  small = only(@entries.size, variable, @entries[variable].numerators[pivot].value())
  prove every entry in @entries {
    entry.numerator_in(state) == entry.numerators[pivot].value() * value
  } by {
    linear.sum_of_one_term(entry.numerators, state, pivot, @width)
  }

  prove @isolates(variable, state, small)
}

pub proof fn Dictionary.pivots_give_independence(self) {
  claim @is_independent()

  prove every variable in 0..@entries.size {
    any state: State, small: State { @isolates(variable, state, small) }
  } by {
    @pivot_isolates(variable)
  }
}

proof fn Dictionary.can_only_be_its_pivot(self, i: Int) {
  spec entry = @entries[i]

  require 0 <= i < @entries.size

  claim every quantity in 0..@width {
    if entry.is_just(quantity) { quantity == @pivots[i] }
  }

  claim every j, other in @entries {
    if other.is_just(@pivots[i]) { j == i }
  }

  claim entry.is_just(@pivots[i])
    == every other in 0..@width { other == @pivots[i] or not entry.mentions(other) }
}
