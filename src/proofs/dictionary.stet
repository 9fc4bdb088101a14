// What makes a dictionary's entries independent, and what follows from that.
part of dictionary

// A multiple of the state gives each entry a whole value.
pub proof fn Dictionary.state_isolates(self, variable: Int, state: State) {
  require 0 <= variable < @entries.size
  require every i, entry in @entries { (entry.numerator_in(state) != 0) == (i == variable) }
  claim @can_isolate(variable)

  chosen = @entries[variable]
  whole = linear.scaled(chosen.denominator.value(), state, @width)
  small = linear.only(@entries.size, variable, chosen.numerator_in(state))
  prove every entry in @entries {
    entry.numerator_in(whole) == chosen.denominator.value() * entry.numerator_in(state)
  } by {
    linear.sum_of_scaled(entry, chosen.denominator.value(), state)
  }

  prove @isolates(variable, whole, small)
}

// If an entry is just one quantity, no other entry is that same one.
proof fn Dictionary.has_no_twin(self, i: Int) {
  require 0 <= i < @entries.size, @is_independent()
  claim every j, other in @entries {
    every quantity in 0..@width {
      if @entries[i].is_just(quantity) and other.is_just(quantity) { j == i }
    }
  } by {
    prove @can_isolate(i)
    linear.same_coefficients(@entries[i], other)
  }
}
