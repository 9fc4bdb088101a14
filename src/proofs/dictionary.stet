// What makes a dictionary's entries independent, and what follows from that.
part of dictionary

// A multiple of the state gives each entry a whole value.
pub proof fn Dictionary.state_isolates(self, variable: Int, state: State) {
  require 0 <= variable < @entries.size
  require every i, entry in @entries { (entry.numerator_in(state) != 0) == (i == variable) }
  claim @can_isolate(variable)

  chosen = @entries[variable]
  whole = linear.scaled(chosen.denominator.value(), state, @width)
  small = linear.only(@entries.size, variable, chosen.numerator_in(state))
  prove every entry in @entries {
    entry.numerator_in(whole) == chosen.denominator.value() * entry.numerator_in(state)
  } by {
    linear.sum_of_scaled(entry, chosen.denominator.value(), state)
  }

  prove @isolates(variable, whole, small)
}

// If an entry is just one quantity, no other entry is that same one.
proof fn Dictionary.has_no_twin(self, i: Int) {
  require 0 <= i < @entries.size, @is_independent()
  claim every j, other in @entries {
    every quantity in 0..@width {
      if @entries[i].is_just(quantity) and other.is_just(quantity) { j == i }
    }
  } by {
    prove @can_isolate(i)
    linear.same_coefficients(@entries[i], other)
  }
}

// Each total is just one variable if, and only if, it has the coefficients of that one's entry.
pub spec fn Dictionary.identifies(self, originals: [Combination], shorter: [Combination]) -> Bool {
  shorter.size == originals.size and every i, original in originals {
    every variable, entry in @entries {
      shorter[i].is_just(variable) == have_same_coefficients(original, entry)
    }
  }
}

// What `names` relies on, and what it then gives.
spec fn Dictionary.can_name(self, original: Model, totals: [Combination]) -> Bool {
  original.has_distinct_names() and @is_independent() and @identifies(original.totals, totals)
}

pub spec fn Dictionary.accepts_names(self, names: [Text], original: Model) -> Bool {
  are_distinct(names)
    and @keeps_quantity_names(names, original)
    and @prefers_total_names(names, original)
}
