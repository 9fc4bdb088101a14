// What each variable of a smaller model stands for.
import ./linear { Combination, State, maps, only, same_value }

part proofs/dictionary

// Each entry is a combination of the `width` original quantities. It has a *pivot*, a quantity that
// no other entry mentions, and that keeps the entries independent.
pub data Dictionary { width: Size, entries: List<Combination>, pivots: List<Size> }
  where pivots.size == entries.size
    and every pivot in pivots { pivot < width }
    and every entry in entries { entry.numerators.size == width }
    and every i, entry in entries {
      every j, pivot in pivots { entry.mentions(pivot) == (i == j) }
    }

// `shorter` has the value of `original` in every state, once the state is translated.
pub spec fn Dictionary.translates(self, original: Combination, shorter: Combination) -> Bool {
  every state: State, small: State {
    if maps(@entries, state, small) { same_value(original, state, shorter, small) }
  }
}

// Each variable can be nonzero while all the others are 0, which no combination of them could be.
pub spec fn Dictionary.is_independent(self) -> Bool {
  every variable in 0..@entries.size {
    any state: State, small: State { @isolates(variable, state, small) }
  }
}

spec fn Dictionary.isolates(self, variable: Int, state: State, small: State) -> Bool {
  maps(@entries, state, small)
    and every other in 0..@entries.size { (small.at(other) != 0) == (other == variable) }
}

// Rewrites a combination of the original quantities as one of the entries. It reads the answer off
// at the pivots, whose coefficients should be 1, and returns none unless that answer is exact.
pub fn Dictionary.express(self, original: Combination) -> Combination? {
  require original.numerators.size == @width
  claim if result is some(found) { @translates(original, found) }

  shorter = Combination {
    numerators: @pivots.map(pivot => original.numerators[pivot]),
    denominator: original.denominator,
  }

  expanded = shorter.substitute(@entries, @width)
  if not original.is_same_as(expanded) { return none }

  shorter
}

pub spec fn Dictionary.mentions_all_but(self, quantities: [Size]) -> Bool {
  every quantity in 0..@width {
    quantities.has(quantity) or any entry in @entries { entry.mentions(quantity) }
  }
}

// Returns the original quantities that no entry mentions.
pub fn Dictionary.unmentioned(self) -> List<Size> {
  claim @mentions_all_but(result)
  claim every quantity in result {
    quantity < @width and every entry in @entries { not entry.mentions(quantity) }
  }

  var quantities = List<Size>()
  for quantity in 0..@width {
    if not @entries.any(entry => entry.mentions(quantity)) { quantities.push(quantity) }
  }

  quantities
}

// An entry that's just one quantity keeps its name. The others are z1, z2 and so on, without the
// names that are taken.
pub fn Dictionary.names(self, quantities: [Text], totals: [Text]) -> List<Text> {
  var names = List<Text>(), number = 1
  for entry in @entries {
    if entry.terms() is [only] {
      names.push(quantities[only.variable])
      continue
    }

    while quantities.has("z{number}") or totals.has("z{number}") { number += 1 }
    names.push("z{number}")
    number += 1
  }

  names
}
