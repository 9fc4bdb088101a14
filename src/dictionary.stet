// What each variable of a smaller model stands for.
import ./linear { Combination, State, maps, same_value }
import ./model { are_distinct }
import ./notation { is_name }

part proofs/dictionary

// Each entry is a combination of the `width` original quantities.
pub data Dictionary { width: Size, entries: List<Combination> }
  where every entry in entries { entry.numerators.size == width }

// `shorter` has the value of `original` in every state, once the state is translated.
pub spec fn Dictionary.translates(self, original: Combination, shorter: Combination) -> Bool {
  every state: State, small: State {
    if maps(@entries, state, small) { same_value(original, state, shorter, small) }
  }
}

// Each variable can be nonzero while all the others are 0, which no combination of them could be.
pub spec fn Dictionary.is_independent(self) -> Bool {
  opaque

  every variable in 0..@entries.size { @can_isolate(variable) }
}

pub spec fn Dictionary.can_isolate(self, variable: Int) -> Bool {
  any state: State, small: State { @isolates(variable, state, small) }
}

spec fn Dictionary.isolates(self, variable: Int, state: State, small: State) -> Bool {
  maps(@entries, state, small)
    and every other in 0..@entries.size { (small.at(other) != 0) == (other == variable) }
}

// Returns true if a combination of the entries adds up to exactly this one of the quantities.
pub fn Dictionary.confirms(self, original: Combination, shorter: Combination) -> Bool {
  claim if result { @translates(original, shorter) }

  original.is_same_as(shorter.substitute(@entries, @width))
}

pub spec fn Dictionary.mentions_all_but(self, quantities: [Size]) -> Bool {
  every quantity in 0..@width {
    quantities.has(quantity) or any entry in @entries { entry.mentions(quantity) }
  }
}

// Returns the original quantities that no entry mentions.
pub fn Dictionary.unmentioned(self) -> List<Size> {
  claim @mentions_all_but(result)
  claim every quantity in result {
    quantity < @width and every entry in @entries { not entry.mentions(quantity) }
  }

  var quantities = List<Size>()
  for quantity in 0..@width {
    if not @entries.any(entry => entry.mentions(quantity)) { quantities.push(quantity) }
  }

  quantities
}

// A variable has a quantity's name if, and only if, it's exactly that quantity. A name that's new
// isn't a total's.
pub spec fn is_fair_name(
  name: Text,
  entry: Combination,
  quantities: [Text],
  totals: [Text],
) -> Bool {
  (every i, quantity in quantities { (name == quantity) == entry.is_just(i) })
    and (quantities.has(name) or not totals.has(name))
}

// An entry that's just one quantity keeps its name. The others are z1, z2 and so on, without the
// names that are taken.
pub fn Dictionary.names(self, quantities: [Text], totals: [Text]) -> List<Text> {
  require quantities.size == @width
  claim result.size == @entries.size
  claim if every name in quantities { is_name(name) } {
    every name in result { is_name(name) }
  }

  claim if are_distinct(quantities) and @is_independent() {
    are_distinct(result)
      and every i, name in result { is_fair_name(name, @entries[i], quantities, totals) }
  }

  var names = List<Text>(), number = 1
  for i, entry in @entries {
    invariant names.size == i and number > 0

    invariant every later: Int {
      if later >= number and names.has("z{later}") { quantities.has("z{later}") }
    }

    // Independence is what stops two entries from taking the same quantity's name.
    invariant if are_distinct(quantities) and @is_independent() {
      are_distinct(names)
        and every j, name in names { is_fair_name(name, @entries[j], quantities, totals) }
    }

    proof if @is_independent() { @has_no_twin(i) }
    if entry.only_variable() is some(quantity) {
      names.push(quantities[quantity])
      continue
    }

    while quantities.has("z{number}") or totals.has("z{number}") { number += 1 }
    proof notation.ascii_word("z{number}")
    names.push("z{number}")
    number += 1
  }

  names
}
