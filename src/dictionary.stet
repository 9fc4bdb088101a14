// What each variable of a smaller model stands for.
import ./fraction { Fraction }
import ./linear {
  Combination, State, Unit, are_values, have_same_coefficients, is_value, maps, same_value,
}
import ./model { Model, are_distinct }
import ./notation { is_name }

part proofs/dictionary

// What the variables stand for: combinations that each have a quantity to themselves, or the totals
// and their later values. A table is matched to a model only by its headings, so each form numbers
// its variables with a letter of its own.
pub table Form | letter: Str {
  echelon      | "z"
  ahead        | "y"
}

// Each entry is a combination of the `width` original quantities.
pub data Dictionary { form: Form, width: Size, entries: List<Combination> }
  where every entry in entries { entry.numerators.size == width }

// `shorter` has the value of `original` in every state, once the state is translated.
pub spec fn Dictionary.translates(self, original: Combination, shorter: Combination) -> Bool {
  every state: State, small: State {
    if maps(@entries, state, small) { same_value(original, state, shorter, small) }
  }
}

// Each variable can be nonzero while all the others are 0, which no combination of them could be.
pub spec fn Dictionary.is_independent(self) -> Bool {
  opaque

  every variable in 0..@entries.size { @can_isolate(variable) }
}

pub spec fn Dictionary.can_isolate(self, variable: Int) -> Bool {
  any state: State, small: State { @isolates(variable, state, small) }
}

pub spec fn Dictionary.isolates(self, variable: Int, state: State, small: State) -> Bool {
  maps(@entries, state, small)
    and every other in 0..@entries.size { (small.at(other) != 0) == (other == variable) }
}

// Returns true if a combination of the entries adds up to exactly this one of the quantities.
pub fn Dictionary.confirms(self, original: Combination, shorter: Combination) -> Bool {
  claim if result { @translates(original, shorter) }

  original.is_same_as(shorter.substitute(@entries, @width))
}

// These are exactly the values of a dictionary's entries at this start.
pub spec fn is_translation(found: [Fraction], entries: [Combination], start: [Fraction]) -> Bool {
  every state: State, unit: Unit {
    if state.holds(start, unit) { are_values(found, entries, state, unit) }
  }
}

pub fn Dictionary.translate(self, start: [Fraction]) -> List<Fraction> {
  claim is_translation(result, @entries, start)

  // A number is a combination of one variable that stands for 1, so substitution can do the work.
  constants = start.map(value => {
    Combination { numerators: [value.numerator], denominator: value.denominator }
  })

  var values = List<Fraction>()
  for entry in @entries {
    found = entry.substitute(constants, 1)
    prove every state: State, unit: Unit {
      if state.holds(start, unit) { is_value(found.coefficient(0), entry, state, unit) }
    } by {
      one = State { values: [unit.one] }
      prove maps(constants, one, state)
      prove found.numerator_in(one) == found.numerators[0].value() * unit.one
    }

    values.push(found.coefficient(0))
  }

  values
}

pub spec fn Dictionary.mentions_all_but(self, quantities: [Size]) -> Bool {
  every quantity in 0..@width {
    quantities.has(quantity) or any entry in @entries { entry.mentions(quantity) }
  }
}

// Returns the original quantities that no entry mentions.
pub fn Dictionary.unmentioned(self) -> List<Size> {
  claim @mentions_all_but(result)
  claim every quantity in result {
    quantity < @width and every entry in @entries { not entry.mentions(quantity) }
  }

  var quantities = List<Size>()
  for quantity in 0..@width {
    if not @entries.any(entry => entry.mentions(quantity)) { quantities.push(quantity) }
  }

  quantities
}

// A variable has a quantity's name if, and only if, it's exactly that quantity.
pub spec fn Dictionary.keeps_quantity_names(self, names: [Text], original: Model) -> Bool {
  names.size <= @entries.size and every variable, name in names {
    every i, quantity in original.names { (name == quantity) == @entries[variable].is_just(i) }
  }
}

// Any other variable has a total's name if, and only if, that's the first total that fits it. A
// name that's neither a quantity's nor a total's begins with the form's letter.
pub spec fn Dictionary.prefers_total_names(self, names: [Text], original: Model) -> Bool {
  names.size <= @entries.size and every variable, name in names {
    if not original.names.has(name) {
      (every total, total_name in original.total_names {
        (name == total_name) == is_first_to_fit(total, @entries[variable], original)
      }) and (original.total_names.has(name) or name.starts_with(@form.letter))
    }
  }
}

spec fn is_first_to_fit(total: Int, entry: Combination, original: Model) -> Bool {
  fits(total, entry, original) and every earlier in 0..total { not fits(earlier, entry, original) }
}

// The total is exactly the entry, and its name isn't a quantity's.
spec fn fits(total: Int, entry: Combination, original: Model) -> Bool {
  0 <= total < original.totals.size
    and have_same_coefficients(original.totals[total], entry)
    and not original.names.has(original.total_names[total])
}

// Returns a name for each variable. One that's neither a quantity nor a total has the form's letter
// and a number, as in z1, skipping names that are taken.
//
// `totals` has each of the original's totals as a combination of the entries. Since they're
// independent, a total can equal an entry only by being just that one, which saves comparing every
// pair.
pub fn Dictionary.names(self, original: Model, totals: [Combination]) -> List<Text> {
  require original.size() == @width, totals.size == original.totals.size
  require every total in totals { total.numerators.size == @entries.size }
  claim result.size == @entries.size
  claim if original.is_writable() {
    every name in result { is_name(name) }
  }

  claim if @can_name(original, totals) { @accepts_names(result, original) }

  quantity_names = original.names
  total_names = original.total_names

  // The variable that each total could name. A quantity's name never stands for anything else.
  namesakes = List.filled_by(totals.size, total => {
    if quantity_names.has(total_names[total]) { none } else { totals[total].only_variable() }
  })

  letter = @form.letter
  var names = List<Text>(), number = 1
  for i, entry in @entries {
    invariant names.size == i and number > 0

    invariant every later: Int {
      if later >= number and names.has("{letter}{later}") {
        quantity_names.has("{letter}{later}") or total_names.has("{letter}{later}")
      }
    }

    // Independence is what stops two entries from taking the same quantity's name.
    invariant if @can_name(original, totals) { @accepts_names(names, original) }

    proof if @is_independent() { @has_no_twin(i) }
    if entry.only_variable() is some(quantity) {
      names.push(quantity_names[quantity])
      continue
    }

    if namesakes.find_where(variable => variable == i) is some(total) {
      names.push(total_names[total])
      continue
    }

    while quantity_names.has("{letter}{number}") or total_names.has("{letter}{number}") {
      number += 1
    }

    proof notation.ascii_word("{letter}{number}")
    names.push("{letter}{number}")
    number += 1
  }

  names
}
