// Builds a smaller model from a proposed dictionary, and decides whether it's exact.
import ./dictionary { Dictionary, is_translation }
import ./hidden { is_hidden, reveals }
import ./linear { Combination, State, Unit, have_same_coefficients, maps, same_value, zero_state }
import ./model { Model, Run, same_totals, same_totals_throughout }

part proofs/naming, proofs/reduction, proofs/smallest

pub data Reduction { smaller: Model, dictionary: Dictionary, irrelevant: List<Size> }

pub spec fn Reduction.keeps_totals(self, original: Model) -> Bool {
  @smaller.replaces(original, @dictionary.entries)
}

// The smaller model's starting values are the original's, translated by the dictionary.
pub spec fn Reduction.translates_start(self, original: Model) -> Bool {
  every unit: Unit, first: State, small_first: State {
    if first.holds(original.start, unit) and small_first.holds(@smaller.start, unit) {
      maps(@dictionary.entries, first, small_first)
    }
  }
}

// Changing the irrelevant quantities, in any state and by any amounts, changes no total then or
// later.
pub spec fn Reduction.ignores_safely(self, original: Model) -> Bool {
  every run: Run, other: Run {
    if original.produces(run)
        and original.produces(other)
        and @only_irrelevant_differ(run.states[0], other.states[0]) {
      same_totals_throughout(original, run, original, other)
    }
  }
}

spec fn Reduction.only_irrelevant_differ(self, a: State, b: State) -> Bool {
  every quantity in 0..@dictionary.width {
    @irrelevant.has(quantity) or a.at(quantity) == b.at(quantity)
  }
}

pub spec fn Reduction.lists_every_irrelevant(self, original: Model) -> Bool {
  every quantity in 0..original.size() {
    @irrelevant.has(quantity) or original.depends_on(quantity)
  }
}

// The dictionary has an entry for each variable, as a combination of the original's quantities.
pub spec fn Reduction.has_shape_for(self, original: Model) -> Bool {
  @smaller.size() == @dictionary.entries.size and @dictionary.width == original.size()
}

// From any start, a variable that's called after a total equals that total at every step.
pub spec fn Reduction.variables_equal_their_totals(self, original: Model) -> Bool {
  every run: Run, small_run: Run {
    if original.produces(run)
        and @smaller.produces(small_run)
        and maps(@dictionary.entries, run.states[0], small_run.states[0]) {
      every step in 0..min(run.states.size, small_run.states.size) {
        @equal_their_totals_in(original, run.states[step], small_run.states[step])
      }
    }
  }
}

// The same, for one step. A name that a total shares with a quantity means the quantity.
pub spec fn Reduction.equal_their_totals_in(
  self,
  original: Model,
  state: State,
  small: State,
) -> Bool {
  every variable, name in @smaller.names {
    every i, total in original.totals {
      if name == original.total_names[i] and not original.names.has(name) {
        total.numerator_in(state) == total.denominator.value() * small.at(variable)
      }
    }
  }
}

// All that follows from checking a reduction, which doesn't show that it's the smallest.
pub spec fn Reduction.is_exact(self, original: Model) -> Bool {
  @keeps_totals(original)
    and @translates_start(original)
    and @ignores_safely(original)
    and @has_shape_for(original)
    and @dictionary.mentions_all_but(@irrelevant)
    and if @dictionary.is_independent() {
      (if original.has_distinct_names() { @dictionary.accepts_names(@smaller.names, original) })
        and if original.is_writable() { @smaller.is_writable() }
    }
}

// Takes a proposal for the smaller model's totals, and one for its rules, which can draw on the
// next values of the dictionary's entries. Returns none unless both are exact.
pub fn Reduction.of(
  original: Model,
  take dictionary: Dictionary,
  take totals: List<Combination>,
  propose_rules: fn([Combination]) -> List<Combination>,
) -> Reduction? {
  require dictionary.width == original.size()
  claim if result is some(found) {
    found.is_exact(original) and found.dictionary == old dictionary
  }

  if not confirms_all(dictionary, original.totals, totals) { return none }
  next_values = substitute_all(dictionary.entries, original.rules, original.size())
  rules = propose_rules(next_values)
  if not confirms_all(dictionary, next_values, rules) { return none }

  smaller = Model {
    names: dictionary.names(original, totals),
    rules,
    start: dictionary.translate(original.start),
    total_names: original.total_names,
    totals,
  }

  reduction = Reduction { smaller, irrelevant: dictionary.unmentioned(), dictionary }
  proof {
    rules_stay_in_step(original, reduction, next_values)
    totals_are_kept(original, reduction)
    start_is_translated(original, reduction)
    irrelevant_have_no_effect(original, reduction)
    if reduction.dictionary.is_independent() { totals_are_identified(original, reduction) }
  }

  reduction
}

fn substitute_all(
  sums: [Combination],
  definitions: [Combination],
  width: Size,
) -> List<Combination> {
  claim are_substituted(sums, definitions, result)

  var substituted = List<Combination>()
  for sum in sums { substituted.push(sum.substitute(definitions, width)) }

  substituted
}

fn confirms_all(dictionary: Dictionary, originals: [Combination], shorter: [Combination]) -> Bool {
  require shorter.size == originals.size
  claim if result { are_translated(dictionary, originals, shorter) }

  every i, original in originals { dictionary.confirms(original, shorter[i]) }
}
