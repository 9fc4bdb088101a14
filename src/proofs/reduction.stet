// Why a reduction that's exact for one step is exact at every step.
part of reduction

spec fn are_substituted(
  sums: [Combination],
  definitions: [Combination],
  results: [Combination],
) -> Bool {
  results.size == sums.size and every i in 0..sums.size {
    every input: State, output: State {
      if maps(definitions, input, output) { same_value(results[i], input, sums[i], output) }
    }
  }
}

spec fn are_translated(
  dictionary: Dictionary,
  originals: [Combination],
  results: [Combination],
) -> Bool {
  results.size == originals.size
    and every i in 0..originals.size { dictionary.translates(originals[i], results[i]) }
}

// If the dictionary holds before a step of both models, it holds after it.
spec fn Reduction.stays_in_step(self, original: Model) -> Bool {
  every state: State, next: State, small: State, small_next: State {
    if maps(@dictionary.entries, state, small)
        and maps(original.rules, state, next)
        and maps(@smaller.rules, small, small_next) {
      maps(@dictionary.entries, next, small_next)
    }
  }
}

proof fn rules_stay_in_step(original: Model, reduction: Reduction, next_values: [Combination]) {
  spec entries = reduction.dictionary.entries
  spec rules = reduction.smaller.rules

  require are_substituted(entries, original.rules, next_values)
  require are_translated(reduction.dictionary, next_values, rules)

  claim reduction.stays_in_step(original)

  prove every state: State, next: State, small: State, small_next: State {
    if maps(entries, state, small)
        and maps(original.rules, state, next)
        and maps(rules, small, small_next) {
      maps(entries, next, small_next)
    }
  } by {
    prove every i, entry in entries {
      entry.numerator_in(next) == entry.denominator.value() * small_next.at(i)
    } by {
      linear.same_whole_value(next_values[i], state, rules[i], small, small_next.at(i))
      linear.same_whole_value(entry, next, next_values[i], state, small_next.at(i))
    }
  }
}

proof fn dictionary_holds_at(
  original: Model,
  reduction: Reduction,
  run: Run,
  small_run: Run,
  step: Int,
) {
  require reduction.stays_in_step(original)
  require original.produces(run), reduction.smaller.produces(small_run)
  require maps(reduction.dictionary.entries, run.states[0], small_run.states[0])
  require 0 <= step < min(run.states.size, small_run.states.size)
  claim maps(reduction.dictionary.entries, run.states[step], small_run.states[step])

  if step > 0 {
    dictionary_holds_at(original, reduction, run, small_run, step - 1)
  }
}

proof fn totals_are_kept(original: Model, reduction: Reduction) {
  spec smaller = reduction.smaller

  require reduction.stays_in_step(original), smaller.total_names == original.total_names
  require are_translated(reduction.dictionary, original.totals, smaller.totals)

  claim reduction.keeps_totals(original)

  prove every run: Run, small_run: Run {
    if original.produces(run)
        and smaller.produces(small_run)
        and maps(reduction.dictionary.entries, run.states[0], small_run.states[0]) {
      same_totals_throughout(original, run, smaller, small_run)
    }
  } by {
    prove every step in 0..min(run.states.size, small_run.states.size) {
      same_totals(original, run.states[step], smaller, small_run.states[step])
    } by {
      dictionary_holds_at(original, reduction, run, small_run, step)
    }
  }
}

proof fn start_is_translated(original: Model, reduction: Reduction) {
  spec entries = reduction.dictionary.entries
  spec start = reduction.smaller.start

  require is_translation(start, entries, original.start)

  claim reduction.translates_start(original)

  prove every unit: Unit, first: State, small_first: State {
    if first.holds(original.start, unit) and small_first.holds(start, unit) {
      maps(entries, first, small_first)
    }
  } by {
    linear.values_are_mapped(entries, first, start, small_first, unit)
  }
}

spec fn run_of_differences(run: Run, other: Run, width: Int) -> Run {
  steps = range_list(0, min(run.states.size, other.states.size))
  Run { states: steps.map(step => linear.difference(run.states[step], other.states[step], width)) }
}

proof fn differences_are_a_run(original: Model, run: Run, other: Run) {
  require original.produces(run), original.produces(other)
  claim original.produces(run_of_differences(run, other, original.size()))

  changes = run_of_differences(run, other, original.size()).states
  prove every step in 1..changes.size {
    maps(original.rules, changes[step - 1], changes[step])
  } by {
    linear.maps_difference(
      original.rules,
      run.states[step - 1],
      run.states[step],
      other.states[step - 1],
      other.states[step],
    )
  }
}

proof fn totals_of_difference(original: Model, a: State, b: State, smaller: Model) {
  require same_totals(original, linear.difference(a, b, original.size()), smaller, zero_state())
  claim same_totals(original, a, original, b)

  prove every i, total in original.totals { total.numerator_in(a) == total.numerator_in(b) } by {
    linear.sum_of_difference(total.numerators, a, b, original.size())
    change = linear.difference(a, b, original.size())
    linear.same_whole_value(total, change, smaller.totals[i], zero_state(), 0)
  }
}

// The difference of the two runs is itself a run. The dictionary translates it to all zeros, where
// the smaller model stays, so its totals are always 0.
proof fn runs_have_same_totals(original: Model, reduction: Reduction, run: Run, other: Run) {
  require reduction.keeps_totals(original), reduction.dictionary.width == original.size()
  require reduction.irrelevant == reduction.dictionary.unmentioned()
  require original.produces(run), original.produces(other)
  require reduction.only_irrelevant_differ(run.states[0], other.states[0])
  claim same_totals_throughout(original, run, original, other)

  changes = run_of_differences(run, other, original.size())
  zeros = Run { states: changes.states.map(_ => zero_state()) }
  differences_are_a_run(original, run, other)
  prove reduction.smaller.produces(zeros)
  prove every entry in reduction.dictionary.entries {
    entry.numerator_in(changes.states[0]) == 0
  } by {
    linear.sum_of_zeros(entry.numerators, changes.states[0], original.size())
  }

  prove same_totals_throughout(original, changes, reduction.smaller, zeros)
  prove every step in 0..changes.states.size {
    same_totals(original, run.states[step], original, other.states[step])
  } by {
    totals_of_difference(original, run.states[step], other.states[step], reduction.smaller)
  }
}

proof fn irrelevant_have_no_effect(original: Model, reduction: Reduction) {
  require reduction.keeps_totals(original), reduction.dictionary.width == original.size()
  require reduction.irrelevant == reduction.dictionary.unmentioned()
  claim reduction.ignores_safely(original)

  prove every run: Run, other: Run {
    if original.produces(run)
        and original.produces(other)
        and reduction.only_irrelevant_differ(run.states[0], other.states[0]) {
      same_totals_throughout(original, run, original, other)
    }
  } by {
    runs_have_same_totals(original, reduction, run, other)
  }
}
