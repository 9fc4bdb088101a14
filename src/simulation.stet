// Works out a model's values from step to step, exactly.
import big { Integer }
import ./fraction { Denominator, Fraction, exact_quotient, lcm }
import ./hidden
import ./linear { Combination, State, Term, maps }
import ./model { Model, Run }

part proofs/agreement, proofs/simulation

// Variable i has the value `numerators[i] / denominator`.
pub data Values { numerators: List<Integer>, denominator: Denominator }

// Claims count in a unit that makes every value whole. The only variable of `one` is the number 1,
// in that unit.
pub spec fn Values.are(self, state: State, one: State) -> Bool {
  every i, numerator in @numerators {
    numerator.value() * one.at(0) == state.at(i) * @denominator.value()
  }
}

// Each fraction is exactly the value of its sum in the state.
pub spec fn are_values(found: [Fraction], sums: [Combination], state: State, one: State) -> Bool {
  found.size == sums.size and every i, sum in sums { is_value(found[i], sum, state, one) }
}

pub spec fn is_value(found: Fraction, sum: Combination, state: State, one: State) -> Bool {
  found.numerator.value() * one.at(0) * sum.denominator.value()
    == sum.numerator_in(state) * found.denominator.value()
}

// The run follows the model's rules from this start, at least as far as this step.
pub spec fn reaches(run: Run, model: Model, start: [Combination], step: Int, one: State) -> Bool {
  model.produces(run) and maps(start, one, run.states[0]) and 0 <= step < run.states.size
}

// These are exactly the model's totals, so many steps after this start.
pub spec fn are_totals(found: [Fraction], model: Model, start: [Combination], step: Int) -> Bool {
  every run: Run, one: State {
    if reaches(run, model, start, step, one) {
      are_values(found, model.totals, run.states[step], one)
    }
  }
}

// These are exactly the values of a dictionary's entries at this start.
pub spec fn is_translation(
  found: [Fraction],
  entries: [Combination],
  start: [Combination],
) -> Bool {
  every state: State, one: State {
    if maps(start, one, state) { are_values(found, entries, state, one) }
  }
}

// A replacement that's run from a start's translation has the original's totals at every step.
pub proof fn runs_agree(
  original: Model,
  start: [Combination],
  smaller: Model,
  small_start: [Combination],
  entries: [Combination],
  step: Int,
  totals: [Fraction],
  small_totals: [Fraction],
) {
  require is_start(start, original), is_start(small_start, smaller), step >= 0
  require smaller.replaces(original, entries)
  require is_translation(fractions_of(small_start), entries, start)
  require are_totals(totals, original, start, step)
  require are_totals(small_totals, smaller, small_start, step)
  claim totals.size == small_totals.size
    and every i, total in totals { total.is_same_as(small_totals[i]) }

  // Each run is scaled to the other's unit.
  (own, other) = (unit_for(original, start, step), unit_for(smaller, small_start, step))
  one = State { values: [own * other] }
  run = run_from(original, start, step, other)
  small_run = run_from(smaller, small_start, step, own)
  run_reaches(original, start, step, other, one)
  run_reaches(smaller, small_start, step, own, one)
  translation_maps(entries, run.states[0], small_start, small_run.states[0], one)
  prove model.same_totals_throughout(original, run, smaller, small_run)
  prove model.same_totals(original, run.states[step], smaller, small_run.states[step])
  prove every i, total in totals { total.is_same_as(small_totals[i]) } by {
    equal_sums_have_equal_values(
      total,
      original.totals[i],
      run.states[step],
      small_totals[i],
      smaller.totals[i],
      small_run.states[step],
      one,
    )
  }
}

pub fn Values.of(constants: [Combination]) -> Values {
  require every constant in constants { constant.numerators.size == 1 }
  claim result.numerators.size == constants.size
  claim every state: State, one: State {
    if maps(constants, one, state) { result.are(state, one) }
  }

  terms = List.filled_by(constants.size, variable => {
    Term { variable, coefficient: constants[variable].coefficient(0) }
  })

  found = Combination.of_terms(constants.size, terms)
  values = Values { numerators: found.numerators, denominator: found.denominator }
  proof constants_are_kept(values, constants)
  values
}

// A combination without its zeros, which is quicker to work out many times.
pub type Sum { weights: List<Weight>, denominator: Denominator }

data Weight { variable: Size, numerator: Integer }

pub fn Sum.of(combination: Combination) -> Sum {
  claim result.stands_for(combination)

  var weights = List<Weight>()
  for variable, numerator in combination.numerators {
    invariant every state: State {
      weigh(weights, state) == linear.weighted_sum(combination.numerators, state, variable)
    }

    if not numerator.is_zero() { weights.push(Weight { variable, numerator }) }
  }

  Sum { weights, denominator: combination.denominator }
}

pub fn Sum.value_in(self, values: Values) -> Fraction {
  claim every sum: Combination, state: State, one: State {
    if @stands_for(sum) and values.are(state, one) { is_value(result, sum, state, one) }
  }

  Fraction { numerator: @numerator_in(values), denominator: @denominator.mul(values.denominator) }
}

fn Sum.numerator_in(self, values: Values) -> Integer {
  claim is_weighed(result.value(), @weights, values)

  var total = Integer.from_int(0)
  for i, weight in @weights {
    invariant is_weighed(total.value(), @weights[..i], values)

    total = total.add(weight.numerator.mul(values.numerators[weight.variable]))
  }

  total
}

// Each sum's scale brings it to the common denominator.
pub type Rules { sums: List<Sum>, scales: List<Integer>, denominator: Denominator }

pub fn Rules.of(rules: [Combination]) -> Rules {
  claim result.stand_for(rules)

  var denominator: Denominator = Integer.from_int(1)
  for rule in rules { denominator = lcm(denominator, rule.denominator) }

  Rules {
    sums: rules.map(rule => Sum.of(rule)),
    scales: rules.map(rule => exact_quotient(denominator, rule.denominator)),
    denominator,
  }
}

// The values' denominator gains only as much of the rules' as it has to. With all of it, the rules
// from `--ahead` would add hundreds of digits at each step. To cancel any more would take a slow
// search for the common factors of long numbers.
pub fn Rules.step(self, values: Values) -> Values {
  claim @lead(values, result)

  totals = @sums.map(sum => sum.numerator_in(values))
  scaled = List.filled_by(@sums.size, i => totals[i].mul(@scales[i]))
  reduced = Combination { numerators: scaled, denominator: @denominator }.in_lowest_terms()
  spec gained = reduced.denominator.value()
  after = Values {
    numerators: reduced.numerators,
    denominator: reduced.denominator.mul(values.denominator),
  }

  proof step_is_exact(self, values, totals, gained, after)
  after
}
