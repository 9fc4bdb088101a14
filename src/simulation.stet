// Works out a model's values from step to step, exactly.
import big { Integer }
import ./dictionary { is_translation }
import ./fraction { Denominator, Fraction, exact_quotient, gcd, lcm }
import ./groups { Groups }
import ./hidden
import ./linear { Combination, State, Unit, are_values, is_value, maps }
import ./model { Model, Run }

part proofs/agreement, proofs/simulation

// Variable i has the value `numerators[i] / denominators[group_of[i]]`.
pub data Values { numerators: List<Integer>, group_of: List<Size>, denominators: List<Denominator> }
  where group_of.size == numerators.size and every group in group_of { group < denominators.size }

pub spec fn Values.are(self, state: State, unit: Unit) -> Bool {
  every i, numerator in @numerators {
    numerator.value() * unit.one == state.at(i) * @denominators[@group_of[i]].value()
  }
}

// The run follows the model's rules from this start, at least as far as this step.
pub spec fn reaches(run: Run, model: Model, start: [Fraction], step: Int, unit: Unit) -> Bool {
  model.produces(run) and run.states[0].holds(start, unit) and 0 <= step < run.states.size
}

// These are exactly the model's totals, so many steps after this start.
pub spec fn are_totals(found: [Fraction], model: Model, start: [Fraction], step: Int) -> Bool {
  every run: Run, unit: Unit {
    if reaches(run, model, start, step, unit) {
      are_values(found, model.totals, run.states[step], unit)
    }
  }
}

// A replacement that's run from a start's translation has the original's totals at every step.
pub proof fn runs_agree(
  original: Model,
  start: [Fraction],
  smaller: Model,
  small_start: [Fraction],
  entries: [Combination],
  step: Int,
  totals: [Fraction],
  small_totals: [Fraction],
) {
  require start.size == original.size(), small_start.size == smaller.size(), step >= 0
  require smaller.replaces(original, entries)
  require is_translation(small_start, entries, start)
  require are_totals(totals, original, start, step)
  require are_totals(small_totals, smaller, small_start, step)
  claim totals.size == small_totals.size
    and every i, total in totals { total.is_same_as(small_totals[i]) }

  // Each run is scaled to the other's unit.
  (own, other) = (unit_for(original, start, step), unit_for(smaller, small_start, step))
  unit = Unit { one: own * other }
  run = run_from(original, start, step, other)
  small_run = run_from(smaller, small_start, step, own)
  run_reaches(original, start, step, other, unit)
  run_reaches(smaller, small_start, step, own, unit)
  linear.values_are_mapped(entries, run.states[0], small_start, small_run.states[0], unit)
  prove model.same_totals_throughout(original, run, smaller, small_run)
  prove model.same_totals(original, run.states[step], smaller, small_run.states[step])
  prove every i, total in totals { total.is_same_as(small_totals[i]) } by {
    equal_sums_have_equal_values(
      total,
      original.totals[i],
      run.states[step],
      small_totals[i],
      smaller.totals[i],
      small_run.states[step],
      unit,
    )
  }
}

pub fn Values.of(start: [Fraction], group_of: [Size]) -> Values {
  require group_of.size == start.size
  claim result.numerators.size == start.size
  claim every state: State, unit: Unit {
    if state.holds(start, unit) { result.are(state, unit) }
  }

  var denominators = List<Denominator>()
  for i, group in group_of {
    denominators.grow_to(group + 1, Integer.from_int(1))
    denominators[group] = lcm(denominators[group], start[i].denominator)
  }

  numerators = List.filled_by(start.size, i => {
    scale = exact_quotient(denominators[group_of[i]], start[i].denominator)
    start[i].numerator.mul(scale)
  })

  values = Values { numerators, group_of, denominators }
  proof start_is_kept(values, start)
  values
}

data Weight { variable: Size, numerator: Integer }

// A combination's numerators without its zeros, which are quicker to work out many times.
fn weights_of(combination: Combination) -> List<Weight> {
  claim are_weights_of(result, combination)

  variables = combination.variables()
  weights =
    variables.map(variable => Weight { variable, numerator: combination.numerators[variable] })
  prove every state: State { weigh(weights, state) == combination.numerator_in(state) } by {
    zeros_add_nothing(combination, variables, weights, state, combination.numerators.size)
  }

  weights
}

// Returns the numerator of a weighted sum, over the group's denominator.
fn Values.weighed(self, weights: [Weight], group: Size) -> Integer {
  require group < @denominators.size
  require every weight in weights { @group_of[weight.variable] == group }
  claim is_weighed(result.value(), @denominators[group].value(), weights, self)

  var total = Integer.from_int(0)
  for i, weight in weights {
    invariant is_weighed(total.value(), @denominators[group].value(), weights[..i], self)

    total = total.add(weight.numerator.mul(@numerators[weight.variable]))
  }

  total
}

// A combination, with a part for each group that it draws on.
pub type Sum { parts: List<Part>, denominator: Denominator }

data Part { group: Size, weights: List<Weight> }

pub fn Sum.of(combination: Combination, group_of: [Size]) -> Sum {
  require group_of.size == combination.numerators.size
  claim result.stands_for(combination)

  weights = weights_of(combination)
  var parts = List<Part>(), positions = Map<Size, Size>()
  for i, weight in weights {
    invariant every state: State { weigh_parts(parts, state) == weigh(weights[..i], state) }

    group = group_of[weight.variable]
    position = positions.get_or_insert(group, parts.size)
    if position == parts.size { parts.push(Part { group, weights: [] }) }
    parts[position].weights.push(weight)
  }

  Sum { parts, denominator: combination.denominator }
}

pub fn Sum.value_in(self, values: Values) -> Fraction {
  claim every sum: Combination, state: State, unit: Unit {
    if @stands_for(sum) and values.are(state, unit) { is_value(result, sum, state, unit) }
  }

  Fraction { numerator, denominator } = values.add_up(@parts)
  Fraction { numerator, denominator: @denominator.mul(denominator) }
}

// It's far quicker to multiply the groups' denominators, half by half, than to find their least
// common multiple or to add one part at a time.
fn Values.add_up(self, parts: [Part]) -> Fraction {
  claim is_added_up(result, parts, self)

  if parts.is_empty() { return Fraction.whole(0) }
  if parts is [only] {
    numerator = @weighed(only.weights, only.group)
    return Fraction { numerator, denominator: @denominators[only.group] }
  }

  half = parts.size / 2
  (a, b) = (@add_up(parts[..half]), @add_up(parts[half..]))
  sum = Fraction {
    numerator: a.numerator.mul(b.denominator).add(b.numerator.mul(a.denominator)),
    denominator: a.denominator.mul(b.denominator),
  }

  proof halves_add_up(a, b, sum, parts, half, self)
  sum
}

// Each rule's scale brings it to its group's denominator.
pub type Rules { weights: List<List<Weight>>, scales: List<Integer>, pub readonly groups: Groups }

pub fn Rules.of(rules: [Combination], groups: Groups) -> Rules {
  require groups.group_of.size == rules.size
  claim result.stand_for(rules)

  scales = List.filled_by(rules.size, i => {
    exact_quotient(groups.denominators[groups.group_of[i]], rules[i].denominator)
  })

  Rules { weights: rules.map(rule => weights_of(rule)), scales, groups }
}

// A group's denominator gains only as much of its rules' as it has to. With all of it, the rules
// from `--ahead` would add hundreds of digits at each step. To cancel any more would take a slow
// search for the common factors of long numbers.
pub fn Rules.step(self, values: Values) -> Values {
  require values.group_of == @groups.group_of
  claim @lead(values, result)

  group_of = values.group_of
  totals = List.filled_by(group_of.size, i => values.weighed(@weights[i], group_of[i]))
  scaled = List.filled_by(group_of.size, i => totals[i].mul(@scales[i]))
  var common = copy @groups.denominators
  for i, group in group_of { common[group] = gcd(scaled[i], common[group]) }

  after = Values {
    numerators: List.filled_by(group_of.size, i => exact_quotient(scaled[i], common[group_of[i]])),
    group_of: copy group_of,
    denominators: List.filled_by(common.size, group => {
      exact_quotient(@groups.denominators[group], common[group]).mul(values.denominators[group])
    }),
  }

  proof step_is_exact(self, values, totals, common, after)
  after
}
