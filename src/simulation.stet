// Works out a model's totals from step to step, and translates its starts, exactly.
import big { Integer }
import ./dictionary { Dictionary, is_translation }
import ./fraction { Denominator, Fraction, exact_quotient, gcd, lcm }
import ./groups { Groups, Workload }
import ./hidden
import ./linear { Combination, State, Unit, are_values, is_value, maps }
import ./model { Model, Run }

part proofs/agreement, proofs/simulation

// A model that's prepared for running. That can take far longer than a short run, so one simulation
// serves any number of starts.
pub type Simulation {
  pub readonly model: read Model,
  groups: Groups,
  rules: List<PreparedRule>,
  totals: List<PreparedCombination>,
}
  claim rules_stand_for(@rules, @model.rules, @groups)
  claim all_stand_for(@totals, @model.totals, @groups.group_of)

// A dictionary that's prepared for translating any number of starts.
pub type Translator {
  pub readonly dictionary: read Dictionary,
  group_of: List<Size>,
  entries: List<PreparedCombination>,
}
  claim all_stand_for(@entries, @dictionary.entries, @group_of)

// The quantities' values at one step, as a numerator for each quantity and a denominator for each
// group. Only the simulation or the translator that made them knows which group a quantity is in.
pub type Values { numerators: List<Integer>, denominators: List<Denominator> }

// To this simulation, the values mean exactly that state.
pub spec fn Simulation.means(self, values: Values, state: State, unit: Unit) -> Bool {
  values.are(@groups.group_of, state, unit)
}

// The run follows the model's rules from this start, at least as far as this step.
pub spec fn reaches(run: Run, model: Model, start: [Fraction], step: Int, unit: Unit) -> Bool {
  model.produces(run) and run.states[0].holds(start, unit) and 0 <= step < run.states.size
}

// These are exactly the model's totals, so many steps after this start.
pub spec fn are_totals(found: [Fraction], model: Model, start: [Fraction], step: Int) -> Bool {
  every run: Run, unit: Unit {
    if reaches(run, model, start, step, unit) {
      are_values(found, model.totals, run.states[step], unit)
    }
  }
}

// Rule 12 of NOTES.md: a replacement that's run from a start's translation has the original's
// totals at every step.
pub proof fn runs_agree(
  original: Model,
  start: [Fraction],
  smaller: Model,
  small_start: [Fraction],
  entries: [Combination],
  step: Int,
  totals: [Fraction],
  small_totals: [Fraction],
) {
  require start.size == original.size(), small_start.size == smaller.size(), step >= 0
  require smaller.replaces(original, entries)
  require is_translation(small_start, entries, start)
  require are_totals(totals, original, start, step)
  require are_totals(small_totals, smaller, small_start, step)
  claim totals.size == small_totals.size
    and every i, total in totals { total.is_same_as(small_totals[i]) }

  // Each run is scaled to the other's unit.
  (own, other) = (unit_for(original, start, step), unit_for(smaller, small_start, step))
  unit = Unit { one: own * other }
  run = run_from(original, start, step, other)
  small_run = run_from(smaller, small_start, step, own)
  run_reaches(original, start, step, other, unit)
  run_reaches(smaller, small_start, step, own, unit)
  linear.values_are_mapped(entries, run.states[0], small_start, small_run.states[0], unit)
  prove model.same_totals_throughout(original, run, smaller, small_run)
  prove model.same_totals(original, run.states[step], smaller, small_run.states[step])
  prove every i, total in totals { total.is_same_as(small_totals[i]) } by {
    equal_sums_have_equal_values(
      total,
      original.totals[i],
      run.states[step],
      small_totals[i],
      smaller.totals[i],
      small_run.states[step],
      unit,
    )
  }
}

pub fn Simulation.of(model: Model, workload: Workload) -> Simulation {
  claim result.model == model

  groups = Groups.of(model, workload)
  rules = List.filled_by(model.size(), i => {
    PreparedRule.of(model.rules[i], groups.group_of[i], groups)
  })

  totals = model.totals.map(total => PreparedCombination.of(total, groups.group_of))
  Simulation { model, groups, rules, totals }
}

pub fn Simulation.first_values(self, start: [Fraction]) -> Values {
  claim every state: State, unit: Unit {
    if state.holds(start, unit) { @means(result, state, unit) }
  }

  Values.of(start, @groups.group_of)
}

// A group's denominator gains only as much of its rules' as it has to. With all of it, the rules
// from `--ahead` would add hundreds of digits at each step. To cancel any more would take a slow
// search for the common factors of long numbers.
pub fn Simulation.step(self, values: Values) -> Values {
  claim @leads(values, result)

  group_of = @groups.group_of
  weighed = @rules.map(rule => values.weighed(rule.weights))
  scaled = List.filled_by(group_of.size, i => weighed[i].mul(@rules[i].scale))
  var common = copy @groups.denominators
  for i, group in group_of { common[group] = gcd(scaled[i], common[group]) }

  after = Values {
    numerators: List.filled_by(group_of.size, i => exact_quotient(scaled[i], common[group_of[i]])),
    denominators: List.filled_by(common.size, group => {
      exact_quotient(@groups.denominators[group], common[group]).mul(values.denominators[group])
    }),
  }

  proof step_is_exact(self, values, weighed, common, after)
  after
}

// The model's rules lead from the state that one means to the state that the other does.
pub spec fn Simulation.leads(self, before: Values, after: Values) -> Bool {
  every state: State, next: State, unit: Unit {
    if @means(before, state, unit) and maps(@model.rules, state, next) { @means(after, next, unit) }
  }
}

pub fn Simulation.totals_in(self, values: Values) -> List<Fraction> {
  claim every state: State, unit: Unit {
    if @means(values, state, unit) { are_values(result, @model.totals, state, unit) }
  }

  @totals.map(total => total.value_in(values))
}

pub fn Translator.of(dictionary: Dictionary) -> Translator {
  claim result.dictionary == dictionary

  // Separate groups only keep denominators from growing at each step. A translation takes no steps,
  // so all the quantities share one, which makes them quickest to add up.
  group_of = List.filled(dictionary.width, Size(0))
  entries = dictionary.entries.map(entry => PreparedCombination.of(entry, group_of))
  Translator { dictionary, group_of, entries }
}

pub fn Translator.translate(self, start: [Fraction]) -> List<Fraction> {
  claim is_translation(result, @dictionary.entries, start)

  values = Values.of(start, @group_of)
  @entries.map(entry => entry.value_in(values))
}

fn Values.of(start: [Fraction], group_of: [Size]) -> Values {
  require group_of.size == start.size
  claim every state: State, unit: Unit {
    if state.holds(start, unit) { result.are(group_of, state, unit) }
  }

  var denominators = List<Denominator>()
  for i, group in group_of {
    denominators.grow_to(group + 1, Integer.from_int(1))
    denominators[group] = lcm(denominators[group], start[i].denominator)
  }

  numerators = List.filled_by(start.size, i => {
    scale = exact_quotient(denominators[group_of[i]], start[i].denominator)
    start[i].numerator.mul(scale)
  })

  Values { numerators, denominators }
}

data Weight { variable: Size, numerator: Integer }

// A combination's numerators without its zeros, which are quicker to work out many times.
fn weights_of(combination: Combination) -> List<Weight> {
  claim are_weights_of(result, combination)

  variables = combination.variables()
  weights =
    variables.map(variable => Weight { variable, numerator: combination.numerators[variable] })
  prove every state: State { weigh(weights, state) == combination.numerator_in(state) } by {
    zeros_add_nothing(combination, variables, weights, state, combination.numerators.size)
  }

  weights
}

// If the weights' quantities are in one group, their sum is this over that group's denominator.
fn Values.weighed(self, weights: [Weight]) -> Integer {
  claim result.value() == weigh(weights, @above())

  var total = Integer.from_int(0)
  for weight in weights {
    total = total.add(weight.numerator.mul(@numerators[weight.variable]))
  }

  total
}

// The scale brings the rule to its group's denominator.
data PreparedRule { weights: List<Weight>, scale: Integer }

fn PreparedRule.of(rule: Combination, group: Size, groups: Groups) -> PreparedRule {
  claim result.stands_for(rule, group, groups)

  weights = weights_of(rule)
  for weight in weights {
    if groups.group_of[weight.variable] != group { panic("a rule draws on only its own group") }
  }

  PreparedRule { weights, scale: exact_quotient(groups.denominators[group], rule.denominator) }
}

// It has a part for each group that it draws on.
data PreparedCombination { parts: List<Part>, denominator: Denominator }

data Part { group: Size, weights: List<Weight> }

fn PreparedCombination.of(combination: Combination, group_of: [Size]) -> PreparedCombination {
  require group_of.size == combination.numerators.size
  claim result.stands_for(combination, group_of)

  weights = weights_of(combination)
  var parts = List<Part>(), positions = Map<Size, Size>()
  for i, weight in weights {
    invariant every state: State { weigh_parts(parts, state) == weigh(weights[..i], state) }
    invariant every group, position in positions {
      position < parts.size and parts[position].group == group
    }

    group = group_of[weight.variable]
    position = positions.get_or_insert(group, parts.size)
    if position == parts.size { parts.push(Part { group, weights: [] }) }
    parts[position].weights.push(weight)
  }

  PreparedCombination { parts, denominator: combination.denominator }
}

fn PreparedCombination.value_in(self, values: Values) -> Fraction {
  claim every sum: Combination, group_of: List<Size>, state: State, unit: Unit {
    if @stands_for(sum, group_of) and values.are(group_of, state, unit) {
      is_value(result, sum, state, unit)
    }
  }

  Fraction { numerator, denominator } = values.add_up(@parts)
  Fraction { numerator, denominator: @denominator.mul(denominator) }
}

// It's far quicker to multiply the groups' denominators, half by half, than to find their least
// common multiple or to add one part at a time.
fn Values.add_up(self, parts: [Part]) -> Fraction {
  claim is_added_up(result, parts, self)

  if parts.is_empty() { return Fraction.whole(0) }
  if parts is [only] {
    proof part_is_weighed(only.weights, only.group, self)
    return Fraction { numerator: @weighed(only.weights), denominator: @denominators[only.group] }
  }

  half = parts.size / 2
  (a, b) = (@add_up(parts[..half]), @add_up(parts[half..]))
  sum = Fraction {
    numerator: a.numerator.mul(b.denominator).add(b.numerator.mul(a.denominator)),
    denominator: a.denominator.mul(b.denominator),
  }

  proof halves_add_up(a, b, sum, parts, half, self)
  sum
}
