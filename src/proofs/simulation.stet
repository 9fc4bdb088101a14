// Why leaving out zeros and sharing denominators keeps every value exact.
part of simulation

spec fn Values.are(self, group_of: [Size], state: State, unit: Unit) -> Bool {
  @numerators.size == group_of.size and every i, group in group_of {
    group < @denominators.size
      and @numerators[i].value() * unit.one == state.at(i) * @denominators[group].value()
  }
}

// The numerators by themselves.
spec fn Values.above(self) -> State { State { values: @numerators.map(each => each.value()) } }

spec fn weigh(weights: [Weight], state: State) -> Int {
  last = weights.last() else return 0
  weigh(weights[..weights.size - 1], state) + last.numerator.value() * state.at(last.variable)
}

spec fn weigh_parts(parts: [Part], state: State) -> Int {
  parts.sum(each => weigh(each.weights, state))
}

spec fn are_weights_of(weights: [Weight], combination: Combination) -> Bool {
  every state: State { weigh(weights, state) == combination.numerator_in(state) }
}

proof fn zeros_add_nothing(
  combination: Combination,
  variables: [Size],
  weights: [Weight],
  state: State,
  count: Int,
) {
  require combination.mentions_only(variables, count), weights.size == variables.size, count >= 0
  require every i, weight in weights {
    weight.variable == variables[i] and weight.numerator == combination.numerators[variables[i]]
  }

  decreases count
  claim weigh(weights, state) == linear.weighted_sum(combination.numerators, state, count)

  if count > 0 {
    earlier = if variables.last() == count - 1 { variables.size - 1 } else { variables.size }
    zeros_add_nothing(combination, variables[..earlier], weights[..earlier], state, count - 1)
  }
}

spec fn are_in(weights: [Weight], group: Int, group_of: [Size]) -> Bool {
  every weight in weights {
    weight.variable < group_of.size and group_of[weight.variable] == group
  }
}

spec fn keep_to_their_groups(parts: [Part], group_of: [Size]) -> Bool {
  every each in parts { are_in(each.weights, each.group, group_of) }
}

spec fn PreparedCombination.stands_for(self, combination: Combination, group_of: [Size]) -> Bool {
  @denominator == combination.denominator
    and keep_to_their_groups(@parts, group_of)
    and every state: State {
      weigh_parts(@parts, state) == combination.numerator_in(state)
    }
}

spec fn all_stand_for(
  prepared: [PreparedCombination],
  sums: [Combination],
  group_of: [Size],
) -> Bool {
  prepared.size == sums.size and every i, sum in sums { prepared[i].stands_for(sum, group_of) }
}

spec fn PreparedRule.stands_for(self, rule: Combination, group: Size, groups: Groups) -> Bool {
  are_weights_of(@weights, rule)
    and are_in(@weights, group, groups.group_of)
    and group < groups.denominators.size
    and @scale.value() * rule.denominator.value() == groups.denominators[group].value()
}

spec fn rules_stand_for(prepared: [PreparedRule], rules: [Combination], groups: Groups) -> Bool {
  prepared.size == rules.size
    and rules.size <= groups.group_of.size
    and every i, rule in rules { prepared[i].stands_for(rule, groups.group_of[i], groups) }
}

// Values that share a denominator add up as their numerators do.
proof fn numerators_add_up(
  weights: [Weight],
  group: Size,
  values: Values,
  group_of: [Size],
  state: State,
  unit: Unit,
) {
  require are_in(weights, group, group_of), group < values.denominators.size
  require values.are(group_of, state, unit)
  decreases weights.size
  claim weigh(weights, values.above()) * unit.one
    == weigh(weights, state) * values.denominators[group].value()

  if weights.size > 0 {
    numerators_add_up(weights[..weights.size - 1], group, values, group_of, state, unit)
  }
}

proof fn part_is_weighed(weights: [Weight], group: Size, values: Values) {
  claim every group_of: List<Size>, state: State, unit: Unit {
    if are_in(weights, group, group_of)
        and group < values.denominators.size
        and values.are(group_of, state, unit) {
      weigh(weights, values.above()) * unit.one
        == weigh(weights, state) * values.denominators[group].value()
    }
  }
}

spec fn is_added_up(sum: Fraction, parts: [Part], values: Values) -> Bool {
  every group_of: List<Size>, state: State, unit: Unit {
    if keep_to_their_groups(parts, group_of) and values.are(group_of, state, unit) {
      sum.numerator.value() * unit.one == weigh_parts(parts, state) * sum.denominator.value()
    }
  }
}

proof fn halves_add_up(
  a: Fraction,
  b: Fraction,
  sum: Fraction,
  parts: [Part],
  half: Int,
  values: Values,
) {
  require 0 <= half <= parts.size
  require is_added_up(a, parts[..half], values), is_added_up(b, parts[half..], values)
  require sum.numerator.value()
    == a.numerator.value() * b.denominator.value() + b.numerator.value() * a.denominator.value()
  require sum.denominator.value() == a.denominator.value() * b.denominator.value()
  claim is_added_up(sum, parts, values)

  prove every group_of: List<Size>, state: State, unit: Unit {
    if keep_to_their_groups(parts, group_of) and values.are(group_of, state, unit) {
      sum.numerator.value() * unit.one == weigh_parts(parts, state) * sum.denominator.value()
    }
  } by {
    (first, second) = (weigh_parts(parts[..half], state), weigh_parts(parts[half..], state))
    prove weigh_parts(parts, state) == first + second
  }
}

// If a/b is c/d, and c/d is e/f, then a/b is e/f.
proof fn ratios_chain(a: Int, b: Int, c: Int, d: Int, e: Int, f: Int) {
  require d != 0, a * d == c * b, c * f == e * d
  claim a * f == e * b
}

// `common` has the part of each group's denominator that cancels.
proof fn step_is_exact(
  simulation: Simulation,
  before: Values,
  weighed: [Integer],
  common: [Denominator],
  after: Values,
) {
  spec groups = simulation.groups
  spec rules = simulation.rules

  require weighed.size == rules.size, rules.size == groups.group_of.size
  require common.size == groups.denominators.size, common.size <= before.denominators.size
  require after.numerators.size == rules.size, after.denominators.size == common.size
  require every i, group in groups.group_of {
    weighed[i].value() == weigh(rules[i].weights, before.above())
      and after.numerators[i].value() * common[group].value()
        == weighed[i].value() * rules[i].scale.value()
      and after.denominators[group].value() * common[group].value()
        == groups.denominators[group].value() * before.denominators[group].value()
  }

  claim simulation.leads(before, after)

  prove every state: State, next: State, unit: Unit {
    if simulation.means(before, state, unit) and maps(simulation.model.rules, state, next) {
      simulation.means(after, next, unit)
    }
  } by {
    prove every i, numerator in after.numerators {
      numerator.value() * unit.one == next.at(i) * after.denominators[groups.group_of[i]].value()
    } by {
      group = groups.group_of[i]
      scaled = weighed[i].value() * rules[i].scale.value()
      below = groups.denominators[group].value() * before.denominators[group].value()
      numerators_add_up(rules[i].weights, group, before, groups.group_of, state, unit)
      prove weigh(rules[i].weights, state)
        == simulation.model.rules[i].denominator.value() * next.at(i)
      prove scaled * unit.one == next.at(i) * below

      // The same factor was taken out of the numerator and the denominator.
      prove numerator.value() * below == scaled * after.denominators[group].value()
      ratios_chain(
        numerator.value(),
        after.denominators[group].value(),
        scaled,
        below,
        next.at(i),
        unit.one,
      )
    }
  }
}
