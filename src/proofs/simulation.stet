// Why leaving out zeros and sharing denominators keeps every value exact.
part of simulation

spec fn weigh(weights: [Weight], state: State) -> Int {
  last = weights.last() else return 0
  weigh(weights[..weights.size - 1], state) + last.numerator.value() * state.at(last.variable)
}

spec fn weigh_parts(parts: [Part], state: State) -> Int {
  parts.sum(each => weigh(each.weights, state))
}

spec fn are_weights_of(weights: [Weight], combination: Combination) -> Bool {
  every state: State { weigh(weights, state) == combination.numerator_in(state) }
}

proof fn zeros_add_nothing(
  combination: Combination,
  variables: [Size],
  weights: [Weight],
  state: State,
  count: Int,
) {
  require combination.mentions_only(variables, count), weights.size == variables.size, count >= 0
  require every i, weight in weights {
    weight.variable == variables[i] and weight.numerator == combination.numerators[variables[i]]
  }

  decreases count
  claim weigh(weights, state) == linear.weighted_sum(combination.numerators, state, count)

  if count > 0 {
    earlier = if variables.last() == count - 1 { variables.size - 1 } else { variables.size }
    zeros_add_nothing(combination, variables[..earlier], weights[..earlier], state, count - 1)
  }
}

pub spec fn Sum.stands_for(self, combination: Combination) -> Bool {
  @denominator == combination.denominator and every state: State {
    weigh_parts(@parts, state) == combination.numerator_in(state)
  }
}

pub spec fn Rules.stand_for(self, rules: [Combination]) -> Bool {
  @weights.size == rules.size
    and @scales.size == rules.size
    and @groups.group_of.size == rules.size
    and every i, rule in rules {
      are_weights_of(@weights[i], rule)
        and @scales[i].value() * rule.denominator.value()
          == @groups.denominators[@groups.group_of[i]].value()
    }
}

// `total / below` is the values' weighted sum.
spec fn is_weighed(total: Int, below: Int, weights: [Weight], values: Values) -> Bool {
  every state: State, unit: Unit {
    if values.are(state, unit) { total * unit.one == weigh(weights, state) * below }
  }
}

spec fn is_added_up(sum: Fraction, parts: [Part], values: Values) -> Bool {
  every state: State, unit: Unit {
    if values.are(state, unit) {
      sum.numerator.value() * unit.one == weigh_parts(parts, state) * sum.denominator.value()
    }
  }
}

proof fn halves_add_up(
  a: Fraction,
  b: Fraction,
  sum: Fraction,
  parts: [Part],
  half: Int,
  values: Values,
) {
  require 0 <= half <= parts.size
  require is_added_up(a, parts[..half], values), is_added_up(b, parts[half..], values)
  require sum.numerator.value()
    == a.numerator.value() * b.denominator.value() + b.numerator.value() * a.denominator.value()
  require sum.denominator.value() == a.denominator.value() * b.denominator.value()
  claim is_added_up(sum, parts, values)

  prove every state: State, unit: Unit {
    if values.are(state, unit) {
      sum.numerator.value() * unit.one == weigh_parts(parts, state) * sum.denominator.value()
    }
  } by {
    (first, second) = (weigh_parts(parts[..half], state), weigh_parts(parts[half..], state))
    prove weigh_parts(parts, state) == first + second
  }
}

// The rules that these stand for lead from one state to the other.
pub spec fn Rules.lead(self, before: Values, after: Values) -> Bool {
  every rules: List<Combination>, state: State, next: State, unit: Unit {
    if @stand_for(rules) and before.are(state, unit) and maps(rules, state, next) {
      after.are(next, unit)
    }
  }
}

// If a/b is c/d, and c/d is e/f, then a/b is e/f.
proof fn ratios_chain(a: Int, b: Int, c: Int, d: Int, e: Int, f: Int) {
  require d != 0, a * d == c * b, c * f == e * d
  claim a * f == e * b
}

proof fn start_is_kept(values: Values, start: [Fraction]) {
  require values.numerators.size == start.size
  require every i, value in start {
    values.numerators[i].value() * value.denominator.value()
      == value.numerator.value() * values.denominators[values.group_of[i]].value()
  }

  claim every state: State, unit: Unit {
    if state.holds(start, unit) { values.are(state, unit) }
  } by {
    prove every i, numerator in values.numerators {
      numerator.value() * unit.one == state.at(i) * values.denominators[values.group_of[i]].value()
    } by {
      (above, below) = (start[i].numerator.value(), start[i].denominator.value())
      common = values.denominators[values.group_of[i]].value()
      ratios_chain(numerator.value(), common, above, below, state.at(i), unit.one)
    }
  }
}

// `common` has the part of each group's denominator that cancels.
proof fn step_is_exact(
  sparse: Rules,
  before: Values,
  totals: [Integer],
  common: [Denominator],
  after: Values,
) {
  spec groups = sparse.groups

  require before.group_of == groups.group_of, after.group_of == groups.group_of
  require totals.size == groups.group_of.size, common.size == groups.denominators.size
  require totals.size <= sparse.weights.size, totals.size <= sparse.scales.size
  require every i, group in groups.group_of {
    is_weighed(totals[i].value(), before.denominators[group].value(), sparse.weights[i], before)
      and after.numerators[i].value() * common[group].value()
        == totals[i].value() * sparse.scales[i].value()
      and after.denominators[group].value() * common[group].value()
        == groups.denominators[group].value() * before.denominators[group].value()
  }

  claim sparse.lead(before, after)

  prove every rules: List<Combination>, state: State, next: State, unit: Unit {
    if sparse.stand_for(rules) and before.are(state, unit) and maps(rules, state, next) {
      after.are(next, unit)
    }
  } by {
    prove every i, numerator in after.numerators {
      numerator.value() * unit.one == next.at(i) * after.denominators[after.group_of[i]].value()
    } by {
      group = groups.group_of[i]
      scaled = totals[i].value() * sparse.scales[i].value()
      below = groups.denominators[group].value() * before.denominators[group].value()
      prove weigh(sparse.weights[i], state) == rules[i].denominator.value() * next.at(i)
      prove scaled * unit.one == next.at(i) * below

      // The same factor was taken out of the numerator and the denominator.
      prove numerator.value() * below == scaled * after.denominators[group].value()
      ratios_chain(
        numerator.value(),
        after.denominators[group].value(),
        scaled,
        below,
        next.at(i),
        unit.one,
      )
    }
  }
}
