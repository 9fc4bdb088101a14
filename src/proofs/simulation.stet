// Why leaving out zeros and sharing denominators keeps every value exact.
part of simulation

spec fn weigh(weights: [Weight], state: State) -> Int {
  weights.sum(weight => weight.numerator.value() * state.at(weight.variable))
}

spec fn weigh_parts(parts: [Part], state: State) -> Int {
  parts.sum(each => weigh(each.weights, state))
}

spec fn are_weights_of(weights: [Weight], combination: Combination) -> Bool {
  every state: State { weigh(weights, state) == combination.numerator_in(state) }
}

pub spec fn Sum.stands_for(self, combination: Combination) -> Bool {
  @denominator == combination.denominator and every state: State {
    weigh_parts(@parts, state) == combination.numerator_in(state)
  }
}

pub spec fn Rules.stand_for(self, rules: [Combination]) -> Bool {
  @weights.size == rules.size and @scales.size == rules.size and every i, rule in rules {
    are_weights_of(@weights[i], rule)
      and @scales[i].value() * rule.denominator.value()
        == @groups.denominators[@groups.group_of[i]].value()
  }
}

// `total / below` is the values' weighted sum.
spec fn is_weighed(total: Int, below: Int, weights: [Weight], values: Values) -> Bool {
  every state: State, one: State {
    if values.are(state, one) { total * one.at(0) == weigh(weights, state) * below }
  }
}

// The rules that these stand for lead from one state to the other.
pub spec fn Rules.lead(self, before: Values, after: Values) -> Bool {
  every rules: List<Combination>, state: State, next: State, one: State {
    if @stand_for(rules) and before.are(state, one) and maps(rules, state, next) {
      after.are(next, one)
    }
  }
}

// If a/b is c/d, and c/d is e/f, then a/b is e/f.
proof fn ratios_chain(a: Int, b: Int, c: Int, d: Int, e: Int, f: Int) {
  require d != 0, a * d == c * b, c * f == e * d
  claim a * f == e * b
}

proof fn constants_are_kept(values: Values, constants: [Combination]) {
  require values.numerators.size == constants.size
  require every i, constant in constants {
    constant.numerators.size == 1
      and values.numerators[i].value() * constant.denominator.value()
        == constant.numerators[0].value() * values.denominators[values.group_of[i]].value()
  }

  claim every state: State, one: State {
    if maps(constants, one, state) { values.are(state, one) }
  } by {
    prove every i, numerator in values.numerators {
      numerator.value() * one.at(0) == state.at(i) * values.denominators[values.group_of[i]].value()
    } by {
      (above, below) = (constants[i].numerators[0].value(), constants[i].denominator.value())
      common = values.denominators[values.group_of[i]].value()
      ratios_chain(numerator.value(), common, above, below, state.at(i), one.at(0))
    }
  }
}
