// Why leaving out zeros and sharing denominators keeps every value exact.
part of simulation

spec fn weigh(weights: [Weight], state: State) -> Int {
  last = weights.last() else return 0
  weigh(weights[..weights.size - 1], state) + last.numerator.value() * state.at(last.variable)
}

pub spec fn Sum.stands_for(self, combination: Combination) -> Bool {
  @denominator == combination.denominator
    and every state: State { weigh(@weights, state) == combination.numerator_in(state) }
}

pub spec fn Rules.stand_for(self, rules: [Combination]) -> Bool {
  @sums.size == rules.size and @scales.size == rules.size and every i, rule in rules {
    @sums[i].stands_for(rule)
      and @scales[i].value() * rule.denominator.value() == @denominator.value()
  }
}

// Over the values' denominator, `total` is their weighted sum.
spec fn is_weighed(total: Int, weights: [Weight], values: Values) -> Bool {
  every state: State, one: State {
    if values.are(state, one) {
      total * one.at(0) == weigh(weights, state) * values.denominator.value()
    }
  }
}

// The rules that these stand for lead from one state to the other.
pub spec fn Rules.lead(self, before: Values, after: Values) -> Bool {
  every rules: List<Combination>, state: State, next: State, one: State {
    if @stand_for(rules) and before.are(state, one) and maps(rules, state, next) {
      after.are(next, one)
    }
  }
}

// If a/b is c/d, and c/d is e/f, then a/b is e/f.
proof fn ratios_chain(a: Int, b: Int, c: Int, d: Int, e: Int, f: Int) {
  require d != 0, a * d == c * b, c * f == e * d
  claim a * f == e * b
}

proof fn constants_are_kept(values: Values, constants: [Combination]) {
  spec common = values.denominator.value()

  require values.numerators.size == constants.size
  require every i, constant in constants {
    constant.numerators.size == 1
      and values.numerators[i].value() * constant.denominator.value()
        == constant.numerators[0].value() * common
  }

  claim every state: State, one: State {
    if maps(constants, one, state) { values.are(state, one) }
  } by {
    prove every i, numerator in values.numerators {
      numerator.value() * one.at(0) == state.at(i) * common
    } by {
      (above, below) = (constants[i].numerators[0].value(), constants[i].denominator.value())
      ratios_chain(numerator.value(), common, above, below, state.at(i), one.at(0))
    }
  }
}

// `gained` is the part of the rules' denominator that doesn't cancel.
proof fn step_is_exact(
  sparse: Rules,
  before: Values,
  totals: [Integer],
  gained: Int,
  after: Values,
) {
  require totals.size == sparse.sums.size, totals.size <= sparse.scales.size
  require every i, total in totals { is_weighed(total.value(), sparse.sums[i].weights, before) }
  require after.denominator.value() == gained * before.denominator.value()
  require after.numerators.size == totals.size,
    every i, numerator in after.numerators {
      numerator.value() * sparse.denominator.value()
        == totals[i].value() * sparse.scales[i].value() * gained
    }

  claim sparse.lead(before, after)

  prove every rules: List<Combination>, state: State, next: State, one: State {
    if sparse.stand_for(rules) and before.are(state, one) and maps(rules, state, next) {
      after.are(next, one)
    }
  } by {
    prove every i, numerator in after.numerators {
      numerator.value() * one.at(0) == next.at(i) * after.denominator.value()
    } by {
      scaled = totals[i].value() * sparse.scales[i].value()
      below = sparse.denominator.value() * before.denominator.value()
      prove weigh(sparse.sums[i].weights, state) == rules[i].denominator.value() * next.at(i)
      prove scaled * one.at(0) == next.at(i) * below
      ratios_chain(
        numerator.value(),
        after.denominator.value(),
        scaled,
        below,
        next.at(i),
        one.at(0),
      )
    }
  }
}
