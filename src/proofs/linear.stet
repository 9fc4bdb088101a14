// Why substitution keeps a combination's value.
part of linear

spec fn is_multiple_added(
  before: [Integer],
  after: [Integer],
  factor: Int,
  addends: [Integer],
) -> Bool {
  after.size == before.size and addends.size == before.size and every i in 0..after.size {
    after[i].value() == before[i].value() + factor * addends[i].value()
  }
}

// `sums` is `common` times the first `count` terms of `outer`, with their definitions put in.
spec fn is_substituted(
  sums: [Integer],
  outer: [Integer],
  definitions: [Combination],
  common: Int,
  count: Int,
) -> Bool {
  every input: State, output: State {
    if maps(definitions, input, output) {
      weighted_sum(sums, input, sums.size) == common * weighted_sum(outer, output, count)
    }
  }
}

proof fn sum_of_zeros(numerators: [Integer], state: State, count: Int) {
  about weighted_sum(numerators, state, count)

  require every numerator in numerators { numerator.value() == 0 }

  claim weighted_sum(numerators, state, count) == 0
}

proof fn sum_is_linear(
  before: [Integer],
  after: [Integer],
  factor: Int,
  addends: [Integer],
  state: State,
  count: Int,
) {
  require is_multiple_added(before, after, factor, addends)
  claim weighted_sum(after, state, count)
    == weighted_sum(before, state, count) + factor * weighted_sum(addends, state, count)

  if count > 0 {
    sum_is_linear(before, after, factor, addends, state, count - 1)
  }
}

proof fn skip_variable(
  sums: [Integer],
  outer: [Integer],
  definitions: [Combination],
  common: Int,
  variable: Int,
) {
  require 0 <= variable < outer.size, outer[variable].value() == 0
  require is_substituted(sums, outer, definitions, common, variable)
  claim is_substituted(sums, outer, definitions, common, variable + 1)
}

proof fn add_variable(
  before: [Integer],
  after: [Integer],
  outer: [Integer],
  definitions: [Combination],
  common: Int,
  scale: Int,
  variable: Int,
) {
  require 0 <= variable < outer.size, outer.size == definitions.size
  require scale * definitions[variable].denominator.value() == common
  require is_multiple_added(
    before,
    after,
    outer[variable].value() * scale,
    definitions[variable].numerators,
  )
  require is_substituted(before, outer, definitions, common, variable)
  claim is_substituted(after, outer, definitions, common, variable + 1)

  definition = definitions[variable]
  factor = outer[variable].value() * scale
  prove every input: State, output: State {
    if maps(definitions, input, output) {
      weighted_sum(after, input, after.size) == common * weighted_sum(outer, output, variable + 1)
    }
  } by {
    sum_is_linear(before, after, factor, definition.numerators, input, after.size)
    prove definition.numerator_in(input) == definition.denominator.value() * output.at(variable)
    prove weighted_sum(before, input, before.size) == common * weighted_sum(outer, output, variable)
    prove factor * definition.numerator_in(input)
      == common * (outer[variable].value() * output.at(variable))
  }
}
