// Weighted sums are linear, which is why substitution keeps a combination's value.
part of linear

spec fn Combination.can_substitute(self, definitions: [Combination], width: Int) -> Bool {
  @numerators.size == definitions.size
    and every definition in definitions { definition.numerators.size == width }
}

spec fn Combination.becomes(self, substituted: Combination, definitions: [Combination]) -> Bool {
  every input: State, output: State {
    if maps(definitions, input, output) { same_value(substituted, input, self, output) }
  }
}

spec fn is_multiple_added(
  before: [Integer],
  after: [Integer],
  factor: Int,
  addends: [Integer],
) -> Bool {
  after.size == before.size and addends.size == before.size and every i in 0..after.size {
    after[i].value() == before[i].value() + factor * addends[i].value()
  }
}

// `sums` is `common` times the first `count` terms of `outer`, with their definitions put in.
spec fn is_substituted(
  sums: [Integer],
  outer: [Integer],
  definitions: [Combination],
  common: Int,
  count: Int,
) -> Bool {
  every input: State, output: State {
    if maps(definitions, input, output) {
      weighted_sum(sums, input, sums.size) == common * weighted_sum(outer, output, count)
    }
  }
}

pub proof fn sum_of_zeros(numerators: [Integer], state: State, count: Int) {
  about weighted_sum(numerators, state, count)

  require every i, numerator in numerators { numerator.value() == 0 or state.at(i) == 0 }

  claim weighted_sum(numerators, state, count) == 0
}

proof fn sum_is_linear(
  before: [Integer],
  after: [Integer],
  factor: Int,
  addends: [Integer],
  state: State,
  count: Int,
) {
  require is_multiple_added(before, after, factor, addends)
  claim weighted_sum(after, state, count)
    == weighted_sum(before, state, count) + factor * weighted_sum(addends, state, count)

  if count > 0 {
    sum_is_linear(before, after, factor, addends, state, count - 1)
  }
}

proof fn skip_variable(
  sums: [Integer],
  outer: [Integer],
  definitions: [Combination],
  common: Int,
  variable: Int,
) {
  require 0 <= variable < outer.size, outer[variable].value() == 0
  require is_substituted(sums, outer, definitions, common, variable)
  claim is_substituted(sums, outer, definitions, common, variable + 1)
}

proof fn add_variable(
  before: [Integer],
  after: [Integer],
  outer: [Integer],
  definitions: [Combination],
  common: Int,
  scale: Int,
  variable: Int,
) {
  require 0 <= variable < outer.size, outer.size == definitions.size
  require scale * definitions[variable].denominator.value() == common
  require is_multiple_added(
    before,
    after,
    outer[variable].value() * scale,
    definitions[variable].numerators,
  )
  require is_substituted(before, outer, definitions, common, variable)
  claim is_substituted(after, outer, definitions, common, variable + 1)

  definition = definitions[variable]
  factor = outer[variable].value() * scale
  prove every input: State, output: State {
    if maps(definitions, input, output) {
      weighted_sum(after, input, after.size) == common * weighted_sum(outer, output, variable + 1)
    }
  } by {
    sum_is_linear(before, after, factor, definition.numerators, input, after.size)
  }
}

// The product of the sums' denominators.
pub spec fn common_denominator(sums: [Combination]) -> Int {
  claim result > 0

  last = sums.last() else return 1
  common_denominator(sums[..sums.size - 1]) * last.denominator.value()
}

pub proof fn denominator_is_a_factor(sums: [Combination], i: Int) {
  spec factor = sums[i].denominator.value()

  require 0 <= i < sums.size

  claim common_denominator(sums) / factor * factor == common_denominator(sums)

  if i < sums.size - 1 { denominator_is_a_factor(sums[..sums.size - 1], i) }
}

// Each definition's coefficient of one variable, times their common denominator.
pub spec fn whole_column(definitions: [Combination], column: Int) -> State {
  common = common_denominator(definitions)
  State {
    values: definitions.map(each => {
      common / each.denominator.value() * (each.numerators.get(column)?.value() else 0)
    }),
  }
}

pub proof fn column_is_mapped(definitions: [Combination], column: Int, width: Int) {
  spec input = only(width, column, common_denominator(definitions))
  spec output = whole_column(definitions, column)

  require 0 <= column < width, every each in definitions { each.numerators.size == width }

  claim maps(definitions, input, output)

  prove every i, each in definitions {
    each.numerator_in(input) == each.denominator.value() * output.at(i)
  } by {
    denominator_is_a_factor(definitions, i)
    sum_of_one_term(each.numerators, input, column, width)
  }
}

// The value of each definition's first `count` terms, times their common denominator.
spec fn whole_values(definitions: [Combination], input: State, count: Int) -> State {
  common = common_denominator(definitions)
  State {
    values: definitions.map(each => {
      common / each.denominator.value() * weighted_sum(each.numerators, input, count)
    }),
  }
}

// `sum` adds up the first `count` numerators of `outer`, each times its coefficient in the column.
spec fn is_column_sum(
  sum: Fraction,
  outer: [Integer],
  definitions: [Combination],
  column: Int,
  count: Int,
) -> Bool {
  sum.numerator.value() * common_denominator(definitions)
    == weighted_sum(outer, whole_column(definitions, column), count) * sum.denominator.value()
}

proof fn one_more_row(
  before: Fraction,
  after: Fraction,
  coefficient: Fraction,
  outer: [Integer],
  definitions: [Combination],
  column: Int,
  row: Int,
) {
  spec numerator = coefficient.numerator.value()
  spec denominator = coefficient.denominator.value()

  require 0 <= row < outer.size, outer.size == definitions.size
  require 0 <= column < definitions[row].numerators.size
  require coefficient.is_same_as(definitions[row].fraction_at(column))
  require after.is_sum_of(before, numerator * outer[row].value(), denominator)
  require is_column_sum(before, outer, definitions, column, row)

  claim is_column_sum(after, outer, definitions, column, row + 1)

  common = common_denominator(definitions)
  whole = whole_column(definitions, column)
  denominator_is_a_factor(definitions, row)
  prove whole.at(row) * denominator == numerator * common
  prove after.numerator.value() * common * (before.denominator.value() * denominator)
    == (weighted_sum(outer, whole, row) + outer[row].value() * whole.at(row))
      * after.denominator.value() * (before.denominator.value() * denominator)
}

// The column's coefficient in `outer`, once the definitions are put in.
spec fn is_coefficient(
  coefficient: Fraction,
  outer: Combination,
  definitions: [Combination],
  column: Int,
) -> Bool {
  coefficient.numerator.value() * common_denominator(definitions) * outer.denominator.value()
    == outer.numerator_in(whole_column(definitions, column)) * coefficient.denominator.value()
}

proof fn same_coefficient(
  a: Fraction,
  b: Fraction,
  outer: Combination,
  definitions: [Combination],
  column: Int,
) {
  require b.is_same_as(a), is_coefficient(a, outer, definitions, column)
  claim is_coefficient(b, outer, definitions, column)
}

proof fn first_columns_add_up(
  found: Combination,
  outer: Combination,
  definitions: [Combination],
  input: State,
  count: Int,
) {
  spec width = found.numerators.size
  spec values = whole_values(definitions, input, count)

  require outer.can_substitute(definitions, width), 0 <= count <= width
  require every j in 0..width { is_coefficient(found.fraction_at(j), outer, definitions, j) }

  claim weighted_sum(found.numerators, input, count) * common_denominator(definitions)
      * outer.denominator.value()
    == outer.numerator_in(values) * found.denominator.value()

  if count == 0 {
    sum_of_zeros(outer.numerators, values, definitions.size)
  } else {
    earlier = whole_values(definitions, input, count - 1)
    column = whole_column(definitions, count - 1)
    first_columns_add_up(found, outer, definitions, input, count - 1)
    sum_of_mix(outer.numerators, values, 1, earlier, input.at(count - 1), column, definitions.size)
  }
}

proof fn columns_add_up(found: Combination, outer: Combination, definitions: [Combination]) {
  spec width = found.numerators.size

  require outer.can_substitute(definitions, width)
  require every j in 0..width { is_coefficient(found.fraction_at(j), outer, definitions, j) }

  claim every input: State, output: State {
    if maps(definitions, input, output) { same_value(found, input, outer, output) }
  } by {
    values = whole_values(definitions, input, width)
    common = common_denominator(definitions)
    first_columns_add_up(found, outer, definitions, input, width)
    prove every i in 0..definitions.size { values.at(i) == common * output.at(i) } by {
      denominator_is_a_factor(definitions, i)
    }

    sum_of_mix(outer.numerators, values, common, output, 0, output, definitions.size)
  }
}

// A variable with no term has a coefficient of 0, and one with a single term has that term's.
pub spec fn holds_terms(numerators: [Integer], denominator: Integer, terms: [Term]) -> Bool {
  (every variable, numerator in numerators {
    numerator.value() == 0 or any term in terms { term.variable == variable }
  })
    and every j, term in terms {
      term.variable < numerators.size
        and if every i, other in terms { i == j or other.variable != term.variable } {
          numerators[term.variable].value() * term.coefficient.denominator.value()
            == term.coefficient.numerator.value() * denominator.value()
        }
    }
}

proof fn first_terms_are_equal(a: Combination, b: Combination, state: State, count: Int) {
  require have_same_coefficients(a, b)
  claim weighted_sum(a.numerators, state, count) * b.denominator.value()
    == weighted_sum(b.numerators, state, count) * a.denominator.value()

  if count > 0 { first_terms_are_equal(a, b, state, count - 1) }
}

proof fn scales_are_fair(a: Combination, a_scale: Int, b: Combination, b_scale: Int) {
  spec width = a.numerators.size

  require a_scale * a.denominator.value() == b_scale * b.denominator.value(), a_scale != 0

  claim if b.numerators.size == width and every i in 0..width {
    a.numerators[i].value() * a_scale == b.numerators[i].value() * b_scale
  } {
    have_same_coefficients(a, b)
  }
}

pub proof fn same_coefficients(a: Combination, b: Combination) {
  claim every state: State {
    if have_same_coefficients(a, b) { same_value(a, state, b, state) }
  } by {
    first_terms_are_equal(a, b, state, a.numerators.size)
  }
}

pub proof fn same_whole_value(
  a: Combination,
  a_state: State,
  b: Combination,
  b_state: State,
  value: Int,
) {
  require same_value(a, a_state, b, b_state),
    b.numerator_in(b_state) == b.denominator.value() * value
  claim a.numerator_in(a_state) == a.denominator.value() * value
}

pub proof fn values_are_mapped(
  sums: [Combination],
  input: State,
  values: [Fraction],
  output: State,
  unit: Unit,
) {
  require are_values(values, sums, input, unit), output.holds(values, unit)
  claim maps(sums, input, output)
}

pub spec fn difference(a: State, b: State, width: Int) -> State {
  State { values: range_list(0, width).map(i => a.at(i) - b.at(i)) }
}

pub proof fn sum_of_difference(numerators: [Integer], a: State, b: State, count: Int) {
  claim weighted_sum(numerators, difference(a, b, numerators.size), count)
    == weighted_sum(numerators, a, count) - weighted_sum(numerators, b, count)

  if count > 0 { sum_of_difference(numerators, a, b, count - 1) }
}

pub proof fn maps_difference(
  sums: [Combination],
  a: State,
  a_next: State,
  b: State,
  b_next: State,
) {
  require every sum in sums { sum.numerators.size == sums.size }
  require maps(sums, a, a_next), maps(sums, b, b_next)
  claim maps(sums, difference(a, b, sums.size), difference(a_next, b_next, sums.size))

  prove every sum in sums {
    sum.numerator_in(difference(a, b, sums.size)) == sum.numerator_in(a) - sum.numerator_in(b)
  } by {
    sum_of_difference(sum.numerators, a, b, sums.size)
  }
}

pub spec fn zero_state() -> State { State { values: [] } }

pub spec fn only(width: Int, variable: Int, value: Int) -> State {
  State { values: range_list(0, width).map(i => if i == variable { value } else { 0 }) }
}

pub proof fn sum_of_one_term(numerators: [Integer], state: State, variable: Int, count: Int) {
  require 0 <= variable < numerators.size, 0 <= count <= numerators.size
  require every i in 0..numerators.size {
    i == variable or state.at(i) == 0 or numerators[i].value() == 0
  }

  claim weighted_sum(numerators, state, count)
    == if variable < count { numerators[variable].value() * state.at(variable) } else { 0 }

  if count > 0 { sum_of_one_term(numerators, state, variable, count - 1) }
}

pub proof fn value_of_variable(sum: Combination, variable: Int, state: State) {
  require sum.is_just(variable), 0 <= variable < sum.numerators.size
  claim sum.numerator_in(state) == sum.denominator.value() * state.at(variable)

  sum_of_one_term(sum.numerators, state, variable, sum.numerators.size)
}

pub spec fn mix(a_times: Int, a: State, b_times: Int, b: State, width: Int) -> State {
  claim is_mix(result, a_times, a, b_times, b, width)

  State { values: range_list(0, width).map(i => a_times * a.at(i) + b_times * b.at(i)) }
}

pub spec fn is_mix(
  mixed: State,
  a_times: Int,
  a: State,
  b_times: Int,
  b: State,
  width: Int,
) -> Bool {
  every i in 0..width { mixed.at(i) == a_times * a.at(i) + b_times * b.at(i) }
}

pub proof fn sum_of_mix(
  numerators: [Integer],
  mixed: State,
  a_times: Int,
  a: State,
  b_times: Int,
  b: State,
  count: Int,
) {
  require is_mix(mixed, a_times, a, b_times, b, numerators.size)
  claim weighted_sum(numerators, mixed, count)
    == a_times * weighted_sum(numerators, a, count) + b_times * weighted_sum(numerators, b, count)

  if count > 0 {
    sum_of_mix(numerators, mixed, a_times, a, b_times, b, count - 1)
  }
}

pub spec fn scaled(times: Int, state: State, width: Int) -> State {
  mix(times, state, 0, state, width)
}

pub proof fn sum_of_scaled(sum: Combination, times: Int, state: State) {
  claim sum.numerator_in(scaled(times, state, sum.numerators.size))
    == times * sum.numerator_in(state)

  width = sum.numerators.size
  sum_of_mix(sum.numerators, scaled(times, state, width), times, state, 0, state, width)
}

// If there are more unknowns than sums, this makes every sum 0, though some unknown isn't. It
// solves all but the last sum in two independent ways, and mixes those so that the last one
// cancels.
pub spec fn solution(sums: [Combination], unknowns: [Size], width: Int) -> State {
  decreases sums.size

  last = sums.last() else return only(width, unknowns.first() else 0, 1)
  earlier = sums[..sums.size - 1]
  a = solution(earlier, unknowns, width)
  used = unknowns.find_where(unknown => a.at(unknown) != 0) else return a
  b = solution(earlier, unknowns.without(used), width)
  if last.numerator_in(b) == 0 { return b }
  mix(last.numerator_in(b), a, -last.numerator_in(a), b, width)
}

pub spec fn are_different_variables(variables: [Size], width: Int) -> Bool {
  every j in 0..variables.size {
    variables[j] < width and every i in 0..j { variables[i] != variables[j] }
  }
}

pub proof fn solution_is_right(sums: [Combination], unknowns: [Size], width: Int) {
  spec found = solution(sums, unknowns, width)

  require sums.size < unknowns.size, are_different_variables(unknowns, width)
  require every sum in sums { sum.numerators.size == width }
  decreases sums.size

  claim every sum in sums { sum.numerator_in(found) == 0 }
  claim found.is_zero_outside(unknowns, width)
  claim any unknown in unknowns { found.at(unknown) != 0 }

  if sums.last() is some(last) {
    earlier = sums[..sums.size - 1]
    a = solution(earlier, unknowns, width)
    solution_is_right(earlier, unknowns, width)
    if unknowns.find_where(unknown => a.at(unknown) != 0) is some(used) {
      b = solution(earlier, unknowns.without(used), width)
      solution_is_right(earlier, unknowns.without(used), width)
      prove not unknowns.without(used).has(unknowns[used])
      prove b.at(unknowns[used]) == 0
      if last.numerator_in(b) != 0 {
        prove found.at(unknowns[used]) != 0
        prove every sum in sums { sum.numerator_in(found) == 0 } by {
          sum_of_mix(
            sum.numerators,
            found,
            last.numerator_in(b),
            a,
            -last.numerator_in(a),
            b,
            width,
          )
        }
      }
    }
  }
}
