// Linear combinations of variables, with exact coefficients.
import big { Integer }
import ./fraction { Denominator, Fraction, exact_quotient, gcd, lcm }
import ./notation { WrittenTerm }

part proofs/linear

// The sum of `numerators[i] / denominator` times variable i. With one denominator for all the
// coefficients, the inner loops need only whole numbers.
pub data Combination { numerators: List<Integer>, denominator: Denominator }

pub data Term { variable: Size, coefficient: Fraction }

// For claims, a value for each variable. Proofs have no fractions, so these are whole numbers of
// any size, in a unit that all of a claim's states share. That leaves nothing out, since any
// fractions are whole in the unit of their common denominator.
pub spec data State { values: List<Int> }

// How much the number 1 is in that unit.
pub spec data Unit { one: Int }

pub spec fn State.at(self, variable: Int) -> Int { @values.get(variable) else 0 }

// Each variable has exactly the value of its fraction.
pub spec fn State.holds(self, fractions: [Fraction], unit: Unit) -> Bool {
  every i, each in fractions {
    each.numerator.value() * unit.one == each.denominator.value() * @at(i)
  }
}

pub spec fn State.is_zero_outside(self, variables: [Size], width: Int) -> Bool {
  every i in 0..width {
    @at(i) == 0 or any variable in variables { variable == i }
  }
}

// The sum of the first `count` numerators, each times its variable's value.
pub spec fn weighted_sum(numerators: [Integer], state: State, count: Int) -> Int {
  if count <= 0 or count > numerators.size { return 0 }
  weighted_sum(numerators, state, count - 1) + numerators[count - 1].value() * state.at(count - 1)
}

// The combination's value in a state is this over its denominator.
pub spec fn Combination.numerator_in(self, state: State) -> Int {
  weighted_sum(@numerators, state, @numerators.size)
}

// The value of `a` in one state is exactly that of `b` in another.
pub spec fn same_value(a: Combination, a_state: State, b: Combination, b_state: State) -> Bool {
  a.numerator_in(a_state) * b.denominator.value() == b.numerator_in(b_state) * a.denominator.value()
}

// Each variable of `output` is the value of its sum in `input`.
pub spec fn maps(sums: [Combination], input: State, output: State) -> Bool {
  every i, sum in sums {
    sum.numerator_in(input) == sum.denominator.value() * output.at(i)
  }
}

// Each fraction is exactly the value of its sum in the state.
pub spec fn are_values(found: [Fraction], sums: [Combination], state: State, unit: Unit) -> Bool {
  found.size == sums.size and every i, sum in sums { is_value(found[i], sum, state, unit) }
}

pub spec fn is_value(found: Fraction, sum: Combination, state: State, unit: Unit) -> Bool {
  found.numerator.value() * unit.one * sum.denominator.value()
    == sum.numerator_in(state) * found.denominator.value()
}

// The combination is 1 times this variable, and nothing else.
pub spec fn Combination.is_just(self, variable: Int) -> Bool {
  every i, numerator in @numerators {
    numerator.value() == if i == variable { @denominator.value() } else { 0 }
  }
}

pub spec fn Combination.fraction_at(self, variable: Int) -> Fraction {
  require 0 <= variable < @numerators.size

  Fraction { numerator: @numerators[variable], denominator: @denominator }
}

// Each variable has one term, with its coefficient, or else none and a coefficient of 0.
pub spec fn Combination.has_terms(self, terms: [WrittenTerm], names: [Text]) -> Bool {
  @numerators.size == names.size
    and (every j, term in terms {
      (any name in names { name == term.name }) and every i in 0..j { terms[i].name != term.name }
    })
    and every variable, name in names {
      (every term in terms {
        if term.name == name { @fraction_at(variable).equals(term.coefficient) }
      }) and (@numerators[variable].value() == 0 or any term in terms { term.name == name })
    }
}

pub spec fn Combination.is_written_as(self, text: [u8], names: [Text]) -> Bool {
  opaque

  notation.is_plain(text) and notation.sum_in(text) is some(terms) and @has_terms(terms, names)
}

// Adds up terms in `width` variables. A variable may have several terms, or none.
pub fn Combination.of_terms(width: Size, terms: [Term]) -> Combination {
  claim result.numerators.size == width
    and holds_terms(result.numerators, result.denominator, terms)

  var denominator: Denominator = Integer.from_int(1)
  for term in terms { denominator = lcm(denominator, term.coefficient.denominator) }

  var numerators = List.filled(width, Integer.from_int(0))
  for i, term in terms {
    invariant numerators.size == width and holds_terms(numerators, denominator, terms[..i])

    scale = exact_quotient(denominator, term.coefficient.denominator)
    edit numerator = numerators[term.variable]
    numerator = numerator.add(term.coefficient.numerator.mul(scale))
  }

  Combination { numerators, denominator }
}

pub fn Combination.coefficient(self, variable: Size) -> Fraction {
  Fraction { numerator: @numerators[variable], denominator: @denominator }
}

pub fn Combination.mentions(self, variable: Size) -> Bool { not @numerators[variable].is_zero() }

// Returns the variables that it mentions, in order.
pub fn Combination.variables(self) -> List<Size> {
  claim @mentions_only(result, @numerators.size)

  var variables = List<Size>()
  for variable in 0..@numerators.size {
    if @mentions(variable) { variables.push(variable) }
  }

  variables
}

// These variables are in order, and no other of the first `count` has a coefficient.
pub spec fn Combination.mentions_only(self, variables: [Size], count: Int) -> Bool {
  count <= @numerators.size
    and (every j, variable in variables {
      variable < count and every i in 0..j { variables[i] < variable }
    })
    and every variable in 0..count {
      @numerators[variable].value() == 0 or any each in variables { each == variable }
    }
}

// Returns the variable that the combination is exactly, if there is one.
pub fn Combination.only_variable(self) -> Size? {
  claim if result is some(variable) { variable < @numerators.size }
  claim every variable in 0..@numerators.size { @is_just(variable) == (result == variable) }

  first = try @numerators.find_where(numerator => not numerator.is_zero())
  is_alone = every other in first + 1..@numerators.size { not @mentions(other) }
  if is_alone and @numerators[first].compare(@denominator) == 0 { first } else { none }
}

// Returns the terms that aren't zero, in the order of their variables.
pub fn Combination.terms(self) -> List<Term> {
  claim every j, term in result {
    term.variable < @numerators.size
      and term.coefficient == @coefficient(term.variable)
      and every i in 0..j { result[i].variable < term.variable }
  }

  claim every variable in 0..@numerators.size {
    not @mentions(variable) or any term in result { term.variable == variable }
  }

  @variables().map(variable => Term { variable, coefficient: @coefficient(variable) })
}

// Substituting multiplies the denominators, which soon makes them far longer than they need be.
pub fn Combination.in_lowest_terms(self) -> Combination {
  claim have_same_coefficients(result, self)

  var common: Denominator = @denominator
  for numerator in @numerators { common = gcd(numerator, common) }

  Combination {
    numerators: @numerators.map(numerator => exact_quotient(numerator, common)),
    denominator: exact_quotient(@denominator, common),
  }
}

// Both have the same coefficients, though perhaps over different denominators.
pub spec fn have_same_coefficients(a: Combination, b: Combination) -> Bool {
  a.numerators.size == b.numerators.size and every i in 0..a.numerators.size {
    a.numerators[i].value() * b.denominator.value()
      == b.numerators[i].value() * a.denominator.value()
  }
}

// Compares the coefficients by value, where `==` would tell 1/2 from 2/4.
pub fn Combination.is_same_as(self, other: Combination) -> Bool {
  claim if result {
    every state: State { same_value(self, state, other, state) }
  }

  // The denominators are often long and much alike, which leaves these factors short.
  common = lcm(@denominator, other.denominator)
  scale = exact_quotient(common, @denominator)
  other_scale = exact_quotient(common, other.denominator)
  proof scales_are_fair(self, scale.value(), other, other_scale.value())
  proof same_coefficients(self, other)
  @numerators.size == other.numerators.size and every i in 0..@numerators.size {
    @numerators[i].mul(scale) == other.numerators[i].mul(other_scale)
  }
}

// Replaces each variable by its definition, which is a combination of `width` other variables.
pub fn Combination.substitute(self, definitions: [Combination], width: Size) -> Combination {
  require @numerators.size == definitions.size
  require every definition in definitions { definition.numerators.size == width }
  claim result.numerators.size == width
  claim every input: State, output: State {
    if maps(definitions, input, output) { same_value(result, input, self, output) }
  }

  if @have_unrelated_denominators(definitions) {
    @substitute_by_column(definitions, width)
  } else {
    @substitute_by_row(definitions, width)
  }
}

// Multiplying by a denominator of up to this many bits costs less than reducing a fraction.
const short_bits = 1024

// The definitions that this mentions have long denominators, whose common multiple is far longer.
fn Combination.have_unrelated_denominators(self, definitions: [Combination]) -> Bool {
  denominators = @variables().map(variable => definitions[variable].denominator)
  longest = denominators.map(each => each.magnitude.bit_length()).max() else 0
  if longest <= short_bits { return false }

  var common: Denominator = Integer.from_int(1)
  for denominator in denominators {
    common = lcm(common, denominator)
    if common.magnitude.bit_length() > 4 * longest { return true }
  }

  false
}

// Works out each coefficient by itself, so that it needs only the denominators in its own column.
fn Combination.substitute_by_column(self, definitions: [Combination], width: Size) -> Combination {
  proved require @can_substitute(definitions, width)
  claim result.numerators.size == width and @becomes(result, definitions)

  terms = List.filled_by(width, column => {
    Term { variable: column, coefficient: @substituted_coefficient(definitions, column) }
  })

  found = Combination.of_terms(width, terms)
  prove every j in 0..width { is_coefficient(found.fraction_at(j), self, definitions, j) } by {
    same_coefficient(terms[j].coefficient, found.fraction_at(j), self, definitions, j)
  }

  proof columns_add_up(found, self, definitions)
  found
}

fn Combination.substituted_coefficient(self, definitions: [Combination], column: Size) -> Fraction {
  proved require @numerators.size == definitions.size
  proved require every definition in definitions { column < definition.numerators.size }
  claim is_coefficient(result, self, definitions, column)

  var sum = Fraction.whole(0)
  for variable, definition in definitions {
    invariant is_column_sum(sum, @numerators, definitions, column, variable)

    if @mentions(variable) and definition.mentions(column) {
      coefficient = definition.coefficient(column).in_lowest_terms()
      spec before = sum
      sum = sum.add(coefficient.times(@numerators[variable]))
      proof one_more_row(before, sum, coefficient, @numerators, definitions, column, variable)
    }
  }

  Fraction { ..sum, denominator: sum.denominator.mul(@denominator) }.in_lowest_terms()
}

// Adds up whole definitions, over one denominator.
fn Combination.substitute_by_row(self, definitions: [Combination], width: Size) -> Combination {
  proved require @can_substitute(definitions, width)
  claim result.numerators.size == width and @becomes(result, definitions)

  var common: Denominator = Integer.from_int(1)
  for variable, definition in definitions {
    if @mentions(variable) { common = lcm(common, definition.denominator) }
  }

  var numerators = List.filled(width, Integer.from_int(0))
  for variable, definition in definitions {
    // The numerators hold `common` times the terms that are done.
    invariant is_substituted(numerators, @numerators, definitions, common.value(), variable)

    if not @mentions(variable) {
      proof skip_variable(numerators, @numerators, definitions, common.value(), variable)
      continue
    }

    spec before = numerators
    scale = exact_quotient(common, definition.denominator)
    add_multiple(edit numerators, @numerators[variable].mul(scale), definition.numerators)
    proof add_variable(
      before,
      numerators,
      @numerators,
      definitions,
      common.value(),
      scale.value(),
      variable,
    )
  }

  Combination { numerators, denominator: @denominator.mul(common) }
}

fn add_multiple(edit sums: [Integer], factor: Integer, addends: [Integer]) {
  require sums.size == addends.size
  claim is_multiple_added(old sums, sums, factor.value(), addends)

  for i, addend in addends {
    if not addend.is_zero() { sums[i] = sums[i].add(factor.mul(addend)) }
  }
}
