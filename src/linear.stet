// Linear combinations of variables, with exact coefficients.
import big { Integer }
import ./fraction { Denominator, Fraction, exact_quotient, lcm }

// The sum of `numerators[i] / denominator` times variable i. With one denominator for all the
// coefficients, the inner loops need only whole numbers.
pub data Combination { numerators: List<Integer>, denominator: Denominator }

pub data Term { variable: Size, coefficient: Fraction }

// Adds up terms in `width` variables. A variable may have several terms, or none.
pub fn Combination.of_terms(width: Size, terms: [Term]) -> Combination {
  var denominator: Denominator = Integer.from_int(1)
  for term in terms { denominator = lcm(denominator, term.coefficient.denominator) }

  var numerators = List.filled(width, Integer.from_int(0))
  for term in terms {
    scale = exact_quotient(denominator, term.coefficient.denominator)
    edit numerator = numerators[term.variable]
    numerator = numerator.add(term.coefficient.numerator.mul(scale))
  }

  Combination { numerators, denominator }
}

// A plain number, as a combination of one variable that stands for 1.
pub fn Combination.constant(number: Fraction) -> Combination {
  Combination { numerators: [number.numerator], denominator: number.denominator }
}

pub fn Combination.coefficient(self, variable: Size) -> Fraction {
  Fraction { numerator: @numerators[variable], denominator: @denominator }
}

pub fn Combination.mentions(self, variable: Size) -> Bool { not @numerators[variable].is_zero() }

// Returns the terms that aren't zero, in the order of their variables.
pub fn Combination.terms(self) -> List<Term> {
  var terms = List<Term>()
  for variable in 0..@numerators.size {
    if @mentions(variable) {
      terms.push(Term { variable, coefficient: @coefficient(variable) })
    }
  }

  terms
}

// Compares the coefficients by value, where `==` would tell 1/2 from 2/4.
pub fn Combination.is_same_as(self, other: Combination) -> Bool {
  @numerators.size == other.numerators.size and every i in 0..@numerators.size {
    @numerators[i].mul(other.denominator) == other.numerators[i].mul(@denominator)
  }
}

// Replaces each variable by its definition, which is a combination of `width` other variables.
pub fn Combination.substitute(self, definitions: [Combination], width: Size) -> Combination {
  require @numerators.size == definitions.size
  require every definition in definitions { definition.numerators.size == width }

  var common: Denominator = Integer.from_int(1)
  for variable, definition in definitions {
    if @mentions(variable) { common = lcm(common, definition.denominator) }
  }

  var numerators = List.filled(width, Integer.from_int(0))
  for variable, definition in definitions {
    if not @mentions(variable) { continue }
    scale = exact_quotient(common, definition.denominator)
    add_multiple(edit numerators, @numerators[variable].mul(scale), definition.numerators)
  }

  Combination { numerators, denominator: @denominator.mul(common) }
}

fn add_multiple(edit sums: [Integer], factor: Integer, addends: [Integer]) {
  require sums.size == addends.size

  for i, addend in addends {
    if not addend.is_zero() { sums[i] = sums[i].add(factor.mul(addend)) }
  }
}
