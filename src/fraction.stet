// Exact fractions of any size.
import big { Integer }
import ./notation { Ratio }

pub type Denominator = Integer where not it.negative and not it.is_zero()

// A fraction, which needn't be in lowest terms until it's printed.
pub data Fraction { numerator: Integer, denominator: Denominator }

pub spec fn Fraction.equals(self, ratio: Ratio) -> Bool {
  ratio.denominator > 0
    and @numerator.value() * ratio.denominator == ratio.numerator * @denominator.value()
}

pub spec fn Fraction.is_same_as(self, other: Fraction) -> Bool {
  @equals(Ratio { numerator: other.numerator.value(), denominator: other.denominator.value() })
}

// It's `a` plus `numerator / denominator`.
pub spec fn Fraction.is_sum_of(self, a: Fraction, numerator: Int, denominator: Int) -> Bool {
  @equals(Ratio {
    numerator: a.numerator.value() * denominator + numerator * a.denominator.value(),
    denominator: a.denominator.value() * denominator,
  })
}

pub spec fn Fraction.is_written_as(self, text: [u8]) -> Bool {
  notation.is_plain(text) and notation.number_in(text) is some(ratio) and @equals(ratio)
}

pub fn Fraction.whole(n: Int) -> Fraction {
  Fraction { numerator: Integer.from_int(n), denominator: Integer.from_int(1) }
}

pub fn Fraction.neg(self) -> Fraction { Fraction { ..self, numerator: @numerator.neg() } }

pub fn Fraction.abs(self) -> Fraction { Fraction { ..self, numerator: @numerator.abs() } }

pub fn Fraction.add(self, other: Fraction) -> Fraction {
  claim result.is_sum_of(self, other.numerator.value(), other.denominator.value())

  denominator = lcm(@denominator, other.denominator)
  left = @numerator.mul(exact_quotient(denominator, @denominator))
  right = other.numerator.mul(exact_quotient(denominator, other.denominator))
  Fraction { numerator: left.add(right), denominator }
}

pub fn Fraction.times(self, factor: Integer) -> Fraction {
  Fraction { ..self, numerator: @numerator.mul(factor) }
}

pub fn Fraction.in_lowest_terms(self) -> Fraction {
  claim result.is_same_as(self)

  common = gcd(@numerator, @denominator)
  Fraction {
    numerator: exact_quotient(@numerator, common),
    denominator: exact_quotient(@denominator, common),
  }
}

// Returns none if the divisor is zero.
pub fn Fraction.div(self, divisor: Fraction) -> Fraction? {
  if divisor.numerator.is_zero() { return none }

  quotient = Fraction {
    numerator: @numerator.mul(divisor.denominator),
    denominator: @denominator.mul(divisor.numerator.abs()),
  }

  if divisor.numerator.negative { quotient.neg() } else { quotient }
}

pub Fraction is Shown {
  fn text(self) -> Text {
    claim @is_written_as(result)

    Fraction { numerator, denominator } = @in_lowest_terms()
    proof notation.whole_number_is_written(numerator.value())
    if denominator == Integer.from_int(1) { return "{numerator}" }

    proof notation.fraction_is_written(numerator.value(), denominator.value())
    "{numerator}/{denominator}"
  }
}

pub fn gcd(a: Integer, b: Denominator) -> Denominator { a.magnitude.gcd(b.magnitude).to_integer() }

pub fn lcm(a: Denominator, b: Denominator) -> Denominator { a.mul(exact_quotient(b, gcd(a, b))) }

// Divides a number by one of its factors.
pub fn exact_quotient(multiple: Integer, factor: Denominator) -> Integer {
  claim result.value() * factor.value() == multiple.value()

  division = multiple.div_rem_truncated(factor) else panic("a denominator is never zero")
  if not division.remainder.is_zero() { panic("the divisor isn't a factor") }
  division.quotient
}
