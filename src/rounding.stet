// Rounds an exact fraction to significant digits, for printing.
import big { Integer }
import ./fraction { Fraction }

pub type Digits = Int where 1 <= it <= 1000

// The number `significand` times 10 to the power `exponent`.
pub data Rounded { significand: Integer, exponent: Int }

pub fn rounded_text(value: Fraction, digits: Digits) -> Text {
  if value.numerator.is_zero() { "0" } else { round(value, digits).text(digits) }
}

fn round(value: Fraction, digits: Digits) -> Rounded {
  require not value.numerator.is_zero()

  least = power_of_ten(digits - 1)
  var exponent = estimate_exponent(value) - (digits - 1)
  loop {
    Fraction { numerator, denominator } = in_units(value, exponent)
    (size, low) = (numerator.abs(), least.mul(denominator))
    if size.compare(low) < 0 {
      exponent -= 1
    } else if size.compare(low.mul_int(10)) >= 0 {
      exponent += 1
    } else {
      significand =
        numerator.div_rounded(denominator, :half_even) else panic("a denominator is never zero")
      return Rounded { significand, exponent }
    }
  }
}

// Returns roughly the power of ten of the first digit, since a bit is worth 0.30103 digits.
fn estimate_exponent(value: Fraction) -> Int {
  bits = value.numerator.magnitude.bit_length() - value.denominator.magnitude.bit_length()
  (bits * 30_103).floor_div(100_000)
}

// Divides by 10 to the power `exponent`.
fn in_units(value: Fraction, exponent: Int) -> Fraction {
  if exponent < 0 { return value.times(power_of_ten(-exponent)) }
  Fraction { ..value, denominator: value.denominator.mul(power_of_ten(exponent)) }
}

fn power_of_ten(exponent: Size) -> Integer { Integer.from_int(10).pow(exponent) }

// Writes a plain decimal if the size is at least 0.0001 and under 10 to the power `digits`.
fn Rounded.text(self, digits: Digits) -> Text {
  sign = if @significand.negative { "-" } else { "" }
  figures = @significand.magnitude.decimal()
  first_place = @exponent + figures.size - 1
  if first_place < -4 or first_place >= digits {
    "{sign}{with_point(figures, 1)}e{first_place}"
  } else if first_place < 0 {
    "{sign}{with_point("0".repeat(-first_place) + figures, 1)}"
  } else {
    "{sign}{with_point(figures, first_place + 1)}"
  }
}

// Puts a point after the first `whole` figures, and leaves off the zeros that would trail it.
fn with_point(figures: Str, whole: Size) -> Text {
  decimals = figures[whole..].trim_end_chars("0")
  if decimals.is_empty() { figures[..whole] } else { "{figures[..whole]}.{decimals}" }
}
