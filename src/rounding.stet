// Rounds an exact fraction to significant digits, for printing.
import big { Integer }
import ./fraction { Fraction }
import ./notation { Ratio, are_digits }

part proofs/rounding

pub type Digits = Int where 1 <= it <= 1000

// The number `significand` times 10 to the power `exponent`.
pub data Rounded { significand: Integer, exponent: Int }

// In units of the last place, the value has this many digits before its point, and the significand
// is the nearest whole number to it, or the even one of two. A negative power counts as 1 here.
spec fn Rounded.is_nearest(self, value: Fraction, digits: Int) -> Bool {
  dividend = value.numerator.value() * big.power(10, -@exponent)
  divisor = value.denominator.value() * big.power(10, @exponent)
  least = big.power(10, digits - 1) * divisor
  least <= max(dividend, -dividend) < 10 * least
    and big.is_rounded_quotient(@significand.value(), dividend, divisor, :half_even)
}

// The text is a decimal, which is exactly the value once that's been rounded.
pub spec fn is_rounded_text(text: [u8], value: Fraction, digits: Int) -> Bool {
  if value.numerator.value() == 0 { return text == "0" }
  any rounded: Rounded {
    rounded.is_nearest(value, digits) and rounded.is_written_as(text)
  }
}

pub fn rounded_text(value: Fraction, digits: Digits) -> Text {
  claim is_rounded_text(result, value, digits)

  if value.numerator.is_zero() { "0" } else { round(value, digits).text(digits) }
}

fn round(value: Fraction, digits: Digits) -> Rounded {
  require not value.numerator.is_zero()
  claim result.is_nearest(value, digits)

  least = power_of_ten(digits - 1)
  var exponent = estimate_exponent(value) - (digits - 1)
  loop {
    Fraction { numerator, denominator } = in_units(value, exponent)
    (size, low) = (numerator.abs(), least.mul(denominator))
    if size.compare(low) < 0 {
      exponent -= 1
    } else if size.compare(low.mul_int(10)) >= 0 {
      exponent += 1
    } else {
      significand =
        numerator.div_rounded(denominator, :half_even) else panic("a denominator is never zero")
      return Rounded { significand, exponent }
    }
  }
}

// Returns roughly the power of ten of the first digit, since a bit is worth 0.30103 digits.
fn estimate_exponent(value: Fraction) -> Int {
  bits = value.numerator.magnitude.bit_length() - value.denominator.magnitude.bit_length()
  (bits * 30_103).floor_div(100_000)
}

// Divides by 10 to the power `exponent`.
fn in_units(value: Fraction, exponent: Int) -> Fraction {
  if exponent < 0 { return value.times(power_of_ten(-exponent)) }
  Fraction { ..value, denominator: value.denominator.mul(power_of_ten(exponent)) }
}

fn power_of_ten(exponent: Size) -> Integer { Integer.from_int(10).pow(exponent) }

// Writes a plain decimal if the size is at least 0.0001 and under 10 to the power `digits`.
fn Rounded.text(self, digits: Digits) -> Text {
  claim @is_written_as(result)

  sign = if @significand.negative { "-" } else { "" }
  figures = @significand.magnitude.decimal()
  first_place = @exponent + figures.size - 1
  if first_place < -4 or first_place >= digits {
    number = with_point(figures, 1)
    proof spelled(self, sign, number, "e" + signed_decimal(first_place), first_place)
    return "{sign}{number}e{first_place}"
  }

  zeros = "0".repeat(-first_place)
  proof leading_zeros(zeros, figures)
  number = with_point(zeros + figures, zeros.size + first_place + 1)
  "{sign}{number}"
}

// Puts a point after the first `whole` figures, and leaves off the zeros that would trail it.
fn with_point(figures: Str, whole: Size) -> Text {
  proved require are_digits(figures), whole > 0
  claim is_decimal(result, value_of_digits(figures, 10), whole - figures.size)

  decimals = figures[whole..].trim_end_chars("0")
  proof point_is_placed(figures, whole, decimals)
  if decimals.is_empty() { figures[..whole] } else { "{figures[..whole]}.{decimals}" }
}
