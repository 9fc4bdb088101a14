// What a printed decimal means, and why leaving off its zeros doesn't change that.
part of rounding

// The text is a sign, a decimal and perhaps an exponent, which together are exactly this number.
spec fn Rounded.is_written_as(self, text: [u8]) -> Bool {
  unsigned = notation.without_minus(text)
  end = unsigned.find_or_end('e')
  text.starts_with("-") == @significand.negative
    and exponent_in(unsigned[end..]) is some(scale)
    and is_decimal(unsigned[..end], @significand.magnitude.value(), @exponent - scale)
}

spec fn exponent_in(suffix: [u8]) -> Int? {
  if suffix.size == 0 { return 0 }

  Ratio { numerator, denominator } = try notation.number_in(suffix[1..])
  if denominator == 1 { numerator } else { none }
}

// The text is digits, such as `12` or `0.25`, that are worth `size` times 10 to the power
// `exponent`. No zero trails after a point.
spec fn is_decimal(text: [u8], size: Int, exponent: Int) -> Bool {
  point = text.find_or_end('.')
  decimals = text[min(point + 1, text.size)..]
  zeros = -exponent - decimals.size
  are_digits(text[..point])
    and (point == text.size or (are_digits(decimals) and decimals.last() != '0'))
    and zeros >= 0
    and value_of_digits(text[..point] + decimals, 10) * big.power(10, zeros) == size
}

proof fn leading_zeros(zeros: [u8], figures: [u8]) {
  require every zero in zeros { zero == '0' }
  decreases zeros.size + figures.size
  claim value_of_digits(zeros + figures, 10) == value_of_digits(figures, 10)

  if figures.size > 0 {
    leading_zeros(zeros, figures[..figures.size - 1])
  } else if zeros.size > 0 {
    leading_zeros(zeros[..zeros.size - 1], figures)
  }
}

proof fn point_is_placed(figures: [u8], whole: Int, decimals: [u8]) {
  spec kept = whole + decimals.size
  spec text = if decimals.size == 0 { figures[..whole] } else { figures[..whole] + "." + decimals }

  require are_digits(figures), 0 < whole, kept <= figures.size, decimals == figures[whole..kept]
  require decimals.last() != '0', every i in kept..figures.size { figures[i] == '0' }

  claim is_decimal(text, value_of_digits(figures, 10), whole - figures.size)
}

proof fn spelled(rounded: Rounded, sign: [u8], number: [u8], suffix: [u8], scale: Int) {
  require sign == if rounded.significand.negative { "-" } else { "" }
  require is_decimal(number, rounded.significand.magnitude.value(), rounded.exponent - scale)
  require suffix == "e" + signed_decimal(scale) or (suffix == "" and scale == 0)
  claim rounded.is_written_as(sign + number + suffix)

  notation.whole_number_is_written(scale)
  prove every i in 0..number.size { number[i] is '0'..='9' | '.' }
}
