import ./samples { ratio }

test "an exact half goes to the even digit, and anything else to the nearest" {
  expect rounded_text(ratio(1235, 1000), 3) == "1.24"
  expect rounded_text(ratio(1245, 1000), 3) == "1.24"
  expect rounded_text(ratio(-1245, 1000), 3) == "-1.24"
  expect rounded_text(ratio(1_245_000_000_000_001, 1_000_000_000_000_000), 3) == "1.25"
  expect rounded_text(ratio(1_234_999_999_999_999, 1_000_000_000_000_000), 3) == "1.23"
  expect rounded_text(ratio(25, 1), 1) == "2e1"
  expect rounded_text(ratio(2, 3), 1000) == "0.{"6".repeat(999)}7"
}

test "zeros trail only before a point" {
  expect rounded_text(ratio(-1, 40), 12) == "-0.025"
  expect rounded_text(ratio(1200, 1), each(4, 12)) == "1200"
  expect rounded_text(ratio(3, 20_000_000), 12) == "1.5e-7"
  expect rounded_text(ratio(3_000_000_000_000, 1), 12) == "3e12"
}

test "the rounded size decides whether there's an exponent" {
  expect rounded_text(ratio(9994, 10), 3) == "999"
  expect rounded_text(ratio(9995, 10), 3) == "1e3"
  expect rounded_text(ratio(9995, 100), 3) == "100"
  expect rounded_text(ratio(-9994, 100_000_000), 3) == "-9.99e-5"
  expect rounded_text(ratio(-9995, 100_000_000), 3) == "-0.0001"
}

test "only exactly 0 prints as 0" {
  expect rounded_text(ratio(0, 7), 12) == "0"
  expect rounded_text(in_units(ratio(-1, 3), 20_000), 2) == "-3.3e-20001"
}

type Small = Int where -100_000 <= it <= 100_000
type Divisor = Int where 1 <= it <= 100_000

test "the text doesn't depend on a fraction's terms" (
  numerator: Small,
  denominator: Divisor,
  factor: Divisor,
  digits: Digits,
) {
  expect rounded_text(ratio(numerator * factor, denominator * factor), digits)
    == rounded_text(ratio(numerator, denominator), digits)
}
