import ./samples { ratio }

test "a fraction prints in lowest terms" {
  expect "{ratio(6, 8)}" == "3/4"
  expect "{ratio(-6, 3)}" == "-2"
  expect "{ratio(0, 7)}" == "0"
}

test "division keeps the sign in the numerator, and refuses zero" {
  expect ratio(1, 2).div(ratio(-3, 5)) == ratio(-5, 6)
  expect ratio(-1, 2).div(ratio(-3, 5)) == ratio(5, 6)
  expect ratio(1, 2).div(Fraction.whole(0)) is none
}

expect lcm(Integer.from_int(4), Integer.from_int(6)) == Integer.from_int(12)
