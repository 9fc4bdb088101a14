import ./samples { DrawnRow, ratio, row }

fn term(variable: Size, coefficient: Fraction) -> Term { Term { variable, coefficient } }

test "a variable's terms add up, and may cancel" {
  sum = Combination.of_terms(3, [
    term(2, ratio(1, 2)),
    term(0, ratio(1, 4)),
    term(2, ratio(1, 3)),
    term(0, ratio(-2, 8)),
  ])
  expect sum.is_same_as(row([0, 0, 5], over: 6))
  expect sum.terms().map(found => found.variable) == [2]
}

test "combinations are compared by value" {
  expect row([1, -2], over: 2).is_same_as(row([2, -4], over: 4))
  expect not row([1, -2], over: 2).is_same_as(row([1, -2]))
  expect not row([1, -2]).is_same_as(row([1, 2]))
  expect not row([1]).is_same_as(row([1, 0]))
}

test "substituting x/3 + y/3 and y/4 in a/2 - c gives x/6 - y/12" {
  definitions = [row([1, 1], over: 3), row([9, 9], over: 7), row([0, 1], over: 4)]
  expect row([1, 0, -2], over: 2).substitute(definitions, 2).is_same_as(row([2, -1], over: 12))
}

expect row([]).substitute([], 2) == row([0, 0])

test "substituting by column and by row give the same sum" (outer: DrawnRow, sums: [DrawnRow; 3]) {
  definitions = sums.map(sum => sum.combination())
  by_column = outer.combination().substitute_by_column(definitions, 3)
  expect by_column.is_same_as(outer.combination().substitute_by_row(definitions, 3))
}

test "a combination is a variable only if it has that one alone, with a coefficient of 1" {
  expect row([0, 3, 0], over: 3).only_variable() == 1
  expect each(row([0, 1], over: 2), row([0, -1]), row([1, 1]), row([0, 0])).only_variable() is none
}

expect row([6, 0, -9], over: 12).in_lowest_terms() == row([2, 0, -3], over: 4)
expect row([0, 0], over: 12).in_lowest_terms() == row([0, 0])
