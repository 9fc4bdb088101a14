import ./samples { row }

test "every small fraction is recovered from its residue" {
  small = Field { prime: 211 }
  (numerator, denominator) = (each(-10..=10), each(1..=10))
  residue = small.mul(u64(numerator.floor_mod(211)), small.inverse(u64(denominator)))
  var lifted = Lifting.new()
  lifted.add([0], [[1, residue]], small)
  expect lifted.guess() is some(found)
    and found[0].is_same_as(row([denominator, numerator], over: denominator))
}

test "primes are combined, and unlucky ones are left out wherever they come" {
  var lifted = Lifting.new()
  lifted.add([1], [[0, 1]], Field { prime: 97 })
  lifted.add([0], [[1, 101 - 60]], Field { prime: 101 })
  lifted.add([], [], Field { prime: 103 })
  lifted.add([1], [[0, 1]], Field { prime: 107 })
  lifted.add([0], [[1, 109 - 60]], Field { prime: 109 })
  expect lifted.guess() is some(found) and found == [row([1, -60])]
}

test "fractions with unrelated denominators need no larger a modulus than each one does" {
  only = Field { prime: 1_000_003 }
  denominators: List<u64> = [1, 691, 683, 677]
  var lifted = Lifting.new()
  lifted.add([0], [denominators.map(each => only.inverse(each))], only)
  expect lifted.guess() is some(found)
    and found[0].terms().map(term => "{term.coefficient}") == ["1", "1/691", "1/683", "1/677"]
}

test "there can be rows even if there are no variables" {
  var lifted = Lifting.new()
  lifted.add([], [[], []], Field { prime: 97 })
  expect lifted.guess() == [row([]), row([])]
}
