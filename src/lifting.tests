import ./samples { row }

test "every small fraction is recovered from its residue" {
  small = Field { prime: 211 }
  (numerator, denominator) = (each(-10..=10), each(1..=10))
  residue = small.mul(u64(numerator.floor_mod(211)), small.inverse(u64(denominator)))
  var lifted = Lifting.new()
  lifted.add([0], [[1, residue]], small)
  expect lifted.guess() is some(found)
    and found[0].is_same_as(row([denominator, numerator], over: denominator))
}

test "primes are combined, and unlucky ones are left out wherever they come" {
  var lifted = Lifting.new()
  lifted.add([1], [[0, 1]], Field { prime: 97 })
  lifted.add([0], [[1, 101 - 60]], Field { prime: 101 })
  lifted.add([], [], Field { prime: 103 })
  lifted.add([1], [[0, 1]], Field { prime: 107 })
  lifted.add([0], [[1, 109 - 60]], Field { prime: 109 })
  expect lifted.guess() is some(found) and found == [row([1, -60])]
}

test "fractions with unrelated denominators need no larger a modulus than each one does" {
  only = Field { prime: 1_000_003 }
  denominators: List<u64> = [1, 691, 683, 677]
  var lifted = Lifting.new()
  lifted.add([0], [denominators.map(each => only.inverse(each))], only)
  expect lifted.guess() is some(found)
    and found[0].terms().map(term => "{term.coefficient}") == ["1", "1/691", "1/683", "1/677"]
}

// Takes in the one row 1, numerator/denominator for this many primes.
fn lifted_fraction(numerator: Integer, denominator: Integer, prime_count: Int) -> Lifting {
  var lifted = Lifting.new(), current = field.largest
  for _ in 0..prime_count {
    residue = current.mul(current.residue(numerator), current.inverse(current.residue(denominator)))
    lifted.add([0], [[1, residue]], current)
    current = current.previous()
  }

  lifted
}

test "numbers of 100 digits never look long, and those of 101 do once there are enough primes" {
  prime_count = each(0..20)
  short = Integer.from_int(10).pow(100).add_int(-1)
  long = short.add_int(2)
  expect not lifted_fraction(short.neg(), short.add_int(-1), prime_count).needs_long_numbers()
  expect lifted_fraction(long, short, prime_count).needs_long_numbers() == (prime_count >= 11)
  expect lifted_fraction(short, long, prime_count).needs_long_numbers() == (prime_count >= 11)
}

test "there can be rows even if there are no variables" {
  var lifted = Lifting.new()
  lifted.add([], [[], []], Field { prime: 97 })
  expect lifted.guess() == [row([]), row([])]
}
