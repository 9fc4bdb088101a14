test "the primes below 2^62 are the published ones" {
  var current = largest
  expect current.is_prime()
  for gap in [87, 117, 143, 153, 167, 171, 195, 203, 273] {
    current = current.previous()
    expect Int(current.prime) == (1 << 62) - gap
  }
}

test "the prime test agrees with trial division" {
  for n in 2..3000 {
    expect Field { prime: u64(n) }.is_prime() == every factor in 2..n { n % factor != 0 }
  }
}

// This one passes for every base up to 31.
expect not Field { prime: 3_825_123_056_546_413_051 }.is_prime()

fn plain_residue(number: Integer) -> u64 {
  division = number.div_rem_floor(largest.modulus()) else panic("the prime is zero")
  division.remainder.magnitude.to_u64() else panic("the remainder is too large")
}

test "arithmetic agrees with big integers" (a: Integer, b: Integer, c: Integer) {
  (x, y, z) = (largest.residue(a), largest.residue(b), largest.residue(c))
  expect x == plain_residue(a)
  expect largest.sub(x, y) == plain_residue(a.sub(b))
  expect largest.mul(x, y) == plain_residue(a.mul(b))
  if x != 0 { expect largest.mul(x, largest.inverse(x)) == 1 }

  var sum = z
  largest.multiplier(x).add_product(edit sum, y)
  expect sum == plain_residue(c.add(a.mul(b)))
}

test "the bytes choose a large prime" (bytes: List<u8>) {
  chosen = Field.chosen_by(bytes)
  expect chosen.is_prime() and chosen.prime > 1 << 61
  expect chosen != Field.chosen_by(bytes + [0])
}
