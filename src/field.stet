// Arithmetic modulo a prime that fits in a machine word. Every residue is below the prime.
import big { Integer, Nat }
import sha256

part proofs/field

// There's room above the prime for the sum of two residues.
pub data Field { prime: u64 } where 2 <= prime < 1 << 62

pub const largest = Field { prime: (1 << 62) - 57 }

// The number is a multiple of the prime, so it counts as 0.
pub spec fn Field.divides(self, number: Int) -> Bool {
  opaque

  number % @prime == 0
}

pub spec fn Field.is_residue(self, residue: Int, number: Int) -> Bool {
  0 <= residue < @prime and @divides(number - residue)
}

// Returns the field of the next prime down.
pub fn Field.previous(self) -> Field {
  var candidate = Field { prime: @prime - 1 }
  while not candidate.is_prime() { candidate = Field { prime: candidate.prime - 1 } }
  candidate
}

// Returns a prime near the largest, which nobody can foresee as they write these bytes.
pub fn Field.chosen_by(bytes: [u8]) -> Field {
  hash = sha256.sha256(bytes).be64(0) else panic("a hash has 32 bytes")
  Field { prime: largest.prime - (hash >> 8) }.previous()
}

// With these bases, the Miller-Rabin test is exact for every number of 64 bits.
const bases: List<u64> = [2, 3, 5, 7, 11, 13, 17, 19, 23, 29, 31, 37]

fn Field.is_prime(self) -> Bool {
  if bases.any(base => @prime % base == 0) { return bases.has(@prime) }
  bases.all(base => @passes_miller_rabin(base))
}

fn Field.passes_miller_rabin(self, base: u64) -> Bool {
  twos = (@prime - 1).trailing_zeros()
  var power = @pow(base, (@prime - 1) >> twos)
  if power == 1 { return true }

  for _ in 0..twos {
    if power == @prime - 1 { return true }
    power = @mul(power, power)
  }

  false
}

pub fn Field.modulus(self) -> Integer { Nat.from_u64(@prime).to_integer() }

pub fn Field.residue(self, number: Integer) -> u64 {
  claim @is_residue(result, number.value())

  limbs = number.magnitude.limbs
  var remainder: u64 = 0
  for i, limb in reverse limbs {
    invariant @is_residue(remainder, big.limbs_value(limbs[i..]))

    remainder = remainder.div_wide(limb, @prime).1
  }

  if number.negative { @sub(0, remainder) } else { remainder }
}

pub fn Field.sub(self, a: u64, b: u64) -> u64 {
  claim if a < @prime and b < @prime { @is_residue(result, a - b) }

  if a >= b { a - b } else { a + @prime - b }
}

pub fn Field.mul(self, a: u64, b: u64) -> u64 {
  claim @is_residue(result, a * b)

  a.mul_high(b).div_wide(a *% b, @prime).1
}

// This is Fermat's little theorem. The answer is checked, so no proof relies on the prime test.
pub fn Field.inverse(self, a: u64) -> u64 {
  require a != 0
  claim @is_residue(1, a * result)

  inverse = @pow(a, @prime - 2)
  if @mul(a, inverse) != 1 { panic("the modulus isn't a prime") }
  inverse
}

fn Field.pow(self, base: u64, exponent: u64) -> u64 {
  var power: u64 = 1
  for bit in reverse 0..exponent.bit_width() {
    power = @mul(power, power)
    if ((exponent >> bit) & 1) == 1 { power = @mul(power, base) }
  }

  power
}

// A factor that's ready for many products. Elimination spends its time on those, so this uses
// Shoup's method, which divides only once.
pub type Multiplier { pub readonly factor: u64, pub readonly field: Field, ratio: u64 }
  claim 0 <= @factor * (1 << 64) - @ratio * @field.prime < @field.prime

pub fn Field.multiplier(self, factor: u64) -> Multiplier {
  claim result.factor == factor and result.field == self

  Multiplier { factor, field: self, ratio: factor.div_wide(0, @prime).0 }
}

pub fn Multiplier.add_product(self, edit sum: u64, residue: u64) {
  claim if old sum < @field.prime { @field.is_residue(sum, old sum + @factor * residue) }

  // The estimated quotient is at most 1 too small, so the low words give the whole difference.
  prime = @field.prime
  quotient = @ratio.mul_high(residue)
  difference = @factor *% residue -% quotient *% prime
  proof {
    @estimate_is_close(residue, quotient)
    low_words_are_enough(@factor, residue, quotient, prime)
  }

  sum = reduce_once(sum + reduce_once(difference, prime), prime)
}

// Reduces a number that's below twice the prime, without a branch. If it's already below the
// prime, the difference wraps around to something larger.
fn reduce_once(number: u64, prime: u64) -> u64 { min(number, number -% prime) }
