// Recovers rows of fractions from their residues modulo several primes.
import big { Integer }
import ./field { Field }
import ./fraction { Fraction }
import ./linear { Combination, Term }

// Rows modulo the product of the primes that have agreed on their choices. There's a *choice* for
// each variable that an elimination finds: its pivot, or the total that it's from.
pub type Lifting { pub readonly choices: List<Size>, modulus: Integer, rows: List<List<Integer>> }

pub fn Lifting.new() -> Lifting {
  Lifting { choices: [], modulus: Integer.from_int(1), rows: [] }
}

// Takes in the rows for one more prime, by the Chinese remainder theorem.
pub fn Lifting.add(edit self, choices: [Size], rows: [List<u64>], field: Field) {
  claim @choices == old @choices or @choices == choices

  one = Integer.from_int(1)
  if @modulus == one or is_better(choices, @choices) {
    zeros = rows.map(row => List.filled(row.size, Integer.from_int(0)))
    self = Lifting { choices, modulus: one, rows: zeros }
  }

  if choices != @choices { return }

  scale = field.inverse(field.residue(@modulus))
  for i, residues in rows {
    for j, residue in residues {
      edit known = @rows[i][j]
      steps = field.mul(field.sub(residue, field.residue(known)), scale)
      if steps != 0 { known = known.add(@modulus.mul_int(Int(steps))) }
    }
  }

  @modulus = @modulus.mul(field.modulus())
}

// A prime is unlucky if it divides a number that isn't 0, and so hides it. That can lose a variable
// or move a choice later, but never the opposite.
fn is_better(choices: [Size], other: [Size]) -> Bool {
  if choices.size == other.size { choices < other } else { choices.size > other.size }
}

// Returns small fractions that have these residues, if there are any. They're the true ones once
// the modulus is large enough, and may be wrong until then.
pub fn Lifting.guess(self) -> List<Combination>? {
  bound = @modulus.magnitude.shr(1).sqrt().to_integer()
  var guessed = List<Combination>()
  for row in @rows { guessed.push(try guess_row(row, @modulus, bound)) }

  guessed
}

const most_short_digits = 100

// Returns true if the residues rule out fractions whose numbers all have up to 100 digits. They
// can't until the modulus is large enough to tell any two of those fractions apart.
pub fn Lifting.needs_long_numbers(self) -> Bool {
  bound = Integer.from_int(10).pow(most_short_digits)
  @modulus.compare(bound.mul(bound).mul_int(2)) > 0
    and @rows.any(row => guess_row(row, @modulus, bound) is none)
}

// A row's fractions mostly share a denominator, so each is first tried over the one before it,
// which leaves Euclid's algorithm little to do. If that fails it's tried alone, since unrelated
// denominators would need a modulus as long as all of them together.
fn guess_row(residues: [Integer], modulus: Integer, bound: Integer) -> Combination? {
  one = Integer.from_int(1)
  var terms = List<Term>(), denominator = one
  for variable, residue in residues {
    if residue.is_zero() { continue }
    var found = guess_over(denominator, residue, modulus, bound)
    if found is none and denominator != one { found = guess_over(one, residue, modulus, bound) }
    coefficient = try found
    denominator = coefficient.denominator
    terms.push(Term { variable, coefficient })
  }

  Combination.of_terms(residues.size, terms)
}

// Looks for a fraction whose denominator is a multiple of `factor`, and is within the bound.
fn guess_over(factor: Integer, residue: Integer, modulus: Integer, bound: Integer) -> Fraction? {
  scaled = guess_fraction(residue.mul(factor), modulus, bound)
  denominator = factor.mul(scaled.denominator)
  if denominator.compare(bound) > 0 { return none }

  Fraction { numerator: scaled.numerator, denominator }
}

// Runs Euclid's algorithm until the remainder is within the bound. All along, a remainder is its
// factor times the residue, modulo the modulus.
fn guess_fraction(residue: Integer, modulus: Integer, bound: Integer) -> Fraction {
  var last_remainder = residue, last_factor = Integer.from_int(1)
  var remainder = modulus, factor = Integer.from_int(0)
  while remainder.compare(bound) > 0 {
    division = last_remainder.div_rem_floor(remainder) else panic("the bound is negative")
    next_factor = last_factor.sub(division.quotient.mul(factor))
    last_remainder = replace(edit remainder, division.remainder)
    last_factor = replace(edit factor, next_factor)
  }

  size = Fraction { numerator: remainder, denominator: factor.abs() }
  if factor.negative { size.neg() } else { size }
}
