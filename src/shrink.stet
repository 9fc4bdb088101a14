// Finds the smallest exact replacement for a model.
import ./elimination
import ./field
import ./lifting { Lifting }
import ./model { Model }
import ./reduction { Reduction }

// Adds primes until the dictionary that they suggest turns out to be exact.
//
// That one is also the smallest. Combinations that are independent modulo a prime are independent
// as fractions too, so no prime can suggest more variables than the totals really need.
pub fn shrink(original: Model) -> Reduction {
  // The smaller model gives exactly the same totals at every step, from any starting values.
  claim result.keeps_totals(original)

  // Its starting values are the original's, translated by the dictionary.
  claim result.translates_start(original)

  // None of its variables is a linear combination of the others.
  claim result.smaller.size() == result.dictionary.entries.size
    and result.dictionary.is_independent()

  // The quantities that are called irrelevant can never affect a watched total.
  claim result.ignores_safely(original)

  var lifted = Lifting.new(original.size(), []), current = field.largest, primes_used = 0
  loop {
    // A guess costs more as the numbers grow, so guesses get further apart.
    batch = 1 + primes_used / 4
    for _ in 0..batch {
      if elimination.follow_totals(original, current) is some(basis) { lifted.add(basis, current) }
      current = current.previous()
    }

    primes_used += batch
    dictionary = lifted.guess() else continue
    if Reduction.of(original, dictionary) is some(reduction) { return reduction }
  }
}
