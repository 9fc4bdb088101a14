// Finds the smallest exact replacement for a model.
import parallel
import ./echelon { Echelon }
import ./elimination
import ./field { Field }
import ./hidden { reveals }
import ./lifting { Lifting }
import ./model { Model, are_distinct }
import ./reduction { Reduction }

// Adds primes until the dictionary that they suggest turns out to be exact.
//
// That one is also the smallest. Combinations that are independent modulo a prime are independent
// as fractions too, so no prime can suggest more variables than the totals really need.
pub fn shrink(original: Model) -> Reduction {
  // The smaller model gives exactly the same totals at every step, from any starting values.
  claim result.keeps_totals(original)

  // Its starting values are the original's, translated by the dictionary.
  claim result.translates_start(original)

  // None of its variables is a linear combination of the others.
  claim result.smaller.size() == result.dictionary.entries.size
    and result.dictionary.is_independent()

  // The quantities that are called irrelevant can never affect a watched total.
  claim result.ignores_safely(original)

  // Each of the other quantities can.
  claim result.lists_every_irrelevant(original)

  // No exact linear replacement has fewer variables.
  claim original.needs_variables(result.smaller.size())

  // Its variables have different names. One has a quantity's name only if it's exactly that
  // quantity, and no new name is a total's.
  claim if are_distinct(original.names) { result.is_named_fairly(original) }

  // A file can hold it, and its dictionary.
  claim if original.is_writable() {
    result.smaller.is_writable() and result.dictionary.width == original.size()
  }

  var lifted = Lifting.new(), current = field.largest, primes_used = 0
  loop {
    // Whichever prime these pivots came from, any replacement needs a variable for each.
    invariant reveals(original, lifted.choices)

    var batch = List<Field>()
    for _ in 0..batch_size(primes_used) {
      batch.push(current)
      current = current.previous()
    }

    add_primes(edit lifted, original, batch)
    primes_used += batch.size
    entries = lifted.guess() else continue
    reduction = Echelon { entries, pivots: copy lifted.choices }.reduce(original) else continue
    proof reduction.has_nothing_spare(original, lifted.choices)
    return reduction
  }
}

// One prime is often enough. After that, batches keep several cores busy, and they grow because a
// guess costs more as the numbers get longer.
fn batch_size(primes_used: Int) -> Int {
  if primes_used == 0 { 1 } else { 4 * primes_used.ceil_div(16) }
}

// This bounds how many bases are in memory at once.
const primes_at_once = 16

fn add_primes(edit lifted: Lifting, original: Model, batch: [Field]) {
  proved require reveals(original, lifted.choices)
  claim reveals(original, lifted.choices)

  for fields in batch.chunks(primes_at_once) {
    bases = parallel.map(fields, modulo => elimination.follow_totals(original, modulo))
    for i, found in bases {
      if found is some(basis) { lifted.add(basis.pivots, basis.rows, fields[i]) }
    }
  }
}
