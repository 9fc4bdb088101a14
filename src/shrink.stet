// Finds the smallest exact replacement for a model.
import parallel
import ./ahead
import ./dictionary { Form }
import ./echelon { Echelon }
import ./elimination
import ./field { Field }
import ./hidden { reveals }
import ./lifting { Lifting }
import ./linear { State, maps }
import ./model { Model }
import ./reduction { Reduction }

// The search uses the primes from `first` down, and its answer doesn't depend on which they are. If
// it finds that an echelon form needs long numbers, it calls `on_long_numbers` once, and carries
// on.
pub fn shrink(original: Model, form: Form, first: Field, on_long_numbers: fn()) -> Reduction {
  // The smaller model gives exactly the same totals at every step, from any starting values.
  claim result.keeps_totals(original)

  // Its starting values are the original's, translated by the dictionary.
  claim result.translates_start(original)

  // None of its variables is a linear combination of the others.
  claim result.smaller.size() == result.dictionary.entries.size
    and result.dictionary.is_independent()

  // The quantities that are called irrelevant can never affect a watched total.
  claim result.ignores_safely(original)

  // Each of the other quantities can.
  claim result.lists_every_irrelevant(original)

  // No exact linear replacement has fewer variables.
  claim original.needs_variables(result.smaller.size())

  // That's all that `answers_agree` asks of an answer.
  claim result.has_just_enough(original)

  // Its variables have different names. One has a quantity's name only if it's exactly that
  // quantity, and is called after a total only if that's the first that fits.
  claim if original.has_distinct_names() { result.is_named_fairly(original) }

  // A variable that's called after a total equals that total at every step, from any start.
  claim if original.has_distinct_names() { result.follows_named_totals(original) }

  // It's in the form that was asked for, which decides the letter of its numbered variables.
  claim result.dictionary.form == form

  // No total is overlooked in naming a variable, however its sum was written.
  claim if original.has_distinct_names() { result.names_every_total(original) }

  // A file can hold it, and its dictionary.
  claim result.dictionary.width == original.size()
  claim if original.is_writable() { result.smaller.is_writable() }

  (reduction, pivots) = match form {
    :echelon => search_echelon(original, first, on_long_numbers)
    :ahead => search_ahead(original, first)
  }

  proof reduction.has_nothing_spare(original, pivots)
  proof if original.has_distinct_names() {
    reduction.named_totals_are_followed(original)
    reduction.no_total_is_missed(original)
  }

  reduction
}

// Any two answers, such as the two forms, have the same number of variables and the same irrelevant
// quantities.
pub proof fn answers_agree(original: Model, a: Reduction, b: Reduction) {
  require a.has_just_enough(original), b.has_just_enough(original)
  claim a.smaller.size() == b.smaller.size()
  claim every quantity in 0..original.size() {
    a.irrelevant.has(quantity) == b.irrelevant.has(quantity)
  }
}

// A name that both forms use has the same value in both, whatever start they translate. So a table
// from one form either has a heading that the other refuses, or is the other's own translation.
pub proof fn forms_agree(
  original: Model,
  a: Reduction,
  b: Reduction,
  start: State,
  in_a: State,
  in_b: State,
) {
  require a.dictionary.form != b.dictionary.form
  require a.dictionary.width == original.size(), b.dictionary.width == original.size()
  require a.is_named_fairly(original), a.follows_named_totals(original)
  require b.is_named_fairly(original), b.follows_named_totals(original)
  require maps(a.dictionary.entries, start, in_a), maps(b.dictionary.entries, start, in_b)
  claim every i, name in a.smaller.names {
    every j, other in b.smaller.names {
      if name == other { in_a.at(i) == in_b.at(j) }
    }
  }

  a.names_have_their_values(original, start, in_a)
  b.names_have_their_values(original, start, in_b)
}

// Adds primes until the dictionary that they suggest turns out to be exact.
//
// That one is also the smallest. Combinations that are independent modulo a prime are independent
// as fractions too, so no prime can find more pivots than the totals need variables.
fn search_echelon(original: Model, first: Field, on_long_numbers: fn()) -> (Reduction, List<Size>) {
  claim result.0.is_exact(original) and result.0.is_as_small_as(original, result.1)

  var lifted = Lifting.new(), primes = Primes { next: first }, is_long = false
  loop {
    // Whichever prime these pivots came from, any replacement needs a variable for each.
    invariant reveals(original, lifted.choices)

    if not is_long and lifted.needs_long_numbers() {
      is_long = true
      on_long_numbers()
    }

    add_bases(edit lifted, original, primes.next_batch())
    entries = lifted.guess() else continue
    reduction = Echelon { entries, pivots: copy lifted.choices }.reduce(original) else continue
    return (reduction, lifted.choices)
  }
}

// The entries here are worked out exactly, so the primes only have to suggest how many each total
// gives, and the values that are left out.
fn search_ahead(original: Model, first: Field) -> (Reduction, List<Size>) {
  claim result.0.is_exact(original) and result.0.is_as_small_as(original, result.1)

  var lifted = Lifting.new(), primes = Primes { next: first }
  loop {
    add_chains(edit lifted, original, primes.next_batch())
    left_out = lifted.guess() else continue

    // There are no rows until some prime divides none of the denominators.
    if left_out.size != original.totals.size { continue }
    reduction = ahead.reduce(original, lifted.choices, left_out) else continue
    basis = elimination.follow_totals(original, primes.next) else continue
    if basis.pivots.size == reduction.smaller.size() { return (reduction, basis.pivots) }
  }
}

data Primes { next: Field, used: Int = 0 }

// One prime is often enough. After that, batches keep several cores busy, and they grow because a
// guess costs more as the numbers get longer.
fn Primes.next_batch(edit self) -> List<Field> {
  size = if @used == 0 { 1 } else { 4 * @used.ceil_div(16) }
  @used += size

  var batch = List<Field>()
  for _ in 0..size { batch.push(replace(edit @next, @next.previous())) }

  batch
}

// This bounds how many bases are in memory at once.
const primes_at_once = 16

fn add_bases(edit lifted: Lifting, original: Model, batch: [Field]) {
  proved require reveals(original, lifted.choices)
  claim reveals(original, lifted.choices)

  for fields in batch.chunks(primes_at_once) {
    bases = parallel.map(fields, modulo => elimination.follow_totals(original, modulo))
    for i, found in bases {
      if found is some(basis) { lifted.add(basis.pivots, basis.rows, fields[i]) }
    }
  }
}

fn add_chains(edit lifted: Lifting, original: Model, batch: [Field]) {
  for i, found in parallel.map(batch, modulo => elimination.follow_ahead(original, modulo)) {
    if found is some(chains) { lifted.add(chains.sources, chains.left_out, batch[i]) }
  }
}
