// Finds the smallest exact replacement for a model.
import parallel
import ./ahead
import ./dictionary { Form }
import ./echelon { Echelon }
import ./elimination
import ./field { Field }
import ./hidden { reveals }
import ./lifting { Lifting }
import ./linear { State, maps }
import ./model { Model, are_distinct }
import ./reduction { Reduction }

// The search uses the primes from `first` down, and its answer doesn't depend on which they are. If
// it finds that an echelon form needs long numbers, it calls `on_long_numbers` once, and carries
// on.
pub fn shrink(original: Model, form: Form, first: Field, on_long_numbers: fn()) -> Reduction {
  // Rule 1 of NOTES.md: the smaller model gives exactly the same totals at every step, from any
  // starting values.
  claim result.keeps_totals(original)

  // Rule 2: its starting values are the original's, translated by the dictionary.
  claim result.translates_start(original)

  // Rule 3: none of its variables is a linear combination of the others.
  claim result.dictionary.is_independent()

  // Rule 4: the quantities that are called irrelevant can never affect a total, and the others can.
  claim result.ignores_safely(original) and result.lists_every_irrelevant(original)

  // Rule 5: no exact linear replacement has fewer variables.
  claim original.needs_variables(result.smaller.size())

  // Rule 7: the variables have different names, and each is the quantity or the total that it's
  // called after.
  claim if original.has_distinct_names() {
    are_distinct(result.smaller.names)
      and result.dictionary.keeps_quantity_names(result.smaller.names, original)
      and result.variables_equal_their_totals(original)
  }

  // A variable that isn't a quantity is called after the first total that fits, as README.md says.
  claim if original.has_distinct_names() {
    result.dictionary.prefers_total_names(result.smaller.names, original)
  }

  // It's in the form that was asked for, and a file can hold it and its dictionary.
  claim result.dictionary.form == form and result.has_shape_for(original)
  claim if original.is_writable() { result.smaller.is_writable() }

  (reduction, pivots) = match form {
    :echelon => search_echelon(original, first, on_long_numbers)
    :ahead => search_ahead(original, first)
  }

  proof reduction.has_nothing_spare(original, pivots)
  proof if original.has_distinct_names() { reduction.named_totals_are_followed(original) }
  reduction
}

// Rule 10: any two answers, such as the two forms, have the same number of variables and the same
// irrelevant quantities. Nothing calls this, which is here for its claim.
pub fn answers_agree(original: Model, forms: [Form; 2], primes: [Field; 2]) -> ProofOnly<Bool> {
  claim result

  a = shrink(original, forms[0], primes[0], () => {})
  b = shrink(original, forms[1], primes[1], () => {})
  proof_only(
    a.smaller.size() == b.smaller.size() and every quantity in 0..original.size() {
      a.irrelevant.has(quantity) == b.irrelevant.has(quantity)
    }
  )
}

// Rule 13: a name that both forms use has the same value in both, whatever start they translate. So
// a table from one form either has a heading that the other refuses, or is the other's own
// translation.
pub proof fn forms_agree(
  original: Model,
  a: Reduction,
  b: Reduction,
  start: State,
  in_a: State,
  in_b: State,
) {
  require a.dictionary.form != b.dictionary.form
  require every each in [a, b] {
    each.has_shape_for(original)
      and each.dictionary.keeps_quantity_names(each.smaller.names, original)
      and each.dictionary.prefers_total_names(each.smaller.names, original)
      and each.variables_equal_their_totals(original)
  }

  require maps(a.dictionary.entries, start, in_a), maps(b.dictionary.entries, start, in_b)
  claim every i, name in a.smaller.names {
    every j, other in b.smaller.names {
      if name == other { in_a.at(i) == in_b.at(j) }
    }
  }

  a.names_have_their_values(original, start, in_a)
  b.names_have_their_values(original, start, in_b)
}

// Adds primes until the dictionary that they suggest turns out to be exact.
//
// That one is also the smallest. Combinations that are independent modulo a prime are independent
// as fractions too, so no prime can find more pivots than the totals need variables.
fn search_echelon(original: Model, first: Field, on_long_numbers: fn()) -> (Reduction, List<Size>) {
  claim result.0.is_exact(original) and result.0.is_as_small_as(original, result.1)

  var lifted = Lifting.new(), primes = Primes { next: first }, is_long = false
  loop {
    // Whichever prime these pivots came from, any replacement needs a variable for each.
    invariant reveals(original, lifted.choices)

    if not is_long and lifted.needs_long_numbers() {
      is_long = true
      on_long_numbers()
    }

    add_bases(edit lifted, original, primes.next_batch())
    entries = lifted.guess() else continue
    reduction = Echelon { entries, pivots: copy lifted.choices }.reduce(original) else continue
    return (reduction, lifted.choices)
  }
}

// The entries here are worked out exactly, so the primes only have to suggest how many each total
// gives, and the values that are left out.
fn search_ahead(original: Model, first: Field) -> (Reduction, List<Size>) {
  claim result.0.is_exact(original) and result.0.is_as_small_as(original, result.1)

  var lifted = Lifting.new(), primes = Primes { next: first }
  loop {
    add_chains(edit lifted, original, primes.next_batch())
    left_out = lifted.guess() else continue

    // There are no rows until some prime divides none of the denominators.
    if left_out.size != original.totals.size { continue }
    reduction = ahead.reduce(original, lifted.choices, left_out) else continue
    basis = elimination.follow_totals(original, primes.next) else continue
    if basis.pivots.size == reduction.smaller.size() { return (reduction, basis.pivots) }
  }
}

data Primes { next: Field, used: Int = 0 }

// One prime is often enough. After that, batches keep several cores busy, and they grow because a
// guess costs more as the numbers get longer.
fn Primes.next_batch(edit self) -> List<Field> {
  size = if @used == 0 { 1 } else { 4 * @used.ceil_div(16) }
  @used += size

  var batch = List<Field>()
  for _ in 0..size { batch.push(replace(edit @next, @next.previous())) }

  batch
}

// This bounds how many bases are in memory at once.
const primes_at_once = 16

fn add_bases(edit lifted: Lifting, original: Model, batch: [Field]) {
  proved require reveals(original, lifted.choices)
  claim reveals(original, lifted.choices)

  for fields in batch.chunks(primes_at_once) {
    bases = parallel.map(fields, modulo => elimination.follow_totals(original, modulo))
    for i, found in bases {
      if found is some(basis) { lifted.add(basis.pivots, basis.rows, fields[i]) }
    }
  }
}

fn add_chains(edit lifted: Lifting, original: Model, batch: [Field]) {
  for i, found in parallel.map(batch, modulo => elimination.follow_ahead(original, modulo)) {
    if found is some(chains) { lifted.add(chains.sources, chains.left_out, batch[i]) }
  }
}
