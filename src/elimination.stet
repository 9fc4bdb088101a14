// Follows what the watched totals depend on, modulo a prime.
//
// With fractions, the numbers along the way can reach tens of thousands of digits even when those
// in the answer are small. Modulo a prime, each stays in one word.
import ./field { Field }
import ./hidden { is_hidden, reveals }
import ./linear { Combination, State, weighted_sum }
import ./model { Model }

part proofs/rows, proofs/elimination

// Independent rows in reduced echelon form: each begins with a 1 at its pivot, where the other rows
// have 0, and the pivots rise. A set of combinations has only one such basis.
pub data Basis { pivots: List<Size> = [], rows: List<List<u64>> = [] }

data Term { variable: Size, coefficient: u64 }

// Returns a basis for the totals now and at every later step, or none if the prime divides one of
// the rules' or the totals' denominators.
pub fn follow_totals(model: Model, field: Field) -> Basis? {
  claim if result is some(found) { reveals(model, found.pivots) }

  rules = try sparse_residues(model.rules, field)
  var pending = try residues(model.totals, field), basis = Basis {}
  proof totals_are_needed(model, pending, field)
  while pending.pop() is some(row) {
    invariant basis.is_reduced(model.size(), field)
    invariant every each in basis.rows { is_needed(model, each, field) }
    invariant every each in pending {
      is_row(each, model.size(), field) and is_needed(model, each, field)
    }

    added = basis.add(row, field) else continue
    next = next_value(added, rules, field)
    proof next_value_is_needed(model, rules, added, next, field)
    pending.push(next)
  }

  proof pivots_are_revealed(model, basis, field)
  basis
}

// Each total's values at one step after another, up to the first that's a combination of all those
// taken.
pub data Chains {
  sources: List<Size> = [],        // for each value that's taken, which total it's from
  left_out: List<List<u64>> = [],  // for each total, the value that ends it, from those taken
}

// Returns none if the prime divides one of the rules' or the totals' denominators.
//
// Each row has a second half, with a place for each value that's taken. In the basis, the first
// half plus that mix of values is 0. So what's taken from a row's first half shows in its second.
pub fn follow_ahead(model: Model, field: Field) -> Chains? {
  size = model.size()
  rules = try sparse_residues(model.rules, field)
  totals = try residues(model.totals, field)
  var basis = Basis {}, chains = Chains {}
  for source, total in totals {
    invariant basis.is_reduced(2 * size, field) and every pivot in basis.pivots { pivot < size }

    var row = copy total
    loop {
      invariant basis.is_reduced(2 * size, field) and every pivot in basis.pivots { pivot < size }
      invariant is_row(row, size, field)

      var rest = basis.remainder(copy row + List.filled(size, u64(0)), field)
      pivot = rest[..size].find_where(residue => residue != 0) else {
        chains.left_out.push(rest[size..])
        break
      }

      rest[size + chains.sources.size] = field.sub(0, 1)
      normalize(edit rest, pivot, field)
      basis.insert(pivot, rest, field)
      chains.sources.push(source)
      row = next_value(row, rules, field)
    }
  }

  for edit mix in chains.left_out { mix.truncate(chains.sources.size) }

  chains
}

fn residues(sums: [Combination], field: Field) -> List<List<u64>>? {
  claim if result is some(all) {
    all.size == sums.size and every i, sum in sums { stands_for(all[i], sum, field) }
  }

  var rows = List<List<u64>>()
  for sum in sums { rows.push(try residues_of(sum, field)) }

  rows
}

fn residues_of(sum: Combination, field: Field) -> List<u64>? {
  claim if result is some(found) { stands_for(found, sum, field) }

  denominator = field.residue(sum.denominator)
  if denominator == 0 { return none }

  scale = field.inverse(denominator)
  var row = sum.numerators.map(numerator => field.residue(numerator))
  spec numerators = row
  multiply(edit row, scale, field)
  proof quotients_stand_for(sum, numerators, denominator, scale, row, field)
  row
}

// Most rules mention only a few of the quantities.
fn sparse_residues(sums: [Combination], field: Field) -> List<List<Term>>? {
  claim if result is some(all) { terms_stand_for(all, sums, field) }

  rows = try residues(sums, field)
  sparse = rows.map(row => nonzero_terms(row))
  proof terms_follow_rules(sums, rows, sparse, field)
  sparse
}

fn nonzero_terms(row: [u64]) -> List<Term> {
  claim every state: State { terms_value(result, state) == value(row, state) }

  var terms = List<Term>()
  for variable, coefficient in row {
    if coefficient != 0 { terms.push(Term { variable, coefficient }) }
  }

  terms
}

// Returns a combination's value after one step, in terms of the values before it.
fn next_value(row: [u64], rules: [List<Term>], field: Field) -> List<u64> {
  claim is_row(result, row.size, field)
  claim is_next_value(result, row, rules, rules.size, field)

  var next = List.filled(row.size, u64(0))
  for variable, rule in rules {
    if row[variable] == 0 { continue }
    spec before = next
    add_terms(edit next, row[variable], rule, field)
    proof one_more_rule(before, next, row, rules, variable, field)
  }

  next
}

fn add_terms(edit row: [u64], times: u64, terms: [Term], field: Field) {
  proved require is_row(row, row.size, field)
  claim is_row(row, old row.size, field)
  claim are_terms_added(old row, row, times, terms, field)

  factor = field.multiplier(times)
  for i, term in terms {
    invariant is_row(row, old row.size, field)

    spec before = row
    factor.add_product(edit row[term.variable], term.coefficient)
    proof one_more_term(old row, before, row, times, terms, i, field)
  }
}

// Adds the part of a row that the basis can't express and returns it, or none if there isn't any.
fn Basis.add(edit self, row: [u64], field: Field) -> List<u64>? {
  proved require @is_reduced(row.size, field), is_row(row, row.size, field)
  claim @is_reduced(row.size, field)
  claim if result is some(added) { @rows.has(added) }
  claim every state: State {
    if all_vanish(old @rows, state, field) and vanishes(row, state, field) {
      all_vanish(@rows, state, field)
    }
  }

  var rest = @remainder(row, field)
  pivot = try rest.find_where(residue => residue != 0)
  normalize(edit rest, pivot, field)
  @insert(pivot, rest, field)
  rest
}

// Takes multiples of the basis's rows from a row, until it's 0 at every pivot.
fn Basis.remainder(self, row: [u64], field: Field) -> List<u64> {
  proved require @is_reduced(row.size, field), is_row(row, row.size, field)
  claim is_row(result, row.size, field) and every pivot in @pivots { result[pivot] == 0 }
  claim every state: State {
    if all_vanish(@rows, state, field) and vanishes(row, state, field) {
      vanishes(result, state, field)
    }
  }

  var rest = copy row
  for i, known in @rows { eliminate(edit rest, @pivots[i], known, field) }

  rest
}

fn Basis.insert(edit self, pivot: Size, row: [u64], field: Field) {
  proved require @is_reduced(row.size, field), @has_room_for(pivot, row, field)
  claim @is_reduced(row.size, field) and @rows.has(row)
  claim every state: State {
    if all_vanish(old @rows, state, field) and vanishes(row, state, field) {
      all_vanish(@rows, state, field)
    }
  }

  for edit known in @rows { eliminate(edit known, pivot, row, field) }
  proof clearing_keeps_form(old self, self, pivot, row, field)

  position = @pivots.count(earlier => earlier < pivot)
  @pivots.insert(position, pivot)
  @rows.insert(position, row)
}

// Makes a row 0 at a pivot, using a row that begins with a 1 there.
fn eliminate(edit row: [u64], pivot: Size, pivot_row: [u64], field: Field) {
  proved require is_row(row, pivot_row.size, field), begins_at(pivot_row, pivot)
  claim is_eliminated(old row, row, pivot, pivot_row, field)

  if row[pivot] == 0 { return }
  factor = field.multiplier(field.sub(0, row[pivot]))
  for i in pivot..row.size { factor.add_product(edit row[i], pivot_row[i]) }
  proof multiple_eliminates(old row, row, factor.factor, pivot, pivot_row, field)
}

// Scales a row so that its first residue that isn't 0, which is at `pivot`, becomes 1.
fn normalize(edit row: [u64], pivot: Size, field: Field) {
  proved require pivot < row.size, every i in 0..pivot { row[i] == 0 }
  claim is_row(row, old row.size, field) and begins_at(row, pivot)
  claim every i in 0..row.size {
    if (old row)[i] == 0 { row[i] == 0 }
  }

  claim every state: State {
    if vanishes(old row, state, field) { vanishes(row, state, field) }
  }

  scale = field.inverse(row[pivot])
  multiply(edit row, scale, field)
  proof sum_vanishes(row, scale, old row, 0, old row, field)
}

fn multiply(edit row: [u64], scale: u64, field: Field) {
  claim is_sum_of_rows(row, scale, old row, 0, old row, field)

  for edit residue in row { residue = field.mul(residue, scale) }
}
