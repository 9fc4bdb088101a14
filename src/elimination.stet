// Follows what the watched totals depend on, modulo a prime.
//
// With fractions, the numbers along the way can reach tens of thousands of digits even when those
// in the answer are small. Modulo a prime, each stays in one word.
import ./field { Field }
import ./linear { Combination }
import ./model { Model }

// Independent rows in reduced echelon form: each begins with a 1 at its pivot, where the other rows
// have 0, and the pivots rise. A set of combinations has only one such basis.
pub data Basis { pivots: List<Size> = [], rows: List<List<u64>> = [] }

data Term { variable: Size, coefficient: u64 }

// Returns a basis for the totals now and at every later step, or none if the prime divides one of
// the rules' or the totals' denominators.
pub fn follow_totals(model: Model, field: Field) -> Basis? {
  rules = (try residues(model.rules, field)).map(rule => nonzero_terms(rule))
  var pending = try residues(model.totals, field), basis = Basis {}
  while pending.pop() is some(row) {
    if basis.add(row, field) is some(added) { pending.push(next_value(added, rules, field)) }
  }

  basis
}

fn residues(sums: [Combination], field: Field) -> List<List<u64>>? {
  var rows = List<List<u64>>()
  for sum in sums {
    denominator = field.residue(sum.denominator)
    if denominator == 0 { return none }
    scale = field.inverse(denominator)
    rows.push(sum.numerators.map(numerator => field.mul(field.residue(numerator), scale)))
  }

  rows
}

// Most rules mention only a few of the quantities.
fn nonzero_terms(row: [u64]) -> List<Term> {
  var terms = List<Term>()
  for variable, coefficient in row {
    if coefficient != 0 { terms.push(Term { variable, coefficient }) }
  }

  terms
}

// Returns a combination's value after one step, in terms of the values before it.
fn next_value(row: [u64], rules: [List<Term>], field: Field) -> List<u64> {
  var next = List.filled(row.size, u64(0))
  for variable, rule in rules {
    if row[variable] == 0 { continue }
    factor = field.multiplier(row[variable])
    for term in rule {
      factor.add_product(edit next[term.variable], term.coefficient)
    }
  }

  next
}

// Adds the part of a row that the basis can't express and returns it, or none if there isn't any.
fn Basis.add(edit self, row: [u64], field: Field) -> List<u64>? {
  var rest = copy row
  for i, known in @rows { eliminate(edit rest, @pivots[i], known, field) }

  pivot = try rest.find_where(residue => residue != 0)
  scale = field.inverse(rest[pivot])
  for edit residue in rest { residue = field.mul(residue, scale) }
  for edit known in @rows { eliminate(edit known, pivot, rest, field) }

  position = @pivots.count(earlier => earlier < pivot)
  @pivots.insert(position, pivot)
  @rows.insert(position, rest)
  rest
}

// Makes a row 0 at a pivot, using a row that begins with a 1 there.
fn eliminate(edit row: [u64], pivot: Size, pivot_row: [u64], field: Field) {
  if row[pivot] == 0 { return }
  factor = field.multiplier(field.sub(0, row[pivot]))
  for i in pivot..row.size { factor.add_product(edit row[i], pivot_row[i]) }
}
