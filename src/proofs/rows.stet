// A row of residues has a value in each state. This says what each edit of a row does to that
// value.
part of elimination

spec fn is_row(row: [u64], width: Int, field: Field) -> Bool {
  row.size == width and every residue in row { residue < field.prime }
}

spec fn value_up_to(row: [u64], state: State, count: Int) -> Int {
  if count <= 0 or count > row.size { return 0 }
  value_up_to(row, state, count - 1) + row[count - 1] * state.at(count - 1)
}

spec fn value(row: [u64], state: State) -> Int { value_up_to(row, state, row.size) }

proof fn value_of_zeros(row: [u64], state: State, count: Int) {
  about value_up_to(row, state, count)

  require every residue in row { residue == 0 }

  claim value_up_to(row, state, count) == 0
}

spec fn is_sum_of_rows(
  row: [u64],
  a_times: Int,
  a: [u64],
  b_times: Int,
  b: [u64],
  field: Field,
) -> Bool {
  a.size == row.size
    and b.size == row.size
    and every i in 0..row.size { field.is_residue(row[i], a_times * a[i] + b_times * b[i]) }
}

proof fn value_is_linear(
  row: [u64],
  a_times: Int,
  a: [u64],
  b_times: Int,
  b: [u64],
  field: Field,
  state: State,
  count: Int,
) {
  spec expected = a_times * value_up_to(a, state, count) + b_times * value_up_to(b, state, count)

  require is_sum_of_rows(row, a_times, a, b_times, b, field), 0 <= count <= row.size

  claim field.divides(expected - value_up_to(row, state, count))

  if count > 0 {
    i = count - 1
    value_is_linear(row, a_times, a, b_times, b, field, state, i)
    earlier = a_times * value_up_to(a, state, i) + b_times * value_up_to(b, state, i)
    last = a_times * a[i] + b_times * b[i]
    field.multiples_add(1, earlier - value_up_to(row, state, i), state.at(i), last - row[i])
  }
}

// ## A row for a combination

spec fn stands_for(row: [u64], sum: Combination, field: Field) -> Bool {
  is_row(row, sum.numerators.size, field)
    and field.has_inverse(sum.denominator.value())
    and every state: State {
      field.divides(sum.numerator_in(state) - sum.denominator.value() * value(row, state))
    }
}

spec fn are_residues(row: [u64], sum: Combination, field: Field) -> Bool {
  row.size == sum.numerators.size
    and every i in 0..row.size { field.is_residue(row[i], sum.numerators[i].value()) }
}

proof fn value_of_residues(row: [u64], sum: Combination, field: Field, state: State, count: Int) {
  require are_residues(row, sum, field), 0 <= count <= row.size
  claim field.divides(weighted_sum(sum.numerators, state, count) - value_up_to(row, state, count))

  if count > 0 {
    i = count - 1
    value_of_residues(row, sum, field, state, i)
  }
}

proof fn quotients_stand_for(
  sum: Combination,
  numerators: [u64],
  denominator: Int,
  scale: u64,
  row: [u64],
  field: Field,
) {
  require are_residues(numerators, sum, field)
  require field.is_residue(denominator, sum.denominator.value()),
    field.is_residue(1, denominator * scale)
  require is_sum_of_rows(row, scale, numerators, 0, numerators, field)
  claim stands_for(row, sum, field)

  exact = sum.denominator.value()
  field.multiples_add(scale, exact - denominator, 1, denominator * scale - 1)
  prove every state: State {
    field.divides(sum.numerator_in(state) - exact * value(row, state))
  } by {
    value_of_residues(numerators, sum, field, state, row.size)
    value_is_linear(row, scale, numerators, 0, numerators, field, state, row.size)
  }
}

// ## A row's next value

spec fn terms_value(terms: [Term], state: State) -> Int {
  terms.sum(term => term.coefficient * state.at(term.variable))
}

spec fn are_terms_added(
  before: [u64],
  after: [u64],
  times: Int,
  terms: [Term],
  field: Field,
) -> Bool {
  every state: State {
    field.divides(value(before, state) + times * terms_value(terms, state) - value(after, state))
  }
}

proof fn value_after_store(before: [u64], after: [u64], at: Int, state: State, count: Int) {
  require 0 <= at < before.size, 0 <= count <= before.size, after.size == before.size
  require every i in 0..before.size { i == at or after[i] == before[i] }
  claim value_up_to(after, state, count) - value_up_to(before, state, count)
    == if at < count { (after[at] - before[at]) * state.at(at) } else { 0 }

  if count > 0 { value_after_store(before, after, at, state, count - 1) }
}

proof fn one_more_term(
  first: [u64],
  before: [u64],
  after: [u64],
  times: Int,
  terms: [Term],
  done: Int,
  field: Field,
) {
  spec at = terms[done].variable

  require 0 <= done < terms.size, at < before.size, after.size == before.size
  require every i in 0..before.size { i == at or after[i] == before[i] }
  require field.is_residue(after[at], before[at] + times * terms[done].coefficient)
  require are_terms_added(first, before, times, terms[..done], field)

  claim are_terms_added(first, after, times, terms[..done + 1], field)

  prove every state: State {
    field.divides(
      value(first, state) + times * terms_value(terms[..done + 1], state) - value(after, state)
    )
  } by {
    value_after_store(before, after, at, state, before.size)
    so_far = terms_value(terms[..done], state)
    prove terms_value(terms[..done + 1], state) == so_far + terms[done].coefficient * state.at(at)
  }
}

// Modulo the prime, the rules take one state to the next.
spec fn lead_to(rules: [List<Term>], state: State, next: State, field: Field) -> Bool {
  every i, rule in rules { field.divides(next.at(i) - terms_value(rule, state)) }
}

// Before a step, `found` has the value that the first `count` terms of `row` have after it.
spec fn is_next_value(
  found: [u64],
  row: [u64],
  rules: [List<Term>],
  count: Int,
  field: Field,
) -> Bool {
  every state: State, next: State {
    if lead_to(rules, state, next, field) {
      field.divides(value_up_to(row, next, count) - value(found, state))
    }
  }
}

proof fn one_more_rule(
  before: [u64],
  after: [u64],
  row: [u64],
  rules: [List<Term>],
  i: Int,
  field: Field,
) {
  require 0 <= i < rules.size, i < row.size, is_next_value(before, row, rules, i, field)
  require are_terms_added(before, after, row[i], rules[i], field)
  claim is_next_value(after, row, rules, i + 1, field)

  prove every state: State, next: State {
    if lead_to(rules, state, next, field) {
      field.divides(value_up_to(row, next, i + 1) - value(after, state))
    }
  }
}
