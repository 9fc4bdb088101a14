// Why no prime can find more pivots than the totals need.
//
// Modulo the prime, every row that's found is 0 in every hidden state. So a hidden state that's 0
// outside the pivots can be divided by the prime, again and again, which is only true of zeros.
part of elimination

spec fn vanishes(row: [u64], state: State, field: Field) -> Bool {
  field.divides(value(row, state))
}

spec fn all_vanish(rows: [List<u64>], state: State, field: Field) -> Bool {
  every row in rows { vanishes(row, state, field) }
}

proof fn sum_vanishes(row: [u64], a_times: Int, a: [u64], b_times: Int, b: [u64], field: Field) {
  require is_sum_of_rows(row, a_times, a, b_times, b, field)
  claim every state: State {
    if vanishes(a, state, field) and vanishes(b, state, field) { vanishes(row, state, field) }
  } by {
    value_is_linear(row, a_times, a, b_times, b, field, state, row.size)
  }
}

// ## The basis keeps its form

spec fn begins_at(row: [u64], pivot: Int) -> Bool {
  0 <= pivot < row.size and row[pivot] == 1 and every i in 0..pivot { row[i] == 0 }
}

spec fn Basis.is_reduced(self, width: Int, field: Field) -> Bool {
  @pivots.size == @rows.size
    and (every i, row in @rows { is_row(row, width, field) and begins_at(row, @pivots[i]) })
    and every i, row in @rows {
      every j, pivot in @pivots { pivot < width and (i == j or row[pivot] == 0) }
    }
}

spec fn Basis.has_room_for(self, pivot: Int, row: [u64], field: Field) -> Bool {
  is_row(row, row.size, field)
    and begins_at(row, pivot)
    and every other in @pivots { other < row.size and row[other] == 0 }
}

spec fn is_eliminated(
  before: [u64],
  after: [u64],
  pivot: Int,
  pivot_row: [u64],
  field: Field,
) -> Bool {
  is_row(after, pivot_row.size, field)
    and before.size == after.size
    and 0 <= pivot < after.size
    and after[pivot] == 0
    and (every i in 0..after.size {
      if pivot_row[i] == 0 or before[pivot] == 0 { after[i] == before[i] }
    })
    and every state: State {
      if vanishes(before, state, field) and vanishes(pivot_row, state, field) {
        vanishes(after, state, field)
      }
    }
}

proof fn multiple_eliminates(
  before: [u64],
  after: [u64],
  times: Int,
  pivot: Int,
  pivot_row: [u64],
  field: Field,
) {
  require is_row(before, pivot_row.size, field), begins_at(pivot_row, pivot), before[pivot] != 0
  require field.is_residue(times, 0 - before[pivot])
  require is_sum_of_rows(after, 1, before, times, pivot_row, field)
  claim is_eliminated(before, after, pivot, pivot_row, field)

  sum_vanishes(after, 1, before, times, pivot_row, field)
}

proof fn clearing_keeps_form(before: Basis, after: Basis, pivot: Int, row: [u64], field: Field) {
  require before.is_reduced(row.size, field), before.has_room_for(pivot, row, field)
  require after.pivots == before.pivots, after.rows.size == before.rows.size
  require every i in 0..after.rows.size {
    is_eliminated(before.rows[i], after.rows[i], pivot, row, field)
  }

  claim after.is_reduced(row.size, field)
}

// ## Every row is needed

spec fn is_needed(model: Model, row: [u64], field: Field) -> Bool {
  every state: State {
    if is_hidden(model, state) { vanishes(row, state, field) }
  }
}

proof fn totals_are_needed(model: Model, rows: [List<u64>], field: Field) {
  require rows.size == model.totals.size
  require every i, total in model.totals { stands_for(rows[i], total, field) }
  claim every i, row in rows { is_needed(model, row, field) } by {
    prove every state: State {
      if is_hidden(model, state) { vanishes(row, state, field) }
    } by {
      hidden.stays_hidden(model, state)
      prove model.totals[i].numerator_in(state) == 0
    }
  }
}

spec fn terms_stand_for(rules: [List<Term>], sums: [Combination], field: Field) -> Bool {
  rules.size == sums.size
    and (every sum in sums { field.has_inverse(sum.denominator.value()) })
    and every state: State, next: State {
      if linear.maps(sums, state, next) { lead_to(rules, state, next, field) }
    }
}

proof fn terms_follow_rules(
  sums: [Combination],
  rows: [List<u64>],
  rules: [List<Term>],
  field: Field,
) {
  require rows.size == sums.size, rules.size == sums.size
  require every i, sum in sums { stands_for(rows[i], sum, field) }
  require every i, rule in rules {
    every state: State { terms_value(rule, state) == value(rows[i], state) }
  }

  claim terms_stand_for(rules, sums, field)

  prove every state: State, next: State {
    if linear.maps(sums, state, next) { lead_to(rules, state, next, field) }
  } by {
    prove every i, rule in rules { field.divides(next.at(i) - terms_value(rule, state)) }
  }
}

proof fn cancel_denominators(sums: [Combination], number: Int, field: Field) {
  require every sum in sums { field.has_inverse(sum.denominator.value()) }
  require field.divides(linear.common_denominator(sums) * number)
  claim field.divides(number)

  if sums.last() is some(last) {
    earlier = sums[..sums.size - 1]
    field.cancel(last.denominator.value(), linear.common_denominator(earlier) * number)
    cancel_denominators(earlier, number, field)
  }
}

proof fn value_of_scaled(row: [u64], times: Int, state: State, count: Int) {
  claim value_up_to(row, linear.scaled(times, state, row.size), count)
    == times * value_up_to(row, state, count)

  if count > 0 { value_of_scaled(row, times, state, count - 1) }
}

proof fn next_value_is_needed(
  model: Model,
  rules: [List<Term>],
  row: [u64],
  found: [u64],
  field: Field,
) {
  require terms_stand_for(rules, model.rules, field), is_needed(model, row, field)
  require row.size == model.size(), found.size == model.size()
  require is_next_value(found, row, rules, rules.size, field)
  claim is_needed(model, found, field)

  prove every state: State {
    if is_hidden(model, state) { vanishes(found, state, field) }
  } by {
    common = linear.common_denominator(model.rules)
    next = hidden.whole_step(model, state)
    hidden.stays_hidden(model, state)
    hidden.whole_step_follows_rules(model, state, 1)
    prove lead_to(
      rules,
      linear.scaled(common, state, row.size),
      linear.scaled(1, next, row.size),
      field,
    )
    value_of_scaled(found, common, state, row.size)
    value_of_scaled(row, 1, next, row.size)
    field.multiples_add(1, value(row, next), -1, value(row, next) - common * value(found, state))
    cancel_denominators(model.rules, value(found, state), field)
  }
}

// ## Nothing hides in the pivots

proof fn value_of_one_term(row: [u64], state: State, at: Int, count: Int) {
  require 0 <= at < row.size, 0 <= count <= row.size
  require every i in 0..row.size { i == at or row[i] == 0 or state.at(i) == 0 }
  claim value_up_to(row, state, count) == if at < count { row[at] * state.at(at) } else { 0 }

  if count > 0 { value_of_one_term(row, state, at, count - 1) }
}

proof fn hidden_pivot_is_zero(model: Model, basis: Basis, field: Field, state: State, pivot: Size) {
  require basis.is_reduced(model.size(), field),
    every row in basis.rows { is_needed(model, row, field) }
  require is_hidden(model, state), state.is_zero_outside(basis.pivots, model.size())
  require pivot < model.size()
  decreases max(state.at(pivot), -state.at(pivot))
  claim state.at(pivot) == 0

  prove every i, each in basis.pivots { field.divides(state.at(each)) } by {
    value_of_one_term(basis.rows[i], state, each, model.size())
  }

  divided = State { values: state.values.map(each => each / field.prime) }

  if state.at(pivot) != 0 {
    hidden.part_is_hidden(model, state, field.prime, divided, 0, divided)
    hidden_pivot_is_zero(model, basis, field, divided, pivot)
  }
}

proof fn pivots_are_revealed(model: Model, basis: Basis, field: Field) {
  require basis.is_reduced(model.size(), field),
    every row in basis.rows { is_needed(model, row, field) }
  claim reveals(model, basis.pivots)

  prove every state: State {
    if is_hidden(model, state) and state.is_zero_outside(basis.pivots, model.size()) {
      every pivot in basis.pivots { state.at(pivot) == 0 }
    }
  } by {
    prove every i, pivot in basis.pivots { state.at(pivot) == 0 } by {
      hidden_pivot_is_zero(model, basis, field, state, pivot)
    }
  }
}
