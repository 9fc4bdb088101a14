// Why an exact reduction keeps nothing that it could lose, if the totals reveal as many
// quantities as it has variables. Those quantities are called its pivots here.
part of reduction

pub spec fn Reduction.is_as_small_as(self, original: Model, pivots: [Size]) -> Bool {
  reveals(original, pivots) and @dictionary.entries.size == pivots.size
}

// The dictionary translates some mix of the quantity and the pivots to zeros, so that mix is
// hidden. If the quantity is hidden too, then so is the pivots' share, which makes that share 0.
proof fn hidden_quantity_is_unmentioned(
  original: Model,
  reduction: Reduction,
  pivots: [Size],
  quantity: Size,
) {
  require reduction.keeps_totals(original), reduction.dictionary.width == original.size()
  require reduction.is_as_small_as(original, pivots), quantity < original.size()
  require is_hidden(original, linear.only(original.size(), quantity, 1))
  claim every entry in reduction.dictionary.entries { not entry.mentions(quantity) }

  Dictionary { width, entries, .. } = reduction.dictionary
  alone = linear.only(width, quantity, 1)

  mixed = linear.solution(entries, pivots + [quantity], width)
  linear.solution_is_right(entries, pivots + [quantity], width)
  hidden.zero_translation_hides(original, reduction.smaller, entries, mixed)

  share = linear.mix(1, mixed, -mixed.at(quantity), alone, width)
  hidden.part_is_hidden(original, mixed, 1, share, mixed.at(quantity), alone)
  prove share.is_zero_outside(pivots, width)
  prove every i in 0..width { share.at(i) == 0 }
  prove every i in 0..width { i == quantity or mixed.at(i) == 0 }
  prove every entry in entries { not entry.mentions(quantity) } by {
    linear.sum_of_one_term(entry.numerators, mixed, quantity, width)
  }
}

// Some mix of the pivots makes all the other entries 0. It isn't hidden, so this entry isn't 0.
proof fn variable_is_independent(
  original: Model,
  reduction: Reduction,
  pivots: [Size],
  variable: Int,
) {
  require reduction.keeps_totals(original), reduction.dictionary.width == original.size()
  require reduction.is_as_small_as(original, pivots), 0 <= variable < pivots.size
  claim reduction.dictionary.can_isolate(variable)

  Dictionary { width, entries, .. } = reduction.dictionary
  others = entries.without(variable)
  mixed = linear.solution(others, pivots, width)
  linear.solution_is_right(others, pivots, width)

  if entries[variable].numerator_in(mixed) == 0 {
    hidden.zero_translation_hides(original, reduction.smaller, entries, mixed)
  }

  reduction.dictionary.state_isolates(variable, mixed)
}

pub proof fn Reduction.has_nothing_spare(self, original: Model, pivots: [Size]) {
  require @keeps_totals(original), @dictionary.width == original.size()
  require @is_as_small_as(original, pivots), @dictionary.mentions_all_but(@irrelevant)
  claim original.needs_variables(@dictionary.entries.size)
  claim @lists_every_irrelevant(original)
  claim @dictionary.is_independent()

  hidden.revealed_need_variables(original, pivots)
  prove every variable in 0..pivots.size { @dictionary.can_isolate(variable) } by {
    variable_is_independent(original, self, pivots, variable)
  }

  prove every quantity in 0..original.size() {
    if not original.depends_on(quantity) { @irrelevant.has(quantity) }
  } by {
    hidden.quantity_without_effect_is_hidden(original, quantity)
    hidden_quantity_is_unmentioned(original, self, pivots, quantity)
  }
}
