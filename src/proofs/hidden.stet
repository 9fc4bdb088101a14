// Steps and mixes keep a state hidden, and each revealed quantity needs a variable.
part of hidden

pub proof fn whole_step_follows_rules(model: Model, state: State, times: Int) {
  spec before = scaled(times * common_denominator(model.rules), state, model.size())
  spec after = scaled(times, whole_step(model, state), model.size())

  claim maps(model.rules, before, after)

  prove every i, rule in model.rules {
    rule.numerator_in(before) == rule.denominator.value() * after.at(i)
  } by {
    linear.denominator_is_a_factor(model.rules, i)
    linear.sum_of_scaled(rule, times * common_denominator(model.rules), state)
  }
}

// A part of a hidden mix is hidden if the other part is.
proof fn part_is_hidden_for(
  model: Model,
  mixed: State,
  a_times: Int,
  a: State,
  b_times: Int,
  b: State,
  steps: Int,
) {
  require is_mix(mixed, a_times, a, b_times, b, model.size()), a_times != 0
  require is_hidden_for(model, mixed, steps), b_times == 0 or is_hidden_for(model, b, steps)
  decreases steps
  claim is_hidden_for(model, a, steps)

  prove every sum in model.totals { sum.numerator_in(a) == 0 } by {
    linear.sum_of_mix(sum.numerators, mixed, a_times, a, b_times, b, model.size())
  }

  if steps > 0 {
    (next, a_next, b_next) = (whole_step(model, mixed), whole_step(model, a), whole_step(model, b))
    prove every i in 0..model.size() {
      next.at(i) == a_times * a_next.at(i) + b_times * b_next.at(i)
    } by {
      linear.sum_of_mix(model.rules[i].numerators, mixed, a_times, a, b_times, b, model.size())
    }

    part_is_hidden_for(model, next, a_times, a_next, b_times, b_next, steps - 1)
  }
}

pub proof fn part_is_hidden(
  model: Model,
  mixed: State,
  a_times: Int,
  a: State,
  b_times: Int,
  b: State,
) {
  require is_mix(mixed, a_times, a, b_times, b, model.size()), a_times != 0
  require is_hidden(model, mixed), b_times == 0 or is_hidden(model, b)
  claim is_hidden(model, a)

  prove every steps: Steps { is_hidden_for(model, a, steps.count) } by {
    part_is_hidden_for(model, mixed, a_times, a, b_times, b, steps.count)
  }
}

pub proof fn stays_hidden(model: Model, state: State) {
  require is_hidden(model, state)
  claim are_all_zero(model.totals, state) and is_hidden(model, whole_step(model, state))

  prove every steps: Steps { is_hidden_for(model, whole_step(model, state), steps.count) } by {
    longer = Steps { count: max(steps.count, 0) + 1 }
    prove is_hidden_for(model, state, longer.count)
  }
}

// A run that starts from a multiple of the state, which is large enough to stay whole.
pub spec fn whole_run(model: Model, state: State, steps: Int) -> Run {
  decreases steps
  claim result.states.size == max(steps, 0) + 1
  claim result.states[0] == scaled(unit(model, steps), state, model.size())

  first = scaled(unit(model, steps), state, model.size())
  if steps <= 0 { return Run { states: [first] } }
  Run { states: [first] + whole_run(model, whole_step(model, state), steps - 1).states }
}

pub spec fn unit(model: Model, steps: Int) -> Int {
  claim result > 0

  if steps <= 0 { 1 } else { unit(model, steps - 1) * common_denominator(model.rules) }
}

pub proof fn whole_run_is_a_run(model: Model, state: State, steps: Int) {
  decreases steps
  claim model.produces(whole_run(model, state, steps))

  if steps > 0 {
    whole_run_is_a_run(model, whole_step(model, state), steps - 1)
    whole_step_follows_rules(model, state, unit(model, steps - 1))
  }
}

proof fn silent_run_hides(model: Model, state: State, steps: Int) {
  require every each in whole_run(model, state, steps).states { are_all_zero(model.totals, each) }
  decreases steps
  claim is_hidden_for(model, state, steps)

  prove every total in model.totals { total.numerator_in(state) == 0 } by {
    linear.sum_of_scaled(total, unit(model, steps), state)
  }

  if steps > 0 { silent_run_hides(model, whole_step(model, state), steps - 1) }
}

spec fn zero_run(steps: Int) -> Run {
  Run { states: range_list(0, max(steps, 0) + 1).map(_ => zero_state()) }
}

// A state is hidden for as long as it gives the totals of a model that stays at 0.
proof fn like_zeros_hides(model: Model, state: State, other: Model, steps: Int) {
  require same_totals_throughout(model, whole_run(model, state, steps), other, zero_run(steps))
  claim is_hidden_for(model, state, steps)

  prove every step, each in whole_run(model, state, steps).states {
    are_all_zero(model.totals, each)
  } by {
    prove same_totals(model, each, other, zero_run(steps).states[step])
    prove every i, total in model.totals { total.numerator_in(each) == 0 } by {
      linear.same_whole_value(total, each, other.totals[i], zero_state(), 0)
    }
  }

  silent_run_hides(model, state, steps)
}

pub proof fn zero_translation_hides(
  model: Model,
  rival: Model,
  translation: [Combination],
  state: State,
) {
  require rival.replaces(model, translation), are_all_zero(translation, state)
  require every entry in translation { entry.numerators.size == model.size() }
  claim is_hidden(model, state)

  prove every steps: Steps { is_hidden_for(model, state, steps.count) } by {
    run = whole_run(model, state, steps.count)
    whole_run_is_a_run(model, state, steps.count)
    prove rival.produces(zero_run(steps.count))
    prove every entry in translation { entry.numerator_in(run.states[0]) == 0 } by {
      linear.sum_of_scaled(entry, unit(model, steps.count), state)
    }

    like_zeros_hides(model, state, rival, steps.count)
  }
}

pub proof fn revealed_need_variables(model: Model, quantities: [Size]) {
  require reveals(model, quantities)
  claim model.needs_variables(quantities.size)

  prove every rival: Model, translation: List<Combination> {
    if (every entry in translation { entry.numerators.size == model.size() })
        and rival.replaces(model, translation) {
      translation.size >= quantities.size
    }
  } by {
    if translation.size < quantities.size {
      linear.solution_is_right(translation, quantities, model.size())
      lost = linear.solution(translation, quantities, model.size())
      zero_translation_hides(model, rival, translation, lost)
    }
  }
}

pub proof fn quantity_without_effect_is_hidden(model: Model, quantity: Int) {
  spec alone = linear.only(model.size(), quantity, 1)

  require not model.depends_on(quantity)

  claim is_hidden(model, alone)

  prove every steps: Steps { is_hidden_for(model, alone, steps.count) } by {
    (run, zeros) = (whole_run(model, alone, steps.count), zero_run(steps.count))
    whole_run_is_a_run(model, alone, steps.count)
    prove model.produces(zeros)
    prove every i in 0..model.size() {
      i == quantity or run.states[0].at(i) == zeros.states[0].at(i)
    }

    like_zeros_hides(model, alone, model, steps.count)
  }
}
