// For proofs only. A state is *hidden* if every total is 0, both in it and at every later step.
//
// The elimination finds quantities in which nothing can hide. A replacement with fewer variables
// would translate some mix of those to all zeros, which would make that mix hidden.
import ./linear { Combination, State, common_denominator, is_mix, maps, scaled, zero_state }
import ./model { Model, Run, same_totals, same_totals_throughout }

part proofs/hidden

// The next state times the rules' common denominator, which keeps its values whole.
pub spec fn whole_step(model: Model, state: State) -> State {
  common = common_denominator(model.rules)
  State {
    values: model.rules.map(rule => common / rule.denominator.value() * rule.numerator_in(state)),
  }
}

pub spec fn are_all_zero(sums: [Combination], state: State) -> Bool {
  every sum in sums { sum.numerator_in(state) == 0 }
}

spec fn is_hidden_for(model: Model, state: State, steps: Int) -> Bool {
  decreases steps

  are_all_zero(model.totals, state)
    and (steps <= 0 or is_hidden_for(model, whole_step(model, state), steps - 1))
}

spec data Steps { count: Int }

pub spec fn is_hidden(model: Model, state: State) -> Bool {
  every steps: Steps { is_hidden_for(model, state, steps.count) }
}

// These are different quantities, and of the states that are 0 outside them, only the one that's
// all zeros is hidden.
pub spec fn reveals(model: Model, quantities: [Size]) -> Bool {
  linear.are_different_variables(quantities, model.size()) and every state: State {
    if is_hidden(model, state) and state.is_zero_outside(quantities, model.size()) {
      every quantity in quantities { state.at(quantity) == 0 }
    }
  }
}
