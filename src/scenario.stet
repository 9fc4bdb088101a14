// A scenario changes some of a model's starting values.
import ./fraction { Fraction }
import ./model { Model }

pub data Scenario { name: Text, changes: List<Change> }
pub data Change { quantity: Size, value: Fraction }

// Each quantity has a value that the scenario gives it, or if there's none, the model's own.
pub spec fn Scenario.gives(self, start: [Fraction], model: Model) -> Bool {
  start.size == model.size() and every quantity, value in start {
    if any change in @changes { change.quantity == quantity } {
      any change in @changes { change.quantity == quantity and value == change.value }
    } else {
      value == model.start[quantity]
    }
  }
}

pub fn Scenario.start(self, model: Model) -> List<Fraction> {
  claim @gives(result, model)

  var start = model.start
  for change in @changes { start[change.quantity] = change.value }

  start
}
