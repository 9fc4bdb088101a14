// A linear simulation. The original and its smaller replacement are both of this type.
import ./linear { Combination }

pub data Model {
  names: List<Text>,
  rules: List<Combination>,  // each variable's next value, from all the current ones
  start: List<Combination>,  // each variable's first value, as a constant
  total_names: List<Text>,
  totals: List<Combination>,
}
  where rules.size == names.size
    and start.size == names.size
    and totals.size == total_names.size
    and every rule in rules { rule.numerators.size == names.size }
    and every value in start { value.numerators.size == 1 }
    and every total in totals { total.numerators.size == names.size }

// The number of variables.
pub fn Model.size(self) -> Size { @names.size }
