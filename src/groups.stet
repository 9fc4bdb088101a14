// Chooses which quantities share a denominator in a run. That changes only how long the run takes.
//
// Sharing makes values quick to add up, but each one grows by all of its group's divisors at every
// step. So quantities are kept apart unless their rules link them, or sharing saves time.
import big { Integer }
import graph { UnionFind }
import ./fraction { Denominator, Fraction, lcm }
import ./model { Model }
import ./plan { Plan }
import ./scenario { Scenario }

// Each group's denominator is the least that all of its quantities' rules can be written over.
pub data Groups { group_of: List<Size>, denominators: List<Denominator> }
  where every group in group_of { group < denominators.size }

// What the estimate of a run's cost needs to know. `start_bits` is the length of the longest
// denominator in any start.
pub data Workload { steps: Size, rows: Size, is_exact: Bool, start_bits: Size }

pub fn Workload.of(model: Model, scenarios: [Scenario], plan: Plan) -> Workload {
  changes = scenarios.flat_map(scenario => scenario.changes.map(change => bits_below(change.value)))
  own = model.start.map(value => bits_below(value))
  Workload {
    steps: plan.last_step,
    rows: plan.last_step.ceil_div(plan.interval) + 1,
    is_exact: plan.precision is :exact,
    start_bits: (own + changes).max() else 0,
  }
}

fn bits_below(value: Fraction) -> Size { value.denominator.magnitude.bit_length() }

pub fn Groups.of(model: Model, workload: Workload) -> Groups {
  alone = Groups {
    group_of: List.filled_by(model.size(), quantity => quantity),
    denominators: model.rules.map(rule => rule.denominator),
  }

  totals = model.totals.map(total => total.variables())
  linked = alone.joined(List.filled_by(model.size(), i => model.rules[i].variables() + [i]))
  apart = linked.without_repeats()
  together = linked.joined(totals).without_repeats()
  if apart.cost(totals, workload) < together.cost(totals, workload) { apart } else { together }
}

// Merges groups until each of these sets of quantities is inside one.
fn Groups.joined(self, sets: [List<Size>]) -> Groups {
  var merged = UnionFind.new()
  for set in sets {
    for quantity in set { _ = merged.union(@group_of[set[0]], @group_of[quantity]) }
  }

  @merged_by(merged.labels(@denominators.size))
}

// Groups that have the same denominator lose nothing by sharing it.
fn Groups.without_repeats(self) -> Groups { @merged_by(@denominators) }

// Merges the groups that have the same key.
fn Groups.merged_by<K: Key + Copy + Owned>(self, keys: [K]) -> Groups {
  var numbers = Map<K, Size>(), renumbered = List<Size>(), denominators = List<Denominator>()
  for group, key in keys {
    number = numbers.get_or_insert(key, denominators.size)
    denominators.grow_to(numbers.size, Integer.from_int(1))
    denominators[number] = lcm(denominators[number], @denominators[group])
    renumbered.push(number)
  }

  Groups { group_of: @group_of.map(group => renumbered[group]), denominators }
}

// Measured times, where 1 is a step's time for each bit of a value whose rule has a short divisor.
const adding_cost = 128.0    // for each bit of a total that draws on several groups
const reducing_cost = 0.004  // for putting a total in lowest terms, times the square of its bits

// Roughly how long the run would take if its values were always as long as they can be at its end.
fn Groups.cost(self, totals: [List<Size>], workload: Workload) -> F64 {
  gains = @denominators.map(denominator => F64(denominator.magnitude.bit_length()))
  lengths = gains.map(gain => F64(workload.start_bits) + F64(workload.steps) * gain)

  var row = 0.0
  for total in totals {
    groups = Set.of(total.map(quantity => @group_of[quantity])).keys()
    length = groups.sum(group => lengths[group])
    row += length * if groups.size > 1 { adding_cost } else { 1.0 }
    if workload.is_exact { row += length * length * reducing_cost }
  }

  // A step slows by about the square root of the number of 64-bit words in the group's denominator.
  step = @group_of.sum(group => lengths[group] * (1.0 + gains[group] / 64.0).sqrt())
  F64(workload.steps) * step + F64(workload.rows) * row
}
