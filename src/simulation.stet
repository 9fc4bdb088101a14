// Works out a model's values from step to step, exactly.
import big { Integer }
import ./fraction { Denominator, Fraction, exact_quotient, lcm }
import ./linear { Combination, Term }

// Variable i has the value `numerators[i] / denominator`.
pub data Values { numerators: List<Integer>, denominator: Denominator }

pub fn Values.of(constants: [Combination]) -> Values {
  terms = List.filled_by(constants.size, variable => {
    Term { variable, coefficient: constants[variable].coefficient(0) }
  })

  Combination { numerators, denominator } = Combination.of_terms(constants.size, terms)
  Values { numerators, denominator }
}

// A combination without its zeros, which is quicker to work out many times.
pub type Sum { weights: List<Weight>, denominator: Denominator }

data Weight { variable: Size, numerator: Integer }

pub fn Sum.of(combination: Combination) -> Sum {
  var weights = List<Weight>()
  for variable, numerator in combination.numerators {
    if not numerator.is_zero() { weights.push(Weight { variable, numerator }) }
  }

  Sum { weights, denominator: combination.denominator }
}

pub fn Sum.value_in(self, values: Values) -> Fraction {
  Fraction { numerator: @numerator_in(values), denominator: @denominator.mul(values.denominator) }
}

fn Sum.numerator_in(self, values: Values) -> Integer {
  var total = Integer.from_int(0)
  for weight in @weights {
    total = total.add(weight.numerator.mul(values.numerators[weight.variable]))
  }

  total
}

// Each sum's scale brings it to the common denominator.
pub type Rules { sums: List<Sum>, scales: List<Integer>, denominator: Denominator }

pub fn Rules.of(rules: [Combination]) -> Rules {
  var denominator: Denominator = Integer.from_int(1)
  for rule in rules { denominator = lcm(denominator, rule.denominator) }

  Rules {
    sums: rules.map(rule => Sum.of(rule)),
    scales: rules.map(rule => exact_quotient(denominator, rule.denominator)),
    denominator,
  }
}

// The values' denominator gains only as much of the rules' as it has to. With all of it, the rules
// from `--ahead` would add hundreds of digits at each step. To cancel any more would take a slow
// search for the common factors of long numbers.
pub fn Rules.step(self, values: Values) -> Values {
  scaled = List.filled_by(@sums.size, i => @sums[i].numerator_in(values).mul(@scales[i]))
  Combination { numerators, denominator } =
    Combination { numerators: scaled, denominator: @denominator }.in_lowest_terms()
  Values { numerators, denominator: denominator.mul(values.denominator) }
}
