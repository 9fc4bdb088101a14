// Values that several modules' tests share.
import big { Integer }
import ./dictionary { Form }
import ./field
import ./fraction { Fraction }
import ./linear { Combination }
import ./model { Model }
import ./reduction { Reduction }
import ./shrink { shrink }

pub fn ratio(numerator: Int, denominator: Int) -> Fraction {
  Fraction { numerator: Integer.from_int(numerator), denominator: Integer.from_int(denominator) }
}

pub fn row(numerators: [Int], over: Int = 1) -> Combination {
  Combination {
    numerators: numerators.map(n => Integer.from_int(n)),
    denominator: Integer.from_int(over),
  }
}

pub fn are_same_sums(a: [Combination], b: [Combination]) -> Bool {
  a.size == b.size and every i, sum in a { sum.is_same_as(b[i]) }
}

pub fn are_same_model(a: Model, b: Model) -> Bool {
  a.names == b.names
    and a.total_names == b.total_names
    and are_same_sums(a.rules + a.totals, b.rules + b.totals)
    and a.start.map(value => "{value}") == b.start.map(value => "{value}")
}

// This starts from the largest prime, so that a test can make the first ones unlucky.
pub fn shrunk(original: Model, form: Form) -> Reduction {
  shrink(original, form, field.largest, () => {})
}

type Over = Int where 1 <= it <= 60

// A generated combination of three variables.
pub data DrawnRow { numerators: [i8; 3], over: Over }

pub fn DrawnRow.combination(self) -> Combination { row(@numerators.map(n => Int(n)), @over) }

pub const quantity_count = 5

type Quantity = Int where 0 <= it < quantity_count

// A generated term of the rule or the total at position `into`. Each test bounds its own sixths.
pub data Flow<Sixths> { into: Quantity, source: Quantity, sixths: Sixths }

pub fn inflow<Sixths: Shown + Copy>(flows: [Flow<Sixths>], into: Int, names: [Text]) -> Text {
  terms = flows.filter(flow => flow.into == into)
  "0" + terms.map(flow => " + {flow.sixths}/6 {names[flow.source]}").join("")
}
