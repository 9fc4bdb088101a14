// Values that several modules' tests share.
import big { Integer }
import ./dictionary { Form }
import ./field
import ./fraction { Fraction }
import ./linear { Combination }
import ./model { Model }
import ./reduction { Reduction }
import ./shrink { shrink }

pub fn ratio(numerator: Int, denominator: Int) -> Fraction {
  Fraction { numerator: Integer.from_int(numerator), denominator: Integer.from_int(denominator) }
}

pub fn row(numerators: [Int], over: Int = 1) -> Combination {
  Combination {
    numerators: numerators.map(n => Integer.from_int(n)),
    denominator: Integer.from_int(over),
  }
}

pub fn are_same_sums(a: [Combination], b: [Combination]) -> Bool {
  a.size == b.size and every i, sum in a { sum.is_same_as(b[i]) }
}

pub fn are_same_model(a: Model, b: Model) -> Bool {
  a.names == b.names
    and a.total_names == b.total_names
    and are_same_sums(a.rules + a.start + a.totals, b.rules + b.start + b.totals)
}

// This starts from the largest prime, so that a test can make the first ones unlucky.
pub fn shrunk(original: Model, form: Form) -> Reduction {
  shrink(original, form, field.largest, () => {})
}
