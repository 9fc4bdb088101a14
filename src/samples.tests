// Values that several modules' tests share.
import big { Integer }
import ./fraction { Fraction }
import ./linear { Combination }

pub fn ratio(numerator: Int, denominator: Int) -> Fraction {
  Fraction { numerator: Integer.from_int(numerator), denominator: Integer.from_int(denominator) }
}

pub fn row(numerators: [Int], over: Int = 1) -> Combination {
  Combination {
    numerators: numerators.map(n => Integer.from_int(n)),
    denominator: Integer.from_int(over),
  }
}
