// Values that several modules' tests share.
import big { Integer }
import ./fraction { Fraction }

pub fn ratio(numerator: Int, denominator: Int) -> Fraction {
  Fraction { numerator: Integer.from_int(numerator), denominator: Integer.from_int(denominator) }
}
