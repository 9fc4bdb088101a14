// Which steps of a run are printed, and how precisely.
import ./rounding { Digits }

pub type Step = Int where 0 <= it <= 1_000_000_000
pub type Interval = Int where 1 <= it <= 1_000_000_000
pub type Precision = exact | rounded(Digits)
pub data Plan { last_step: Step, interval: Interval, precision: Precision }
