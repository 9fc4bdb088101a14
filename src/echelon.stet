// The usual form of a dictionary, in which each entry has a quantity to itself.
import ./dictionary { Dictionary }
import ./linear { Combination }
import ./model { Model }
import ./reduction { Reduction }

// Each entry begins with its *pivot*, a quantity whose coefficient is 1. No other entry mentions
// that one.
pub data Echelon { entries: List<Combination>, pivots: List<Size> }
  where pivots.size == entries.size
    and every i, entry in entries {
      every j, pivot in pivots {
        pivot < entry.numerators.size and entry.mentions(pivot) == (i == j)
      }
    }
    and every i, entry in entries {
      entry.numerators[pivots[i]] == entry.denominator
        and every earlier in 0..pivots[i] { not entry.mentions(earlier) }
    }
    and pivots.is_sorted()

// Returns none unless the entries are enough for an exact smaller model.
pub fn Echelon.reduce(take self, original: Model) -> Reduction? {
  claim if result is some(found) {
    found.is_exact(original) and found.dictionary.entries.size == (old self).pivots.size
  }

  Echelon { entries, pivots } = take self
  Reduction.of(
    original,
    Dictionary { form: :echelon, width: original.size(), entries },
    read_off(original.totals, pivots),
    next_values => read_off(next_values, pivots),
  )
}

// If a sum is a combination of the entries, then its coefficients at the pivots say which.
fn read_off(sums: [Combination], pivots: [Size]) -> List<Combination> {
  sums.map(sum => Combination {
    numerators: pivots.map(pivot => sum.numerators[pivot]),
    denominator: sum.denominator,
  })
}
