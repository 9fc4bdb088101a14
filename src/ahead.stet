// The form of a dictionary whose entries are the totals and their later values.
import ./dictionary { Dictionary }
import ./fraction { Fraction }
import ./linear { Combination, Term }
import ./model { Model }
import ./reduction { Reduction }

// `sources` has the total that each variable is from, and `left_out` has each total's first value
// that isn't a variable, as a combination of those that are. Returns none unless that's exact.
pub fn reduce(original: Model, sources: [Size], left_out: [Combination]) -> Reduction? {
  claim if result is some(found) { found.is_exact(original) }

  // A total is its first variable, and a variable's next value is the one after it.
  totals = List.filled_by(left_out.size, source => value_from(source, 0, sources, left_out))
  Reduction.of(
    original,
    Dictionary { form: :ahead, width: original.size(), entries: later_values(original, sources) },
    totals,
    _ => List.filled_by(sources.size, i => value_from(sources[i], i + 1, sources, left_out)),
  )
}

// Returns a total's first variable from `start` on, or if there's none, the value that's left out.
fn value_from(source: Size, start: Size, sources: [Size], left_out: [Combination]) -> Combination {
  later = sources[start..].find(source) else return left_out[source]
  term = Term { variable: start + later, coefficient: Fraction.whole(1) }
  Combination.of_terms(sources.size, [term])
}

fn later_values(original: Model, sources: [Size]) -> List<Combination> {
  var values = List<Combination>()
  for i, source in sources {
    if i > 0 and sources[i - 1] == source {
      values.push(values[i - 1].substitute(original.rules, original.size()).in_lowest_terms())
    } else {
      values.push(original.totals[source])
    }
  }

  values
}
