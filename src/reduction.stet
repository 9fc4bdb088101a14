// Builds a smaller model from a proposed dictionary, and decides whether it's exact.
import ./dictionary { Dictionary }
import ./linear { Combination }
import ./model { Model }

pub data Reduction { smaller: Model, dictionary: Dictionary, irrelevant: List<Size> }

// Returns none unless the dictionary's entries are enough to work out both the watched totals and
// their own next values.
pub fn Reduction.of(original: Model, take dictionary: Dictionary) -> Reduction? {
  require dictionary.width == original.size()

  totals = try express_all(dictionary, original.totals)
  next_values = substitute_all(dictionary.entries, original.rules, original.size())
  rules = try express_all(dictionary, next_values)
  smaller = Model {
    names: dictionary.names(original.names, original.total_names),
    rules,
    start: substitute_all(dictionary.entries, original.start, 1),
    total_names: original.total_names,
    totals,
  }

  Reduction { smaller, irrelevant: dictionary.unmentioned(), dictionary }
}

fn substitute_all(
  sums: [Combination],
  definitions: [Combination],
  width: Size,
) -> List<Combination> {
  var substituted = List<Combination>()
  for sum in sums { substituted.push(sum.substitute(definitions, width)) }
  substituted
}

fn express_all(dictionary: Dictionary, originals: [Combination]) -> List<Combination>? {
  var expressed = List<Combination>()
  for original in originals { expressed.push(try dictionary.express(original)) }
  expressed
}
