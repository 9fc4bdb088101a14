// Writes a reduction as a model's file, with the dictionary in its comments.
import ./fraction { Fraction }
import ./linear { Combination }
import ./model { Model }
import ./reduction { Reduction }

pub fn describe(original: Model, reduction: Reduction) -> Text {
  smaller = reduction.smaller
  names = smaller.names
  quantities = original.size().with_noun("quantity", "quantities")
  variables = smaller.size().with_noun("variable", "variables")
  var text = if smaller.size() < original.size() {
    "# Reduced from {quantities} to {variables}.\n"
  } else {
    "# Already as small as it can be, with {quantities}.\n"
  }

  entries = reduction.dictionary.entries
  text += section("Dictionary", "#  ", names, i => sum_text(entries[i], original.names))
  text += section("Rules", "next", names, i => sum_text(smaller.rules[i], names))
  text += section(
    "Watched totals",
    "watch",
    smaller.total_names,
    i => sum_text(smaller.totals[i], names),
  )
  text += section("Starting values", "start", names, i => "{smaller.start[i].coefficient(0)}")

  if reduction.irrelevant.is_empty() { return text + "\n# No quantity is irrelevant.\n" }
  text += "\n# Irrelevant, since they can never affect a watched total\n"
  for quantity in reduction.irrelevant { text += "#   {original.names[quantity]}\n" }

  text
}

// A title and an equation for each name, or nothing if there are no names.
fn section(title: Str, prefix: Str, names: [Text], right_side: fn(Size) -> Text) -> Text {
  if names.is_empty() { return "" }

  var text = "\n# {title}\n"
  for i, name in names { text += "{prefix} {name} = {right_side(i)}\n" }
  text
}

fn sum_text(sum: Combination, names: [Text]) -> Text {
  var text = ""
  for i, term in sum.terms() {
    text += sign_text(i == 0, term.coefficient.numerator.negative)
    text += product_text(term.coefficient.abs(), names[term.variable])
  }

  if text.is_empty() { "0" } else { text }
}

table sign_text(is_first: Bool, is_negative: Bool) -> Str {
  true  | true  => "-"
  true  | false => ""
  false | true  => " - "
  false | false => " + "
}

fn product_text(coefficient: Fraction, name: Str) -> Text {
  number = "{coefficient}"
  if number == "1" { name } else { "{number} {name}" }
}
