// Writes a reduction as a model's file, with the dictionary in its comments.
import ./fraction { Fraction }
import ./linear { Combination, Term }
import ./model { Model, are_distinct }
import ./notation { WrittenTerm, is_name, is_plain, product_at, terms_in }
import ./reduction { Reduction }

pub fn describe(original: Model, reduction: Reduction) -> Text {
  proved require original.is_writable(), reduction.smaller.is_writable()
  proved require reduction.dictionary.width == original.size()

  smaller = reduction.smaller
  names = smaller.names
  quantities = original.size().with_noun("quantity", "quantities")
  variables = smaller.size().with_noun("variable", "variables")
  var text = if smaller.size() < original.size() {
    "# Reduced from {quantities} to {variables}.\n"
  } else {
    "# Already as small as it can be, with {quantities}.\n"
  }

  entries = reduction.dictionary.entries
  text += section("Dictionary", "#  ", names, i => sum_text(entries[i], original.names))
  text += section("Rules", "next", names, i => sum_text(smaller.rules[i], names))
  text += section(
    "Watched totals",
    "watch",
    smaller.total_names,
    i => sum_text(smaller.totals[i], names),
  )
  text += section("Starting values", "start", names, i => "{smaller.start[i].coefficient(0)}")

  if reduction.irrelevant.is_empty() { return text + "\n# No quantity is irrelevant.\n" }
  text += "\n# Irrelevant, since they can never affect a watched total\n"
  for quantity in reduction.irrelevant { text += "#   {original.names[quantity]}\n" }

  text
}

// A title and an equation for each name, or nothing if there are no names.
fn section(title: Str, prefix: Str, names: [Text], right_side: fn(Size) -> Text) -> Text {
  if names.is_empty() { return "" }

  var text = "\n# {title}\n"
  for i, name in names { text += "{prefix} {name} = {right_side(i)}\n" }
  text
}

fn sum_text(sum: Combination, names: [Text]) -> Text {
  proved require sum.numerators.size == names.size,
    are_distinct(names),
    every name in names { is_name(name) }
  claim sum.is_written_as(result, names)

  terms = sum.terms()
  proof notation.ascii_is_one_line("0")
  if terms.is_empty() { "0" } else { terms_text(terms, names) }
}

spec fn are_written_terms(written: [WrittenTerm], terms: [Term], names: [Text]) -> Bool {
  written.size == terms.size and every i, term in terms {
    term.variable < names.size
      and written[i].name == names[term.variable]
      and term.coefficient.equals(written[i].coefficient)
  }
}

fn terms_text(terms: [Term], names: [Text]) -> Text {
  proved require terms.size > 0, every name in names { is_name(name) }
  claim is_plain(result)
  claim terms_in(result, false) is some(written) and are_written_terms(written, terms, names)

  var text = ""
  for i, term in terms {
    invariant is_plain(text)
    invariant if i == 0 {
      text == ""
    } else {
      terms_in(text, false) is some(written) and are_written_terms(written, terms[..i], names)
    }

    sign = sign_text(i == 0, term.coefficient.numerator.negative)
    product = product_text(term.coefficient.abs(), names[term.variable])
    proof {
      notation.plain_parts_join(text, sign, product)
      if i == 0 {
        notation.first_term(sign, product)
      } else {
        notation.one_more_term(text, false, sign, product)
      }
    }

    text += sign
    text += product
  }

  text
}

table sign_text(is_first: Bool, is_negative: Bool) -> Str {
  true  | true  => "-"
  true  | false => ""
  false | true  => " - "
  false | false => " + "
}

fn product_text(coefficient: Fraction, name: Str) -> Text {
  proved require is_name(name), not coefficient.numerator.negative
  claim is_plain(result)
  claim product_at(result) is some((term, rest))
    and rest.size == 0
    and term.name == name
    and coefficient.equals(term.coefficient)

  number = "{coefficient}"
  proof notation.product_is_written(number, name)
  if number == "1" { name } else { "{number} {name}" }
}
