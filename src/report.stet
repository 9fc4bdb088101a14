// Writes a reduction as a model's file, with the dictionary in its comments.
import ./fraction { Fraction }
import ./linear { Combination, Term }
import ./model { Model, are_distinct, is_equation, is_start_line }
import ./model_reader
import ./notation {
  WrittenTerm, is_name, is_one_line, is_plain, product_at, statements_in, terms_in,
}
import ./reduction { Reduction }

part proofs/report

// The text is a file that holds the smaller model. Its indented comments are the dictionary's
// entries, and then the names of the irrelevant quantities.
pub spec fn describes(text: [u8], original: Model, reduction: Reduction) -> Bool {
  Reduction { smaller, dictionary, irrelevant } = reduction
  items = items_in(text.line_list())
  smaller.is_written_as(text)
    and dictionary.entries.size == smaller.size()
    and items.size == smaller.size() + irrelevant.size
    and (every i, name in smaller.names {
      is_equation(items[i], "#  ", name, dictionary.entries[i], original.names)
    })
    and every i, quantity in irrelevant {
      quantity < original.size() and items[smaller.size() + i] == "#   " + original.names[quantity]
    }
}

spec fn items_in(lines: [List<u8>]) -> List<List<u8>> {
  lines.filter(line => line.starts_with("#   "))
}

pub fn describe(original: Model, reduction: Reduction) -> Text {
  proved require original.is_writable(), reduction.smaller.is_writable()
  proved require reduction.dictionary.width == original.size()
  claim describes(result, original, reduction)

  // Rule 8 of NOTES.md: the text is of the kind that `read_model` never refuses, and reads back as
  // the smaller model.
  claim model_reader.is_file_of(result, reduction.smaller)
  claim if model_reader.read_model(result) returns again { again.equals(reduction.smaller) }

  smaller = reduction.smaller
  names = smaller.names
  entries = equations("#  ", names, reduction.dictionary.entries, original.names)
  rules = equations("next", names, smaller.rules, names)
  totals = equations("watch", smaller.total_names, smaller.totals, names)
  start = start_lines(smaller)
  irrelevant = name_lines(reduction.irrelevant, original.names)
  lay_out(headline(original.size(), smaller.size()), entries, rules, totals, start, irrelevant)
}

fn lay_out(
  first_line: Str,
  entries: [Text],
  rules: [Text],
  totals: [Text],
  start: [Text],
  irrelevant: [Text],
) -> Text {
  proved require is_heading(first_line), all_begin("#   ", entries), all_begin("#   ", irrelevant)
  proved require all_begin("next ", rules), all_begin("watch ", totals), all_begin("start ", start)
  claim is_page(result, rules + totals + start, entries + irrelevant)

  proof {
    notation.ascii_is_one_line(first_line)
    all_are_statements("next ", rules)
    all_are_statements("watch ", totals)
    all_are_statements("start ", start)
    all_are_items(entries)
  }

  var text = ""
  add_line(edit text, first_line)
  add_section(edit text, "# Dictionary", entries)
  add_section(edit text, "# Rules", rules)
  add_section(edit text, "# Watched totals", totals)
  add_section(edit text, "# Starting values", start)
  add_section(edit text, "# Irrelevant, since they can never affect a watched total", irrelevant)
  if irrelevant.is_empty() { add_heading(edit text, "# No quantity is irrelevant.") }

  text
}

fn headline(quantity_count: Size, variable_count: Size) -> Text {
  claim is_heading(result)

  quantities = quantity_count.with_noun("quantity", "quantities")
  variables = variable_count.with_noun("variable", "variables")
  if variable_count < quantity_count {
    "# Reduced from {quantities} to {variables}."
  } else {
    "# Already as small as it can be, with {quantities}."
  }
}

// Adds nothing if there are no lines.
fn add_section(edit text: Text, heading: Str, lines: [Text]) {
  spec statements = statements_in((old text).line_list())
  spec items = items_in((old text).line_list())

  proved require has_whole_lines(text),
    is_heading(heading),
    every line in lines { is_one_line(line) }

  claim is_page(text, statements + statements_in(lines), items + items_in(lines))

  if lines.is_empty() { return }

  add_heading(edit text, heading)
  for i, line in lines {
    invariant is_page(text, statements + statements_in(lines[..i]), items + items_in(lines[..i]))

    add_line(edit text, line)
  }
}

fn add_heading(edit text: Text, heading: Str) {
  proved require has_whole_lines(text), is_heading(heading)
  claim is_page(text, statements_in((old text).line_list()), items_in((old text).line_list()))

  proof notation.ascii_is_one_line("")
  proof notation.ascii_is_one_line(heading)
  add_line(edit text, "")
  add_line(edit text, heading)
}

fn add_line(edit text: Text, line: Str) {
  proved require has_whole_lines(text), is_one_line(line)
  claim has_whole_lines(text) and text.line_list() == (old text).line_list() + [line.bytes]

  proof one_more_line(text, line)
  text += line
  text += "\n"
}

// A line for each name and its sum, which is a combination of the variables.
fn equations(keyword: Str, names: [Text], sums: [Combination], variables: [Text]) -> List<Text> {
  require sums.size == names.size
  proved require is_printable_ascii(keyword), every name in names { is_name(name) }
  proved require are_distinct(variables), every name in variables { is_name(name) }
  proved require every sum in sums { sum.numerators.size == variables.size }
  claim result.size == names.size and all_begin(keyword + " ", result)
  claim every i, line in result { is_equation(line, keyword, names[i], sums[i], variables) }

  List.filled_by(names.size, i => equation(keyword, names[i], sum_text(sums[i], variables)))
}

fn start_lines(model: Model) -> List<Text> {
  proved require model.is_writable()
  claim result.size == model.size() and all_begin("start ", result)
  claim every i, line in result { is_start_line(line, model.names[i], model.start[i]) }

  List.filled_by(model.size(), i => equation("start", model.names[i], "{model.start[i]}"))
}

fn equation(keyword: Str, name: Str, right: Str) -> Text {
  proved require is_printable_ascii(keyword), is_name(name), is_plain(right)
  claim is_one_line(result) and result.starts_with(keyword + " ")
  claim notation.right_side(result, keyword, name) == right.bytes

  proof equation_is_one_line(keyword, name, right)
  "{keyword} {name} = {right}"
}

fn name_lines(quantities: [Size], names: [Text]) -> List<Text> {
  proved require every name in names { is_name(name) }
  claim result.size == quantities.size and all_begin("#   ", result)
  claim every i, quantity in quantities {
    quantity < names.size and result[i] == "#   " + names[quantity]
  }

  prove every name in names { is_one_line("#   " + name) } by { name_ends_one_line("#   ", name) }
  quantities.map(quantity => "#   {names[quantity]}")
}

fn sum_text(sum: Combination, names: [Text]) -> Text {
  proved require sum.numerators.size == names.size,
    are_distinct(names),
    every name in names { is_name(name) }
  claim sum.is_written_as(result, names)

  terms = sum.terms()
  proof notation.ascii_is_one_line("0")
  if terms.is_empty() { "0" } else { terms_text(terms, names) }
}

fn terms_text(terms: [Term], names: [Text]) -> Text {
  proved require terms.size > 0, every name in names { is_name(name) }
  claim is_plain(result)
  claim terms_in(result, false) is some(written) and are_written_terms(written, terms, names)

  var text = ""
  for i, term in terms {
    invariant is_plain(text)
    invariant if i == 0 {
      text == ""
    } else {
      terms_in(text, false) is some(written) and are_written_terms(written, terms[..i], names)
    }

    sign = sign_text(i == 0, term.coefficient.numerator.negative)
    product = product_text(term.coefficient.abs(), names[term.variable])

    // The first term begins a sum, and each later one extends it.
    proof {
      notation.plain_parts_join(text, sign, product)
      if i == 0 {
        notation.first_term(sign, product)
      } else {
        notation.one_more_term(text, false, sign, product)
      }
    }

    text += sign
    text += product
  }

  text
}

table sign_text(is_first: Bool, is_negative: Bool) -> Str {
  true  | true  => "-"
  true  | false => ""
  false | true  => " - "
  false | false => " + "
}

fn product_text(coefficient: Fraction, name: Str) -> Text {
  proved require is_name(name), not coefficient.numerator.negative
  claim is_plain(result)
  claim product_at(result) is some((term, rest))
    and rest.size == 0
    and term.name == name
    and coefficient.equals(term.coefficient)

  number = "{coefficient}"
  proof notation.product_is_written(number, name)
  if number == "1" { name } else { "{number} {name}" }
}
