// Why a printed model's statements are put back together as that model.
part of model_reader

spec fn has_name(found: Statement) -> Bool {
  if found is :next(name, _) | :watch(name, _) { is_name(name) }
}

spec fn Statements.have_names(self) -> Bool {
  (every name, _ in @rules { is_name(name) }) and every name, _ in @totals { is_name(name) }
}

spec fn Statements.count(self) -> Int { @rules.size + @totals.size + @start.size }

spec fn are_sums_of(
  sums: Map<Text, OnLine<List<NamedTerm>>>,
  printed: [Combination],
  names: [Text],
) -> Bool {
  sums.size <= printed.size and every i, entry in sums.entry_list() {
    printed[i].has_terms(as_written(entry.value.value), names)
  }
}

spec fn has_first_names<T>(seen: Map<Text, T>, names: [Text]) -> Bool {
  seen.size <= names.size and every i, entry in seen.entry_list() { entry.key == names[i] }
}

// These are the first `count` statements that are printed for a model.
spec fn Statements.are_first_of(self, printed: Model, count: Int) -> Bool {
  @count() == count
    and @rules.size == min(count, printed.size())
    and @totals.size == min(count - @rules.size, printed.totals.size)
    and has_first_names(@rules, printed.names)
    and has_first_names(@totals, printed.total_names)
    and has_first_names(@start, printed.names)
    and are_sums_of(@rules, printed.rules, printed.names)
    and are_sums_of(@totals, printed.totals, printed.names)
    and every i, entry in @start.entry_list() {
      printed.start[i].equals(ratio_of(entry.value.value))
    }
}

spec fn is_statement_of(printed: Model, position: Int, found: Statement) -> Bool {
  total = position - printed.size()
  start = total - printed.totals.size
  match found {
    :next(name, sum) => 0 <= position < printed.size()
      and name == printed.names[position]
      and printed.rules[position].has_terms(as_written(sum), printed.names)
    :watch(name, sum) => 0 <= total < printed.totals.size
      and name == printed.total_names[total]
      and printed.totals[total].has_terms(as_written(sum), printed.names)
    :start(name, value) => 0 <= start < printed.size()
      and name == printed.names[start]
      and printed.start[start].equals(ratio_of(value))
  }
}

spec fn statements_before(lines: [List<u8>], index: Int) -> Int {
  if 0 <= index <= lines.size { notation.statements_in(lines[..index]).size } else { 0 }
}

proof fn statement_is_read(printed: Model, position: Int, line: [u8]) {
  require printed.is_writable(), printed.has_statement(position, line), notation.is_one_line(line)
  claim statement.is_printed(line) and line.size > 0 and line[0] is 'a'..='z'
  claim every found: Statement {
    if statement.is_meaning(found, line) { is_statement_of(printed, position, found) }
  }

  total = position - printed.size()

  // The position says which keyword and name the line begins with.
  if total < 0 {
    statement.line_splits(line, "next", printed.names[position])
  } else if total < printed.totals.size {
    statement.line_splits(line, "watch", printed.total_names[total])
  } else {
    statement.line_splits(line, "start", printed.names[total - printed.totals.size])
  }
}

proof fn line_is_read(text: [u8], printed: Model, index: Int) {
  spec lines = text.line_list()
  spec position = statements_before(lines, index)

  require is_file_of(text, printed), 0 <= index < lines.size

  claim statement.is_printed(lines[index]) and not lines[index].starts_with("\u{feff}")
  claim statements_before(lines, index + 1)
    == position + if notation.is_remark(lines[index]) { 0 } else { 1 }
  claim every found: Statement {
    if statement.is_meaning(found, lines[index]) {
      not notation.is_remark(lines[index]) and is_statement_of(printed, position, found)
    }
  }

  if not notation.is_remark(lines[index]) {
    prove lines == lines[..index] + [lines[index]] + lines[index + 1..]
    statement_is_read(printed, position, lines[index])
  }
}

proof fn lines_are_printed(text: [u8]) {
  claim every printed: Model {
    if is_file_of(text, printed) {
      every line in text.line_list() {
        statement.is_printed(line) and not line.starts_with("\u{feff}")
      }
    }
  } by {
    prove every index, line in text.line_list() {
      statement.is_printed(line) and not line.starts_with("\u{feff}")
    } by {
      line_is_read(text, printed, index)
    }
  }
}

proof fn one_more_line(text: [u8], index: Int, parsed: Statement?) {
  spec lines = text.line_list()
  spec position = statements_before(lines, index)

  claim every printed: Model {
    if is_file_of(text, printed)
        and 0 <= index < lines.size
        and statement.is_meaning(parsed, lines[index]) {
      if parsed is some(found) {
        is_statement_of(printed, position, found)
          and statements_before(lines, index + 1) == position + 1
      } else {
        statements_before(lines, index + 1) == position
      }
    }
  } by {
    line_is_read(text, printed, index)
  }
}

// ## From names to variables

spec fn are_given(start: [Fraction], given: Map<Text, OnLine<Fraction>>, count: Int) -> Bool {
  count <= start.size
    and count <= given.size
    and every i in 0..count { start[i] == given.entry_list()[i].value.value }
}

spec fn are_resolved(terms: [Term], named: [NamedTerm], variables: Map<Text, Size>) -> Bool {
  terms.size == named.size and every i, term in terms {
    variables.get(named[i].name) == term.variable and term.coefficient == named[i].coefficient
  }
}

proof fn terms_give_coefficients(
  variables: Map<Text, Size>,
  named: [NamedTerm],
  terms: [Term],
  found: Combination,
) {
  spec written = as_written(named)
  spec names = variables.keys()

  require are_resolved(terms, named, variables), found.numerators.size == variables.size
  require linear.holds_terms(found.numerators, found.denominator, terms)

  claim every printed: Combination {
    if is_index(variables) and printed.has_terms(written, names) {
      linear.have_same_coefficients(found, printed)
    }
  } by {
    prove every i, term in terms {
      term.variable < names.size and written[i].name == names[term.variable]
    }

    prove every j, term in terms {
      every i, other in terms { i == j or other.variable != term.variable }
    }

    prove every variable in 0..names.size {
      found.numerators[variable].value() * printed.denominator.value()
        == printed.numerators[variable].value() * found.denominator.value()
    } by {
      if terms.find_where(term => term.variable == variable) is some(i) {
        same_ratio(
          found.fraction_at(variable),
          printed.fraction_at(variable),
          written[i].coefficient,
        )
      } else {
        prove every i, term in written { term.name != names[variable] } by {
          prove terms[i].variable != variable
        }
      }
    }
  }
}

proof fn same_ratio(a: Fraction, b: Fraction, ratio: notation.Ratio) {
  require a.equals(ratio), b.equals(ratio)
  claim a.numerator.value() * b.denominator.value() == b.numerator.value() * a.denominator.value()
}
