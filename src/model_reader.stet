// Reads a model's file, by putting its statements together. They may come in any order.
import ./fraction { Fraction }
import ./linear { Combination, Term }
import ./mistake { Mistake, stray_code }
import ./model { Model, index_of, is_index }
import ./notation { is_name }
import ./statement { NamedTerm, Statement, as_written, ratio_of }

part proofs/model_reader

data OnLine<T> { line: Int, value: T }

// A file's statements by name, in the order that they were written.
data Statements {
  rules: Map<Text, OnLine<List<NamedTerm>>> = Map(),
  totals: Map<Text, OnLine<List<NamedTerm>>> = Map(),
  start: Map<Text, OnLine<Fraction>> = Map(),
}

pub fn read_model(text: Str) -> Model {
  claim if succeeds { result.is_writable() }

  // A model that was printed reads back as itself.
  claim every printed: Model {
    if is_file_of(text, printed) { succeeds and result.equals(printed) }
  }

  statements = read_statements(text)
  names = statements.rules.keys()
  variables = index_of(names)
  rules = resolve_all(variables, statements.rules)
  totals = resolve_all(variables, statements.totals)
  start = starting_values(variables, statements.start)
  if totals.is_empty() {
    fail Mistake { message: "nothing is watched, so add a line such as: watch total = a + b" }
  }

  Model { names, rules, start, total_names: statements.totals.keys(), totals }
}

pub spec fn is_file_of(text: [u8], printed: Model) -> Bool {
  printed.is_writable() and printed.is_written_as(text)
}

fn read_statements(text: Str) -> Statements {
  claim if succeeds { result.have_names() }
  claim every printed: Model {
    if is_file_of(text, printed) {
      succeeds and result.are_first_of(printed, 2 * printed.size() + printed.totals.size)
    }
  }

  proof lines_are_printed(text)
  var all = Statements {}
  for index, written in text.lines() {
    invariant every printed: Model {
      if is_file_of(text, printed) {
        all.are_first_of(printed, statements_before(text.line_list(), index))
      }
    }

    line = index + 1
    parsed = statement.parse(written) catch e {
      code = stray_code(written[e.offset..], "a statement")
      fail Mistake { line, column: e.column, message: e.message + code }
    }

    proof one_more_line(text, index, parsed)
    if take parsed is some(found) { all.add(line, found) }
  }

  all
}

fn Statements.add(edit self, line: Int, take added: Statement) {
  claim if (old self).have_names() and has_name(old added) { @have_names() }
  claim every printed: Model {
    if printed.is_writable()
        and (old self).are_first_of(printed, (old self).count())
        and is_statement_of(printed, (old self).count(), old added) {
      succeeds and @are_first_of(printed, (old self).count() + 1)
    }
  }

  match added {
    :next(name, value) => add_once(edit @rules, "next", name, OnLine { line, value })
    :watch(name, value) => add_once(edit @totals, "watch", name, OnLine { line, value })
    :start(name, value) => add_once(edit @start, "start", name, OnLine { line, value })
  }
}

fn add_once<T>(edit seen: Map<Text, OnLine<T>>, keyword: Str, name: Str, take entry: OnLine<T>) {
  if seen.get(name) is some(first) {
    message = "{name} already has a {keyword} line, which is line {first.line}"
    fail Mistake { line: entry.line, message }
  }

  seen[name] = entry
}

fn starting_values(
  variables: Map<Text, Size>,
  given: Map<Text, OnLine<Fraction>>,
) -> List<Fraction> {
  claim if is_index(variables) and given.keys() == variables.keys() {
    succeeds and result.size == given.size and are_given(result, given, given.size)
  }

  var start = List.filled(variables.size, Fraction.whole(0))
  for i, name in given.keys() {
    invariant if is_index(variables) and given.keys() == variables.keys() {
      are_given(start, given, i)
    }

    start[look_up(variables, name, given[name].line)] = given[name].value
  }

  start
}

fn resolve_all(
  variables: Map<Text, Size>,
  sums: Map<Text, OnLine<List<NamedTerm>>>,
) -> List<Combination> {
  claim every printed: List<Combination> {
    if is_index(variables)
        and sums.size == printed.size
        and are_sums_of(sums, printed, variables.keys()) {
      succeeds and model.all_have_same_coefficients(result, printed)
    }
  }

  var resolved = List<Combination>()
  for name in sums.keys() { resolved.push(resolve(variables, sums[name])) }

  resolved
}

fn resolve(variables: Map<Text, Size>, sum: OnLine<List<NamedTerm>>) -> Combination {
  claim every printed: Combination {
    if is_index(variables) and printed.has_terms(as_written(sum.value), variables.keys()) {
      succeeds and linear.have_same_coefficients(result, printed)
    }
  }

  var terms = List<Term>()
  for term in sum.value {
    terms.push(Term {
      variable: look_up(variables, term.name, sum.line),
      coefficient: term.coefficient,
    })
  }

  found = Combination.of_terms(variables.size, terms)
  proof terms_give_coefficients(variables, sum.value, terms, found)
  found
}

fn look_up(variables: Map<Text, Size>, name: Str, line: Int) -> Size {
  variables.get(name) else fail Mistake { line, message: "{name} has no rule (next {name} = ...)" }
}
