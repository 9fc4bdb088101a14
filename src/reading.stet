// Puts a file's statements together into a model. They may come in any order.
import ./fraction { Fraction }
import ./linear { Combination, Term }
import ./model { Model }
import ./notation { is_name }
import ./statement { NamedTerm }

pub data Mistake { line: Int? = none, column: Int? = none, message: Text }

pub Mistake is Shown {
  fn text(self) -> Text {
    line = @line else return @message
    column = @column else return "line {line}: {@message}"
    "line {line}, column {column}: {@message}"
  }
}

data OnLine<T> { line: Int, value: T }

// A file's statements by name, in the order that they were written.
data Statements {
  rules: Map<Text, OnLine<List<NamedTerm>>> = Map(),
  totals: Map<Text, OnLine<List<NamedTerm>>> = Map(),
  start: Map<Text, OnLine<Fraction>> = Map(),
}

pub fn read_model(text: Str) -> Model {
  claim if succeeds { result.is_writable() }

  statements = read_statements(text)
  names = statements.rules.keys()
  var variables = Map<Text, Size>()
  for variable, name in names { variables[name] = variable }

  rules = statements.rules.map((_, sum) => resolve(variables, sum))
  totals = statements.totals.map((_, sum) => resolve(variables, sum))
  var start = List.filled(names.size, Combination.constant(Fraction.whole(0)))
  for name, given in statements.start {
    start[look_up(variables, name, given.line)] = Combination.constant(given.value)
  }

  if totals.is_empty() {
    fail Mistake { message: "nothing is watched, so add a line such as: watch total = a + b" }
  }

  Model { names, rules, start, total_names: statements.totals.keys(), totals }
}

fn read_statements(text: Str) -> Statements {
  claim if succeeds {
    every name, _ in result.rules { is_name(name) }
  }

  claim if succeeds {
    every name, _ in result.totals { is_name(name) }
  }

  var all = Statements {}
  for index, written in text.lines() {
    line = index + 1
    parsed = statement.parse(written) catch e {
      fail Mistake { line, column: e.column, message: e.message }
    }

    match parsed {
      none => {}
      some(:next(name, value)) => add_once(edit all.rules, "next", name, OnLine { line, value })
      some(:watch(name, value)) => add_once(edit all.totals, "watch", name, OnLine { line, value })
      some(:start(name, value)) => add_once(edit all.start, "start", name, OnLine { line, value })
    }
  }

  all
}

fn add_once<T>(edit seen: Map<Text, OnLine<T>>, keyword: Str, name: Str, take entry: OnLine<T>) {
  if seen.get(name) is some(first) {
    message = "{name} already has a {keyword} line, which is line {first.line}"
    fail Mistake { line: entry.line, message }
  }

  seen[name] = entry
}

fn resolve(variables: Map<Text, Size>, sum: OnLine<List<NamedTerm>>) -> Combination {
  terms = sum.value.map(term => {
    Term { variable: look_up(variables, term.name, sum.line), coefficient: term.coefficient }
  })

  Combination.of_terms(variables.size, terms)
}

fn look_up(variables: Map<Text, Size>, name: Str, line: Int) -> Size {
  variables.get(name) else fail Mistake { line, message: "{name} has no rule (next {name} = ...)" }
}
