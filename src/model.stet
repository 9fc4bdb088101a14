// A linear simulation. The original and its smaller replacement are both of this type.
import ./fraction { Fraction }
import ./linear { Combination, State, maps, same_value }
import ./notation { is_name, right_side }

pub data Model {
  names: List<Text>,
  rules: List<Combination>,  // each variable's next value, from all the current ones
  start: List<Fraction>,     // each variable's first value
  total_names: List<Text>,
  totals: List<Combination>,
}
  where rules.size == names.size
    and start.size == names.size
    and totals.size == total_names.size
    and every rule in rules { rule.numerators.size == names.size }
    and every total in totals { total.numerators.size == names.size }

// The number of variables.
pub fn Model.size(self) -> Size { @names.size }

pub spec fn are_distinct(names: [Text]) -> Bool {
  every j in 0..names.size {
    every i in 0..j { names[i] != names[j] }
  }
}

pub spec fn is_index(variables: Map<Text, Size>) -> Bool {
  every i, entry in variables.entry_list() { entry.value == i }
}

// Returns each name's position.
pub fn index_of(names: [Text]) -> Map<Text, Size> {
  claim if are_distinct(names) { is_index(result) and result.keys() == names }

  var variables = Map<Text, Size>()
  for variable, name in names {
    invariant if are_distinct(names) {
      is_index(variables) and variables.keys() == names[..variable]
    }

    variables[name] = variable
  }

  variables
}

// A total may still share a name with a quantity.
pub spec fn Model.has_distinct_names(self) -> Bool {
  are_distinct(@names) and are_distinct(@total_names)
}

// A file could hold this model.
pub spec fn Model.is_writable(self) -> Bool {
  @has_distinct_names()
    and @totals.size > 0
    and (every name in @names { is_name(name) })
    and every name in @total_names { is_name(name) }
}

pub spec fn Model.equals(self, other: Model) -> Bool {
  @names == other.names
    and @total_names == other.total_names
    and all_have_same_coefficients(@rules, other.rules)
    and all_have_same_coefficients(@totals, other.totals)
    and every i, value in @start { value.is_same_as(other.start[i]) }
}

pub spec fn all_have_same_coefficients(a: [Combination], b: [Combination]) -> Bool {
  a.size == b.size and every i in 0..a.size { linear.have_same_coefficients(a[i], b[i]) }
}

// Apart from remarks, the text has a line for each rule, each total and each starting value, in
// that order, and nothing else.
pub spec fn Model.is_written_as(self, text: [u8]) -> Bool {
  statements = notation.statements_in(text.line_list())
  (every line in text.line_list() { notation.is_one_line(line) })
    and statements.size == 2 * @size() + @totals.size
    and every position, line in statements { @has_statement(position, line) }
}

pub spec fn Model.has_statement(self, position: Int, line: [u8]) -> Bool {
  total = position - @size()
  start = total - @totals.size
  if 0 <= position < @size() {
    is_equation(line, "next", @names[position], @rules[position], @names)
  } else if 0 <= total < @totals.size {
    is_equation(line, "watch", @total_names[total], @totals[total], @names)
  } else {
    0 <= start < @size() and is_start_line(line, @names[start], @start[start])
  }
}

pub spec fn is_equation(
  line: [u8],
  keyword: [u8],
  name: Text,
  sum: Combination,
  names: [Text],
) -> Bool {
  right_side(line, keyword, name) is some(right) and sum.is_written_as(right, names)
}

pub spec fn is_start_line(line: [u8], name: Text, value: Fraction) -> Bool {
  right_side(line, "start", name) is some(right) and value.is_written_as(right)
}

// For claims, the state at each of any number of steps.
pub spec data Run { states: List<State> }

// The run has a first state, which can be anything, and the rules give each later one.
pub spec fn Model.produces(self, run: Run) -> Bool {
  run.states.size > 0
    and every step in 1..run.states.size { maps(@rules, run.states[step - 1], run.states[step]) }
}

pub spec fn same_totals(a: Model, a_state: State, b: Model, b_state: State) -> Bool {
  a.total_names == b.total_names
    and every i, total in a.totals { same_value(total, a_state, b.totals[i], b_state) }
}

// The totals are the same at every step that both runs reach.
pub spec fn same_totals_throughout(a: Model, a_run: Run, b: Model, b_run: Run) -> Bool {
  every step in 0..min(a_run.states.size, b_run.states.size) {
    same_totals(a, a_run.states[step], b, b_run.states[step])
  }
}

// From any starting values and their translation, both models give the same totals at every step.
pub spec fn Model.replaces(self, original: Model, translation: [Combination]) -> Bool {
  every run: Run, small_run: Run {
    if original.produces(run)
        and @produces(small_run)
        and maps(translation, run.states[0], small_run.states[0]) {
      same_totals_throughout(original, run, self, small_run)
    }
  }
}

// Every exact replacement has at least this many variables, whatever combinations they stand for.
pub spec fn Model.needs_variables(self, count: Int) -> Bool {
  every rival: Model, translation: List<Combination> {
    if translation.size == rival.size()
        and (every entry in translation { entry.numerators.size == @size() })
        and rival.replaces(self, translation) {
      rival.size() >= count
    }
  }
}

// There are two runs whose totals differ, though only this quantity differs at their start.
pub spec fn Model.depends_on(self, quantity: Int) -> Bool {
  any run: Run, other: Run {
    @produces(run)
      and @produces(other)
      and (every i in 0..@size() {
        i == quantity or run.states[0].at(i) == other.states[0].at(i)
      })
      and not same_totals_throughout(self, run, self, other)
  }
}
