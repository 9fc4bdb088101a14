// Reads a CSV table of scenarios.
import ./mistake { Mistake, code_of, stray_code }
import ./model { index_of }
import ./scenario { Change, Scenario }
import ./statement

// The cells of a line, which aren't all empty.
data Row { line: Int, cells: List<Text> }

const spaces = ascii_set(" \t")

pub fn read_scenarios(bytes: [u8], quantities: [Text]) -> List<Scenario> {
  var columns: List<Size>? = none, scenarios = List<Scenario>(), name_lines = Map<Text, Int>()
  for index, written in decode(bytes).lines() {
    row = read_row(index + 1, written) else continue
    if columns is some(known) {
      scenario = row.scenario(known, quantities)
      if name_lines.get(scenario.name) is some(first) {
        fail row.mistake("{scenario.name} is already the name of the scenario on line {first}")
      }

      name_lines[scenario.name] = row.line
      scenarios.push(scenario)
    } else {
      columns = row.columns(quantities)
    }
  }

  if scenarios.is_empty() {
    fail Mistake { message: "expected a heading and at least one scenario" }
  }

  scenarios
}

fn decode(bytes: [u8]) -> Str {
  if bytes.utf8() is some(text) { return text }

  index = bytes.split('\n').list().find_where(line => line.utf8() is none)
  fail Mistake { line: index.map(it => it + 1), message: "the table isn't UTF-8 text" }
}

// No cell can hold a comma, a quote or a line break, so every comma ends one, even inside quotes.
fn read_row(line: Int, written: Str) -> Row? {
  var row = Row { line, cells: [] }
  for cell in written.split(',') {
    text = unquoted(cell.trim_chars(spaces)).trim_chars(spaces)
    if text.has('"') {
      fail row.mistake("a cell's text can't have a comma or a double quote")
    }

    if text.chars.first_where(char => is_control(char)) is some(control) {
      fail row.mistake("a cell's text can't have the control character {code_of(control)}")
    }

    row.cells.push(text)
  }

  if row.cells.all(text => text.is_empty()) { none } else { row }
}

fn unquoted(cell: Str) -> Str { cell.strip_prefix("\"")?.strip_suffix("\"") else cell }

fn is_control(char: Char) -> Bool { char < ' ' or char is '\u{7f}'..='\u{9f}' }

// Reads the heading, and returns the quantity of each column after the first.
fn Row.columns(self, quantities: [Text]) -> List<Size> {
  if @cells[0] != "scenario" {
    fail @mistake("the first heading has to be scenario{stray_code(@cells[0], "a heading")}")
  }

  known = index_of(quantities)
  var columns = List<Size>()
  for name in @cells[1..] {
    if name.is_empty() { fail @mistake("a column has no heading") }
    quantity =
      known.get(name) else fail @mistake("{name} isn't a quantity{stray_code(name, "a heading")}")
    if columns.has(quantity) { fail @mistake("{name} already has a column") }
    columns.push(quantity)
  }

  columns
}

fn Row.scenario(self, columns: [Size], quantities: [Text]) -> Scenario {
  if @cells.size != columns.size + 1 {
    expected = (columns.size + 1).with_noun("cell", "cells")
    fail @mistake("expected {expected}, as in the heading, and not {@cells.size}")
  }

  if @cells[0].is_empty() { fail @mistake("a scenario needs a name") }

  var changes = List<Change>()
  for i, quantity in columns {
    cell = @cells[i + 1]
    if cell.is_empty() { continue }

    value = statement.parse_value(cell) catch e {
      code = stray_code(cell[e.offset..], "a value")
      fail @mistake("under {quantities[quantity]}, {e.message}{code}")
    }

    changes.push(Change { quantity, value })
  }

  Scenario { name: @cells[0], changes }
}

fn Row.mistake(self, take message: Text) -> Mistake { Mistake { line: @line, message } }
