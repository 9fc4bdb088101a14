import ./model_reader { read_model }

const sample = "next a = a\nnext b = b\nnext scenario = a\nwatch a\nstart a = 1\nstart b = 2"

// Each scenario's name and starting values, or else the mistake.
fn outcome(bytes: [u8]) -> Text {
  model = read_model(sample)
  scenarios = read_scenarios(bytes, model.names) catch mistake { return "{mistake}" }
  scenarios
    .map(each => "{each.name}: {each.start(model).map(value => "{value}").join(" ")}")
    .join("; ")
}

test "columns come in any order, and an empty cell or a missing column keeps the model's start" {
  expect outcome("scenario,b,a\nboth,5,6\none,,0\nneither,,")
    == "both: 6 5 0; one: 0 2 0; neither: 1 2 0"
  expect outcome("scenario\nonly\n") == "only: 1 2 0"
  expect outcome("scenario,scenario\nscenario,3\n") == "scenario: 1 2 3"
}

test "what spreadsheets save is accepted" {
  saved = "\u{feff}\r\n \"scenario\" ,\" a\",b\r\n \t\r\n\" dry  year \",\t\"-7/3 \" ,\" \"\r\n\r\n"
  expect outcome(saved) == "dry  year: -7/3 2 0"
}

test "a row of empty cells is a blank line, however many it has and wherever it is" {
  empty = each(",", ",,,,", "\"\"", "\"\", ", "\t,\" \",")
  expect outcome("\u{feff}{empty}\r\nscenario,a\n{empty}\ns,3\n{empty}") == "s: 3 2 0"
  expect outcome("{empty}\nscenario,a\n{empty}\n,3") == "line 4: a scenario needs a name"
  expect outcome("scenario,a\n{empty}\n") == "expected a heading and at least one scenario"
}

test "a value is written as in a start line" {
  (written, value) = each(("1e3", "1000"), ("- 7 / 3", "-7/3"), ("+.5/2E-1", "5/2"), ("-0", "0"))
  expect outcome("scenario,a\ns,{written}") == "s: {value} 2 0"
}

test "a name is any other text, and is compared character for character" {
  name = each("S", "# 2", "1e3", "-", "'s;", "s\u{a0}", "\u{feff}s", "s\u{2028}t", "🌧")
  expect outcome("scenario\ns\n{name}") == "s: 1 2 0; {name}: 1 2 0"
}

test "a mistake in the heading is refused" {
  (heading, message) = each(
    ("Scenario,a", "the first heading has to be scenario"),
    ("a,scenario", "the first heading has to be scenario"),
    ("scenario;a", "the first heading has to be scenario"),
    ("scenario,c", "c isn't a quantity"),
    ("scenario,a\u{a0}", "a\u{a0} isn't a quantity (U+00A0 can't be part of a heading)"),
    ("scenario,a,\"a\"", "a already has a column"),
    ("scenario,a,", "a column has no heading"),
    ("scenario,a\rs,1", "a cell's text can't have the control character U+000D"),
  )
  expect outcome("\n{heading}\ns,1") == "line 2: {message}"
}

test "a mistake in a row is refused" {
  (row, message) = each(
    (" ,1", "a scenario needs a name"),
    ("\"\",0", "a scenario needs a name"),
    (",,1", "expected 2 cells, as in the heading, and not 3"),
    ("\",\"", "a cell's text can't have a comma or a double quote"),
    (",\r,", "a cell's text can't have the control character U+000D"),
    ("\" s\",2", "s is already the name of the scenario on line 2"),
    ("t", "expected 2 cells, as in the heading, and not 1"),
    ("t,1,", "expected 2 cells, as in the heading, and not 3"),
    ("t,\"1,500\"", "a cell's text can't have a comma or a double quote"),
    ("\"t,1\"", "a cell's text can't have a comma or a double quote"),
    ("\"t\"\"u\",1", "a cell's text can't have a comma or a double quote"),
    ("\"t\nu\",1", "a cell's text can't have a comma or a double quote"),
    ("t,\"", "a cell's text can't have a comma or a double quote"),
    ("t\tu,1", "a cell's text can't have the control character U+0009"),
    ("t\u{85},1", "a cell's text can't have the control character U+0085"),
    ("t,1\r/2", "a cell's text can't have the control character U+000D"),
    ("t,1 # one", "under a, expected the end of the value"),
    ("t,1 500", "under a, expected the end of the value"),
    ("t,b", "under a, expected a number"),
    ("t,1/0", "under a, can't divide by 0"),
    ("t,1e10000", "under a, expected an exponent from -9999 to 9999"),
    ("t,−1", "under a, expected a number (U+2212 can't be part of a value)"),
    ("t,\u{feff}1", "under a, expected a number (U+FEFF can't be part of a value)"),
  )
  expect outcome("scenario,a\ns,1\n\n{row}\nlater") == "line 4: {message}"
}

test "a table needs a scenario, and has to be UTF-8" {
  expect outcome(each("", "\u{feff}", "scenario,a\n\n"))
    == "expected a heading and at least one scenario"
  expect outcome(concat(["scenario\ns\ncaf", [u8(0xe9)], "\n"]))
    == "line 3: the table isn't UTF-8 text"
}

test "no row makes the reader panic" (row: Text) { _ = outcome("scenario,a\n{row}") }
