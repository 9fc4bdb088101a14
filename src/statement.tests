fn terms_of(sum: Str) -> Text {
  some(:next(_, terms)) = parse("next x = {sum}") else panic("expected a rule")
  terms.map(term => "{term.coefficient} {term.name}").join(", ")
}

fn mistake_in(line: Str) -> Text {
  _ = parse(line) catch e { return "{e.column}: {e.message}" }
  "accepted"
}

test "a coefficient can be written in several ways" {
  term = each("3/4 y", "3 / 4 * y", "3*y/4", "0.75 y", ".75 y", "75e-2 y", "1.5/2 y", "3E+1 y/40")
  expect terms_of(term) == "3/4 y"
}

test "signs, zeros and comments" {
  expect terms_of("-a + 2 b - c/3 + -d - -e # - f") == "-1 a, 2 b, -1/3 c, -1 d, 1 e"
  expect terms_of("0") == ""
  expect terms_of("2 e - 3 α_1") == "2 e, -3 α_1"
  expect parse(each("", " \t", "# next x = y")) is none
}

test "subscript digits and visible marks can be in a name, but can't begin one" {
  // The last three are a macron, a Hindi vowel sign that takes up space, and one that doesn't.
  later = each("₀", "₉", "\u{304}", "\u{93e}", "\u{941}")
  expect terms_of("2 a{later} - b{later}{later}c") == "2 a{later}, -1 b{later}{later}c"
  expect mistake_in("next {later}a = 0") == "6: expected a name"
  expect mistake_in("next a = 2 {later}") == "12: expected a name"
  expect mistake_in("next a = 2{later} a") == "11: expected a space or * after the number"
}

test "superscripts, other subscripts, and invisible or enclosing marks can't be in a name" {
  refused = each("²¹⁰⁹₊\u{20dd}\u{34f}\u{17b4}\u{180b}\u{200d}\u{fe0f}\u{e0100}".char_list())
  expect mistake_in("next a{refused} = 0").starts_with("7: expected `=`")
}

test "a long number keeps every digit" {
  expect terms_of("0.{"3".repeat(6000)} a") == "{"3".repeat(6000)}/1{"0".repeat(6000)} a"
}

test "the largest exponents are exact" {
  expect terms_of("1e9999 a") == "1{"0".repeat(9999)} a"
  expect terms_of("1e-9999 a") == "1/1{"0".repeat(9999)} a"
}

test "totals and starting values" {
  expect parse("watch x # as it is") == parse("watch x = x")
  expect parse("start x = -2.5") is some(:start("x", value)) and "{value}" == "-5/2"
}

test "a mistake is refused, with its column" {
  expect mistake_in("x = y") == "1: expected next, watch or start"
  expect mistake_in("next 2x = y") == "6: expected a name"
  expect mistake_in("next x =") == "9: expected a name"
  expect mistake_in("next x = y +") == "13: expected a name"
  expect mistake_in("next x = 2 (y + z)") == "12: expected a name"
  expect mistake_in("next x = 1 1/2 y") == "12: expected a name"
  expect mistake_in("next x = y * z") == "12: expected +, - or the end of the line"
  expect mistake_in("next x = y / z") == "14: expected a number"
  expect mistake_in("next x = y / 0.0") == "14: can't divide by 0"
  expect mistake_in("next x = y + 1").starts_with("14: a constant isn't linear")
  expect mistake_in("next x = 2e-3y") == "14: expected a space or * after the number"
  expect mistake_in("start x = 1e10000") == "12: expected an exponent from -9999 to 9999"
  expect mistake_in("start x = 1,000") == "12: expected the end of the line"
}
