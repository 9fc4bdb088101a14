// Reads one line of a model's file, or one value of a table.
import big { Integer, Nat }
import scan { Scanner }
import system
import ./fraction { Fraction }
import ./notation { Ratio, WrittenTerm, is_line_break, is_name, is_name_char, up_to_space }

part proofs/statement

pub data NamedTerm { name: Text, coefficient: Fraction }

pub type Statement =
  | next(name: Text, terms: List<NamedTerm>)
  | watch(name: Text, terms: List<NamedTerm>)
  | start(name: Text, value: Fraction)

const digits = ascii_set("0123456789")
const blanks = ascii_set(" \t\n\r\u{c}")

// Without a bound, a few characters could ask for a number that fills the memory. A number that's
// written out in full can be of any size.
const max_exponent = 9999

// Returns none for a line that's blank, or only a comment.
pub fn parse(line: Str) -> Statement? {
  claim if succeeds and result is some(:next(name, _) | :watch(name, _)) { is_name(name) }
  claim if is_printed(line) { succeeds and is_meaning(result, line) }

  proof parts_of_line(line)
  refuse_inner_break(line)
  var input = scan.new(line.cut('#').0)
  if skip_to_token(edit input) is none { return none }

  keyword_at = input.offset()
  statement: Statement = match read_word(edit input) {
    "next" => read_next(edit input)
    "watch" => read_watch(edit input)
    "start" => read_start(edit input)
    else => fail input.error_at(keyword_at, "expected next, watch or start")
  }

  statement
}

// An editor may show what follows a lone CR, or the like, as another line. Here it would be lost in
// this line's comment, or become a part of its sum.
fn refuse_inner_break(line: Str) {
  claim if notation.is_one_line(line) { succeeds }

  if not notation.has_line_break(line) { return }

  var input = scan.new(line)
  _ = input.eat_chars_while(char => char.is_space())
  _ = input.eat_chars_while(char => not is_line_break(char))
  if not input.rest.is_blank() { fail input.error("a line has to end with LF or CR LF") }
}

fn read_next(edit input: Scanner) -> Statement {
  claim if named_sum_in(upcoming(old input)) is some((name, terms)) {
    succeeds and result is :next(found, sum) and found == name and as_written(sum) == terms
  }

  name = read_name(edit input)
  read_equals(edit input)
  :next(name, read_sum(edit input))
}

// `watch x` is short for `watch x = x`.
fn read_watch(edit input: Scanner) -> Statement {
  claim if named_sum_in(upcoming(old input)) is some((name, terms)) {
    succeeds and result is :watch(found, sum) and found == name and as_written(sum) == terms
  }

  name = read_name(edit input)
  if skip_to_token(edit input) is none {
    return :watch(name, [NamedTerm { name, coefficient: Fraction.whole(1) }])
  }

  read_equals(edit input)
  :watch(name, read_sum(edit input))
}

fn read_start(edit input: Scanner) -> Statement {
  claim if named_number_in(upcoming(old input)) is some((name, ratio)) {
    succeeds and result is :start(found, value) and found == name and ratio_of(value) == ratio
  }

  name = read_name(edit input)
  read_equals(edit input)

  // Only the number is left. Without this step, the proof takes a long search.
  prove if named_number_in(upcoming(old input)) is not none {
    sides_of(upcoming(old input)) == (name.bytes, upcoming(input))
  }

  :start(name, read_value(edit input, "expected the end of the line"))
}

// Reads what may follow the `=` of a `start` line, but with no comment.
pub fn parse_value(text: Str) -> Fraction {
  claim if notation.number_in(text) is some(ratio) { succeeds and ratio_of(result) == ratio }

  var input = scan.new(text)
  read_value(edit input, "expected the end of the value")
}

fn read_value(edit input: Scanner, if_more_follows: Str) -> Fraction {
  claim if notation.number_in(upcoming(old input)) is some(ratio) {
    succeeds and ratio_of(result) == ratio
  }

  is_negative = read_minus(edit input)
  size = read_fraction(edit input)
  if skip_to_token(edit input) is not none { fail input.error(if_more_follows) }

  if is_negative { size.neg() } else { size }
}

// Reads terms up to the end of the line.
fn read_sum(edit input: Scanner) -> List<NamedTerm> {
  claim if notation.sum_in(upcoming(old input)) is some(all) {
    succeeds and as_written(result) == all
  }

  var terms = List<NamedTerm>(), is_subtracted = false
  loop {
    invariant if upcoming(old input) == "0" { upcoming(input) == "0" and terms.is_empty() }
    invariant if notation.terms_in(upcoming(old input), false) is some(all) {
      notation.terms_in(upcoming(input), is_subtracted) is some(later)
        and as_written(terms) + later == all
    }

    proof parts_of_sum(upcoming(input), is_subtracted)

    // A term may have a sign of its own, since programs often write `a + -2 b`.
    is_negative = read_minus(edit input) != is_subtracted
    if read_term(edit input) is some(term) {
      coefficient = if is_negative { term.coefficient.neg() } else { term.coefficient }
      terms.push(NamedTerm { name: term.name, coefficient })
    }

    if skip_to_token(edit input) is none { return terms }
    is_subtracted = input.eat("-")
    if not is_subtracted and not input.eat("+") {
      fail input.error("expected +, - or the end of the line")
    }
  }
}

// Reads a term such as `x`, `3/4 x`, `0.75 * x` or `3 x / 4`. Returns none for a plain 0.
fn read_term(edit input: Scanner) -> NamedTerm? {
  claim if upcoming(old input) == "0" { succeeds and result is none and upcoming(input) == "" }
  claim if notation.product_at(upcoming(old input)) is some((term, rest))
      and not is_slash_next(rest) {
    succeeds
      and result is some(found)
      and found.as_written() == term
      and upcoming(input) == unindented(rest)
  }

  proof if notation.unsigned_in(up_to_space(upcoming(input))) is not none {
    notation.bytes_of_number(up_to_space(upcoming(input)))
  }

  var factor = Fraction.whole(1)
  if skip_to_token(edit input) is some('0'..='9' | '.') {
    number_at = input.offset()
    factor = read_fraction(edit input)
    if skip_to_token(edit input) is none | some('+' | '-') {
      if factor.numerator.is_zero() { return none }
      fail input.error_at(
        number_at,
        "a constant isn't linear, so multiply it by a quantity that starts at 1 and stays there",
      )
    }

    _ = input.eat("*")
  }

  name = read_name(edit input)
  NamedTerm { name, coefficient: read_divisor(edit input, factor) }
}

// Reads a sign, if there is one, and returns true if it's a minus.
fn read_minus(edit input: Scanner) -> Bool {
  claim if not upcoming(old input).starts_with("+") {
    result == upcoming(old input).starts_with("-")
      and input.rest == notation.without_minus(upcoming(old input))
  }

  not eat_token(edit input, "+") and eat_token(edit input, "-")
}

fn read_fraction(edit input: Scanner) -> Fraction {
  spec word = up_to_space(upcoming(old input))
  spec rest = upcoming(old input)[word.size..]

  claim if notation.unsigned_in(word) is some(ratio) and not is_slash_next(rest) {
    succeeds and ratio_of(result) == ratio and upcoming(input) == unindented(rest)
  }

  proof parts_of_fraction(upcoming(input))
  dividend = read_decimal(edit input)
  read_divisor(edit input, dividend)
}

// Divides by the next number, if a slash comes first.
fn read_divisor(edit input: Scanner, dividend: Fraction) -> Fraction {
  spec text = upcoming(old input)

  claim if not text.starts_with("/") { succeeds and result == dividend and upcoming(input) == text }
  claim if text.starts_with("/")
      and whole_number_at(text[1..]) is some((divisor, rest))
      and divisor > 0 {
    succeeds
      and ratio_of(result)
        == Ratio { ..ratio_of(dividend), denominator: dividend.denominator.value() * divisor }
      and input.rest == rest
  }

  if not eat_token(edit input, "/") { return dividend }

  _ = skip_to_token(edit input)
  divisor_at = input.offset()
  dividend.div(read_decimal(edit input)) else fail input.error_at(divisor_at, "can't divide by 0")
}

// Reads a number such as `12`, `0.25` or `2.5e-3`, exactly.
fn read_decimal(edit input: Scanner) -> Fraction {
  claim if whole_number_at(upcoming(old input)) is some((numerator, rest)) {
    succeeds and ratio_of(result) == Ratio { numerator, denominator: 1 } and input.rest == rest
  }

  _ = skip_to_token(edit input)
  number_at = input.offset()
  whole = input.eat_while(digits)
  decimals = if input.eat(".") { input.eat_while(digits) } else { "" }
  significand = Nat.parse_decimal("{whole}{decimals}", system.no_limit)?.to_integer()
    else fail input.error_at(number_at, "expected a number")
  exponent = read_exponent(edit input) - decimals.size

  // If `2x` were a term, `2e-3x` could be read in two ways.
  if input.peek() is some(after) and is_name_char(after) {
    fail input.error("expected a space or * after the number")
  }

  scale = Integer.from_int(10).pow(exponent.abs())
  if exponent < 0 {
    return Fraction { numerator: significand, denominator: scale }
  }

  Fraction { numerator: significand.mul(scale), denominator: Integer.from_int(1) }
}

// Returns 0, and reads nothing, unless an exponent comes next.
fn read_exponent(edit input: Scanner) -> Int {
  var ahead = input
  if not ahead.eat("e") and not ahead.eat("E") { return 0 }
  is_negative = not ahead.eat("+") and ahead.eat("-")
  written = ahead.eat_while(digits)
  if written.is_empty() { return 0 }

  if written.to_int() is some(size) and size <= max_exponent {
    input = ahead
    return if is_negative { -size } else { size }
  }

  fail input.error("expected an exponent from -{max_exponent} to {max_exponent}")
}

fn read_name(edit input: Scanner) -> Text {
  spec word = up_to_space(upcoming(old input))

  claim if succeeds { is_name(result) }
  claim if is_name(word) {
    succeeds and result == word and input.rest == upcoming(old input)[word.size..]
  }

  starts_with_digit = skip_to_token(edit input) is some('0'..='9')
  name_at = input.offset()
  name = read_word(edit input)
  if starts_with_digit or name.is_empty() or notation.begins_with_attachment(name) {
    fail input.error_at(name_at, "expected a name")
  }

  name
}

fn read_word(edit input: Scanner) -> Text {
  spec word = up_to_space(old input.rest)

  claim notation.is_word(result) and (old input.rest).starts_with(result)
  claim if notation.is_word(word) {
    result == word and input.rest == (old input.rest).bytes[word.size..]
  }

  found: Text = notation.leading_word(input.rest)
  _ = input.eat(found)
  found
}

fn read_equals(edit input: Scanner) {
  if not eat_token(edit input, "=") { fail input.error("expected `=`") }
}

fn eat_token(edit input: Scanner, token: Str) -> Bool {
  _ = skip_to_token(edit input)
  input.eat(token)
}

// A Scanner's own method also skips comments, by a private setting that a claim can't name.
fn skip_to_token(edit input: Scanner) -> u8? {
  claim input.rest == upcoming(old input)
    and upcoming(input) == upcoming(old input)
    and result == input.rest.get(0)

  input.skip_while(blanks)
  input.peek_byte()
}
