// A second reader of models, written from the README, which shares no code with the real one. It
// cuts a line into words, and looks up each term's shape in a list.
import big { Integer }
import decimal
import system
import unicode
import ./fraction { Fraction }
import ./linear { Combination }
import ./model { Model }

// A plain number's name is empty.
data Term { name: Text, value: Fraction }
data Line { keyword: Text, name: Text, terms: List<Term> }

// Returns none if there's any mistake.
pub fn plain_model(text: Str) -> Model? {
  var lines = List<Line>()
  for written in text.trim_prefix("\u{feff}").split('\n') {
    breaks = ["\r", "\u{b}", "\u{c}", "\u{85}", "\u{2028}", "\u{2029}"]
    if breaks.any(stray => unicode.trim(written).contains(stray)) { return none }
    words = words_of(written.cut('#').0)
    if not words.is_empty() { lines.push(try line_of(words)) }
  }

  rules = lines.filter(line => line.keyword == "next")
  totals = lines.filter(line => line.keyword == "watch")
  names = rules.map(line => line.name)
  if totals.is_empty() { return none }

  var start = List.filled(names.size, Fraction.whole(0))
  for line in lines {
    if lines.count(other => other.keyword == line.keyword and other.name == line.name) > 1 {
      return none
    }

    if line.keyword == "start" {
      start[try names.find(line.name)] = line.terms[0].value
    } else if not line.terms.all(term => names.has(term.name) or term.is_plain_zero()) {
      return none
    }
  }

  Model {
    names,
    rules: rules.map(line => add_up(line.terms, names)),
    start,
    total_names: totals.map(line => line.name),
    totals: totals.map(line => add_up(line.terms, names)),
  }
}

fn Term.is_plain_zero(self) -> Bool { @name == "" and @value.numerator.is_zero() }

fn words_of(line: Str) -> List<Text> {
  var spaced = ""
  for char in line.chars {
    word = spaced.split(' ').last() else ""
    is_in_exponent = shape_of(word) == "9" and word.lower_ascii().ends_with("e")
    spaced += match char {
      '+' | '-' if is_in_exponent => "{char}"
      '+' | '-' | '*' | '/' | '=' | '\t' => " {char} "
      else => "{char}"
    }
  }

  spaced.words().map(word => "{word}")
}

// A number has the shape 9, a name has x, and anything else is its own.
fn shape_of(word: Str) -> Str {
  chars = word.char_list()
  if chars.first() is some('0'..='9' | '.') { return "9" }
  [first, ..] = chars else return word
  is_name = may_come_first(first) and chars.all(char => may_come_first(char) or may_follow(char))
  if is_name { "x" } else { word }
}

fn may_come_first(char: Char) -> Bool { unicode.is_letter(char) or char == '_' }

fn may_follow(char: Char) -> Bool {
  if unicode.is_default_ignorable(char) { return false }
  "0123456789₀₁₂₃₄₅₆₇₈₉".contains("{char}") or unicode.category(char).label is "Mn" | "Mc"
}

fn line_of(words: [Text]) -> Line? {
  if words is ["watch", only] { return line_of(["watch", only, "=", only]) }

  [keyword, name, "=", _, ..] = words else return none
  terms = try terms_of(words[3..])
  is_number = terms is [term] and term.name == ""
  is_statement = keyword is "next" | "watch" or (keyword == "start" and is_number)
  if is_statement and shape_of(name) == "x" { Line { keyword, name, terms } } else { none }
}

fn terms_of(words: [Text]) -> List<Term>? {
  // With a plus in front, every term comes after one sign or two.
  var signed: List<Text> = ["+"], terms = List<Term>()
  signed.extend(words)
  for pair in signed.chunks_by(word => word is "+" | "-").chunks(2) {
    [signs, product] = pair else return none
    if signs.size > 2 { return none }
    terms.push(try term_of(if signs.count(sign => sign == "-") == 1 { -1 } else { 1 }, product))
  }

  terms
}

const term_shapes = "9 9/9 x x/9 9x 9x/9 9*x 9*x/9 9/9x 9/9x/9 9/9*x 9/9*x/9"

fn term_of(sign: Int, words: [Text]) -> Term? {
  if not term_shapes.words().has(words.map(word => shape_of(word)).join("")) { return none }

  var above = Integer.from_int(sign), below = Integer.from_int(1)
  for i, word in words {
    if shape_of(word) != "9" { continue }
    (top, bottom) = try number_of(word)
    is_divisor = i > 0 and words[i - 1] == "/"
    above = above.mul(if is_divisor { bottom } else { top })
    below = below.mul(if is_divisor { top } else { bottom })
  }

  if below.is_zero() { return none }
  name = words.filter(word => shape_of(word) == "x").join("")
  Term { name, value: Fraction { numerator: above, denominator: below } }
}

fn number_of(word: Str) -> (Integer, Integer)? {
  written = try decimal.split(word)
  if written.exponent.abs() > 9999 { return none }
  top = written.digits() + "0".repeat(max(written.scale(), 0))
  bottom = "1" + "0".repeat(max(-written.scale(), 0))
  (
    try Integer.parse_decimal(top, system.no_limit),
    try Integer.parse_decimal(bottom, system.no_limit),
  )
}

fn add_up(terms: [Term], names: [Text]) -> Combination {
  var numerators = List.filled(names.size, Integer.from_int(0)), denominator = Integer.from_int(1)
  for term in terms {
    numerators = numerators.map(numerator => numerator.mul(term.value.denominator))
    if names.find(term.name) is some(i) {
      numerators[i] = numerators[i].add(term.value.numerator.mul(denominator))
    }

    denominator = denominator.mul(term.value.denominator)
  }

  Combination { numerators, denominator }
}
