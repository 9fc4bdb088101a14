// The characters of a model's file, and for claims, what a printed line means.
//
// Printing uses only the plainest of the forms that a file may have, as in `next a = -3/4 a + b`.
// The writer claims that its lines have the meaning that's given here, and the reader claims that
// it gives that meaning to any such line.
import unicode

part proofs/characters, proofs/notation

pub fn is_name_char(char: Char) -> Bool {
  unicode.is_letter(char) or char is '0'..='9' | '_' or is_attachment(char)
}

// A subscript digit or a visible combining mark, which belongs to the character before it.
fn is_attachment(char: Char) -> Bool {
  if char < '\u{80}' { return false }

  is_mark = unicode.category(char) is :nonspacing_mark | :spacing_mark
  char is '₀'..='₉' or (is_mark and not unicode.is_default_ignorable(char))
}

pub fn begins_with_attachment(text: Str) -> Bool {
  claim result == is_attachment_first(text)

  text.chars.first() is some(char) and is_attachment(char)
}

pub fn is_line_break(char: Char) -> Bool {
  char is '\n' | '\r' | '\u{b}' | '\u{c}' | '\u{85}' | '\u{2028}' | '\u{2029}'
}

pub fn has_line_break(text: Str) -> Bool {
  claim if result { not is_one_line(text) }

  for char in text.chars {
    invariant if is_one_line(text) { is_one_line(_rest) }

    if is_line_break(char) { return true }
  }

  false
}

// Returns the start of the text, up to the first character that no name can have.
pub fn leading_word(text: Str) -> Str {
  claim text.starts_with(result) and is_word(result)
  claim if is_word(up_to_space(text)) { result == up_to_space(text) }

  var size = 0
  for char in text.chars {
    invariant 0 <= size <= text.size and text.bytes[size..] == _rest.bytes
    invariant is_word(text.bytes[..size])

    proof word_meets_char(text, size, char)
    if not is_name_char(char) { break }
    size += char.utf8_size()
  }

  text[..size]
}

spec fn char_of(code: Int) -> Char? {
  if 0 <= code < 0x11_0000 { Char.of(u32(code)) } else { none }
}

pub spec fn is_word(text: [u8]) -> Bool {
  opaque

  is_utf8(text)
    and every code in utf8_chars(text) { char_of(code) is some(char) and is_name_char(char) }
}

pub spec fn is_name(text: [u8]) -> Bool {
  is_word(text) and text.size > 0 and text[0] is not '0'..='9' and not is_attachment_first(text)
}

spec fn is_attachment_first(text: [u8]) -> Bool {
  opaque

  claim if text.size > 0 and text[0] < 128 { not result }

  is_utf8(text)
    and utf8_chars(text).first() is some(code)
    and char_of(code) is some(char)
    and is_attachment(char)
}

pub spec fn is_one_line(text: [u8]) -> Bool {
  opaque

  is_utf8(text)
    and every code in utf8_chars(text) { char_of(code) is some(char) and not is_line_break(char) }
}

pub spec fn up_to_space(text: [u8]) -> [u8] { text[..text.find_or_end(' ')] }

// It can be part of a line, and doesn't start a comment there.
pub spec fn is_plain(text: [u8]) -> Bool { is_one_line(text) and not text.has('#') }

pub spec data Ratio { numerator: Int, denominator: Int }
pub spec data WrittenTerm { name: List<u8>, coefficient: Ratio }

pub spec fn Ratio.negated_if(self, is_negated: Bool) -> Ratio {
  Ratio { ..self, numerator: if is_negated { -@numerator } else { @numerator } }
}

pub spec fn WrittenTerm.negated_if(self, is_negated: Bool) -> WrittenTerm {
  WrittenTerm { ..self, coefficient: @coefficient.negated_if(is_negated) }
}

pub spec fn are_digits(word: [u8]) -> Bool {
  word.size > 0 and every byte in word { byte is '0'..='9' }
}

// A number such as `3` or `3/4`.
pub spec fn unsigned_in(word: [u8]) -> Ratio? {
  slash = word.find_or_end('/')
  if not are_digits(word[..slash]) { return none }

  numerator = value_of_digits(word[..slash], 10)
  if slash == word.size { return Ratio { numerator, denominator: 1 } }

  denominator = value_of_digits(word[slash + 1..], 10)
  if are_digits(word[slash + 1..]) and denominator > 0 {
    Ratio { numerator, denominator }
  } else {
    none
  }
}

pub spec fn without_minus(text: [u8]) -> [u8] {
  if text.starts_with("-") { text[1..] } else { text }
}

pub spec fn number_in(word: [u8]) -> Ratio? {
  (try unsigned_in(without_minus(word))).negated_if(word.starts_with("-"))
}

// A product such as `a` or `3/4 a` at the start of a text, and the text that follows it.
pub spec fn product_at(text: [u8]) -> (WrittenTerm, List<u8>)? {
  opaque

  claim if result is some((_, rest)) { rest.size < text.size }

  first = up_to_space(text)
  if is_name(first) {
    return (
      WrittenTerm { name: first, coefficient: Ratio { numerator: 1, denominator: 1 } },
      text[first.size..],
    )
  }

  coefficient = try unsigned_in(first)
  after = try text[first.size..].strip_prefix(" ")
  name = up_to_space(after)
  if is_name(name) { (WrittenTerm { name, coefficient }, after[name.size..]) } else { none }
}

// Products that are joined by ` + ` and ` - `. Each may have a minus of its own.
pub spec fn terms_in(text: [u8], is_subtracted: Bool) -> List<WrittenTerm>? {
  decreases text.size

  (product, rest) = try product_at(without_minus(text))
  term = product.negated_if(text.starts_with("-") != is_subtracted)
  if rest.size == 0 { return [term] }
  if not rest.starts_with(" + ") and not rest.starts_with(" - ") { return none }
  [term] + try terms_in(rest[3..], rest[1] == '-')
}

pub spec fn sum_in(text: [u8]) -> List<WrittenTerm>? {
  if text == "0" { [] } else { terms_in(text, false) }
}

// The right side of a line such as `next a = ...`, if it has this keyword and name.
pub spec fn right_side(line: [u8], keyword: [u8], name: [u8]) -> List<u8>? {
  line.strip_prefix(keyword + " " + name + " = ")
}

pub spec fn is_remark(line: [u8]) -> Bool { line.size == 0 or line[0] == '#' }

pub spec fn statements_in(lines: [List<u8>]) -> List<List<u8>> {
  lines.filter(line => not is_remark(line))
}
