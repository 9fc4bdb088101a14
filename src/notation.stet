// The characters of a model's file, and for claims, what a printed line means.
//
// Printing uses only the plainest of the forms that a file may have, as in `next a = -3/4 a + b`.
// The writer claims that its lines have the meaning that's given here, and the reader claims that
// it gives that meaning to any such line.
import unicode

part proofs/characters

pub fn is_name_char(char: Char) -> Bool { unicode.is_letter(char) or char is '0'..='9' | '_' }

pub fn is_line_break(char: Char) -> Bool {
  char is '\n' | '\r' | '\u{b}' | '\u{c}' | '\u{85}' | '\u{2028}' | '\u{2029}'
}

pub fn has_line_break(text: Str) -> Bool {
  claim if result { not is_one_line(text) }

  for char in text.chars {
    invariant if is_one_line(text) { is_one_line(_rest) }

    if is_line_break(char) { return true }
  }

  false
}

// Returns the letters, digits and underscores that the text begins with.
pub fn leading_word(text: Str) -> Str {
  claim text.starts_with(result) and is_word(result)
  claim if is_word(up_to_space(text)) { result == up_to_space(text) }

  var size = 0
  for char in text.chars {
    invariant 0 <= size <= text.size and text.bytes[size..] == _rest.bytes
    invariant is_word(text.bytes[..size])

    proof word_meets_char(text, size, char)
    if not is_name_char(char) { break }
    size += char.utf8_size()
  }

  proof bytes_of_word(text.bytes[..size])
  text[..size]
}

spec fn char_of(code: Int) -> Char? {
  if 0 <= code < 0x11_0000 { Char.of(u32(code)) } else { none }
}

pub spec fn is_word(text: [u8]) -> Bool {
  opaque

  is_utf8(text)
    and every code in utf8_chars(text) { char_of(code) is some(char) and is_name_char(char) }
}

pub spec fn is_name(text: [u8]) -> Bool {
  is_word(text) and text.size > 0 and text[0] is not '0'..='9'
}

pub spec fn is_one_line(text: [u8]) -> Bool {
  opaque

  is_utf8(text)
    and every code in utf8_chars(text) { char_of(code) is some(char) and not is_line_break(char) }
}

pub spec fn up_to_space(text: [u8]) -> [u8] { text[..text.find_or_end(' ')] }
