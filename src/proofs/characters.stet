// What a text's characters say about its bytes, and the other way around.
part of notation

pub spec fn is_word_byte(byte: u8) -> Bool { byte is 'a'..='z' | 'A'..='Z' | '0'..='9' | '_' }

pub proof fn bytes_of_word(word: [u8]) {
  about is_word(word)

  require is_word(word)

  claim every i in 0..word.size {
    if word[i] < 128 { is_word_byte(word[i]) }
  }
}

pub proof fn ascii_word(word: [u8]) {
  require every byte in word { is_word_byte(byte) }
  claim is_word(word)
}

proof fn word_meets_char(text: [u8], size: Int, char: Char) {
  spec end = size + char.utf8_size()

  require 0 <= size, end <= text.size, is_word(text[..size]), text[size..end] == utf8_of(Int(char))

  claim if is_name_char(char) { is_word(text[..end]) }
  claim if not is_name_char(char) and is_word(up_to_space(text)) { text.find_or_end(' ') == size }

  utf8_push(text[..size], Int(char))

  word = up_to_space(text)
  if word.size > size { prove word == text[..end] + word[end..] }
}

pub proof fn ascii_is_one_line(text: [u8]) {
  require every byte in text { ' ' <= byte < 128 }
  claim is_one_line(text)
}

pub proof fn bytes_of_line(line: [u8]) {
  require is_one_line(line)
  claim every i in 0..line.size {
    if line[i] < 128 { line[i] != '\n' and line[i] != '\r' }
  }
}
