// What's wrong with a model's file or a table of scenarios.
import ./notation

pub data Mistake { line: Int? = none, column: Int? = none, message: Text }

pub Mistake is Shown {
  fn text(self) -> Text {
    line = @line else return @message
    column = @column else return "line {line}: {@message}"
    "line {line}, column {column}: {@message}"
  }
}

// A character that no statement may hold can be invisible, or look like one that's allowed. This
// gives its code, if a mistake is at one, or at a word that one cuts short, as in `1e−5`.
pub fn stray_code(from_mistake: Str, whole: Str) -> Text {
  after_word = from_mistake[notation.leading_word(from_mistake).size..]
  stray = after_word.chars.first() else return ""
  if stray < '\u{80}' { return "" }

  " ({code_of(stray)} can't be part of {whole})"
}

pub fn code_of(char: Char) -> Text { "U+{Int(char).hex(4).upper_ascii()}" }
