// What the reader has to make of a line that's in the printed form.
part of statement

spec fn unindented(text: [u8]) -> [u8] { text[text.skip(0, blanks)..] }

spec fn upcoming(input: Scanner) -> [u8] { unindented(input.rest) }

spec fn is_slash_next(text: [u8]) -> Bool { unindented(text).starts_with("/") }

pub spec fn ratio_of(fraction: Fraction) -> Ratio {
  Ratio { numerator: fraction.numerator.value(), denominator: fraction.denominator.value() }
}

pub spec fn NamedTerm.as_written(self) -> WrittenTerm {
  WrittenTerm { name: @name.bytes, coefficient: ratio_of(@coefficient) }
}

pub spec fn as_written(terms: [NamedTerm]) -> List<WrittenTerm> {
  terms.map(term => term.as_written())
}

// The two sides of `name = ...`.
spec fn sides_of(text: [u8]) -> (List<u8>, List<u8>)? {
  name = up_to_space(text)
  if is_name(name) { (name, try text[name.size..].strip_prefix(" = ")) } else { none }
}

spec fn named_sum_in(text: [u8]) -> (List<u8>, List<WrittenTerm>)? {
  (name, right) = try sides_of(text)
  (name, try notation.sum_in(right))
}

spec fn named_number_in(text: [u8]) -> (List<u8>, Ratio)? {
  (name, right) = try sides_of(text)
  (name, try notation.number_in(right))
}

pub spec fn rule_in(line: [u8]) -> (List<u8>, List<WrittenTerm>)? {
  named_sum_in(try line.strip_prefix("next "))
}

pub spec fn total_in(line: [u8]) -> (List<u8>, List<WrittenTerm>)? {
  named_sum_in(try line.strip_prefix("watch "))
}

pub spec fn start_in(line: [u8]) -> (List<u8>, Ratio)? {
  named_number_in(try line.strip_prefix("start "))
}

pub spec fn is_printed(line: [u8]) -> Bool {
  is_statement =
    rule_in(line) is not none or total_in(line) is not none or start_in(line) is not none
  notation.is_one_line(line) and (notation.is_remark(line) or (is_statement and not line.has('#')))
}

pub spec fn is_meaning(parsed: Statement?, line: [u8]) -> Bool {
  match parsed {
    none => notation.is_remark(line)
    some(:next(name, sum)) => rule_in(line) == (name.bytes, as_written(sum))
    some(:watch(name, sum)) => total_in(line) == (name.bytes, as_written(sum))
    some(:start(name, value)) => start_in(line) == (name.bytes, ratio_of(value))
  }
}

// The digits that a text begins with, if they're a whole number, and the text that follows them.
spec fn whole_number_at(text: [u8]) -> (Int, List<u8>)? {
  end = text.skip(0, digits)
  if end == 0 or text.get(end) is not none | some(' ' | '/') { return none }
  (value_of_digits(text[..end], 10), text[end..])
}

proof fn parts_of_fraction(text: [u8]) {
  spec word = up_to_space(text)
  spec slash = word.find_or_end('/')

  claim if notation.unsigned_in(word) is some(ratio) {
    unindented(text) == text
      and whole_number_at(text) == (ratio.numerator, text[slash..])
      and if slash == word.size {
        ratio.denominator == 1
      } else {
        unindented(text[slash..]) == text[slash..]
          and text[slash] == '/'
          and whole_number_at(text[slash..][1..]) == (ratio.denominator, text[word.size..])
      }
  }
}

proof fn parts_of_sum(text: [u8], is_subtracted: Bool) {
  spec unsigned = notation.without_minus(text)

  claim if notation.terms_in(text, is_subtracted) is not none {
    not text.starts_with("+")
      and unindented(unsigned) == unsigned
      and notation.product_at(unsigned) is some((_, rest))
      and not is_slash_next(rest)
      and (rest.size == 0
        or (rest.size > 3
          and unindented(rest) == rest[1..]
          and unindented(rest[1..][1..]) == rest[3..]))
  }
}

proof fn parts_of_line(line: [u8]) {
  spec keyword = up_to_space(line)

  claim if is_printed(line) and not notation.is_remark(line) {
    line.cut('#').0 == line
      and unindented(line) == line
      and notation.is_word(keyword)
      and keyword.size < line.size
      and unindented(line[keyword.size..]) == line[keyword.size + 1..]
      and (keyword == "next") == (rule_in(line) is not none)
      and (keyword == "watch") == (total_in(line) is not none)
      and (keyword == "start") == (start_in(line) is not none)
  }

  if is_printed(line) and not notation.is_remark(line) {
    prove if rule_in(line) is not none { keyword == "next" }
    prove if total_in(line) is not none { keyword == "watch" }
    prove if start_in(line) is not none { keyword == "start" }
    notation.ascii_word(keyword)
  }
}

pub proof fn line_splits(line: [u8], keyword: [u8], name: [u8]) {
  require is_name(name), notation.right_side(line, keyword, name) is not none, not keyword.has('#')
  claim notation.right_side(line, keyword, name) is some(right)
    and line.strip_prefix(keyword + " ") is some(sides)
    and sides_of(sides) == (name, right)
    and line.has('#') == right.has('#')
}
