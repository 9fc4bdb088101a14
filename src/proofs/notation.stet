// What a text means when it's put together from parts that have a meaning.
part of notation

pub proof fn plain_parts_join(before: [u8], glue: [u8], after: [u8]) {
  require is_plain(before),
    is_plain(after),
    every byte in glue { ' ' <= byte < 128 and byte != '#' }
  claim is_plain(before + glue + after)

  ascii_is_one_line(glue)
}

pub proof fn whole_number_is_written(numerator: Int) {
  spec text = signed_decimal(numerator)

  claim is_plain(text) and number_in(text) == Ratio { numerator, denominator: 1 }

  size = max(numerator, -numerator)
  decimal_back(size)
  ascii_is_one_line(text)
}

pub proof fn fraction_is_written(numerator: Int, denominator: Int) {
  spec text = signed_decimal(numerator) + "/" + signed_decimal(denominator)

  require denominator > 0

  claim is_plain(text) and number_in(text) == Ratio { numerator, denominator }

  size = max(numerator, -numerator)
  decimal_back(size)
  decimal_back(denominator)
  ascii_is_one_line(text)
}

pub proof fn bytes_of_number(word: [u8]) {
  require unsigned_in(word) is not none
  claim word.size > 0 and word[0] is '0'..='9'
  claim every i in 0..word.size { word[i] is '0'..='9' | '/' }
}

pub proof fn product_is_written(number: [u8], name: [u8]) {
  spec text = number + " " + name

  require is_plain(number), unsigned_in(number) is not none, is_name(name)

  claim is_plain(name) and is_plain(text)
  claim product_at(name)
    == (WrittenTerm { name, coefficient: Ratio { numerator: 1, denominator: 1 } }, [])
  claim unsigned_in(number) is some(coefficient)
    and product_at(text) == (WrittenTerm { name, coefficient }, [])

  prove up_to_space(name) == name and up_to_space(text) == number
}

// A product doesn't begin with a sign or a space.
pub proof fn start_of_product(text: [u8]) {
  about product_at(text)

  require product_at(text) is not none

  claim text.size > 0 and (text[0] >= 128 or is_word_byte(text[0]))
}

pub proof fn first_term(sign: [u8], product: [u8]) {
  require sign == "" or sign == "-", product_at(product) is some((_, rest)) and rest.size == 0
  claim product_at(product) is some((term, _))
    and terms_in(sign + product, false) == [term.negated_if(sign == "-")]
}

proof fn product_ignores_tail(text: [u8], tail: [u8]) {
  require product_at(text) is not none, tail.starts_with(" ")
  claim product_at(text) is some((term, rest)) and product_at(text + tail) == (term, rest + tail)

  first = up_to_space(text)
  prove up_to_space(text + tail) == first
  if not is_name(first) {
    after = text[first.size + 1..]
    prove (text + tail)[first.size..].strip_prefix(" ") == after + tail
  }
}

pub proof fn one_more_term(text: [u8], is_subtracted: Bool, sign: [u8], product: [u8]) {
  require sign == " + " or sign == " - ", product_at(product) is some((_, rest)) and rest.size == 0
  require terms_in(text, is_subtracted) is not none
  decreases text.size
  claim terms_in(text, is_subtracted) is some(terms)
    and product_at(product) is some((term, _))
    and terms_in(text + sign + product, is_subtracted) == terms + [term.negated_if(sign == " - ")]

  prove without_minus(text + sign + product) == without_minus(text) + (sign + product)

  product_ignores_tail(without_minus(text), sign + product)
  if product_at(without_minus(text)) is some((_, rest)) {
    if rest.size > 0 {
      one_more_term(rest[3..], rest[1] == '-', sign, product)
      prove (rest + (sign + product))[3..] == rest[3..] + sign + product
    } else {
      prove (rest + (sign + product))[3..] == product
    }
  }
}
