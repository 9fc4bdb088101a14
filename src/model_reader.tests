import ./plain_reader { plain_model }
import ./samples { are_same_model, ratio, row }

fn mistake_in(text: Str) -> Text {
  _ = read_model(text) catch mistake { return "{mistake}" }
  "accepted"
}

const sample = "\u{feff}watch t = a + b\r\nstart a = -3/4\n\nnext b = a/2 # half\nnext a = 2e0 b"

test "statements come in any order, and a quantity starts at 0 unless it says otherwise" {
  expect read_model(sample) == Model {
    names: ["b", "a"],
    rules: [row([0, 1], over: 2), row([2, 0])],
    start: [ratio(0, 1), ratio(-3, 4)],
    total_names: ["t"],
    totals: [row([1, 1])],
  }
}

test "a misspelled name is refused wherever it is" {
  line = each("next b = c", "next b = 0 c", "watch c", "watch t = a - c", "start c = 1")
  expect mistake_in("next a = a\nwatch a\n{line}") == "line 3: c has no rule (next c = ...)"
}

test "nothing can be said twice" {
  text = "next a = a\nwatch a\nstart a = 1\n"
  expect mistake_in("{text}next a = 0") == "line 4: a already has a next line, which is line 1"
  expect mistake_in("{text}watch a = 0") == "line 4: a already has a watch line, which is line 2"
  expect mistake_in("{text}start a = 0") == "line 4: a already has a start line, which is line 3"
}

test "a model has to watch something" {
  expect mistake_in(each("", "next a = a")).starts_with("nothing is watched")
}

test "a stray line break doesn't hide a statement in a comment, or join two lines" {
  (stray, code) = each(
    ("\r", ""),
    ("\u{b}", ""),
    ("\u{c}", ""),
    ("\u{85}", code_note("0085")),
    ("\u{2028}", code_note("2028")),
    ("\u{2029}", code_note("2029")),
  )
  lines = each("watch a # it{stray}start a = 5", "watch ab = a{stray}- a")
  expect mistake_in("next a = a\n{lines}")
    == "line 2, column 13: a line has to end with LF or CR LF{code}"
}

fn code_note(digits: Str) -> Text { " (U+{digits} can't be part of a statement)" }

test "a character outside ASCII that no statement may hold is given by its code" {
  expect mistake_in("next a = a − b")
    == "line 1, column 12: expected +, - or the end of the line{code_note("2212")}"
  expect mistake_in("next x = 1/2 x²").ends_with(code_note("00B2"))
  expect mistake_in("\u{feff}next é = é × 2").ends_with(code_note("00D7"))
  expect mistake_in("next a = 1e−5 a").ends_with(code_note("2212"))
}

test "such a character gets its code wherever it's put in a statement" {
  (stray, code) = each(("\u{a0}", "00A0"), ("\u{fe0f}", "FE0F"), ("\u{1f600}", "1F600"))
  chars = each("next α₁ = -3/4 b + 2.5e1 * c / 7", "watch t", "start b = -1/3").char_list()
  for at in 0..=chars.size {
    line = text_of(chars[..at]) + stray + text_of(chars[at..])
    expect mistake_in(line).ends_with(code_note(code))
  }
}

test "a mistake at any other character gets no code" {
  line = each("next a = a β", "next ₂a = 0", "next a = a ^ 2", "next a = a b − c", "next a = # −")
  expect mistake_in(line).starts_with("line 1, column") and not mistake_in(line).contains("U+")
}

// With no digit after its sign, this `e` isn't an exponent, so it's the first mistake.
expect mistake_in("start a = 2e-\u{a0}1")
  == "line 1, column 12: expected a space or * after the number"

test "a spare line break at either end of a line does no harm" {
  expect mistake_in(sample.replace("half", "hal\u{2028}")) == "accepted"
  expect read_model("next a = a\r\r\n\rwatch a # it\r") == read_model("next a = a\nwatch a")
}

expect mistake_in("\n# note\nnext a = a/0") == "line 3, column 12: can't divide by 0"

// Both readers refuse the text, or both read it as the same model.
fn readers_agree(text: Str) -> Bool {
  expected = plain_model(text)
  found = read_model(text) catch _ { return expected is none }
  expected is some(model) and are_same_model(found, model)
}

fn text_of(chars: [Char]) -> Text { chars.map(char => "{char}").join("") }

test "a damaged file is refused, or read as what it now says" (position: u8, replacement: Char?) {
  var chars = sample.char_list()
  at = Int(position) % chars.size
  if replacement is some(char) { chars[at] = char } else { chars.truncate(at) }
  expect readers_agree(text_of(chars))
}

// Its names are one slip away from each other, and from an exponent.
const every_form = """
  next e = -3/4 e1 + .5 * α - -2 e / 7 # e
  next e1 = 0
  next α = 25e-2 α+e/1.5
  watch e
  watch t = e1 - α
  start e1 = -7/3
  start α = 1.E+2
  """

test "every slip of one character is refused, or read as what it now says" {
  set_time_limit(120s)
  expect mistake_in(every_form) == "accepted"

  chars = every_form.char_list()
  slips = "019.eEα_₁²\u{304}\u{fe0f}+-*/=#,(− \t\r\n\u{b}\u{c}\u{2028}"
  typed = slips.char_list().map(char => "{char}") + [""]
  for at in 0..chars.size {
    (before, rest, after) = (text_of(chars[..at]), text_of(chars[at..]), text_of(chars[at + 1..]))
    inserted = typed.map(slip => before + slip + rest)
    replaced = typed.map(slip => before + slip + after)
    expect (inserted + replaced + [before]).filter(text => not readers_agree(text)) == []
  }
}

test "every short run of words is refused, or read as what it says" {
  set_time_limit(120s)
  words = ["", "a", "0", "3", "+", "-", "*", "/"]
  var lines: List<Text> = [each("watch t =", "start a =")]
  for _ in 0..4 {
    lines = lines.flat_map(line => words.map(word => "{line} {word}"))
  }

  expect lines.filter(line => not readers_agree("next a = a\nwatch a\n{line}")) == []
}
