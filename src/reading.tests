import ./samples { row }

fn mistake_in(text: Str) -> Text {
  _ = read_model(text) catch mistake { return "{mistake}" }
  "accepted"
}

const sample = "\u{feff}watch t = a + b\r\nstart a = -3/4\n\nnext b = a/2 # half\nnext a = 2e0 b"

test "statements come in any order, and a quantity starts at 0 unless it says otherwise" {
  expect read_model(sample) == Model {
    names: ["b", "a"],
    rules: [row([0, 1], over: 2), row([2, 0])],
    start: [row([0]), row([-3], over: 4)],
    total_names: ["t"],
    totals: [row([1, 1])],
  }
}

test "a misspelled name is refused wherever it is" {
  line = each("next b = c", "next b = 0 c", "watch c", "watch t = a - c", "start c = 1")
  expect mistake_in("next a = a\nwatch a\n{line}") == "line 3: c has no rule (next c = ...)"
}

test "nothing can be said twice" {
  text = "next a = a\nwatch a\nstart a = 1\n"
  expect mistake_in("{text}next a = 0") == "line 4: a already has a next line, which is line 1"
  expect mistake_in("{text}watch a = 0") == "line 4: a already has a watch line, which is line 2"
  expect mistake_in("{text}start a = 0") == "line 4: a already has a start line, which is line 3"
}

test "a model has to watch something" {
  expect mistake_in(each("", "next a = a")).starts_with("nothing is watched")
}

test "a stray line break doesn't hide a statement in a comment, or join two lines" {
  stray = each("\r", "\u{b}", "\u{c}", "\u{85}", "\u{2028}", "\u{2029}")
  lines = each("watch a # it{stray}start a = 5", "watch ab = a{stray}- a")
  expect mistake_in("next a = a\n{lines}")
    == "line 2, column 13: a line has to end with LF or CR LF"
}

test "a spare carriage return at either end of a line does no harm" {
  expect read_model("next a = a\r\r\n\rwatch a # it\r") == read_model("next a = a\nwatch a")
}

expect mistake_in("\n# note\nnext a = a/0") == "line 3, column 12: can't divide by 0"

test "a damaged file is read or refused, without a panic" (position: u8, replacement: Char?) {
  var chars = sample.char_list()
  at = Int(position) % chars.size
  if replacement is some(char) { chars[at] = char } else { chars.truncate(at) }
  _ = mistake_in(chars.map(char => "{char}").join(""))
}
