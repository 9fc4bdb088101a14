import ./reading { read_model }

// The dictionary's coefficients, with a semicolon between entries.
fn entries_for(lines: [Str]) -> Text {
  dictionary = shrink(read_model(lines.join("\n"))).dictionary
  rows = dictionary.entries.map(entry => {
    List.filled_by(dictionary.width, i => "{entry.coefficient(i)}").join(" ")
  })

  rows.join("; ")
}

const first_prime = field.largest.prime
const second_prime = field.largest.previous().prime

test "a quantity whose effects cancel is irrelevant" {
  reduction = shrink(read_model("next a = a + c\nnext b = b - c\nnext c = 2 c\nwatch t = a + b"))
  expect reduction.smaller.size() == 1 and reduction.irrelevant == [2]
}

test "a coefficient that needs many primes is exact" {
  coefficient = "-{"7".repeat(300)}/1{"0".repeat(250)}"
  expect entries_for(["next a = a", "next b = b", "watch t = a + {coefficient} b"])
    == "1 {coefficient}"
}

test "a prime that hides a dependence doesn't lose it" {
  expect entries_for(["next a = a + {first_prime} b", "next b = b", "watch a"]) == "1 0; 0 1"
  expect entries_for(["next a = a", "next b = {first_prime + 1} b", "watch t = a + b"])
    == "1 0; 0 1"
}

test "a prime that divides a coefficient or a denominator doesn't change it" {
  prime = each(first_prime, second_prime)
  expect entries_for(["next a = a", "next b = b", "watch t = {prime} a + b"]) == "1 1/{prime}"
  expect entries_for(["next a = a", "next b = b", "watch t = a + {prime} b"]) == "1 {prime}"
  expect entries_for(["next a = a", "next b = b", "watch t = a + b/{prime}"]) == "1 1/{prime}"
}

test "a total that's always 0 needs no variables" {
  expect entries_for(["next a = a", "watch t = 0"]) == ""
  expect entries_for(["watch t = 0"]) == ""
}
