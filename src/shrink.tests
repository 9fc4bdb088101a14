import big { Integer }
import ./reading { read_model }

// The dictionary's coefficients, with a semicolon between entries.
fn entries_for(lines: [Str]) -> Text {
  dictionary = shrink(read_model(lines.join("\n"))).dictionary
  rows = dictionary.entries.map(entry => {
    List.filled_by(dictionary.width, i => "{entry.coefficient(i)}").join(" ")
  })

  rows.join("; ")
}

const first_prime = field.largest.prime
const second_prime = field.largest.previous().prime

test "a quantity whose effects cancel is irrelevant" {
  reduction = shrink(read_model("next a = a + c\nnext b = b - c\nnext c = 2 c\nwatch t = a + b"))
  expect reduction.smaller.size() == 1 and reduction.irrelevant == [2]
}

test "a coefficient that needs many primes is exact" {
  coefficient = "-{"7".repeat(300)}/1{"0".repeat(250)}"
  expect entries_for(["next a = a", "next b = b", "watch t = a + {coefficient} b"])
    == "1 {coefficient}"
}

test "a prime that hides a dependence doesn't lose it" {
  expect entries_for(["next a = a + {first_prime} b", "next b = b", "watch a"]) == "1 0; 0 1"
  expect entries_for(["next a = a", "next b = {first_prime + 1} b", "watch t = a + b"])
    == "1 0; 0 1"
}

test "a prime that divides a coefficient or a denominator doesn't change it" {
  prime = each(first_prime, second_prime)
  expect entries_for(["next a = a", "next b = b", "watch t = {prime} a + b"]) == "1 1/{prime}"
  expect entries_for(["next a = a", "next b = b", "watch t = a + {prime} b"]) == "1 {prime}"
  expect entries_for(["next a = a", "next b = b", "watch t = a + b/{prime}"]) == "1 1/{prime}"
}

test "a total that's always 0 needs no variables" {
  expect entries_for(["next a = a", "watch t = 0"]) == ""
  expect entries_for(["watch t = 0"]) == ""
}

fn names_for(totals: Str) -> List<Text> {
  shrink(read_model("next a = a\nnext b = b\nnext c = c\nnext z3 = z3\n{totals}")).smaller.names
}

test "a new name is never a total's or a quantity's, even an irrelevant one's" {
  expect names_for("watch z1 = a + b") == ["z2"]
  expect names_for("watch z1 = a + c\nwatch z4 = b + c") == ["z2", "z5"]
}

test "a variable keeps a name only if it's exactly that quantity" {
  expect names_for("watch t = -2 b") == ["b"]
  expect names_for("watch a = a + b\nwatch z3") == ["z1", "z3"]
}

// A plain version follows, which shares no code with the program. With few quantities and small
// coefficients, terms often cancel.
const quantity_count = 5

type Quantity = Int where 0 <= it < quantity_count
type Sixths = Int where -3 <= it <= 3
data Flow { into: Quantity, source: Quantity, sixths: Sixths }

fn sum_text(flows: [Flow], into: Int) -> Text {
  terms = flows.filter(flow => flow.into == into).map(flow => " + {flow.sixths}/6 x{flow.source}")
  "0{terms.join("")}"
}

// Each total's coefficients at each step, times a power of 6. By the Cayley-Hamilton theorem, later
// steps add nothing.
fn future_totals(rules: [Flow], totals: [Flow]) -> List<List<Integer>> {
  var rows = List<List<Integer>>()
  for total in 0..quantity_count {
    var row = List.filled(quantity_count, 0)
    for flow in totals {
      if flow.into == total { row[flow.source] += flow.sixths }
    }

    for _ in 0..quantity_count {
      rows.push(row.map(n => Integer.from_int(n)))
      var next = List.filled(quantity_count, 0)
      for flow in rules { next[flow.source] += row[flow.into] * flow.sixths }
      row = next
    }
  }

  rows
}

fn plain_rank(take rows: List<List<Integer>>) -> Int {
  var rank = 0
  for column in 0..quantity_count {
    found = rows.find_where(row => not row[column].is_zero()) else continue
    pivot = rows.remove(found)
    rows = rows.map(row => {
      List.filled_by(quantity_count, i => row[i].mul(pivot[column]).sub(pivot[i].mul(row[column])))
    })

    rank += 1
  }

  rank
}

test "the size and the irrelevant quantities match a plain version" (
  rules: [Flow],
  totals: [Flow],
) {
  var text = ""
  for i in 0..quantity_count {
    text += "next x{i} = {sum_text(rules, i)}\nwatch t{i} = {sum_text(totals, i)}\n"
  }

  reduction = shrink(read_model(text))
  future = future_totals(rules, totals)
  expect reduction.smaller.size() == plain_rank(future)
  for i in 0..quantity_count {
    expect reduction.irrelevant.has(i) == future.all(row => row[i].is_zero())
  }
}
