import big { Integer }
import ./linear { Combination }
import ./model_reader { read_model }
import ./samples { Flow, are_same_sums, inflow, quantity_count, shrunk }

// The dictionary's coefficients, with a semicolon between entries.
fn entries_for(lines: [Str], form: Form = :echelon) -> Text {
  dictionary = shrunk(read_model(lines.join("\n")), form).dictionary
  rows = dictionary.entries.map(entry => {
    List.filled_by(dictionary.width, i => "{entry.coefficient(i)}").join(" ")
  })

  rows.join("; ")
}

const first_prime = field.largest.prime
const second_prime = field.largest.previous().prime

test "a quantity whose effects cancel is irrelevant" {
  original = read_model("next a = a + c\nnext b = b - c\nnext c = 2 c\nwatch t = a + b")
  reduction = shrunk(original, each(Form.all))
  expect reduction.smaller.size() == 1 and reduction.irrelevant == [2]
}

test "a coefficient that needs many primes is exact" {
  coefficient = "-{"7".repeat(300)}/1{"0".repeat(250)}"
  expect entries_for(["next a = a", "next b = b", "watch t = a + {coefficient} b"])
    == "1 {coefficient}"
}

test "a prime that hides a dependence doesn't lose it" {
  expect entries_for(["next a = a + {first_prime} b", "next b = b", "watch a"]) == "1 0; 0 1"
  expect entries_for(["next a = a", "next b = {first_prime + 1} b", "watch t = a + b"])
    == "1 0; 0 1"
}

test "a prime that divides a coefficient or a denominator doesn't change it" {
  prime = each(first_prime, second_prime)
  expect entries_for(["next a = a", "next b = b", "watch t = {prime} a + b"]) == "1 1/{prime}"
  expect entries_for(["next a = a", "next b = b", "watch t = a + {prime} b"]) == "1 {prime}"
  expect entries_for(["next a = a", "next b = b", "watch t = a + b/{prime}"]) == "1 1/{prime}"
}

test "a total that's always 0 needs no variables" {
  form = each(Form.all)
  expect entries_for(["next a = a", "watch t = 0"], form) == ""
  expect entries_for(["watch t = 0"], form) == ""
}

test "looking ahead, a prime that ends a total early doesn't hand its variables to the next" {
  prime = each(first_prime, second_prime)
  expect entries_for(["next a = a + {prime} b", "next b = b", "watch a", "watch b"], :ahead)
    == "1 0; 1 {prime}"
  expect entries_for(["next a = a", "watch t = {prime} a", "watch a"], :ahead) == "{prime}"
}

test "looking ahead, a prime that divides a denominator or hides a variable changes nothing" {
  prime = each(first_prime, second_prime)
  expect entries_for(["next a = b/{prime}", "next b = a", "watch a"], :ahead) == "1 0; 0 1/{prime}"
  expect entries_for(["next a = a", "next b = {prime + 1} b", "watch t = a + b"], :ahead)
    == "1 1; 1 {prime + 1}"
}

test "looking ahead, a rule that needs many primes is exact" {
  rate = "-{"7".repeat(300)}/1{"0".repeat(250)}"
  smaller = shrunk(read_model("next a = {rate} b\nnext b = a\nwatch a"), :ahead).smaller
  expect "{smaller.rules[1].coefficient(0)}" == rate
}

fn names_for(totals: Str, form: Form = :echelon) -> List<Text> {
  original = read_model("next a = a\nnext b = b\nnext c = c\nnext z3 = z3\n{totals}")
  shrunk(original, form).smaller.names
}

test "a new name is never a total's or a quantity's, even an irrelevant one's" {
  expect names_for("watch z1 = 2 a + 2 b") == ["z2"]
  expect names_for("watch z1 = 2 a + 2 c\nwatch z4 = -b - c") == ["z2", "z5"]
}

test "a variable keeps a name only if it's exactly that quantity" {
  expect names_for("watch t = -2 b") == ["b"]
  expect names_for("watch a = a + b\nwatch z3") == ["z1", "z3"]
}

test "a total's name goes by its coefficients, however they're written, and uses up no number" {
  expect names_for("watch t = b/4 + 2/2 a + 0.25 b + c - c", each(Form.all)) == ["t"]
  expect names_for("watch z1 = a + b", each(Form.all)) == ["z1"]
  expect names_for("watch z4 = b + c\nwatch z1 = a + c") == ["z1", "z4"]
  expect names_for("watch t = a + c\nwatch u = 2 b + 2 c") == ["t", "z1"]
  expect names_for("watch near = a + b\nwatch nearer = a + b + 1e-99 c") == ["near", "c"]
}

test "a total that has a quantity's name is passed over, even if the quantity is irrelevant" {
  (taken, form) = (each("a", "c"), each(Form.all))
  expect names_for("watch {taken} = a + b", form) == [if form is :ahead { "y1" } else { "z1" }]
  expect names_for("watch {taken} = a + b\nwatch u = a + b\nwatch t = a + b", form) == ["u"]
  expect names_for("watch {taken} = b", form) == ["b"]
}

// A plain version follows, which shares no code with the program. With few quantities and small
// coefficients, terms often cancel.
type Sixths = Int where -3 <= it <= 3

// Each total's coefficients at each step, times a power of 6. By the Cayley-Hamilton theorem, later
// steps add nothing.
fn future_totals(rules: [Flow<Sixths>], totals: [Flow<Sixths>]) -> List<List<Integer>> {
  var rows = List<List<Integer>>()
  for total in 0..quantity_count {
    var row = List.filled(quantity_count, 0)
    for flow in totals {
      if flow.into == total { row[flow.source] += flow.sixths }
    }

    for _ in 0..quantity_count {
      rows.push(row.map(n => Integer.from_int(n)))
      var next = List.filled(quantity_count, 0)
      for flow in rules { next[flow.source] += row[flow.into] * flow.sixths }
      row = next
    }
  }

  rows
}

fn plain_rank(take rows: List<List<Integer>>) -> Int {
  var rank = 0
  for column in 0..quantity_count {
    found = rows.find_where(row => not row[column].is_zero()) else continue
    pivot = rows.remove(found)
    rows = rows.map(row => {
      List.filled_by(quantity_count, i => row[i].mul(pivot[column]).sub(pivot[i].mul(row[column])))
    })

    rank += 1
  }

  rank
}

fn model_of(rules: [Flow<Sixths>], totals: [Flow<Sixths>]) -> Model {
  names = List.filled_by(quantity_count, i => "x{i}")
  var text = ""
  for i, name in names {
    text += "next {name} = {inflow(rules, i, names)}\nwatch t{i} = {inflow(totals, i, names)}\n"
  }

  read_model(text)
}

test "the size and the irrelevant quantities match a plain version" (
  rules: [Flow<Sixths>],
  totals: [Flow<Sixths>],
  form: Form,
) {
  reduction = shrunk(model_of(rules, totals), form)
  future = future_totals(rules, totals)
  expect reduction.smaller.size() == plain_rank(future)
  for i in 0..quantity_count {
    expect reduction.irrelevant.has(i) == future.all(row => row[i].is_zero())
  }
}

test "looking ahead, the entries match a plain version" (
  rules: [Flow<Sixths>],
  totals: [Flow<Sixths>],
) {
  var taken = List<Combination>()
  for values in future_totals(rules, totals).chunks(quantity_count) {
    for step, numerators in values {
      if plain_rank(taken.map(sum => sum.numerators) + [numerators]) == taken.size { break }
      taken.push(Combination { numerators, denominator: Integer.from_int(6).pow(step + 1) })
    }
  }

  expect are_same_sums(shrunk(model_of(rules, totals), :ahead).dictionary.entries, taken)
}
