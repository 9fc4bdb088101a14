import ./reading { read_model }

fn basis_modulo_7(text: Str) -> Basis? { follow_totals(read_model(text), Field { prime: 7 }) }

test "a chain is followed to its end, and not the other way" {
  expect basis_modulo_7("next a = a\nnext b = a\nnext c = b\nnext d = c\nwatch c")
    == Basis { pivots: [0, 1, 2], rows: [[1, 0, 0, 0], [0, 1, 0, 0], [0, 0, 1, 0]] }
}

test "totals that are multiples of each other need one row" {
  expect basis_modulo_7("next a = 3 a\nnext b = 3 b\nwatch s = 2 a + b\nwatch t = -a - b/2")
    == Basis { pivots: [0], rows: [[1, 4]] }
}

test "a total that's always 0 needs no rows" {
  expect basis_modulo_7("next a = a\nwatch t = a - a") == Basis {}
}

test "a prime that divides a denominator can't be used" {
  expect basis_modulo_7(each("next a = a/14\nwatch a", "next a = a\nwatch t = a/7")) is none
}
