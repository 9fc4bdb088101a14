import ./model_reader { read_model }

fn basis_modulo_7(text: Str) -> Basis? { follow_totals(read_model(text), Field { prime: 7 }) }

test "a chain is followed to its end, and not the other way" {
  expect basis_modulo_7("next a = a\nnext b = a\nnext c = b\nnext d = c\nwatch c")
    == Basis { pivots: [0, 1, 2], rows: [[1, 0, 0, 0], [0, 1, 0, 0], [0, 0, 1, 0]] }
}

test "totals that are multiples of each other need one row" {
  expect basis_modulo_7("next a = 3 a\nnext b = 3 b\nwatch s = 2 a + b\nwatch t = -a - b/2")
    == Basis { pivots: [0], rows: [[1, 4]] }
}

test "a total that's always 0 needs no rows" {
  expect basis_modulo_7("next a = a\nwatch t = a - a") == Basis {}
}

test "a prime that divides a denominator can't be used" {
  expect basis_modulo_7(each("next a = a/14\nwatch a", "next a = a\nwatch t = a/7")) is none
}

fn chains_modulo_7(text: Str) -> Chains? { follow_ahead(read_model(text), Field { prime: 7 }) }

test "a total is followed ahead until its value is a combination of the earlier ones" {
  expect chains_modulo_7("next a = 2 a + 3 b\nnext b = a\nwatch t = a + b")
    == Chains { sources: [0], left_out: [[3]] }
  expect chains_modulo_7("next a = 2 a + 3 b\nnext b = a\nwatch b")
    == Chains { sources: [0, 0], left_out: [[3, 2]] }
}

test "a later total draws on the earlier ones, and may add nothing" {
  expect chains_modulo_7("next a = 2 a\nnext b = a + 3 b\nwatch a\nwatch t = 5 a\nwatch b")
    == Chains { sources: [0, 2], left_out: [[2, 0], [5, 0], [1, 3]] }
  expect chains_modulo_7("next a = a\nwatch t = 0") == Chains { left_out: [[]] }
}

expect chains_modulo_7(each("next a = a/14\nwatch a", "next a = a\nwatch t = a/7")) is none
