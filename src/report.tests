import ./dictionary { Form }
import ./plain_reader { plain_model }
import ./samples { Flow, are_same_model, inflow, shrunk }

// These could be taken for a new variable, a keyword or an exponent.
const awkward_names: List<Text> = ["z1", "z3", "next", "e1", "α\u{304}₂"]

type Sixths = Int where -7 <= it <= 7

// The proofs show that our writer and reader agree. This shows that they have the README's format.
test "the output means the smaller model to the plain reader too" (
  rules: [Flow<Sixths>],
  totals: [Flow<Sixths>],
  start: [Sixths; 5],
  form: Form,
) {
  var text = "watch z2 = 0\n"
  for i, name in awkward_names {
    text += "next {name} = {inflow(rules, i, awkward_names)}\n"
    text += "watch {name} = {inflow(totals, i, awkward_names)}\n"
    text += "start {name} = {start[i]}/6\n"
  }

  original = model_reader.read_model(text)
  reduction = shrunk(original, form)
  expect plain_model(describe(original, reduction)) is some(printed)
    and are_same_model(printed, reduction.smaller)
}

test "everything is in the order of the next lines, and a total keeps the name z1" {
  original = model_reader.read_model("""
    watch z1 = -2 a + 4 c - 6/4 b
    next y = y
    next c = -c
    next x = a
    next b = b
    next a = -a
    start a = 1
    """)
  expect describe(original, shrunk(original, :echelon)) == """
    # Reduced from 5 quantities to 2 variables.

    # Dictionary
    #   z2 = c - 1/2 a
    #   b = b

    # Rules
    next z2 = -z2
    next b = b

    # Watched totals
    watch z1 = 4 z2 - 3/2 b

    # Starting values
    start z2 = -1/2
    start b = 0

    # Irrelevant, since they can never affect a watched total
    #   y
    #   x

    """
}
