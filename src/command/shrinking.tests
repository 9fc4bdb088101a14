// The smaller model that's printed, in each form.
import server/scenarios { CommandResult, run_command, write_file }
import ../main { smaller_lakes, with_tool }

test "the README's example" with scenarios {
  with_tool(() => {
    expect run_command("lakes.txt") == CommandResult { stdout: smaller_lakes }
  })
}

test "the output is a model, which can't be shrunk again" with scenarios {
  with_tool(() => {
    again = run_command("-", input: smaller_lakes).stdout
    expect again.starts_with("# Already as small as it can be, with 2 quantities.\n")
    expect again.contains("next in_water = 1/4 z1 + 9/10 in_water\n")
    expect again.ends_with("# No quantity is irrelevant.\n")
  })
}

test "a total that's always 0 leaves no variables" with scenarios {
  with_tool(() => {
    expect run_command("-", input: "next a = a\nwatch t = a - a").stdout == """
      # Reduced from 1 quantity to 0 variables.

      # Watched totals
      watch t = 0

      # Irrelevant, since they can never affect a watched total
      #   a

      """
  })
}

test "the README's example, looking ahead" with scenarios {
  with_tool(() => {
    stdout = """
      # Reduced from 6 quantities to 2 variables.

      # Dictionary
      #   in_water = upper + middle + lower
      #   y1 = 1/4 east_field + 1/8 west_field + 9/10 upper + 9/10 middle + 9/10 lower

      # Rules
      next in_water = y1
      next y1 = -27/40 in_water + 33/20 y1

      # Watched totals
      watch in_water = in_water

      # Starting values
      start in_water = 7/3
      start y1 = 609/40

      # Irrelevant, since they can never affect a watched total
      #   sediment

      """
    expect run_command("--ahead lakes.txt") == CommandResult { stdout }
  })
}

test "looking ahead, twin regions need one region's variables" with scenarios {
  model = """
    next north_young = 2 north_old
    next north_old = 1/2 north_young + 1/4 north_old
    next south_young = 2 south_old
    next south_old = 1/2 south_young + 1/4 south_old
    next graves = graves + 3/4 north_old + 3/4 south_old
    watch paid = 3 north_old + south_young + south_old
    start north_young = 10
    start north_old = 4
    start south_old = 1/3
    """
  with_tool(() => {
    stdout = """
      # Reduced from 5 quantities to 2 variables.

      # Dictionary
      #   paid = 3 north_old + south_young + south_old
      #   y1 = 3/2 north_young + 3/4 north_old + 1/2 south_young + 9/4 south_old

      # Rules
      next paid = y1
      next y1 = paid + 1/4 y1

      # Watched totals
      watch paid = paid

      # Starting values
      start paid = 37/3
      start y1 = 75/4

      # Irrelevant, since they can never affect a watched total
      #   graves

      """
    expect run_command("--ahead -", input: model) == CommandResult { stdout }
  })
}

test "looking ahead, totals take turns, and a variable keeps a name only if it's unscaled"
    with scenarios {
  model = """
    next a = 1/2 b
    next b = c + d
    next c = a - d
    next d = d
    next z1 = a
    next e = 1/3 e
    watch nothing = 0
    watch a
    watch twice = 2 a + b
    watch z2 = 3 e + a
    start b = 6
    start d = -1
    start e = 1/2
    """
  with_tool(() => {
    stdout = """
      # Reduced from 6 quantities to 4 variables.

      # Dictionary
      #   a = a
      #   y1 = 1/2 b
      #   y2 = 1/2 c + 1/2 d
      #   z2 = a + 3 e

      # Rules
      next a = y1
      next y1 = y2
      next y2 = 1/2 a
      next z2 = -1/3 a + y1 + 1/3 z2

      # Watched totals
      watch nothing = 0
      watch a = a
      watch twice = 2 a + 2 y1
      watch z2 = z2

      # Starting values
      start a = 0
      start y1 = 3
      start y2 = -1/2
      start z2 = 3/2

      # Irrelevant, since they can never affect a watched total
      #   z1

      """
    expect run_command("--ahead -", input: model) == CommandResult { stdout }
  })
}

test "looking ahead applies to a model that can't be shrunk" with scenarios {
  model = """
    next a = a + b
    next b = a
    watch t = a + b
    start a = 1
    """
  with_tool(() => {
    stdout = """
      # Already as small as it can be, with 2 quantities.

      # Dictionary
      #   t = a + b
      #   y1 = 2 a + b

      # Rules
      next t = y1
      next y1 = t + y1

      # Watched totals
      watch t = t

      # Starting values
      start t = 1
      start y1 = 2

      # No quantity is irrelevant.

      """
    expect run_command("--ahead -", input: model) == CommandResult { stdout }
  })
}

test "quantities whose terms cancel in a total are irrelevant, whatever they start at"
    with scenarios {
  model = "next a = 2 a\nnext b = a + b\nwatch t = b - b\nstart a = 5\n"
  with_tool(() => {
    stdout = """
      # Reduced from 2 quantities to 0 variables.

      # Watched totals
      watch t = 0

      # Irrelevant, since they can never affect a watched total
      #   a
      #   b

      """
    expect run_command("-", input: model) == CommandResult { stdout }
  })
}

test "a model may have a byte-order mark, CR LF and terms with signs of their own" with scenarios {
  model = "\u{feff}start b = -2.5e-1 # first\r\nwatch t = 2 * a + 4 b / 3\r\n\r\n"
    + "next a = 75e-2 a + -b + b\r\nnext b = b/4 + .5 * b\r\nstart a = 1\r\n"
  with_tool(() => {
    write_file("model.txt", model)
    stdout = """
      # Reduced from 2 quantities to 1 variable.

      # Dictionary
      #   z1 = a + 2/3 b

      # Rules
      next z1 = 3/4 z1

      # Watched totals
      watch t = 2 z1

      # Starting values
      start z1 = 5/6

      # No quantity is irrelevant.

      """
    expect run_command("model.txt") == CommandResult { stdout }
  })
}
