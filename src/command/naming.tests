// What the quantities and the smaller model's variables are called.
import server/scenarios { CommandResult, run_command }
import ../main { pairs, with_tool }

test "names have subscripts and marks, and are compared character for character" with scenarios {
  input = """
    next CO₂ = 1/2 CO₂ + x₁
    next x₁ = x1
    next x1 = 0
    next पानी = पानी + CO₂
    next x̄ = x̄
    watch CO₂
    watch m̄ = x₁ + x1
    start x₁ = 2
    """
  with_tool(() => {
    expect run_command("-", input: input).stdout == """
      # Reduced from 5 quantities to 3 variables.

      # Dictionary
      #   CO₂ = CO₂
      #   x₁ = x₁
      #   x1 = x1

      # Rules
      next CO₂ = 1/2 CO₂ + x₁
      next x₁ = x1
      next x1 = 0

      # Watched totals
      watch CO₂ = CO₂
      watch m̄ = x₁ + x1

      # Starting values
      start CO₂ = 0
      start x₁ = 2
      start x1 = 0

      # Irrelevant, since they can never affect a watched total
      #   पानी
      #   x̄

      """
    expect run_command("-", input: "next \u{e9} = 0\nwatch e\u{301}").exit_code == 1
    expect run_command("-", input: "next ₂a = ₂a\nwatch ₂a\n")
      == CommandResult { exit_code: 1, stderr: "shrink: line 1, column 6: expected a name\n" }
  })
}

test "a variable is called after the first total that it's exactly" with scenarios {
  with_tool(() => {
    stdout = """
      # Reduced from 7 quantities to 4 variables.

      # Dictionary
      #   z1 = a + b
      #   wet = c + 1/2 d
      #   e = e
      #   rest = f - g

      # Rules
      next z1 = 1/2 z1
      next wet = 1/3 wet
      next e = 2 e
      next rest = 1/5 rest

      # Watched totals
      watch double = 2 z1
      watch wet = wet
      watch damp = wet
      watch growth = e
      watch rest = rest

      # Starting values
      start z1 = 3
      start wet = 3/2
      start e = 0
      start rest = -4

      # No quantity is irrelevant.

      """
    expect run_command("-", input: pairs) == CommandResult { stdout }
  })
}

test "looking ahead, one total's later value can be called after another" with scenarios {
  model = """
    next a = b
    next b = c
    next c = a + 2 c
    watch now = a + b
    watch soon = c + b
    start a = 1
    start c = 1/2
    """
  with_tool(() => {
    stdout = """
      # Already as small as it can be, with 3 quantities.

      # Dictionary
      #   now = a + b
      #   soon = b + c
      #   y1 = a + 3 c

      # Rules
      next now = soon
      next soon = y1
      next y1 = now + 2 y1

      # Watched totals
      watch now = now
      watch soon = soon

      # Starting values
      start now = 1
      start soon = 1/2
      start y1 = 5/2

      # No quantity is irrelevant.

      """
    expect run_command("--ahead -", input: model) == CommandResult { stdout }
  })
}

test "looking ahead, a number is skipped if a quantity or a total has its name" with scenarios {
  model = """
    next y1 = y1/2
    next z1 = z1/3
    next c = c/4
    watch y3 = y1 + z1 + c
    start y1 = 12
    start z1 = 36
    """
  with_tool(() => {
    stdout = """
      # Already as small as it can be, with 3 quantities.

      # Dictionary
      #   y3 = y1 + z1 + c
      #   y2 = 1/2 y1 + 1/3 z1 + 1/4 c
      #   y4 = 1/4 y1 + 1/9 z1 + 1/16 c

      # Rules
      next y3 = y2
      next y2 = y4
      next y4 = 1/24 y3 - 3/8 y2 + 13/12 y4

      # Watched totals
      watch y3 = y3

      # Starting values
      start y3 = 48
      start y2 = 18
      start y4 = 7

      # No quantity is irrelevant.

      """
    expect run_command("--ahead -", input: model) == CommandResult { stdout }
  })
}

test "no variable takes an irrelevant quantity's name, even if a total has it too" with scenarios {
  model = """
    next a = a/2 + c
    next b = b/2 - c
    next c = 2 c
    next z1 = z1 + a
    watch c = a + b
    start a = 1/2
    start b = 1/3
    start c = 9
    """
  with_tool(() => {
    stdout = """
      # Reduced from 4 quantities to 1 variable.

      # Dictionary
      #   z2 = a + b

      # Rules
      next z2 = 1/2 z2

      # Watched totals
      watch c = z2

      # Starting values
      start z2 = 5/6

      # Irrelevant, since they can never affect a watched total
      #   c
      #   z1

      """
    expect run_command("-", input: model) == CommandResult { stdout }
  })
}
