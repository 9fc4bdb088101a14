// These tests run the real main on a simulated machine.
import server/scenarios { CommandResult, run_command, start_command, write_file }

const lakes: [u8] = embed "../examples/lakes.txt"

const smaller_lakes = """
  # Reduced from 6 quantities to 2 variables.

  # Dictionary
  #   z1 = east_field + 1/2 west_field
  #   z2 = upper + middle + lower

  # Rules
  next z1 = 3/4 z1
  next z2 = 1/4 z1 + 9/10 z2

  # Watched totals
  watch in_water = z2

  # Starting values
  start z1 = 105/2
  start z2 = 7/3

  # Irrelevant, since they can never affect a watched total
  #   sediment

  """

fn with_tool(scene: fn()) { scenarios.run(main, autostart: false, scene) }

test "the README's example" with scenarios {
  with_tool(() => {
    write_file("lakes.txt", lakes)
    expect run_command("lakes.txt") == CommandResult { stdout: smaller_lakes }
  })
}

test "the output is a model, which can't be shrunk again" with scenarios {
  with_tool(() => {
    again = run_command("-", input: smaller_lakes).stdout
    expect again.starts_with("# Already as small as it can be, with 2 quantities.\n")
    expect again.contains("next z2 = 1/4 z1 + 9/10 z2\n")
    expect again.ends_with("# No quantity is irrelevant.\n")
  })
}

test "a total that's always 0 leaves no variables" with scenarios {
  with_tool(() => {
    expect run_command("-", input: "next a = a\nwatch t = a - a").stdout == """
      # Reduced from 1 quantity to 0 variables.

      # Watched totals
      watch t = 0

      # Irrelevant, since they can never affect a watched total
      #   a

      """
  })
}

test "names have subscripts and marks, and are compared character for character" with scenarios {
  input = """
    next CO₂ = 1/2 CO₂ + x₁
    next x₁ = x1
    next x1 = 0
    next पानी = पानी + CO₂
    next x̄ = x̄
    watch CO₂
    watch m̄ = x₁ + x1
    start x₁ = 2
    """
  with_tool(() => {
    expect run_command("-", input: input).stdout == """
      # Reduced from 5 quantities to 3 variables.

      # Dictionary
      #   CO₂ = CO₂
      #   x₁ = x₁
      #   x1 = x1

      # Rules
      next CO₂ = 1/2 CO₂ + x₁
      next x₁ = x1
      next x1 = 0

      # Watched totals
      watch CO₂ = CO₂
      watch m̄ = x₁ + x1

      # Starting values
      start CO₂ = 0
      start x₁ = 2
      start x1 = 0

      # Irrelevant, since they can never affect a watched total
      #   पानी
      #   x̄

      """
    expect run_command("-", input: "next \u{e9} = 0\nwatch e\u{301}").exit_code == 1
    expect run_command("-", input: "next ₂a = ₂a\nwatch ₂a\n")
      == CommandResult { exit_code: 1, stderr: "shrink: line 1, column 6: expected a name\n" }
  })
}

test "failures have a message and an exit code, and print no model" with scenarios {
  with_tool(() => {
    expect run_command("-", input: "next a = a\nwatch b")
      == CommandResult { exit_code: 1, stderr: "shrink: line 2: b has no rule (next b = ...)\n" }
    write_file("binary", [u8(0xff)])
    expect run_command("binary")
      == CommandResult { exit_code: 1, stderr: "shrink: the model isn't UTF-8 text\n" }
    expect run_command("x")
      == CommandResult { exit_code: 2, stderr: "shrink: \"x\": no such file or folder\n" }
    expect run_command("").exit_code == 2
  })
}

test "output that nobody is left to read is lost, and the exit code says so" with scenarios {
  with_tool(() => {
    tool = start_command("-")
    tool.close_output()
    tool.type_bytes(lakes)
    tool.close_input()
    expect tool.wait_for_exit(1s) == 3
    expect tool.stderr().starts_with("shrink: the output is incomplete: ")
  })
}
