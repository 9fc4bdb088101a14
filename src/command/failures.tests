// The messages and exit codes for a model that can't be read, and for lost output.
import server/scenarios { CommandResult, run_command, start_command, write_file }
import ../main { lakes, with_tool }

test "a pasted character is refused with its code" with scenarios {
  with_tool(() => {
    square = run_command("-", input: "next x = 1/2 x²\nwatch x\n")
    expect square.exit_code == 1 and square.stdout == "" and square.stderr.contains("U+00B2")
    expect run_command("--ahead -", input: "next a = a − b\nnext b = b\nwatch a\n")
      == CommandResult {
        exit_code: 1,
        stderr: "shrink: line 1, column 12: expected +, - or the end of the line"
          + " (U+2212 can't be part of a statement)\n",
      }
  })
}

test "failures have a message and an exit code, and print no model" with scenarios {
  with_tool(() => {
    expect run_command("-", input: "next a = a\nwatch b")
      == CommandResult { exit_code: 1, stderr: "shrink: line 2: b has no rule (next b = ...)\n" }
    write_file("binary", [u8(0xff)])
    expect run_command("binary")
      == CommandResult { exit_code: 1, stderr: "shrink: the model isn't UTF-8 text\n" }
    expect run_command("x")
      == CommandResult { exit_code: 2, stderr: "shrink: \"x\": no such file or folder\n" }
    expect run_command("").exit_code == 2
  })
}

test "output that nobody is left to read is lost, and the exit code says so" with scenarios {
  with_tool(() => {
    tool = start_command(each("-", "--ahead -", "--run 1000000000 -", "--starts weather.csv -"))
    tool.close_output()
    tool.type_bytes(lakes)
    tool.close_input()
    expect tool.wait_for_exit(1s) == 3
    expect tool.stderr().starts_with("shrink: the output is incomplete: ")
  })
}

test "a constant is refused, with a way to get its effect" with scenarios {
  with_tool(() => {
    expect run_command("-", input: "next a = a/2 + 5\nwatch a\n") == CommandResult {
      exit_code: 1,
      stderr: "shrink: line 1, column 16: a constant isn't linear,"
        + " so multiply it by a quantity that starts at 1 and stays there\n",
    }
  })
}

test "the model is checked before a table is opened" with scenarios {
  with_tool(() => {
    write_file("model.txt", "next a = a\nwatch a\nnext a = 0\n")
    expect run_command("--run 1 --starts missing.csv model.txt") == CommandResult {
      exit_code: 1,
      stderr: "shrink: line 3: a already has a next line, which is line 1\n",
    }

    write_file("model.txt", "next a = a\nwatch a\n")
    expect run_command("--starts missing.csv model.txt")
      == CommandResult { exit_code: 2, stderr: "shrink: \"missing.csv\": no such file or folder\n" }
  })
}
