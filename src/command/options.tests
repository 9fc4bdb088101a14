// The help, and the command lines that are refused.
import server/scenarios { CommandResult, run_command, write_file }
import ../main { with_tool }

test "the help says that either file can be standard input, and that neither is written"
    with scenarios {
  with_tool(() => {
    help = run_command(each("--help", "-h"))
    expect help.exit_code == 0 and help.stderr == ""
    expect help.stdout.starts_with("usage: shrink [options] FILE\n")
    expect help.stdout.ends_with("  -h, --help\n")
    expect help.stdout.count("- for standard input") == 2 and not help.stdout.contains("output")
  })
}

test "options that are out of range or don't go together are refused" with scenarios {
  options = each(
    "--run -1",
    "--run 1000000001",
    "--run 1.5",
    "--run 1e3",
    "--run 1 --every 0",
    "--run 1 --every 1000000001",
    "--run 1 --digits 0",
    "--run 1 --digits 1001",
    "--run 1 --exact --digits 12",
    "--every 1",
    "--digits 6",
    "--exact",
  )
  with_tool(() => {
    result = run_command("{options} lakes.txt")
    expect result.exit_code == 2 and result.stdout == "" and result.stderr != ""
  })
}

test "a second table is refused, and doesn't replace the first" with scenarios {
  with_tool(() => {
    write_file("b.csv", "scenario,lower\nthaw,1\n")
    expect run_command("--run 0 --starts weather.csv --starts b.csv lakes.txt")
      == CommandResult { exit_code: 2, stderr: "shrink: --starts was given twice (see --help)\n" }
  })
}

test "an option with a value can't be repeated, however it's written, but a flag can"
    with scenarios {
  options = [("--starts", "weather.csv"), ("--run", "2"), ("--every", "2"), ("--digits", "3")]
  (name, value) = options[each(0..options.size)]
  again = each("{name} {value}", "{name}={value}")
  once = options.map(option => "{option.0} {option.1}").join(" ")
  with_tool(() => {
    expect run_command("{once} lakes.txt").exit_code == 0
    for line in ["{again} {once} lakes.txt", "{once} lakes.txt {again}"] {
      expect run_command(line)
        == CommandResult { exit_code: 2, stderr: "shrink: {name} was given twice (see --help)\n" }
    }

    expect run_command("--ahead --ahead lakes.txt") == run_command("--ahead lakes.txt")
    expect run_command("--exact --run 2 --exact lakes.txt")
      == run_command("--run 2 --exact lakes.txt")
  })
}
