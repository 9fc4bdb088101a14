// The line that suggests --ahead.
import big { Integer }
import server/scenarios { CommandResult, run_command, write_file }
import ../main { with_tool }
import ../field

const hint =
  "shrink: the dictionary needs very long numbers, so --ahead may be faster and shorter\n"

fn steady(total: Str) -> Text { "next a = a\nnext b = b\nnext c = c\nwatch t = {total}" }

test "long numbers in the dictionary get one hint, and then the answer" with scenarios {
  long = "7".repeat(each(125, 1000))
  total = each("a + {long} b", "a + b + 1/{long} c")
  with_tool(() => {
    usual = run_command("-", input: steady(total))
    expect usual.exit_code == 0 and usual.stderr == hint
    expect usual.stdout.contains("#   t = {total}\n")
    expect run_command("--ahead -", input: steady(total)) == CommandResult { stdout: usual.stdout }
  })
}

// This is 0 modulo each of the 100 largest primes that fit.
fn multiple_of_primes() -> Integer {
  var product = Integer.from_int(1), current = field.largest
  for _ in 0..100 {
    product = product.mul(current.modulus())
    current = current.previous()
  }

  product
}

test "a dictionary with no number over 100 digits gets no hint" with scenarios {
  (nines, unlucky) = ("9".repeat(99), multiple_of_primes())
  model = each(
    steady("a + {nines}9/{nines}8 b - {nines}5/{nines}7 c"),
    steady("1e900 a + 1e900 b") + "\nstart a = 1e900",
    "next a = 1e900 a + {unlucky} b\nnext b = b\nwatch a",
    "next a = a\nnext b = b + {unlucky} b\nwatch t = a + 1e2000 b",
  )
  with_tool(() => {
    result = run_command("-", input: model)
    expect result.exit_code == 0 and result.stderr == ""
  })
}

test "translating gets the hint, but only once the table is accepted" with scenarios {
  with_tool(() => {
    write_file("model.txt", steady("a + {"7".repeat(1000)} b"))
    expect run_command("--starts - model.txt", input: "scenario,a\ns,1")
      == CommandResult { stdout: "scenario,t\ns,1\n", stderr: hint }
    expect run_command("--starts - model.txt", input: "scenario,d\ns,1") == CommandResult {
      exit_code: 1,
      stderr: "shrink: standard input: line 1: d isn't a quantity\n",
    }
  })
}

test "a run's first and last steps come once each, and it never gets the hint" with scenarios {
  model = steady("a + {"7".repeat(1000)} b")
  (options, rows) = each(
    ("--run 0", "0,0\n"),
    ("--run 0 --every 5 --digits 1", "0,0\n"),
    ("--run 3 --every 3", "0,0\n3,0\n"),
    ("--run 3 --every 1000000000 --digits 1000", "0,0\n3,0\n"),
  )
  with_tool(() => {
    expect run_command("{options} -", input: model) == CommandResult { stdout: "step,t\n{rows}" }
  })
}

test "the hint leaves the answer whole" with scenarios {
  total = "a + {"7".repeat(130)} b"
  with_tool(() => {
    stdout = """
      # Reduced from 2 quantities to 1 variable.

      # Dictionary
      #   t = {total}

      # Rules
      next t = t

      # Watched totals
      watch t = t

      # Starting values
      start t = 1

      # No quantity is irrelevant.

      """
    expect run_command("-", input: "next a = a\nnext b = b\nwatch t = {total}\nstart a = 1\n")
      == CommandResult { stdout, stderr: hint }
  })
}
