// These tests run the real main on a simulated machine.
import big { Integer }
import server/scenarios { CommandResult, run_command, start_command, write_file }

const lakes: [u8] = embed "../examples/lakes.txt"
const weather_file: [u8] = embed "../examples/weather.csv"
const weather: Text = weather_file.utf8_lossy()

const smaller_lakes = """
  # Reduced from 6 quantities to 2 variables.

  # Dictionary
  #   z1 = east_field + 1/2 west_field
  #   in_water = upper + middle + lower

  # Rules
  next z1 = 3/4 z1
  next in_water = 1/4 z1 + 9/10 in_water

  # Watched totals
  watch in_water = in_water

  # Starting values
  start z1 = 105/2
  start in_water = 7/3

  # Irrelevant, since they can never affect a watched total
  #   sediment

  """

fn with_tool(scene: fn()) { scenarios.run(main, autostart: false, scene) }

test "the README's example" with scenarios {
  with_tool(() => {
    write_file("lakes.txt", lakes)
    expect run_command("lakes.txt") == CommandResult { stdout: smaller_lakes }
  })
}

test "the output is a model, which can't be shrunk again" with scenarios {
  with_tool(() => {
    again = run_command("-", input: smaller_lakes).stdout
    expect again.starts_with("# Already as small as it can be, with 2 quantities.\n")
    expect again.contains("next in_water = 1/4 z1 + 9/10 in_water\n")
    expect again.ends_with("# No quantity is irrelevant.\n")
  })
}

test "a total that's always 0 leaves no variables" with scenarios {
  with_tool(() => {
    expect run_command("-", input: "next a = a\nwatch t = a - a").stdout == """
      # Reduced from 1 quantity to 0 variables.

      # Watched totals
      watch t = 0

      # Irrelevant, since they can never affect a watched total
      #   a

      """
  })
}

test "names have subscripts and marks, and are compared character for character" with scenarios {
  input = """
    next CO₂ = 1/2 CO₂ + x₁
    next x₁ = x1
    next x1 = 0
    next पानी = पानी + CO₂
    next x̄ = x̄
    watch CO₂
    watch m̄ = x₁ + x1
    start x₁ = 2
    """
  with_tool(() => {
    expect run_command("-", input: input).stdout == """
      # Reduced from 5 quantities to 3 variables.

      # Dictionary
      #   CO₂ = CO₂
      #   x₁ = x₁
      #   x1 = x1

      # Rules
      next CO₂ = 1/2 CO₂ + x₁
      next x₁ = x1
      next x1 = 0

      # Watched totals
      watch CO₂ = CO₂
      watch m̄ = x₁ + x1

      # Starting values
      start CO₂ = 0
      start x₁ = 2
      start x1 = 0

      # Irrelevant, since they can never affect a watched total
      #   पानी
      #   x̄

      """
    expect run_command("-", input: "next \u{e9} = 0\nwatch e\u{301}").exit_code == 1
    expect run_command("-", input: "next ₂a = ₂a\nwatch ₂a\n")
      == CommandResult { exit_code: 1, stderr: "shrink: line 1, column 6: expected a name\n" }
  })
}

test "the README's example, looking ahead" with scenarios {
  with_tool(() => {
    write_file("lakes.txt", lakes)
    stdout = """
      # Reduced from 6 quantities to 2 variables.

      # Dictionary
      #   in_water = upper + middle + lower
      #   y1 = 1/4 east_field + 1/8 west_field + 9/10 upper + 9/10 middle + 9/10 lower

      # Rules
      next in_water = y1
      next y1 = -27/40 in_water + 33/20 y1

      # Watched totals
      watch in_water = in_water

      # Starting values
      start in_water = 7/3
      start y1 = 609/40

      # Irrelevant, since they can never affect a watched total
      #   sediment

      """
    expect run_command("--ahead lakes.txt") == CommandResult { stdout }
  })
}

test "looking ahead, twin regions need one region's variables" with scenarios {
  model = """
    next north_young = 2 north_old
    next north_old = 1/2 north_young + 1/4 north_old
    next south_young = 2 south_old
    next south_old = 1/2 south_young + 1/4 south_old
    next graves = graves + 3/4 north_old + 3/4 south_old
    watch paid = 3 north_old + south_young + south_old
    start north_young = 10
    start north_old = 4
    start south_old = 1/3
    """
  with_tool(() => {
    stdout = """
      # Reduced from 5 quantities to 2 variables.

      # Dictionary
      #   paid = 3 north_old + south_young + south_old
      #   y1 = 3/2 north_young + 3/4 north_old + 1/2 south_young + 9/4 south_old

      # Rules
      next paid = y1
      next y1 = paid + 1/4 y1

      # Watched totals
      watch paid = paid

      # Starting values
      start paid = 37/3
      start y1 = 75/4

      # Irrelevant, since they can never affect a watched total
      #   graves

      """
    expect run_command("--ahead -", input: model) == CommandResult { stdout }
  })
}

test "looking ahead, totals take turns, and a variable keeps a name only if it's unscaled"
    with scenarios {
  model = """
    next a = 1/2 b
    next b = c + d
    next c = a - d
    next d = d
    next z1 = a
    next e = 1/3 e
    watch nothing = 0
    watch a
    watch twice = 2 a + b
    watch z2 = 3 e + a
    start b = 6
    start d = -1
    start e = 1/2
    """
  with_tool(() => {
    stdout = """
      # Reduced from 6 quantities to 4 variables.

      # Dictionary
      #   a = a
      #   y1 = 1/2 b
      #   y2 = 1/2 c + 1/2 d
      #   z2 = a + 3 e

      # Rules
      next a = y1
      next y1 = y2
      next y2 = 1/2 a
      next z2 = -1/3 a + y1 + 1/3 z2

      # Watched totals
      watch nothing = 0
      watch a = a
      watch twice = 2 a + 2 y1
      watch z2 = z2

      # Starting values
      start a = 0
      start y1 = 3
      start y2 = -1/2
      start z2 = 3/2

      # Irrelevant, since they can never affect a watched total
      #   z1

      """
    expect run_command("--ahead -", input: model) == CommandResult { stdout }
  })
}

test "looking ahead applies to a model that can't be shrunk" with scenarios {
  model = """
    next a = a + b
    next b = a
    watch t = a + b
    start a = 1
    """
  with_tool(() => {
    stdout = """
      # Already as small as it can be, with 2 quantities.

      # Dictionary
      #   t = a + b
      #   y1 = 2 a + b

      # Rules
      next t = y1
      next y1 = t + y1

      # Watched totals
      watch t = t

      # Starting values
      start t = 1
      start y1 = 2

      # No quantity is irrelevant.

      """
    expect run_command("--ahead -", input: model) == CommandResult { stdout }
  })
}

test "looking ahead, a number is skipped if a quantity or a total has its name" with scenarios {
  model = """
    next y1 = y1/2
    next z1 = z1/3
    next c = c/4
    watch y3 = y1 + z1 + c
    start y1 = 12
    start z1 = 36
    """
  with_tool(() => {
    stdout = """
      # Already as small as it can be, with 3 quantities.

      # Dictionary
      #   y3 = y1 + z1 + c
      #   y2 = 1/2 y1 + 1/3 z1 + 1/4 c
      #   y4 = 1/4 y1 + 1/9 z1 + 1/16 c

      # Rules
      next y3 = y2
      next y2 = y4
      next y4 = 1/24 y3 - 3/8 y2 + 13/12 y4

      # Watched totals
      watch y3 = y3

      # Starting values
      start y3 = 48
      start y2 = 18
      start y4 = 7

      # No quantity is irrelevant.

      """
    expect run_command("--ahead -", input: model) == CommandResult { stdout }
  })
}

const pairs = """
  next a = 1/2 a
  next b = 1/2 b
  next c = 1/3 c
  next d = 1/3 d
  next e = 2 e
  next f = 1/5 f
  next g = 1/5 g
  watch double = 2 a + 2 b
  watch wet = d/2 + c
  watch damp = c + 0.5 d
  watch growth = e
  watch rest = f - g
  start a = 1
  start b = 2
  start d = 3
  start g = 4
  """

test "a variable is called after the first total that it's exactly" with scenarios {
  with_tool(() => {
    stdout = """
      # Reduced from 7 quantities to 4 variables.

      # Dictionary
      #   z1 = a + b
      #   wet = c + 1/2 d
      #   e = e
      #   rest = f - g

      # Rules
      next z1 = 1/2 z1
      next wet = 1/3 wet
      next e = 2 e
      next rest = 1/5 rest

      # Watched totals
      watch double = 2 z1
      watch wet = wet
      watch damp = wet
      watch growth = e
      watch rest = rest

      # Starting values
      start z1 = 3
      start wet = 3/2
      start e = 0
      start rest = -4

      # No quantity is irrelevant.

      """
    expect run_command("-", input: pairs) == CommandResult { stdout }
  })
}

test "looking ahead, one total's later value can be called after another" with scenarios {
  model = """
    next a = b
    next b = c
    next c = a + 2 c
    watch now = a + b
    watch soon = c + b
    start a = 1
    start c = 1/2
    """
  with_tool(() => {
    stdout = """
      # Already as small as it can be, with 3 quantities.

      # Dictionary
      #   now = a + b
      #   soon = b + c
      #   y1 = a + 3 c

      # Rules
      next now = soon
      next soon = y1
      next y1 = now + 2 y1

      # Watched totals
      watch now = now
      watch soon = soon

      # Starting values
      start now = 1
      start soon = 1/2
      start y1 = 5/2

      # No quantity is irrelevant.

      """
    expect run_command("--ahead -", input: model) == CommandResult { stdout }
  })
}

const hint =
  "shrink: the dictionary needs very long numbers, so --ahead may be faster and shorter\n"

fn steady(total: Str) -> Text { "next a = a\nnext b = b\nnext c = c\nwatch t = {total}" }

test "long numbers in the dictionary get one hint, and then the answer" with scenarios {
  long = "7".repeat(each(125, 1000))
  total = each("a + {long} b", "a + b + 1/{long} c")
  with_tool(() => {
    usual = run_command("-", input: steady(total))
    expect usual.exit_code == 0 and usual.stderr == hint
    expect usual.stdout.contains("#   t = {total}\n")
    expect run_command("--ahead -", input: steady(total)) == CommandResult { stdout: usual.stdout }
  })
}

// This is 0 modulo each of the 100 largest primes that fit.
fn multiple_of_primes() -> Integer {
  var product = Integer.from_int(1), current = field.largest
  for _ in 0..100 {
    product = product.mul(current.modulus())
    current = current.previous()
  }

  product
}

test "a dictionary with no number over 100 digits gets no hint" with scenarios {
  (nines, unlucky) = ("9".repeat(99), multiple_of_primes())
  model = each(
    steady("a + {nines}9/{nines}8 b - {nines}5/{nines}7 c"),
    steady("1e900 a + 1e900 b") + "\nstart a = 1e900",
    "next a = 1e900 a + {unlucky} b\nnext b = b\nwatch a",
    "next a = a\nnext b = b + {unlucky} b\nwatch t = a + 1e2000 b",
  )
  with_tool(() => {
    result = run_command("-", input: model)
    expect result.exit_code == 0 and result.stderr == ""
  })
}

test "a pasted character is refused with its code" with scenarios {
  with_tool(() => {
    square = run_command("-", input: "next x = 1/2 x²\nwatch x\n")
    expect square.exit_code == 1 and square.stdout == "" and square.stderr.contains("U+00B2")
    expect run_command("--ahead -", input: "next a = a − b\nnext b = b\nwatch a\n")
      == CommandResult {
        exit_code: 1,
        stderr: "shrink: line 1, column 12: expected +, - or the end of the line"
          + " (U+2212 can't be part of a statement)\n",
      }
  })
}

test "failures have a message and an exit code, and print no model" with scenarios {
  with_tool(() => {
    expect run_command("-", input: "next a = a\nwatch b")
      == CommandResult { exit_code: 1, stderr: "shrink: line 2: b has no rule (next b = ...)\n" }
    write_file("binary", [u8(0xff)])
    expect run_command("binary")
      == CommandResult { exit_code: 1, stderr: "shrink: the model isn't UTF-8 text\n" }
    expect run_command("x")
      == CommandResult { exit_code: 2, stderr: "shrink: \"x\": no such file or folder\n" }
    expect run_command("").exit_code == 2
  })
}

test "output that nobody is left to read is lost, and the exit code says so" with scenarios {
  with_tool(() => {
    write_file("starts.csv", weather)
    tool = start_command(each("-", "--ahead -", "--run 1000000000 -", "--starts starts.csv -"))
    tool.close_output()
    tool.type_bytes(lakes)
    tool.close_input()
    expect tool.wait_for_exit(1s) == 3
    expect tool.stderr().starts_with("shrink: the output is incomplete: ")
  })
}

test "the help says that either file can be standard input, and that neither is written"
    with scenarios {
  with_tool(() => {
    help = run_command(each("--help", "-h"))
    expect help.exit_code == 0 and help.stderr == ""
    expect help.stdout.starts_with("usage: shrink [options] FILE\n")
    expect help.stdout.ends_with("  -h, --help\n")
    expect help.stdout.count("- for standard input") == 2 and not help.stdout.contains("output")
  })
}

test "a run prints the totals at each step" with scenarios {
  with_tool(() => {
    write_file("lakes.txt", lakes)
    stdout = "step,in_water\n0,2.33333333333\n1,15.225\n2,23.54625\n3,28.5744375\n4,31.254103125\n"
    expect run_command("--run 4 lakes.txt") == CommandResult { stdout }
    expect run_command("--run 4 -", input: smaller_lakes) == CommandResult { stdout }
  })
}

test "a run rounds only what it prints" with scenarios {
  model = """
    next big = 10 big
    next twin = 10 twin
    next half = -1/2 half
    next tiny = tiny/10
    next one = one
    watch big
    watch half
    watch tiny
    watch gap = 1e30 big - 1e30 twin + one/3
    watch up = 1.235 one
    watch down = 1.245 one
    watch none = big - twin
    start big = 0.9995
    start twin = 0.9995
    start half = 100
    start tiny = 0.09996
    start one = 1
    """
  with_tool(() => {
    stdout = """
      step,big,half,tiny,gap,up,down,none
      0,1,100,0.1,0.333,1.24,1.24,0
      3,1e3,-12.5,0.0001,0.333,1.24,1.24,0
      6,1e6,1.56,1e-7,0.333,1.24,1.24,0
      7,1e7,-0.781,1e-8,0.333,1.24,1.24,0

      """
    expect run_command("--run 7 --every 3 --digits 3 -", input: model) == CommandResult { stdout }
  })
}

test "a run can print fractions, and --ahead changes nothing in it" with scenarios {
  model = "next a = a/2 + b/3\nnext b = -a\nwatch step = a + b\nwatch b\nstart a = 6\n"
  with_tool(() => {
    expect run_command("{each("", "--ahead ")}--run 4 --every 2 --exact -", input: model)
      == CommandResult { stdout: "step,step,b\n0,6,0\n2,-7/2,-3\n4,19/24,5/4\n" }
  })
}

test "a run's first and last steps come once each, and it never gets the hint" with scenarios {
  model = steady("a + {"7".repeat(1000)} b")
  (options, rows) = each(
    ("--run 0", "0,0\n"),
    ("--run 0 --every 5 --digits 1", "0,0\n"),
    ("--run 3 --every 3", "0,0\n3,0\n"),
    ("--run 3 --every 1000000000 --digits 1000", "0,0\n3,0\n"),
  )
  with_tool(() => {
    expect run_command("{options} -", input: model) == CommandResult { stdout: "step,t\n{rows}" }
  })
}

test "options that are out of range or don't go together are refused" with scenarios {
  options = each(
    "--run -1",
    "--run 1000000001",
    "--run 1.5",
    "--run 1e3",
    "--run 1 --every 0",
    "--run 1 --every 1000000001",
    "--run 1 --digits 0",
    "--run 1 --digits 1001",
    "--run 1 --exact --digits 12",
    "--every 1",
    "--digits 6",
    "--exact",
  )
  with_tool(() => {
    write_file("lakes.txt", lakes)
    result = run_command("{options} lakes.txt")
    expect result.exit_code == 2 and result.stdout == "" and result.stderr != ""
  })
}

test "a second table is refused, and doesn't replace the first" with scenarios {
  with_tool(() => {
    write_file("lakes.txt", lakes)
    write_file("a.csv", weather)
    write_file("b.csv", "scenario,lower\nthaw,1\n")
    expect run_command("--run 0 --starts a.csv --starts b.csv lakes.txt")
      == CommandResult { exit_code: 2, stderr: "shrink: --starts was given twice (see --help)\n" }
  })
}

test "an option with a value can't be repeated, however it's written, but a flag can"
    with scenarios {
  options = [("--starts", "a.csv"), ("--run", "2"), ("--every", "2"), ("--digits", "3")]
  (name, value) = options[each(0..options.size)]
  again = each("{name} {value}", "{name}={value}")
  once = options.map(option => "{option.0} {option.1}").join(" ")
  with_tool(() => {
    write_file("lakes.txt", lakes)
    write_file("a.csv", weather)
    expect run_command("{once} lakes.txt").exit_code == 0
    for line in ["{again} {once} lakes.txt", "{once} lakes.txt {again}"] {
      expect run_command(line)
        == CommandResult { exit_code: 2, stderr: "shrink: {name} was given twice (see --help)\n" }
    }

    expect run_command("--ahead --ahead lakes.txt") == run_command("--ahead lakes.txt")
    expect run_command("--exact --run 2 --exact lakes.txt")
      == run_command("--run 2 --exact lakes.txt")
  })
}

test "each scenario is run in turn" with scenarios {
  saved = "\u{feff}\"scenario\",\"lower\",\"east_field\",sediment\r\n\"dry year\",,10,5\r\n\r\n"
    + " flood , \"-7/3\" ,1e3,\r\nas written,,,\r\n"
  with_tool(() => {
    write_file("lakes.txt", lakes)
    write_file("starts.csv", saved)
    stdout = """
      scenario,step,in_water
      dry year,0,2.33333333333
      dry year,1,7.725
      dry year,2,11.17125
      flood,0,-2
      flood,1,251.325
      flood,2,416.03625
      as written,0,2.33333333333
      as written,1,15.225
      as written,2,23.54625

      """
    expect run_command("--run 2 --starts starts.csv lakes.txt") == CommandResult { stdout }
  })
}

test "without a run, scenarios are translated into either form's variables" with scenarios {
  with_tool(() => {
    write_file("lakes.txt", lakes)
    write_file("starts.csv", weather)
    expect run_command("--starts starts.csv lakes.txt")
      == CommandResult { stdout: "scenario,z1,in_water\ndry year,45/2,7/3\nflood,2025/2,-2\n" }
    expect run_command("--ahead --starts - lakes.txt", input: weather)
      == CommandResult { stdout: "scenario,in_water,y1\ndry year,7/3,309/40\nflood,-2,10053/40\n" }
  })
}

test "a translation's heading has the totals' names, and a run can start from it" with scenarios {
  saved = ",,\r\nscenario,c,f\r\nlow,1/2,\r\n,,\r\n\"\", \r\nhigh,10,7\r\n,,,,\r\n"
  with_tool(() => {
    write_file("starts.csv", saved)
    expect run_command("--starts starts.csv -", input: pairs)
      == CommandResult { stdout: "scenario,z1,wet,e,rest\nlow,3,2,0,-4\nhigh,3,23/2,0,3\n" }

    write_file("small.csv", "scenario,z1,in_water\ndry year,45/2,7/3\n,,\nflood,2025/2,-2\n")
    stdout = """
      scenario,step,in_water
      dry year,0,2.33333333333
      dry year,1,7.725
      dry year,2,11.17125
      flood,0,-2
      flood,1,251.325
      flood,2,416.03625

      """
    expect run_command("--run 2 --starts small.csv -", input: smaller_lakes)
      == CommandResult { stdout }
  })
}

test "the README's whole job" with scenarios {
  form = each("", "--ahead ")
  with_tool(() => {
    write_file("lakes.txt", lakes)
    write_file("weather.csv", weather)
    write_file("small.txt", run_command("{form}lakes.txt").stdout)
    write_file("small.csv", run_command("{form}--starts weather.csv lakes.txt").stdout)
    files = each("small.csv small.txt", "weather.csv lakes.txt")
    expect run_command("--run 25 --every 10 --digits 4 --starts {files}").stdout == """
      scenario,step,in_water
      dry year,0,2.333
      dry year,10,11.78
      dry year,20,4.724
      dry year,25,2.831
      flood,0,-2
      flood,10,492.7
      flood,20,199.6
      flood,25,119.7

      """
  })
}

test "the smaller model prints the same table from the translated scenarios" with scenarios {
  (model, csv) = each(
    (lakes.utf8_lossy(), weather),
    ("next a = a\nwatch t = 0", "scenario,a\nno variables,1"),
    ("next scenario = 2 scenario\nwatch scenario", "scenario,scenario\nscenario,1"),
    ("next a = a\nnext b = 2 b\nwatch scenario = a + b", "scenario,b\nscenario,1"),
    ("next a = a\nnext b = 2 b\nwatch a = a + b\nwatch step = a + b", "scenario,a,b\ns,1,2"),
    ("next a = a\nnext b = b\nwatch t = a + b\nstart a = 1", "scenario,b\n\u{feff}# cancels,-1"),
  )
  form = each("", "--ahead ")
  with_tool(() => {
    write_file("model.txt", model)
    write_file("smaller.txt", run_command("{form}model.txt").stdout)
    translated = run_command("{form}--starts - model.txt", input: csv).stdout
    original = run_command("--run 9 --starts - model.txt", input: csv)
    expect original.exit_code == 0
    expect run_command("--run 9 --starts - smaller.txt", input: translated) == original
  })
}

test "a table that's translated in one form is refused by the other form's model" with scenarios {
  (translated, shrunk, unknown) = each(("--ahead ", "", "y1"), ("", "--ahead ", "z1"))
  with_tool(() => {
    write_file("lakes.txt", lakes)
    write_file("small.txt", run_command("{shrunk}lakes.txt").stdout)
    write_file("small.csv", run_command("{translated}--starts - lakes.txt", input: weather).stdout)
    expect run_command("--run 10 --every 10 --digits 4 --starts small.csv small.txt")
      == CommandResult {
        exit_code: 1,
        stderr: "shrink: small.csv: line 1: {unknown} isn't a quantity\n",
      }
  })
}

test "translating gets the hint, but only once the table is accepted" with scenarios {
  with_tool(() => {
    write_file("model.txt", steady("a + {"7".repeat(1000)} b"))
    expect run_command("--starts - model.txt", input: "scenario,a\ns,1")
      == CommandResult { stdout: "scenario,t\ns,1\n", stderr: hint }
    expect run_command("--starts - model.txt", input: "scenario,d\ns,1") == CommandResult {
      exit_code: 1,
      stderr: "shrink: standard input: line 1: d isn't a quantity\n",
    }
  })
}

test "a table's failures name its file, and print no row" with scenarios {
  run = each("", "--run 2 ")
  with_tool(() => {
    write_file("lakes.txt", lakes)
    write_file("starts.csv", "{weather}thaw,1,500,2\n")
    stderr = "shrink: starts.csv: line 4: expected 3 cells, as in the heading, and not 4\n"
    expect run_command("{run}--starts starts.csv lakes.txt")
      == CommandResult { exit_code: 1, stderr }
    expect run_command("{run}--starts x lakes.txt")
      == CommandResult { exit_code: 2, stderr: "shrink: \"x\": no such file or folder\n" }
    expect run_command("{run}--starts - -", input: smaller_lakes) == CommandResult {
      exit_code: 2,
      stderr: "shrink: only one of the files can be - (see --help)\n",
    }
  })
}

test "an empty row is skipped, but isn't a scenario and doesn't excuse a missing name"
    with scenarios {
  (options, csv, message) = each(
    ("", "scenario,lower\n,\nflood,1\n,2\n", "line 4: a scenario needs a name"),
    ("--run 1 ", "scenario,lower\n,\n", "expected a heading and at least one scenario"),
  )
  with_tool(() => {
    write_file("lakes.txt", lakes)
    write_file("starts.csv", csv)
    expect run_command("{options}--starts starts.csv lakes.txt")
      == CommandResult { exit_code: 1, stderr: "shrink: starts.csv: {message}\n" }
  })
}
