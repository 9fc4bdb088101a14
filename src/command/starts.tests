// Running and translating the scenarios that --starts gives.
import server/scenarios { CommandResult, run_command, write_file }
import ../main { lakes, pairs, smaller_lakes, weather, with_tool }

test "each scenario is run in turn" with scenarios {
  saved = "\u{feff}\"scenario\",\"lower\",\"east_field\",sediment\r\n\"dry year\",,10,5\r\n\r\n"
    + " flood , \"-7/3\" ,1e3,\r\nas written,,,\r\n"
  with_tool(() => {
    write_file("starts.csv", saved)
    stdout = """
      scenario,step,in_water
      dry year,0,2.33333333333
      dry year,1,7.725
      dry year,2,11.17125
      flood,0,-2
      flood,1,251.325
      flood,2,416.03625
      as written,0,2.33333333333
      as written,1,15.225
      as written,2,23.54625

      """
    expect run_command("--run 2 --starts starts.csv lakes.txt") == CommandResult { stdout }
  })
}

test "without a run, scenarios are translated into either form's variables" with scenarios {
  with_tool(() => {
    expect run_command("--starts weather.csv lakes.txt")
      == CommandResult { stdout: "scenario,z1,in_water\ndry year,45/2,7/3\nflood,2025/2,-2\n" }
    expect run_command("--ahead --starts - lakes.txt", input: weather)
      == CommandResult { stdout: "scenario,in_water,y1\ndry year,7/3,309/40\nflood,-2,10053/40\n" }
  })
}

const pairs_table = ",,\r\nscenario,c,f\r\nlow,1/2,\r\n,,\r\n\"\", \r\nhigh,10,7\r\n,,,,\r\n"

test "a translation's heading has the totals' names" with scenarios {
  with_tool(() => {
    write_file("starts.csv", pairs_table)
    expect run_command("--starts starts.csv -", input: pairs)
      == CommandResult { stdout: "scenario,z1,wet,e,rest\nlow,3,2,0,-4\nhigh,3,23/2,0,3\n" }
  })
}

test "a smaller model runs from a table of its own variables" with scenarios {
  with_tool(() => {
    write_file("small.csv", "scenario,z1,in_water\ndry year,45/2,7/3\n,,\nflood,2025/2,-2\n")
    stdout = """
      scenario,step,in_water
      dry year,0,2.33333333333
      dry year,1,7.725
      dry year,2,11.17125
      flood,0,-2
      flood,1,251.325
      flood,2,416.03625

      """
    expect run_command("--run 2 --starts small.csv -", input: smaller_lakes)
      == CommandResult { stdout }
  })
}

test "the README's whole job" with scenarios {
  form = each("", "--ahead ")
  with_tool(() => {
    write_file("small.txt", run_command("{form}lakes.txt").stdout)
    write_file("small.csv", run_command("{form}--starts weather.csv lakes.txt").stdout)
    files = each("small.csv small.txt", "weather.csv lakes.txt")
    expect run_command("--run 25 --every 10 --digits 4 --starts {files}").stdout == """
      scenario,step,in_water
      dry year,0,2.333
      dry year,10,11.78
      dry year,20,4.724
      dry year,25,2.831
      flood,0,-2
      flood,10,492.7
      flood,20,199.6
      flood,25,119.7

      """
  })
}

test "the smaller model prints the same table from the translated scenarios" with scenarios {
  (model, csv) = each(
    (lakes.utf8_lossy(), weather),
    (pairs, pairs_table),
    ("next a = a\nwatch t = 0", "scenario,a\nno variables,1"),
    ("next scenario = 2 scenario\nwatch scenario", "scenario,scenario\nscenario,1"),
    ("next a = a\nnext b = 2 b\nwatch scenario = a + b", "scenario,b\nscenario,1"),
    ("next a = a\nnext b = 2 b\nwatch a = a + b\nwatch step = a + b", "scenario,a,b\ns,1,2"),
    ("next a = a\nnext b = b\nwatch t = a + b\nstart a = 1", "scenario,b\n\u{feff}# cancels,-1"),
  )
  form = each("", "--ahead ")
  with_tool(() => {
    write_file("model.txt", model)
    write_file("smaller.txt", run_command("{form}model.txt").stdout)
    translated = run_command("{form}--starts - model.txt", input: csv).stdout
    original = run_command("--run 9 --starts - model.txt", input: csv)
    expect original.exit_code == 0
    expect run_command("--run 9 --starts - smaller.txt", input: translated) == original
  })
}

test "a table that's translated in one form is refused by the other form's model" with scenarios {
  (translated, shrunk, unknown) = each(("--ahead ", "", "y1"), ("", "--ahead ", "z1"))
  with_tool(() => {
    write_file("small.txt", run_command("{shrunk}lakes.txt").stdout)
    write_file("small.csv", run_command("{translated}--starts - lakes.txt", input: weather).stdout)
    expect run_command("--run 10 --every 10 --digits 4 --starts small.csv small.txt")
      == CommandResult {
        exit_code: 1,
        stderr: "shrink: small.csv: line 1: {unknown} isn't a quantity\n",
      }
  })
}

test "a table's failures name its file, and print no row" with scenarios {
  run = each("", "--run 2 ")
  with_tool(() => {
    write_file("starts.csv", "{weather}thaw,1,500,2\n")
    stderr = "shrink: starts.csv: line 4: expected 3 cells, as in the heading, and not 4\n"
    expect run_command("{run}--starts starts.csv lakes.txt")
      == CommandResult { exit_code: 1, stderr }
    expect run_command("{run}--starts x lakes.txt")
      == CommandResult { exit_code: 2, stderr: "shrink: \"x\": no such file or folder\n" }
    expect run_command("{run}--starts - -", input: smaller_lakes) == CommandResult {
      exit_code: 2,
      stderr: "shrink: only one of the files can be - (see --help)\n",
    }
  })
}

test "an empty row is skipped, but isn't a scenario and doesn't excuse a missing name"
    with scenarios {
  (options, csv, message) = each(
    ("", "scenario,lower\n,\nflood,1\n,2\n", "line 4: a scenario needs a name"),
    ("--run 1 ", "scenario,lower\n,\n", "expected a heading and at least one scenario"),
  )
  with_tool(() => {
    write_file("starts.csv", csv)
    expect run_command("{options}--starts starts.csv lakes.txt")
      == CommandResult { exit_code: 1, stderr: "shrink: starts.csv: {message}\n" }
  })
}

test "a model's separate parts run exactly from each scenario" with scenarios {
  model = """
    next a = a - a/3
    next b = b - b/5
    next c = c/7 + d/7
    next d = c
    watch all = a + b + c
    watch b
    start a = 9
    start b = 1/2
    """
  table = "scenario,d,a\nplain,,\nfed,49,-1/11\n"
  with_tool(() => {
    write_file("decays.txt", model)
    stdout = """
      scenario,step,all,b
      plain,0,19/2,1/2
      plain,2,108/25,8/25
      plain,3,1096/375,32/125
      fed,0,9/22,1/2
      fed,2,3167/2475,8/25
      fed,3,356528/259875,32/125

      """
    expect run_command("--exact --run 3 --every 2 --exact --starts - decays.txt", input: table)
      == CommandResult { stdout }
  })
}
