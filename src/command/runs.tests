// The table that --run prints from a model's own start.
import server/scenarios { CommandResult, run_command }
import ../main { smaller_lakes, with_tool }

test "a run prints the totals at each step" with scenarios {
  with_tool(() => {
    stdout = "step,in_water\n0,2.33333333333\n1,15.225\n2,23.54625\n3,28.5744375\n4,31.254103125\n"
    expect run_command("--run 4 lakes.txt") == CommandResult { stdout }
    expect run_command("--run 4 -", input: smaller_lakes) == CommandResult { stdout }
  })
}

test "a run rounds only what it prints" with scenarios {
  model = """
    next big = 10 big
    next twin = 10 twin
    next half = -1/2 half
    next tiny = tiny/10
    next one = one
    watch big
    watch half
    watch tiny
    watch gap = 1e30 big - 1e30 twin + one/3
    watch up = 1.235 one
    watch down = 1.245 one
    watch none = big - twin
    start big = 0.9995
    start twin = 0.9995
    start half = 100
    start tiny = 0.09996
    start one = 1
    """
  with_tool(() => {
    stdout = """
      step,big,half,tiny,gap,up,down,none
      0,1,100,0.1,0.333,1.24,1.24,0
      3,1e3,-12.5,0.0001,0.333,1.24,1.24,0
      6,1e6,1.56,1e-7,0.333,1.24,1.24,0
      7,1e7,-0.781,1e-8,0.333,1.24,1.24,0

      """
    expect run_command("--run 7 --every 3 --digits 3 -", input: model) == CommandResult { stdout }
  })
}

test "a run can print fractions, and --ahead changes nothing in it" with scenarios {
  model = "next a = a/2 + b/3\nnext b = -a\nwatch step = a + b\nwatch b\nstart a = 6\n"
  with_tool(() => {
    expect run_command("{each("", "--ahead ")}--run 4 --every 2 --exact -", input: model)
      == CommandResult { stdout: "step,step,b\n0,6,0\n2,-7/2,-3\n4,19/24,5/4\n" }
  })
}
