import ./reading { read_model }
import ./samples { row }

const tanks = """
  next a = a/2 + b/4 + c
  next b = a/4 + b/2
  next c = c/3
  next z1 = z1 + a/4 + b/4
  start a = 1/2
  start b = 1/3
  watch t = 2 a + 2 b
  """

fn reduce_tanks(entries: [Combination], pivots: [Size]) -> Reduction? {
  Reduction.of(read_model(tanks), Dictionary { width: 4, entries, pivots })
}

test "a dictionary that's enough gives the smaller model" {
  reduction = reduce_tanks([row([1, 1, 0, 0]), row([0, 0, 1, 0])], [0, 2]) else panic("refused")
  smaller = reduction.smaller
  expect smaller.names == ["z2", "c"]
  expect smaller.rules[0].is_same_as(row([3, 4], over: 4))
  expect smaller.rules[1].is_same_as(row([0, 1], over: 3))
  expect smaller.totals[0].is_same_as(row([2, 0]))
  expect smaller.start.map(value => "{value.coefficient(0)}") == ["5/6", "0"]
  expect reduction.irrelevant == [3]
}

test "a dictionary that can't give its own next values is refused" {
  expect reduce_tanks([row([1, 1, 0, 0])], [0]) is none
}

test "a dictionary that can't give a total is refused" {
  expect reduce_tanks([row([0, 0, 1, 0])], [2]) is none
  expect reduce_tanks([], []) is none
}

test "a dictionary that's only very close is refused" {
  large = 1_000_000_000_000_000_000
  expect reduce_tanks([row([large, large + 1, 0, 0], over: large), row([0, 0, 1, 0])], [0, 2])
    is none
}
