import ./echelon { Echelon }
import ./model_reader { read_model }
import ./samples { row }

const tanks = """
  next a = a/2 + b/4 + c
  next b = a/4 + b/2
  next c = c/3
  next z1 = z1 + a/4 + b/4
  start a = 1/2
  start b = 1/3
  watch t = 2 a + 2 b
  """

fn reduce_tanks(entries: [Combination], pivots: [Size]) -> Reduction? {
  Echelon { entries, pivots }.reduce(read_model(tanks))
}

test "a dictionary that's enough gives the smaller model" {
  reduction = reduce_tanks([row([1, 1, 0, 0]), row([0, 0, 1, 0])], [0, 2]) else panic("refused")
  smaller = reduction.smaller
  expect smaller.names == ["z2", "c"]
  expect smaller.rules[0].is_same_as(row([3, 4], over: 4))
  expect smaller.rules[1].is_same_as(row([0, 1], over: 3))
  expect smaller.totals[0].is_same_as(row([2, 0]))
  expect smaller.start.map(value => "{value}") == ["5/6", "0"]
  expect reduction.irrelevant == [3]
}

test "a dictionary that can't give its own next values is refused" {
  expect reduce_tanks([row([1, 1, 0, 0])], [0]) is none
}

test "a dictionary that can't give a total is refused" {
  expect reduce_tanks([row([0, 0, 1, 0])], [2]) is none
  expect reduce_tanks([], []) is none
}

test "a dictionary that's only very close is refused" {
  large = 1_000_000_000_000_000_000
  expect reduce_tanks([row([large, large + 1, 0, 0], over: large), row([0, 0, 1, 0])], [0, 2])
    is none
}

// The one entry, 2 a + 2 b, has no pivot.
fn reduce_pair(total: Combination, rule: Combination) -> Reduction? {
  pair = read_model("next a = b/2\nnext b = a/2\nwatch t = a + b")
  dictionary = Dictionary { form: :echelon, width: 2, entries: [row([2, 2])] }
  Reduction.of(pair, dictionary, [total], _ => [rule])
}

test "a dictionary of any form is accepted, but only with the right totals and rules" {
  half = row([1], over: 2)
  expect reduce_pair(half, half) is some(found) and found.smaller.names == ["z1"]
  expect reduce_pair(row([1]), half) is none
  expect reduce_pair(half, row([1])) is none
}
