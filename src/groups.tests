import ./model_reader { read_model }

const every_step = Workload { steps: 1000, rows: 1001, is_exact: false, start_bits: 1 }

fn groups_for(lines: [Str], workload: Workload = every_step) -> List<Size> {
  Groups.of(read_model(lines.join("\n")), workload).group_of
}

test "quantities share a denominator if a rule links them, in either direction" {
  lines = ["next a = a/2", "next b = b/5", "next c = a/3 + d", "next d = 0", "watch b"]
  expect groups_for(lines) == [0, 1, 0, 0]
}

test "separate parts share a denominator only if it's the same for the whole of each" {
  expect groups_for(["next a = a/6", "next b = c/2", "next c = b/3", "next d = d/2", "watch a"])
    == [0, 0, 0, 1]
}

test "a total's quantities share a denominator, unless it's seldom worked out" {
  lines = ["next a = a/2", "next b = b/3", "next c = c/5", "next d = d/7", "watch t = a + b + c"]
  seldom = Workload { ..every_step, rows: 2 }
  expect groups_for(lines) == [0, 0, 0, 1]
  expect groups_for(lines, seldom) == [0, 1, 2, 3]
  expect groups_for(lines, Workload { ..seldom, steps: 0, rows: 1 }) == [0, 0, 0, 1]
}

test "long totals that are printed exactly, or long starts, make sharing worth more" {
  lines = ["next a = a/6", "next b = b/10", "next c = c/15", "watch t = a + b + c"]
  rounded = Workload { ..every_step, steps: 1_000_000 }
  expect groups_for(lines, rounded) == [0, 1, 2]
  expect groups_for(lines, Workload { ..rounded, is_exact: true }) == [0, 0, 0]
  expect groups_for(lines, Workload { ..rounded, start_bits: 100_000_000 }) == [0, 0, 0]
}

expect groups_for(["watch t = 0"]) == []
