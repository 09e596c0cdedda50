import ./samples { abc }
import ./solve

test "a weight counts by its value, however it's written" {
  terms = each("1/2 a + b + 3/6 c", "a - b + 7/7 c", "b - 0/5 c")
  problem = abc(["cubes: {terms}"], Int.max_value())
  expect problem.names == ["a", "c", "b"]
  expect problem.groups.map(group => Int(group.end)) == [2, 2, 3]
}

test "weights that differ in their 38th decimal place stay apart" {
  huge = Int.max_value()
  problem = abc(["charges: 1/{huge} a + 1/{huge - 1} b + 1/{huge - 2} c", "charges: c"], huge)
  expect problem.groups.map(group => Int(group.end)) == [1, 2, 3]
  :searched([entry]) = solve.solve(problem) else panic("one direction is left")
  expect entry.charges == [huge, 1 - huge, 0]
}
