import ./parse
import ./solve

fn abc(sums: Str) -> Problem {
  parse.read_problem("particle a\nparticle b\nparticle c\n{sums}", Int.max_value())
}

test "a weight counts by its value, however it's written" {
  problem = abc("sum cubes: " + each("1/2 a + b + 3/6 c", "a - b + 7/7 c", "b - 0/5 c"))
  expect problem.names == ["a", "c", "b"]
  expect problem.groups.map(group => Int(group.end)) == [2, 2, 3]
}

test "weights that differ in their 38th decimal place stay apart" {
  huge = Int.max_value()
  problem = abc("sum charges: 1/{huge} a + 1/{huge - 1} b + 1/{huge - 2} c\nsum charges: c")
  expect problem.groups.map(group => Int(group.end)) == [1, 2, 3]
  :searched([entry]) = solve.solve(problem) else panic("one direction is left")
  expect entry.charges == [huge, 1 - huge, 0]
}
