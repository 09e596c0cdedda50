import ./parse

test "columns have room for the largest assignment" {
  problem = parse.read_problem("particle a\nparticle b multiplicity 2", 9999)
  expect printed(problem, [[1, 0], [1, -1000]]).join("\n") == """
    2 assignments with charges from -9999 to 9999:
     size      a      b
        1      1      0
     1000      1  -1000
    """
}

test "the largest charges are printed in full" {
  problem = parse.read_problem("particle a\nparticle b multiplicity 2", Int.max_value())
  expect printed(problem, [[Int.max_value(), 1 - Int.max_value()]])[2]
    == " 9223372036854775807   9223372036854775807  -9223372036854775806"
}

test "a column is as wide as its name is on the screen" {
  problem = parse.read_problem("particle 电子\nparticle ννν multiplicity 2", 1)
  expect printed(problem, [[1, -1]])[1..] == ["size  电子  ννν", "   1     1   -1"]
}

fn printed(problem: Problem, found: [List<Int>]) -> List<Text> {
  var lines = List<Text>()
  write(problem, :searched(catalog.compile(problem, found)), line => lines.push(line))
  lines
}
