import ./parse

test "columns have room for the largest assignment" {
  problem = parse.read_problem("particle a\nparticle b multiplicity 2", 9999)
  expect printed(problem, [[1, 0], [1, -1000]]).join("\n") == """
    2 assignments with charges from -9999 to 9999:
     size      a      b
        1      1      0
     1000      1  -1000
    """
}

test "the largest charges are printed in full" {
  problem = parse.read_problem("particle a\nparticle b multiplicity 2", Int.max_value())
  expect printed(problem, [[Int.max_value(), 1 - Int.max_value()]])[2]
    == " 9223372036854775807   9223372036854775807  -9223372036854775806"
}

test "a column is as wide as its name is on the screen" {
  problem = parse.read_problem("particle 电子\nparticle ννν multiplicity 2", 1)
  expect printed(problem, [[1, -1]])[1..] == ["size  电子  ννν", "   1     1   -1"]
}

test "a name's marks take no room in its column, and it's printed as it was listed" {
  name =
    each("ν\u{304}₁₂", "\u{16b}₁₂", "u\u{304}₁₂", "u\u{304}\u{323}\u{20d7}₁₂", "\u{1112}\u{1161}₁")
  problem = parse.read_problem("particle {name} limit 1\nparticle b multiplicity 2", 2)
  expect printed(problem, [[1, -1]]) == [
    "1 assignment with charges from -2 to 2 ({name} from -1 to 1):",
    "size  {name}   b",
    "   1    1  -1",
  ]
}

test "the heading names tighter limits in the file's order, and not the columns'" {
  text = "particle a limit 4\nscalar S copies 2 limit 2\nparticle b limit 3\nparticle c limit 5"
  expect printed(parse.read_problem(text, 5), [[1, 0, 0, 0, 0]])[..2] == [
    "1 assignment with charges from -5 to 5 (a from -4 to 4, S from -2 to 2, b from -3 to 3):",
    "size   a   b   c  S.1  S.2",
  ]
  expect printed(parse.read_problem(text, 2), [])
    == ["No assignments with charges from -2 to 2. Larger charges weren't searched."]
}

fn printed(problem: Problem, found: [List<Int>]) -> List<Text> {
  var lines = List<Text>()
  write(problem, :searched(catalog.compile(problem, found)), line => lines.push(line))
  lines
}
