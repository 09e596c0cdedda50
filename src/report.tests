import ./parse

test "columns have room for the largest assignment" {
  problem = parse.read_problem("particle a\nparticle b multiplicity 2", 9999)
  var lines = List<Text>()
  write(
    problem,
    :searched(catalog.compile(problem, [[1, 0], [1, -1000]])),
    line => lines.push(line),
  )
  expect lines.join("\n") == """
    2 assignments with charges from -9999 to 9999:
     size      a      b
        1      1      0
     1000      1  -1000
    """
}
