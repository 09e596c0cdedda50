import ./parse

test "a run ends at another limit or another group, but twins may be further apart" {
  text = """
    particle a copies 2 limit 1
    particle b
    particle c limit 1
    particle d multiplicity 2 limit 1
    """
  problem = parse.read_problem(text, 5)
  expect problem.positions().filter(i => starts_run(problem, i)) == [0, 2, 3, 4]
  expect problem.positions().map(i => Int(end_of_run(problem, i))) == [2, 2, 3, 4, 5]
  expect problem.positions().filter(i => are_twins(problem, 0, i)) == [0, 1, 3]
}
