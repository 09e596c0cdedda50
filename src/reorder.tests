import ./parse
import ./scalar_order { scalars_last }

test "lower limits go first among charges in the same sums, and scalars stay last" {
  text = """
    particle a copies 2
    scalar S
    particle b multiplicity 2 copies 2 limit 1
    scalar T limit 2
    sum cubes
    """
  (limit, expected) = each((9, [3, 4, 0, 1, 5, 2]), (1, [0, 1, 3, 4, 2, 5]))
  problem = parse.read_problem(text, limit)
  expect tight_first_in_sums(problem, scalars_last(problem)) == expected
}

test "a lower limit may be kept from passing a charge in other sums of squares and cubes" {
  text = """
    particle a
    particle b multiplicity 2
    particle c multiplicity 3 limit 1
    sum charges: a + c
    sum cubes
    sum squares: b - c
    """
  problem = parse.read_problem(text, 9)
  expect tight_first_in_sums(problem, [0, 1, 2]) == [0, 2, 1]
  expect tight_first(problem, [0, 1, 2]) == [2, 0, 1]
}

test "a particle moves past another with all its copies" {
  problem =
    parse.read_problem("particle a copies 2\nscalar S\nparticle b multiplicity 2 copies 2", 9)
  (position, other) = each((0, 3), (3, 0))
  expect moved_past(problem, scalars_last(problem), position, other) == [3, 4, 0, 1, 2]
}

test "twins move together, even if they're in different runs" {
  text = "particle a limit 1\nparticle b\nparticle c limit 1\nparticle d multiplicity 2"
  problem = parse.read_problem(text, 9)
  expect moved_past(problem, problem.positions(), each(0, 2), 3) == [1, 3, 0, 2]
}
