import ./parse

test "lower limits go first, but only among charges in the same sums" {
  text = """
    particle a copies 2
    scalar S
    particle b multiplicity 2 copies 2 limit 1
    scalar T limit 2
    sum cubes
    """
  (limit, expected) = each((9, [3, 4, 0, 1, 5, 2]), (1, [0, 1, 3, 4, 2, 5]))
  problem = parse.read_problem(text, limit)
  expect tight_first_in_sums(problem, listed_order(problem)) == expected
}

fn names_in_order(text: Str) -> Text {
  problem = parse.read_problem(text, 9)
  listed_order(problem).map(i => problem.names[i]).join(" ")
}

test "a scalar comes after those that fix it, and free ones come last" {
  text = "scalar F\nscalar T\nscalar S\nparticle a\nallow: T + S\nallow: F - F\nallow: S + a"
  expect names_in_order(text) == "a S T F"
}

test "if a scalar has to be guessed, it's the one with the lowest limit" {
  text = "scalar S\nscalar T\nscalar U limit 1\nallow: S + T\nallow: T + U"
  expect names_in_order(text) == "U T S"
}

test "a particle moves past another with all its copies" {
  problem =
    parse.read_problem("particle a copies 2\nscalar S\nparticle b multiplicity 2 copies 2", 9)
  (particle, other) = each((0, 2), (2, 0))
  expect moved(problem, listed_order(problem), particle, other) == [3, 4, 0, 1, 2]
}
