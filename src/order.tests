import random
import ./parse

test "lower limits go first, but only among charges in the same sums" {
  text = """
    particle a copies 2
    scalar S
    particle b multiplicity 2 copies 2 limit 1
    scalar T limit 2
    sum cubes
    """
  (limit, expected) = each((9, [3, 4, 0, 1, 5, 2]), (1, [0, 1, 3, 4, 2, 5]))
  problem = parse.read_problem(text, limit)
  expect tight_first_in_sums(problem, listed_order(problem)) == expected
}

fn names_in_order(text: Str) -> Text {
  problem = parse.read_problem(text, 9)
  listed_order(problem).map(i => problem.names[i]).join(" ")
}

test "a scalar comes after those that fix it, and free ones come last" {
  text = "scalar F\nscalar T\nscalar S\nparticle a\nallow: T + S\nallow: F - F\nallow: S + a"
  expect names_in_order(text) == "a S T F"
}

test "if a scalar has to be guessed, it's the one with the lowest limit" {
  text = "scalar S\nscalar T\nscalar U limit 1\nallow: S + T\nallow: T + U"
  expect names_in_order(text) == "U T S"
}

test "a particle moves past another with all its copies" {
  problem =
    parse.read_problem("particle a copies 2\nscalar S\nparticle b multiplicity 2 copies 2", 9)
  (position, other) = each((0, 3), (3, 0))
  expect moved(problem, listed_order(problem), position, other) == [3, 4, 0, 1, 2]
}

test "twins move together, even if they're in different runs" {
  text = "particle a limit 1\nparticle b\nparticle c limit 1\nparticle d multiplicity 2"
  problem = parse.read_problem(text, 9)
  expect moved(problem, problem.positions(), each(0, 2), 3) == [1, 3, 0, 2]
}

// Searches that are small enough for the model are too short to be given another order.
test "every order that may be tried finds the same assignments" (seed: u32) {
  set_time_limit(120s)
  var rng = random.new(seed)
  var lines = List.filled_by(4, i => {
    limit = ["", "", " limit 1", " limit 2"][rng.below(4)]
    "particle p{i} multiplicity {1 + rng.below(2)} copies {if i == 0 { 2 } else { 1 }}{limit}"
  })

  lines.push("scalar S")
  rng.shuffle(edit lines)
  conditions = ["sum charges", "sum cubes", "sum squares: p0 + p1 - p2", "allow: p0 - 2 S"]
  for line in conditions {
    if rng.below(3) > 0 { lines.push(line) }
  }

  problem = parse.read_problem(lines.join("\n"), 3)
  listed = listed_order(problem)
  expected = found_in(problem, listed)
  runs = run_starts(problem)
  for start in [listed, tight_first(problem, listed), tight_first_in_sums(problem, listed)] {
    var order = copy start
    for _ in 0..3 {
      expect found_in(problem, order) == expected and problem.is_scalar_at(order[order.size - 1])
      order = moved(problem, order, runs[rng.below(runs.size)], runs[rng.below(runs.size)])
    }
  }
}

fn found_in(problem: Problem, order: [Int]) -> List<List<Int>> {
  basis = lattice.kernel_in_order(problem.linear_rows(), order)
  expect search.estimate(problem, basis, min_sample).duration >= 0.0
  search.assignments(problem, basis).sorted()
}
