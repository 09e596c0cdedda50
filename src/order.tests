import random
import ./parse

// Searches that are small enough for the model are too short to be given another order.
test "every order that may be tried finds the same assignments" (seed: u32) {
  set_time_limit(120s)
  var rng = random.new(seed)
  var lines = List.filled_by(4, i => {
    limit = ["", "", " limit 1", " limit 2"][rng.below(4)]
    "particle p{i} multiplicity {1 + rng.below(2)} copies {if i == 0 { 2 } else { 1 }}{limit}"
  })

  lines.push("scalar S")
  rng.shuffle(edit lines)
  conditions = ["sum charges", "sum cubes", "sum squares: p0 + p1 - p2", "allow: p0 - 2 S"]
  for line in conditions {
    if rng.below(3) > 0 { lines.push(line) }
  }

  problem = parse.read_problem(lines.join("\n"), 3)
  first = scalar_order.scalars_last(problem)
  expected = found_in(problem, first)
  runs = reorder.run_starts(problem)
  tight = reorder.tight_first(problem, first)
  for start in [first, tight, reorder.tight_first_in_sums(problem, first)] {
    var order = copy start
    for _ in 0..3 {
      expect found_in(problem, order) == expected and problem.is_scalar_at(order[order.size - 1])
      order =
        reorder.moved_past(problem, order, runs[rng.below(runs.size)], runs[rng.below(runs.size)])
    }
  }
}

fn found_in(problem: Problem, order: [Int]) -> List<List<Int>> {
  basis = lattice.kernel_in_order(problem.linear_rows(), order)
  expect search.estimate(problem, basis, min_sample).duration >= 0.0
  search.assignments(problem, basis).sorted()
}
