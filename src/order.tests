import random { Rng }
import ./parse
import ./search { steps_along, steps_as_listed }

// Searches that are small enough for the model are too short to be given another order.
test "every order that may be tried finds the same assignments" (seed: u32) {
  set_time_limit(120s)
  var rng = random.new(seed)
  var lines = List.filled_by(4, i => {
    limit = ["", "", " limit 1", " limit 2"][rng.below(4)]
    "particle p{i} multiplicity {1 + rng.below(2)} copies {if i == 0 { 2 } else { 1 }}{limit}"
  })

  lines.push("scalar S")
  rng.shuffle(edit lines)
  conditions = ["sum charges", "sum cubes", "sum squares: p0 + p1 - p2", "allow: p0 - 2 S"]
  for line in conditions {
    if rng.below(3) > 0 { lines.push(line) }
  }

  problem = parse.read_problem(lines.join("\n"), 3)
  first = scalar_order.scalars_last(problem)
  expected = found_in(problem, first)
  runs = reorder.run_starts(problem)
  tight = reorder.tight_first(problem, first)
  for start in [first, tight, reorder.tight_first_in_sums(problem, first)] {
    var order = copy start
    for _ in 0..3 {
      expect found_in(problem, order) == expected and problem.is_scalar_at(order[order.size - 1])
      order =
        reorder.moved_past(problem, order, runs[rng.below(runs.size)], runs[rng.below(runs.size)])
    }
  }
}

fn found_in(problem: Problem, order: [Int]) -> List<List<Int>> {
  basis = lattice.kernel_in_order(problem.linear_rows(), order)
  expect search.estimate(problem, basis, min_sample).duration >= 0.0
  search.assignments(problem, basis).sorted()
}

// The steps that the program takes, in the order that it chooses.
fn steps_taken(text: Str, limit: Int, most: Int) -> Int {
  problem = parse.read_problem(text, limit)
  steps_along(problem, basis_for(problem, problem.linear_rows()), most)
}

// Their multiplicities differ, so none is interchangeable with another.
fn drawn_particles(edit rng: Rng, count: Int) -> List<Text> {
  var multiplicities: List<Int> = [1, 2, 3, 4, 6, 9]
  rng.shuffle(edit multiplicities)
  var copies: List<Int> = [3, 1, 2, 1, 1, 2]
  copies.truncate(count)
  rng.shuffle(edit copies)
  List.filled_by(count, i => "particle p{i} multiplicity {multiplicities[i]} copies {copies[i]}")
}

// Like anomalies, these have sums over all the particles, and sums that leave some out.
fn drawn_sums(edit rng: Rng, count: Int) -> List<Text> {
  var sums: List<Text> = ["sum charges", "sum cubes"]
  for power in ["squares", "charges", "charges"][..1 + rng.below(3)] {
    names = rng.sample(List.filled_by(count, i => "p{i}"), 2 + rng.below(count - 2))
    terms = names[1..].map(name => ["- ", "- 2 ", "+ ", "- 3 "][rng.below(4)] + name)
    sums.push("sum {power}: {names[0]} {terms.join(" ")}")
  }

  sums
}

// The first of some limits, each about a quarter above the last, at which the search isn't short.
fn busy_limit(text: Str) -> Int {
  var limit = 2
  while limit < 300 and steps_as_listed(text, limit, 10_000) <= 10_000 { limit += 1 + limit / 4 }
  limit
}

test "a particle's limit never adds much to a search" (seed: u32) {
  set_time_limit(120s)
  var rng = random.new(seed)
  count = 4 + rng.below(3)
  lines = drawn_particles(edit rng, count) + drawn_sums(edit rng, count)
  limit = busy_limit(lines.join("\n"))
  most = 2 * steps_taken(lines.join("\n"), limit, Int.max_value()) + 1000

  for i in 0..count {
    var limited = copy lines
    limited[i] += " limit {[1, 1 + limit / 4, limit / 2, limit - 1][rng.below(4)]}"
    expect steps_taken(limited.join("\n"), limit, most) <= most
  }
}

test "a search with tight limits is about as short wherever the wide particle is" (seed: u32) {
  set_time_limit(120s)
  var rng = random.new(seed)
  count = 3 + rng.below(3)
  var particles = drawn_particles(edit rng, count)
  for edit line in particles[..count - 1] { line += " limit {1 + rng.below(2)}" }
  sums = drawn_sums(edit rng, count)
  limit = busy_limit((particles + sums).join("\n"))
  most = 4 * steps_as_listed((particles + sums).join("\n"), limit, Int.max_value()) + 1000

  wide = particles.remove(count - 1)
  particles.insert(rng.below(count), wide)
  expect steps_taken((particles + sums).join("\n"), limit, most) <= most
}

test "of two wide particles, the one in more sums is settled first, wherever it's listed" {
  (e, n) = ("particle e copies 3\n", "particle N copies 3\n")
  tight = "particle Q multiplicity 6 copies 2 limit 1\n"
  sums = "sum charges: Q + e\nsum charges\nsum squares: 3 Q - e\nsum cubes"
  most = 2 * steps_as_listed(tight + e + n + sums, 1000, Int.max_value())
  expect steps_taken(each(n + e + tight, n + tight + e, tight + n + e) + sums, 1000, most) <= most
}
