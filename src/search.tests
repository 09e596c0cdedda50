// These tests count a search's steps, which unlike its time are the same on every run.
import random { Rng }
import ./lattice
import ./order
import ./parse

// Counts the steps from the next stage's multiples in a range, but stops once they're over `most`.
fn Walk.count_steps(edit self, stages: [Stage<N>], low: N, high: N, most: Int) -> Int {
  stage = stages[0]
  polynomial = @polynomial_to_solve(stage)
  var next = copy low, steps = 0
  while steps <= most and polynomial.first_root(next, high) is some(multiple) {
    steps += 1
    @shift(stage, multiple)
    if stages.size > 1 and @is_in_order(stage) and @meets_equations(stage) {
      (least, greatest) = @multiples(stages[1..])
      if not (greatest.is_below(least) or stages[1].equations.is_empty()) { steps += 3 }
      steps += @count_steps(stages[1..], least, greatest, most - steps)
    }

    @shift(stage, N.exactly(0).minus(multiple))
    next = multiple.plus(N.exactly(1))
  }

  steps
}

// Four times the steps on the busiest of four cores, so it's all the steps if they share evenly.
fn steps_along(problem: Problem, basis: [Vector], most: Int) -> Int {
  if basis.is_empty() { return 0 }
  stages = plan.stages<i128>(problem, basis)
  var walk = walk_at_origin<i128>(problem)
  (low, high) = walk.multiples(stages)
  length = (high - low) / pieces + 1
  var loads = [0; 4], first = low
  while first <= high and loads.max() is some(busiest) and 4 * busiest <= most {
    idlest = loads.find_min_by(load => load) else panic("there are four")
    loads[idlest] += walk.count_steps(stages, first, min(first + length - 1, high), most)
    first += length
  }

  4 * (loads.max() else 0)
}

// The steps that the program takes, in the order that it chooses.
fn steps_taken(text: Str, limit: Int, most: Int) -> Int {
  problem = parse.read_problem(text, limit)
  steps_along(problem, order.basis_for(problem, problem.linear_rows()), most)
}

// The steps that it would take if it settled the charges just as they're listed.
fn steps_as_listed(text: Str, limit: Int, most: Int) -> Int {
  problem = parse.read_problem(text, limit)
  steps_along(problem, lattice.kernel(problem.linear_rows(), problem.width()), most)
}

// Their multiplicities differ, so none is interchangeable with another.
fn drawn_particles(edit rng: Rng, count: Int) -> List<Text> {
  var multiplicities: List<Int> = [1, 2, 3, 4, 6, 9]
  rng.shuffle(edit multiplicities)
  var copies: List<Int> = [3, 1, 2, 1, 1, 2]
  copies.truncate(count)
  rng.shuffle(edit copies)
  List.filled_by(count, i => "particle p{i} multiplicity {multiplicities[i]} copies {copies[i]}")
}

// Like anomalies, these have sums over all the particles, and sums that leave some out.
fn drawn_sums(edit rng: Rng, count: Int) -> List<Text> {
  var sums: List<Text> = ["sum charges", "sum cubes"]
  for power in ["squares", "charges", "charges"][..1 + rng.below(3)] {
    names = rng.sample(List.filled_by(count, i => "p{i}"), 2 + rng.below(count - 2))
    terms = names[1..].map(name => ["- ", "- 2 ", "+ ", "- 3 "][rng.below(4)] + name)
    sums.push("sum {power}: {names[0]} {terms.join(" ")}")
  }

  sums
}

// The first of some limits, each about a quarter above the last, at which the search isn't short.
fn busy_limit(text: Str) -> Int {
  var limit = 2
  while limit < 300 and steps_as_listed(text, limit, 10_000) <= 10_000 { limit += 1 + limit / 4 }
  limit
}

test "a particle's limit never adds much to a search" (seed: u32) {
  set_time_limit(120s)
  var rng = random.new(seed)
  count = 4 + rng.below(3)
  lines = drawn_particles(edit rng, count) + drawn_sums(edit rng, count)
  limit = busy_limit(lines.join("\n"))
  most = 2 * steps_taken(lines.join("\n"), limit, Int.max_value()) + 1000

  for i in 0..count {
    var limited = copy lines
    limited[i] += " limit {[1, 1 + limit / 4, limit / 2, limit - 1][rng.below(4)]}"
    expect steps_taken(limited.join("\n"), limit, most) <= most
  }
}

test "a search with tight limits is about as short wherever the wide particle is" (seed: u32) {
  set_time_limit(120s)
  var rng = random.new(seed)
  count = 3 + rng.below(3)
  var particles = drawn_particles(edit rng, count)
  for edit line in particles[..count - 1] { line += " limit {1 + rng.below(2)}" }
  sums = drawn_sums(edit rng, count)
  limit = busy_limit((particles + sums).join("\n"))
  most = 4 * steps_as_listed((particles + sums).join("\n"), limit, Int.max_value()) + 1000

  wide = particles.remove(count - 1)
  particles.insert(rng.below(count), wide)
  expect steps_taken((particles + sums).join("\n"), limit, most) <= most
}

fn estimated(text: Str, limit: Int) -> F64 {
  problem = parse.read_problem(text, limit)
  basis = lattice.kernel(problem.linear_rows(), problem.width())
  estimate(problem, basis, 2000).duration * typical_cores
}

fn is_near(estimate: F64, steps: F64) -> Bool { 0.8 * steps < estimate < 1.25 * steps }

test "an estimate allows for the order of copies, and for charges that have to divide" {
  text = "particle a copies 3\n" + each("", "particle b multiplicity 5\nsum charges")
  expect is_near(estimated(text, 100), F64(steps_as_listed(text, 100, Int.max_value())))
}

test "an estimate doesn't miss a long search that only zeros lead to" {
  text = "particle a\nparticle b\nparticle c copies 3\nsum squares: a - 2 b"

  // It's all in one piece, so only one core can work on it.
  expect is_near(estimated(text, 10_000), typical_cores * 20_000.0.powi(3) / 6.0)
}

test "an estimate doesn't miss a long search that only small charges lead to" {
  text = "particle a\nparticle b limit 3\nparticle c copies 2\nsum squares: a - b"
  expect estimated(text, 100_000) > 5.0 * 200_000.0.powi(2) / 2.0
}

test "an estimate leaves out the scalars" {
  expect estimated("particle a copies 2\nscalar S", 99) == estimated("particle a copies 2", 99)
  expect estimated("particle a\nscalar S copies 2\nsum charges", 99) == 0.0
}

test "a search too long to run can still be estimated" {
  expect estimated("particle a copies {each(3, 30)}\nsum cubes", Int.max_value()) > 1.0e30
}

test "of two wide particles, the one in more sums is settled first, wherever it's listed" {
  (e, n) = ("particle e copies 3\n", "particle N copies 3\n")
  tight = "particle Q multiplicity 6 copies 2 limit 1\n"
  sums = "sum charges: Q + e\nsum charges\nsum squares: 3 Q - e\nsum cubes"
  most = 2 * steps_as_listed(tight + e + n + sums, 1000, Int.max_value())
  expect steps_taken(each(n + e + tight, n + tight + e, tight + n + e) + sums, 1000, most) <= most
}
