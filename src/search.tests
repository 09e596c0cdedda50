// Counts a search's steps, which unlike its time are the same on every run, and tests the estimate
// against them. src/order.tests judges the order that's chosen by the same count.
import ./lattice
import ./parse

// Counts the steps from the next stage's multiples in a range, but stops once they're over `most`.
fn Walk.count_steps(edit self, stages: [Stage<N>], low: N, high: N, most: Int) -> Int {
  stage = stages[0]
  polynomial = @polynomial_to_solve(stage)
  var next = copy low, steps = 0
  while steps <= most and polynomial.first_root(next, high) is some(multiple) {
    steps += 1
    @shift(stage, multiple)
    if stages.size > 1 and @is_in_order(stage) and @meets_equations(stage) {
      (least, greatest) = @multiples(stages[1..])
      if not (greatest.is_below(least) or stages[1].equations.is_empty()) { steps += 3 }
      steps += @count_steps(stages[1..], least, greatest, most - steps)
    }

    @shift(stage, N.exactly(0).minus(multiple))
    next = multiple.plus(N.exactly(1))
  }

  steps
}

// Four times the steps on the busiest of four cores, so it's all the steps if they share evenly.
pub fn steps_along(problem: Problem, basis: [Vector], most: Int) -> Int {
  if basis.is_empty() { return 0 }
  stages = plan.stages<i128>(problem, basis)
  var walk = walk_at_origin<i128>(problem)
  (low, high) = walk.multiples(stages)
  length = (high - low) / pieces + 1
  var loads = [0; 4], first = low
  while first <= high and loads.max() is some(busiest) and 4 * busiest <= most {
    idlest = loads.find_min_by(load => load) else panic("there are four")
    loads[idlest] += walk.count_steps(stages, first, min(first + length - 1, high), most)
    first += length
  }

  4 * (loads.max() else 0)
}

// The steps that the search would take if it settled the charges just as they're listed.
pub fn steps_as_listed(text: Str, limit: Int, most: Int) -> Int {
  problem = parse.read_problem(text, limit)
  steps_along(problem, lattice.kernel(problem.linear_rows(), problem.width()), most)
}

fn estimated(text: Str, limit: Int) -> F64 {
  problem = parse.read_problem(text, limit)
  basis = lattice.kernel(problem.linear_rows(), problem.width())
  estimate(problem, basis, 2000).duration * typical_cores
}

fn is_near(estimate: F64, steps: F64) -> Bool { 0.8 * steps < estimate < 1.25 * steps }

test "an estimate allows for the order of copies, and for charges that have to divide" {
  text = "particle a copies 3\n" + each("", "particle b multiplicity 5\nsum charges")
  expect is_near(estimated(text, 100), F64(steps_as_listed(text, 100, Int.max_value())))
}

test "an estimate doesn't miss a long search that only zeros lead to" {
  text = "particle a\nparticle b\nparticle c copies 3\nsum squares: a - 2 b"

  // It's all in one piece, so only one core can work on it.
  expect is_near(estimated(text, 10_000), typical_cores * 20_000.0.powi(3) / 6.0)
}

test "an estimate doesn't miss a long search that only small charges lead to" {
  text = "particle a\nparticle b limit 3\nparticle c copies 2\nsum squares: a - b"
  expect estimated(text, 100_000) > 5.0 * 200_000.0.powi(2) / 2.0
}

test "an estimate leaves out the scalars" {
  expect estimated("particle a copies 2\nscalar S", 99) == estimated("particle a copies 2", 99)
  expect estimated("particle a\nscalar S copies 2\nsum charges", 99) == 0.0
}

test "a search too long to run can still be estimated" {
  expect estimated("particle a copies {each(3, 30)}\nsum cubes", Int.max_value()) > 1.0e30
}
