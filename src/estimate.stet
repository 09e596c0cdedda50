// Estimates how long a search would take, by Knuth's method. A probe follows one random path down
// the stages, and supposes that each choice that it passes over would have cost as much as its own.
part of search

// Both are in steps, each of which tries one multiple on one core.
pub data Estimate {
  duration: F64,  // how long the search would take, leaving out the scalars
  effort: F64,    // how long it took to find that out
}

// Finding a polynomial's roots takes about this many steps.
const steps_to_solve = 3.0

// The order shouldn't depend on the machine, so it's chosen for one with this many cores.
const typical_cores = 4.0

// A longer search is worth more probes, and needs them, as its costly paths may be rare.
const min_probes = 128
const max_probes = 50_000
const steps_per_probe = 2000.0

// The basis has to settle the scalars last. A search that's longer than `rival` is of no interest,
// so it gets no more probes than one of that length.
pub fn estimate(problem: Problem, basis: [Vector], rival: F64) -> Estimate {
  proved require span.have_width(basis, problem.width())

  // A step is slower in wider integers.
  estimate_in<Int>(problem, basis, rival, 1.0) catch Overflow(_) {
    estimate_in<i128>(problem, basis, rival, 2.0) catch Overflow(_) {
      estimate_in<Integer>(problem, basis, rival, 20.0) catch Overflow(_) {
        panic("big integers don't overflow")
      }
    }
  }
}

fn estimate_in<N: Whole>(problem: Problem, basis: [Vector], rival: F64, slowness: F64) -> Estimate {
  proved require span.have_width(basis, problem.width())

  depth = basis.size - problem.particle_at.count(index => problem.particles[index].is_scalar)
  if depth == 0 { return Estimate { duration: 0.0, effort: 0.0 } }

  stages = plan.stages<N>(problem, basis)
  origin = Walk<N> { charges: List.filled(problem.width(), N.exactly(0)), found: [] }
  (low, high) = origin.multiples(stages)
  pace = slowness / min(F64(range_size(low, high)), typical_cores)

  var rng = random.new(0), probes = 0, total = 0.0, duration = 0.0
  while probes < min_probes
      or (probes < max_probes and F64(probes) * steps_per_probe < min(duration, rival)) {
    total += origin.probe(stages, depth, edit rng)

    // Zeros cancel every sum, so paths that start with them may be rare and yet cost the most.
    if depth > 1 {
      zeros = rng.between(1, depth - 1)
      total += F64(depth - 1) * origin.probe(stages[zeros..], depth - zeros, edit rng)
    }

    probes += 1
    duration = total / F64(probes) * pace
  }

  Estimate { duration, effort: F64(probes) * F64(depth) * steps_to_solve * slowness }
}

// On average, this returns the steps in the next `depth` stages, leaving out what follows if the
// first multiple is zero.
fn Walk.probe(self, stages: [Stage<N>], depth: Int, edit rng: Rng) -> F64 {
  var walk = copy self, paths = 1.0, steps = 0.0
  for done, stage in stages[..depth] {
    (low, high) = walk.multiples(stages[done..])
    if high.is_below(low) { break }

    if not stage.equations.is_empty() { steps += paths * steps_to_solve }
    (multiple, choices) =
      drawn_root(walk.polynomial_to_solve(stage), low, high, edit rng) else break
    paths *= choices
    steps += paths
    walk.shift(stage, multiple)
    if done == 0 and multiple.signum() == 0 { break }
    if not (walk.is_in_order(stage) and walk.meets_equations(stage)) { break }
  }

  steps
}

// Returns one of the roots from `low` to `high`, and how many there are.
fn drawn_root<N: Whole>(polynomial: Cubic<N>, low: N, high: N, edit rng: Rng) -> (N, F64)? {
  if polynomial.is_zero() {
    count = range_size(low, high)
    return (low.plus(N.exactly(rng.below(count))), F64(count))
  }

  var roots = List<N>(), next = copy low
  while polynomial.first_root(next, high) is some(root) {
    next = root.plus(N.exactly(1))
    roots.push(root)
  }

  (try rng.choice(roots), F64(roots.size))
}

// A range can be longer than an Int can say, but then no search could get that far through it.
fn range_size<N: Whole>(low: N, high: N) -> Int {
  high.minus(low).plus(N.exactly(1)).as_int() else Int.max_value()
}
