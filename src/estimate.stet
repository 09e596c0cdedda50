// Estimates how long a search would take, from a sample of the walks that reach each stage. Those
// that get through a stage stand for all that would, and the next sample is drawn from them.
part of search

// Both are in steps, each of which tries one multiple on one core.
pub data Estimate {
  duration: F64,  // how long the search would take, leaving out the scalars
  effort: F64,    // how long it took to find that out
}

// Finding a polynomial's roots takes about this many steps, and so does drawing a walk.
const steps_to_solve = 3.0

// The order shouldn't depend on the machine, so it's chosen for one with this many cores.
const typical_cores = 4.0

// A longer search is worth a larger sample, and needs one, as its costly walks may be rare. So the
// sample grows until it takes this share of the search's time.
const share_for_sample = 0.005
const min_sample = 128
const max_sample = 32_768

// The basis has to settle the scalars last. A search that's longer than `rival` is of no interest,
// so it only gets a small sample.
pub fn estimate(problem: Problem, basis: [Vector], rival: F64) -> Estimate {
  proved require span.have_width(basis, problem.width())

  // A step is slower in wider integers.
  estimate_in<Int>(problem, basis, rival, 1.0) catch Overflow(_) {
    estimate_in<i128>(problem, basis, rival, 2.0) catch Overflow(_) {
      estimate_in<Integer>(problem, basis, rival, 20.0) catch Overflow(_) {
        panic("big integers don't overflow")
      }
    }
  }
}

fn estimate_in<N: Whole>(problem: Problem, basis: [Vector], rival: F64, slowness: F64) -> Estimate {
  proved require span.have_width(basis, problem.width())

  depth = basis.size - problem.particle_at.count(index => problem.particles[index].is_scalar)
  if depth == 0 { return Estimate { duration: 0.0, effort: 0.0 } }

  stages = plan.stages<N>(problem, basis)
  origin = Walk<N> { charges: List.filled(problem.width(), N.exactly(0)), found: [] }
  cores = min(F64(origin.choices(stages).count()), typical_cores)
  var size = min_sample, effort = 0.0
  loop {
    duration = origin.sampled_steps(stages, depth, size) * slowness / cores
    effort += F64(size) * F64(depth) * steps_to_solve * slowness
    if duration > rival or effort > duration * share_for_sample or size >= max_sample {
      return Estimate { duration, effort }
    }

    size *= 4
  }
}

// On average, this returns the steps in the first `depth` stages. Zeros cancel every sum, so walks
// that start with them may be rare and yet cost the most. That's why the origin is in every sample.
fn Walk.sampled_steps(self, stages: [Stage<N>], depth: Int, size: Int) -> F64 {
  var rng = random.new(0), sample = List<Sampled<N>>(), steps = 0.0
  for done, stage in stages[..depth] {
    sample.push(Sampled { walk: self, weight: 1.0 })
    choices = sample.map(each => each.walk.choices(stages[done..]))
    var total = 0.0
    for i, each in sample {
      total += each.weight * F64(choices[i].count())
      if not stage.equations.is_empty() and choices[i] is not :blocked {
        steps += each.weight * steps_to_solve
      }
    }

    steps += total

    // Each walk is drawn from in proportion to the number that it leads to.
    weight = total / F64(size)
    var next = List<Sampled<N>>(), owed = rng.float()
    for i, each in sample {
      owed += each.weight * F64(choices[i].count()) / weight
      while owed >= 1.0 {
        owed -= 1.0
        var walk = copy each.walk
        walk.shift(stage, choices[i].draw(edit rng) else break)
        is_origin = walk.charges.all(charge => charge.signum() == 0)
        if not is_origin and walk.is_in_order(stage) and walk.meets_equations(stage) {
          next.push(Sampled { walk, weight })
        }
      }
    }

    sample = next
  }

  steps
}

// A walk that stands for `weight` of them.
type Sampled<N: Whole> { walk: Walk<N>, weight: F64 }

// The multiples that a stage would try.
type Choices<N: Whole> = blocked | range(low: N, count: Int) | roots(List<N>)

fn Walk.choices(self, stages: [Stage<N>]) -> Choices<N> {
  (low, high) = @multiples(stages)
  if high.is_below(low) { return :blocked }

  polynomial = @polynomial_to_solve(stages[0])
  if polynomial.is_zero() {
    // A range can be longer than an Int can say, but no search could get that far through it.
    return :range(low, high.minus(low).plus(N.exactly(1)).as_int() else Int.max_value())
  }

  var roots = List<N>(), next = copy low
  while polynomial.first_root(next, high) is some(root) {
    next = root.plus(N.exactly(1))
    roots.push(root)
  }

  :roots(roots)
}

fn Choices.count(self) -> Int {
  match self {
    :blocked => 0
    :range(_, count) => count
    :roots(roots) => roots.size
  }
}

fn Choices.draw(self, edit rng: Rng) -> N? {
  match self {
    :blocked => none
    :range(low, count) => low.plus(N.exactly(rng.below(count)))
    :roots(roots) => rng.choice(roots)
  }
}
