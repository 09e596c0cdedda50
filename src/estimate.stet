// Estimates how long a search would take, from a sample of the walks that reach each stage. Those
// that get through a stage stand for all that would, and the next sample is drawn from them.
part of search

// Both are in steps, each of which tries one multiple on one core.
pub data Estimate {
  duration: F64,  // how long the search would take, leaving out the scalars
  effort: F64,    // how long the sampling took
}

// About how many steps it takes to find a polynomial's roots, and to draw a walk for a sample.
const steps_to_solve = 3.0
const steps_to_draw = 6.0

// The order shouldn't depend on the machine, so it's chosen for one with this many cores.
const typical_cores = 4.0

// Draws `size` walks at each stage. The basis has to settle the scalars last.
pub fn estimate(problem: Problem, basis: [Vector], size: Int) -> Estimate {
  proved require span.have_width(basis, problem.width())

  // A step is slower in wider integers.
  estimate_in<Int>(problem, basis, size, slowness: 1.0) catch Overflow(_) {
    estimate_in<i128>(problem, basis, size, slowness: 2.0) catch Overflow(_) {
      estimate_in<Integer>(problem, basis, size, slowness: 20.0) catch Overflow(_) {
        panic("big integers don't overflow")
      }
    }
  }
}

fn estimate_in<N: Whole>(problem: Problem, basis: [Vector], size: Int, slowness: F64) -> Estimate {
  proved require span.have_width(basis, problem.width())

  depth = basis.size - problem.positions().count(i => problem.is_scalar_at(i))
  stages = plan.stages<N>(problem, basis)
  origin = walk_at_origin<N>(problem)
  var rng = random.new(0), sample = List<Sampled<N>>(), work = Work {}, first_choices = 1.0
  for done, stage in stages[..depth] {
    // Zeros cancel every sum, so the origin may lead to most of the work, however rare it is.
    sample.push(Sampled { walk: origin, weight: 1.0, scale: 0, is_central: true })
    var branches = List<Branch<N>>()
    for parent, each in sample {
      each.branch_out(parent, stages[done..], edit branches, edit work)
    }

    if done == 0 {
      first_choices = branches.sum(branch => branch.weight)
      for edit branch in branches {
        branch.is_central = branch.weight * F64(pieces) < first_choices
      }
    }

    for branch in branches { work.add(branch.weight, branch.is_central) }
    sample = next_sample(sample, branches, stage, size, edit rng)
  }

  // A few multiples seldom lead to even shares of the work, so a core needs two to keep busy.
  cores = (first_choices / 2.0).clamp(1.0, typical_cores)
  Estimate {
    duration: max(work.total / cores, work.central) * slowness,
    effort: F64(size) * F64(depth) * steps_to_draw * slowness,
  }
}

// A walk that stands for `weight` of them. Its scale is that of its largest multiple. It's central
// if its first is so small that it's likely to be in the same piece as zero, and so on the same
// core.
type Sampled<N: Whole> { walk: Walk<N>, weight: F64, scale: Int, is_central: Bool }

// `count` multiples from `low` up, which a walk in the sample would try. They stand for `weight`.
type Branch<N: Whole> { parent: Int, low: N, count: Int, weight: F64, scale: Int, is_central: Bool }

// The steps of all the walks, and of the central ones.
type Work { total: F64 = 0.0, central: F64 = 0.0 }

fn Work.add(edit self, steps: F64, is_central: Bool) {
  @total += steps
  if is_central { @central += steps }
}

// A range of multiples is cut at these, so that each branch has one scale.
const cuts = [-32_768, -512, -32, -4, 4, 32, 512, 32_768]

// This is 0 between the middle cuts, and 1 more for each cut further out.
fn scale_of<N: Whole>(multiple: N) -> Int {
  (cuts.count(cut => multiple.is_below(N.exactly(cut))) - cuts.size / 2).abs()
}

// Adds the multiples that the next stage would try, and the work of finding them.
fn Sampled.branch_out(
  self,
  parent: Int,
  stages: [Stage<N>],
  edit branches: List<Branch<N>>,
  edit work: Work,
) {
  (low, high) = @walk.multiples(stages)
  if high.is_below(low) { return }

  polynomial = @walk.polynomial_to_solve(stages[0])
  if not stages[0].equations.is_empty() { work.add(@weight * steps_to_solve, @is_central) }
  var next = copy low
  while polynomial.first_root(next, high) is some(root) {
    next = (if polynomial.is_zero() { high } else { root }).plus(N.exactly(1))
    for cut in cuts {
      if root.is_below(N.exactly(cut)) and N.exactly(cut).is_below(next) { next = N.exactly(cut) }
    }

    // A range can be longer than an Int can say, but no search could get that far through it.
    count = next.minus(root).as_int() else Int.max_value()
    weight = @weight * F64(count)
    scale = max(@scale, scale_of(root))
    branches.push(Branch { parent, low: root, count, weight, scale, is_central: @is_central })
  }
}

// Draws `size` walks from the branches, and returns those that get through the stage, but for the
// origin. Small multiples are rare, but get through far more often than others. So each scale gets
// an equal share, and its walks' weights make up for that.
fn next_sample<N: Whole>(
  sample: [Sampled<N>],
  branches: [Branch<N>],
  stage: Stage<N>,
  size: Int,
  edit rng: Rng,
) -> List<Sampled<N>> {
  var totals = Map<Int, F64>()
  for branch in branches { totals.get_or_insert(branch.scale, 0.0) += branch.weight }

  share = F64(size) / F64(totals.size)
  var next = List<Sampled<N>>(), owed = rng.float()
  for branch in branches {
    total = totals.get(branch.scale) else panic("its weight was added")
    weight = total / share
    owed += share * (branch.weight / total)
    while owed >= 1.0 {
      owed -= 1.0
      var walk = copy sample[branch.parent].walk
      walk.shift(stage, branch.low.plus(N.exactly(rng.below(branch.count))))
      is_origin = walk.charges.all(charge => charge.signum() == 0)
      if not is_origin and walk.is_in_order(stage) and walk.meets_equations(stage) {
        next.push(Sampled { walk, weight, scale: branch.scale, is_central: branch.is_central })
      }
    }
  }

  next
}
