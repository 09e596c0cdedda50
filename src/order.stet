// Chooses the order in which the search settles the charges. That changes its speed, and never its
// answer.
import big { Integer }
import ./coupling { Coupling }
import ./lattice { Vector, generates }
import ./problem { Problem }
import ./runs { are_twins, starts_run }
import ./search { Estimate }
import ./span

// Estimates are rough, so another order has to seem this much quicker than the listed one.
const margin = 1.25

// Moving one particle at a time gives many orders, some of which will seem quick by chance. They're
// tried until the choice has taken this share of the search's time.
const margin_for_moves = 4.0
const share_for_moves = 0.3

// A longer search is worth a larger sample, and needs one, as its costly walks may be rare. So the
// sample for the order that seems quickest grows until it takes this share of the search's time.
const share_for_sample = 0.01
const min_sample = 256
const max_sample = 16_384

// Returns a basis for the solutions of the rows, whose multiples settle the charges in a good
// order. That's the problem's own, with the scalars last, unless some particle has a tighter limit.
// No rule says whether it then pays to guess that one first, so the orders' searches are sampled.
pub fn basis_for(problem: Problem, rows: [Vector]) -> List<Vector> {
  require every row in rows { row.size == problem.width() }
  claim is_basis(result, rows, problem.width())

  listed = listed_order(problem)
  if problem.limits.all(limit => limit == problem.limit) {
    return lattice.kernel_in_order(rows, listed)
  }

  var trials: List<Trial> = [Trial.new(problem, rows, listed, handicap: 1.0)]
  loop {
    invariant every trial in trials { trial.fits(rows, problem.width()) }

    best = trials.find_min_by(trial => trial.estimate.duration * trial.handicap)
      else panic("the listed order was tried")
    if next_order(problem, trials, trials[best]) is some((order, handicap)) {
      trials.push(Trial.new(problem, rows, order, handicap))
    } else if trials[best].deserves_larger_sample(trials) {
      trials[best].sample_again(problem)
    } else {
      return trials[best].basis
    }
  }
}

pub spec fn is_basis(vectors: [Vector], rows: [Vector], width: Int) -> Bool {
  generates(vectors, rows, width)
    and every vector in vectors { not span.is_origin(span.values(vector)) }
}

spec fn is_order(order: [Int], width: Int) -> Bool { is_permutation(order, range_list(0, width)) }

// An order whose search has been sampled. Its duration counts for `handicap` times as much.
// `effort` is all the steps that have been spent on it, of which `setup` went to its basis and its
// plan.
type Trial {
  order: List<Int>,
  basis: List<Vector>,
  handicap: F64,
  setup: F64,
  sample_size: Int,
  estimate: Estimate,
  effort: F64,
}

spec fn Trial.fits(self, rows: [Vector], width: Int) -> Bool {
  is_order(@order, width) and is_basis(@basis, rows, width)
}

fn Trial.new(problem: Problem, rows: [Vector], order: [Int], handicap: F64) -> Trial {
  require every row in rows { row.size == problem.width() }
  proved require is_order(order, problem.width())
  claim result.fits(rows, problem.width())

  basis = lattice.kernel_in_order(rows, order)
  estimate = search.estimate(problem, basis, min_sample)

  setup = F64(problem.width()).powi(2) * F64(rows.size + 4)
  effort = setup + estimate.effort
  Trial { order, basis, handicap, setup, sample_size: min_sample, estimate, effort }
}

// A small sample may have missed most of the work, so it can't win against a larger one.
fn Trial.deserves_larger_sample(self, trials: [Trial]) -> Bool {
  trials.any(other => other.sample_size > @sample_size)
    or (@sample_size < max_sample and @effort < @estimate.duration * share_for_sample)
}

fn Trial.sample_again(edit self, problem: Problem) {
  proved require span.have_width(@basis, problem.width())

  @sample_size *= 4
  @estimate = search.estimate(problem, @basis, @sample_size)
  @effort += @estimate.effort
}

// Returns another order to try and its handicap, unless there's none left, or the best one's search
// is too short to need it.
fn next_order(problem: Problem, trials: [Trial], best: Trial) -> (List<Int>, F64)? {
  proved require trials.size > 0, is_order(trials[0].order, problem.width())
  proved require is_order(best.order, problem.width())
  claim if result is some((order, _)) { is_order(order, problem.width()) }

  // With hundreds of charges, finding another basis may take longer than the search.
  if best.setup >= best.estimate.duration { return none }

  listed = trials[0].order
  for order in [tight_first_in_sums(problem, listed), tight_first(problem, listed)] {
    if is_untried(trials, order) { return (order, margin) }
  }

  // Moves start from an order whose estimate can be trusted.
  effort = trials.sum(trial => trial.effort)
  if best.deserves_larger_sample(trials) or effort >= best.estimate.duration * share_for_moves {
    return none
  }

  starts = run_starts(problem)
  for start in starts {
    for other in starts {
      order = moved(problem, best.order, start, other)
      if is_untried(trials, order) { return (order, margin_for_moves) }
    }
  }

  none
}

fn is_untried(trials: [Trial], order: [Int]) -> Bool { trials.all(trial => trial.order != order) }

// Returns the first position of each run, leaving out the scalars.
fn run_starts(problem: Problem) -> List<Int> {
  problem.positions().filter(i => starts_run(problem, i) and not problem.is_scalar_at(i))
}

// Moves a position to the far side of another, each with all its twins. A run has to keep its
// order, or a stage would have no upper bound. Twins in other runs needn't come too, but they do,
// since the sums and the limits give no reason to settle one sooner than another.
fn moved(problem: Problem, order: [Int], position: Int, other: Int) -> List<Int> {
  claim is_permutation(result, order)

  (some(from), some(first), some(last)) = (
    order.find(position),
    order.find_where(i => are_twins(problem, i, other)),
    order.find_last_where(i => are_twins(problem, i, other)),
  ) else panic("each position has a place")
  ahead = Set.of(order[..if from < first { last + 1 } else { first }])
  order.sorted_by(i => {
    if are_twins(problem, i, position) { return 1 }
    if ahead.has(i) { 0 } else { 2 }
  })
}

// The positions' own order, but for the scalars. They're in no sum, so they come last.
fn listed_order(problem: Problem) -> List<Int> {
  claim is_order(result, problem.width())

  turns = turns_of(problem)
  problem.positions().sorted_by(
    i => (
      turns[problem.particle_at[i]],
      if problem.is_scalar_at(i) { problem.limits[i] } else { 0 },
    )
  )
}

// Puts lower limits first, so that narrow ranges are guessed and wide ones are solved for.
fn tight_first(problem: Problem, order: [Int]) -> List<Int> {
  claim is_permutation(result, order)

  order.sorted_by(i => if problem.is_scalar_at(i) { (true, 0) } else { (false, problem.limits[i]) })
}

// Puts lower limits first only among positions that are in the same sums of squares and cubes.
fn tight_first_in_sums(problem: Problem, listed: [Int]) -> List<Int> {
  claim is_permutation(result, listed)

  var order = copy listed
  for i in 0..order.size {
    for j in i + 1..order.size {
      (a, b) = (order[i], order[j])
      if (problem.limits[b], b) < (problem.limits[a], a)
          and not problem.is_scalar_at(b)
          and share_equations(problem, a, b) {
        order.swap(i, j)
      }
    }
  }

  order
}

fn share_equations(problem: Problem, a: Int, b: Int) -> Bool {
  problem.sums.all(
    sum => sum.power == :charges or sum.coefficients[a].is_zero() == sum.coefficients[b].is_zero()
  )
}

// Gives each particle a turn. Those that aren't scalars have the first. Then, again and again, the
// `allow` that needs the fewest guesses gives the next to its scalars that don't have one yet.
fn turns_of(problem: Problem) -> List<Int> {
  allows = problem.couplings.filter(each => each.rule == :allow)
  unset = allows.size + 1
  var turns = problem.particles.map(particle => if particle.is_scalar { unset } else { 0 })
  for turn in 1..unset {
    choices = allows.filter_map(each => unknowns(each, index => turns[index] == unset))
    next = choices.min_by(scalars => guesses(problem, scalars)) else break
    for scalar in next { turns[scalar] = turn }
  }

  turns
}

// Returns the particles that the coupling has to fix, or none if there are none, or if one's
// weights cancel so that it can't be fixed.
fn unknowns(coupling: Coupling, is_unknown: fn(Int) -> Bool) -> List<Int>? {
  var weights = Map<Int, Integer>()
  for leg in coupling.legs {
    if not is_unknown(leg.particle) { continue }
    edit weight = weights.get_or_insert(leg.particle, Integer.from_int(0))
    weight = weight.add(leg.weight)
  }

  if weights.is_empty() or weights.any((_, weight) => weight.is_zero()) { return none }
  weights.keys()
}

// How many ways there are to choose all of the scalars' charges but the widest, as a logarithm.
fn guesses(problem: Problem, scalars: [Int]) -> F64 {
  var total = 0.0, widest = 0.0
  for index in scalars {
    scalar = problem.particles[index]
    range = (2.0 * F64(min(scalar.limit else problem.limit, problem.limit)) + 1.0).ln()
    total += range * F64(scalar.copies)
    widest = max(widest, range)
  }

  total - widest
}
