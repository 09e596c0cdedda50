// Chooses the order in which the search settles the charges, by sampling a few orders' searches
// within a budget. The first to be tried comes from src/scalar_order.stet, and the others from
// src/reorder.stet. The order changes the search's speed, and never its answer.
import ./lattice { Vector, generates }
import ./problem { Problem, is_order }
import ./reorder
import ./scalar_order
import ./search { Estimate }
import ./span

// Estimates are rough, so another order has to seem this much quicker than the first one.
const margin = 1.25

// Moving one particle at a time gives many orders, some of which will seem quick by chance. They're
// tried until the choice has taken this share of the search's time.
const margin_for_moves = 4.0
const share_for_moves = 0.3

// A longer search is worth a larger sample, and needs one, as its costly walks may be rare. So the
// sample for the order that seems quickest grows until it takes this share of the search's time.
const share_for_sample = 0.01
const min_sample = 256
const max_sample = 16_384

// Returns a basis for the solutions of the rows, whose multiples settle the charges in a good
// order. That's the problem's own, with the scalars last, unless some particle has a tighter limit.
// No rule says whether it then pays to guess that one first, so the orders' searches are sampled.
pub fn basis_for(problem: Problem, rows: [Vector]) -> List<Vector> {
  require every row in rows { row.size == problem.width() }
  claim is_basis(result, rows, problem.width())

  first = scalar_order.scalars_last(problem)
  if problem.limits.all(limit => limit == problem.limit) {
    return lattice.kernel_in_order(rows, first)
  }

  var trials: List<Trial> = [Trial.new(problem, rows, first, handicap: 1.0)]
  loop {
    invariant every trial in trials { trial.fits(rows, problem.width()) }

    best = trials.find_min_by(trial => trial.estimate.duration * trial.handicap)
      else panic("the first order was tried")
    if next_order(problem, trials, trials[best]) is some((order, handicap)) {
      trials.push(Trial.new(problem, rows, order, handicap))
    } else if trials[best].deserves_larger_sample(trials) {
      trials[best].sample_again(problem)
    } else {
      return trials[best].basis
    }
  }
}

pub spec fn is_basis(vectors: [Vector], rows: [Vector], width: Int) -> Bool {
  generates(vectors, rows, width)
    and every vector in vectors { not span.is_origin(span.values(vector)) }
}

// An order whose search has been sampled. Its duration counts for `handicap` times as much.
// `effort` is all the steps that have been spent on it, of which `setup` went to its basis and its
// plan.
type Trial {
  order: List<Int>,
  basis: List<Vector>,
  handicap: F64,
  setup: F64,
  sample_size: Int,
  estimate: Estimate,
  effort: F64,
}

spec fn Trial.fits(self, rows: [Vector], width: Int) -> Bool {
  is_order(@order, width) and is_basis(@basis, rows, width)
}

fn Trial.new(problem: Problem, rows: [Vector], order: [Int], handicap: F64) -> Trial {
  require every row in rows { row.size == problem.width() }
  proved require is_order(order, problem.width())
  claim result.fits(rows, problem.width())

  basis = lattice.kernel_in_order(rows, order)
  estimate = search.estimate(problem, basis, min_sample)
  setup = steps_to_set_up(problem.width(), rows.size)
  effort = setup + estimate.effort
  Trial { order, basis, handicap, setup, sample_size: min_sample, estimate, effort }
}

// About how long it takes to find a basis and plan its search. A basis has up to width² entries,
// and each pass over them is counted as a step for each. Solving a row takes one pass. The others
// are a rough allowance for making the basis, putting its entries back in order, and planning.
fn steps_to_set_up(width: Int, row_count: Int) -> F64 {
  other_passes = 4
  F64(width).powi(2) * F64(row_count + other_passes)
}

// A small sample may have missed most of the work, so it can't win against a larger one.
fn Trial.deserves_larger_sample(self, trials: [Trial]) -> Bool {
  trials.any(other => other.sample_size > @sample_size)
    or (@sample_size < max_sample and @effort < @estimate.duration * share_for_sample)
}

fn Trial.sample_again(edit self, problem: Problem) {
  proved require span.have_width(@basis, problem.width())

  @sample_size *= 4
  @estimate = search.estimate(problem, @basis, @sample_size)
  @effort += @estimate.effort
}

// Returns another order to try and its handicap, unless there's none left, or the best one's search
// is too short to need it.
fn next_order(problem: Problem, trials: [Trial], best: Trial) -> (List<Int>, F64)? {
  proved require trials.size > 0, is_order(trials[0].order, problem.width())
  proved require is_order(best.order, problem.width())
  claim if result is some((order, _)) { is_order(order, problem.width()) }

  // With hundreds of charges, finding another basis may take longer than the search.
  if best.setup >= best.estimate.duration { return none }

  first = trials[0].order
  for order in [reorder.tight_first_in_sums(problem, first), reorder.tight_first(problem, first)] {
    if is_untried(trials, order) { return (order, margin) }
  }

  // Moves start from an order whose estimate can be trusted.
  effort = trials.sum(trial => trial.effort)
  if best.deserves_larger_sample(trials) or effort >= best.estimate.duration * share_for_moves {
    return none
  }

  starts = reorder.run_starts(problem)
  for start in starts {
    for other in starts {
      order = reorder.moved_past(problem, best.order, start, other)
      if is_untried(trials, order) { return (order, margin_for_moves) }
    }
  }

  none
}

fn is_untried(trials: [Trial], order: [Int]) -> Bool { trials.all(trial => trial.order != order) }
