// Makes other orders for the search to try, from one that has the scalars last. They stay last.
import ./problem { Problem }
import ./runs { are_twins, starts_run }

// Returns the first position of each run, leaving out the scalars.
pub fn run_starts(problem: Problem) -> List<Int> {
  problem.positions().filter(i => starts_run(problem, i) and not problem.is_scalar_at(i))
}

// Moves a position to the far side of another, each with all its twins. A run has to keep its
// order, or a stage would have no upper bound. Twins in other runs needn't come too, but they do,
// since the sums and the limits give no reason to settle one sooner than another.
pub fn moved_past(problem: Problem, order: [Int], position: Int, other: Int) -> List<Int> {
  claim is_permutation(result, order)

  (some(from), some(first), some(last)) = (
    order.find(position),
    order.find_where(i => are_twins(problem, i, other)),
    order.find_last_where(i => are_twins(problem, i, other)),
  ) else panic("each position has a place")
  gap = if from < first { last + 1 } else { first }
  order[..gap].filter(i => not are_twins(problem, i, position))
    + order.filter(i => are_twins(problem, i, position))
    + order[gap..].filter(i => not are_twins(problem, i, position))
}

// Puts lower limits first, so that narrow ranges are guessed and wide ones are solved for.
pub fn tight_first(problem: Problem, order: [Int]) -> List<Int> {
  claim is_permutation(result, order)

  order.sorted_by(i => if problem.is_scalar_at(i) { (true, 0) } else { (false, problem.limits[i]) })
}

// Puts lower limits first only among positions that are in the same sums of squares and cubes.
pub fn tight_first_in_sums(problem: Problem, given: [Int]) -> List<Int> {
  claim is_permutation(result, given)

  var order = copy given
  for i in 0..order.size {
    for j in i + 1..order.size {
      (a, b) = (order[i], order[j])
      if (problem.limits[b], b) < (problem.limits[a], a)
          and not problem.is_scalar_at(b)
          and share_equations(problem, a, b) {
        order.swap(i, j)
      }
    }
  }

  order
}

fn share_equations(problem: Problem, a: Int, b: Int) -> Bool {
  problem.sums.all(
    sum => sum.power == :charges or sum.coefficients[a].is_zero() == sum.coefficients[b].is_zero()
  )
}
