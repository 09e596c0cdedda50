// Answers a problem: first its linear sums, and then a search for the rest.
import ./catalog { Entry }
import ./lattice
import ./problem { Problem }
import ./search

pub type Outcome =
  | ruled_out              // The linear sums alone force every charge to be zero.
  | searched(List<Entry>)  // All that there is within the limit, which may be nothing.

pub fn solve(problem: Problem) -> Outcome {
  claim if result is :searched(entries) { catalog.is_sound(problem, entries) }

  rows = problem.sums.filter(sum => sum.power == :charges).map(sum => sum.coefficients)
  basis = lattice.kernel(rows, problem.width())
  if basis.is_empty() { return :ruled_out }

  :searched(catalog.compile(problem, search.assignments(problem, basis)))
}
