// Answers a problem: first its linear sums, and then a search for the rest.
import ./cancel
import ./catalog { Entry }
import ./lattice { Vector }
import ./order
import ./problem { Problem }
import ./search
import ./span { Point }

part proofs/solve

pub type Outcome =
  | ruled_out              // The linear sums alone force every charge to be zero.
  | searched(List<Entry>)  // All that there is within the limits, which may be nothing.

// However large the charges may be, only zeros cancel all the linear sums.
spec fn linear_sums_force_zero(problem: Problem) -> Bool {
  every charges: Point {
    if cancels_linear_sums(problem, charges.entries) { span.is_origin(charges.entries) }
  }
}

spec fn cancels_linear_sums(problem: Problem, charges: [Int]) -> Bool {
  charges.size == problem.width() and every sum in problem.sums {
    if sum.power == :charges { cancel.is_zero(sum, charges) }
  }
}

pub fn solve(problem: Problem) -> Outcome {
  claim (result is :ruled_out) == linear_sums_force_zero(problem)
  claim if result is :searched(entries) { catalog.is_sound(problem, entries) }
  claim if result is :searched(entries) { catalog.is_complete(problem, entries) }

  rows = problem.linear_rows()
  basis = order.basis_for(problem, rows)
  proof empty_if_forced(problem, rows, basis)
  if basis.is_empty() { return :ruled_out }

  entries = catalog.compile(problem, search.assignments(problem, basis))

  // The search covers the lattice, and no answer lies outside it.
  proof answers_are_spanned(problem, rows, basis)
  proof catalog.answers_are_enough(problem, entries)
  :searched(entries)
}
