// Joins the claims about the lattice to the problem's own sums.
part of solve

spec fn are_linear_rows(problem: Problem, rows: [Vector]) -> Bool {
  every sum in problem.sums {
    if sum.power == :charges { rows.has(sum.coefficients) }
  }
    and every row in rows {
      any sum in problem.sums { sum.power == :charges and sum.coefficients == row }
    }
}

proof fn rows_mean_the_sums(problem: Problem, rows: [Vector], charges: [Int]) {
  require are_linear_rows(problem, rows), charges.size == problem.width()
  claim lattice.solves(rows, charges) == cancels_linear_sums(problem, charges)

  prove every sum in problem.sums {
    if sum.power == :charges {
      cancel.is_zero(sum, charges) == (span.product(sum.coefficients, charges) == 0)
    }
  } by {
    unfold span.product(sum.coefficients, charges)
  }
}

proof fn empty_if_forced(problem: Problem, rows: [Vector], basis: [Vector]) {
  require are_linear_rows(problem, rows)
  require lattice.generates(basis, rows, problem.width())
  require every vector in basis { not span.is_origin(span.values(vector)) }
  claim (basis.size == 0) == linear_sums_force_zero(problem)

  if basis.size == 0 {
    prove every charges: Point {
      if cancels_linear_sums(problem, charges.entries) { span.is_origin(charges.entries) }
    } by {
      rows_mean_the_sums(problem, rows, charges.entries)
    }
  } else {
    // The first vector of the basis is a solution that isn't zero.
    charges = Point { entries: span.values(basis[0]) }
    rows_mean_the_sums(problem, rows, charges.entries)
    prove cancels_linear_sums(problem, charges.entries) and not span.is_origin(charges.entries)
  }
}

proof fn answers_are_spanned(problem: Problem, rows: [Vector], basis: [Vector]) {
  require are_linear_rows(problem, rows), lattice.generates(basis, rows, problem.width())
  claim every answer: Point {
    if catalog.is_answer(problem, answer.entries) { span.spans(basis, answer.entries) }
  } by {
    rows_mean_the_sums(problem, rows, answer.entries)
  }
}
