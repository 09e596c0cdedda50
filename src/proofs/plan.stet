// Why a plan cuts off no answer.
part of plan

// The inequality is about positions where the limit or the standard form implies it.
spec fn Inequality.suits(self, problem: Problem) -> Bool {
  match self {
    :not_above_limit(position) => position < problem.width()
    :not_below_limit(start, end) => is_run(problem, start, end)
    :not_above_previous(start, end) => start < end and is_run(problem, start - 1, end)
    :total_not_negative(first, second) => first == 0 and is_run(problem, 0, second + 1)
  }
}

proof fn necessary_if_suited(problem: Problem, inequality: Inequality) {
  require inequality.suits(problem)
  claim inequality.is_necessary(problem, inequality.limit_in(problem))

  prove every answer: Point {
    if is_answer(problem, answer.entries) {
      inequality.exact_slack(answer.entries, inequality.limit_in(problem)) >= 0
    }
  } by {
    charges = answer.entries

    if inequality is :not_above_previous(start, end) {
      standard.standard_is_in_order(problem, charges)
    }

    if inequality is :total_not_negative(_, second) {
      standard.first_outweighs(problem, charges, second)
    }
  }
}

spec fn all_fit<N: Whole>(planned: [Stage<N>], problem: Problem, basis: [Vector]) -> Bool {
  planned.size == basis.size and every k, stage in planned {
    are_steps_of(stage.moves, basis[k])
      and every bound in stage.bounds { bound.fits(problem, basis, k) }
      and every each in stage.equations { each.fits(problem, basis, k) }
      and every pair in stage.pairs { pair.fits(problem, basis, k) }
      and every each in stage.allows { is_fitting(each, problem, basis, k) }
  }
}

spec fn are_steps_of<N: Whole>(steps: [Move<N>], vector: Vector) -> Bool {
  every i in 0..vector.size { step_at(steps, i) == vector[i].value() }
}

// The bound is one that answers keep, it has the slope of vector k, and no later vector moves it.
spec fn Bound.fits(self, problem: Problem, basis: [Vector], k: Int) -> Bool {
  opaque

  require 0 <= k < basis.size

  @inequality.is_necessary(problem, @limit.worth())
    and @slope.worth() == @inequality.exact_slack(values(basis[k]), 0)
    and every later in k + 1..basis.size { @inequality.exact_slack(values(basis[later]), 0) == 0 }
}

// The equation is one of the problem's sums along vector k, and no later vector moves it.
spec fn Equation.fits(self, problem: Problem, basis: [Vector], k: Int) -> Bool {
  opaque

  require 0 <= k < basis.size

  any sum in problem.sums {
    sum.power == @power
      and expands(@terms, sum, basis[k], basis[k].size)
      and every later in k + 1..basis.size { leaves_alone(values(basis[later]), sum) }
  }
}

// The pair is from one group, it has their limits, and no vector after k moves it.
spec fn Pair.fits(self, problem: Problem, basis: [Vector], k: Int) -> Bool {
  opaque

  require 0 <= k < basis.size

  @first < @second < problem.width()
    and @second < problem.groups[@first].end
    and @first_limit.worth() == problem.limits[@first]
    and @second_limit.worth() == problem.limits[@second]
    and every vector in basis[k + 1..] {
      charge_at(values(vector), @first) == 0 and charge_at(values(vector), @second) == 0
    }
}

// The allow is one of the problem's along vector k, and no later vector moves its legs.
spec fn is_fitting<N: Whole>(along: Allow<N>, problem: Problem, basis: [Vector], k: Int) -> Bool {
  opaque

  require 0 <= k < basis.size

  along.particle_at == problem.particle_at
    and worths(along.steps) == values(basis[k])
    and any each in problem.couplings { each.rule == :allow and each.legs == along.legs }
    and every vector in basis[k + 1..] {
      coupling.leaves_alone(values(vector), along.legs, along.particle_at)
    }
}

spec fn leaves_alone(direction: [Int], sum: Sum) -> Bool {
  direction.size == sum.coefficients.size
    and every i in 0..direction.size { direction[i] == 0 or sum.coefficients[i].value() == 0 }
}

// Anywhere along the vector, the terms add up to the sum's first `count`.
spec fn expands<N: Whole>(terms: [Term<N>], sum: Sum, vector: Vector, count: Int) -> Bool {
  0 <= count <= vector.size and vector.size == sum.coefficients.size and every from: Point {
    every x: Multiple {
      if from.entries.size == vector.size {
        total_after(terms, sum.power, from.entries, x.value)
          == cancel.total(sum, moved(from.entries, x.value, values(vector)), count)
      }
    }
  }
}

proof fn routes_from_origin<N: Whole>(planned: [Stage<N>], problem: Problem, basis: [Vector]) {
  require all_fit(planned, problem, basis), have_width(basis, problem.width())
  claim every answer: Point {
    if is_answer(problem, answer.entries) and spans(basis, answer.entries) {
      has_route(planned, span.origin(problem.width()), answer.entries)
    }
  } by {
    route_from(planned, problem, basis, 0, span.origin(problem.width()), answer)
  }
}

// If the vectors from k on span the gap to an answer, their multiples are an open route to it.
proof fn route_from<N: Whole>(
  planned: [Stage<N>],
  problem: Problem,
  basis: [Vector],
  k: Int,
  start: [Int],
  answer: Point,
) {
  require all_fit(planned, problem, basis), have_width(basis, problem.width()), 0 <= k <= basis.size
  require is_answer(problem, answer.entries), start.size == problem.width()
  require spans(basis[k..], moved(answer.entries, -1, start))
  decreases basis.size - k
  claim has_route(planned[k..], start, answer.entries)

  gap = moved(answer.entries, -1, start)
  span.has_first_multiple(basis[k..], gap)
  if k == basis.size {
    route = Route { multiples: [], end: answer.entries }
    prove start == answer.entries
    prove route.is_open(planned[k..], start)
  } else {
    prove basis[k..][1..] == basis[k + 1..], identical(planned[k..][1..], planned[k + 1..])
    prove every x: Multiple {
      if spans(basis[k + 1..], moved(gap, -x.value, values(basis[k]))) {
        has_route(planned[k..], start, answer.entries)
      }
    } by {
      next = moved(start, x.value, values(basis[k]))
      prove moved(gap, -x.value, values(basis[k])) == moved(answer.entries, -1, next)
      prove next == shifted(start, x.value, planned[k].moves)
      route_from(planned, problem, basis, k + 1, next, answer)
      passes_stage(planned, problem, basis, k, start, x, answer)
      pairs_are_settled(planned, problem, basis, k, next, answer)
      allows_are_settled(planned, problem, basis, k, start, x.value, answer)
      one_stage_longer(planned[k..], start, x.value, answer.entries)
    }
  }
}

proof fn one_stage_longer<N: Whole>(planned: [Stage<N>], start: [Int], multiple: Int, end: [Int]) {
  require planned.size > 0
  require planned[0].is_in_bounds(start, multiple), planned[0].is_solved(start, multiple)
  require scalar_solver.are_met(planned[0].allows, start, multiple)
  require planned[0].is_solved(shifted(start, multiple, planned[0].moves), 0)
  require planned[0].is_in_order(shifted(start, multiple, planned[0].moves))
  require has_route(planned[1..], shifted(start, multiple, planned[0].moves), end)
  claim has_route(planned, start, end)

  next = shifted(start, multiple, planned[0].moves)
  prove every rest: Route {
    if rest.end == end and rest.is_open(planned[1..], next) { has_route(planned, start, end) }
  } by {
    route = Route { multiples: [Multiple { value: multiple }] + rest.multiples, end }
    prove route.rest() == rest
    prove route.is_open(planned, start) by { unfold route.is_open(planned, start) }
  }
}

// A stage's conditions have their final values once it has moved, and the answer meets those.
proof fn passes_stage<N: Whole>(
  planned: [Stage<N>],
  problem: Problem,
  basis: [Vector],
  k: Int,
  start: [Int],
  x: Multiple,
  answer: Point,
) {
  require all_fit(planned, problem, basis), have_width(basis, problem.width()), 0 <= k < basis.size
  require is_answer(problem, answer.entries), start.size == problem.width()
  require spans(basis[k + 1..], moved(answer.entries, -1, moved(start, x.value, values(basis[k]))))
  claim planned[k].is_in_bounds(start, x.value), planned[k].is_solved(start, x.value)
  claim planned[k].is_solved(moved(start, x.value, values(basis[k])), 0)

  next = moved(start, x.value, values(basis[k]))
  gap = moved(answer.entries, -1, next)
  prove moved(next, 1, gap) == answer.entries, moved(next, 0, values(basis[k])) == next
  prove every bound in planned[k].bounds {
    bound.inequality.exact_slack(start, bound.limit.worth()) + x.value * bound.slope.worth() >= 0
  } by {
    slack_is_linear(bound.inequality, start, x.value, values(basis[k]), bound.limit.worth())
    slack_is_linear(bound.inequality, next, 1, gap, bound.limit.worth())
    slack_of_spanned(bound.inequality, basis[k + 1..], gap)
  }

  prove every each in planned[k].equations {
    every sum in problem.sums {
      if sum.power == each.power
          and expands(each.terms, sum, basis[k], basis[k].size)
          and every later in k + 1..basis.size { leaves_alone(values(basis[later]), sum) } {
        total_after(each.terms, each.power, start, x.value) == 0
          and total_after(each.terms, each.power, next, 0) == 0
      }
    }
  } by {
    already_zero(sum, basis[k + 1..], next, answer.entries)
  }
}

proof fn pairs_are_settled<N: Whole>(
  planned: [Stage<N>],
  problem: Problem,
  basis: [Vector],
  k: Int,
  next: [Int],
  answer: Point,
) {
  require all_fit(planned, problem, basis), have_width(basis, problem.width()), 0 <= k < basis.size
  require is_answer(problem, answer.entries), next.size == problem.width()
  require spans(basis[k + 1..], moved(answer.entries, -1, next))
  claim planned[k].is_in_order(next)

  standard.standard_is_in_order(problem, answer.entries)
  prove every pair in planned[k].pairs { not pair.is_reversed(next) } by {
    prove pair.fits(problem, basis, k)
    span.entry_of_spanned(basis[k + 1..], moved(answer.entries, -1, next), pair.first)
  }
}

proof fn allows_are_settled<N: Whole>(
  planned: [Stage<N>],
  problem: Problem,
  basis: [Vector],
  k: Int,
  start: [Int],
  multiple: Int,
  answer: Point,
) {
  require all_fit(planned, problem, basis), have_width(basis, problem.width()), 0 <= k < basis.size
  require is_answer(problem, answer.entries), start.size == problem.width()
  require spans(basis[k + 1..], moved(answer.entries, -1, moved(start, multiple, values(basis[k]))))
  claim scalar_solver.are_met(planned[k].allows, start, multiple)

  next = moved(start, multiple, values(basis[k]))
  prove every each in planned[k].allows { each.is_met(start, multiple) } by {
    already_met(each.legs, problem.particle_at, basis[k + 1..], next, answer.entries)
  }
}

proof fn already_met(legs: [Leg], particle_at: [Int], vectors: [Vector], start: [Int], end: [Int]) {
  require have_width(vectors, end.size), start.size == end.size, particle_at.size == end.size
  require spans(vectors, moved(end, -1, start)), coupling.can_total(legs, particle_at, end, 0)
  require every vector in vectors { coupling.leaves_alone(values(vector), legs, particle_at) }
  claim coupling.can_total(legs, particle_at, start, 0)

  prove every leg in legs {
    every i in 0..end.size {
      if particle_at[i] == leg.particle { start[i] == end[i] }
    }
  } by {
    span.entry_of_spanned(vectors, moved(end, -1, start), i)
  }

  coupling.total_carries_over(legs, particle_at, end, 1, 0, start, 1, 0)
}

proof fn already_zero(sum: Sum, vectors: [Vector], start: [Int], end: [Int]) {
  require have_width(vectors, end.size),
    start.size == end.size,
    spans(vectors, moved(end, -1, start))
  require cancel.is_zero(sum, end), every vector in vectors { leaves_alone(values(vector), sum) }
  claim cancel.is_zero(sum, start)

  prove every i in 0..end.size {
    if sum.coefficients[i].value() != 0 { start[i] == end[i] }
  } by {
    span.entry_of_spanned(vectors, moved(end, -1, start), i)
  }
}

proof fn slack_is_linear(
  inequality: Inequality,
  start: [Int],
  multiple: Int,
  direction: [Int],
  limit: Int,
) {
  require direction.size == start.size
  claim inequality.exact_slack(moved(start, multiple, direction), limit)
    == inequality.exact_slack(start, limit) + multiple * inequality.exact_slack(direction, 0)

  if inequality is :not_below_limit(from, to) {
    total_is_linear(start, -limit, multiple, direction, 0, from, to)
  }

  if inequality is :not_above_previous(from, to) {
    (level, rise) = (charge_at(start, from - 1), charge_at(direction, from - 1))
    total_is_linear(start, level, multiple, direction, rise, from, to)
  }
}

proof fn total_is_linear(
  start: [Int],
  level: Int,
  multiple: Int,
  direction: [Int],
  rise: Int,
  from: Int,
  to: Int,
) {
  require direction.size == start.size
  decreases to - from
  claim total_above(moved(start, multiple, direction), from, to, level + multiple * rise)
    == total_above(start, from, to, level) + multiple * total_above(direction, from, to, rise)

  if from < to {
    total_is_linear(start, level, multiple, direction, rise, from, to - 1)
  }
}

proof fn slack_of_spanned(inequality: Inequality, vectors: [Vector], point: [Int]) {
  require have_width(vectors, point.size), spans(vectors, point)
  require every vector in vectors { inequality.exact_slack(values(vector), 0) == 0 }
  decreases vectors.size
  claim inequality.exact_slack(point, 0) == 0

  if vectors.size == 0 {
    slack_is_linear(inequality, point, 1, point, 0)
  } else {
    first = values(vectors[0])
    prove every x: Multiple {
      if spans(vectors[1..], moved(point, -x.value, first)) {
        inequality.exact_slack(point, 0) == 0
      }
    } by {
      slack_of_spanned(inequality, vectors[1..], moved(point, -x.value, first))
    }
  }
}
