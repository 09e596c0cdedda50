// Why the search follows every route that leads to an answer.
part of search

spec fn starts_well<N: Whole>(
  route: Route,
  problem: Problem,
  stages: [Stage<N>],
  start: [Int],
) -> Bool {
  if stages.size == 0 { return route.end == start and is_answer(problem, start) }
  if route.multiples.size == 0 { return false }

  multiple = route.multiples[0].value
  next = shifted(start, multiple, stages[0].moves)
  is_worth_trying(stages, start, multiple)
    and stages[0].is_solved(start, multiple)
    and scalar_solver.are_met(stages[0].allows, start, multiple)
    and stages[0].is_solved(next, 0)
    and stages[0].is_in_order(next)
    and leads_to_answer(route.rest(), problem, stages[1..], next)
}

proof fn first_steps<N: Whole>(problem: Problem, stages: [Stage<N>], start: [Int]) {
  claim every route: Route {
    if leads_to_answer(route, problem, stages, start) { starts_well(route, problem, stages, start) }
  } by {
    first_step(route, problem, stages, start)
  }
}

proof fn first_step<N: Whole>(route: Route, problem: Problem, stages: [Stage<N>], start: [Int]) {
  require leads_to_answer(route, problem, stages, start)
  claim starts_well(route, problem, stages, start)

  if stages.size > 0 {
    multiple = route.multiples[0].value
    if stages.size == 1 and span.is_origin(start) {
      steps = range_list(0, start.size).map(i => plan.step_at(stages[0].moves, i))
      standard.only_units_divide(route.end, problem.limit, multiple, steps)
    }
  }
}

proof fn whole_range_is_enough<N: Whole>(
  found: [List<Int>],
  problem: Problem,
  stages: [Stage<N>],
  start: [Int],
  low: Int,
  high: Int,
) {
  require stages.size > 0, covers_range(found, problem, stages, start, low, high)
  require every x: Multiple {
    if is_worth_trying(stages, start, x.value) { low <= x.value <= high }
  }

  claim every route: Route {
    if route.is_open(stages, start) and is_answer(problem, route.end) { lists(found, route.end) }
  } by {
    first_step(route, problem, stages, start)
  }
}
