// Searches the freedom that the linear sums leave, depth first, by the stages of a plan.
import big { Integer }
import parallel
import random { Rng }
import ./catalog { is_answer }
import ./cubic { Cubic }
import ./lattice { Vector }
import ./plan { Equation, Route, Stage, shifted, total_after }
import ./problem { Problem }
import ./scalar_solver
import ./span { Multiple, Point }
import ./standard
import ./whole { Overflow, Whole, worths }

part estimate, proofs/search

pub spec fn lists(found: [List<Int>], charges: [Int]) -> Bool {
  any each in found { each == charges }
}

spec fn has_every_answer(found: [List<Int>], problem: Problem, basis: [Vector]) -> Bool {
  every answer: Point {
    if is_answer(problem, answer.entries) and span.spans(basis, answer.entries) {
      lists(found, answer.entries)
    }
  }
}

// Returns the standard assignments within the limits that are in the basis's lattice, cancel the
// sums of squares and cubes, and meet the couplings. It uses the narrowest integers that don't
// overflow.
pub fn assignments(problem: Problem, basis: [Vector]) -> List<List<Int>> {
  require not basis.is_empty()
  proved require span.have_width(basis, problem.width())
  claim has_every_answer(result, problem, basis)

  search_in<Int>(problem, basis) catch Overflow(_) {
    search_in<i128>(problem, basis) catch Overflow(_) {
      search_in<Integer>(problem, basis) catch Overflow(_) { panic("big integers don't overflow") }
    }
  }
}

// The first stage's range is shared among the cores in this many pieces, which differ a lot in
// cost.
const pieces = 256

fn search_in<N: Whole>(problem: Problem, basis: [Vector]) -> List<List<Int>> {
  proved require span.have_width(basis, problem.width())
  claim if succeeds { has_every_answer(result, problem, basis) }

  stages = plan.stages<N>(problem, basis)
  origin = walk_at_origin<N>(problem)
  (low, high) = origin.multiples(stages)
  found = origin.search_on_all_cores(problem, stages, low, high)
  proof whole_range_is_enough(
    found,
    problem,
    stages,
    worths(origin.charges),
    low.worth(),
    high.worth(),
  )
  found
}

// `charges` is the total of the multiples that have been chosen so far.
type Walk<N: Whole> { charges: List<N>, found: List<List<Int>> }

fn walk_at_origin<N: Whole>(problem: Problem) -> Walk<N> {
  claim worths(result.charges) == span.origin(problem.width())

  Walk { charges: List.filled(problem.width(), N.exactly(0)), found: [] }
}

// The walk is back where it was, and has kept all that it had found.
spec fn Walk.has_returned(self, before: Walk<N>) -> Bool {
  worths(@charges) == worths(before.charges)
    and every charges in before.found { @found.has(charges) }
}

spec fn leads_to_answer<N: Whole>(
  route: Route,
  problem: Problem,
  stages: [Stage<N>],
  start: [Int],
) -> Bool {
  opaque

  route.is_open(stages, start) and is_answer(problem, route.end)
}

// Every answer that a first multiple from `low` to `high` leads to has been found.
spec fn covers_range<N: Whole>(
  found: [List<Int>],
  problem: Problem,
  stages: [Stage<N>],
  start: [Int],
  low: Int,
  high: Int,
) -> Bool {
  every route: Route {
    if leads_to_answer(route, problem, stages, start)
        and route.multiples.size > 0
        and low <= route.multiples[0].value <= high {
      lists(found, route.end)
    }
  }
}

fn Walk.search_on_all_cores(
  self,
  problem: Problem,
  stages: [Stage<N>],
  low: N,
  high: N,
) -> List<List<Int>> {
  spec start = worths(@charges)
  claim if succeeds {
    covers_range(result, problem, stages, start, low.worth(), high.worth())
  }

  length = high.minus(low).over(N.exactly(pieces)).plus(N.exactly(1))
  shares = parallel.filled_by(pieces, piece => {
    first = low.plus(length.times(N.exactly(piece)))
    last = first.plus(length).minus(N.exactly(1))
    @search_range(problem, stages, first, if high.is_below(last) { high } else { last })
  })

  prove every piece, share in shares {
    covers_range(
      share,
      problem,
      stages,
      start,
      low.worth() + length.worth() * piece,
      min(high.worth(), low.worth() + length.worth() * (piece + 1) - 1),
    )
  }

  var found = List<List<Int>>()
  for piece, share in take shares {
    invariant covers_range(
      found,
      problem,
      stages,
      start,
      low.worth(),
      min(high.worth(), low.worth() + length.worth() * piece - 1),
    )

    found.append(share)
  }

  found
}

fn Walk.search_range(
  self,
  problem: Problem,
  stages: [Stage<N>],
  low: N,
  high: N,
) -> List<List<Int>> {
  claim if succeeds {
    covers_range(result, problem, stages, worths(@charges), low.worth(), high.worth())
  }

  var walk = copy self
  walk.try_allowed(problem, stages, low, high)
  walk.found
}

// Tries every way to finish the remaining stages, and leaves the charges as they were.
fn Walk.descend(edit self, problem: Problem, stages: [Stage<N>]) {
  spec start = worths(old @charges)
  claim if succeeds { @has_returned(old self) }
  claim if succeeds {
    every route: Route {
      if leads_to_answer(route, problem, stages, start) { lists(@found, route.end) }
    }
  }

  proof first_steps(problem, stages, start)
  if stages.is_empty() { return @record(problem) }
  (low, high) = @multiples(stages)
  if not high.is_below(low) { @try_allowed(problem, stages, low, high) }
}

// Tries the next stage's multiples from `low` to `high`, but only those that its allows leave.
// Few stages have any, and the others would be slowed by a call.
inline fn Walk.try_allowed(edit self, problem: Problem, stages: [Stage<N>], low: N, high: N) {
  spec start = worths(old @charges)
  claim if succeeds { @has_returned(old self) }
  claim if succeeds {
    covers_range(@found, problem, stages, start, low.worth(), high.worth())
  }

  if stages[0].allows.is_empty() { return @try_multiples(problem, stages, low, high) }
  allowed = scalar_solver.solutions(stages[0].allows, @charges)
    else return @try_multiples(problem, stages, low, high)
  for done, multiple in allowed {
    invariant @has_returned(old self)
    invariant every tried in allowed[..done] {
      if low.worth() <= tried.worth() <= high.worth() {
        covers_range(@found, problem, stages, start, tried.worth(), tried.worth())
      }
    }

    if multiple.is_below(low) or high.is_below(multiple) { continue }
    @try_multiples(problem, stages, multiple, multiple)
  }
}

// Descends from each of the next stage's multiples from `low` to `high` that meets its conditions.
fn Walk.try_multiples(edit self, problem: Problem, stages: [Stage<N>], low: N, high: N) {
  spec start = worths(old @charges)
  claim if succeeds { @has_returned(old self) }
  claim if succeeds {
    covers_range(@found, problem, stages, start, low.worth(), high.worth())
  }

  stage = stages[0]
  polynomial = @polynomial_to_solve(stage)
  proof first_steps(problem, stages, start)
  var next = copy low, applied = N.exactly(0)
  while polynomial.first_root(next, high) is some(multiple) {
    invariant worths(@charges) == shifted(start, applied.worth(), stage.moves)
    invariant covers_range(@found, problem, stages, start, low.worth(), next.worth() - 1)

    @shift(stage, multiple.minus(applied))
    prove worths(@charges) == shifted(start, multiple.worth(), stage.moves)

    // The multiple is a root of a lone equation's polynomial, so only a second equation could fail.
    if @is_in_order(stage) and (stage.equations.size <= 1 or @meets_equations(stage)) {
      @descend(problem, stages[1..])
    }

    next = multiple.plus(N.exactly(1))
    applied = multiple
  }

  @shift(stage, N.exactly(0).minus(applied))
}

// If a multiple is the only one that isn't zero, it's a common factor, so it has to be 1 or -1.
spec fn is_worth_trying<N: Whole>(stages: [Stage<N>], charges: [Int], multiple: Int) -> Bool {
  stages.size > 0
    and stages[0].is_in_bounds(charges, multiple)
    and if stages.size == 1 and span.is_origin(charges) { -1 <= multiple <= 1 }
}

spec fn reaches<N: Whole>(reach: N?, distance: Int) -> Bool {
  if reach is some(known) { distance <= known.worth() }
}

// Returns the least and the greatest multiple that are worth trying at the next stage.
inline fn Walk.multiples(self, stages: [Stage<N>]) -> (N, N) {
  spec charges = worths(@charges)
  claim if succeeds {
    every x: Multiple {
      if is_worth_trying(stages, charges, x.value) {
        result.0.worth() <= x.value <= result.1.worth()
      }
    }
  }

  // How far the multiple may go below zero, and above it.
  var down: N? = none, up: N? = none
  if stages.size == 1 and @charges.all(charge => charge.signum() == 0) {
    (down, up) = (N.exactly(1), N.exactly(1))
  }

  for bound in stages[0].bounds {
    invariant every x: Multiple {
      if is_worth_trying(stages, charges, x.value) {
        reaches(down, -x.value) and reaches(up, x.value)
      }
    }

    slack = bound.inequality.slack(@charges, bound.limit)
    if bound.slope.signum() > 0 {
      tighten(edit down, slack.over(bound.slope))
    } else {
      tighten(edit up, slack.over(N.exactly(0).minus(bound.slope)))
    }
  }

  (some(below), some(above)) = (down, up) else panic("the limit bounds each stage on both sides")
  (N.exactly(0).minus(below), above)
}

fn tighten<N: Whole>(edit reach: N?, take allowed: N) {
  if not (reach is some(known) and known.is_below(allowed)) { reach = allowed }
}

// Returns the first of the stage's polynomials that isn't zero everywhere. If there's none, every
// multiple is a root.
inline fn Walk.polynomial_to_solve(self, stage: Stage<N>) -> Cubic<N> {
  claim if succeeds {
    every x: Multiple {
      if stage.is_solved(worths(@charges), x.value) { result.value_at(x.value) == 0 }
    }
  }

  for equation in stage.equations {
    candidate = @polynomial(equation)
    if not candidate.is_zero() { return candidate }
  }

  cubic.zero<N>()
}

inline fn Walk.is_in_order(self, stage: Stage<N>) -> Bool {
  claim if succeeds { result == stage.is_in_order(worths(@charges)) }

  for pair in stage.pairs {
    (first, second) = (@charges[pair.first], @charges[pair.second])
    can_swap = first.plus(pair.second_limit).signum() >= 0 and not pair.first_limit.is_below(second)
    if can_swap and first.is_below(second) { return false }
  }

  true
}

inline fn Walk.meets_equations(self, stage: Stage<N>) -> Bool {
  claim if succeeds { result == stage.is_solved(worths(@charges), 0) }

  stage.equations.all(equation => @polynomial(equation).constant.signum() == 0)
}

// Expands the total of coefficient * (charge + step * x)^power in powers of x.
fn Walk.polynomial(self, equation: Equation<N>) -> Cubic<N> {
  claim if succeeds {
    every x: Multiple {
      result.value_at(x.value)
        == total_after(equation.terms, equation.power, worths(@charges), x.value)
    }
  }

  claim if succeeds {
    result.constant.worth() == total_after(equation.terms, equation.power, worths(@charges), 0)
  }

  var total = cubic.zero<N>()
  for done, term in equation.terms {
    invariant every x: Multiple {
      total.value_at(x.value)
        == total_after(equation.terms[..done], equation.power, worths(@charges), x.value)
    }

    if equation.power == :cubes {
      total.add_cube(term.coefficient, @charges[term.position], term.step)
    } else {
      total.add_square(term.coefficient, @charges[term.position], term.step)
    }
  }

  total
}

fn Walk.shift(edit self, stage: Stage<N>, multiple: N) {
  spec start = worths(old @charges)
  claim if succeeds {
    worths(@charges) == shifted(start, multiple.worth(), stage.moves)
  }

  for done, move in stage.moves {
    invariant every i in 0..start.size {
      @charges[i].worth() == start[i] + multiple.worth() * plan.step_at(stage.moves[..done], i)
    }

    @charges[move.position] = @charges[move.position].plus(move.step.times(multiple))
  }
}

// Couplings are tested here, and not on the finished catalog, so that what they drop is never kept.
fn Walk.record(edit self, problem: Problem) {
  claim @has_returned(old self)
  claim if is_answer(problem, worths(@charges)) { lists(@found, worths(@charges)) }

  charges = @charges.map(charge => charge.as_int() else panic("a charge is within the limit"))
  if standard.is_standard(problem, charges) and problem.couplings_accept(charges) {
    @found.push(charges)
  }
}
