// Plans a search of the lattice that the linear sums leave. Each stage adds a multiple of one basis
// vector to the charges. Every other condition goes to the last stage that can affect it, where it
// has just one unknown. There are four kinds:
// - A bound is an inequality, which narrows the range of the multiple.
// - An equation is a sum of squares or cubes, which is a polynomial in the multiple.
// - A pair is two interchangeable charges in different runs, which are tested for their order.
// - An allow that names a scalar leaves only a few multiples.
import big { Integer }
import ./cancel { raised }
import ./catalog { is_answer }
import ./coupling { Leg }
import ./lattice { Vector }
import ./problem { Power, Problem, Sum }
import ./runs { end_of_run, is_run, starts_run }
import ./scalar_solver { Allow }
import ./span { Multiple, Point, have_width, moved, spans, values }
import ./standard
import ./whole { Overflow, Whole, worths }

part proofs/plan

pub data Stage<N: Whole> {
  moves: List<Move<N>>,
  bounds: List<Bound<N>>,
  equations: List<Equation<N>>,
  pairs: List<Pair<N>>,
  allows: List<Allow<N>>,
}

// A nonzero entry of the stage's basis vector.
pub data Move<N: Whole> { position: Size, step: N }

// The inequality's slack, under `limit`, grows by `slope`, which isn't zero, with each multiple.
pub data Bound<N: Whole> { inequality: Inequality, limit: N, slope: N }

// A sum of squares or cubes, without its zero terms.
pub data Equation<N: Whole> { power: Power, terms: List<Term<N>> } where power != :charges

pub data Term<N: Whole> { position: Size, coefficient: N, step: N }

// Two interchangeable positions that no bound keeps in order, since a limit between them changes.
pub data Pair<N: Whole> { first: Size, first_limit: N, second: Size, second_limit: N }

// Swapping the two would keep them within their limits, and put the greater first.
pub spec fn Pair.is_reversed(self, charges: [Int]) -> Bool {
  -@second_limit.worth()
    <= charge_at(charges, @first)
    < charge_at(charges, @second)
    <= @first_limit.worth()
}

pub spec fn Stage.is_in_order(self, charges: [Int]) -> Bool {
  every pair in @pairs { not pair.is_reversed(charges) }
}

// The exact total of coefficient * (charge + step * multiple)^power.
pub spec fn total_after<N: Whole>(
  terms: [Term<N>],
  power: Power,
  charges: [Int],
  multiple: Int,
) -> Int {
  terms.sum(
    term => term.coefficient.worth()
      * raised(charge_at(charges, term.position) + term.step.worth() * multiple, power)
  )
}

spec fn charge_at(charges: [Int], position: Int) -> Int { charges.get(position) else 0 }

// A condition on the charges at some positions. One with a range is about the range's mean.
pub type Inequality =
  | not_above_limit(position: Size)
  | not_below_limit(start: Size, end: Size)
  | not_above_previous(start: Size, end: Size)
  | total_not_negative(first: Size, second: Size)

// The limit that the inequality is about, or 0 if it's about none.
fn Inequality.limit_in(self, problem: Problem) -> Int {
  match self {
    :not_above_limit(position) | :not_below_limit(position, _) => problem.limits[position]
    :not_above_previous(_, _) | :total_not_negative(_, _) => 0
  }
}

// The inequality holds if this is zero or more.
pub spec fn Inequality.exact_slack(self, charges: [Int], limit: Int) -> Int {
  match self {
    :not_above_limit(position) => limit - charge_at(charges, position)
    :not_below_limit(start, end) => total_above(charges, start, end, -limit)
    :not_above_previous(start, end) =>
      -total_above(charges, start, end, charge_at(charges, start - 1))
    :total_not_negative(first, second) => charge_at(charges, first) + charge_at(charges, second)
  }
}

spec fn total_above(charges: [Int], start: Int, end: Int, level: Int) -> Int {
  decreases end - start

  if end <= start { return 0 }
  total_above(charges, start, end - 1, level) + charge_at(charges, end - 1) - level
}

// Cutting off the charges that break the inequality loses no answer.
spec fn Inequality.is_necessary(self, problem: Problem, limit: Int) -> Bool {
  opaque

  every answer: Point {
    if is_answer(problem, answer.entries) { @exact_slack(answer.entries, limit) >= 0 }
  }
}

pub spec fn Stage.is_in_bounds(self, charges: [Int], multiple: Int) -> Bool {
  every bound in @bounds {
    bound.inequality.exact_slack(charges, bound.limit.worth()) + multiple * bound.slope.worth() >= 0
  }
}

pub fn Inequality.slack<N: Whole>(self, charges: [N], limit: N) -> N {
  claim if succeeds {
    result.worth() == @exact_slack(worths(charges), limit.worth())
  }

  match self {
    :not_above_limit(position) => limit.minus(charges[position])
    :not_below_limit(start, end) => total(charges[start..end], charge => limit.plus(charge))
    :not_above_previous(start, end) =>
      total(charges[start..end], charge => charges[start - 1].minus(charge))
    :total_not_negative(first, second) => charges[first].plus(charges[second])
  }
}

fn total<N: Whole>(charges: [N], slack: fn(N) -> N fails Overflow) -> N {
  var so_far = N.exactly(0)
  for charge in charges { so_far = so_far.plus(slack(charge)) }
  so_far
}

// A multiple for each stage, and the charges that they lead to.
pub spec data Route { multiples: List<Multiple>, end: List<Int> }

pub spec fn Route.rest(self) -> Route {
  require @multiples.size > 0

  Route { multiples: @multiples[1..], end: @end }
}

// Starting from these charges, the route gets past every stage's conditions to its end.
pub spec fn Route.is_open<N: Whole>(self, stages: [Stage<N>], charges: [Int]) -> Bool {
  opaque

  decreases stages.size

  if stages.size == 0 { return charges == @end }
  multiple = @multiples.first()?.value else return false
  stage = stages[0]
  next = shifted(charges, multiple, stage.moves)
  stage.is_in_bounds(charges, multiple)
    and stage.is_solved(charges, multiple)
    and scalar_solver.are_met(stage.allows, charges, multiple)
    and stage.is_solved(next, 0)
    and stage.is_in_order(next)
    and @rest().is_open(stages[1..], next)
}

pub spec fn Stage.is_solved(self, charges: [Int], multiple: Int) -> Bool {
  every equation in @equations {
    total_after(equation.terms, equation.power, charges, multiple) == 0
  }
}

pub spec fn shifted<N: Whole>(charges: [Int], multiple: Int, steps: [Move<N>]) -> [Int] {
  opaque

  claim result.size == charges.size
  claim every i in 0..charges.size { result[i] == charges[i] + multiple * step_at(steps, i) }

  range_list(0, charges.size).map(i => charges[i] + multiple * step_at(steps, i))
}

pub spec fn step_at<N: Whole>(steps: [Move<N>], position: Int) -> Int {
  steps.sum(move => if move.position == position { move.step.worth() } else { 0 })
}

pub spec fn has_route<N: Whole>(stages: [Stage<N>], start: [Int], end: [Int]) -> Bool {
  any route: Route { route.end == end and route.is_open(stages, start) }
}

// If the basis is in echelon form in the search's order, each stage is the last to move some
// charge, and so has a bound on either side.
pub fn stages<N: Whole>(problem: Problem, basis: [Vector]) -> List<Stage<N>> {
  proved require have_width(basis, problem.width())

  // The stages lead from zero to every answer in the lattice.
  claim if succeeds {
    every answer: Point {
      if is_answer(problem, answer.entries) and spans(basis, answer.entries) {
        has_route(result, span.origin(problem.width()), answer.entries)
      }
    }
  }

  var planned = basis.map(vector => Stage<N> {
    moves: moves<N>(vector),
    bounds: [],
    equations: [],
    pairs: [],
    allows: [],
  })

  add_bounds(edit planned, problem, basis)
  add_equations(edit planned, problem, basis)
  add_pairs(edit planned, problem, basis)
  add_allows(edit planned, problem, basis)
  proof routes_from_origin(planned, problem, basis)
  planned
}

fn add_bounds<N: Whole>(edit planned: List<Stage<N>>, problem: Problem, basis: [Vector]) {
  proved require have_width(basis, problem.width()), all_fit(planned, problem, basis)
  claim if succeeds { all_fit(planned, problem, basis) }

  for inequality in inequalities(problem) {
    invariant all_fit(planned, problem, basis)

    last = basis.find_last_where(vector => not slope(inequality, vector).is_zero()) else continue
    limit = N.exactly(inequality.limit_in(problem))
    bound = Bound { inequality, limit, slope: N.narrowed(slope(inequality, basis[last])) }

    // Later stages leave the inequality alone, so this one settles it.
    prove every later in last + 1..basis.size {
      inequality.exact_slack(values(basis[later]), 0) == 0
    }

    proof necessary_if_suited(problem, inequality)

    // This step keeps the invariant's proof short.
    prove bound.fits(problem, basis, last)
    planned[last].bounds.push(bound)
  }
}

fn add_equations<N: Whole>(edit planned: List<Stage<N>>, problem: Problem, basis: [Vector]) {
  proved require have_width(basis, problem.width()), all_fit(planned, problem, basis)
  claim if succeeds { all_fit(planned, problem, basis) }

  for sum in problem.sums {
    if sum.power == :charges { continue }
    last = basis.find_last_where(vector => affects(vector, sum)) else continue
    planned[last].equations.push(equation<N>(sum, basis[last]))
  }
}

// Without pairs, particles with nearly the same limit would be tried in every order.
fn add_pairs<N: Whole>(edit planned: List<Stage<N>>, problem: Problem, basis: [Vector]) {
  proved require have_width(basis, problem.width()), all_fit(planned, problem, basis)
  claim if succeeds { all_fit(planned, problem, basis) }

  for first, group in problem.groups {
    invariant all_fit(planned, problem, basis)

    for second in end_of_run(problem, first)..group.end {
      last = basis.find_last_where(
        vector => not (vector[first].is_zero() and vector[second].is_zero())
      ) else continue
      pair = Pair {
        first,
        first_limit: N.exactly(problem.limits[first]),
        second,
        second_limit: N.exactly(problem.limits[second]),
      }

      prove pair.fits(problem, basis, last)
      planned[last].pairs.push(pair)
    }
  }
}

// Solving an `allow` costs as much as many steps, so it's done only for scalars, which come last.
fn add_allows<N: Whole>(edit planned: List<Stage<N>>, problem: Problem, basis: [Vector]) {
  proved require have_width(basis, problem.width()), all_fit(planned, problem, basis)
  claim if succeeds { all_fit(planned, problem, basis) }

  for each in problem.couplings {
    invariant all_fit(planned, problem, basis)

    names_scalar = each.legs.any(leg => problem.particles[leg.particle].is_scalar)
    if each.rule != :allow or not names_scalar { continue }
    last = basis.find_last_where(vector => moves_legs(vector, each.legs, problem.particle_at))
      else continue
    steps = basis[last].map(step => N.narrowed(step))
    along = Allow { legs: each.legs, particle_at: problem.particle_at, steps }
    prove every later in last + 1..basis.size {
      coupling.leaves_alone(values(basis[later]), each.legs, problem.particle_at)
    }

    prove is_fitting(along, problem, basis, last)
    planned[last].allows.push(along)
  }
}

// These hold for every assignment that's within the limits and in standard form. They also hold
// when all the charges are zero, as every sum does, so a condition that no stage affects can be
// dropped.
fn inequalities(problem: Problem) -> List<Inequality> {
  claim every inequality in result { inequality.suits(problem) }

  var all = List<Inequality>()
  for i in 0..problem.width() {
    // Charges are sure to descend only within a run.
    is_first = starts_run(problem, i)
    all.push(if is_first { :not_above_limit(i) } else { :not_above_previous(i, i + 1) })
    all.push(:not_below_limit(i, i + 1))

    // These follow from the others. But the linear sums often fix a group's total long before its
    // charges, and then these cut off dead ends early.
    end = end_of_run(problem, i)
    if i + 1 < end {
      all.push(:not_below_limit(i, end))
      if not is_first { all.push(:not_above_previous(i, end)) }
    }
  }

  // Without this, the assignment's negative would start with a larger charge.
  if problem.width() > 0 { all.push(:total_not_negative(0, end_of_run(problem, 0) - 1)) }
  all
}

fn slope(inequality: Inequality, vector: Vector) -> Integer {
  claim if succeeds { result.value() == inequality.exact_slack(values(vector), 0) }

  inequality.slack(vector, Integer.from_int(0))
}

fn affects(vector: Vector, sum: Sum) -> Bool {
  proved require vector.size == sum.coefficients.size
  claim result == not leaves_alone(values(vector), sum)

  any i, step in vector { not step.is_zero() and not sum.coefficients[i].is_zero() }
}

fn moves_legs(vector: Vector, legs: [Leg], particle_at: [Int]) -> Bool {
  proved require vector.size == particle_at.size
  claim result == not coupling.leaves_alone(values(vector), legs, particle_at)

  any i, step in vector {
    not step.is_zero() and legs.any(leg => leg.particle == particle_at[i])
  }
}

fn moves<N: Whole>(vector: Vector) -> List<Move<N>> {
  claim if succeeds { are_steps_of(result, vector) }

  var nonzero = List<Move<N>>()
  for position, step in vector {
    invariant every i in 0..vector.size {
      step_at(nonzero, i) == if i < position { vector[i].value() } else { 0 }
    }

    if not step.is_zero() { nonzero.push(Move { position, step: N.narrowed(step) }) }
  }

  nonzero
}

fn equation<N: Whole>(sum: Sum, vector: Vector) -> Equation<N> {
  proved require vector.size == sum.coefficients.size
  claim if succeeds {
    result.power == sum.power and expands(result.terms, sum, vector, vector.size)
  }

  var terms = List<Term<N>>()
  for position, coefficient in sum.coefficients {
    invariant expands(terms, sum, vector, position)

    if coefficient.is_zero() { continue }
    step = N.narrowed(vector[position])
    terms.push(Term { position, coefficient: N.narrowed(coefficient), step })
  }

  Equation { power: sum.power, terms }
}
