// Chooses the order in which the search settles the charges. That changes its speed, and never its
// answer.
import big { Integer }
import ./coupling { Coupling }
import ./lattice { Vector, generates }
import ./problem { Problem }
import ./search
import ./span

// Estimates are rough, so an order has to seem this much quicker to replace another.
const margin = 1.25

// Returns a basis for the solutions of the rows, whose multiples settle the charges in a good
// order. That's the problem's own, with the scalars last, unless some particle has a tighter limit.
// No rule says whether it then pays to guess that one first, so the orders' searches are sampled.
pub fn basis_for(problem: Problem, rows: [Vector]) -> List<Vector> {
  require every row in rows { row.size == problem.width() }
  claim is_basis(result, rows, problem.width())

  listed = listed_order(problem)
  basis = lattice.kernel_in_order(rows, listed)
  if problem.limits.all(limit => limit == problem.limit) { return basis }

  var best = Choice.new(problem, rows, listed, basis)
  for order in [tight_first_in_sums(problem, listed), tight_first(problem, listed)] {
    invariant is_basis(best.basis, rows, problem.width())

    if best.effort < best.duration { best.consider(problem, rows, order) }
  }

  best.basis
}

pub spec fn is_basis(vectors: [Vector], rows: [Vector], width: Int) -> Bool {
  generates(vectors, rows, width)
    and every vector in vectors { not span.is_origin(span.values(vector)) }
}

spec fn is_order(order: [Int], width: Int) -> Bool { is_permutation(order, range_list(0, width)) }

// The quickest of the orders that have been tried, how long its search would take, and how long it
// has taken to try them.
type Choice {
  order: List<Int>,
  basis: List<Vector>,
  duration: F64,
  effort: F64,
  tried: Set<List<Int>>,
}

fn Choice.new(problem: Problem, rows: [Vector], order: [Int], take basis: List<Vector>) -> Choice {
  proved require span.have_width(basis, problem.width())

  estimate = search.estimate(problem, basis, F64.infinity())
  effort = setup_effort(problem, rows) + estimate.effort
  Choice { order, basis, duration: estimate.duration, effort, tried: Set.of([copy order]) }
}

fn Choice.consider(edit self, problem: Problem, rows: [Vector], order: [Int]) {
  require every row in rows { row.size == problem.width() }
  proved require is_order(order, problem.width()), is_basis(@basis, rows, problem.width())
  claim is_basis(@basis, rows, problem.width())

  if @tried.has(order) { return }
  @tried.add(order)
  basis = lattice.kernel_in_order(rows, order)
  estimate = search.estimate(problem, basis, @duration)
  @effort += setup_effort(problem, rows) + estimate.effort
  if estimate.duration * margin < @duration {
    (@order, @basis, @duration) = (order, basis, estimate.duration)
  }
}

// Finding a basis and planning its search take about this many steps.
fn setup_effort(problem: Problem, rows: [Vector]) -> F64 {
  F64(problem.width()).powi(2) * F64(rows.size + 4)
}

fn is_scalar(problem: Problem, position: Int) -> Bool {
  problem.particles[problem.particle_at[position]].is_scalar
}

// The positions' own order, but for the scalars. They're in no sum, so they come last.
fn listed_order(problem: Problem) -> List<Int> {
  claim is_order(result, problem.width())

  turns = turns_of(problem)
  List
    .filled_by(problem.width(), i => i)
    .sorted_by(
      i => (
        turns[problem.particle_at[i]],
        if is_scalar(problem, i) { problem.limits[i] } else { 0 },
      )
    )
}

// Puts lower limits first, so that narrow ranges are guessed and wide ones are solved for.
fn tight_first(problem: Problem, order: [Int]) -> List<Int> {
  claim is_permutation(result, order)

  order.sorted_by(i => if is_scalar(problem, i) { (true, 0) } else { (false, problem.limits[i]) })
}

// Puts lower limits first only among positions that are in the same sums of squares and cubes.
fn tight_first_in_sums(problem: Problem, listed: [Int]) -> List<Int> {
  claim is_permutation(result, listed)

  var order = copy listed
  for i in 0..order.size {
    for j in i + 1..order.size {
      (a, b) = (order[i], order[j])
      if (problem.limits[b], b) < (problem.limits[a], a)
          and not is_scalar(problem, b)
          and share_equations(problem, a, b) {
        order.swap(i, j)
      }
    }
  }

  order
}

fn share_equations(problem: Problem, a: Int, b: Int) -> Bool {
  problem.sums.all(
    sum => sum.power == :charges or sum.coefficients[a].is_zero() == sum.coefficients[b].is_zero()
  )
}

// Gives each particle a turn. Those that aren't scalars have the first. Then, again and again, the
// `allow` that needs the fewest guesses gives the next to its scalars that don't have one yet.
fn turns_of(problem: Problem) -> List<Int> {
  allows = problem.couplings.filter(each => each.rule == :allow)
  unset = allows.size + 1
  var turns = problem.particles.map(particle => if particle.is_scalar { unset } else { 0 })
  for turn in 1..unset {
    choices = allows.filter_map(each => unknowns(each, index => turns[index] == unset))
    next = choices.min_by(scalars => guesses(problem, scalars)) else break
    for scalar in next { turns[scalar] = turn }
  }

  turns
}

// Returns the particles that the coupling has to fix, or none if there are none, or if one's
// weights cancel so that it can't be fixed.
fn unknowns(coupling: Coupling, is_unknown: fn(Int) -> Bool) -> List<Int>? {
  var weights = Map<Int, Integer>()
  for leg in coupling.legs {
    if not is_unknown(leg.particle) { continue }
    edit weight = weights.get_or_insert(leg.particle, Integer.from_int(0))
    weight = weight.add(leg.weight)
  }

  if weights.is_empty() or weights.any((_, weight) => weight.is_zero()) { return none }
  weights.keys()
}

// How many ways there are to choose all of the scalars' charges but the widest, as a logarithm.
fn guesses(problem: Problem, scalars: [Int]) -> F64 {
  var total = 0.0, widest = 0.0
  for index in scalars {
    scalar = problem.particles[index]
    range = (2.0 * F64(min(scalar.limit else problem.limit, problem.limit)) + 1.0).ln()
    total += range * F64(scalar.copies)
    widest = max(widest, range)
  }

  total - widest
}
