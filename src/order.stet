// Chooses the order in which the search settles the charges. That changes its speed, and never its
// answer.
import big { Integer }
import ./coupling { Coupling }
import ./problem { Problem }

// Returns the order in which to settle the positions. It's their own, except that of those in the
// same sums of squares and cubes, the ones with lower limits go first. So the narrow ranges are
// guessed and the wide ones are solved for, and each of those sums is solved as early as before.
// Scalars are in no sum, so they come last.
pub fn search_order(problem: Problem) -> List<Int> {
  claim is_permutation(result, range_list(0, problem.width()))

  var order = List.filled_by(problem.width(), i => i)
  for i in 0..order.size {
    for j in i + 1..order.size {
      (a, b) = (order[i], order[j])
      if (problem.limits[b], b) < (problem.limits[a], a) and share_equations(problem, a, b) {
        order.swap(i, j)
      }
    }
  }

  turns = turns_of(problem)
  order.sorted_by(i => turns[problem.particle_at[i]])
}

// Gives each particle a turn. Those that aren't scalars have the first. Then, again and again, the
// `allow` that needs the fewest guesses gives the next to its scalars that don't have one yet.
fn turns_of(problem: Problem) -> List<Int> {
  allows = problem.couplings.filter(each => each.rule == :allow)
  unset = allows.size + 1
  var turns = problem.particles.map(particle => if particle.is_scalar { unset } else { 0 })
  for turn in 1..unset {
    choices = allows.filter_map(each => unknowns(each, index => turns[index] == unset))
    next = choices.min_by(scalars => guesses(problem, scalars)) else break
    for scalar in next { turns[scalar] = turn }
  }

  turns
}

// Returns the particles that the coupling has to fix, or none if there are none, or if one's
// weights cancel so that it can't be fixed.
fn unknowns(coupling: Coupling, is_unknown: fn(Int) -> Bool) -> List<Int>? {
  var weights = Map<Int, Integer>()
  for leg in coupling.legs {
    if not is_unknown(leg.particle) { continue }
    edit weight = weights.get_or_insert(leg.particle, Integer.from_int(0))
    weight = weight.add(leg.weight)
  }

  if weights.is_empty() or weights.any((_, weight) => weight.is_zero()) { return none }
  weights.keys()
}

// How many ways there are to choose all of the scalars' charges but the widest, as a logarithm.
fn guesses(problem: Problem, scalars: [Int]) -> F64 {
  var total = 0.0, widest = 0.0
  for index in scalars {
    scalar = problem.particles[index]
    range = (2.0 * F64(min(scalar.limit else problem.limit, problem.limit)) + 1.0).ln()
    total += range * F64(scalar.copies)
    widest = max(widest, range)
  }

  total - widest
}

fn share_equations(problem: Problem, a: Int, b: Int) -> Bool {
  problem.sums.all(
    sum => sum.power == :charges or sum.coefficients[a].is_zero() == sum.coefficients[b].is_zero()
  )
}
