// Works out which scalar fixes which, so that the search can solve for them in turn.
import big { Integer }
import ./coupling { Coupling }
import ./problem { Problem, is_order }

// The positions' own order, but for the scalars. They're in no sum, so they come last.
pub fn scalars_last(problem: Problem) -> List<Int> {
  claim is_order(result, problem.width())

  turns = turns_of(problem)
  problem.positions().sorted_by(
    i => (
      turns[problem.particle_at[i]],
      if problem.is_scalar_at(i) { problem.limits[i] } else { 0 },
    )
  )
}

// Gives each particle a turn. Those that aren't scalars have the first. Then, again and again, the
// `allow` that needs the fewest guesses gives the next to its scalars that don't have one yet.
fn turns_of(problem: Problem) -> List<Int> {
  allows = problem.couplings.filter(each => each.rule == :allow)
  unset = allows.size + 1
  var turns = problem.particles.map(particle => if particle.is_scalar { unset } else { 0 })
  for turn in 1..unset {
    choices = allows.filter_map(each => unknowns(each, index => turns[index] == unset))
    next = choices.min_by(scalars => guesses(problem, scalars)) else break
    for scalar in next { turns[scalar] = turn }
  }

  turns
}

// Returns the particles that the coupling has to fix, or none if there are none, or if one's
// weights cancel so that it can't be fixed.
fn unknowns(coupling: Coupling, is_unknown: fn(Int) -> Bool) -> List<Int>? {
  var weights = Map<Int, Integer>()
  for leg in coupling.legs {
    if not is_unknown(leg.particle) { continue }
    edit weight = weights.get_or_insert(leg.particle, Integer.from_int(0))
    weight = weight.add(leg.weight)
  }

  if weights.is_empty() or weights.any((_, weight) => weight.is_zero()) { return none }
  weights.keys()
}

// How many ways there are to choose all of the scalars' charges but the widest, as a logarithm.
fn guesses(problem: Problem, scalars: [Int]) -> F64 {
  var total = 0.0, widest = 0.0
  for index in scalars {
    scalar = problem.particles[index]
    range = (2.0 * F64(min(scalar.limit else problem.limit, problem.limit)) + 1.0).ln()
    total += range * F64(scalar.copies)
    widest = max(widest, range)
  }

  total - widest
}
