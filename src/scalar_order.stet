// Works out which scalar fixes which, so that the search can solve for them in turn.
import big { Integer }
import ./coupling { Coupling }
import ./problem { Problem, is_order }

// Returns the positions' own order, but for the scalars. They're in no sum, so they come last, turn
// by turn. Within a turn the widest comes last, since that's the one that's solved for.
pub fn scalars_last(problem: Problem) -> List<Int> {
  claim is_order(result, problem.width())

  turns = turns_of(problem)
  problem.positions().sorted_by(
    i => (
      turns[problem.particle_at[i]],
      if problem.is_scalar_at(i) { problem.limits[i] } else { 0 },
    )
  )
}

// Gives each particle a turn. Those that aren't scalars have the first. Then, again and again, the
// `allow` that needs the fewest guesses gives the next to its scalars that don't have one yet. Any
// that are left share the last.
fn turns_of(problem: Problem) -> List<Int> {
  allows = problem.couplings.filter(each => each.rule == :allow)
  ranges = log_ranges(problem)
  var turns: List<Int?> =
    problem.particles.map(particle => if particle.is_scalar { none } else { 0 })
  var next_turn = 1
  loop {
    choices = allows.filter_map(each => unknowns(each, index => turns[index] is none))
    easiest = choices.min_by(scalars => guesses(problem, ranges, scalars)) else break
    for scalar in easiest { turns[scalar] = next_turn }
    next_turn += 1
  }

  turns.map(turn => turn else next_turn)
}

// Returns the particles that the coupling has to fix, or none if there are none, or if one's
// weights cancel so that it can't be fixed.
fn unknowns(coupling: Coupling, is_unknown: fn(Int) -> Bool) -> List<Int>? {
  var weights = Map<Int, Integer>()
  for leg in coupling.legs {
    if not is_unknown(leg.particle) { continue }
    edit weight = weights.get_or_insert(leg.particle, Integer.from_int(0))
    weight = weight.add(leg.weight)
  }

  if weights.is_empty() or weights.any((_, weight) => weight.is_zero()) { return none }
  weights.keys()
}

// For each particle, the logarithm of how many values one of its charges may take.
fn log_ranges(problem: Problem) -> List<F64> {
  var ranges = List.filled(problem.particles.size, 0.0)
  for i, limit in problem.limits {
    ranges[problem.particle_at[i]] = (2.0 * F64(limit) + 1.0).ln()
  }

  ranges
}

// How many ways there are to choose all of the scalars' charges but the widest, as a logarithm.
fn guesses(problem: Problem, ranges: [F64], scalars: [Int]) -> F64 {
  var total = 0.0, widest = 0.0
  for index in scalars {
    total += ranges[index] * F64(problem.particles[index].copies)
    widest = max(widest, ranges[index])
  }

  total - widest
}
