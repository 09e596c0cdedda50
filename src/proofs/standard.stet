// Why the standard form is unique. Neither of two equivalent forms has a common factor, so their
// ratio is 1 or -1. Each is then a variant of the other, so neither is before the other, and
// they're equal.
part of standard

proof fn equal_if_matched(problem: Problem, a: [Int], p: Int, b: [Int], q: Int) {
  require has_standard_form(problem, a), has_standard_form(problem, b)
  require 0 < p <= Int.max_value(),
    q != 0,
    -Int.max_value() <= q <= Int.max_value(),
    match_when_scaled(problem, a, p, b, q)
  claim a == b

  same_values(problem, a, p, b, q)
  same_values(problem, b, q, a, p)
  numerator_divides(a, p, b, max(q, -q))
  numerator_divides(b, max(q, -q), a, p)
  prove p == q or p == -q  // A larger one would leave a common factor.
  variant_if_matched(problem, a, p, b, q)
  variant_if_matched(problem, b, q, a, p)
  equal_if_neither_is_before(a, b, a.size)
}

proof fn same_values(problem: Problem, a: [Int], p: Int, b: [Int], q: Int) {
  require match_when_scaled(problem, a, p, b, q)
  claim every y in b {
    any x in a { p * x == q * y }
  }
}

proof fn variant_if_matched(problem: Problem, a: [Int], p: Int, b: [Int], q: Int) {
  require match_when_scaled(problem, a, p, b, q), problem.is_within_limits(b)
  require q != 0, p == q or p == -q
  claim is_variant(problem, a, b)

  signed = if p == q { a } else { scaled(a, -1) }
  prove every group in problem.groups {
    is_permutation(within(signed, group), within(b, group))
  } by {
    prove scaled(within(a, group), p) == scaled(within(signed, group), q)
    factor_cancels(within(signed, group), within(b, group), q)
  }
}

proof fn factor_cancels(a: [Int], b: [Int], factor: Int) {
  require factor != 0, is_permutation(scaled(a, factor), scaled(b, factor))
  claim is_permutation(a, b)

  permutation_map(scaled(a, factor), scaled(b, factor), x => x / factor)
  prove scaled(a, factor).map(x => x / factor) == a, scaled(b, factor).map(x => x / factor) == b
}

// The numerator of p / q in its lowest terms, by Euclid's algorithm.
spec fn numerator(p: Int, q: Int) -> Int {
  require p > 0, q > 0
  decreases p + q
  claim 1 <= result <= p, if p > q { result > 1 }

  if p == q {
    1
  } else if p > q {
    numerator(p - q, q) + numerator(q, p - q)
  } else {
    numerator(p, q - p)
  }
}

// If p * x == q * y, this is what x and y have in common.
spec fn shared_part(p: Int, x: Int, q: Int, y: Int) -> Int {
  require p > 0, q > 0, p * x == q * y
  decreases p + q
  claim y == numerator(p, q) * result, x == numerator(q, p) * result

  if p == q {
    x
  } else if p > q {
    shared_part(p - q, x, q, y - x)
  } else {
    shared_part(p, x - y, q - p, y)
  }
}

proof fn numerator_divides(a: [Int], p: Int, b: [Int], q: Int) {
  require p > 0,
    q > 0,
    every y in b {
      any x in a { p * x == q * y or p * x == -q * y }
    }

  claim divides_all(numerator(p, q), b)

  prove every y in b {
    every x in a {
      if p * x == q * y or p * x == -q * y { y % numerator(p, q) == 0 }
    }
  } by {
    multiple_divides(y, numerator(p, q), shared_part(p, if p * x == q * y { x } else { -x }, q, y))
  }
}

proof fn multiple_divides(number: Int, divisor: Int, quotient: Int) {
  require divisor > 0, number == divisor * quotient
  claim number % divisor == 0
}

pub proof fn only_units_divide(charges: [Int], limit: Int, factor: Int, quotients: [Int]) {
  require are_coprime(charges),
    limit <= Int.max_value(),
    every charge in charges { -limit <= charge <= limit }
  require quotients.size == charges.size,
    every i in 0..charges.size { charges[i] == factor * quotients[i] }
  claim -1 <= factor <= 1

  divisor = max(factor, -factor)
  if divisor > Int.max_value() {
    prove divides_all(2, charges)
  } else if divisor > 1 {
    prove divides_all(divisor, charges)
  }
}

// A particle that a coupling names has its groups to itself, so swaps stay among its copies.
proof fn copies_match(problem: Problem, particle: Int, a: [Int], p: Int, b: [Int], q: Int) {
  require match_when_scaled(problem, a, p, b, q), is_coupled(problem.couplings, particle)
  claim coupling.has_counterparts(particle, problem.particle_at, a, p, b, q)

  prove every i, charge in a {
    if problem.particle_at[i] == particle {
      any j, other in b {
        problem.particle_at.get(j) == particle and p * charge == q * other
      }
    }
  } by {
    group = problem.groups[i]
    prove scaled(within(b, group), q).has(p * charge)

    // Wherever in the group that charge went, it's still one of the particle's copies.
    prove every j in group.start..group.end { problem.particle_at[j] == particle }
  }
}

proof fn met_if_matched(problem: Problem, a: [Int], p: Int, b: [Int], q: Int) {
  require match_when_scaled(problem, a, p, b, q), p != 0, q != 0
  claim problem.has_couplings_met(a) == problem.has_couplings_met(b)

  prove every each in problem.couplings {
    each.is_met(problem.particle_at, a) == each.is_met(problem.particle_at, b)
  } by {
    prove every leg in each.legs {
      coupling.has_counterparts(leg.particle, problem.particle_at, a, p, b, q)
        and coupling.has_counterparts(leg.particle, problem.particle_at, b, q, a, p)
    } by {
      copies_match(problem, leg.particle, a, p, b, q)
      copies_match(problem, leg.particle, b, q, a, p)
    }

    coupling.total_carries_over(each.legs, problem.particle_at, a, p, 0, b, q, 0)
    coupling.total_carries_over(each.legs, problem.particle_at, b, q, 0, a, p, 0)
  }
}
