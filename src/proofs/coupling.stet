// Why a factor and swaps keep a coupling met.
part of coupling

// Moving in this direction changes no charge that a leg could choose.
pub spec fn leaves_alone(direction: [Int], legs: [Leg], particle_at: [Int]) -> Bool {
  every leg in legs {
    every i, step in direction { step == 0 or particle_at.get(i) != leg.particle }
  }
}

// p times any copy's charge in `a` is q times some copy's charge in `b`.
pub spec fn has_counterparts(
  particle: Int,
  particle_at: [Int],
  a: [Int],
  p: Int,
  b: [Int],
  q: Int,
) -> Bool {
  every i, charge in a {
    if particle_at.get(i) == particle {
      any j, other in b { particle_at.get(j) == particle and p * charge == q * other }
    }
  }
}

// Each leg chooses the counterpart of what it chose before.
pub proof fn total_carries_over(
  legs: [Leg],
  particle_at: [Int],
  a: [Int],
  p: Int,
  a_total: Int,
  b: [Int],
  q: Int,
  b_total: Int,
) {
  require q != 0, p * a_total == q * b_total
  require every leg in legs { has_counterparts(leg.particle, particle_at, a, p, b, q) }
  decreases legs.size
  claim if can_total(legs, particle_at, a, a_total) { can_total(legs, particle_at, b, b_total) }

  if legs.last() is some(last) {
    (rest, weight) = (legs[..legs.size - 1], last.weight.value())
    prove every charge in a {
      every other in b {
        if p * charge == q * other and can_total(rest, particle_at, a, a_total - weight * charge) {
          can_total(rest, particle_at, b, b_total - weight * other)
        }
      }
    } by {
      total_carries_over(
        rest,
        particle_at,
        a,
        p,
        a_total - weight * charge,
        b,
        q,
        b_total - weight * other,
      )
    }
  }
}
