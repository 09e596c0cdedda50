// Why a set of totals can stand for all the choices, after any multiple.
part of totals

// `longer` has just the totals, plus the leg's term for one of the first `count` charges.
spec fn is_one_leg_on<T: Total>(
  longer: Set<T>,
  totals: Set<T>,
  leg: Leg,
  particle_at: [Int],
  charges: T.Charges,
  count: Int,
) -> Bool {
  every x: Multiple {
    every sum: Multiple {
      holds(longer, x.value, sum.value) == any i, charge in T.charges_after(charges, x.value) {
        i < count
          and particle_at.get(i) == leg.particle
          and holds(totals, x.value, sum.value - leg.weight.value() * charge)
      }
    }
  }
}
