// Why a set of totals can stand for all the choices, after any multiple.
part of scalar_solver

// After any multiple, whatever the legs can add up to is one of the totals.
spec fn Allow.is_covered(self, legs: [Leg], charges: [Int], totals: Set<Total<N>>) -> Bool {
  every x: Multiple {
    every sum: Multiple {
      if can_total(legs, @particle_at, moved(charges, x.value, worths(@steps)), sum.value) {
        any total in totals { total.after(x.value) == sum.value }
      }
    }
  }
}

spec fn holds<N: Whole>(totals: Set<Total<N>>, start: Int, slope: Int) -> Bool {
  any total in totals {
    total.start.worth() == start and total.slope.worth() == slope
  }
}

spec fn has_shifted<N: Whole>(
  longer: Set<Total<N>>,
  totals: Set<Total<N>>,
  start: Int,
  slope: Int,
) -> Bool {
  every total in totals {
    holds(longer, total.start.worth() + start, total.slope.worth() + slope)
  }
}

// `longer` has each of the totals, plus the leg's term for each of the first `count` charges.
spec fn Allow.has_choices(
  self,
  longer: Set<Total<N>>,
  totals: Set<Total<N>>,
  leg: Leg,
  charges: [Int],
  count: Int,
) -> Bool {
  charges.size == @steps.size and every i, particle in @particle_at {
    if i < count and particle == leg.particle {
      has_shifted(
        longer,
        totals,
        leg.weight.value() * charges[i],
        leg.weight.value() * @steps[i].worth(),
      )
    }
  }
}

proof fn one_more_leg<N: Whole>(
  along: Allow<N>,
  done: Int,
  charges: [Int],
  totals: Set<Total<N>>,
  longer: Set<Total<N>>,
) {
  require 0 <= done < along.legs.size, along.is_covered(along.legs[..done], charges, totals)
  require along.has_choices(longer, totals, along.legs[done], charges, charges.size)
  claim along.is_covered(along.legs[..done + 1], charges, longer)

  (earlier, leg) = (along.legs[..done], along.legs[done])
  prove every x: Multiple {
    every sum: Multiple {
      if can_total(
        along.legs[..done + 1],
        along.particle_at,
        moved(charges, x.value, worths(along.steps)),
        sum.value,
      ) {
        any total in longer { total.after(x.value) == sum.value }
      }
    }
  } by {
    point = moved(charges, x.value, worths(along.steps))
    prove every i, charge in point {
      if along.particle_at[i] == leg.particle
          and can_total(
            earlier,
            along.particle_at,
            point,
            sum.value - leg.weight.value() * charge,
          ) {
        any total in longer { total.after(x.value) == sum.value }
      }
    } by {
      rest = Multiple { value: sum.value - leg.weight.value() * charge }
      shifts_with(
        longer,
        totals,
        leg.weight.value() * charges[i],
        leg.weight.value() * along.steps[i].worth(),
        x.value,
        rest.value,
      )
    }
  }
}

proof fn shifts_with<N: Whole>(
  longer: Set<Total<N>>,
  totals: Set<Total<N>>,
  start: Int,
  slope: Int,
  x: Int,
  sum: Int,
) {
  require has_shifted(longer, totals, start, slope), any total in totals { total.after(x) == sum }
  claim any total in longer { total.after(x) == sum + start + slope * x }
}
