// Tests an assignment against the couplings that it has to allow or forbid. In all of this module,
// `particle_at` says which particle each charge belongs to.
import big { Integer }
import ./span { Multiple }
import ./whole { Overflow, Whole }

part proofs/coupling

// The cases are named as they are in a problem file.
pub type Rule = allow | forbid

// A term of a coupling: the weight times the charge of any one copy of a particle.
pub data Leg { particle: Size, weight: Integer }

pub data Coupling { rule: Rule, legs: List<Leg> }

// Each leg can choose a copy of its particle, whatever the others choose, so that they add up to
// the total.
pub spec fn can_total(legs: [Leg], particle_at: [Int], charges: [Int], total: Int) -> Bool {
  decreases legs.size

  last = legs.last() else return total == 0
  any i, charge in charges {
    particle_at.get(i) == last.particle
      and can_total(
        legs[..legs.size - 1],
        particle_at,
        charges,
        total - last.weight.value() * charge,
      )
  }
}

pub spec fn Coupling.is_met(self, particle_at: [Int], charges: [Int]) -> Bool {
  match @rule {
    :allow => can_total(@legs, particle_at, charges, 0)
    :forbid => not can_total(@legs, particle_at, charges, 0)
  }
}

pub fn Coupling.accepts(self, particle_at: [Int], charges: [Int]) -> Bool {
  require particle_at.size == charges.size
  claim result == @is_met(particle_at, charges)

  can_vanish = can_vanish_in<Int>(@legs, particle_at, charges) catch Overflow(_) {
    can_vanish_in<Integer>(@legs, particle_at, charges) catch Overflow(_) {
      panic("big integers don't overflow")
    }
  }

  can_vanish == (@rule == :allow)
}

// The choices multiply with each leg, but many have the same total. So this keeps just the totals.
fn can_vanish_in<N: Whole>(legs: [Leg], particle_at: [Int], charges: [Int]) -> Bool {
  require particle_at.size == charges.size
  claim if succeeds { result == can_total(legs, particle_at, charges, 0) }

  var totals = Set.of([N.exactly(0)])
  for done, leg in legs {
    invariant are_totals_of(totals, legs[..done], particle_at, charges)

    totals = with_leg(totals, leg, particle_at, charges)
  }

  totals.any(total => total.signum() == 0)
}

// Adds each of the leg's choices to each of the totals.
fn with_leg<N: Whole>(totals: Set<N>, leg: Leg, particle_at: [Int], charges: [Int]) -> Set<N> {
  require particle_at.size == charges.size
  claim if succeeds {
    every x: Multiple {
      holds(result, x.value)
        == is_one_leg_on(x.value, totals, leg, particle_at, charges, charges.size)
    }
  }

  weight = N.narrowed(leg.weight)
  var longer = Set<N>()
  for i, charge in charges {
    invariant every x: Multiple {
      holds(longer, x.value) == is_one_leg_on(x.value, totals, leg, particle_at, charges, i)
    }

    if particle_at[i] != leg.particle { continue }
    add_shifted(edit longer, totals, weight.times(N.exactly(charge)))
  }

  longer
}

fn add_shifted<N: Whole>(edit longer: Set<N>, totals: Set<N>, term: N) {
  claim if succeeds {
    every x: Multiple {
      holds(longer, x.value)
        == (holds(old longer, x.value) or holds(totals, x.value - term.worth()))
    }
  }

  for total in totals {
    invariant every x: Multiple {
      holds(longer, x.value)
        == (holds(old longer, x.value) or any done in totals {
          not _rest.has(done) and done.worth() == x.value - term.worth()
        })
    }

    longer.add(total.plus(term))
  }
}
