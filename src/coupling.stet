// Tests an assignment against the couplings that it has to allow or forbid. In all of this module,
// `particle_at` says which particle each charge belongs to.
import big { Integer }
import ./totals { Total, reachable }
import ./whole { Overflow, Whole }

part proofs/coupling

// The cases are named as they are in a problem file.
pub type Rule = allow | forbid

// A term of a coupling: the weight times the charge of any one copy of a particle.
pub data Leg { particle: Size, weight: Integer }

pub data Coupling { rule: Rule, legs: List<Leg> }

// Each leg can choose a copy of its particle, whatever the others choose, so that they add up to
// the total.
pub spec fn can_total(legs: [Leg], particle_at: [Int], charges: [Int], total: Int) -> Bool {
  decreases legs.size

  last = legs.last() else return total == 0
  any i, charge in charges {
    particle_at.get(i) == last.particle
      and can_total(
        legs[..legs.size - 1],
        particle_at,
        charges,
        total - last.weight.value() * charge,
      )
  }
}

pub spec fn Coupling.is_met(self, particle_at: [Int], charges: [Int]) -> Bool {
  match @rule {
    :allow => can_total(@legs, particle_at, charges, 0)
    :forbid => not can_total(@legs, particle_at, charges, 0)
  }
}

pub fn Coupling.accepts(self, particle_at: [Int], charges: [Int]) -> Bool {
  require particle_at.size == charges.size
  claim result == @is_met(particle_at, charges)

  can_vanish = can_vanish_in<Int>(@legs, particle_at, charges) catch Overflow(_) {
    can_vanish_in<Integer>(@legs, particle_at, charges) catch Overflow(_) {
      panic("big integers don't overflow")
    }
  }

  can_vanish == (@rule == :allow)
}

fn can_vanish_in<N: Whole + Total>(legs: [Leg], particle_at: [Int], charges: N.Charges) -> Bool {
  claim if succeeds {
    result == can_total(legs, particle_at, N.charges_after(charges, 0), 0)
  }

  reachable<N>(legs, particle_at, charges).any(total => total.signum() == 0)
}
