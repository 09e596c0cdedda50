// Finds all the totals that a coupling's legs can reach. The test of a coupling does that for plain
// numbers, and the solver for scalars does it for charges that depend on an unknown multiple.
import big { Integer }
import ./coupling { Leg, can_total }
import ./span { Multiple }
import ./whole { Overflow, Whole }

part proofs/totals

// The total of one choice of copies. It may depend on a multiple, and so may the charges.
pub trait Total: Owned + Copy + Key {
  type Charges  // what a term reads its charge from

  spec after(self, multiple: Int) -> Int
  spec charges_after(charges: Self.Charges, multiple: Int) -> [Int]

  nothing() -> Self uses nothing
    claim every x: Multiple { result.after(x.value) == 0 }

  // The weight times the charge at a position.
  term(weight: Integer, charges: Self.Charges, position: Size) -> Self fails Overflow uses nothing
    claim if succeeds {
      every x: Multiple {
        Self.charges_after(charges, x.value).get(position) is some(charge)
          and result.after(x.value) == weight.value() * charge
      }
    }

  added(self, other: Self) -> Self fails Overflow uses nothing
    claim if succeeds {
      every x: Multiple {
        result.after(x.value) == @after(x.value) + other.after(x.value)
      }
    }
}

// Plain numbers are the same after any multiple.
pub Int is Total {
  Charges = [Int]
  spec fn after(self, _multiple: Int) -> Int { self }
  spec fn charges_after(charges: [Int], _multiple: Int) -> [Int] { charges }
  fn nothing() -> Int { 0 }

  fn term(weight: Integer, charges: [Int], position: Size) -> Int {
    Int.narrowed(weight).times(charges[position])
  }

  fn added(self, other: Int) -> Int { @plus(other) }
}

pub Integer is Total {
  Charges = [Int]
  spec fn after(self, _multiple: Int) -> Int { @value() }
  spec fn charges_after(charges: [Int], _multiple: Int) -> [Int] { charges }
  fn nothing() -> Integer { Integer.from_int(0) }

  fn term(weight: Integer, charges: [Int], position: Size) -> Integer {
    weight.mul_int(charges[position])
  }

  fn added(self, other: Integer) -> Integer { @add(other) }
}

pub spec fn holds<T: Total>(totals: Set<T>, multiple: Int, number: Int) -> Bool {
  any total in totals { total.after(multiple) == number }
}

// After any multiple, the set has just the totals that the legs can reach.
pub spec fn are_totals_of<T: Total>(
  totals: Set<T>,
  legs: [Leg],
  particle_at: [Int],
  charges: T.Charges,
) -> Bool {
  every x: Multiple {
    every sum: Multiple {
      holds(totals, x.value, sum.value)
        == can_total(legs, particle_at, T.charges_after(charges, x.value), sum.value)
    }
  }
}

// The choices multiply with each leg, but many have the same total. So this keeps just the totals.
pub fn reachable<T: Total>(legs: [Leg], particle_at: [Int], charges: T.Charges) -> Set<T> {
  claim if succeeds { are_totals_of(result, legs, particle_at, charges) }

  var totals = Set.of([T.nothing()])
  for done, leg in legs {
    invariant are_totals_of(totals, legs[..done], particle_at, charges)

    totals = with_leg(totals, leg, particle_at, charges)
  }

  totals
}

// Adds each of the leg's choices to each of the totals.
fn with_leg<T: Total>(totals: Set<T>, leg: Leg, particle_at: [Int], charges: T.Charges) -> Set<T> {
  claim if succeeds {
    is_one_leg_on(result, totals, leg, particle_at, charges, particle_at.size)
  }

  var longer = Set<T>()
  for i, particle in particle_at {
    invariant is_one_leg_on(longer, totals, leg, particle_at, charges, i)

    if particle != leg.particle { continue }
    add_shifted(edit longer, totals, T.term(leg.weight, charges, i))
  }

  longer
}

fn add_shifted<T: Total>(edit longer: Set<T>, totals: Set<T>, term: T) {
  claim if succeeds {
    every x: Multiple {
      every sum: Multiple {
        holds(longer, x.value, sum.value)
          == (holds(old longer, x.value, sum.value)
            or holds(totals, x.value, sum.value - term.after(x.value)))
      }
    }
  }

  for total in totals {
    invariant every x: Multiple {
      every sum: Multiple {
        holds(longer, x.value, sum.value)
          == (holds(old longer, x.value, sum.value) or any done in totals {
            not _rest.has(done) and done.after(x.value) == sum.value - term.after(x.value)
          })
      }
    }

    longer.add(total.added(term))
  }
}
