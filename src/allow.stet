// Solves an `allow` for the one unknown that it has left, so that the search needn't guess it.
import ./coupling { Leg, can_total }
import ./span { Multiple, moved }
import ./whole { Whole, worths }

// An `allow` along a line, where the charges move by some multiple of `steps`.
pub data Allow<N: Whole> { legs: List<Leg>, particle_at: List<Int>, steps: List<N> }
  where steps.size == particle_at.size

pub spec fn Allow.is_met(self, charges: [Int], multiple: Int) -> Bool {
  can_total(@legs, @particle_at, moved(charges, multiple, worths(@steps)), 0)
}

pub spec fn are_met<N: Whole>(allows: [Allow<N>], charges: [Int], multiple: Int) -> Bool {
  every each in allows { each.is_met(charges, multiple) }
}

pub spec fn includes<N: Whole>(multiples: [N], multiple: Int) -> Bool {
  any each in multiples { each.worth() == multiple }
}

// Returns the multiples that meet all the allows, each once, or none if every multiple does.
pub fn solutions<N: Whole>(allows: [Allow<N>], charges: [N]) -> List<N>? {
  claim if succeeds and result is some(multiples) {
    every x: Multiple {
      if are_met(allows, worths(charges), x.value) { includes(multiples, x.value) }
    }
  }

  var common: List<N>? = none
  for each in allows {
    invariant if common is some(multiples) {
      every x: Multiple {
        if are_met(allows, worths(charges), x.value) { includes(multiples, x.value) }
      }
    }

    var own = roots(each.totals(charges)) else continue
    if common is some(earlier) {
      own.retain(x => earlier.any(y => not x.is_below(y) and not y.is_below(x)))
    }

    common = own
  }

  common
}

// The total of one choice of copies, which grows by `slope` with each multiple.
data Total<N: Whole> { start: N, slope: N }

spec fn Total.after(self, multiple: Int) -> Int { @start.worth() + @slope.worth() * multiple }

// After any multiple, whatever the legs can add up to is one of the totals.
spec fn Allow.is_covered(self, legs: [Leg], charges: [Int], totals: Set<Total<N>>) -> Bool {
  every x: Multiple {
    every sum: Multiple {
      if can_total(legs, @particle_at, moved(charges, x.value, worths(@steps)), sum.value) {
        any total in totals { total.after(x.value) == sum.value }
      }
    }
  }
}

// As in a coupling's test, choices that have the same total are kept only once.
fn Allow.totals(self, charges: [N]) -> Set<Total<N>> {
  require charges.size == @steps.size
  claim if succeeds { @is_covered(@legs, worths(charges), result) }

  var totals = Set.of([Total { start: N.exactly(0), slope: N.exactly(0) }])
  for done, leg in @legs {
    invariant @is_covered(@legs[..done], worths(charges), totals)

    totals = @with_leg(totals, leg, charges)
  }

  totals
}

// Adds each of the leg's choices to each of the totals.
fn Allow.with_leg(self, totals: Set<Total<N>>, leg: Leg, charges: [N]) -> Set<Total<N>> {
  require charges.size == @steps.size

  weight = N.narrowed(leg.weight)
  var longer = Set<Total<N>>()
  for i, particle in @particle_at {
    if particle != leg.particle { continue }
    (start, slope) = (weight.times(charges[i]), weight.times(@steps[i]))
    for total in totals {
      longer.add(Total { start: total.start.plus(start), slope: total.slope.plus(slope) })
    }
  }

  longer
}

// Returns the multiples that make some total zero, or none if one is zero whatever the multiple.
fn roots<N: Whole>(totals: Set<Total<N>>) -> List<N>? {
  claim if succeeds and result is some(multiples) {
    every x: Multiple {
      if any total in totals { total.after(x.value) == 0 } { includes(multiples, x.value) }
    }
  }

  var found = Set<N>()
  for total in totals {
    if total.slope.signum() == 0 {
      if total.start.signum() == 0 { return none }
    } else if total.root() is some(root) {
      found.add(root)
    }
  }

  found.keys()
}

fn Total.root(self) -> N? {
  proved require @slope.worth() != 0
  claim if succeeds {
    every x: Multiple {
      (@after(x.value) == 0) == (result is some(root) and root.worth() == x.value)
    }
  }

  nearest = if @slope.signum() > 0 {
    N.exactly(0).minus(@start).over(@slope)
  } else {
    @start.over(N.exactly(0).minus(@slope))
  }

  if @start.plus(@slope.times(nearest)).signum() == 0 { nearest } else { none }
}
