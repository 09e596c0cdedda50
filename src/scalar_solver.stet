// Solves an `allow` for a scalar's charge once the other charges are known, so that the search
// needn't guess it. The charge is found as a multiple of a stage's steps.
import ./coupling { Leg, can_total }
import ./span { Multiple, moved }
import ./whole { Whole, worths }

part proofs/scalar_solver

// An `allow` along a line, where the charges move by some multiple of `steps`.
pub data Allow<N: Whole> { legs: List<Leg>, particle_at: List<Int>, steps: List<N> }
  where steps.size == particle_at.size

pub spec fn Allow.is_met(self, charges: [Int], multiple: Int) -> Bool {
  can_total(@legs, @particle_at, moved(charges, multiple, worths(@steps)), 0)
}

pub spec fn are_met<N: Whole>(allows: [Allow<N>], charges: [Int], multiple: Int) -> Bool {
  every each in allows { each.is_met(charges, multiple) }
}

pub spec fn includes<N: Whole>(multiples: [N], multiple: Int) -> Bool {
  any each in multiples { each.worth() == multiple }
}

// Returns the multiples that meet all the allows, each once, or none if every multiple does.
pub fn solutions<N: Whole>(allows: [Allow<N>], charges: [N]) -> List<N>? {
  claim if succeeds and result is some(multiples) {
    every x: Multiple {
      if are_met(allows, worths(charges), x.value) { includes(multiples, x.value) }
    }
  }

  var common: List<N>? = none
  for each in allows {
    var own = roots(each.totals(charges)) else continue
    if common is some(earlier) {
      own.retain(x => earlier.any(y => not x.is_below(y) and not y.is_below(x)))
    }

    common = own
  }

  common
}

// The total of one choice of copies, which grows by `slope` with each multiple.
data Total<N: Whole> { start: N, slope: N }

spec fn Total.after(self, multiple: Int) -> Int { @start.worth() + @slope.worth() * multiple }

// As in a coupling's test, choices that have the same total are kept only once.
fn Allow.totals(self, charges: [N]) -> Set<Total<N>> {
  require charges.size == @steps.size
  claim if succeeds { @is_covered(@legs, worths(charges), result) }

  var totals = Set.of([Total { start: N.exactly(0), slope: N.exactly(0) }])
  for done, leg in @legs {
    invariant @is_covered(@legs[..done], worths(charges), totals)

    spec shorter = totals
    totals = @with_leg(totals, leg, charges)
    proof one_more_leg(self, done, worths(charges), shorter, totals)
  }

  totals
}

// Adds each of the leg's choices to each of the totals.
fn Allow.with_leg(self, totals: Set<Total<N>>, leg: Leg, charges: [N]) -> Set<Total<N>> {
  require charges.size == @steps.size
  claim if succeeds {
    @has_choices(result, totals, leg, worths(charges), charges.size)
  }

  weight = N.narrowed(leg.weight)
  var longer = Set<Total<N>>()
  for i, particle in @particle_at {
    invariant @has_choices(longer, totals, leg, worths(charges), i)

    if particle != leg.particle { continue }
    term = Total { start: weight.times(charges[i]), slope: weight.times(@steps[i]) }
    add_shifted(edit longer, totals, term)
  }

  longer
}

fn add_shifted<N: Whole>(edit longer: Set<Total<N>>, totals: Set<Total<N>>, term: Total<N>) {
  claim every total in old longer { longer.has(total) }
  claim if succeeds {
    has_shifted(longer, totals, term.start.worth(), term.slope.worth())
  }

  for total in totals {
    invariant every kept in old longer { longer.has(kept) }
    invariant every done in totals {
      _rest.has(done)
        or holds(
          longer,
          done.start.worth() + term.start.worth(),
          done.slope.worth() + term.slope.worth(),
        )
    }

    longer.add(Total { start: total.start.plus(term.start), slope: total.slope.plus(term.slope) })
  }
}

// Returns the multiples that make some total zero, or none if one is zero whatever the multiple.
fn roots<N: Whole>(totals: Set<Total<N>>) -> List<N>? {
  claim if succeeds and result is some(multiples) {
    every x: Multiple {
      if any total in totals { total.after(x.value) == 0 } { includes(multiples, x.value) }
    }
  }

  var found = Set<N>()
  for total in totals {
    invariant every done in totals {
      every x: Multiple {
        if not _rest.has(done) and done.after(x.value) == 0 {
          any root in found { root.worth() == x.value }
        }
      }
    }

    if total.slope.signum() == 0 {
      if total.start.signum() == 0 { return none }
    } else if total.root() is some(root) {
      found.add(root)
    }
  }

  found.keys()
}

fn Total.root(self) -> N? {
  proved require @slope.worth() != 0
  claim if succeeds {
    every x: Multiple {
      (@after(x.value) == 0) == (result is some(root) and root.worth() == x.value)
    }
  }

  nearest = if @slope.signum() > 0 {
    N.exactly(0).minus(@start).over(@slope)
  } else {
    @start.over(N.exactly(0).minus(@slope))
  }

  if @start.plus(@slope.times(nearest)).signum() == 0 { nearest } else { none }
}
