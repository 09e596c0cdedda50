// Solves an `allow` for a scalar's charge once the other charges are known, so that the search
// needn't guess it. The charge is found as a multiple of a stage's steps.
import big { Integer }
import ./coupling { Leg, can_total }
import ./span { Multiple, moved }
import ./totals { Total, reachable }
import ./whole { Whole, worths }

// An `allow` along a line, where the charges move by some multiple of `steps`.
pub data Allow<N: Whole> { legs: List<Leg>, particle_at: List<Int>, steps: List<N> }
  where steps.size == particle_at.size

pub spec fn Allow.is_met(self, charges: [Int], multiple: Int) -> Bool {
  can_total(@legs, @particle_at, moved(charges, multiple, worths(@steps)), 0)
}

pub spec fn are_met<N: Whole>(allows: [Allow<N>], charges: [Int], multiple: Int) -> Bool {
  every each in allows { each.is_met(charges, multiple) }
}

pub spec fn includes<N: Whole>(multiples: [N], multiple: Int) -> Bool {
  any each in multiples { each.worth() == multiple }
}

// Returns the multiples that meet all the allows, each once, or none if every multiple does.
pub fn solutions<N: Whole>(allows: [Allow<N>], charges: [N]) -> List<N>? {
  claim if succeeds and result is some(multiples) {
    every x: Multiple {
      if are_met(allows, worths(charges), x.value) { includes(multiples, x.value) }
    }
  }

  var common: List<N>? = none
  for each in allows {
    var own = roots(each.totals(charges)) else continue
    if common is some(earlier) {
      own.retain(x => earlier.any(y => not x.is_below(y) and not y.is_below(x)))
    }

    common = own
  }

  common
}

// Charges that move by `steps` with each multiple.
data Moving<N: Whole> { charges: [N], steps: [N] }

// A total of moving charges, which grows by `slope` with each multiple.
data Line<N: Whole> { start: N, slope: N }

Line<N: Whole> is Total {
  Charges = Moving<N>

  spec fn after(self, multiple: Int) -> Int { @start.worth() + @slope.worth() * multiple }

  spec fn charges_after(moving: Moving<N>, multiple: Int) -> [Int] {
    moved(worths(moving.charges), multiple, worths(moving.steps))
  }

  fn nothing() -> Line<N> { Line { start: N.exactly(0), slope: N.exactly(0) } }

  fn term(weight: Integer, moving: Moving<N>, position: Size) -> Line<N> {
    factor = N.narrowed(weight)
    Line {
      start: factor.times(moving.charges[position]),
      slope: factor.times(moving.steps[position]),
    }
  }

  fn added(self, other: Line<N>) -> Line<N> {
    Line { start: @start.plus(other.start), slope: @slope.plus(other.slope) }
  }
}

fn Allow.totals(self, charges: [N]) -> Set<Line<N>> {
  require charges.size == @steps.size
  claim if succeeds {
    every x: Multiple {
      @is_met(worths(charges), x.value) == totals.holds(result, x.value, 0)
    }
  }

  reachable<Line<N>>(@legs, @particle_at, Moving { charges, steps: @steps })
}

// Returns the multiples that make some total zero, or none if one is zero whatever the multiple.
fn roots<N: Whole>(totals: Set<Line<N>>) -> List<N>? {
  claim if succeeds and result is some(multiples) {
    every x: Multiple {
      if any total in totals { total.after(x.value) == 0 } { includes(multiples, x.value) }
    }
  }

  var found = Set<N>()
  for total in totals {
    invariant every done in totals {
      every x: Multiple {
        if not _rest.has(done) and done.after(x.value) == 0 {
          any root in found { root.worth() == x.value }
        }
      }
    }

    if total.slope.signum() == 0 {
      if total.start.signum() == 0 { return none }
    } else if total.root() is some(root) {
      found.add(root)
    }
  }

  found.keys()
}

fn Line.root(self) -> N? {
  proved require @slope.worth() != 0
  claim if succeeds {
    every x: Multiple {
      (@after(x.value) == 0) == (result is some(root) and root.worth() == x.value)
    }
  }

  nearest = if @slope.signum() > 0 {
    N.exactly(0).minus(@start).over(@slope)
  } else {
    @start.over(N.exactly(0).minus(@slope))
  }

  if @start.plus(@slope.times(nearest)).signum() == 0 { nearest } else { none }
}
