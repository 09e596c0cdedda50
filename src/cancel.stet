// Tests an assignment against the sums as the problem gives them. This shares no algebra with the
// search, whose answers it checks.
import big { Integer }
import ./problem { Power, Problem, Sum }
import ./whole { Overflow, Whole }

pub spec fn raised(charge: Int, power: Power) -> Int {
  match power {
    :charges => charge
    :squares => charge * charge
    :cubes => charge * charge * charge
  }
}

// The exact total of a sum's first `count` terms.
pub spec fn total(sum: Sum, charges: [Int], count: Int) -> Int {
  require 0 <= count <= charges.size, charges.size == sum.coefficients.size

  range_list(0, count).sum(i => sum.coefficients[i].value() * raised(charges[i], sum.power))
}

pub spec fn is_zero(sum: Sum, charges: [Int]) -> Bool {
  charges.size == sum.coefficients.size and total(sum, charges, charges.size) == 0
}

// The charges are within their limits, cancel every sum, and aren't all zero.
pub spec fn is_solution(problem: Problem, charges: [Int]) -> Bool {
  problem.is_within_limits(charges)
    and every sum in problem.sums { is_zero(sum, charges) }
    and any charge in charges { charge != 0 }
}

pub fn cancels(sum: Sum, charges: [Int]) -> Bool {
  require charges.size == sum.coefficients.size
  claim result == is_zero(sum, charges)

  cancels_in<Int>(sum, charges) catch Overflow(_) {
    cancels_in<Integer>(sum, charges) catch Overflow(_) { panic("big integers don't overflow") }
  }
}

fn cancels_in<N: Whole>(sum: Sum, charges: [Int]) -> Bool {
  require charges.size == sum.coefficients.size
  claim if succeeds { result == is_zero(sum, charges) }

  var so_far = N.exactly(0)
  for i, charge in charges {
    invariant so_far.worth() == total(sum, charges, i)

    so_far = so_far.plus(term(N.narrowed(sum.coefficients[i]), N.exactly(charge), sum.power))
  }

  so_far.signum() == 0
}

fn term<N: Whole>(coefficient: N, charge: N, power: Power) -> N {
  claim if succeeds {
    result.worth() == coefficient.worth() * raised(charge.worth(), power)
  }

  match power {
    :charges => coefficient.times(charge)
    :squares => coefficient.times(charge.times(charge))
    :cubes => coefficient.times(charge.times(charge).times(charge))
  }
}
