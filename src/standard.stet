// Among assignments within the limits that differ only by a common factor or by swaps, just one is
// in standard form.
import ./cancel { is_solution }
import ./coupling
import ./problem { Group, Problem, Sum, is_coupled }
import ./span { Point }

part proofs/arranging, proofs/standard, proofs/standardizing

// Two assignments are equivalent if a common factor, which may be negative or a fraction, and swaps
// within groups turn one into the other.
pub spec fn are_equivalent(problem: Problem, a: [Int], b: [Int]) -> Bool {
  any p: Int {
    any q: Int { is_ratio(p, q) and match_when_scaled(problem, a, p, b, q) }
  }
}

// The ratio of any two nonzero charges can be written as such a q / p.
spec fn is_ratio(p: Int, q: Int) -> Bool { p > 0 and q != 0 and q >= -Int.max_value() }

spec fn match_when_scaled(problem: Problem, a: [Int], p: Int, b: [Int], q: Int) -> Bool {
  a.size == problem.width() and b.size == problem.width() and every group in problem.groups {
    is_permutation(scaled(a[group.start..group.end], p), scaled(b[group.start..group.end], q))
  }
}

spec fn scaled(charges: [Int], factor: Int) -> [Int] { charges.map(charge => factor * charge) }

// No two different standard assignments are equivalent.
pub proof fn is_unique(problem: Problem, a: [Int], b: [Int]) {
  require has_standard_form(problem, a), has_standard_form(problem, b)
  claim if are_equivalent(problem, a, b) { a == b }

  prove every p: Int {
    every q: Int {
      if is_ratio(p, q) and match_when_scaled(problem, a, p, b, q) { a == b }
    }
  } by {
    equal_if_matched(problem, a, p, b, q)
  }
}

// Equivalent assignments all meet the couplings or all miss them, so testing one form is enough.
pub proof fn couplings_agree(problem: Problem, a: [Int], b: [Int]) {
  claim if are_equivalent(problem, a, b) {
    problem.has_couplings_met(a) == problem.has_couplings_met(b)
  }

  prove every p: Int {
    every q: Int {
      if is_ratio(p, q) and match_when_scaled(problem, a, p, b, q) {
        problem.has_couplings_met(a) == problem.has_couplings_met(b)
      }
    }
  } by {
    met_if_matched(problem, a, p, b, q)
  }
}

// Looking only for standard assignments loses nothing, as every solution is equivalent to one.
pub proof fn exists(problem: Problem, charges: [Int]) {
  require is_solution(problem, charges)
  claim has_standard_equivalent(problem, charges)

  divide_out(problem, charges, charges, 1)
}

pub spec fn has_standard_equivalent(problem: Problem, charges: [Int]) -> Bool {
  any form: Point {
    is_solution(problem, form.entries)
      and has_standard_form(problem, form.entries)
      and are_equivalent(problem, charges, form.entries)
  }
}

// The charges are within their limits and have no common factor, which rules out all zeros. No
// variant of them is later in dictionary order.
pub spec fn has_standard_form(problem: Problem, charges: [Int]) -> Bool {
  problem.is_within_limits(charges) and is_last_variant(problem, charges) and are_coprime(charges)
}

spec fn is_last_variant(problem: Problem, charges: [Int]) -> Bool {
  opaque

  every other: Point {
    if is_variant(problem, charges, other.entries) { not is_before(charges, other.entries) }
  }
}

// Swaps turn the charges, or their negatives, into others that are within the limits.
spec fn is_variant(problem: Problem, charges: [Int], other: [Int]) -> Bool {
  problem.is_within_limits(other)
    and (is_rearranged(problem, charges, other)
      or is_rearranged(problem, scaled(charges, -1), other))
}

spec fn is_before(a: [Int], b: [Int]) -> Bool {
  a.size == b.size and any i in 0..a.size {
    a[i] < b[i] and every j in 0..i { a[j] == b[j] }
  }
}

spec fn descends(problem: Problem, charges: [Int]) -> Bool {
  require charges.size == problem.width()

  every i, group in problem.groups { i == group.start or charges[i - 1] >= charges[i] }
}

spec fn is_before_negative(problem: Problem, charges: [Int]) -> Bool {
  require charges.size == problem.width()

  any i in 0..charges.size {
    charges[i] < -charges[mirror(problem, i)]
      and every j in 0..i { charges[j] == -charges[mirror(problem, j)] }
  }
}

spec fn are_coprime(charges: [Int]) -> Bool {
  every factor: Int {
    if factor > 1 { not divides_all(factor, charges) }
  }
}

spec fn divides_all(factor: Int, charges: [Int]) -> Bool {
  factor > 0 and every charge in charges { charge % factor == 0 }
}

pub fn is_standard(problem: Problem, charges: [Int]) -> Bool {
  require problem.limits_accept(charges)
  claim result == has_standard_form(problem, charges)

  // If no swap can break a limit, the last arrangement is known without looking for it.
  is_last = if has_even_limits(problem) {
    proof last_if_even(problem, charges)
    is_descending(problem, charges) and beats_negative(problem, charges)
  } else {
    own = last_arrangement(problem, charges)
    rival = last_arrangement(problem, charges.map(charge => -charge))
    proof last_if_unbeaten(problem, charges, own, rival)
    charges == own and charges >= rival
  }

  is_last and common_factor(charges) == 1
}

fn has_even_limits(problem: Problem) -> Bool {
  every i, group in problem.groups { problem.limits[i] == problem.limits[group.start] }
}

// Of all that swaps can make of the charges within the limits, returns the last in dictionary
// order.
fn last_arrangement(problem: Problem, charges: [Int]) -> List<Int> {
  proved require problem.is_within_limits(charges)
  claim is_arrangement(problem, charges, result), is_in_order(problem, result)

  var arranged = copy charges
  loop {
    var has_swapped = false
    for i, group in problem.groups {
      invariant has_swapped or every k in 0..i {
        every j in k + 1..problem.groups[k].end { not is_reversed(problem, arranged, k, j) }
      }

      for j in i + 1..group.end {
        invariant has_swapped or every k in 0..i {
          every m in k + 1..problem.groups[k].end { not is_reversed(problem, arranged, k, m) }
        }

        invariant has_swapped or every m in i + 1..j { not is_reversed(problem, arranged, i, m) }

        if is_out_of_order(arranged[i], problem.limits[i], arranged[j], problem.limits[j]) {
          proof swap_arranges(problem, charges, arranged, i, j)
          arranged.swap(i, j)
          has_swapped = true
        }
      }
    }

    if not has_swapped { return arranged }
  }
}

// The second charge is the greater, and each is within the other's limit.
fn is_out_of_order(first: Int, first_limit: Int, second: Int, second_limit: Int) -> Bool {
  -second_limit <= first < second <= first_limit
}

fn is_descending(problem: Problem, charges: [Int]) -> Bool {
  require charges.size == problem.width()
  claim result == descends(problem, charges)

  every i, group in problem.groups { i == group.start or charges[i - 1] >= charges[i] }
}

// A tie counts, since the assignment is then its own negative.
fn beats_negative(problem: Problem, charges: [Int]) -> Bool {
  require charges.size == problem.width(), every charge in charges { charge > Int.min_value() }
  claim result == not is_before_negative(problem, charges)

  for i, charge in charges {
    rival = -charges[mirror(problem, i)]
    if charge != rival { return charge > rival }
  }

  true
}

// Negating a group reverses its order. This is where that takes a position.
fn mirror(problem: Problem, position: Int) -> Int {
  require 0 <= position < problem.width()

  group = problem.groups[position]
  group.start + group.end - 1 - position
}

// This is 0 if all the charges are.
fn common_factor(charges: [Int]) -> Int {
  require every charge in charges { charge > Int.min_value() }
  claim (result == 1) == are_coprime(charges)

  var factor = 0
  for i, charge in charges {
    invariant if factor == 0 {
      every j in 0..i { charges[j] == 0 }
    } else {
      divides_all(factor, charges[..i])
    }

    invariant every d: Int {
      if divides_all(d, charges) { factor % d == 0 }
    }

    factor = factor.gcd(charge)
  }

  prove divides_all(if factor == 0 { 2 } else { factor }, charges)
  factor
}
