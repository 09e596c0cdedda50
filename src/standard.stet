// Among assignments that differ only by a common factor or by swaps, just one is in standard form.
import ./problem { Problem }

// Returns true if the charges have no common factor, don't rise within any group, and aren't
// before their negatives in dictionary order.
pub fn is_standard(problem: Problem, charges: [Int]) -> Bool {
  require charges.size == problem.width(), every charge in charges { charge > Int.min_value() }

  is_descending(problem, charges)
    and beats_negative(problem, charges)
    and common_factor(charges) == 1
}

fn is_descending(problem: Problem, charges: [Int]) -> Bool {
  require charges.size == problem.width()

  every i, group in problem.groups { i == group.start or charges[i - 1] >= charges[i] }
}

// A tie counts, since the assignment is then its own negative.
fn beats_negative(problem: Problem, charges: [Int]) -> Bool {
  require charges.size == problem.width(), every charge in charges { charge > Int.min_value() }

  for i, charge in charges {
    rival = -charges[mirror(problem, i)]
    if charge != rival { return charge > rival }
  }

  true
}

// Negating a group reverses its order. This is where that takes a position.
fn mirror(problem: Problem, position: Int) -> Int {
  require 0 <= position < problem.width()

  group = problem.groups[position]
  group.start + group.end - 1 - position
}

// This is 0 if all the charges are.
fn common_factor(charges: [Int]) -> Int {
  require every charge in charges { charge > Int.min_value() }

  var factor = 0
  for charge in charges { factor = factor.gcd(charge) }
  factor
}
