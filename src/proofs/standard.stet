// Why the standard form is unique. Sorted lists that are permutations of each other are equal, so
// two equivalent forms are proportional, position by position or mirrored. Neither has a common
// factor, so the ratio is 1 or -1. If it's -1, neither is before the other, so they're equal.
part of standard

proof fn equal_if_matched(problem: Problem, a: [Int], p: Int, b: [Int], q: Int) {
  require has_standard_form(problem, a), has_standard_form(problem, b)
  require 0 < p <= Int.max_value(),
    q != 0,
    -Int.max_value() <= q <= Int.max_value(),
    match_when_scaled(problem, a, p, b, q)
  claim a == b

  if q > 0 {
    prove every i in 0..a.size { p * a[i] == q * b[i] } by {
      proportional_at(problem, a, p, b, q, i)
    }

    equal_if_proportional(a, p, b, q)
  } else {
    c = negative(problem, b)
    prove every i in 0..a.size { p * a[i] == -q * c[i] } by {
      proportional_at(problem, a, p, b, q, i)
    }

    negative_is_coprime(problem, b)
    equal_if_proportional(a, p, c, -q)
    equal_if_opposite(problem, a, b, a.size)
  }
}

spec fn negative(problem: Problem, charges: [Int]) -> [Int] {
  require charges.size == problem.width()
  claim result.size == charges.size
  claim every i in 0..charges.size { result[i] == -charges[mirror(problem, i)] }

  range_list(0, charges.size).map(i => -charges[mirror(problem, i)])
}

proof fn mirror_twice(problem: Problem, i: Int) {
  require 0 <= i < problem.width()
  claim 0 <= mirror(problem, i) < problem.width() and mirror(problem, mirror(problem, i)) == i
}

proof fn negative_is_coprime(problem: Problem, charges: [Int]) {
  require charges.size == problem.width(), are_coprime(charges)
  claim are_coprime(negative(problem, charges))

  negated = negative(problem, charges)
  prove every d: Int {
    if divides_all(d, negated) { divides_all(d, charges) }
  } by {
    prove every i in 0..charges.size { charges[i] % d == 0 } by { mirror_twice(problem, i) }
  }
}

proof fn equal_if_opposite(problem: Problem, a: [Int], b: [Int], count: Int) {
  require a.size == problem.width(), b.size == a.size, 0 <= count <= a.size
  require not is_before_negative(problem, a), not is_before_negative(problem, b)
  require every i in 0..a.size { a[i] == -b[mirror(problem, i)] }
  claim every i in 0..count { a[i] == b[i] }

  if count > 0 { equal_if_opposite(problem, a, b, count - 1) }
}

proof fn proportional_at(problem: Problem, a: [Int], p: Int, b: [Int], q: Int, i: Int) {
  require match_when_scaled(problem, a, p, b, q), descends(problem, a), descends(problem, b)
  require p > 0, q != 0, 0 <= i < a.size
  claim p * a[i] == q * b[if q > 0 { i } else { mirror(problem, i) }]

  group = problem.groups[i]
  sorted_alike(a[group.start..group.end], p, b[group.start..group.end], q, i - group.start)
}

spec fn never_rises(numbers: [Int]) -> Bool {
  every i in 1..numbers.size { numbers[i - 1] >= numbers[i] }
}

proof fn sorted_alike(a: [Int], p: Int, b: [Int], q: Int, at: Int) {
  require never_rises(a), never_rises(b), is_permutation(scaled(a, p), scaled(b, q))
  require p > 0, q != 0, 0 <= at < a.size, a.size == b.size
  claim p * a[at] == q * b[if q > 0 { at } else { b.size - 1 - at }]

  left = in_order(a, p)
  right = in_order(b, q)
  scaling_keeps_order(a, p)  // Both sides are sorted, and a list has only one sorted order.
  scaling_keeps_order(b, q)
  permutation_sorted(left, right, (x, y) => x > y)
}

spec fn in_order(numbers: [Int], factor: Int) -> [Int] {
  if factor > 0 { scaled(numbers, factor) } else { scaled(numbers, factor).reversed() }
}

proof fn scaling_keeps_order(numbers: [Int], factor: Int) {
  require never_rises(numbers)
  claim never_rises(in_order(numbers, factor))
  claim is_permutation(scaled(numbers, factor), in_order(numbers, factor))
}

proof fn equal_if_proportional(a: [Int], p: Int, b: [Int], q: Int) {
  require are_coprime(a), are_coprime(b), 0 < p <= Int.max_value(), 0 < q <= Int.max_value()
  require a.size == b.size, every i in 0..a.size { p * a[i] == q * b[i] }
  claim a == b

  numerator_divides(a, p, b, q)
  numerator_divides(b, q, a, p)
}

// The numerator of p / q in its lowest terms, by Euclid's algorithm.
spec fn numerator(p: Int, q: Int) -> Int {
  require p > 0, q > 0
  decreases p + q
  claim 1 <= result <= p, if p > q { result > 1 }

  if p == q {
    1
  } else if p > q {
    numerator(p - q, q) + numerator(q, p - q)
  } else {
    numerator(p, q - p)
  }
}

// If p * x == q * y, this is what x and y have in common.
spec fn shared_part(p: Int, x: Int, q: Int, y: Int) -> Int {
  require p > 0, q > 0, p * x == q * y
  decreases p + q
  claim y == numerator(p, q) * result, x == numerator(q, p) * result

  if p == q {
    x
  } else if p > q {
    shared_part(p - q, x, q, y - x)
  } else {
    shared_part(p, x - y, q - p, y)
  }
}

proof fn numerator_divides(a: [Int], p: Int, b: [Int], q: Int) {
  require p > 0, q > 0, a.size == b.size, every i in 0..a.size { p * a[i] == q * b[i] }
  claim divides_all(numerator(p, q), b)

  prove every i in 0..b.size { b[i] % numerator(p, q) == 0 } by {
    multiple_divides(b[i], numerator(p, q), shared_part(p, a[i], q, b[i]))
  }
}

proof fn multiple_divides(number: Int, divisor: Int, quotient: Int) {
  require divisor > 0, number == divisor * quotient
  claim number % divisor == 0
}

pub proof fn only_units_divide(charges: [Int], limit: Int, factor: Int, quotients: [Int]) {
  require are_coprime(charges),
    limit <= Int.max_value(),
    every charge in charges { -limit <= charge <= limit }
  require quotients.size == charges.size,
    every i in 0..charges.size { charges[i] == factor * quotients[i] }
  claim -1 <= factor <= 1

  divisor = max(factor, -factor)
  if divisor > Int.max_value() {
    prove divides_all(2, charges)
  } else if divisor > 1 {
    prove divides_all(divisor, charges)
  }
}

// A particle that a coupling names has its groups to itself, so swaps stay among its copies.
proof fn copies_match(problem: Problem, particle: Int, a: [Int], p: Int, b: [Int], q: Int) {
  require match_when_scaled(problem, a, p, b, q), is_coupled(problem.couplings, particle)
  claim coupling.has_counterparts(particle, problem.particle_at, a, p, b, q)

  prove every i, charge in a {
    if problem.particle_at[i] == particle {
      any j, other in b {
        problem.particle_at.get(j) == particle and p * charge == q * other
      }
    }
  } by {
    group = problem.groups[i]
    prove scaled(within(b, group), q).has(p * charge)

    // Wherever in the group that charge went, it's still one of the particle's copies.
    prove every j in group.start..group.end { problem.particle_at[j] == particle }
  }
}

proof fn met_if_matched(problem: Problem, a: [Int], p: Int, b: [Int], q: Int) {
  require match_when_scaled(problem, a, p, b, q), p != 0, q != 0
  claim problem.has_couplings_met(a) == problem.has_couplings_met(b)

  prove every each in problem.couplings {
    each.is_met(problem.particle_at, a) == each.is_met(problem.particle_at, b)
  } by {
    prove every leg in each.legs {
      coupling.has_counterparts(leg.particle, problem.particle_at, a, p, b, q)
        and coupling.has_counterparts(leg.particle, problem.particle_at, b, q, a, p)
    } by {
      copies_match(problem, leg.particle, a, p, b, q)
      copies_match(problem, leg.particle, b, q, a, p)
    }

    coupling.total_carries_over(each.legs, problem.particle_at, a, p, 0, b, q, 0)
    coupling.total_carries_over(each.legs, problem.particle_at, b, q, 0, a, p, 0)
  }
}
