// Why every solution has a standard form. Divide out the common factors, and move to a later
// variant until there's none. Each step gives an equivalent solution.
part of standard

spec fn within(charges: [Int], group: Group) -> [Int] {
  require group.start <= group.end <= charges.size

  charges[group.start..group.end]
}

spec fn is_rearranged(problem: Problem, a: [Int], b: [Int]) -> Bool {
  a.size == problem.width()
    and b.size == problem.width()
    and every group in problem.groups { is_permutation(within(a, group), within(b, group)) }
}

proof fn rearranged_solves(problem: Problem, a: [Int], b: [Int]) {
  require is_solution(problem, a), is_arrangement(problem, a, b)
  claim is_solution(problem, b)

  prove every sum in problem.sums { cancel.is_zero(sum, b) } by {
    same_total(problem, sum, a, b, a.size)
  }
}

proof fn same_total(problem: Problem, sum: Sum, a: [Int], b: [Int], count: Int) {
  require problem.sums.has(sum), is_rearranged(problem, a, b), 0 <= count <= a.size
  require count == a.size or problem.groups[count].start == count
  decreases count
  claim cancel.total(sum, a, count) == cancel.total(sum, b, count)

  if count > 0 {
    group = problem.groups[count - 1]
    prove group.end == count, problem.groups[group.start] == group
    same_total(problem, sum, a, b, group.start)

    total_of_run(sum, a, group.start, group.end)
    total_of_run(sum, b, group.start, group.end)
    permutation_sum(within(a, group), within(b, group), charge => cancel.raised(charge, sum.power))
  }
}

// A run of terms with one coefficient adds that coefficient times the total of their powers.
proof fn total_of_run(sum: Sum, charges: [Int], start: Int, end: Int) {
  require charges.size == sum.coefficients.size,
    0 <= start <= end <= charges.size,
    start < charges.size
  require every i in start..end { sum.coefficients[i] == sum.coefficients[start] }
  decreases end
  claim cancel.total(sum, charges, end)
    == cancel.total(sum, charges, start)
      + sum.coefficients[start].value() * charges[start..end].sum(
        charge => cancel.raised(charge, sum.power)
      )

  if start < end { total_of_run(sum, charges, start, end - 1) }
}

proof fn scaling_keeps_zero(sum: Sum, charges: [Int], factor: Int) {
  require factor != 0, charges.size == sum.coefficients.size
  claim cancel.is_zero(sum, scaled(charges, factor)) == cancel.is_zero(sum, charges)

  total_when_scaled(sum, charges, factor, charges.size)
}

proof fn total_when_scaled(sum: Sum, charges: [Int], factor: Int, count: Int) {
  require charges.size == sum.coefficients.size, 0 <= count <= charges.size
  claim cancel.total(sum, scaled(charges, factor), count)
    == cancel.raised(factor, sum.power) * cancel.total(sum, charges, count)

  if count > 0 {
    total_when_scaled(sum, charges, factor, count - 1)
    prove cancel.raised(scaled(charges, factor)[count - 1], sum.power)
      == cancel.raised(factor, sum.power) * cancel.raised(charges[count - 1], sum.power)
  }
}

// `form` is what's left of the charges, once `taken` has been divided out.
proof fn divide_out(problem: Problem, charges: [Int], form: [Int], taken: Int) {
  require is_solution(problem, form), 1 <= taken <= problem.limit
  require match_when_scaled(problem, charges, 1, form, taken)
  require every charge in form { -problem.limit <= taken * charge <= problem.limit }
  decreases problem.limit - taken
  claim has_standard_equivalent(problem, charges)

  if are_coprime(form) {
    move_later(problem, charges, form, taken)
  } else {
    prove every factor: Int {
      if factor > 1 and divides_all(factor, form) { has_standard_equivalent(problem, charges) }
    } by {
      smaller = divided(form, factor)
      quotient_solves(problem, smaller, factor)
      quotient_matches(problem, charges, smaller, factor, taken)
      divide_out(problem, charges, smaller, taken * factor)
    }
  }
}

spec fn divided(charges: [Int], factor: Int) -> [Int] {
  opaque

  require divides_all(factor, charges)
  claim scaled(result, factor) == charges

  charges.map(charge => charge / factor)
}

proof fn quotient_solves(problem: Problem, charges: [Int], factor: Int) {
  require is_solution(problem, scaled(charges, factor)), factor != 0
  claim is_solution(problem, charges)

  prove every sum in problem.sums { cancel.is_zero(sum, charges) } by {
    scaling_keeps_zero(sum, charges, factor)
  }
}

proof fn quotient_matches(problem: Problem, charges: [Int], form: [Int], factor: Int, taken: Int) {
  require match_when_scaled(problem, charges, 1, scaled(form, factor), taken)
  claim match_when_scaled(problem, charges, 1, form, taken * factor)

  prove every group in problem.groups {
    scaled(within(scaled(form, factor), group), taken)
      == scaled(within(form, group), taken * factor)
  }
}

proof fn move_later(problem: Problem, charges: [Int], form: [Int], factor: Int) {
  require is_solution(problem, form), are_coprime(form)
  require factor != 0, -problem.limit <= factor <= problem.limit
  require match_when_scaled(problem, charges, 1, form, factor)
  decreases lists_after(problem, form, form.size)
  claim has_standard_equivalent(problem, charges)

  if not is_last_variant(problem, form) {
    prove every other: Point {
      if is_variant(problem, form, other.entries) and is_before(form, other.entries) {
        has_standard_equivalent(problem, charges)
      }
    } by {
      fewer_after(problem, form, other.entries)
      if is_rearranged(problem, form, other.entries) {
        arrangement_serves(problem, charges, form, other.entries, factor)
        move_later(problem, charges, other.entries, factor)
      } else {
        negatives_serve(problem, charges, form, factor)
        arrangement_serves(problem, charges, scaled(form, -1), other.entries, -factor)
        move_later(problem, charges, other.entries, -factor)
      }
    }
  }
}

proof fn negatives_serve(problem: Problem, charges: [Int], form: [Int], factor: Int) {
  require is_solution(problem, form), are_coprime(form)
  require match_when_scaled(problem, charges, 1, form, factor)
  claim is_solution(problem, scaled(form, -1)), are_coprime(scaled(form, -1))
  claim match_when_scaled(problem, charges, 1, scaled(form, -1), -factor)

  quotient_solves(problem, scaled(form, -1), -1)
  quotient_matches(problem, charges, scaled(form, -1), -1, factor)
}

proof fn arrangement_serves(
  problem: Problem,
  charges: [Int],
  form: [Int],
  other: [Int],
  factor: Int,
) {
  require is_solution(problem, form), are_coprime(form), is_arrangement(problem, form, other)
  require match_when_scaled(problem, charges, 1, form, factor)
  claim is_solution(problem, other), are_coprime(other)
  claim match_when_scaled(problem, charges, 1, other, factor)

  rearranged_solves(problem, form, other)
  prove every i, charge in form { other.has(charge) } by {
    prove within(other, problem.groups[i]).has(charge)
  }

  prove every group in problem.groups {
    is_permutation(scaled(within(form, group), factor), scaled(within(other, group), factor))
  } by {
    permutation_map(within(form, group), within(other, group), charge => factor * charge)
  }
}

// How many lists of `count` charges within the problem's limit are later than the first of these.
spec fn lists_after(problem: Problem, charges: [Int], count: Int) -> Int {
  require 0 <= count <= charges.size, problem.is_within_limits(charges)
  decreases count
  claim result >= 0

  if count == 0 { return 0 }
  lists_after(problem, charges, count - 1) * (2 * problem.limit + 1)
    + problem.limit
    - charges[count - 1]
}

proof fn fewer_after(problem: Problem, a: [Int], b: [Int]) {
  require problem.is_within_limits(a), problem.is_within_limits(b), is_before(a, b)
  claim lists_after(problem, b, b.size) < lists_after(problem, a, a.size)

  prove every i in 0..a.size {
    if a[i] < b[i] and every j in 0..i { a[j] == b[j] } {
      lists_after(problem, b, b.size) < lists_after(problem, a, a.size)
    }
  } by {
    fewer_after_gain(problem, a, b, i, a.size)
  }
}

proof fn fewer_after_gain(problem: Problem, a: [Int], b: [Int], at: Int, count: Int) {
  require problem.is_within_limits(a), problem.is_within_limits(b), 0 <= count <= a.size
  require 0 <= at < a.size, a[at] < b[at], every j in 0..at { a[j] == b[j] }
  decreases count
  claim if count <= at {
    lists_after(problem, b, count) == lists_after(problem, a, count)
  } else {
    lists_after(problem, b, count) < lists_after(problem, a, count)
  }

  if count > 0 { fewer_after_gain(problem, a, b, at, count - 1) }
}
