// Why every solution has a standard form. Sort each group, divide out the common factors, and take
// the negative if that's later in dictionary order. Each step gives an equivalent solution.
part of standard

spec fn within(charges: [Int], group: Group) -> [Int] {
  require group.start <= group.end <= charges.size

  charges[group.start..group.end]
}

spec fn is_rearranged(problem: Problem, a: [Int], b: [Int]) -> Bool {
  a.size == problem.width()
    and b.size == problem.width()
    and every group in problem.groups { is_permutation(within(a, group), within(b, group)) }
}

spec fn descending(numbers: [Int]) -> [Int] {
  opaque

  claim result.size == numbers.size, is_permutation(numbers, result), never_rises(result)

  if numbers.size == 0 { return [] }
  prove numbers == [numbers[0]] + numbers[1..]
  inserted(numbers[0], descending(numbers[1..]))
}

spec fn inserted(number: Int, numbers: [Int]) -> [Int] {
  opaque

  require never_rises(numbers)
  claim result.size == numbers.size + 1,
    is_permutation([number] + numbers, result),
    never_rises(result)
  claim result[0] == number or (numbers.size > 0 and result[0] == numbers[0])

  if numbers.size == 0 or number >= numbers[0] { return [number] + numbers }
  prove numbers == [numbers[0]] + numbers[1..]
  [numbers[0]] + inserted(number, numbers[1..])
}

spec fn sorted_in_groups(problem: Problem, charges: [Int]) -> [Int] {
  opaque

  require charges.size == problem.width()
  claim result.size == charges.size
  claim every i, group in problem.groups {
    result[i] == descending(within(charges, group))[i - group.start]
  }

  range_list(0, charges.size)
    .map(i => descending(within(charges, problem.groups[i]))[i - problem.groups[i].start])
}

proof fn sorting_rearranges(problem: Problem, charges: [Int]) {
  require charges.size == problem.width()
  claim is_rearranged(problem, charges, sorted_in_groups(problem, charges))
  claim match_when_scaled(problem, charges, 1, sorted_in_groups(problem, charges), 1)
  claim descends(problem, sorted_in_groups(problem, charges))

  sorted = sorted_in_groups(problem, charges)
  prove every group in problem.groups {
    within(sorted, group) == descending(within(charges, group))
  }

  prove every group in problem.groups {
    scaled(within(sorted, group), 1) == within(sorted, group)
      and scaled(within(charges, group), 1) == within(charges, group)
  }
}

proof fn rearranged_solves(problem: Problem, a: [Int], b: [Int]) {
  require is_solution(problem, a), is_rearranged(problem, a, b)
  claim is_solution(problem, b)

  prove every sum in problem.sums { cancel.is_zero(sum, b) } by {
    same_total(problem, sum, a, b, a.size)
  }
}

proof fn same_total(problem: Problem, sum: Sum, a: [Int], b: [Int], count: Int) {
  require problem.sums.has(sum), is_rearranged(problem, a, b), 0 <= count <= a.size
  require count == a.size or problem.groups[count].start == count
  decreases count
  claim cancel.total(sum, a, count) == cancel.total(sum, b, count)

  if count > 0 {
    group = problem.groups[count - 1]
    prove group.end == count, problem.groups[group.start] == group
    same_total(problem, sum, a, b, group.start)

    total_of_run(sum, a, group.start, group.end)
    total_of_run(sum, b, group.start, group.end)
    permutation_sum(within(a, group), within(b, group), charge => cancel.raised(charge, sum.power))
  }
}

// A run of terms with one coefficient adds that coefficient times the total of their powers.
proof fn total_of_run(sum: Sum, charges: [Int], start: Int, end: Int) {
  require charges.size == sum.coefficients.size,
    0 <= start <= end <= charges.size,
    start < charges.size
  require every i in start..end { sum.coefficients[i] == sum.coefficients[start] }
  decreases end
  claim cancel.total(sum, charges, end)
    == cancel.total(sum, charges, start)
      + sum.coefficients[start].value() * charges[start..end].sum(
        charge => cancel.raised(charge, sum.power)
      )

  if start < end { total_of_run(sum, charges, start, end - 1) }
}

proof fn scaling_keeps_zero(sum: Sum, charges: [Int], factor: Int) {
  require factor != 0, charges.size == sum.coefficients.size
  claim cancel.is_zero(sum, scaled(charges, factor)) == cancel.is_zero(sum, charges)

  total_when_scaled(sum, charges, factor, charges.size)
}

proof fn total_when_scaled(sum: Sum, charges: [Int], factor: Int, count: Int) {
  require charges.size == sum.coefficients.size, 0 <= count <= charges.size
  claim cancel.total(sum, scaled(charges, factor), count)
    == cancel.raised(factor, sum.power) * cancel.total(sum, charges, count)

  if count > 0 {
    total_when_scaled(sum, charges, factor, count - 1)
    prove cancel.raised(scaled(charges, factor)[count - 1], sum.power)
      == cancel.raised(factor, sum.power) * cancel.raised(charges[count - 1], sum.power)
  }
}

// `form` is what's left of the sorted charges, once `taken` has been divided out.
proof fn divide_out(problem: Problem, charges: [Int], form: [Int], taken: Int) {
  require is_solution(problem, form), descends(problem, form), 1 <= taken <= problem.limit
  require match_when_scaled(problem, charges, 1, form, taken)
  require every charge in form { -problem.limit <= taken * charge <= problem.limit }
  decreases problem.limit - taken
  claim has_standard_equivalent(problem, charges)

  if are_coprime(form) {
    choose_sign(problem, charges, form, taken)
  } else {
    prove every factor: Int {
      if factor > 1 and divides_all(factor, form) { has_standard_equivalent(problem, charges) }
    } by {
      smaller = divided(form, factor)
      quotient_solves(problem, smaller, factor)
      quotient_descends(problem, smaller, factor)
      quotient_matches(problem, charges, smaller, factor, taken)
      divide_out(problem, charges, smaller, taken * factor)
    }
  }
}

spec fn divided(charges: [Int], factor: Int) -> [Int] {
  opaque

  require divides_all(factor, charges)
  claim scaled(result, factor) == charges

  charges.map(charge => charge / factor)
}

proof fn quotient_solves(problem: Problem, charges: [Int], factor: Int) {
  require is_solution(problem, scaled(charges, factor)), factor != 0
  claim is_solution(problem, charges)

  prove every sum in problem.sums { cancel.is_zero(sum, charges) } by {
    scaling_keeps_zero(sum, charges, factor)
  }
}

proof fn quotient_descends(problem: Problem, charges: [Int], factor: Int) {
  require charges.size == problem.width(), descends(problem, scaled(charges, factor)), factor > 0
  claim descends(problem, charges)
}

proof fn quotient_matches(problem: Problem, charges: [Int], form: [Int], factor: Int, taken: Int) {
  require match_when_scaled(problem, charges, 1, scaled(form, factor), taken)
  claim match_when_scaled(problem, charges, 1, form, taken * factor)

  prove every group in problem.groups {
    scaled(within(scaled(form, factor), group), taken)
      == scaled(within(form, group), taken * factor)
  }
}

proof fn choose_sign(problem: Problem, charges: [Int], form: [Int], taken: Int) {
  require is_solution(problem, form), descends(problem, form), are_coprime(form)
  require 1 <= taken <= problem.limit, match_when_scaled(problem, charges, 1, form, taken)
  claim has_standard_equivalent(problem, charges)

  if is_before_negative(problem, form) {
    negative_solves(problem, form)
    negative_is_coprime(problem, form)
    negative_descends(problem, form)
    negative_matches(problem, charges, form, taken)
  }
}

proof fn negative_reverses(problem: Problem, charges: [Int], group: Group, factor: Int) {
  require charges.size == problem.width(), problem.groups.has(group)
  claim within(negative(problem, charges), group) == within(scaled(charges, -1), group).reversed()
  claim scaled(within(negative(problem, charges), group), -factor)
    == scaled(within(charges, group), factor).reversed()
}

proof fn negative_solves(problem: Problem, charges: [Int]) {
  require is_solution(problem, charges)
  claim is_solution(problem, negative(problem, charges))

  opposite = scaled(charges, -1)
  quotient_solves(problem, opposite, -1)
  prove every group in problem.groups {
    is_permutation(within(opposite, group), within(negative(problem, charges), group))
  } by {
    negative_reverses(problem, charges, group, 1)
  }

  rearranged_solves(problem, opposite, negative(problem, charges))
}

proof fn negative_matches(problem: Problem, charges: [Int], form: [Int], factor: Int) {
  require match_when_scaled(problem, charges, 1, form, factor)
  claim match_when_scaled(problem, charges, 1, negative(problem, form), -factor)

  prove every group in problem.groups {
    is_permutation(
      scaled(within(charges, group), 1),
      scaled(within(negative(problem, form), group), -factor),
    )
  } by {
    negative_reverses(problem, form, group, factor)
  }
}

proof fn negative_descends(problem: Problem, charges: [Int]) {
  require charges.size == problem.width(), descends(problem, charges)
  claim descends(problem, negative(problem, charges))
}
