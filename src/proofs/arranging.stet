// Why swapping pairs finds the last arrangement that's within the limits. If a greater charge could
// come first but no swap puts it there, the charge in its way is too large for the later limits. So
// every later position that could hold that one has another as large, and it has nowhere to go.
part of standard

spec fn is_arrangement(problem: Problem, charges: [Int], other: [Int]) -> Bool {
  problem.is_within_limits(other) and is_rearranged(problem, charges, other)
}

// Swapping the charges at i and j would keep them within their limits, and put the greater at i.
pub spec fn is_reversed(problem: Problem, charges: [Int], i: Int, j: Int) -> Bool {
  charges.size == problem.width()
    and 0 <= i < j < charges.size
    and -problem.limits[j] <= charges[i] < charges[j] <= problem.limits[i]
}

pub spec fn is_in_order(problem: Problem, charges: [Int]) -> Bool {
  every i, group in problem.groups {
    every j in i + 1..group.end { not is_reversed(problem, charges, i, j) }
  }
}

proof fn swap_rearranges(problem: Problem, charges: [Int], i: Int, j: Int) {
  require charges.size == problem.width(), 0 <= i <= j < charges.size, j < problem.groups[i].end
  claim is_rearranged(problem, charges, charges.swapped(i, j))
}

proof fn swap_arranges(problem: Problem, charges: [Int], other: [Int], i: Int, j: Int) {
  require is_arrangement(problem, charges, other), is_reversed(problem, other, i, j)
  require j < problem.groups[i].end
  claim is_arrangement(problem, charges, other.swapped(i, j))

  swap_rearranges(problem, other, i, j)
}

pub proof fn standard_is_in_order(problem: Problem, charges: [Int]) {
  require problem.is_within_limits(charges), is_last_variant(problem, charges)
  claim is_in_order(problem, charges)

  prove every i, group in problem.groups {
    every j in i + 1..group.end { not is_reversed(problem, charges, i, j) }
  } by {
    if is_reversed(problem, charges, i, j) {
      other = Point { entries: charges.swapped(i, j) }
      swap_rearranges(problem, charges, i, j)
      prove is_variant(problem, charges, other.entries), is_before(charges, other.entries)
    }
  }
}

// Otherwise, negating the charges and swapping those two would give a later variant.
pub proof fn first_outweighs(problem: Problem, charges: [Int], j: Int) {
  require has_standard_form(problem, charges), 0 <= j < charges.size
  require j < problem.groups[0].end, problem.limits[j] == problem.limits[0]
  claim charges[0] + charges[j] >= 0

  swap_rearranges(problem, scaled(charges, -1), 0, j)
}

proof fn nothing_is_later(problem: Problem, a: [Int], b: [Int]) {
  require problem.is_within_limits(a), is_in_order(problem, a), is_arrangement(problem, a, b)
  claim not is_before(a, b)

  prove every i in 0..a.size {
    if every j in 0..i { a[j] == b[j] } { a[i] >= b[i] }
  } by {
    group = problem.groups[i]
    prove a[group.start..i] == b[group.start..i]
    if a[i] < b[i] { nowhere_to_go(problem, a, b, i) }
  }
}

proof fn nowhere_to_go(problem: Problem, a: [Int], b: [Int], i: Int) {
  require problem.is_within_limits(a), problem.is_within_limits(b), is_in_order(problem, a)
  require 0 <= i < a.size, a[i] < b[i]
  claim not is_permutation(a[i..problem.groups[i].end], b[i..problem.groups[i].end])

  end = problem.groups[i].end
  if is_permutation(a[i..end], b[i..end]) {
    // b[i] is further on in `a`, and wasn't swapped here, so a[i] is too low for that limit.
    prove b[i] < -a[i]
    more_are_large(a, b, -a[i], i, end)
  }
}

spec fn is_as_large(charge: Int, size: Int) -> Bool { charge >= size or charge <= -size }

proof fn more_are_large(a: [Int], b: [Int], size: Int, start: Int, end: Int) {
  require 0 <= start < end <= a.size, a.size == b.size
  require is_as_large(a[start], size), not is_as_large(b[start], size)
  require every k in start + 1..end {
    if is_as_large(b[k], size) { is_as_large(a[k], size) }
  }

  decreases end
  claim a[start..end].sum(charge => Int(is_as_large(charge, size)))
    > b[start..end].sum(charge => Int(is_as_large(charge, size)))

  if start + 1 < end { more_are_large(a, b, size, start, end - 1) }
}

proof fn equal_if_neither_is_before(a: [Int], b: [Int], count: Int) {
  require a.size == b.size, 0 <= count <= a.size, not is_before(a, b), not is_before(b, a)
  claim every i in 0..count { a[i] == b[i] }

  if count > 0 { equal_if_neither_is_before(a, b, count - 1) }
}

proof fn order_carries_over(a: [Int], b: [Int], c: [Int]) {
  require a.size == b.size, b.size == c.size, not is_before(a, b), not is_before(b, c)
  claim not is_before(a, c)
}

// `own` and `rival` are the last arrangements of the charges and of their negatives.
proof fn last_if_unbeaten(problem: Problem, charges: [Int], own: [Int], rival: [Int]) {
  require problem.is_within_limits(charges)
  require is_arrangement(problem, charges, own), is_in_order(problem, own)
  require is_arrangement(problem, scaled(charges, -1), rival), is_in_order(problem, rival)
  claim is_last_variant(problem, charges) == (charges == own and not is_before(charges, rival))

  nothing_is_later(problem, own, charges)
  if is_last_variant(problem, charges) {
    equal_if_neither_is_before(charges, own, charges.size)
  } else if charges == own {
    rival_wins(problem, charges, rival)
  }
}

proof fn rival_wins(problem: Problem, charges: [Int], rival: [Int]) {
  require problem.is_within_limits(charges), is_in_order(problem, charges)
  require is_arrangement(problem, scaled(charges, -1), rival), is_in_order(problem, rival)
  claim is_last_variant(problem, charges) or is_before(charges, rival)

  prove every other: Point {
    if is_variant(problem, charges, other.entries) and not is_before(charges, rival) {
      not is_before(charges, other.entries)
    }
  } by {
    if not is_rearranged(problem, charges, other.entries) {
      nothing_is_later(problem, rival, other.entries)
      order_carries_over(charges, rival, other.entries)
    }
  }
}

// With one limit to a group, the last arrangement descends, and the rival is its mirror image.
proof fn last_if_even(problem: Problem, charges: [Int]) {
  require problem.is_within_limits(charges), has_even_limits(problem)
  claim is_last_variant(problem, charges)
    == (descends(problem, charges) and not is_before_negative(problem, charges))

  if descends(problem, charges) {
    rival = negative(problem, charges)
    negative_rearranges(problem, charges)
    in_order_if_descending(problem, charges)
    last_if_unbeaten(problem, charges, charges, rival)
  } else if is_last_variant(problem, charges) {
    standard_is_in_order(problem, charges)
  }
}

proof fn in_order_if_descending(problem: Problem, charges: [Int]) {
  require charges.size == problem.width(), descends(problem, charges)
  claim is_in_order(problem, charges)

  prove every i, group in problem.groups {
    every j in i + 1..group.end { charges[i] >= charges[j] }
  }
}

spec fn negative(problem: Problem, charges: [Int]) -> [Int] {
  require charges.size == problem.width()
  claim result.size == charges.size
  claim every i in 0..charges.size { result[i] == -charges[mirror(problem, i)] }

  range_list(0, charges.size).map(i => -charges[mirror(problem, i)])
}

proof fn negative_rearranges(problem: Problem, charges: [Int]) {
  require charges.size == problem.width()
  claim is_rearranged(problem, scaled(charges, -1), negative(problem, charges))

  prove every group in problem.groups {
    within(negative(problem, charges), group) == within(scaled(charges, -1), group).reversed()
  }
}
