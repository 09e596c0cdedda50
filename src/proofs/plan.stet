// Why a plan cuts off no answer.
part of plan

// The inequality is about positions where the limit or the standard form implies it.
spec fn Inequality.suits(self, problem: Problem) -> Bool {
  match self {
    :not_above_limit(_) | :not_below_limit(_, _) => true
    :not_above_previous(start, end) =>
      problem.groups.get(start) is some(group) and group.start < start and end <= group.end
    :total_not_negative(first, second) =>
      problem.groups.first() is some(group) and first == 0 and second == group.end - 1
  }
}

proof fn necessary_if_suited(problem: Problem, inequality: Inequality) {
  require inequality.suits(problem)
  claim inequality.is_necessary(problem)

  prove every answer: Point {
    if is_answer(problem, answer.entries) {
      inequality.exact_slack(answer.entries, problem.limit) >= 0
    }
  } by {
    if inequality is :not_below_limit(start, end) {
      all_above(answer.entries, start, end, -problem.limit)
    }

    if inequality is :not_above_previous(start, end) {
      all_below_previous(answer.entries, start, end)
    }
  }
}

proof fn all_above(charges: [Int], start: Int, end: Int, level: Int) {
  require level <= 0, every charge in charges { charge >= level }
  claim total_above(charges, start, end, level) >= 0
}

proof fn all_below_previous(charges: [Int], start: Int, end: Int) {
  require start > 0, end <= charges.size, every i in start..end { charges[i - 1] >= charges[i] }
  decreases end - start
  claim total_above(charges, start, end, charge_at(charges, start - 1)) <= 0
  claim if start < end { charges[end - 1] <= charges[start - 1] }

  if start < end { all_below_previous(charges, start, end - 1) }
}
