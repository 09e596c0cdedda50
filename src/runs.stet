// Positions are twins if nothing tells them apart: they're interchangeable, and have the same
// limit. A run is twins that are side by side, and the plan bounds each of those by the one before
// it. Twins may also be in different runs, if a position with another limit is between them.
import ./problem { Problem }

pub fn are_twins(problem: Problem, a: Int, b: Int) -> Bool {
  problem.groups[a] == problem.groups[b] and problem.limits[a] == problem.limits[b]
}

// The positions from `start` up to `end` have one group and one limit.
pub spec fn is_run(problem: Problem, start: Int, end: Int) -> Bool {
  0 <= start < end <= problem.width()
    and end <= problem.groups[start].end
    and every i in start..end { problem.limits[i] == problem.limits[start] }
}

pub fn starts_run(problem: Problem, position: Int) -> Bool {
  position == 0 or not are_twins(problem, position - 1, position)
}

// Returns the first position after `start` that isn't in its run.
pub fn end_of_run(problem: Problem, start: Size) -> Size {
  proved require start < problem.width()
  claim is_run(problem, start, result)

  var end = start + 1
  while end < problem.width() and are_twins(problem, start, end) { end += 1 }
  end
}
