import ./problem { Particle, Positive }
import ./samples { fermions }

test "one way of writing an assignment is standard" {
  problem = fermions(5, 99)
  expect is_standard(problem, [9, 5, 1, -7, -8])
  expect not is_standard(problem, [18, 10, 2, -14, -16])
  expect not is_standard(problem, [8, 7, -1, -5, -9])
  expect not is_standard(problem, [9, 5, 1, -8, -7])
  expect not is_standard(problem, [0, 0, 0, 0, 0])
}

test "an assignment that's its own negative is standard" {
  expect is_standard(fermions(4, 9), [2, 1, -1, -2])
}

test "a later group decides the sign if the first can't" {
  problem =
    Problem([Particle { name: "a", copies: 2 }, Particle { name: "b", multiplicity: 2 }], [], 9)
  expect is_standard(problem, [1, -1, 3])
  expect not is_standard(problem, [1, -1, -3])
}

// Interchangeable particles with these limits.
fn alike(limits: [Positive]) -> Problem {
  Problem(List.filled_by(limits.size, i => Particle { name: "p{i}", limit: limits[i] }), [], 9)
}

test "a charge stays out of descending order only if a limit keeps it there" {
  expect is_standard(alike([1, 9]), [1, 2])
  expect is_standard(alike([2, 9]), [2, 1])
  expect not is_standard(alike([2, 9]), [1, 2])
  expect is_standard(alike([9, 9, 1]), [5, -4, -1])
  expect not is_standard(alike([9, 9, 4]), [5, -4, -1])
}

test "the sign is chosen among the arrangements that fit" {
  expect is_standard(alike([1, 9, 9]), [1, 1, -2])
  expect not is_standard(alike([1, 9, 9]), [-1, 2, -1])
  expect is_standard(alike([1, 9]), [1, -2])
  expect not is_standard(alike([1, 9]), [-1, 2])
}

test "one swap can make room for another" {
  expect last_arrangement(alike([5, 1, 5]), [-5, 1, 0]) == [1, 0, -5]
}
