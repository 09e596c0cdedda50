import ./problem { Particle }
import ./samples { fermions }

test "one way of writing an assignment is standard" {
  problem = fermions(5, 99)
  expect is_standard(problem, [9, 5, 1, -7, -8])
  expect not is_standard(problem, [18, 10, 2, -14, -16])
  expect not is_standard(problem, [8, 7, -1, -5, -9])
  expect not is_standard(problem, [9, 5, 1, -8, -7])
  expect not is_standard(problem, [0, 0, 0, 0, 0])
}

test "an assignment that's its own negative is standard" {
  expect is_standard(fermions(4, 9), [2, 1, -1, -2])
}

test "a later group decides the sign if the first can't" {
  problem =
    Problem([Particle { name: "a", copies: 2 }, Particle { name: "b", multiplicity: 2 }], [], 9)
  expect is_standard(problem, [1, -1, 3])
  expect not is_standard(problem, [1, -1, -3])
}
