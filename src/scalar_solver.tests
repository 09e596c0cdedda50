import ./samples { legs_of }

// Each term is a weight and a particle. Particle 0 has two copies, and only particle 1 moves.
fn along(terms: [(Int, Size)]) -> Allow<Int> {
  Allow { legs: legs_of(terms), particle_at: [0, 0, 1], steps: [0, 0, 1] }
}

fn solved(allows: [Allow<Int>]) -> List<Int>? {
  solutions(allows, [5, -4, 0]).map(multiples => multiples.sorted())
}

test "each choice of copies gives a multiple, if it divides exactly" {
  expect solved([along([(1, 0), (1, 0), (1, 1)])]) == [-10, -1, 8]
  expect solved([along([(1, 0), (1, 0), (-2, 1)])]) == [-4, 5]
  expect solved([along([(1, 0), (3, 1)])]) == []
}

test "a multiple has to meet every allow" {
  expect solved([along([(1, 0), (1, 0), (1, 1)]), along([(2, 0), (1, 1)])]) == [-10, 8]
}

test "an allow that the multiple doesn't affect leaves all of them or none" {
  met = along([(1, 0), (-1, 0), (0, 1)])
  expect solved([]) is none and solved([met]) is none
  expect solved([along([(1, 0), (1, 1)]), met]) == [-5, 4]
  expect solved([along([(1, 0), (1, 1), (-1, 1)])]) == []
}

test "a long allow doesn't try each of its 2^60 choices" {
  expect solved([along(List.filled(60, (1, Size(0))) + [(1, 1)])])?.size == 61
}
