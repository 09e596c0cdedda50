import ./problem { Particle }
import ./samples { coupling_of, fermions }

test "entries are ordered by their largest charge, and then by their total" {
  found: List<List<Int>> = [
    [9, 8, 0, -8, -9],
    [9, 5, 1, -7, -8],
    [9, 1, 0, -1, -9],
    [8, 7, 0, -7, -8],
  ]
  entries = compile(fermions(5, 9), found)
  expect entries.map(entry => entry.charges) == found.reversed()
  expect entries.map(entry => entry.size) == [8, 9, 9, 9]
}

test "the check refuses each kind of wrong answer" {
  expect passes(fermions(5, 9), [9, 5, 1, -7, -8])
  expect not passes(fermions(5, 8), [9, 5, 1, -7, -8])
  expect not passes(fermions(5, 9), [9, 4, 2, -7, -8])
  expect not passes(fermions(5, 9), [6, 0, -3, -4, -5])
  expect not passes(fermions(5, 9), [2, 0, 0, 0, -2])
  expect not passes(fermions(5, 9), [1, -1])
}

test "the check refuses an answer that misses a coupling" {
  (chiral, paired) = ([9, 5, 1, -7, -8], [9, 1, 0, -1, -9])
  forbidding = fermions(5, 9, [coupling_of(:forbid, [0, 0])])
  expect passes(forbidding, chiral) and not passes(forbidding, paired)
  allowing = fermions(5, 9, [coupling_of(:allow, [0, 0])])
  expect passes(allowing, paired) and not passes(allowing, chiral)
}

test "the check refuses a charge beyond its particle's limit" {
  particles = [Particle { name: "a" }, Particle { name: "b", multiplicity: 2, limit: 2 }]
  (problem, sign) = (Problem(particles, [], 5), each(1, -1))
  expect passes(problem, [5, sign * 2])
  expect not passes(problem, [5, sign * 3])
}
