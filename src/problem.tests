import ./samples { coupling_of, sum_of }

fn spans(problem: Problem) -> List<(Int, Int)> {
  problem.groups.map(group => (Int(group.start), Int(group.end)))
}

test "copies and particles that no sum tells apart share a group" {
  particles = [Particle { name: "a", copies: 2 }, Particle { name: "b" }, Particle { name: "c" }]
  problem = Problem(particles, [sum_of(:charges, [1, 1, 1]), sum_of(:cubes, [4, 5, 4])], 1)
  expect problem.names == ["a.1", "a.2", "c", "b"]
  expect spans(problem) == [(0, 3), (0, 3), (0, 3), (3, 4)]
  expect problem.sums[1] == sum_of(:cubes, [4, 4, 4, 5])
}

test "a scalar shares a group only with its own copies" {
  particles = [
    Particle { name: "a" },
    Particle { name: "S", copies: 2, is_scalar: true },
    Particle { name: "T", is_scalar: true },
    Particle { name: "b" },
  ]
  problem = Problem(particles, [], 1)
  expect problem.names == ["a", "b", "S.1", "S.2", "T"]
  expect spans(problem) == [(0, 2), (0, 2), (2, 4), (2, 4), (4, 5)]
}

test "a particle that a coupling names shares a group only with its own copies" {
  particles = [
    Particle { name: "a" },
    Particle { name: "b", copies: 2 },
    Particle { name: "c" },
    Particle { name: "d" },
  ]
  problem = Problem(particles, [], 1, [coupling_of(each(:allow, :forbid), [1, 2])])
  expect problem.names == ["a", "d", "b.1", "b.2", "c"]
  expect spans(problem) == [(0, 2), (0, 2), (2, 4), (2, 4), (4, 5)]
}

test "a different multiplicity keeps particles apart, even if weights make up for it" {
  particles = [Particle { name: "a", multiplicity: 2 }, Particle { name: "b" }]
  expect spans(Problem(particles, [sum_of(:charges, [2, 2])], 1)) == [(0, 1), (1, 2)]
}

test "each position has the lower of its particle's limit and the problem's, in the same group" {
  particles = [
    Particle { name: "a", copies: 2, limit: 1 },
    Particle { name: "b", multiplicity: 2, limit: 4 },
    Particle { name: "c", limit: 6 },
    Particle { name: "d" },
  ]
  problem = Problem(particles, [], 5)
  expect problem.names == ["a.1", "a.2", "c", "d", "b"]
  expect problem.limits == [1, 1, 5, 5, 4]
  expect spans(problem) == [(0, 4), (0, 4), (0, 4), (0, 4), (4, 5)]
}
