import ./lattice
import ./parse
import ./problem { Particle }
import ./samples { abc, sum_of }

test "a sum is solved as soon as its charges are settled" {
  problem = abc(["cubes", "squares: a - b"], 5)
  planned = stages<Int>(problem, lattice.kernel([], 3))
  expect planned.map(stage => stage.equations.map(each => each.power)) == [[], [:squares], [:cubes]]
}

test "a charge that a linear sum fixes bounds the stage that fixes it" {
  problem = parse.read_problem("particle a\nparticle b\nsum charges: 3 a + b", 5)
  [stage] = stages<Int>(problem, lattice.kernel(problem.linear_rows(), 2))
    else panic("one direction is left")
  expect stage.bounds.has(Bound { inequality: :not_below_limit(1, 2), limit: 5, slope: -3 })
}

test "each charge is bounded by its own limit" {
  particles = [Particle { name: "a", limit: 2 }, Particle { name: "b" }]
  problem = Problem(particles, [sum_of(:cubes, [1, each(1, 2)])], 5)
  [first, second] = stages<Int>(problem, lattice.kernel([], 2)) else panic("both are free")
  expect first.bounds.has(Bound { inequality: :not_above_limit(0), limit: 2, slope: -1 })
  expect first.bounds.has(Bound { inequality: :not_below_limit(0, 1), limit: 2, slope: 1 })
  expect second.bounds.has(Bound { inequality: :not_above_limit(1), limit: 5, slope: -1 })
}

test "charges with different limits are compared as soon as both are settled" {
  text = "particle a limit 4\nparticle b copies 2\nparticle c multiplicity 2 limit 1"
  planned = stages<Int>(parse.read_problem(text, 5), lattice.kernel([], 4))
  pair = Pair { first: 0, first_limit: 4, second: 1, second_limit: 5 }
  expect planned.map(stage => stage.pairs) == [[], [pair], [Pair { ..pair, second: 2 }], []]
}
