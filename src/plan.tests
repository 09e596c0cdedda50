import ./lattice
import ./parse

test "a sum is solved as soon as its charges are settled" {
  problem =
    parse.read_problem("particle a\nparticle b\nparticle c\nsum cubes\nsum squares: a - b", 5)
  planned = stages<Int>(problem, lattice.kernel([], 3))
  expect planned.map(stage => stage.equations.map(each => each.power)) == [[], [:squares], [:cubes]]
}

test "a charge that a linear sum fixes bounds the stage that fixes it" {
  problem = parse.read_problem("particle a\nparticle b\nsum charges: 3 a + b", 5)
  [stage] = stages<Int>(problem, lattice.kernel([problem.sums[0].coefficients], 2))
    else panic("one direction is left")
  expect stage.bounds.has(Bound { inequality: :not_below_limit(1, 2), slope: -3 })
}
