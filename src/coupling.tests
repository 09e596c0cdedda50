import ./samples { legs_of }

// Each term is a weight and a particle. An `allow` and a `forbid` of them have to disagree.
fn is_allowed(terms: [(Int, Size)], particle_at: [Int], charges: [Int]) -> Bool {
  legs = legs_of(terms)
  is_accepted = Coupling { rule: :allow, legs }.accepts(particle_at, charges)
  expect Coupling { rule: :forbid, legs }.accepts(particle_at, charges) != is_accepted
  is_accepted
}

test "a term may choose any copy of its particle, and no other charge" {
  expect is_allowed([(1, 0)], [0, 0, 0, 1], each([0, 1, 2, 3], [1, 0, 2, 3], [1, 2, 0, 3]))
  expect not is_allowed([(1, 0)], [0, 0, 0, 1], [1, 2, 3, 0])
}

test "terms choose independently, and may choose the same copy" {
  expect is_allowed([(1, 0), (1, 0), (1, 1)], [0, 0, 1], [5, -4, each(-10, -1, 8)])
  expect not is_allowed([(1, 0), (1, 0), (1, 1)], [0, 0, 1], [5, -4, each(-5, 0, 1, 4)])
  expect not is_allowed([(2, 0), (1, 1)], [0, 0, 1], [5, -4, -1])
  expect is_allowed([(1, 0), (-1, 0)], [0, 0], [5, -4])
}

test "a total that would wrap round to zero isn't zero" {
  expect not is_allowed([(1 << 32, 0)], [0], [1 << 32])
  expect not is_allowed([(1, 0); 4], [0], [1 << 62])
  expect not is_allowed([(1 << 62, 0); 16], [0], [1 << 62])

  huge = Int.max_value()
  expect is_allowed([(huge, 0), (huge - 1, 1)], [0, 1], [huge - 1, -huge])
  expect not is_allowed([(huge, 0), (huge - 1, 1)], [0, 1], [huge - 1, 1 - huge])
}

test "a long coupling doesn't try each of its 5^41 choices" {
  expect not is_allowed([(1, 0); 41], [0; 5], [9, 5, 1, -7, -3])
  expect is_allowed([(1, 0); 41], [0; 5], [9, 5, 1, -7, -8])
}
