// The Budan-Fourier theorem for cubics.
part of cubic

spec fn change(a: Int, b: Int) -> Int {
  if (a < 0 and b > 0) or (a > 0 and b < 0) { 1 } else { 0 }
}

spec fn changes_along(a: Int, b: Int, c: Int, d: Int) -> Int {
  from_c = if c == 0 { d } else { c }
  from_b = if b == 0 { from_c } else { b }
  change(a, from_b) + change(b, from_c) + change(c, d)
}

// The first derivative.
spec fn Cubic.slope_at(self, x: Int) -> Int {
  @linear.worth() + 2 * @square.worth() * x + 3 * @cube.worth() * x * x
}

// Half of the second derivative.
spec fn Cubic.bend_at(self, x: Int) -> Int { @square.worth() + 3 * @cube.worth() * x }

spec fn Cubic.changes_at(self, x: Int) -> Int {
  changes_along(@value_at(x), @slope_at(x), @bend_at(x), @cube.worth())
}

// Moving right by h takes six steps, each of which adds h times a Taylor coefficient to the one
// before it. No step adds a change of sign, and one that makes the value zero removes one.
proof fn moving_right<N: Whole>(cubic: Cubic<N>, x: Int, y: Int) {
  require x < y
  claim cubic.changes_at(y) <= cubic.changes_at(x)
  claim if cubic.value_at(x) != 0 and cubic.value_at(y) == 0 {
    cubic.changes_at(y) < cubic.changes_at(x)
  }

  h = y - x
  (a, b, c, d) = (cubic.value_at(x), cubic.slope_at(x), cubic.bend_at(x), cubic.cube.worth())
  c1 = c + d * h
  b1 = b + c1 * h
  a1 = a + b1 * h
  c2 = c1 + d * h
  b2 = b1 + c2 * h
  c3 = c2 + d * h
  prove a1 == cubic.value_at(y)
  prove b2 == cubic.slope_at(y)
  prove c3 == cubic.bend_at(y)
  one_step(a, b, c, d, h)
  one_step(a, b, c1, d, h)
  one_step(a, b1, c1, d, h)
  one_step(a1, b1, c1, d, h)  // From the fourth step on, the value is that at y.
  one_step(a1, b1, c2, d, h)
  one_step(a1, b2, c2, d, h)  // The sixth step ends at the coefficients for y.
}

proof fn one_step(a: Int, b: Int, c: Int, d: Int, h: Int) {
  require h > 0
  claim changes_along(a + b * h, b, c, d) <= changes_along(a, b, c, d)
  claim changes_along(a, b + c * h, c, d) <= changes_along(a, b, c, d)
  claim changes_along(a, b, c + d * h, d) <= changes_along(a, b, c, d)
  claim if a != 0 and a + b * h == 0 {
    changes_along(a + b * h, b, c, d) < changes_along(a, b, c, d)
  }
}

proof fn budan_fourier<N: Whole>(cubic: Cubic<N>, low: Int, high: Int) {
  require low <= high, cubic.value_at(low) != 0
  claim if cubic.changes_at(low) == cubic.changes_at(high) { cubic.has_no_root(low, high + 1) }

  prove every x in low + 1..high + 1 {
    if cubic.value_at(x) == 0 { cubic.changes_at(high) < cubic.changes_at(low) }
  } by {
    moving_right(cubic, low, x)
    if x < high { moving_right(cubic, x, high) }
  }
}
