import big { Integer }

fn all_roots<N: Whole>(cubic: Cubic<N>, low: Int, high: Int) -> List<Int> {
  var roots = List<Int>(), start = low
  while cubic.first_root(N.exactly(start), N.exactly(high)) is some(found) {
    root = found.as_int() else panic("a root is in its range")
    roots.push(root)
    start = root + 1
  }

  roots
}

test "finds the roots that trying every number finds" {
  for cube in -2..=2 {
    for square in -6..=6 {
      for linear in -9..=9 {
        for constant in -9..=9 {
          expected = List
            .filled_by(101, i => i - 50)
            .filter(x => constant + linear * x + square * x * x + cube * x * x * x == 0)
          expect all_roots(Cubic<Int> { constant, linear, square, cube }, -50, 50) == expected
        }
      }
    }
  }
}

// The product (x - a)(x - b)(x - c).
fn with_roots<N: Whole>(a: N, b: N, c: N) -> Cubic<N> {
  Cubic {
    constant: N.exactly(0).minus(a.times(b).times(c)),
    linear: a.times(b).plus(b.times(c)).plus(c.times(a)),
    square: N.exactly(0).minus(a.plus(b).plus(c)),
    cube: N.exactly(1),
  }
}

test "finds planted roots, and only those in the range" (a: i8, b: i8, c: i8, low: i8, high: i8) {
  var expected = [Int(a), Int(b), Int(c)].filter(root => low <= root <= high).sorted()
  expected.dedup()
  expect all_roots(with_roots<Int>(a, b, c), low, high) == expected
}

test "tells a huge double root from its neighbor" {
  huge = 10.pow(17)
  cubic = with_roots(Integer.from_int(huge), Integer.from_int(huge), Integer.from_int(huge + 1))
  expect all_roots(cubic, -10 * huge, 10 * huge) == [huge, huge + 1]
  expect all_roots(cubic, -10 * huge, huge) == [huge]
  expect all_roots(cubic, -10 * huge, huge - 1).is_empty()
}
