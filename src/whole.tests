fn cube<N: Whole>(number: Int) -> N {
  base = N.exactly(number)
  base.times(base).times(base)
}

test "a result is exact, or else it overflows" {
  expect cube<Int>(-2_000_000) == -8_000_000_000_000_000_000
  expect cube<Int>(3_000_000) fails Overflow {}
  expect "{cube<i128>(3_000_000)}" == "27" + "0".repeat(18)
  expect cube<i128>(10.pow(13)) fails Overflow {}
  expect "{cube<Integer>(10.pow(13))}" == "1" + "0".repeat(39)
}

fn quotient<N: Whole>(number: Int, divisor: Int) -> Int? {
  N.exactly(number).over(N.exactly(divisor)).as_int()
}

test "division rounds down at every width" {
  (number, expected) = each((7, 3), (-7, -4), (-8, -4), (0, 0))
  expect quotient<Int>(number, 2) == expected
  expect quotient<i128>(number, 2) == expected
  expect quotient<Integer>(number, 2) == expected
}
