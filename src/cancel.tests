import ./samples { sum_of }

test "each power is added up with its coefficients" {
  expect cancels(sum_of(:charges, [2, 3]), [3, -2])
  expect cancels(sum_of(:squares, [1, 1, -1]), [3, -4, 5])
  expect cancels(sum_of(:cubes, [1, 1, 1, 1]), [3, 4, 5, -6])
  expect not cancels(sum_of(each(Power.all), [1, 1]), [2, -1])
}

test "a sum that would wrap round to zero doesn't cancel" {
  expect not cancels(sum_of(:cubes, [1]), [1 << 62])
  expect cancels(sum_of(:cubes, [1, 8]), [1 << 62, -(1 << 61)])
}
