fn kernel_of(rows: [List<Int>], width: Size) -> List<Vector> {
  kernel(rows.map(row => row.map(entry => Integer.from_int(entry))), width)
}

fn small_kernel(rows: [List<Int>], width: Size) -> List<List<Int>> {
  kernel_of(rows, width).map(vector => vector.map(entry => entry.to_int() else panic("it's small")))
}

test "no conditions leave every entry free" { expect small_kernel([], 2) == [[1, 0], [0, 1]] }

test "a repeated or an empty condition takes no more freedom" {
  expect small_kernel([[1, 1, 1], [0, 0, 0], [-2, -2, -2]], 3) == [[1, 0, -1], [0, 1, -1]]
}

test "enough conditions leave nothing" { expect small_kernel([[1, 1], [1, -1]], 2).is_empty() }

test "entries may outgrow a machine word" {
  huge = 10.pow(18)
  [vector] = kernel_of([[huge, -1, 0], [0, huge, -1]], 3) else panic("one direction is left")
  expect vector[2].abs() == Integer.from_int(10).pow(36)
}

// Only works for a basis in echelon form, so it tests that too.
fn is_spanned(basis: [List<Int>], point: [Int]) -> Bool {
  var rest = copy point
  for vector in basis {
    lead = vector.find_where(entry => entry != 0) else return false
    multiple = rest[lead] / vector[lead]
    for i, entry in vector { rest[i] -= multiple * entry }
  }

  rest.all(entry => entry == 0)
}

type Weight = Int where -6 <= it <= 6

test "the basis spans the integer solutions and nothing else" (drawn: [[Weight; 4]; 3]) {
  rows = drawn[..each(1..=3)].map(row => row.map(weight => Int(weight)))
  basis = small_kernel(rows, 4)
  for code in 0..7.pow(4) {
    point = List.filled_by(4, i => code / 7.pow(i) % 7 - 3)
    solves = rows.all(row => [0, 1, 2, 3].sum(i => row[i] * point[i]) == 0)
    expect is_spanned(basis, point) == solves
  }
}

test "a basis may settle the entries in another order" {
  basis = kernel_in_order([[1, 2, 3].map(entry => Integer.from_int(entry))], [1, 2, 0])
  expect basis.map(vector => vector.filter_map(entry => entry.to_int())) == [[-2, 1, 0], [-3, 0, 1]]
}
