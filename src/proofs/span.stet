// A span is closed under adding multiples, and a dot product is linear.
part of span

pub proof fn spans_by(vectors: [Vector], point: [Int], multiple: Multiple) {
  require vectors.size > 0, spans(vectors[1..], moved(point, -multiple.value, values(vectors[0])))
  claim spans(vectors, point)

  rest = moved(point, -multiple.value, values(vectors[0]))
  unfold spans(vectors, point)
  unfold spans(vectors[1..], rest)
  prove every later: Point {
    if is_combination(vectors[1..], later.entries, rest) { spans(vectors, point) }
  } by {
    multiples = Point { entries: [multiple.value] + later.entries }
    prove multiples.entries[1..] == later.entries
    prove is_combination(vectors, multiples.entries, point)
  }
}

pub proof fn has_first_multiple(vectors: [Vector], point: [Int]) {
  claim if vectors.size == 0 { spans(vectors, point) == is_origin(point) }
  claim if vectors.size > 0 and spans(vectors, point) {
    any multiple: Multiple {
      spans(vectors[1..], moved(point, -multiple.value, values(vectors[0])))
    }
  }
}

pub proof fn spans_origin(vectors: [Vector], point: [Int]) {
  require have_width(vectors, point.size), is_origin(point)
  claim spans(vectors, point)

  if vectors.size > 0 {
    spans_origin(vectors[1..], moved(point, 0, values(vectors[0])))
    spans_by(vectors, point, Multiple { value: 0 })
  }
}

pub proof fn spans_member(vectors: [Vector], vector: Vector) {
  require have_width(vectors, vector.size), vectors.has(vector)
  claim spans(vectors, values(vector))

  point = values(vector)
  if vectors[0] == vector {
    spans_origin(vectors[1..], moved(point, -1, point))
    spans_by(vectors, point, Multiple { value: 1 })
  } else {
    spans_member(vectors[1..], vector)
    spans_by(vectors, point, Multiple { value: 0 })
  }
}

pub proof fn spans_moved(vectors: [Vector], point: [Int], multiple: Int, direction: [Int]) {
  require have_width(vectors, point.size), direction.size == point.size
  require spans(vectors, point), spans(vectors, direction)
  decreases vectors.size
  claim spans(vectors, moved(point, multiple, direction))

  has_first_multiple(vectors, point)
  has_first_multiple(vectors, direction)
  if vectors.size > 0 {
    (first, rest, end) = (values(vectors[0]), vectors[1..], moved(point, multiple, direction))
    prove every a: Multiple {
      every b: Multiple {
        if spans(rest, moved(point, -a.value, first))
            and spans(rest, moved(direction, -b.value, first)) {
          spans(vectors, end)
        }
      }
    } by {
      total = Multiple { value: a.value + multiple * b.value }
      (from, along) = (moved(point, -a.value, first), moved(direction, -b.value, first))
      spans_moved(rest, from, multiple, along)
      spans_by(vectors, end, total)
    }
  }
}

pub proof fn spans_if_covered(wide: [Vector], narrow: [Vector], point: [Int]) {
  require have_width(wide, point.size), have_width(narrow, point.size)
  require covers(wide, narrow), spans(narrow, point)
  decreases narrow.size
  claim spans(wide, point)

  has_first_multiple(narrow, point)
  if narrow.size == 0 {
    spans_origin(wide, point)
  } else {
    first = values(narrow[0])
    prove every multiple: Multiple {
      if spans(narrow[1..], moved(point, -multiple.value, first)) { spans(wide, point) }
    } by {
      rest = moved(point, -multiple.value, first)
      spans_if_covered(wide, narrow[1..], rest)
      spans_moved(wide, rest, multiple.value, first)
      prove moved(rest, multiple.value, first) == point
    }
  }
}

pub proof fn covers_in_turn(wide: [Vector], middle: [Vector], narrow: [Vector], width: Int) {
  require have_width(wide, width), have_width(middle, width), have_width(narrow, width)
  require covers(wide, middle), covers(middle, narrow)
  claim covers(wide, narrow)

  prove every vector in narrow { spans(wide, values(vector)) } by {
    spans_if_covered(wide, middle, values(vector))
  }
}

pub proof fn covers_itself(vectors: [Vector], width: Int) {
  require have_width(vectors, width)
  claim covers(vectors, vectors)

  prove every vector in vectors { spans(vectors, values(vector)) } by {
    spans_member(vectors, vector)
  }
}

pub proof fn product_of_moved(row: Vector, point: [Int], multiple: Int, direction: [Int]) {
  require point.size == row.size, direction.size == row.size
  claim product(row, moved(point, multiple, direction))
    == product(row, point) + multiple * product(row, direction)

  partial_product_of_moved(row, point, multiple, direction, row.size)
}

proof fn partial_product_of_moved(
  row: Vector,
  point: [Int],
  multiple: Int,
  direction: [Int],
  count: Int,
) {
  require point.size == row.size, direction.size == row.size, 0 <= count <= row.size
  claim partial_product(row, moved(point, multiple, direction), count)
    == partial_product(row, point, count) + multiple * partial_product(row, direction, count)

  if count > 0 {
    partial_product_of_moved(row, point, multiple, direction, count - 1)
  }
}

pub proof fn product_of_spanned(row: Vector, vectors: [Vector], point: [Int]) {
  require point.size == row.size, have_width(vectors, row.size), spans(vectors, point)
  require every vector in vectors { product(row, values(vector)) == 0 }
  decreases vectors.size
  claim product(row, point) == 0

  has_first_multiple(vectors, point)
  if vectors.size > 0 {
    first = values(vectors[0])
    prove every multiple: Multiple {
      if spans(vectors[1..], moved(point, -multiple.value, first)) { product(row, point) == 0 }
    } by {
      product_of_spanned(row, vectors[1..], moved(point, -multiple.value, first))
      product_of_moved(row, point, -multiple.value, first)
    }
  }
}

// If only the first vector misses a condition, no point that meets the condition needs it.
pub proof fn spans_without_first(row: Vector, vectors: [Vector], point: [Int]) {
  require point.size == row.size, have_width(vectors, row.size), vectors.size > 0
  require product(row, values(vectors[0])) != 0
  require every vector in vectors[1..] { product(row, values(vector)) == 0 }
  require spans(vectors, point), product(row, point) == 0
  claim spans(vectors[1..], point)

  has_first_multiple(vectors, point)
  first = values(vectors[0])
  prove every multiple: Multiple {
    if spans(vectors[1..], moved(point, -multiple.value, first)) { spans(vectors[1..], point) }
  } by {
    product_of_spanned(row, vectors[1..], moved(point, -multiple.value, first))
    product_of_moved(row, point, -multiple.value, first)
    prove multiple.value == 0
  }
}

pub proof fn entry_of_spanned(vectors: [Vector], point: [Int], i: Int) {
  require have_width(vectors, point.size), spans(vectors, point), 0 <= i < point.size
  require every vector in vectors { values(vector)[i] == 0 }
  decreases vectors.size
  claim point[i] == 0

  if vectors.size > 0 {
    first = values(vectors[0])
    prove every multiple: Multiple {
      if spans(vectors[1..], moved(point, -multiple.value, first)) { point[i] == 0 }
    } by {
      entry_of_spanned(vectors[1..], moved(point, -multiple.value, first), i)
    }
  }
}
