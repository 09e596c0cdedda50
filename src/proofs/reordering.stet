// Why the kernel may be found with the entries in another order. That changes no dot product, and
// moving the entries back keeps each combination of the basis.
part of lattice

spec fn are_below(indexes: [Int], size: Int) -> Bool {
  every i in indexes { 0 <= i < size }
}

spec fn entries_at(point: [Int], indexes: [Int]) -> [Int] {
  opaque

  require are_below(indexes, point.size)
  claim result.size == indexes.size, every k, i in indexes { result[k] == point[i] }

  indexes.map(i => point[i])
}

spec fn are_picked(after: [Vector], before: [Vector], indexes: [Int]) -> Bool {
  after.size == before.size
    and are_below(indexes, indexes.size)
    and have_width(before, indexes.size)
    and have_width(after, indexes.size)
    and every k, vector in before { values(after[k]) == entries_at(values(vector), indexes) }
}

proof fn moving_back_generates(
  basis: [Vector],
  rows: [Vector],
  moved_basis: [Vector],
  moved_rows: [Vector],
  order: [Int],
  places: [Int],
) {
  require is_permutation(order, range_list(0, order.size)), places.size == order.size
  require are_picked(moved_rows, rows, order), are_picked(basis, moved_basis, places)
  require every i, place in places { order[place] == i }
  require generates(moved_basis, moved_rows, order.size), is_echelon(moved_basis)
  claim generates(basis, rows, order.size)
  claim every vector in basis { not span.is_origin(values(vector)) }

  places_undo(order, places)
  prove every k, vector in basis {
    solves(rows, values(vector)) and not span.is_origin(values(vector))
  } by {
    prove entries_at(values(vector), order) == values(moved_basis[k])
    same_solutions(rows, moved_rows, order, values(vector))
  }

  prove every point: Point {
    if point.entries.size == order.size and solves(rows, point.entries) {
      spans(basis, point.entries)
    }
  } by {
    other = Point { entries: entries_at(point.entries, order) }
    picking_keeps_span(basis, moved_basis, places, other.entries)
  }
}

proof fn places_undo(order: [Int], places: [Int]) {
  require is_permutation(order, range_list(0, order.size)), places.size == order.size
  require are_below(order, order.size), are_below(places, order.size)
  require every i, place in places { order[place] == i }
  claim every k, i in order { places[i] == k }
}

proof fn same_solutions(rows: [Vector], moved_rows: [Vector], order: [Int], point: [Int]) {
  require is_permutation(order, range_list(0, order.size)), point.size == order.size
  require are_picked(moved_rows, rows, order)
  claim solves(moved_rows, entries_at(point, order)) == solves(rows, point)

  prove every k, row in rows {
    product(moved_rows[k], entries_at(point, order)) == product(row, point)
  } by {
    same_terms(row, moved_rows[k], order, point, order.size)
    permutation_sum(order, range_list(0, order.size), i => term_at(row, point, i))
    same_terms(row, row, range_list(0, order.size), point, order.size)
    prove entries_at(point, range_list(0, order.size)) == point
  }
}

spec fn term_at(row: Vector, point: [Int], i: Int) -> Int {
  (values(row).get(i) else 0) * (point.get(i) else 0)
}

proof fn same_terms(row: Vector, moved_row: Vector, order: [Int], point: [Int], count: Int) {
  require row.size == order.size, point.size == order.size, are_below(order, order.size)
  require values(moved_row) == entries_at(values(row), order), 0 <= count <= order.size
  decreases count
  claim span.partial_product(moved_row, entries_at(point, order), count)
    == order[..count].sum(i => term_at(row, point, i))

  if count > 0 { same_terms(row, moved_row, order, point, count - 1) }
}

proof fn picking_keeps_span(after: [Vector], before: [Vector], indexes: [Int], point: [Int]) {
  require are_picked(after, before, indexes), point.size == indexes.size, spans(before, point)
  decreases before.size
  claim spans(after, entries_at(point, indexes))

  if before.size > 0 {
    prove every x: span.Multiple {
      if spans(before[1..], moved(point, -x.value, values(before[0]))) {
        spans(after, entries_at(point, indexes))
      }
    } by {
      rest = moved(point, -x.value, values(before[0]))
      picking_keeps_span(after[1..], before[1..], indexes, rest)
      span.spans_by(after, entries_at(point, indexes), x)
    }
  }
}
