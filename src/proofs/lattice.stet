// Why the kernel loses no solution. Each step either reorders the vectors or adds a multiple of one
// to another, which keeps their span. The only vector that's dropped is one that no solution needs.
part of lattice

spec fn width_of(vectors: [Vector]) -> Int {
  if vectors.size == 0 { 0 } else { vectors[0].size }
}

spec fn span_alike(a: [Vector], b: [Vector], width: Int) -> Bool {
  have_width(a, width) and have_width(b, width) and covers(a, b) and covers(b, a)
}

spec fn are_units(vectors: [Vector], width: Int) -> Bool {
  vectors.size == width and every i, vector in vectors {
    vector.size == width and every j, entry in vector { entry.value() == Int(i == j) }
  }
}

proof fn units_generate(units: [Vector], width: Int) {
  require are_units(units, width)
  claim generates(units, [], width), is_echelon(units)

  prove every point: Point {
    if point.entries.size == width { spans(units, point.entries) }
  } by {
    later_units_span(units, point.entries, 0)
  }
}

proof fn later_units_span(units: [Vector], point: [Int], start: Int) {
  require are_units(units, point.size),
    0 <= start <= point.size,
    every i in 0..start { point[i] == 0 }
  decreases point.size - start
  claim spans(units[start..], point)

  if start < point.size {
    later_units_span(units, moved(point, -point[start], values(units[start])), start + 1)
    span.spans_by(units[start..], point, span.Multiple { value: point[start] })
  }
}

proof fn covers_by_part(wide: [Vector], piece: [Vector], narrow: [Vector], width: Int) {
  require have_width(wide, width),
    have_width(narrow, width),
    every vector in piece { wide.has(vector) }
  require every vector in narrow { wide.has(vector) or spans(piece, values(vector)) }
  claim covers(wide, narrow)

  span.covers_itself(wide, width)
  prove every vector in narrow { spans(wide, values(vector)) } by {
    if not wide.has(vector) { span.spans_if_covered(wide, piece, values(vector)) }
  }
}

// `after` is `before`, with `added` in place of `removed`.
proof fn exchanged(
  after: [Vector],
  added: [Vector],
  before: [Vector],
  removed: [Vector],
  original: [Vector],
  width: Int,
) {
  require span_alike(before, original, width), span_alike(added, removed, width)
  require every vector in added { after.has(vector) },
    every vector in removed { before.has(vector) }
  require every vector in after { before.has(vector) or added.has(vector) }
  require every vector in before { after.has(vector) or removed.has(vector) }
  claim span_alike(after, original, width)

  covers_by_part(after, added, before, width)
  covers_by_part(before, removed, after, width)
}

proof fn rearranged(after: [Vector], before: [Vector], original: [Vector], width: Int) {
  require span_alike(before, original, width)
  require every vector in after { before.has(vector) }, every vector in before { after.has(vector) }
  claim span_alike(after, original, width)

  exchanged(after, [], before, [], original, width)
}

// `after` is `before`, with a multiple of the vector at `source` added to the one at `target`.
proof fn sheared(
  after: [Vector],
  before: [Vector],
  target: Int,
  multiple: Int,
  source: Int,
  original: [Vector],
  width: Int,
) {
  require span_alike(before, original, width), after.size == before.size
  require 0 <= target < source < before.size
  require every i in 0..before.size { i == target or after[i] == before[i] }
  require values(after[target]) == moved(values(before[target]), multiple, values(before[source]))
  claim span_alike(after, original, width)

  (from, to, along) = (values(before[target]), values(after[target]), values(before[source]))
  span.covers_itself(before, width)
  span.covers_itself(after, width)
  span.spans_moved(before, from, multiple, along)
  span.spans_moved(after, to, -multiple, along)
  prove moved(to, -multiple, along) == from
  span.covers_in_turn(after, before, original, width)
}

spec fn together(unseen: [Vector], spare: Vector?, kept: [Vector]) -> [Vector] {
  if spare is some(vector) { unseen + [vector] + kept } else { unseen + kept }
}

spec fn all_meet(vectors: [Vector], row: Vector) -> Bool {
  every vector in vectors { product(row, values(vector)) == 0 }
}

spec fn only_spare_misses(spare: Vector?, kept: [Vector], row: Vector) -> Bool {
  all_meet(kept, row)
    and if spare is some(vector) {
      vector.size == row.size and product(row, values(vector)) != 0
    }
}

// `narrow` spans just the points of `wide`'s span that meet the condition.
spec fn is_restriction(narrow: [Vector], wide: [Vector], row: Vector) -> Bool {
  have_width(narrow, row.size)
    and covers(wide, narrow)
    and all_meet(narrow, row)
    and every point: Point {
      if point.entries.size == row.size
          and spans(wide, point.entries)
          and product(row, point.entries) == 0 {
        spans(narrow, point.entries)
      }
    }
}

proof fn spare_is_not_needed(spare: Vector?, kept: [Vector], original: [Vector], row: Vector) {
  require span_alike(together([], spare, kept), original, row.size),
    only_spare_misses(spare, kept, row)
  claim is_restriction(kept.reversed(), original, row)

  narrow = kept.reversed()
  all = together([], spare, narrow)
  rearranged(all, together([], spare, kept), original, row.size)
  prove every point: Point {
    if point.entries.size == row.size
        and spans(original, point.entries)
        and product(row, point.entries) == 0 {
      spans(narrow, point.entries)
    }
  } by {
    span.spans_if_covered(all, original, point.entries)
    if spare is not none { span.spans_without_first(row, all, point.entries) }
  }
}

proof fn one_more_row(
  rows: [Vector],
  done: Int,
  wide: [Vector],
  narrow: [Vector],
  short: [Vector],
) {
  require 0 <= done < rows.size, have_width(rows, rows[done].size)
  require generates(wide, rows[..done], rows[done].size), is_restriction(narrow, wide, rows[done])
  require span_alike(short, narrow, width_of(narrow)), short.size == narrow.size
  claim generates(short, rows[..done + 1], rows[done].size)

  width = rows[done].size
  span.covers_in_turn(wide, narrow, short, width)
  prove every vector in short {
    every i in 0..done + 1 { product(rows[i], values(vector)) == 0 }
  } by {
    if i == done { span.product_of_spanned(rows[i], narrow, values(vector)) }
  }

  prove every point: Point {
    if point.entries.size == width and solves(rows[..done + 1], point.entries) {
      spans(short, point.entries)
    }
  } by {
    span.spans_if_covered(short, narrow, point.entries)
  }
}

spec fn is_echelon_in_reverse(vectors: [Vector]) -> Bool {
  every j, vector in vectors {
    first_nonzero(vector) < vector.size
      and every i in 0..j { first_nonzero(vector) < first_nonzero(vectors[i]) }
  }
}

spec fn all_start_before(vectors: [Vector], later: Vector) -> Bool {
  every vector in vectors { first_nonzero(vector) < first_nonzero(later) }
}

spec fn start_alike(a: [Vector], b: [Vector]) -> Bool {
  a.size == b.size and every i in 0..a.size { first_nonzero(a[i]) == first_nonzero(b[i]) }
}

proof fn keeps_start(after: Vector, before: Vector, multiple: Int, later: Vector) {
  require before.size == later.size, first_nonzero(before) < first_nonzero(later)
  require values(after) == moved(values(before), multiple, values(later))
  claim first_nonzero(after) == first_nonzero(before)
}
