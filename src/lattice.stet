// Solves linear conditions over the integers. Their solutions form a lattice.
import big { Integer }
import ./span { Point, covers, have_width, moved, product, spans, values }

part proofs/lattice, proofs/reordering

pub type Vector = List<Integer>

pub spec fn solves(rows: [Vector], point: [Int]) -> Bool {
  every row in rows { product(row, point) == 0 }
}

// The vectors are solutions, and every integer solution is an integer combination of them.
pub spec fn generates(vectors: [Vector], rows: [Vector], width: Int) -> Bool {
  have_width(vectors, width)
    and every vector in vectors { solves(rows, values(vector)) }
    and every point: Point {
      if point.entries.size == width and solves(rows, point.entries) {
        spans(vectors, point.entries)
      }
    }
}

// No vector is zero, and each one's first nonzero entry is further right than those before it.
pub spec fn is_echelon(vectors: [Vector]) -> Bool {
  every j, later in vectors {
    first_nonzero(later) < later.size
      and every i in 0..j { first_nonzero(vectors[i]) < first_nonzero(later) }
  }
}

// This is the vector's size if it's zero.
spec fn first_nonzero(vector: Vector) -> Int {
  opaque

  claim 0 <= result <= vector.size, every i in 0..result { vector[i].value() == 0 }
  claim result == vector.size or vector[result].value() != 0

  vector.find_where(entry => entry.value() != 0) else vector.size
}

// Returns a basis for the integer vectors whose dot product with every row is zero. Each of those
// is an integer combination of the basis in just one way, so a search never meets a fraction.
//
// The basis is in echelon form, so fixing its multiples in order settles the entries in order.
pub fn kernel(rows: [Vector], width: Size) -> List<Vector> {
  require every row in rows { row.size == width }
  claim generates(result, rows, width), is_echelon(result)

  var basis = unit_vectors(width)
  proof units_generate(basis, width)
  for done, row in rows {
    // The basis is one for the conditions so far.
    invariant generates(basis, rows[..done], width), is_echelon(basis)

    spec wide = basis
    basis = restricted(basis, row)
    spec narrow = basis
    shorten(edit basis)
    proof one_more_row(rows, done, wide, narrow, basis)
  }

  basis
}

// Returns a basis like `kernel`'s, whose multiples settle the entries in the given order.
pub fn kernel_in_order(rows: [Vector], order: [Int]) -> List<Vector> {
  require every row in rows { row.size == order.size }
  proved require is_permutation(order, range_list(0, order.size))
  claim generates(result, rows, order.size)
  claim every vector in result { not span.is_origin(values(vector)) }

  if order.is_sorted() { return kernel(rows, order.size) }
  places = List.filled_by(order.size, i => order.find(i) else panic("each entry has a place"))
  moved_rows = rows.map(row => picked(row, order))
  moved_basis = kernel(moved_rows, order.size)
  basis = moved_basis.map(vector => picked(vector, places))
  proof moving_back_generates(basis, rows, moved_basis, moved_rows, order, places)
  basis
}

fn picked(vector: Vector, indexes: [Int]) -> Vector {
  proved require are_below(indexes, vector.size)
  claim values(result) == entries_at(values(vector), indexes)

  indexes.map(i => vector[i])
}

// The least memory that an Integer takes in a list, as measured.
const entry_bytes = 32

// `kernel` starts from a square of entries, so one that's wider than this can't fit in the memory.
pub fn max_width(memory_bytes: Int) -> Int {
  require memory_bytes >= 0

  (memory_bytes / entry_bytes).isqrt()
}

fn unit_vectors(width: Size) -> List<Vector> {
  claim are_units(result, width)

  List.filled_by(width, i => List.filled_by(width, j => Integer.from_int(Int(i == j))))
}

// Returns a basis for the part of the lattice that meets one more condition.
fn restricted(take basis: List<Vector>, row: Vector) -> List<Vector> {
  proved require have_width(basis, row.size), is_echelon(basis)
  claim is_restriction(result, old basis, row), is_echelon(result)

  // `spare` and `kept` together span the vectors seen so far, and only `spare` misses the
  // condition. Going from the last vector to the first keeps the echelon form.
  var kept = List<Vector>(), spare: Vector? = none
  proof span.covers_itself(basis, row.size)
  while basis.pop() is some(last) {
    invariant span_alike(together(basis, spare, kept), old basis, row.size)
    invariant only_spare_misses(spare, kept, row)
    invariant is_echelon(basis), is_echelon_in_reverse(kept)
    invariant every later in kept { all_start_before(basis, later) }

    spec before = together(basis + [last], spare, kept)
    var vector = last
    if dot(row, vector).is_zero() {
      kept.push(vector)
      proof rearranged(together(basis, spare, kept), before, old basis, row.size)
    } else if edit spare is some(other) {
      spec pair = [vector, other]
      cancel(edit vector, edit other, row)
      spec new_pair = [vector, other]
      kept.push(vector)
      proof exchanged(together(basis, spare, kept), new_pair, before, pair, old basis, row.size)
    } else {
      spare = vector
    }
  }

  proof spare_is_not_needed(spare, kept, old basis, row)
  kept.reverse()
  kept
}

// Runs Euclid's algorithm on two vectors' dot products with the row, until the first one's is zero.
// No step changes the lattice that they span.
fn cancel(edit vector: Vector, edit other: Vector, row: Vector) {
  spec lead = first_nonzero(old vector)
  proved require vector.size == row.size, other.size == row.size, lead < first_nonzero(other)
  proved require product(row, values(other)) != 0
  claim span_alike([vector, other], [old vector, old other], row.size)
  claim product(row, values(vector)) == 0, product(row, values(other)) != 0
  claim first_nonzero(vector) == lead, first_nonzero(other) >= lead

  proof span.covers_itself([vector, other], row.size)
  loop {
    invariant vector.size == row.size, other.size == row.size
    invariant span_alike([vector, other], [old vector, old other], row.size)
    invariant every i in 0..lead { vector[i].value() == 0 and other[i].value() == 0 }

    // A step can only change this determinant's sign, so `vector` ends with a nonzero lead.
    invariant vector[lead].value() * product(row, values(other))
        - other[lead].value() * product(row, values(vector))
      != 0

    spec before = vector
    division = dot(row, vector).div_rem_truncated(dot(row, other))
      else panic("the other vector misses the condition")
    subtract(edit vector, division.quotient, other)
    proof {
      span.product_of_moved(row, values(before), -division.quotient.value(), values(other))
      sheared(
        [vector, other],
        [before, other],
        0,
        -division.quotient.value(),
        1,
        [old vector, old other],
        row.size,
      )
    }

    if division.remainder.is_zero() { return }
    swap(edit vector, edit other)
  }
}

// Reduces each vector by the later ones, as in Hermite's normal form. Without this, the entries
// could gain digits exponentially from one condition to the next.
fn shorten(edit basis: List<Vector>) {
  spec width = width_of(old basis)
  proved require have_width(basis, width), is_echelon(basis)
  claim span_alike(basis, old basis, width), is_echelon(basis)

  proof span.covers_itself(basis, width)
  for later in 1..basis.size {
    invariant span_alike(basis, old basis, width), start_alike(basis, old basis)

    lead =
      basis[later].find_where(entry => not entry.is_zero()) else panic("a basis has no zero vector")
    for earlier in 0..later {
      spec before = basis
      division = basis[earlier][lead].div_rem_truncated(basis[later][lead])
        else panic("a leading entry isn't zero")

      // Passing the two vectors directly would copy the later one each time.
      basis.edit_two(earlier, later, (vector, other) => {
        subtract(edit vector, division.quotient, other)
      })

      proof sheared(basis, before, earlier, -division.quotient.value(), later, old basis, width)
      proof keeps_start(basis[earlier], before[earlier], -division.quotient.value(), before[later])
    }
  }
}

fn subtract(edit vector: Vector, multiple: Integer, other: Vector) {
  proved require vector.size == other.size
  claim vector.size == other.size,
    values(vector) == moved(values(old vector), -multiple.value(), values(other))

  if multiple.is_zero() { return }
  for i, entry in other {
    invariant every j in 0..i {
      vector[j].value() == (old vector)[j].value() - multiple.value() * other[j].value()
    }

    vector[i] = vector[i].sub(multiple.mul(entry))
  }
}

fn dot(row: Vector, vector: Vector) -> Integer {
  proved require vector.size == row.size
  claim result.value() == product(row, values(vector))

  var total = Integer.from_int(0)
  for i, entry in vector {
    invariant total.value() == span.partial_product(row, values(vector), i)

    total = total.add(entry.mul(row[i]))
  }

  total
}
