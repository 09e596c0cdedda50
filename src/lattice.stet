// Solves linear conditions over the integers. Their solutions form a lattice.
import big { Integer }

pub type Vector = List<Integer>

// Returns a basis for the integer vectors whose dot product with every row is zero. Each of those
// is an integer combination of the basis in just one way, so a search never meets a fraction.
//
// The basis is in echelon form: each vector's first nonzero entry is further right than that of the
// vector before it. So fixing the vectors' multiples in order settles the entries in order.
pub fn kernel(rows: [Vector], width: Size) -> List<Vector> {
  require every row in rows { row.size == width }

  var basis = List.filled_by(width, i => List.filled_by(width, j => Integer.from_int(Int(i == j))))
  for row in rows {
    basis = restricted(basis, row)
    shorten(edit basis)
  }

  basis
}

// Returns a basis for the part of the lattice that meets one more condition.
fn restricted(take basis: List<Vector>, row: Vector) -> List<Vector> {
  // `spare` and `kept` together span the vectors seen so far, and only `spare` misses the
  // condition. Going from the last vector to the first keeps the echelon form.
  var kept = List<Vector>(), spare: Vector? = none
  while basis.pop() is some(last) {
    var vector = last
    if dot(row, vector).is_zero() {
      kept.push(vector)
    } else if edit spare is some(other) {
      cancel(edit vector, edit other, row)
      kept.push(vector)
    } else {
      spare = vector
    }
  }

  kept.reverse()
  kept
}

// Runs Euclid's algorithm on two vectors' dot products with the row, until the first one's is zero.
// No step changes the lattice that they span.
fn cancel(edit vector: Vector, edit other: Vector, row: Vector) {
  loop {
    division = dot(row, vector).div_rem_truncated(dot(row, other))
      else panic("the other vector misses the condition")
    subtract(edit vector, division.quotient, other)
    if division.remainder.is_zero() { return }
    swap(edit vector, edit other)
  }
}

// Reduces each vector by the later ones, as in Hermite's normal form. Without this, the entries
// could gain digits exponentially from one condition to the next.
fn shorten(edit basis: List<Vector>) {
  for later in 1..basis.size {
    lead =
      basis[later].find_where(entry => not entry.is_zero()) else panic("a basis has no zero vector")
    for earlier in 0..later {
      division = basis[earlier][lead].div_rem_truncated(basis[later][lead])
        else panic("a leading entry isn't zero")
      subtract(edit basis[earlier], division.quotient, basis[later])
    }
  }
}

fn subtract(edit vector: Vector, multiple: Integer, other: Vector) {
  if multiple.is_zero() { return }
  for i, entry in other { vector[i] = vector[i].sub(multiple.mul(entry)) }
}

fn dot(row: Vector, vector: Vector) -> Integer {
  var total = Integer.from_int(0)
  for i, entry in vector { total = total.add(entry.mul(row[i])) }
  total
}
