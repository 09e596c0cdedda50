// The integer combinations of some vectors, for claims about lattices. None of this is compiled.
import ./lattice { Vector }

part proofs/span

// A claim about every Multiple or every Point covers numbers of any size, and not just 64 bits.
pub spec data Multiple { value: Int }
pub spec data Point { entries: List<Int> }

pub spec fn values(vector: Vector) -> [Int] {
  opaque

  claim result.size == vector.size, every i in 0..vector.size { result[i] == vector[i].value() }

  vector.map(entry => entry.value())
}

pub spec fn is_origin(point: [Int]) -> Bool {
  every entry in point { entry == 0 }
}

pub spec fn origin(width: Size) -> [Int] {
  opaque

  claim result.size == width, is_origin(result)

  range_list(0, width).map(_ => 0)
}

// point + multiple * direction
pub spec fn moved(point: [Int], multiple: Int, direction: [Int]) -> [Int] {
  opaque

  claim result.size == point.size
  claim if direction.size == point.size {
    every i in 0..point.size { result[i] == point[i] + multiple * direction[i] }
  }

  range_list(0, point.size).map(i => point[i] + multiple * (direction.get(i) else 0))
}

pub spec fn have_width(vectors: [Vector], width: Int) -> Bool {
  every vector in vectors { vector.size == width }
}

// The point is a total of integer multiples of the vectors.
pub spec fn spans(vectors: [Vector], point: [Int]) -> Bool {
  opaque

  any multiples: Point { is_combination(vectors, multiples.entries, point) }
}

spec fn is_combination(vectors: [Vector], multiples: [Int], point: [Int]) -> Bool {
  decreases vectors.size

  if vectors.size == 0 { return is_origin(point) }
  multiples.size > 0
    and is_combination(
      vectors[1..],
      multiples[1..],
      moved(point, -multiples[0], values(vectors[0])),
    )
}

// Whatever `narrow` spans, `wide` does too.
pub spec fn covers(wide: [Vector], narrow: [Vector]) -> Bool {
  every vector in narrow { spans(wide, values(vector)) }
}

// The dot product.
pub spec fn product(row: Vector, point: [Int]) -> Int {
  opaque

  partial_product(row, point, min(row.size, point.size))
}

pub spec fn partial_product(row: Vector, point: [Int], count: Int) -> Int {
  require 0 <= count <= row.size, count <= point.size

  range_list(0, count).sum(i => row[i].value() * point[i])
}
