// Problems that several modules' tests share.
import big { Integer }
import ./problem { Particle, Positive, Power, Problem, Sum }

pub fn sum_of(power: Power, coefficients: [Int]) -> Sum {
  Sum { power, coefficients: coefficients.map(number => Integer.from_int(number)) }
}

// Interchangeable particles whose charges and cubes both cancel.
pub fn fermions(copies: Positive, limit: Positive) -> Problem {
  Problem([Particle { name: "x", copies }], [sum_of(:charges, [1]), sum_of(:cubes, [1])], limit)
}
