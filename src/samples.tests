// Problems that several modules' tests share.
import big { Integer }
import ./coupling { Coupling, Leg, Rule }
import ./problem { Particle, Positive, Power, Problem, Sum }

pub fn sum_of(power: Power, coefficients: [Int]) -> Sum {
  Sum { power, coefficients: coefficients.map(number => Integer.from_int(number)) }
}

// A coupling of these particles, each with a weight of 1.
pub fn coupling_of(rule: Rule, particles: [Size]) -> Coupling {
  Coupling { rule, legs: particles.map(particle => Leg { particle, weight: Integer.from_int(1) }) }
}

// Interchangeable particles whose charges and cubes both cancel.
pub fn fermions(copies: Positive, limit: Positive, couplings: [Coupling] = []) -> Problem {
  Problem(
    [Particle { name: "x", copies }],
    [sum_of(:charges, [1]), sum_of(:cubes, [1])],
    limit,
    couplings,
  )
}
