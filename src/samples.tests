// Problems that several modules' tests share.
import big { Integer }
import ./coupling { Coupling, Leg, Rule }
import ./parse
import ./problem { Particle, Positive, Power, Problem, Sum }

pub fn sum_of(power: Power, coefficients: [Int]) -> Sum {
  Sum { power, coefficients: coefficients.map(number => Integer.from_int(number)) }
}

// Each term is a weight and a particle.
pub fn legs_of(terms: [(Int, Size)]) -> List<Leg> {
  terms.map(((weight, particle)) => Leg { particle, weight: Integer.from_int(weight) })
}

// A coupling of these particles, each with a weight of 1.
pub fn coupling_of(rule: Rule, particles: [Size]) -> Coupling {
  Coupling { rule, legs: legs_of(particles.map(particle => (1, particle))) }
}

// A problem about the particles a, b and c.
pub fn abc(sums: [Str], limit: Positive) -> Problem {
  lines = sums.map(sum => "sum {sum}").join("\n")
  parse.read_problem("particle a\nparticle b\nparticle c\n{lines}", limit)
}

// Interchangeable particles whose charges and cubes both cancel.
pub fn fermions(copies: Positive, limit: Positive, couplings: [Coupling] = []) -> Problem {
  Problem(
    [Particle { name: "x", copies }],
    [sum_of(:charges, [1]), sum_of(:cubes, [1])],
    limit,
    couplings,
  )
}
