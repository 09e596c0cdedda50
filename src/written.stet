// Turns the sums and couplings as the user wrote them, with fractions for weights, into a Problem
// in integers.
import big { Integer }
import ./coupling { Coupling, Leg, Rule }
import ./problem { Particle, Positive, Power, Problem, Sum }
import ./span { Multiple }

part proofs/written

// A particle, by its index, and its weight in a sum or a coupling.
pub data WrittenTerm { particle: Size, numerator: Int, denominator: Positive }

pub type Terms = List<WrittenTerm>
  where every j, later in it {
    every i in 0..j { it[i].particle != later.particle }
  }

// A sum with no list of terms is over all the particles but the scalars.
pub data WrittenSum { power: Power, terms: Terms? }

// Unlike a sum, a coupling may name a particle more than once.
pub data WrittenCoupling { rule: Rule, terms: List<WrittenTerm> }

spec data Fraction { numerator: Int, denominator: Int }

spec fn Fraction.is_same_as(self, other: Fraction) -> Bool {
  @numerator * other.denominator == other.numerator * @denominator
}

spec fn WrittenSum.weight(self, particles: [Particle], particle: Int) -> Fraction {
  if @terms is some(terms) {
    weight_among(terms, particle)
  } else {
    Fraction {
      numerator: if particles.get(particle)?.is_scalar == true { 0 } else { 1 },
      denominator: 1,
    }
  }
}

spec fn weight_among(terms: [WrittenTerm], particle: Int) -> Fraction {
  claim result.denominator >= 1

  at = terms.find_where(term => term.particle == particle)
    else return Fraction { numerator: 0, denominator: 1 }
  Fraction { numerator: terms[at].numerator, denominator: terms[at].denominator }
}

spec fn is_product(number: Int, factor: Int, fraction: Fraction) -> Bool {
  number * fraction.denominator == factor * fraction.numerator
}

// Each position's coefficient is its particle's weight, times its multiplicity, times the scale.
spec fn WrittenSum.scales_to(
  self,
  sum: Sum,
  scale: Int,
  particles: [Particle],
  particle_at: [Int],
) -> Bool {
  scale > 0
    and sum.power == @power
    and sum.coefficients.size == particle_at.size
    and every i, index in particle_at {
      0 <= index < particles.size
        and is_product(
          sum.coefficients[i].value(),
          scale * particles[index].multiplicity,
          @weight(particles, index),
        )
    }
}

// Each leg has its term's particle, and its weight times the scale. Multiplicity isn't counted.
spec fn WrittenCoupling.scales_to(self, whole: Coupling, scale: Int) -> Bool {
  scale > 0 and whole.rule == @rule and whole.legs.size == @terms.size and every i, term in @terms {
    whole.legs[i].particle == term.particle
      and whole.legs[i].weight.value() * term.denominator == scale * term.numerator
  }
}

// The particle isn't a scalar, and no coupling names it.
spec fn may_swap(particles: [Particle], couplings: [WrittenCoupling], index: Int) -> Bool {
  particles.get(index)?.is_scalar != true and every each in couplings {
    every term in each.terms { term.particle != index }
  }
}

// They're one particle, or else both may swap, and they have the same multiplicity and the same
// weight in every sum.
spec fn are_interchangeable(
  particles: [Particle],
  sums: [WrittenSum],
  couplings: [WrittenCoupling],
  a: Int,
  b: Int,
) -> Bool {
  (a == b or (may_swap(particles, couplings, a) and may_swap(particles, couplings, b)))
    and particles.get(a)?.multiplicity == particles.get(b)?.multiplicity
    and every sum in sums {
      sum.weight(particles, a).is_same_as(sum.weight(particles, b))
    }
}

pub fn to_problem(
  particles: [Particle],
  sums: [WrittenSum],
  couplings: [WrittenCoupling],
  limit: Positive,
) -> Problem {
  claim result.limit == limit, result.has_positions_for(particles), result.has_limits_for(particles)

  // Each sum is the written one times a positive number, so the same charges cancel it.
  claim result.sums.size == sums.size and every s, sum in sums {
    any scale: Multiple {
      sum.scales_to(result.sums[s], scale.value, particles, result.particle_at)
    }
  }

  // So is each coupling, so the same charges meet it.
  claim result.couplings.size == couplings.size and every c, each in couplings {
    any scale: Multiple { each.scales_to(result.couplings[c], scale.value) }
  }

  // The groups are exactly the interchangeable particles.
  claim every i, a in result.particle_at {
    every j, b in result.particle_at {
      (result.groups[i] == result.groups[j])
        == are_interchangeable(particles, sums, couplings, a, b)
    }
  }

  whole_sums = sums.map(sum => sum.in_integers(particles))
  whole_couplings = couplings.map(each => each.in_integers())
  prove every a in 0..particles.size {
    every b in 0..particles.size {
      problem.are_alike(particles, whole_sums, whole_couplings, a, b)
        == are_interchangeable(particles, sums, couplings, a, b)
    }
  } by {
    alike_if_interchangeable(particles, sums, couplings, whole_sums, whole_couplings, a, b)
  }

  Problem(particles, whole_sums, limit, whole_couplings)
}

// Multiplies each weight by its particle's multiplicity, and clears the denominators.
fn WrittenSum.in_integers(self, particles: [Particle]) -> Sum {
  claim @has_whole_form(result, particles)

  common = if @terms is some(terms) { common_denominator(terms) } else { Integer.from_int(1) }
  weights = if @terms is some(terms) {
    whole_weights(terms, common, particles.size)
  } else {
    particles.map(particle => Integer.from_int(if particle.is_scalar { 0 } else { 1 }))
  }

  coefficients = List.filled_by(particles.size, i => weights[i].mul_int(particles[i].multiplicity))
  sum = Sum { power: @power, coefficients }
  spec scale = Multiple { value: common.value() }
  prove @scales_to(sum, scale.value, particles, range_list(0, particles.size))
  sum
}

fn WrittenCoupling.in_integers(self) -> Coupling {
  claim @has_whole_form(result)

  common = common_denominator(@terms)
  legs = @terms.map(term => Leg { particle: term.particle, weight: term.whole_weight(common) })
  whole = Coupling { rule: @rule, legs }
  spec scale = Multiple { value: common.value() }
  prove @scales_to(whole, scale.value)
  whole
}

// Returns the least one, though any would give the same catalog.
fn common_denominator(terms: [WrittenTerm]) -> Integer {
  claim is_common_denominator(result.value(), terms)

  var common = Integer.from_int(1)
  for done, term in terms {
    invariant is_common_denominator(common.value(), terms[..done])

    rest = divide(common, term.denominator).remainder.to_int() else panic("it's below the divisor")
    common = common.mul_int(term.denominator / rest.gcd(term.denominator))
  }

  common
}

// Returns each particle's weight times a common denominator.
fn whole_weights(terms: Terms, common: Integer, particle_count: Size) -> List<Integer> {
  proved require is_common_denominator(common.value(), terms)
  claim result.size == particle_count
  claim every i, weight in result {
    is_product(weight.value(), common.value(), weight_among(terms, i))
  }

  var weights = List.filled(particle_count, Integer.from_int(0))
  for done, term in terms {
    invariant every i, weight in weights {
      is_product(weight.value(), common.value(), weight_among(terms[..done], i))
    }

    weights[term.particle] = term.whole_weight(common)
  }

  weights
}

fn WrittenTerm.whole_weight(self, common: Integer) -> Integer {
  claim if common.value() > 0 and common.value() % @denominator == 0 {
    result.value() * @denominator == common.value() * @numerator
  }

  divide(common, @denominator).quotient.mul_int(@numerator)
}

fn divide(number: Integer, divisor: Positive) -> big.Division {
  claim result.quotient.value() * divisor + result.remainder.value() == number.value()
  claim if number.value() >= 0 { result.remainder.value() == number.value() % divisor }

  number.div_rem_floor(Integer.from_int(divisor)) else panic("the divisor is positive")
}
