// Why clearing the denominators keeps the weights in proportion.
part of written

spec fn WrittenSum.has_whole_form(self, sum: Sum, particles: [Particle]) -> Bool {
  any scale: Multiple {
    @scales_to(sum, scale.value, particles, range_list(0, particles.size))
  }
}

spec fn WrittenCoupling.has_whole_form(self, whole: Coupling) -> Bool {
  any scale: Multiple { @scales_to(whole, scale.value) }
}

spec fn is_common_denominator(common: Int, terms: [WrittenTerm]) -> Bool {
  common > 0 and every term in terms { common % term.denominator == 0 }
}

proof fn alike_if_interchangeable(
  particles: [Particle],
  sums: [WrittenSum],
  couplings: [WrittenCoupling],
  whole_sums: [Sum],
  whole_couplings: [Coupling],
  a: Int,
  b: Int,
) {
  require whole_sums.size == sums.size,
    every s, sum in sums { sum.has_whole_form(whole_sums[s], particles) }
  require whole_couplings.size == couplings.size,
    every c, each in couplings { each.has_whole_form(whole_couplings[c]) }
  require 0 <= a < particles.size, 0 <= b < particles.size
  claim problem.are_alike(particles, whole_sums, whole_couplings, a, b)
    == are_interchangeable(particles, sums, couplings, a, b)

  if particles[a].multiplicity == particles[b].multiplicity {
    prove every s, sum in sums {
      (whole_sums[s].coefficients.get(a) == whole_sums[s].coefficients.get(b))
        == sum.weight(particles, a).is_same_as(sum.weight(particles, b))
    } by {
      same_coefficient(sum, whole_sums[s], particles, a, b)
    }
  }
}

proof fn same_coefficient(sum: WrittenSum, whole: Sum, particles: [Particle], a: Int, b: Int) {
  require sum.has_whole_form(whole, particles), 0 <= a < particles.size, 0 <= b < particles.size
  require particles[a].multiplicity == particles[b].multiplicity
  claim (whole.coefficients.get(a) == whole.coefficients.get(b))
    == sum.weight(particles, a).is_same_as(sum.weight(particles, b))

  (first, second) = (whole.coefficients[a], whole.coefficients[b])
  first.equals_by_value(second)
  prove every scale: Multiple {
    if sum.scales_to(whole, scale.value, particles, range_list(0, particles.size)) {
      (first.value() == second.value())
        == sum.weight(particles, a).is_same_as(sum.weight(particles, b))
    }
  } by {
    same_product(
      first.value(),
      sum.weight(particles, a),
      second.value(),
      sum.weight(particles, b),
      scale.value * particles[a].multiplicity,
    )
  }
}

proof fn same_product(x: Int, a: Fraction, y: Int, b: Fraction, factor: Int) {
  require is_product(x, factor, a),
    is_product(y, factor, b),
    factor > 0,
    a.denominator > 0,
    b.denominator > 0
  claim (x == y) == a.is_same_as(b)
}
