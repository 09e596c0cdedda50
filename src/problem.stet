// The question that a physicist asks, with a position for each unknown charge.
import big { Integer }
import ./coupling { Coupling }

part proofs/problem

pub type Positive = Int where it >= 1

// What a sum adds up. The cases are named as they are in a problem file.
pub type Power = charges | squares | cubes

// The total of coefficient * charge^power has to be zero. A coefficient includes the multiplicity.
pub data Sum { power: Power, coefficients: List<Integer> }

// Each copy has a charge of its own, which is shared by `multiplicity` states. A scalar is in no
// sum. `limit` is the particle's own, if it has one.
pub data Particle {
  name: Text,
  multiplicity: Positive = 1,
  copies: Positive = 1,
  is_scalar: Bool = false,
  limit: Positive? = none,
}

// The positions from `start` up to `end`, whose charges are interchangeable.
pub data Group { start: Size, end: Size }

// `particle_at`, `names`, `limits` and `groups` have an item for each position, so a group of three
// is there three times. No sum or coupling tells a group's positions apart, but their limits may
// differ.
pub data Problem {
  particles: List<Particle>,
  particle_at: List<Int>,
  names: List<Text>,
  limits: List<Positive>,
  groups: List<Group>,
  sums: List<Sum>,
  couplings: List<Coupling>,
  limit: Positive,
}
  where particle_at.size == groups.size,
    names.size == groups.size,
    limits.size == groups.size,
    every each in limits { each <= limit },
    every sum in sums { sum.coefficients.size == groups.size },
    every i, group in groups { group.start <= i < group.end <= groups.size },
    every group in groups {
      every i in group.start..group.end { groups[i] == group }
    },
    every sum in sums {
      every i, group in groups { sum.coefficients[i] == sum.coefficients[group.start] }
    },
    every i, group in groups {
      particle_at[i] == particle_at[group.start]
        or not (is_coupled(couplings, particle_at[i])
          or is_coupled(couplings, particle_at[group.start]))
    }

// Some coupling names the particle.
pub fn is_coupled(couplings: [Coupling], particle: Int) -> Bool {
  couplings.any(each => each.legs.any(leg => leg.particle == particle))
}

// Each copy of each particle has one position, which bears its name, and there are no others.
pub spec fn Problem.has_positions_for(self, particles: [Particle]) -> Bool {
  are_names_of(@names, @particle_at, particles)
    and every index, particle in particles { @particle_at.count_of(index) == particle.copies }
}

spec fn are_names_of(names: [Text], particle_at: [Int], particles: [Particle]) -> Bool {
  names.size == particle_at.size and every i, index in particle_at {
    0 <= index < particles.size
      and particles[index].names_copy(particle_at[..i].count_of(index) + 1, names[i])
  }
}

spec fn Particle.names_copy(self, number: Int, name: Str) -> Bool {
  opaque

  if @copies == 1 {
    name == @name
  } else {
    name.bytes == @name.bytes + ['.'] + signed_decimal(number)
  }
}

// Each position has the problem's limit, or its particle's if that's lower.
pub spec fn Problem.has_limits_for(self, particles: [Particle]) -> Bool {
  every i, index in @particle_at {
    if particles.get(index)?.limit is some(own) and own < @limit {
      @limits[i] == own
    } else {
      @limits[i] == @limit
    }
  }
}

// The particle is interchangeable only with its own copies.
pub spec fn stands_alone(particles: [Particle], couplings: [Coupling], index: Int) -> Bool {
  particles.get(index)?.is_scalar == true or is_coupled(couplings, index)
}

// Neither particle stands alone, and neither a multiplicity nor any sum tells them apart. A
// particle is always like itself.
pub spec fn are_alike(
  particles: [Particle],
  sums: [Sum],
  couplings: [Coupling],
  a: Int,
  b: Int,
) -> Bool {
  opaque

  (a == b or not (stands_alone(particles, couplings, a) or stands_alone(particles, couplings, b)))
    and particles.get(a)?.multiplicity == particles.get(b)?.multiplicity
    and every sum in sums { sum.coefficients.get(a) == sum.coefficients.get(b) }
}

// Gives each copy of a particle a position, with interchangeable ones side by side. Each of the
// sums has a coefficient for each particle.
pub fn Problem.new(
  particles: [Particle],
  sums: [Sum],
  limit: Positive,
  couplings: [Coupling] = [],
) -> Problem {
  require every sum in sums { sum.coefficients.size == particles.size }
  claim result.limit == limit, result.couplings == couplings, result.has_positions_for(particles)
  claim result.has_limits_for(particles)

  // Each position has its particle's coefficients.
  claim result.sums.size == sums.size and every s, sum in result.sums {
    sum.power == sums[s].power and every i, index in result.particle_at {
      sums[s].coefficients.get(index) == sum.coefficients[i]
    }
  }

  // Two positions share a group just if their particles are alike.
  claim every i, a in result.particle_at {
    every j, b in result.particle_at {
      (result.groups[i] == result.groups[j]) == are_alike(particles, sums, couplings, a, b)
    }
  }

  var names = List<Text>(), groups = List<Group>(), particle_at = List<Int>()
  sets = interchangeable_sets(particles, sums, couplings)
  for done, members in sets {
    invariant are_names_of(names, particle_at, particles), groups.size == names.size
    invariant every index, particle in particles {
      particle_at.count_of(index)
        == if is_in_any(sets[..done], index) { particle.copies } else { 0 }
    }

    invariant every group in groups { group.start < groups.size }

    start = names.size
    spec earlier = particle_at
    prove every index in earlier { is_in_any(sets[..done], index) }
    prove every a in earlier {
      every b in members {
        not are_alike(particles, sums, couplings, a, b)
          and not are_alike(particles, sums, couplings, b, a)
      }
    }

    add_positions(edit particle_at, edit names, particles, members)
    groups.grow_to(names.size, Group { start, end: names.size })
  }

  expanded = sums.map(sum => Sum {
    power: sum.power,
    coefficients: particle_at.map(i => sum.coefficients[i]),
  })

  limits: List<Positive> = particle_at.map(i => min(particles[i].limit else limit, limit))
  Problem { particles, particle_at, names, limits, groups, sums: expanded, couplings, limit }
}

// Adds a position for each copy of each member.
fn add_positions(
  edit particle_at: List<Int>,
  edit names: List<Text>,
  particles: [Particle],
  members: [Int],
) {
  proved require are_names_of(names, particle_at, particles), is_rising(members)
  proved require every member in members {
    0 <= member < particles.size and not particle_at.has(member)
  }

  claim are_names_of(names, particle_at, particles),
    adds_copies(particle_at, old particle_at, particles, members)

  for done, member in members {
    invariant are_names_of(names, particle_at, particles),
      adds_copies(particle_at, old particle_at, particles, members[..done])

    add_copies(edit particle_at, edit names, particles, member)
  }
}

fn add_copies(
  edit particle_at: List<Int>,
  edit names: List<Text>,
  particles: [Particle],
  index: Int,
) {
  proved require are_names_of(names, particle_at, particles),
    particle_at.count_of(index) == 0,
    0 <= index < particles.size
  claim are_names_of(names, particle_at, particles),
    repeats(particle_at, old particle_at, index, particles[index].copies)

  particle = particles[index]
  for done in 0..particle.copies {
    invariant are_names_of(names, particle_at, particles),
      repeats(particle_at, old particle_at, index, done)

    particle_at.push(index)
    names.push(particle.name_of_copy(done + 1))
  }
}

fn Particle.name_of_copy(self, number: Int) -> Text {
  claim @names_copy(number, result)

  if @copies == 1 { @name } else { "{@name}.{number}" }
}

// All that tells particles apart. One that stands alone has its index here, so no other matches it.
data Traits { own_index: Int?, multiplicity: Int, coefficients: List<Integer> }

// Sorts the particles' indexes into sets of those that are alike.
fn interchangeable_sets(
  particles: [Particle],
  sums: [Sum],
  couplings: [Coupling],
) -> List<List<Int>> {
  claim is_partition(result, particles, sums, couplings)
  proved require every sum in sums { sum.coefficients.size == particles.size }

  var sets = Map<Traits, List<Int>>()
  for i, particle in particles {
    invariant every key, members in sets {
      is_rising(members) and every member in members {
        0 <= member < i and has_key(particles, sums, couplings, member, key)
      }
    }

    invariant every index in 0..i {
      any _, members in sets { members.has(index) }
    }

    traits = Traits {
      own_index: if particle.is_scalar or is_coupled(couplings, i) { i } else { none },
      multiplicity: particle.multiplicity,
      coefficients: sums.map(sum => sum.coefficients[i]),
    }

    prove has_key(particles, sums, couplings, i, traits)
    sets.get_or_insert(traits, []).push(i)
  }

  proof keys_partition(sets, particles, sums, couplings)
  sets.values()
}

pub spec fn Problem.is_within_limits(self, charges: [Int]) -> Bool {
  charges.size == @width() and every i, charge in charges { -@limits[i] <= charge <= @limits[i] }
}

pub fn Problem.limits_accept(self, charges: [Int]) -> Bool {
  claim result == @is_within_limits(charges)

  charges.size == @width() and every i, charge in charges { -@limits[i] <= charge <= @limits[i] }
}

pub spec fn Problem.has_couplings_met(self, charges: [Int]) -> Bool {
  opaque

  every each in @couplings { each.is_met(@particle_at, charges) }
}

pub fn Problem.couplings_accept(self, charges: [Int]) -> Bool {
  require charges.size == @width()
  claim result == @has_couplings_met(charges)

  @couplings.all(each => each.accepts(@particle_at, charges))
}

// The number of unknown charges.
pub fn Problem.width(self) -> Size { @groups.size }

// Each position, in order.
pub fn Problem.positions(self) -> List<Int> {
  claim result == range_list(0, @width())

  List.filled_by(@width(), i => i)
}

// Each position comes once.
pub spec fn is_order(order: [Int], width: Int) -> Bool {
  is_permutation(order, range_list(0, width))
}

pub fn Problem.is_scalar_at(self, position: Int) -> Bool {
  @particles[@particle_at[position]].is_scalar
}

// The coefficients of each sum of charges.
pub fn Problem.linear_rows(self) -> List<List<Integer>> {
  @sums.filter(sum => sum.power == :charges).map(sum => sum.coefficients)
}
