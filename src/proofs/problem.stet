// What holds partway through laying out a problem's positions.
part of problem

spec fn is_rising(indexes: [Int]) -> Bool {
  every j in 0..indexes.size {
    every i in 0..j { indexes[i] < indexes[j] }
  }
}

spec fn is_in_any(sets: [List<Int>], index: Int) -> Bool {
  any members in sets { members.has(index) }
}

// Each particle is in one set, once, and two are in the same set just if they're alike.
spec fn is_partition(
  sets: [List<Int>],
  particles: [Particle],
  sums: [Sum],
  couplings: [Coupling],
) -> Bool {
  every index in 0..particles.size { is_in_any(sets, index) }
    and every members in sets {
      is_rising(members) and every member in members { 0 <= member < particles.size }
    }
    and every s, firsts in sets {
      every t, seconds in sets {
        every a in firsts {
          every b in seconds { (s == t) == are_alike(particles, sums, couplings, a, b) }
        }
      }
    }
}

spec fn has_key(
  particles: [Particle],
  sums: [Sum],
  couplings: [Coupling],
  index: Int,
  key: Traits,
) -> Bool {
  opaque

  0 <= index < particles.size
    and key.own_index == (if stands_alone(particles, couplings, index) { index } else { none })
    and key.multiplicity == particles[index].multiplicity
    and key.coefficients.size == sums.size
    and every s, sum in sums { sum.coefficients.get(index) == key.coefficients[s] }
}

proof fn alike_if_keys_match(
  particles: [Particle],
  sums: [Sum],
  couplings: [Coupling],
  a: Int,
  a_key: Traits,
  b: Int,
  b_key: Traits,
) {
  require has_key(particles, sums, couplings, a, a_key),
    has_key(particles, sums, couplings, b, b_key)
  claim are_alike(particles, sums, couplings, a, b) == (a_key == b_key)
}

proof fn keys_partition(
  sets: Map<Traits, List<Int>>,
  particles: [Particle],
  sums: [Sum],
  couplings: [Coupling],
) {
  require every key, members in sets {
    is_rising(members) and every member in members {
      0 <= member < particles.size and has_key(particles, sums, couplings, member, key)
    }
  }

  require every index in 0..particles.size {
    any _, members in sets { members.has(index) }
  }

  claim is_partition(sets.entry_list().map(entry => entry.value), particles, sums, couplings)

  prove every s, first in sets.entry_list() {
    every t, second in sets.entry_list() {
      every a in first.value {
        every b in second.value { (s == t) == are_alike(particles, sums, couplings, a, b) }
      }
    }
  } by {
    alike_if_keys_match(particles, sums, couplings, a, first.key, b, second.key)
  }
}

// `after` is `before`, and then each member once for each of its copies.
spec fn adds_copies(after: [Int], before: [Int], particles: [Particle], members: [Int]) -> Bool {
  before.is_prefix_of(after)
    and every i in before.size..after.size { members.has(after[i]) }
    and every index, particle in particles {
      after.count_of(index)
        == if members.has(index) { particle.copies } else { before.count_of(index) }
    }
}

// `after` is `before`, and then the index `count` times.
spec fn repeats(after: [Int], before: [Int], index: Int, count: Int) -> Bool {
  before.is_prefix_of(after)
    and every i in before.size..after.size { after[i] == index }
    and every other: Int {
      after.count_of(other) == before.count_of(other) + if other == index { count } else { 0 }
    }
}
