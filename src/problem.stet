// The question that a physicist asks, with a position for each unknown charge.
import big { Integer }

pub type Positive = Int where it >= 1

// What a sum adds up. The cases are named as they are in a problem file.
pub type Power = charges | squares | cubes

// The total of coefficient * charge^power has to be zero. A coefficient includes the multiplicity.
pub data Sum { power: Power, coefficients: List<Integer> }

// Each copy has a charge of its own, which is shared by `multiplicity` states.
pub data Particle { name: Text, multiplicity: Positive = 1, copies: Positive = 1 }

// The positions from `start` up to `end`, whose charges are interchangeable.
pub data Group { start: Size, end: Size }

// `names` and `groups` have an item for each position, so a group of three is there three times.
// No sum tells a group's positions apart.
pub data Problem { names: List<Text>, groups: List<Group>, sums: List<Sum>, limit: Positive }
  where names.size == groups.size,
    every sum in sums { sum.coefficients.size == groups.size },
    every i, group in groups { group.start <= i < group.end <= groups.size },
    every group in groups {
      every i in group.start..group.end { groups[i] == group }
    },
    every sum in sums {
      every i, group in groups { sum.coefficients[i] == sum.coefficients[group.start] }
    }

// Gives each copy of a particle a position, with interchangeable ones side by side. Each of the
// sums has a coefficient for each particle.
pub fn Problem.new(particles: [Particle], sums: [Sum], limit: Positive) -> Problem {
  require every sum in sums { sum.coefficients.size == particles.size }

  var names = List<Text>(), groups = List<Group>(), particle_at = List<Int>()
  for members in interchangeable_sets(particles, sums) {
    start = names.size
    for member in members {
      particle = particles[member]
      particle_at.grow_by(particle.copies, member)
      for number in 1..=particle.copies {
        names.push(if particle.copies == 1 { particle.name } else { "{particle.name}.{number}" })
      }
    }

    groups.grow_to(names.size, Group { start, end: names.size })
  }

  expanded = sums.map(sum => Sum {
    power: sum.power,
    coefficients: particle_at.map(i => sum.coefficients[i]),
  })

  Problem { names, groups, sums: expanded, limit }
}

// Sorts the particles' indexes into sets that neither a multiplicity nor any sum tells apart.
fn interchangeable_sets(particles: [Particle], sums: [Sum]) -> List<List<Int>> {
  var sets = Map<(Int, List<Integer>), List<Int>>()
  for i, particle in particles {
    sets.get_or_insert((particle.multiplicity, sums.map(sum => sum.coefficients[i])), []).push(i)
  }

  sets.values()
}

// The number of unknown charges.
pub fn Problem.width(self) -> Size { @groups.size }
