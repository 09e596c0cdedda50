import random
import ./parse
import ./problem { Particle }
import ./samples { abc, coupling_of, fermions, sum_of }

fn listed(problem: Problem) -> List<List<Int>> {
  :searched(entries) = solve(problem) else panic("the linear sums leave some freedom")
  entries.map(entry => entry.charges)
}

test "the smallest five charges with no opposite pair need a 9" {
  expect listed(fermions(5, 9)).filter(charges => not charges.has(0)) == [[9, 5, 1, -7, -8]]
}

test "a sum that vanishes along a whole line gives every point on it" {
  expect listed(fermions(4, 3))
    == [[1, 0, 0, -1], [1, 1, -1, -1], [2, 1, -1, -2], [3, 1, -1, -3], [3, 2, -2, -3]]
}

test "two sums that are settled together both have to cancel" {
  expect listed(abc(["squares: a + b - c", "cubes: a + b - 91/125 c"], 99)) == [[4, 3, 5]]
}

test "only linear sums rule everything out" {
  expect solve(abc(["charges", "charges: a - b", "charges: b - c"], 9)) == :ruled_out
  expect solve(abc(["squares"], 9)) == :searched([])
  expect solve(abc(["charges: 10 a - b", "charges: c"], 9)) == :searched([])
}

test "couplings that contradict each other don't rule everything out" {
  couplings = [coupling_of(:allow, [0]), coupling_of(:forbid, [0])]
  expect solve(fermions(5, 9, couplings)) == :searched([])
}

test "the search itself keeps nothing that a coupling drops" {
  problem = fermions(5, 9, [coupling_of(:forbid, [0, 0])])
  basis = lattice.kernel(problem.linear_rows(), 5)
  expect search.assignments(problem, basis) == [[9, 5, 1, -7, -8]]
}

test "a single direction is answered at once, whatever the limit" {
  expect listed(fermions(2, Int.max_value())) == [[1, -1]]
}

test "charges whose cubes outgrow 64 or 128 bits are still exact" {
  huge = each(10.pow(7), 10.pow(15), Int.max_value())
  line: List<Text> = ["charges: a + b", "charges: a - {huge} c"]
  expect listed(abc([line[0], line[1], "cubes: a + b"], huge)) == [[huge, -huge, 1]]
  expect listed(abc([line[0], line[1], "cubes: a + b"], huge - 1)).is_empty()
  expect listed(abc([line[0], line[1], "cubes"], huge)).is_empty()
}

test "interchangeable particles with different limits give each assignment once" {
  (tight, wide) = (Particle { name: "a", limit: 1 }, Particle { name: "b", copies: 2 })
  sums = [sum_of(:charges, [1, 1])]
  expect listed(Problem([tight, wide], sums, 3)) == [[1, 0, -1], [1, 1, -2], [1, 2, -3]]
  expect listed(Problem([wide, tight], sums, 3)) == [[1, 0, -1], [2, -1, -1], [3, -2, -1]]
}

test "tight limits shorten the search even if they're listed last" {
  text = "particle a\nparticle b limit 1\nparticle c multiplicity 8 limit 1\nsum "
  huge = each(10.pow(15), Int.max_value())
  expect listed(parse.read_problem(text + "cubes", huge)) == [[1, -1, 0], [2, 0, -1]]
  expect listed(parse.read_problem(text + "charges", huge))
    == [[1, -1, 0], [7, 1, -1], [8, 0, -1], [9, -1, -1]]
}

// No search that guessed one of these scalars could finish.
test "scalars that couplings fix aren't guessed, whatever the order of the lines" (seed: u32) {
  var rng = random.new(seed)
  var lines: List<Text> = ["particle a copies 2 limit 1", "particle b multiplicity 2 limit 2"]
  var names: List<Text> = ["a", "b"], couplings = List<Text>()

  // Each scalar is fixed by charges that are, so it's at most twice as large as they may be.
  for i in 0..=rng.below(4) {
    own = ["S{i}", "- S{i}", "2 S{i}", "S{i} + S{i}", "3 S{i} - S{i}"][rng.below(5)]
    others = List.filled_by(rng.below(3), _ => {
      [" + ", " - ", " + 1/2 "][rng.below(3)] + names[rng.below(names.size)]
    })

    couplings.push("allow: {own}{others.join("")}")
    lines.push("scalar S{i}" + ["", " limit 1000000000000"][rng.below(2)])
    names.push("S{i}")
  }

  // Other couplings can only leave fewer choices.
  for _ in 0..rng.below(3) {
    terms = List.filled_by(1 + rng.below(3), _ => names[rng.below(names.size)])
    couplings.push("{["allow", "forbid"][rng.below(2)]}: {terms.join(" - ")}")
  }

  rng.shuffle(edit lines)
  rng.shuffle(edit couplings)
  text = (lines + couplings).join("\n") + ["", "\nsum charges", "\nsum cubes"][rng.below(3)]
  expect listed(parse.read_problem(text, 10.pow(15))) == listed(parse.read_problem(text, 32))
}

test "a search that's long enough to be reordered keeps interchangeable particles in order" {
  text = """
    scalar S limit 3
    particle a
    particle b multiplicity 6
    particle c
    particle d copies 3
    allow: S + d + S
    """
  expect listed(parse.read_problem(text, 5)).size == 118_006
}
