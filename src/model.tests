// Compares the solver with a slow model that tries every assignment and every relabeling. The model
// is written from the spec, and calls none of the program's code.
import random
import ./parse
import ./solve

type Condition { exponent: Int, weights: List<Int> }
type Question { multiplicities: List<Int>, conditions: List<Condition>, limit: Int }

// Particles are drawn from a few kinds, so that they're often interchangeable.
fn drawn_question(seed: Int) -> Question {
  var rng = random.new(seed)
  kinds = List.filled_by(2 + rng.below(4), _ => rng.below(4))
  multiplicity_of = List.filled_by(4, _ => 1 + rng.below(2))
  conditions = List.filled_by(rng.below(4), _ => {
    weight_of = List.filled_by(4, _ => rng.below(6) - 2)
    Condition { exponent: 1 + rng.below(3), weights: kinds.map(kind => weight_of[kind]) }
  })

  limit = 1 + rng.below([24, 6, 3, 2][kinds.size - 2])
  Question { multiplicities: kinds.map(kind => multiplicity_of[kind]), conditions, limit }
}

// Scaling the weights changes no answer, but a large scale makes the solver use wider integers.
fn Question.written(self, scale: Int) -> Text {
  var text = "limit {@limit}"
  for i, count in @multiplicities { text += "\nparticle p{i} multiplicity {count * scale}" }
  for condition in @conditions {
    text += "\nsum " + ["charges", "squares", "cubes"][condition.exponent - 1] + ":"
    for i, weight in condition.weights {
      sign = if weight < 0 { "-" } else { "+" }
      text += " {sign} {weight.abs() * scale} p{i}"
    }
  }

  text
}

fn Question.is_met(self, charges: [Int]) -> Bool {
  for condition in @conditions {
    var total = 0
    for i, charge in charges {
      total += @multiplicities[i] * condition.weights[i] * charge.pow(condition.exponent)
    }

    if total != 0 { return false }
  }

  charges.any(charge => charge != 0)
}

fn Question.can_swap(self, i: Int, j: Int) -> Bool {
  @multiplicities[i] == @multiplicities[j]
    and @conditions.all(condition => condition.weights[i] == condition.weights[j])
}

fn Question.every_solution(self) -> List<List<Int>> {
  choices = 2 * @limit + 1
  var solutions = List<List<Int>>()
  for code in 0..choices.pow(@multiplicities.size) {
    charges = List.filled_by(@multiplicities.size, i => code / choices.pow(i) % choices - @limit)
    if @is_met(charges) { solutions.push(charges) }
  }

  solutions.sorted()
}

// All that swaps and whole factors make of an assignment, within the limit.
fn Question.relatives(self, charges: List<Int>) -> List<List<Int>> {
  var seen = Set<List<Int>>(), pending = List<List<Int>>()
  for factor in -@limit..=@limit {
    scaled = charges.map(charge => charge * factor)
    if factor != 0 and largest(scaled) <= @limit { pending.push(scaled) }
  }

  while pending.pop() is some(next) {
    if seen.has(next) { continue }
    seen.add(next)
    for i in 0..next.size {
      for j in 0..i {
        if not @can_swap(i, j) { continue }
        var swapped = copy next
        swapped.swap(i, j)
        pending.push(swapped)
      }
    }
  }

  seen.keys()
}

fn largest(charges: [Int]) -> Int { charges.map(charge => charge.abs()).max() else 0 }

// The solver's catalog, with each particle's charge back where the question has it.
fn Question.catalog(self, scale: Int) -> List<List<Int>> {
  problem = parse.read_problem(@written(scale))
  :searched(entries) = solve.solve(problem) else {
    linear = Question { ..self, conditions: @conditions.filter(each => each.exponent == 1) }
    expect linear.conditions.size >= @multiplicities.size and linear.every_solution().is_empty()
    return []
  }

  columns =
    List.filled_by(@multiplicities.size, i => problem.names.find("p{i}") else panic("it's listed"))
  entries.map(entry => columns.map(column => entry.charges[column]))
}

test "each solution is a relative of exactly one listed assignment" (seed: u32) {
  set_time_limit(120s)
  question = drawn_question(seed)
  listed = question.catalog(1)
  expect listed.flat_map(charges => question.relatives(charges)).sorted()
    == question.every_solution()

  sizes = listed.map(largest)
  expect sizes.is_sorted() and sizes.all(size => 1 <= size <= question.limit)
  expect question.catalog(10.pow(9)) == listed
  expect question.catalog(3 * 10.pow(18)) == listed
}

// The determinant, by expansion along the first row.
fn determinant(rows: [List<Int>]) -> Int {
  first = rows.first() else return 1
  var total = 0
  for column, entry in first {
    minor = rows[1..].map(row => row[..column] + row[column + 1..])
    total += (-1).pow(column) * entry * determinant(minor)
  }

  total
}

test "everything is ruled out just if the linear sums are independent" (seed: u32) {
  var rng = random.new(seed)
  width = 1 + rng.below(4)
  rows = List.filled_by(width, _ => List.filled_by(width, _ => rng.below(5) - 2))

  // The squares leave every catalog empty, which mustn't be put down to the linear sums.
  squares = Condition { exponent: 2, weights: List.filled(width, 1) }
  conditions = rows.map(weights => Condition { exponent: 1, weights }) + [squares]
  question = Question { multiplicities: List.filled(width, 1), conditions, limit: 1 }
  outcome = solve.solve(parse.read_problem(question.written(1)))
  expect outcome == if determinant(rows) == 0 { :searched([]) } else { :ruled_out }
}
