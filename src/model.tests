// Compares what the program prints for a problem file with a slow model that tries every assignment
// and every relabeling. The model is written from the spec, and calls none of the program's code.
import random { Rng }
import ./parse
import ./report
import ./solve

type Species { multiplicity: Int = 1, copies: Int = 1, is_scalar: Bool = false, limit: Int? = none }
type Fraction { top: Int, bottom: Int = 1 }
type Term { species: Int, weight: Fraction }

// There's a weight for each species, or none for a sum that lists no terms.
type Condition { exponent: Int, weights: List<Fraction>? }

type Interaction { is_allowed: Bool, terms: List<Term> }

type Question {
  species: List<Species>,
  conditions: List<Condition> = [],
  interactions: List<Interaction> = [],
  limit: Int,
}

fn Question.weight(self, condition: Condition, species: Int) -> Fraction {
  if @species[species].is_scalar { return Fraction { top: 0 } }
  if condition.weights is some(weights) { weights[species] } else { Fraction { top: 1 } }
}

// The species that each unknown charge belongs to.
fn Question.owners(self) -> List<Int> {
  var owners = List<Int>()
  for i, species in @species { owners.grow_by(species.copies, i) }
  owners
}

// Draws a question about `width` charges. Its species come in a few kinds, so that they're often
// interchangeable, even if one's weight is written as 1/2 and another's as 2/4.
fn drawn_question(edit rng: Rng, width: Int, condition_count: Int, limit: Int) -> Question {
  multiplicity_of = List.filled_by(4, _ => 1 + rng.below(3))
  var question = Question { species: [], limit }, kinds = List<Int>(), left = width
  while left > 0 {
    kind = rng.below(4)
    copies = if rng.below(2) == 0 { 1 } else { 1 + rng.below(min(left, 4)) }
    question.species.push(Species { multiplicity: multiplicity_of[kind], copies })
    kinds.push(kind)
    left -= copies
  }

  for _ in 0..condition_count {
    weight_of =
      List.filled_by(4, _ => Fraction { top: rng.below(6) - 2, bottom: max(1, rng.below(4)) })
    weights = kinds.map(kind => weight_of[kind].unreduced(1 + rng.below(2)))
    question.conditions.push(Condition {
      exponent: 1 + rng.below(3),
      weights: if rng.below(4) == 0 { none } else { weights },
    })
  }

  question
}

fn Fraction.unreduced(self, factor: Int) -> Fraction {
  Fraction { top: @top * factor, bottom: @bottom * factor }
}

// Adds a sum that some drawn charges cancel, since drawn sums seldom have large solutions.
fn Question.plant_solution(edit self, edit rng: Rng) {
  exponent = 1 + rng.below(3)
  var totals = List.filled(@species.size, 0)
  for owner in @owners() {
    charge = rng.below(2 * @limit + 1) - @limit
    totals[owner] += @species[owner].multiplicity * charge.pow(exponent)
  }

  var weights = List.filled_by(totals.size, _ => Fraction { top: 1 + rng.below(3) }), rest = 0
  for i in 1..totals.size { rest += weights[i].top * totals[i] }
  if totals[0] != 0 and rest != 0 {
    weights[0] = Fraction { top: -rest * totals[0].sign(), bottom: totals[0].abs() }
  }

  @conditions.push(Condition { exponent, weights })
}

// Puts a scalar anywhere among the species.
fn Question.add_scalar(edit self, edit rng: Rng, copies: Int) {
  at = rng.below(@species.size + 1)
  @species.insert(at, Species { copies, is_scalar: true })
  for edit condition in @conditions {
    if edit condition.weights is some(weights) { weights.insert(at, Fraction { top: 0 }) }
  }
}

// Adds a coupling of one to four terms, which may repeat a species or have a weight of zero.
fn Question.add_interaction(edit self, edit rng: Rng) {
  terms = List.filled_by(1 + rng.below(4), _ => Term {
    species: rng.below(@species.size),
    weight: Fraction {
      top: [1, 1, 1, -1, -1, 2, -3, 0][rng.below(8)],
      bottom: [1, 1, 1, 1, 2, 3][rng.below(6)],
    },
  })

  @interactions.push(Interaction { is_allowed: rng.below(2) == 0, terms })
}

// Gives most species a limit of their own, which may be at or above the question's.
fn Question.add_limits(edit self, edit rng: Rng) {
  for edit species in @species {
    if rng.below(4) > 0 { species.limit = 1 + rng.below(@limit + 1) }
  }
}

// Scaling the multiplicities and the weights changes no answer, but a large scale makes the solver
// use wider integers.
fn Question.scaled(self, scale: Int) -> Question {
  var scaled = copy self
  for edit species in scaled.species { species.multiplicity *= scale }
  for edit condition in scaled.conditions {
    if edit condition.weights is some(weights) {
      for edit weight in weights { weight.top *= scale }
    }
  }

  for edit interaction in scaled.interactions {
    for edit term in interaction.terms { term.weight.top *= scale }
  }

  scaled
}

// Writes the problem file, in one of the many ways that mean the same.
fn Question.written(self, edit rng: Rng) -> Text {
  var lines = List<Text>()
  for i, species in @species {
    var options = List<Text>()
    for (word, count) in [("multiplicity", species.multiplicity), ("copies", species.copies)] {
      if species.is_scalar and word == "multiplicity" { continue }
      if count > 1 or rng.below(2) == 0 { options.push(" {word} {count}") }
    }

    if species.limit is some(limit) { options.push(" limit {limit}") }
    rng.shuffle(edit options)
    keyword = if species.is_scalar { "scalar" } else { "particle" }
    lines.push("{keyword} p{i}" + options.join(""))
  }

  for condition in @conditions {
    heading = "sum " + ["charges", "squares", "cubes"][condition.exponent - 1]
    if condition.weights is some(weights) {
      terms = List
        .filled_by(weights.size, i => Term { species: i, weight: weights[i] })
        .filter(term => not @species[term.species].is_scalar)
      lines.push("{heading}: {written_terms(terms, edit rng, may_omit_zeros: true)}")
    } else {
      lines.insert(rng.below(lines.size + 1), heading)
    }
  }

  for interaction in @interactions {
    keyword = if interaction.is_allowed { "allow" } else { "forbid" }
    lines.push("{keyword}: {written_terms(interaction.terms, edit rng)}")
  }

  lines.insert(rng.below(lines.size + 1), "limit {@limit}")
  lines.map(line => line + drawn_gap(edit rng)).join("")
}

// What may come between two lines: comments and blank lines, ended by any of the line breaks that
// Unicode calls mandatory.
fn drawn_gap(edit rng: Rng) -> Text {
  comments = ["", " ", "#", " # sum squares", "\t# ν's \"weight\" # 1/2 \\"]
  breaks = ["\n", "\r\n", "\r", "\u{b}", "\u{c}", "\u{85}", "\u{2028}", "\u{2029}"]
  var gap = ""
  for _ in 0..=rng.below(2) {
    gap += comments[rng.below(comments.size)] + breaks[rng.below(breaks.size)]
  }

  gap
}

fn written_terms(given: [Term], edit rng: Rng, may_omit_zeros: Bool = false) -> Text {
  var terms = List<Text>()
  for Term { species, weight } in given {
    is_brief = rng.below(2) == 0
    if may_omit_zeros and is_brief and weight.top == 0 and not terms.is_empty() { continue }
    number = match (weight.top.abs(), weight.bottom) {
      (1, 1) if is_brief => ""
      (top, 1) => "{top}"
      (top, bottom) => "{top}/{bottom}"
    }

    sign = if weight.top < 0 { "-" } else { "+" }
    terms.push("{sign} {number} p{species}")
  }

  rng.shuffle(edit terms)
  terms.join(" ").trim_prefix("+")
}

// What each charge's power is multiplied by, once the sum is multiplied by all its denominators.
fn Question.factors(self, condition: Condition) -> List<Int> {
  var product = 1
  for i in 0..@species.size { product *= @weight(condition, i).bottom }
  @owners().map(owner => {
    weight = @weight(condition, owner)
    product / weight.bottom * weight.top * @species[owner].multiplicity
  })
}

fn adds_to_zero(factors: [Int], exponent: Int, charges: [Int]) -> Bool {
  var total = 0
  for i, charge in charges { total += factors[i] * charge.pow(exponent) }
  total == 0
}

// Tries each copy for each of the terms, and adds it to the fraction so far.
fn has_zero_choice(terms: [Term], owners: [Int], charges: [Int], so_far: Fraction) -> Bool {
  term = terms.first() else return so_far.top == 0
  for i, owner in owners {
    if owner != term.species { continue }
    total = Fraction {
      top: so_far.top * term.weight.bottom + term.weight.top * charges[i] * so_far.bottom,
      bottom: so_far.bottom * term.weight.bottom,
    }

    if has_zero_choice(terms[1..], owners, charges, total) { return true }
  }

  false
}

fn Question.meets_interactions(self, charges: [Int]) -> Bool {
  @interactions.all(
    each => has_zero_choice(each.terms, @owners(), charges, Fraction { top: 0 }) == each.is_allowed
  )
}

fn Question.is_within_own_limits(self, charges: [Int]) -> Bool {
  every i, owner in @owners() {
    not (@species[owner].limit is some(limit) and charges[i].abs() > limit)
  }
}

// Counts through all the assignments within the limits, in dictionary order.
fn Question.every_solution(self) -> List<List<Int>> {
  sums = @conditions.map(condition => (@factors(condition), condition.exponent))
  var charges = List.filled(@owners().size, -@limit), solutions = List<List<Int>>()
  loop {
    is_met = sums.all(((factors, exponent)) => adds_to_zero(factors, exponent, charges))
      and @is_within_own_limits(charges)
      and @meets_interactions(charges)
    if is_met and charges.any(charge => charge != 0) { solutions.push(charges) }

    next = charges.find_last_where(charge => charge < @limit) else return solutions
    charges[next] += 1
    for later in next + 1..charges.size { charges[later] = -@limit }
  }
}

fn Question.is_singled_out(self, species: Int) -> Bool {
  @species[species].is_scalar
    or @interactions.any(each => each.terms.any(term => term.species == species))
}

fn Question.are_alike(self, a: Int, b: Int) -> Bool {
  if @is_singled_out(a) or @is_singled_out(b) { return a == b }
  @species[a].multiplicity == @species[b].multiplicity and @conditions.all(condition => {
    (first, second) = (@weight(condition, a), @weight(condition, b))
    first.top * second.bottom == second.top * first.bottom
  })
}

// The pairs of charges that may trade places.
fn Question.swaps(self) -> List<(Int, Int)> {
  owners = @owners()
  var swaps = List<(Int, Int)>()
  for i in 0..owners.size {
    for j in 0..i {
      if @are_alike(owners[i], owners[j]) { swaps.push((i, j)) }
    }
  }

  swaps
}

// All that swaps and whole factors make of an assignment, within the limit.
fn relatives(charges: [Int], swaps: [(Int, Int)], limit: Int) -> List<List<Int>> {
  var seen = Set<List<Int>>(), pending = List<List<Int>>()
  for factor in 1..=limit / largest(charges) {
    for sign in [1, -1] { pending.push(charges.map(charge => charge * factor * sign)) }
  }

  while pending.pop() is some(next) {
    if seen.has(next) { continue }
    seen.add(next)
    for (i, j) in swaps {
      var swapped = copy next
      swapped.swap(i, j)
      pending.push(swapped)
    }
  }

  seen.keys()
}

fn largest(charges: [Int]) -> Int { charges.map(charge => charge.abs()).max() else 0 }

fn Question.names(self) -> List<Text> {
  var names = List<Text>()
  for i, species in @species {
    for number in 1..=species.copies {
      names.push(if species.copies == 1 { "p{i}" } else { "p{i}.{number}" })
    }
  }

  names
}

// The printed catalog, with each charge back where the question has it.
fn Question.catalog(self, edit rng: Rng, scale: Int = 1) -> List<List<Int>> {
  problem = parse.read_problem(@scaled(scale).written(edit rng))
  var lines = List<Text>()
  report.write(problem, solve.solve(problem), line => lines.push(line))

  if lines[0].starts_with("No assignments of any size") {
    linear = Question {
      ..self,
      conditions: @conditions.filter(each => each.exponent == 1),
      interactions: [],
    }

    expect linear.conditions.size >= @owners().size and linear.every_solution().is_empty()
  }

  if lines.size == 1 { return [] }
  headings = lines[1].words().list()
  rows = lines[2..].map(line => line.words().map(word => word.to_int() else panic("it's a number")))
  expect lines[0].starts_with("{rows.size.with_commas()} assignment")
  expect rows.all(row => row.size == headings.size and row[0] == largest(row[1..]))
  expect rows.map(row => (row[0], row[1..].sum(charge => charge.abs()), row)).is_sorted()

  columns = @names().map(name => headings.find(name) else panic("each charge has a column"))
  expect headings.size == columns.size + 1
  listed = rows.map(row => columns.map(column => row[column]))

  // No other form of a row that has its size and is within the limits is later in dictionary order.
  (swaps, in_column_order) = (@swaps(), headings[1..].filter_map(name => @names().find(name)))
  for i, charges in listed {
    forms = relatives(charges, swaps, largest(charges)).filter(form => @is_within_own_limits(form))
    expect forms.map(form => in_column_order.map(at => form[at])).max() == rows[i][1..]
  }

  listed
}

// Each solution has to be a relative of exactly one listed assignment.
fn Question.expect_matches(self, listed: [List<Int>]) {
  expect listed.all(charges => 1 <= largest(charges) <= @limit)
  expect listed.all(charges => @is_within_own_limits(charges))
  swaps = @swaps()
  all_relatives = listed.flat_map(charges => relatives(charges, swaps, @limit))
  expect all_relatives.filter(charges => @is_within_own_limits(charges)).sorted()
    == @every_solution()
}

test "small problems match the model, in integers of every width" (seed: u32) {
  set_time_limit(120s)
  var rng = random.new(seed)
  width = 1 + rng.below(5)
  (condition_count, limit) = (rng.below(4), 1 + rng.below([99, 24, 6, 3, 2][width - 1]))
  question = drawn_question(edit rng, width, condition_count, limit)
  listed = question.catalog(edit rng)
  question.expect_matches(listed)
  expect question.catalog(edit rng, 10.pow(9)) == listed
  expect question.catalog(edit rng, Int.max_value() / 6) == listed
}

test "problems with six to nine charges match the model" (seed: u32) {
  set_time_limit(120s)
  var rng = random.new(seed)
  (width, limit) = [(6, 3), (7, 2), (8, 1), (9, 1)][rng.below(4)]
  condition_count = 1 + rng.below(3)
  var question = drawn_question(edit rng, width, condition_count, limit)
  question.plant_solution(edit rng)
  question.expect_matches(question.catalog(edit rng))
}

// Draws a question about two to six charges, of which up to three are scalars'.
fn drawn_with_scalars(edit rng: Rng) -> Question {
  width = 2 + rng.below(5)
  var left = rng.below(min(width, 4))
  (condition_count, limit) = (rng.below(3), 1 + rng.below([24, 6, 3, 2, 2][width - 2]))
  var question = drawn_question(edit rng, width - left, condition_count, limit)
  while left > 0 {
    copies = 1 + rng.below(left)
    question.add_scalar(edit rng, copies)
    left -= copies
  }

  question
}

test "problems with scalars match the model" (seed: u32) {
  set_time_limit(120s)
  var rng = random.new(seed)
  question = drawn_with_scalars(edit rng)
  question.expect_matches(question.catalog(edit rng))
}

test "problems with couplings match the model, in integers of every width" (seed: u32) {
  set_time_limit(120s)
  var rng = random.new(seed)
  var question = drawn_with_scalars(edit rng)
  for _ in 0..=rng.below(3) { question.add_interaction(edit rng) }
  listed = question.catalog(edit rng)
  question.expect_matches(listed)
  expect question.catalog(edit rng, Int.max_value() / 6) == listed
}

test "problems with particles' own limits match the model" (seed: u32) {
  set_time_limit(120s)
  var rng = random.new(seed)
  var question = drawn_with_scalars(edit rng)
  for _ in 0..rng.below(2) { question.add_interaction(edit rng) }
  question.add_limits(edit rng)
  listed = question.catalog(edit rng)
  question.expect_matches(listed)
  expect question.catalog(edit rng, Int.max_value() / 6) == listed
}

test "interchangeable particles with different limits match the model" (seed: u32) {
  set_time_limit(120s)
  var rng = random.new(seed)
  (width, limit) = [(2, 20), (3, 8), (4, 4), (5, 3)][rng.below(4)]
  var question = Question { species: [], limit }
  while question.owners().size < width {
    copies = 1 + rng.below(min(width - question.owners().size, 2))
    question.species.push(Species { multiplicity: if rng.below(5) == 0 { 2 } else { 1 }, copies })
  }

  for exponent in [1, 3] {
    if rng.below(2) == 0 {
      question.conditions.push(Condition { exponent, weights: none })
    }
  }

  question.add_limits(edit rng)
  question.expect_matches(question.catalog(edit rng))
}

// From a limit of 16 roots are found by bisection, and from 256 a core's piece has several values.
test "problems with large limits match the model" (seed: u32) {
  set_time_limit(120s)
  var rng = random.new(seed)
  (width, limit) = if rng.below(2) == 0 {
    (2, 200 + rng.below(201))
  } else {
    (3, 16 + rng.below(25))
  }

  var question = drawn_question(edit rng, width, 0, limit)
  question.plant_solution(edit rng)
  question.expect_matches(question.catalog(edit rng))
}

// The determinant, by expansion along the first row.
fn determinant(rows: [List<Int>]) -> Int {
  first = rows.first() else return 1
  var total = 0
  for column, entry in first {
    minor = rows[1..].map(row => row[..column] + row[column + 1..])
    total += (-1).pow(column) * entry * determinant(minor)
  }

  total
}

test "everything is ruled out just if the linear sums are independent" (seed: u32) {
  var rng = random.new(seed)
  width = 1 + rng.below(4)
  rows = List.filled_by(width, _ => List.filled_by(width, _ => rng.below(5) - 2))

  // The squares leave every catalog empty, which mustn't be put down to the linear sums.
  linear = rows.map(row => Condition { exponent: 1, weights: row.map(top => Fraction { top }) })
  conditions = linear + [Condition { exponent: 2, weights: none }]
  var question = Question { species: List.filled(width, Species {}), conditions, limit: 1 }

  // Couplings have no say in it.
  for _ in 0..rng.below(4) { question.add_interaction(edit rng) }
  outcome = solve.solve(parse.read_problem(question.written(edit rng)))
  expect outcome == if determinant(rows) == 0 { :searched([]) } else { :ruled_out }
}
