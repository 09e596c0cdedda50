// Checks what the search found, and puts it in order.
import ./cancel
import ./problem { Problem }
import ./span { Point }
import ./standard

// An assignment. Entries are ordered by their fields: `size`, which is the largest magnitude of a
// charge, then the total of the magnitudes, and then the charges themselves.
pub type Entry { pub readonly size: Int, total: i128, pub readonly charges: List<Int> }
  claim @size == largest(@charges), @total == @charges.sum(magnitude)

pub Entry is Ordered

spec fn magnitude(charge: Int) -> Int { max(charge, -charge) }

spec fn largest(charges: [Int]) -> Int {
  last = charges.last() else return 0
  max(largest(charges[..charges.size - 1]), magnitude(last))
}

// Every entry answers the problem, the smallest come first, and no two are equivalent.
pub spec fn is_sound(problem: Problem, entries: [Entry]) -> Bool {
  every entry in entries { is_answer(problem, entry.charges) } and every j, later in entries {
    every i in 0..j {
      largest(entries[i].charges) <= largest(later.charges)
        and not standard.are_equivalent(problem, entries[i].charges, later.charges)
    }
  }
}

// Every solution within the limits that meets the couplings, in any form, is equivalent to an
// entry.
pub spec fn is_complete(problem: Problem, entries: [Entry]) -> Bool {
  every solution: Point {
    if cancel.is_solution(problem, solution.entries)
        and problem.has_couplings_met(solution.entries) {
      has_equivalent(problem, entries, solution.entries)
    }
  }
}

spec fn has_equivalent(problem: Problem, entries: [Entry], charges: [Int]) -> Bool {
  any entry in entries { standard.are_equivalent(problem, charges, entry.charges) }
}

spec fn lists(entries: [Entry], charges: [Int]) -> Bool {
  any entry in entries { entry.charges == charges }
}

pub spec fn has_every_answer(problem: Problem, entries: [Entry]) -> Bool {
  every answer: Point {
    if is_answer(problem, answer.entries) { lists(entries, answer.entries) }
  }
}

// The charges are within their limits, cancel every sum, meet every coupling, and are in standard
// form.
pub spec fn is_answer(problem: Problem, charges: [Int]) -> Bool {
  problem.is_within_limits(charges)
    and every sum in problem.sums { cancel.is_zero(sum, charges) }
    and problem.has_couplings_met(charges)
    and standard.has_standard_form(problem, charges)
}

// Panics if an assignment is wrong or repeated, as that's a bug in the search.
pub fn compile(problem: Problem, take found: List<List<Int>>) -> List<Entry> {
  claim is_sound(problem, result), result.size == old found.size
  claim every charges in old found { lists(result, charges) }

  var entries = List<Entry>()
  for done, charges in take found {
    invariant every i in 0..done { lists(entries, (old found)[i]) }

    entries.push(checked_entry(problem, charges))
  }

  entries.sort()
  if not every i in 1..entries.size { entries[i - 1] < entries[i] } {
    panic("the search found an assignment twice")
  }

  proof sound_if_rising(problem, entries)
  entries
}

fn checked_entry(problem: Problem, take charges: List<Int>) -> Entry {
  claim is_answer(problem, result.charges), result.charges == old charges

  if not passes(problem, charges) { panic("the search found a wrong assignment") }
  var size = 0, total: i128 = 0
  for charge in charges {
    size = max(size, charge.abs())
    total += charge.abs()
  }

  Entry { size, total, charges }
}

fn passes(problem: Problem, charges: [Int]) -> Bool {
  claim result == is_answer(problem, charges)

  problem.limits_accept(charges)
    and problem.sums.all(sum => cancel.cancels(sum, charges))
    and problem.couplings_accept(charges)
    and standard.is_standard(problem, charges)
}

pub proof fn answers_are_enough(problem: Problem, entries: [Entry]) {
  require has_every_answer(problem, entries)
  claim is_complete(problem, entries)

  prove every solution: Point {
    if cancel.is_solution(problem, solution.entries)
        and problem.has_couplings_met(solution.entries) {
      has_equivalent(problem, entries, solution.entries)
    }
  } by {
    standard.exists(problem, solution.entries)
    prove every form: Point {
      if standard.are_equivalent(problem, solution.entries, form.entries) {
        problem.has_couplings_met(form.entries)
      }
    } by {
      standard.couplings_agree(problem, solution.entries, form.entries)
    }
  }
}

proof fn sound_if_rising(problem: Problem, entries: [Entry]) {
  require every entry in entries { is_answer(problem, entry.charges) }
  require every i in 1..entries.size { entries[i - 1] < entries[i] }
  claim is_sound(problem, entries)

  prove every j, later in entries {
    every i in 0..j {
      largest(entries[i].charges) <= largest(later.charges)
        and not standard.are_equivalent(problem, entries[i].charges, later.charges)
    }
  } by {
    rises_between(entries, i, j)
    standard.is_unique(problem, entries[i].charges, later.charges)
  }
}

proof fn rises_between(entries: [Entry], first: Int, last: Int) {
  require 0 <= first < last < entries.size,
    every i in 1..entries.size { entries[i - 1] < entries[i] }
  claim entries[first] < entries[last]

  if first + 1 < last { rises_between(entries, first, last - 1) }
}
