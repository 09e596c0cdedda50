// Checks what the search found, and puts it in order.
import ./cancel
import ./problem { Problem }
import ./standard

// An assignment. Entries are ordered by their fields: `size`, which is the largest magnitude of a
// charge, then the total of the magnitudes, and then the charges themselves.
pub data Entry { size: Int, total: i128, charges: List<Int> }

pub Entry is Ordered

// What has to be true of an assignment in the catalog.
pub spec fn is_answer(problem: Problem, charges: [Int]) -> Bool {
  charges.size == problem.width()
    and every charge in charges { -problem.limit <= charge <= problem.limit }
    and every sum in problem.sums { cancel.is_zero(sum, charges) }
    and standard.is_standard(problem, charges)
}

// Panics if an assignment is wrong or repeated, as that's a bug in the search.
pub fn compile(problem: Problem, take found: List<List<Int>>) -> List<Entry> {
  claim every entry in result { is_answer(problem, entry.charges) }

  var entries = List<Entry>()
  for charges in take found { entries.push(checked_entry(problem, charges)) }
  entries.sort()
  if any i in 1..entries.size { entries[i - 1] == entries[i] } {
    panic("the search found an assignment twice")
  }

  entries
}

fn checked_entry(problem: Problem, take charges: List<Int>) -> Entry {
  claim is_answer(problem, result.charges)

  if not passes(problem, charges) { panic("the search found a wrong assignment") }
  var size = 0, total: i128 = 0
  for charge in charges {
    size = max(size, charge.abs())
    total += charge.abs()
  }

  Entry { size, total, charges }
}

fn passes(problem: Problem, charges: [Int]) -> Bool {
  claim result == is_answer(problem, charges)

  charges.size == problem.width()
    and charges.all(charge => -problem.limit <= charge <= problem.limit)
    and problem.sums.all(sum => cancel.cancels(sum, charges))
    and standard.is_standard(problem, charges)
}
