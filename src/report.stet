// Words an outcome for the terminal.
import unicode
import ./catalog { Entry }
import ./problem { Problem }
import ./solve { Outcome }

// Passes the report to `print` a line at a time, since a catalog can have millions.
pub fn write(problem: Problem, outcome: Outcome, print: fn(Str)) {
  within = "with charges {range(problem.limit)}{tighter_ranges(problem)}"
  match outcome {
    :ruled_out =>
      print("No assignments of any size: the linear sums force every charge to be zero.")
    :searched([]) => print("No assignments {within}. Larger charges weren't searched.")
    :searched(entries) => {
      print("{entries.size.with_noun("assignment", "assignments")} {within}:")
      write_table(problem.names, entries, print)
    }
  }
}

fn range(limit: Int) -> Text { "from -{limit} to {limit}" }

// Names the particles whose limits are below the problem's, if there are any.
fn tighter_ranges(problem: Problem) -> Text {
  ranges = problem.particles.filter_map(particle => {
    own = try particle.limit
    if own < problem.limit { "{particle.name} {range(own)}" } else { none }
  })

  if ranges.is_empty() { "" } else { " ({ranges.join(", ")})" }
}

fn write_table(names: [Text], entries: [Entry], print: fn(Str)) {
  largest = entries.last() else return
  headings: List<Text> = ["size"] + names
  widths = headings.map(heading => max(unicode.display_width(heading), "-{largest.size}".size))
  print(List.filled_by(headings.size, i => unicode.pad_start(headings[i], widths[i])).join("  "))

  for entry in entries {
    var line = "{entry.size}".pad_start(widths[0])
    for i, charge in entry.charges { line += "{charge}".pad_start(widths[i + 1] + 2) }
    print(line)
  }
}
