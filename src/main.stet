// The command. It exits with 0 for any answer, even an empty one, with 1 for a mistake in the
// problem, and with 2 for a wrong option or a file that can't be read.
import cli
import io
import runtime
import system
import ./lattice
import ./parse { Mistake }
import ./problem { Positive }
import ./report
import ./solve

// Lists whole-number charges that cancel a problem's sums and meet its couplings, smallest first.
//
// A problem has lines like these:
//
//     limit 10
//     particle Q multiplicity 6 copies 3
//     particle e limit 3
//     scalar H
//     sum cubes
//     sum charges: Q + 2 e
//     sum squares: 1/6 Q - e
//     allow: Q + e - H
//     forbid: e + e
//
// Each copy has its own charge. Each term of a sum is multiplied by its particle's multiplicity,
// and a scalar is in no sum. `allow` needs some choice of a copy for each term to total zero, and
// `forbid` needs that none does. A particle or a scalar with `limit N` has charges from -N to N,
// and the problem's limit still bounds them all.
data Options {
  file: cli.FileOrDash,  // the problem, or - for standard input
  limit: Positive?,      // search charges from -N to N, in place of the problem's limit
}

Options is cli.Cli { file as "FILE", limit as "-l --limit N" }

fn main() -> u8 {
  options = cli.read<Options>("charges") catch e { return cli.report(e) }
  bytes = (io.reader_or_stdin(options.file.path()).read_all()) catch e { return complain(2, "{e}") }
  text = bytes.utf8() else return complain(1, "the problem isn't UTF-8 text")
  max_charges = lattice.max_width(runtime.read(:memory_limit) else Int.max_value())
  problem = parse.read_problem(text, options.limit, max_charges) catch e {
    return complain(1, described(e))
  }

  report.write(problem, solve.solve(problem), line => Console.print(line))
  0
}

fn described(mistake: Mistake) -> Text {
  place = mistake.place else return mistake.message
  "line {place.line}, column {place.column}: {mistake.message}"
}

fn complain(exit_code: u8, message: Str) -> u8 {
  io.report(exit_code, "charges: {system.unquoted_line(message)}")
}
