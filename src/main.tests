// These tests run the real main on a simulated machine.
import server/scenarios { CommandResult, run_command, write_file }

const triangles = "limit 13\nparticle leg copies 2\nparticle χ\nsum squares: leg - χ\n"

const standard_model_sums = """
  sum charges: Q + u + d
  sum charges: Q + L
  sum charges: 1/36 Q + 4/9 u + 1/9 d + 1/4 L + e
  sum charges
  sum squares: 1/6 Q - 2/3 u + 1/3 d - 1/2 L + e
  sum cubes
  """

// Each test that uses these adds its own neutrinos.
const three_tight_families = """
  particle Q multiplicity 6 copies 3 limit 1
  particle u multiplicity 3 copies 3 limit 1
  particle d multiplicity 3 copies 3 limit 1
  particle L multiplicity 2 copies 3 limit 1
  particle e copies 3 limit 1
  """

const higgs_couplings = """
  allow: Q + u + H
  allow: Q + d - H
  allow: L + e - H
  """

fn with_tool(scene: fn()) {
  scenarios.run(main, autostart: false, files: [("triangles", triangles)], scene)
}

fn printed(text: Str) -> CommandResult { CommandResult { stdout: "{text}\n" } }

fn refused(exit_code: u8, message: Str) -> CommandResult {
  CommandResult { exit_code, stderr: "charges: {message}\n" }
}

test "prints a catalog for a file or for standard input" with scenarios {
  catalog = """
    6 assignments with charges from -5 to 5:
    size  leg.1  leg.2   χ
       1      1      0  -1
       1      1      0   1
       5      4     -3  -5
       5      4     -3   5
       5      4      3  -5
       5      4      3   5
    """
  with_tool(() => {
    expect run_command("triangles --limit 5") == printed(catalog)
    expect run_command("-", input: triangles.replace("13", "5")) == printed(catalog)
  })
}

test "a comment doesn't hide the sum on the next line" with scenarios {
  problem = "particle x copies 2  # a pair" + each("\n", "\r", "\u{2028}") + "sum charges"
  with_tool(() => {
    expect run_command("- -l 1", input: problem)
      == printed("1 assignment with charges from -1 to 1:\nsize  x.1  x.2\n   1    1   -1")
  })
}

test "a file may have a byte-order mark, mixed line breaks and none at its end" with scenarios {
  problem =
    "\u{feff}particle x copies 2 # legs\rparticle z\r\nsum squares: x - z # right angle\rforbid: x"
  catalog = """
    4 assignments with charges from -5 to 5:
    size  x.1  x.2   z
       5    4   -3  -5
       5    4   -3   5
       5    4    3  -5
       5    4    3   5
    """
  with_tool(() => {
    write_file("in/triangles.txt", problem)
    expect run_command("in/triangles.txt -l 5") == printed(catalog)
  })
}

test "an empty search is empty only within the limit" with scenarios {
  problem = "particle a\nparticle b multiplicity 10\nsum charges"
  with_tool(() => {
    expect run_command("- -l 9", input: problem)
      == printed("No assignments with charges from -9 to 9. Larger charges weren't searched.")
    expect run_command("- -l 10", input: problem)
      == printed("1 assignment with charges from -10 to 10:\nsize    a    b\n  10   10   -1")
  })
}

test "linear sums can rule out every size" with scenarios {
  with_tool(() => {
    expect run_command("- -l 9", input: "particle a\nparticle b\nsum charges\nsum charges: a - b")
      == printed("No assignments of any size: the linear sums force every charge to be zero.")
  })
}

test "scalars have columns, and count toward the size and the sign" with scenarios {
  problem = "limit 1\nscalar S\nparticle x copies 2\nscalar T\nsum charges\n"
  catalog = """
    9 assignments with charges from -1 to 1:
    size   S  x.1  x.2   T
       1   0    0    0   1
       1   1    0    0   0
       1   0    1   -1   0
       1   1    0    0  -1
       1   1    0    0   1
       1   0    1   -1   1
       1   1    1   -1   0
       1   1    1   -1  -1
       1   1    1   -1   1
    """
  with_tool(() => { expect run_command("-", input: problem) == printed(catalog) })
}

test "linear sums can't force a scalar to zero, or name one" with scenarios {
  problem = "limit 5\nparticle a\nscalar H\nsum charges"
  with_tool(() => {
    expect run_command("-", input: problem)
      == printed("1 assignment with charges from -5 to 5:\nsize   a   H\n   1   0   1")
    expect run_command("-", input: problem + ": a + H\n")
      == refused(1, "line 4, column 18: H is a scalar, so it can't be in a sum")
  })
}

test "forbidding a bare mass leaves the chiral sets" with scenarios {
  problem = """
    limit 20
    particle x copies 5
    sum charges
    sum cubes
    forbid: x + x
    """
  catalog = """
    3 assignments with charges from -20 to 20:
    size  x.1  x.2  x.3  x.4  x.5
       9    9    5    1   -7   -8
      10   10    4    2   -7   -9
      20   20   14    1  -17  -18
    """
  with_tool(() => { expect run_command("-", input: problem) == printed(catalog) })
}

test "a Higgs takes the charge that its couplings allow" with scenarios {
  problem = """
    limit 4
    particle Q multiplicity 6
    particle u multiplicity 3
    particle d multiplicity 3
    particle L multiplicity 2
    particle e
    particle N
    scalar H
    {standard_model_sums}
    {higgs_couplings}
    forbid: N + N
    """
  catalog = """
    4 assignments with charges from -4 to 4:
    size   Q   u   d   L   e   N   H
       1   0   1  -1   0  -1   1  -1
       3   1  -1  -1  -3   3   3   0
       4   1  -2   0  -3   4   2   1
       4   1   0  -2  -3   2   4  -1
    """
  with_tool(() => { expect run_command("-", input: problem) == printed(catalog) })
}

test "a coupling chooses among copies, and takes fractions" with scenarios {
  problem = """
    limit 10
    particle N copies 3
    particle f multiplicity 3
    scalar S
    sum charges
    sum cubes
    allow: N + N + S
    forbid: 1/2 N + 1/2 f
    """
  catalog = """
    3 assignments with charges from -10 to 10:
    size  N.1  N.2  N.3    f    S
       5    5   -4   -4    1   -1
       8    5   -4   -4    1    8
      10    5   -4   -4    1  -10
    """
  with_tool(() => { expect run_command("-", input: problem) == printed(catalog) })
}

test "a particle that a coupling names isn't swapped with others" with scenarios {
  problem = """
    limit 2
    particle a
    particle b
    particle c
    sum charges
    forbid: b
    """
  catalog = """
    3 assignments with charges from -2 to 2:
    size   a   c   b
       1   1   0  -1
       2   1   1  -2
       2   2  -1  -1
    """
  with_tool(() => { expect run_command("-", input: problem) == printed(catalog) })
}

test "only the linear sums rule out every size, whatever the couplings" with scenarios {
  with_tool(() => {
    expect run_command(
      "-",
      input: "limit 5\nparticle a\nparticle b multiplicity 2\nsum charges\nallow: a + b\n",
    ) == printed("No assignments with charges from -5 to 5. Larger charges weren't searched.")
    expect run_command(
      "-",
      input: "limit 5\nparticle a\nparticle b\nsum charges\nsum charges: a - b\nforbid: a\n",
    ) == printed("No assignments of any size: the linear sums force every charge to be zero.")
  })
}

test "a particle's limit drops the assignments beyond it" with scenarios {
  problem = """
    limit 4
    particle Q multiplicity 6
    particle u multiplicity 3
    particle d multiplicity 3
    particle L multiplicity 2
    particle e limit 3
    particle N
    {standard_model_sums}
    """
  catalog = """
    3 assignments with charges from -4 to 4 (e from -3 to 3):
    size   Q   u   d   L   e   N
       1   0   1  -1   0  -1   1
       3   1  -1  -1  -3   3   3
       4   1   0  -2  -3   2   4
    """
  with_tool(() => { expect run_command("-", input: problem) == printed(catalog) })
}

test "--limit replaces only the problem's limit, and only lower ones are named" with scenarios {
  problem = """
    limit 10
    particle f limit 1 multiplicity 3
    particle N copies 3 limit 12
    scalar S limit 8
    sum charges
    sum cubes
    allow: N + N + S
    forbid: N + f
    """
  rows = """
    size   f  N.1  N.2  N.3   S
       5   1    5   -4   -4  -1
       8   1    5   -4   -4   8
    """
  with_tool(() => {
    expect run_command("-", input: problem) == printed(
      "2 assignments with charges from -10 to 10 (f from -1 to 1, S from -8 to 8):\n{rows}"
    )
    reordered = problem.replace("limit 1 multiplicity 3", "multiplicity 3 limit 1")
    expect run_command("- --limit 8", input: reordered)
      == printed("2 assignments with charges from -8 to 8 (f from -1 to 1):\n{rows}")
  })
}

test "an empty search names a particle's limit, unless every size is ruled out" with scenarios {
  with_tool(() => {
    expect run_command(
      "-",
      input: "limit 20\nparticle x copies 5 limit 8\nsum charges\nsum cubes\nforbid: x + x\n",
    )
      == printed(
        "No assignments with charges from -20 to 20 (x from -8 to 8). Larger charges weren't searched."
      )
    expect run_command(
      "-",
      input: "limit 5\nparticle a limit 1\nparticle b multiplicity 2\nsum charges: a + b\nsum charges: a - b\n",
    ) == printed("No assignments of any size: the linear sums force every charge to be zero.")
  })
}

test "interchangeable particles may have equal limits with another between them" with scenarios {
  problem = """
    limit 4
    particle a limit 1
    particle b
    particle c limit 1
    particle d limit 3
    sum charges
    sum cubes
    """
  catalog = """
    4 assignments with charges from -4 to 4 (a from -1 to 1, c from -1 to 1, d from -3 to 3):
    size   a   b   c   d
       1   1   0   0  -1
       1   1   1  -1  -1
       2   1   2  -1  -2
       3   1   3  -1  -3
    """
  with_tool(() => { expect run_command("-", input: problem) == printed(catalog) })
}

test "the largest charges fit beside a tight limit, and widen the columns" with scenarios {
  problem = """
    limit 9223372036854775807
    particle a
    particle b
    particle c limit 1
    sum charges: a + b
    sum charges: a - 9223372036854775807 c
    sum cubes: a + b
    """
  catalog = """
    1 assignment with charges from -9223372036854775807 to 9223372036854775807 (c from -1 to 1):
                    size                     a                     b                     c
     9223372036854775807   9223372036854775807  -9223372036854775807                     1
    """
  with_tool(() => { expect run_command("-", input: problem) == printed(catalog) })
}

test "neutrinos may range widely while three families stay small" with scenarios {
  problem = """
    limit 100
    {three_tight_families}
    particle N copies 3
    {standard_model_sums}
    forbid: N + N
    """
  catalog = """
    8 assignments with charges from -100 to 100 (Q from -1 to 1, u from -1 to 1, d from -1 to 1, L from -1 to 1, e from -1 to 1):
    size  Q.1  Q.2  Q.3  u.1  u.2  u.3  d.1  d.2  d.3  L.1  L.2  L.3  e.1  e.2  e.3  N.1  N.2  N.3
       1    0    0    0    1    1    1   -1   -1   -1    0    0    0   -1   -1   -1    1    1    1
       1    1    0    0    0    0   -1    0    0   -1   -1   -1   -1    1    1    1    1    1    1
       1    1    0   -1    1    1    1   -1   -1   -1    1    0   -1   -1   -1   -1    1    1    1
       1    1    1   -1    1   -1   -1    1   -1   -1   -1   -1   -1    1    1    1    1    1    1
       5    0    0    0    1    1    1   -1   -1   -1    0    0    0   -1   -1   -1    4    4   -5
       5    1    0    0    0    0   -1    0    0   -1   -1   -1   -1    1    1    1    4    4   -5
       5    1    0   -1    1    1    1   -1   -1   -1    1    0   -1   -1   -1   -1    4    4   -5
       5    1    1   -1    1   -1   -1    1   -1   -1   -1   -1   -1    1    1    1    4    4   -5
    """
  with_tool(() => { expect run_command("-", input: problem) == printed(catalog) })
}

test "wide neutrinos are as quick when they're listed first" with scenarios {
  problem = """
    limit 1000
    particle N copies 3
    {three_tight_families}
    {standard_model_sums}
    forbid: N + N
    """
  catalog = """
    8 assignments with charges from -1000 to 1000 (Q from -1 to 1, u from -1 to 1, d from -1 to 1, L from -1 to 1, e from -1 to 1):
    size  N.1  N.2  N.3  Q.1  Q.2  Q.3  u.1  u.2  u.3  d.1  d.2  d.3  L.1  L.2  L.3  e.1  e.2  e.3
       1    1    1    1    0    0    0    1    1    1   -1   -1   -1    0    0    0   -1   -1   -1
       1    1    1    1    1    0    0    0    0   -1    0    0   -1   -1   -1   -1    1    1    1
       1    1    1    1    1    0   -1    1    1    1   -1   -1   -1    1    0   -1   -1   -1   -1
       1    1    1    1    1    1   -1    1   -1   -1    1   -1   -1   -1   -1   -1    1    1    1
       5    5   -4   -4    0    0   -1    1    0    0    1    0    0    1    1    1   -1   -1   -1
       5    5   -4   -4    0    0    0   -1   -1   -1    1    1    1    0    0    0    1    1    1
       5    5   -4   -4    1    0   -1   -1   -1   -1    1    1    1    1    0   -1    1    1    1
       5    5   -4   -4    1   -1   -1    1    1   -1    1    1   -1    1    1    1   -1   -1   -1
    """
  with_tool(() => { expect run_command("-", input: problem) == printed(catalog) })
}

test "scalars that couplings fix don't slow a wide search" with scenarios {
  problem = """
    limit 300
    {three_tight_families}
    particle N copies 3
    scalar H
    scalar S
    {standard_model_sums}
    {higgs_couplings}
    allow: N + N + S
    forbid: N + N
    """
  catalog = """
    24 assignments with charges from -300 to 300 (Q from -1 to 1, u from -1 to 1, d from -1 to 1, L from -1 to 1, e from -1 to 1):
    size  Q.1  Q.2  Q.3  u.1  u.2  u.3  d.1  d.2  d.3  L.1  L.2  L.3  e.1  e.2  e.3  N.1  N.2  N.3    H    S
       2    1    0    0    0    0   -1    0    0   -1   -1   -1   -1    1    1    1    1    1    1    0   -2
       2    0    0    0    1    1    1   -1   -1   -1    0    0    0   -1   -1   -1    1    1    1   -1   -2
       2    1    0   -1    1    1    1   -1   -1   -1    1    0   -1   -1   -1   -1    1    1    1    0   -2
       2    1    0   -1    1    1    1   -1   -1   -1    1    0   -1   -1   -1   -1    1    1    1   -1   -2
       2    1    0   -1    1    1    1   -1   -1   -1    1    0   -1   -1   -1   -1    1    1    1   -2   -2
       2    1    1   -1    1   -1   -1    1   -1   -1   -1   -1   -1    1    1    1    1    1    1    0   -2
       5    1    0    0    0    0   -1    0    0   -1   -1   -1   -1    1    1    1    4    4   -5    0    1
       5    0    0    0    1    1    1   -1   -1   -1    0    0    0   -1   -1   -1    4    4   -5   -1    1
       5    1    0   -1    1    1    1   -1   -1   -1    1    0   -1   -1   -1   -1    4    4   -5    0    1
       5    1    0   -1    1    1    1   -1   -1   -1    1    0   -1   -1   -1   -1    4    4   -5   -1    1
       5    1    0   -1    1    1    1   -1   -1   -1    1    0   -1   -1   -1   -1    4    4   -5   -2    1
       5    1    1   -1    1   -1   -1    1   -1   -1   -1   -1   -1    1    1    1    4    4   -5    0    1
       8    1    0    0    0    0   -1    0    0   -1   -1   -1   -1    1    1    1    4    4   -5    0   -8
       8    0    0    0    1    1    1   -1   -1   -1    0    0    0   -1   -1   -1    4    4   -5   -1   -8
       8    1    0   -1    1    1    1   -1   -1   -1    1    0   -1   -1   -1   -1    4    4   -5    0   -8
       8    1    0   -1    1    1    1   -1   -1   -1    1    0   -1   -1   -1   -1    4    4   -5   -1   -8
       8    1    0   -1    1    1    1   -1   -1   -1    1    0   -1   -1   -1   -1    4    4   -5   -2   -8
       8    1    1   -1    1   -1   -1    1   -1   -1   -1   -1   -1    1    1    1    4    4   -5    0   -8
      10    1    0    0    0    0   -1    0    0   -1   -1   -1   -1    1    1    1    4    4   -5    0   10
      10    0    0    0    1    1    1   -1   -1   -1    0    0    0   -1   -1   -1    4    4   -5   -1   10
      10    1    0   -1    1    1    1   -1   -1   -1    1    0   -1   -1   -1   -1    4    4   -5    0   10
      10    1    0   -1    1    1    1   -1   -1   -1    1    0   -1   -1   -1   -1    4    4   -5   -1   10
      10    1    0   -1    1    1    1   -1   -1   -1    1    0   -1   -1   -1   -1    4    4   -5   -2   10
      10    1    1   -1    1   -1   -1    1   -1   -1   -1   -1   -1    1    1    1    4    4   -5    0   10
    """
  with_tool(() => { expect run_command("-", input: problem) == printed(catalog) })
}

test "a scalar may be fixed by another that's listed below it" with scenarios {
  problem = """
    limit 6
    scalar T
    scalar S
    particle a copies 2 limit 2
    sum charges: a
    allow: T - 3/2 S
    allow: S + a + a
    """
  catalog = """
    2 assignments with charges from -6 to 6 (a from -2 to 2):
    size   T   S  a.1  a.2
       1   0   0    1   -1
       3   3   2    1   -1
    """
  with_tool(() => { expect run_command("-", input: problem) == printed(catalog) })
}

test "two scalars may be fixed only together" with scenarios {
  problem = """
    limit 6
    particle a
    particle b multiplicity 2
    scalar S
    scalar T
    sum charges
    allow: a + S + T
    allow: b + S - T
    """
  catalog = """
    1 assignment with charges from -6 to 6:
    size   a   b   S   T
       4   4  -2  -1  -3
    """
  with_tool(() => { expect run_command("-", input: problem) == printed(catalog) })
}

test "either copy of a scalar may meet an allow" with scenarios {
  problem = "limit 2\nscalar S copies 2\nparticle a limit 1\nallow: 2 a + S\nforbid: S\n"
  catalog = """
    4 assignments with charges from -2 to 2 (a from -1 to 1):
    size  S.1  S.2   a
       2    2   -1  -1
       2    2    1  -1
       2    2   -2   1
       2    2    2  -1
    """
  with_tool(() => { expect run_command("-", input: problem) == printed(catalog) })
}

test "a particle's limit has to be 1 or more, and given once" with scenarios {
  with_tool(() => {
    expect run_command("-", input: "limit 4\nparticle a limit 0\n")
      == refused(1, "line 2, column 18: expected 1 or more")
    expect run_command("-", input: "limit 4\nparticle a\nscalar H limit 2 copies 2 limit 3\n")
      == refused(1, "line 3, column 27: `limit` is given twice")
  })
}

test "a weight in scientific notation is refused" with scenarios {
  message = "write the weight as a fraction or a whole number, not in scientific notation"
  with_tool(() => {
    expect run_command(
      "-",
      input: "limit 1000\nparticle Q\nparticle u\nparticle e\nsum charges\nsum charges: u + 1e-3 Q\n",
    ) == refused(1, "line 6, column 18: {message}")
    expect run_command(
      "-",
      input: "limit 3\nparticle Q\nparticle E\nsum charges\nforbid: Q+2E+3Q\n",
    ) == refused(1, "line 5, column 11: {message}")
  })
}

test "terms that only resemble scientific notation are read as terms" with scenarios {
  problem = """
    limit 5
    particle Q
    particle u
    particle e
    particle e3
    sum charges: Q + u + e
    sum charges: u+2e - 3Q
    allow: 1e-Q-3e3
    forbid: 2 e-3Q
    """
  catalog = """
    1 assignment with charges from -5 to 5:
    size   Q   u   e  e3
       5   1  -5   4   1
    """
  with_tool(() => { expect run_command("-", input: problem) == printed(catalog) })
}

test "names may have bars and subscripts, however they're typed" with scenarios {
  problem = """
    limit 2
    particle ν\u{304}
    particle ν₁ multiplicity 2
    particle \u{16b} multiplicity 3
    sum charges: ν\u{304} + ν₁
    sum charges: ν₁ + 2/3 u\u{304}
    """
  catalog = """
    1 assignment with charges from -2 to 2:
    size   ν\u{304}  ν₁   \u{16b}
       2   2  -1   1
    """
  with_tool(() => { expect run_command("-", input: problem) == printed(catalog) })
}

test "a name can't be listed again in another spelling" with scenarios {
  with_tool(() => {
    expect run_command("-", input: "limit 2\nparticle \u{16b}\nscalar u\u{304}\nsum charges\n")
      == refused(1, "line 3, column 8: there's already a particle named u\u{304}")
  })
}

test "a name that runs into another character is refused as a name" with scenarios {
  with_tool(() => {
    expect run_command("-", input: "limit 2\nparticle e^c\nparticle u\nsum charges\n")
      == refused(1, "line 2, column 11: a name can't contain `^` (U+005E)")
  })
}

test "each kind of failure has its message and its exit code" with scenarios {
  with_tool(() => {
    write_file("binary", [u8(0xff)])
    expect run_command("binary") == refused(1, "the problem isn't UTF-8 text")
    expect run_command("-", input: "") == refused(1, "there are no particles")
    expect run_command("-", input: "\nlimit 0")
      == refused(1, "line 2, column 7: expected 1 or more")
    expect run_command("x") == refused(2, "\"x\": no such file or folder")
    expect run_command("missing.txt") == refused(2, "\"missing.txt\": no such file or folder")
    expect run_command("triangles --limit 0").exit_code == 2
  })
}
