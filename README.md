# Charges That Cancel

A theorist who proposes a new U(1) force has to give each particle a charge, so that certain sums of
the charges, their squares and their cubes are zero. `charges` is a command that finds all the ways to
do that with whole numbers, up to a limit. It prints each distinct assignment once, smallest first.

## Running it

You write the particles, the sums and the limit in a text file. This is examples/one-family.txt:

```text
# A new force X beside one family of the Standard Model, with a right-handed neutrino.
# Every field is written as left-handed, and Y is the hypercharge.
limit 4

particle Q multiplicity 6
particle u multiplicity 3
particle d multiplicity 3
particle L multiplicity 2
particle e
particle N

sum charges: Q + u + d                           # SU(3)² X
sum charges: Q + L                               # SU(2)² X
sum charges: 1/36 Q + 4/9 u + 1/9 d + 1/4 L + e  # Y² X
sum charges                                      # gravity² X
sum squares: 1/6 Q - 2/3 u + 1/3 d - 1/2 L + e   # Y X²
sum cubes                                        # X³
```

From the top of this project, build the program and run it on that file:

```sh
stet build -o tmp/charges
tmp/charges examples/one-family.txt
```

It prints this catalog:

```text
4 assignments with charges from -4 to 4:
size   Q   u   d   L   e   N
   1   0   1  -1   0  -1   1
   3   1  -1  -1  -3   3   3
   4   1  -2   0  -3   4   2
   4   1   0  -2  -3   2   4
```

Each row is an assignment, and its size is the largest magnitude of its charges. The second row is
B - L. Add `--limit N` to replace the problem's limit, or give `-` in place of a file to read standard
input.

If there's nothing to list, the program says that there's nothing within the limit. Only when the
linear sums alone force every charge to be zero does it say that there's nothing of any size. It exits
with 0 for any of those answers, 1 for a mistake in the problem, and 2 for a wrong option or an
unreadable file. If its output can't be written, as on a full disk, it exits with 101, or 141 for a
closed pipe.

## Which assignments count as one

Assignments count as one if they differ only by a common factor, which may be negative, or by swapping
interchangeable particles. Particles are interchangeable if they have the same multiplicity and the
same weight in every sum, as the copies of one particle always do. But a scalar, and any particle that
a coupling names, is interchangeable only with its own copies, even if the couplings treat several
particles alike. The next section explains those words.

## Writing a problem

Each line of a problem gives a limit, a particle, a sum or a coupling, and `#` begins a comment.

```text
limit 6                             # search charges from -6 to 6
particle Q multiplicity 6 copies 3  # three charges, Q.1 to Q.3, each shared by six states
particle e                          # multiplicity and copies are 1 unless they're given
sum cubes                           # 6 (Q.1³ + Q.2³ + Q.3³) + e³ = 0
sum charges: Q + 6 e                # 6 (Q.1 + Q.2 + Q.3) + 6 e = 0
sum squares: 3/7 Q - e              # 3/7 × 6 (Q.1² + Q.2² + Q.3²) - e² = 0
```

A sum is over all the particles unless it lists its terms, whose weights may be fractions. **Each
term is multiplied by its particle's multiplicity,** so leave that out of the weight.

### A limit for one particle

A `particle` or `scalar` line may take `limit N`, in any order with `multiplicity` and `copies`. It
bounds the magnitude of each of that particle's charges, once common factors are removed.
With lines such as these, examples/wide-neutrinos.txt keeps three families within 1 and lets the
neutrinos go up to 100:

```text
limit 100
particle Q multiplicity 6 copies 3 limit 1
particle N copies 3
```

The problem's limit is still needed and still bounds every charge, and it's the only one that
`--limit` replaces. The heading names each particle whose own limit is below the problem's. Any other
particle's limit changes neither the answer nor the speed.

A limit doesn't change which particles are interchangeable. An assignment is listed once if any of
its swaps is within the limits, and is printed in an order that is:

```text
limit 3
particle a limit 1
particle b copies 2
sum charges
```
```text
3 assignments with charges from -3 to 3 (a from -1 to 1):
size   a  b.1  b.2
   1   1    0   -1
   2   1    1   -2
   3   1    2   -3
```

### Couplings and scalars

A coupling is a line that begins with `allow:` or `forbid:`. It takes terms as a sum does, but a name
may appear more than once, and multiplicity isn't counted. Each term stands for its weight times the
charge of any one copy of its particle. Terms choose independently, and may choose the same copy.
`allow` is met if some choice totals exactly zero, and `forbid` if none does. Only assignments that
meet every coupling are listed. Couplings never lead the program to say that there's nothing of any
size, even if they contradict each other.

**To ask for a chiral set,** forbid a bare mass. `forbid: x` would rule out a zero charge, and
`forbid: x + x` rules out opposite pairs as well. This is examples/chiral.txt:

```text
limit 20
particle x copies 5
sum charges
sum cubes
forbid: x + x
```
```text
3 assignments with charges from -20 to 20:
size  x.1  x.2  x.3  x.4  x.5
   9    9    5    1   -7   -8
  10   10    4    2   -7   -9
  20   20   14    1  -17  -18
```

With several particles, forbid each pair that could have a mass, as in `forbid: x + y`.

`scalar NAME`, with an optional `copies`, lists a particle that's in no sum, not even one with no
terms. Its charges count like any others toward the size, the limit and the common factor.

**To ask for the Standard Model's couplings to a Higgs,** add these lines to examples/one-family.txt,
as examples/higgs.txt does:

```text
scalar H
allow: Q + u + H
allow: Q + d - H
allow: L + e - H
forbid: N + N
```
```text
4 assignments with charges from -4 to 4:
size   Q   u   d   L   e   N   H
   1   0   1  -1   0  -1   1  -1
   3   1  -1  -1  -3   3   3   0
   4   1  -2   0  -3   4   2   1
   4   1   0  -2  -3   2   4  -1
```

With three families, each `allow` asks that at least one choice of families can couple.

### Names and numbers

A name is a letter of any alphabet, and then letters, digits, `_`, `'`, combining marks or the
subscripts ₀ to ₉, as in `ν̄` or `ν₁`. Spellings that Unicode counts as canonically equivalent, such as
`ū` as one character or two, are one name, which is printed as its `particle` or `scalar` line has it.
`ν₁` and `ν1` are different names, and `e^c` is refused.

Scientific notation is refused, so write `1/1000 Q` for `1e-3 Q`. In a sum or a coupling, it's a mistake
for a number to be followed, with no spaces, by `e` or `E`, a sign and a digit, as in `2e-3Q`. If you
mean a particle named e, add a space: `2e - 3Q` and `2 e-3Q` are two terms, as is `2e-Q`. `2e3` is
twice a particle named e3.

## How it searches

The linear sums are solved first, over the integers. The freedom that's left is searched one unknown
at a time, in the order of the particles. The last unknown of each sum of squares or cubes isn't
guessed, but found as an integer root of a polynomial, so list last any particle that only some of
those sums mention. All arithmetic is exact, and moves to wider integers when it has to.

A particle's own limit narrows its unknowns' ranges, and may make another order much better. So if any
particle has a limit below the problem's, the program samples the search in several orders: the file's,
tight limits first, and others with one particle moved at a time. It keeps the file's order unless
another seems clearly quicker. The order never changes what's printed.

Scalars are searched last, wherever they're listed. If an `allow` fixes a scalar once the charges
before it are known, the few charges that could meet it are worked out, and none is guessed. Scalars
are taken in an order that lets one fix the next. Apart from that, couplings don't shorten the search.
They're tested on each assignment as it's found, so those that they drop take no memory. A coupling's
test keeps each distinct total of its terms, which is costly only if it has dozens of terms with
different weights, for particles with several copies.

### Searches that can still be slow

The program prints nothing while it searches, so it gives no warning of these:
- **Interchangeable particles with nearly the same limit.** Their order is then less certain, so five
  fermions with limits from 196 to 200 take seven times as long as with 200 for all. The cost grows
  with the number of such particles.
- **Several wide particles in a bad order.** With no tighter limits, the file's order is used as it
  is. With some, only so many orders are tried, and samples can mislead, so the best may be missed.
  That's also how one more limit can slow a problem that already has some, which was seen to cost a
  few times as much. It still helps to list last any particle that only some of the sums mention.
- **Scalars that no single `allow` fixes.** Each of these is guessed, and costs a factor of its range:
  a scalar that's in no `allow`, or whose weights there cancel; all but one of a scalar's copies; and
  all but one of several scalars that are only fixed together, as by `allow: a + S + T` and
  `allow: b + S - T`. Giving such a scalar a limit helps.
- **Many scalars with several choices each.** Every combination of them is tried, even if a `forbid`
  or a coupling with no scalar then drops it.
- **Hundreds of copies, even at a limit of 1.** `particle x copies 500` with only `sum squares` takes
  about 25 s to find nothing.

### Time and memory

The time grows as a power of the limit, with one factor for each unknown that has to be guessed. The
catalog is held in memory until the search ends, so one that outgrows memory gets the run killed with
nothing printed. Setting `STET_MEMORY` doesn't bound the catalog. A problem whose charges alone couldn't
fit, which takes many thousands, is refused.

These problems from examples/ were all timed on one machine with four cores. The Higgs's lines are the
five that are shown above.

| Problem | Limit | Assignments | Time | Memory |
|-|-:|-:|-:|-:|
| five-fermions.txt | 1,000 | 307,838 | 12 s | 46 MB |
| three-families.txt, which has 18 charges | 7 | 1,358,387 | 30 s | 320 MB |
| three-families.txt with the Higgs's lines | 7 | 954,197 | 25 s | 230 MB |
| wide-neutrinos.txt | 100 | 8 | under 0.1 s | 3 MB |
| wide-neutrinos.txt | 300,000 | 8 | 4 s | 7 MB |
| wide-neutrinos.txt with N listed first | 1,000 | 8 | under 0.1 s | 3 MB |
| wide-neutrinos.txt with the Higgs's lines, `scalar S` and `allow: N + N + S` | 300 | 24 | under 0.1 s | 3 MB |

## What's proved and what's tested

The proofs begin with the particles, terms and limits that the parser has read, and end with the
answer that's handed over to be printed. They're about runs that finish, and rely on the claims of
Stet's own libraries, such as its big integers. `stet prove --list-claims` lists the claims.

**This is proved of the problem that's solved,** which `to_problem` in src/written.stet makes:
- It has one charge for each copy of each particle, under that copy's name.
- Each charge's limit is the lower of the problem's limit and its particle's own.
- Each of its sums is yours, with your weights, fractions and multiplicities, times a positive number.
  One with no terms leaves out the scalars.
- Each of its couplings is yours, with your weights and fractions, times a positive number.
- Two charges may be swapped just if they're copies of one particle, or else neither particle is a
  scalar or named in a coupling, and they have the same multiplicity and the same weight in every sum.

**This is proved of its answer,** which `solve` in src/solve.stet finds:
- It's "nothing of any size" exactly when only zeros cancel the linear sums, however large the charges.
- Otherwise no assignment is missing. If charges within their limits cancel every sum, meet every coupling
  and aren't all zero, then a common factor and swaps turn them into a listed assignment. This covers
  the linear solver, the bounds, the polynomials and their roots, the test of the couplings, the
  charges that are worked out for scalars, whichever order is chosen, the move to wider integers and
  the split among the cores.
- A common factor and swaps never change whether the couplings are met.

**These rules are checked on every run,** before anything is printed:
- Each assignment makes every sum zero, and meets every `allow` and `forbid`.
- Its charges are within their limits, have no common factor and aren't all zero.
- No two assignments differ only by a common factor and swaps, even between particles with different
  limits.
- The smallest come first.

The program stops if the check fails. It's proved that a catalog which passes keeps all four rules,
however large the numbers.

**The rest is only tested:**
- The file's text is read into the right particles, terms and limits. That includes matching the
  spellings of names, and refusing scientific notation or a scalar in a sum.
- The options, the exit codes and the printing are as described, including the limits that the heading
  names.
- A run finishes: the search ends, and neither it nor the check stops the program.
- A search doesn't waste time or memory: the last unknown is found as a root, and dropped assignments
  aren't kept. Random problems test that a particle's limit adds little to a search's steps, that a
  wide particle may be listed anywhere among tight ones, and that fixed scalars aren't guessed.
- The columns, and assignments that have the same size, are in the order that NOTES.md gives.

The tests write out random problems, and compare the printed table with a model that tries every
assignment. They draw copies, fractions and sums with no terms, from two charges with a limit of up to
400 to nine with a limit of 1, and scalars, couplings and particles' own limits for up to six charges.
The built program is also run on larger problems with known answers, such as three families of the
Standard Model.

To run all the proofs and tests, run `stet prove --thorough`, and then `stet test --thorough --scripts`.
