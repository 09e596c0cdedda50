# Charges That Cancel

`charges` finds whole-number charges for a list of particles that make given sums of charges, squares
and cubes zero, as the anomalies of a new U(1) force must be. It prints each distinct assignment
once, smallest first.

    stet build -o tmp/charges
    tmp/charges examples/one-family.txt

```text
4 assignments with charges from -4 to 4:
size   Q   u   d   L   e   N
   1   0   1  -1   0  -1   1
   3   1  -1  -1  -3   3   3
   4   1  -2   0  -3   4   2
   4   1   0  -2  -3   2   4
```

An assignment's size is the largest magnitude of its charges. `--limit N` replaces the file's size
limit, and `-` in place of a file reads standard input. This finds five charges of which none is 0:

    tmp/charges examples/five-fermions.txt --limit 10 | grep -v ' 0 '

If there's nothing to list, it says that there's nothing within the limit. Only when the linear sums
alone force every charge to be zero does it say that there's nothing of any size. It exits with 0 for
any of those answers, 1 for a mistake in the problem, and 2 for a wrong option or an unreadable file.

## Writing a problem

```text
limit 6                             # search charges from -6 to 6
particle Q multiplicity 6 copies 3  # three charges, Q.1 to Q.3, each shared by six states
particle e                          # multiplicity and copies are 1 unless they're given
sum cubes                           # 6 (Q.1³ + Q.2³ + Q.3³) + e³ = 0
sum charges: Q + 6 e                # 6 (Q.1 + Q.2 + Q.3) + 6 e = 0
sum squares: 3/7 Q - e              # 3/7 × 6 (Q.1² + Q.2² + Q.3²) - e² = 0
```

A sum is over all the particles unless it lists its terms, whose weights may be fractions. **Each
term is multiplied by its particle's multiplicity,** so leave that out of the weight.

Particles are interchangeable if they have the same multiplicity and the same weight in every sum, as
copies always do. Assignments count as one if they differ only by swapping such particles, or by a
common factor, which may be negative.

## How it searches

The linear sums are solved first, over the integers. The freedom that's left is searched one unknown
at a time, in the order of the particles. The last unknown of each sum of squares or cubes isn't
guessed, but found as an integer root of a polynomial, so list last any particle that only some of
those sums mention. All arithmetic is exact, and moves to wider integers when it has to.

The time grows as a power of the limit, with one factor for each unknown that has to be guessed. The
catalog is held in memory. On four cores:

| Problem | Limit | Assignments | Time | Memory |
|-|-:|-:|-:|-:|
| examples/five-fermions.txt | 1000 | 307,838 | 6 s | 45 MB |
| examples/three-families.txt, with 18 charges | 7 | 1,358,387 | 14 s | 310 MB |

## What's proved and what's tested

**Proved:**
- The test of whether an assignment makes a sum zero is exact, however large the numbers.
- No two different assignments in the form that's printed are related by a factor and by swaps within
  the groups of interchangeable particles.
- The root finder returns the least integer root in its range, and finds none only if there's none.

**Checked on every run,** before anything is printed: each assignment makes every sum zero, is within
the limit and is in that form, and the catalog is in order of size with no repeats. It's proved that
the solver returns no catalog that breaks these rules, as it would stop instead.

**Only tested:**
- That no assignment within the limit is missing. The search is compared with a model that tries
  everything on small problems, and with known counts for three families of the Standard Model.
- That it says there's nothing of any size just when the linear sums allow nothing.
- Reading the file, applying multiplicities, deciding which particles are interchangeable, and
  printing the table.
