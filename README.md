# Charges That Cancel

`charges` finds whole-number charges for a list of particles that make given sums of charges, squares
and cubes zero, as the anomalies of a new U(1) force must be. It prints each distinct assignment
once, smallest first.

    stet build -o tmp/charges
    tmp/charges examples/one-family.txt

```text
4 assignments with charges from -4 to 4:
size   Q   u   d   L   e   N
   1   0   1  -1   0  -1   1
   3   1  -1  -1  -3   3   3
   4   1  -2   0  -3   4   2
   4   1   0  -2  -3   2   4
```

An assignment's size is the largest magnitude of its charges. `--limit N` replaces the file's size
limit, and `-` in place of a file reads standard input. This finds five charges of which none is 0:

    tmp/charges examples/five-fermions.txt --limit 10 | grep -vw 0

If there's nothing to list, it says that there's nothing within the limit. Only when the linear sums
alone force every charge to be zero does it say that there's nothing of any size. It exits with 0 for
any of those answers, 1 for a mistake in the problem, and 2 for a wrong option or an unreadable file.
If its output can't be written, as on a full disk, it exits with 101, or 141 for a closed pipe.

## Writing a problem

```text
limit 6                             # search charges from -6 to 6
particle Q multiplicity 6 copies 3  # three charges, Q.1 to Q.3, each shared by six states
particle e                          # multiplicity and copies are 1 unless they're given
sum cubes                           # 6 (Q.1³ + Q.2³ + Q.3³) + e³ = 0
sum charges: Q + 6 e                # 6 (Q.1 + Q.2 + Q.3) + 6 e = 0
sum squares: 3/7 Q - e              # 3/7 × 6 (Q.1² + Q.2² + Q.3²) - e² = 0
```

A sum is over all the particles unless it lists its terms, whose weights may be fractions. **Each
term is multiplied by its particle's multiplicity,** so leave that out of the weight.

Particles are interchangeable if they have the same multiplicity and the same weight in every sum, as
copies always do. Assignments count as one if they differ only by swapping such particles, or by a
common factor, which may be negative.

## How it searches

The linear sums are solved first, over the integers. The freedom that's left is searched one unknown
at a time, in the order of the particles. The last unknown of each sum of squares or cubes isn't
guessed, but found as an integer root of a polynomial, so list last any particle that only some of
those sums mention. All arithmetic is exact, and moves to wider integers when it has to.

The time grows as a power of the limit, with one factor for each unknown that has to be guessed. The
catalog is held in memory until the search ends, so one that outgrows memory gets the run killed with
nothing printed. A problem whose charges alone couldn't fit, which takes many thousands, is refused.
On four cores, from the fastest machine that was tried to the slowest:

| Problem | Limit | Assignments | Time | Memory |
|-|-:|-:|-:|-:|
| examples/five-fermions.txt | 1000 | 307,838 | 6 to 16 s | 45 MB |
| examples/three-families.txt, with 18 charges | 7 | 1,358,387 | 14 to 33 s | 310 MB |

## What's proved and what's tested

The proofs begin with the particles, terms and limit that the parser has read, and end with the
answer that's handed over to be printed. They're about runs that finish, and rely on the claims of
Stet's own libraries, such as its big integers. `stet prove --list-claims` lists the claims.

**Proved of the problem that's solved** (`to_problem` in src/written.stet):
- It has one charge for each copy of each particle, under that copy's name, and the limit you gave.
- Each of its sums is yours, with your weights, fractions and multiplicities, times a positive number.
- Two charges may be swapped just if their particles have the same multiplicity and the same weight in
  every sum.

**Proved of its answer** (`solve` in src/solve.stet):
- It's "nothing of any size" exactly when only zeros cancel the linear sums, however large the charges.
- Otherwise no assignment is missing. If charges within the limit cancel every sum and aren't all zero,
  then a common factor and swaps turn them into a listed assignment. This covers the linear solver, the
  bounds, the polynomials and their roots, the move to wider integers and the split among the cores.

**Checked on every run,** before anything is printed: each assignment makes every sum zero, is within
the limit and is in one standard form, and the catalog is in order of size with no repeats. The program
stops if that fails. It's proved that the check is exact, however large the numbers, and that no two
different assignments in that form are related by a factor and swaps.

**Only tested:**
- Reading the file's text into particles and terms, the options, the exit codes and printing.
- That a run finishes: the search ends, and neither it nor the check stops the program.
- Speed and memory, and so that the last unknown is found as a root and not by trying every value.
- The order of the columns, and of assignments that have the same size.

The tests write out random problems, and compare the printed table with a model that tries every
assignment. They draw copies, fractions and sums with no terms, from two charges with a limit of up to
400 to nine with a limit of 1. The built program is also run on larger problems with known answers,
such as three families of the Standard Model.
