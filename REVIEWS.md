# Reviews

## 2027-01-08, of 73e16d5

One bug, in speed. No wrong answer or panic was seen.

**Tried:** about 8,000 random problems against a separate model that tries every assignment, with
particles' limits, scalars, couplings, fractions, numbers up to 2^63 - 1 and `--limit`. Every heading,
column and row matched. Also malformed limits, keywords as names, other alphabets, a file that's cut
short, doubled or linked, the program's own output as input, and a full disk. Random problems, some of
them the Standard Model with new particles, were timed with and without particles' limits. Times are on
four cores.

### Bug: a particle's limit can turn a search of seconds into one of minutes

Here only Q's charges differ among the three families, and the particles are in the order that
README.md advises:

```text
limit 1000
particle Q multiplicity 6 copies 3
particle u multiplicity 9 limit 500
particle d multiplicity 9
particle L multiplicity 6
particle e multiplicity 3
particle N copies 2
sum charges: Q + u + d
sum charges: Q + L
sum charges: 1/36 Q + 4/9 u + 1/9 d + 1/4 L + e
sum charges
sum squares: 1/6 Q - 2/3 u + 1/3 d - 1/2 L + e
sum cubes
```

| u's limit | Assignments | Time |
|-|-:|-:|
| none | 101,075 | 6 s |
| 999 | 101,075 | 184 s |
| 500 | 76,394 | 88 s |
| 100 | 15,596 | 18 s |

**Right:** about 6 s at most, since sifting the catalog that has no limit on u gives exactly the same
rows. The ticket and NOTES.md say that a particle's limit shortens the search. README.md's one exception
is for interchangeable particles, and u is interchangeable with no other.

**Seen:** the right rows, but 3 to 30 times as slowly, even with a limit that's a tenth of the problem's.

A smaller case takes 147 s, against 0.9 s without `limit 150`, to list one assignment:

```text
limit 300
particle a multiplicity 2 copies 3
particle b multiplicity 3
particle c
particle d multiplicity 2 copies 2 limit 150
sum charges: a - 3 b + c + d
sum charges
sum squares: a - c
sum cubes
```

### For the owner to decide

README.md or NOTES.md admits each of these, except the last.

1. **Scalars are guessed even when an `allow` fixes them.** Take examples/wide-neutrinos.txt without its
   `forbid`, and add scalars H and S, the Higgs's three `allow` lines and `allow: N + N + S`. That takes
   16 s, or 334 s with `--limit 300`. With `scalar H limit 1`, the 16 s is 0.7 s.
2. **The file's order can undo a tight limit.** The same file without its `forbid` takes 0.05 s with
   `--limit 1000`, but 209 s if N is listed first. Nothing warns of that during the run.
3. **Nearly equal limits on interchangeable particles cost more as there are more of them.** With
   `sum charges` and `sum cubes`, 24 particles whose limits alternate between 3 and 2 take over 20 times
   as long as with 3 for all, though that's still only 0.3 s.
4. **Couplings stop swaps from being folded, even if they treat the particles alike.** With particles a,
   b and c, `sum charges`, a `forbid` for each one and a limit of 2, it lists (1, -2, 1), (1, 1, -2) and
   (2, -1, -1). Three copies of one particle would give one row. Sets of particles that trade places
   aren't folded either, as NOTES.md says.
5. **A catalog can outgrow memory, and then nothing is printed.** `STET_MEMORY` doesn't bound it: with
   16M, three families at a limit of 6 still listed all 435,304 rows. Memory wasn't exhausted for real.
6. **Hundreds of copies are slow even at a limit of 1.** `particle x copies 500` with only `sum squares`
   takes 30 s to find nothing. It isn't counted as a bug, since a physicist is unlikely to ask it.
