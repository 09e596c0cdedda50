# Reviews

The first review's bug, and points 1, 2, 7 and 8, have since been mended. README.md says which searches
can still be slow.

## 2027-01-08, of 73e16d5

One bug, in speed. No wrong answer or panic was seen.

**Tried:** about 8,000 random problems against a separate model that tries every assignment, with
particles' limits, scalars, couplings, fractions, numbers up to 2^63 - 1 and `--limit`. Every heading,
column and row matched. Also malformed limits, keywords as names, other alphabets, a file that's cut
short, doubled or linked, the program's own output as input, and a full disk. Random problems, some of
them the Standard Model with new particles, were timed with and without particles' limits. Times are on
four cores.

### Bug: a particle's limit can turn a search of seconds into one of minutes

Here only Q's charges differ among the three families, and the particles are in the order that
README.md advises:

```text
limit 1000
particle Q multiplicity 6 copies 3
particle u multiplicity 9 limit 500
particle d multiplicity 9
particle L multiplicity 6
particle e multiplicity 3
particle N copies 2
sum charges: Q + u + d
sum charges: Q + L
sum charges: 1/36 Q + 4/9 u + 1/9 d + 1/4 L + e
sum charges
sum squares: 1/6 Q - 2/3 u + 1/3 d - 1/2 L + e
sum cubes
```

| u's limit | Assignments | Time |
|-|-:|-:|
| none | 101,075 | 6 s |
| 999 | 101,075 | 184 s |
| 500 | 76,394 | 88 s |
| 100 | 15,596 | 18 s |

**Right:** about 6 s at most, since sifting the catalog that has no limit on u gives exactly the same
rows. The ticket and NOTES.md say that a particle's limit shortens the search. README.md's one exception
is for interchangeable particles, and u is interchangeable with no other.

**Seen:** the right rows, but 3 to 30 times as slowly, even with a limit that's a tenth of the problem's.

A smaller case takes 147 s, against 0.9 s without `limit 150`, to list one assignment:

```text
limit 300
particle a multiplicity 2 copies 3
particle b multiplicity 3
particle c
particle d multiplicity 2 copies 2 limit 150
sum charges: a - 3 b + c + d
sum charges
sum squares: a - c
sum cubes
```

### For the owner to decide

README.md or NOTES.md admits each of these, except the last.

1. **Scalars are guessed even when an `allow` fixes them.** Take examples/wide-neutrinos.txt without its
   `forbid`, and add scalars H and S, the Higgs's three `allow` lines and `allow: N + N + S`. That takes
   16 s, or 334 s with `--limit 300`. With `scalar H limit 1`, the 16 s is 0.7 s.
2. **The file's order can undo a tight limit.** The same file without its `forbid` takes 0.05 s with
   `--limit 1000`, but 209 s if N is listed first. Nothing warns of that during the run.
3. **Nearly equal limits on interchangeable particles cost more as there are more of them.** With
   `sum charges` and `sum cubes`, 24 particles whose limits alternate between 3 and 2 take over 20 times
   as long as with 3 for all, though that's still only 0.3 s.
4. **Couplings stop swaps from being folded, even if they treat the particles alike.** With particles a,
   b and c, `sum charges`, a `forbid` for each one and a limit of 2, it lists (1, -2, 1), (1, 1, -2) and
   (2, -1, -1). Three copies of one particle would give one row. Sets of particles that trade places
   aren't folded either, as NOTES.md says.
5. **A catalog can outgrow memory, and then nothing is printed.** `STET_MEMORY` doesn't bound it: with
   16M, three families at a limit of 6 still listed all 435,304 rows. Memory wasn't exhausted for real.
6. **Hundreds of copies are slow even at a limit of 1.** `particle x copies 500` with only `sum squares`
   takes 30 s to find nothing. It isn't counted as a bug, since a physicist is unlikely to ask it.

## 2027-01-08, second review, of bcc194b

No new bug. The code hasn't changed since the review above, so its bug and its six gaps are still open.

**Tried,** where that review didn't look:
- The ticket's second rule, against a build of 1756841, from before particles had limits. About 1,200
  random problems, some with limits at or above the problem's, and 11 larger ones printed the same
  bytes in about the same time.
- About 13,000 problems built from a known answer, with tight particles beside charges of up to
  2^63 - 1. Each listed its answer within 3 s.
- About 18,000 problems of 7 to 12 charges, with shuffled lines and different limits on interchangeable
  particles. Each catalog matched the one without those limits, sifted by a separate script.
- The ticket's three families with each other particle as the wide one, with one to six neutrinos, and
  with the rest within 2, 3 or 4. At a limit of 100 (30 for six neutrinos), none took over 3 s.
- README.md's printed catalogs, the order of 200 columns, 2,000 particles, spellings of `--limit`, the
  places in error messages, one core, Ctrl-C, a slow writer and a full nonblocking pipe.

### For the owner to decide

7. **A weight such as `1e-3` is read as two terms if there's a particle named `e`,** as there is in
   every Standard Model example. Nothing warns of it, though `0.001` is refused. This lists
   (0, 1, -1), which cancels u + e - 3 Q, while `1/1000 Q` gives (1000, -1, -999):

   ```text
   limit 1000
   particle Q
   particle u
   particle e
   sum charges
   sum charges: u + 1e-3 Q
   ```

   It isn't counted as a bug, since README.md offers only fractions, and `2e-3Q` could fairly mean
   2 e - 3 Q.
8. **A name with a bar or a subscript digit is refused, with a message about something else.**
   `particle ν̄` and `particle ν₁` get "expected `multiplicity`, `copies` or `limit`". So does `ū` if
   it's typed as `u` and a combining bar, though the single character is accepted and looks the same.
