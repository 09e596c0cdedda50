# Notes

## Rules that must always hold
1. Every assignment that I'm shown cancels my sums and meets each `allow` and `forbid` exactly,
   however large the numbers. It has some charge that isn't zero, if only a scalar's.
2. I never see an assignment twice, rescaled or with interchangeable particles swapped.
3. Every such assignment that's within my limits is listed, up to a common factor and swaps, however
   long the catalog. That includes those with zero charges or opposite pairs, unless I forbid them.
4. Once common factors are removed, I'm never shown a charge whose magnitude is beyond the problem's
   limit or its particle's.
5. The smallest assignments come first. Those of one size are ordered by the total of their
   magnitudes, and then in dictionary order.
6. I'm told that nothing exists at any size only when my linear sums alone rule everything out, so
   never because of couplings, and never if there's a scalar. Any other empty search is reported as
   empty within my limits.
7. A weight in scientific notation is never read as two terms, even in a denominator, as in
   `1/2e-3 Q`, or with a decimal point. It's refused as a mistake at the place where that number starts.

## Other rules

### Reading a problem
- A line, and any comment on it, ends at LF, CR LF, CR, or another of Unicode's line breaks: VT, FF,
  NEL, U+2028 or U+2029.
- The white space within a line is spaces and tabs. So a no-break space straight after a particle's
  name is refused as part of the name.
- Case matters in a name. The words that begin lines, such as `allow` and `scalar`, may be names too.
  No name may be listed twice, in any spelling, as a particle or as a scalar.
- Each number in a file has to be below 2^63.
- A particle or a scalar may be given `limit` once, and it has to be 1 or more.
- A sum or a coupling may name a particle only below the line that lists it, and can't name one copy.
  A sum may name it only once, and a coupling needs at least one term.
- A sum with no terms also covers particles that are listed below it.
- A scalar can't be given a multiplicity, even 1, or be named in a sum, even with a weight of 0. A
  problem may have only scalars.
- A problem with n charges, counting copies and scalars, is refused as a mistake if 32 n² bytes are
  more than the memory of the machine or its container, or than `STET_MEMORY` if that's set.

### Searching
- A limit on a particle that's interchangeable with no other leaves a search about as quick as without
  it, or quicker, and tight limits shorten a search wherever the wide particle is listed. README.md
  lists the exceptions.
- A swap that works only if whole sets of particles, or the sums themselves, trade places isn't
  folded. So `sum charges: a + b` and `sum charges: c + d` list both (1, -1, 0, 0) and (0, 0, 1, -1).
- A coupling's term keeps its particle from being swapped with others even if its weight is 0, or
  another term cancels it.

### Printing
- Of equivalent assignments that are within the limits and have no common factor, the one that's
  printed is the last in dictionary order. So interchangeable charges descend, unless their limits differ.
- Columns follow the file's order, except that a particle moves up beside the earlier ones that it's
  interchangeable with.
- The message for an empty search names the same limits as a heading would. Both name them in the
  file's order, even if the columns are in another.
