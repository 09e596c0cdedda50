# Notes

## Open questions about the spec
- **What is a multiplicity?** It's taken as the number of states that share one charge, so it
  multiplies the particle's term in every sum. Particles that are alike but may differ in charge,
  such as three families, are written with `copies`.
- **Which particles are interchangeable?** Those with the same multiplicity and the same weight in
  every sum, whatever their names. A swap that works only if whole sets of particles, or the sums
  themselves, trade places isn't folded. So `sum charges: a + b` and `sum charges: c + d` list both
  (1, -1, 0, 0) and (0, 0, 1, -1). The alternative is to fold every relabeling that maps the written
  sums onto each other.
- **What does the size limit bound?** The magnitude of each charge, once common factors are removed.
- **Is -1 a common factor?** It's taken to be, so an assignment and its negative appear once.
- **Should zero charges and opposite pairs be left out?** They're listed like any others, and are most
  of some catalogs. The alternative is an option that drops them.
- **Should a catalog's length be bounded?** It isn't, so a loose problem with a large limit can use
  all of a machine's memory. The alternative is to stop with a message at some count.

## Rules that must always hold
1. Every assignment that I'm shown makes each of my sums exactly zero, however large the numbers.
2. I never see an assignment twice, rescaled or with interchangeable particles swapped.
3. No assignment within my limit is missing, and none beyond it is listed.
4. The smallest assignments come first.
5. I'm told that nothing exists at any size only when my linear sums alone rule everything out.
   Any other empty search is reported as empty within my limit.

## Other rules
- Giving every particle the charge 0 isn't counted as an assignment.
- Of equivalent assignments, the one that's printed has no common factor, has interchangeable charges
  in descending order, and has the overall sign that puts it later in dictionary order.
- Assignments of one size are ordered by the total of their magnitudes, and then in dictionary order.
- Columns follow the file's order, except that a particle moves up beside the earlier ones that it's
  interchangeable with.
- A name is a letter of any alphabet, and then letters, digits, `_` or `'`. Case matters. A sum may
  name a particle once, and only below the line that lists it.
- A line, and any comment on it, ends at LF, CR LF, CR, or another of Unicode's line breaks: VT, FF,
  NEL, U+2028 or U+2029.
- A sum with no terms also covers particles that are listed below it.
- Each number in a file has to be below 2^63. What's computed from them has no limit.
- A problem with n charges, counting copies, is refused as a mistake if 32 n² bytes are more than the
  memory of the machine or its container, or than `STET_MEMORY` if that's set.
