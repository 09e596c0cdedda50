# Notes

## Open questions about the spec
- **What is a multiplicity?** It's taken as the number of states that share one charge, so it
  multiplies the particle's term in every sum. Particles that are alike but may differ in charge,
  such as three families, are written with `copies`.
- **Which particles are interchangeable?** Those with the same multiplicity and the same weight in
  every sum, whatever their names. A swap that works only if whole sets of particles, or the sums
  themselves, trade places isn't folded.
- **What does the size limit bound?** The magnitude of each charge, once common factors are removed.
- **Is -1 a common factor?** It's taken to be, so an assignment and its negative appear once.

## Rules that must always hold
1. Every assignment that I'm shown makes each of my sums exactly zero, however large the numbers.
2. I never see an assignment twice, rescaled or with interchangeable particles swapped.
3. No assignment within my limit is missing, and none beyond it is listed.
4. The smallest assignments come first.
5. I'm told that nothing exists at any size only when my linear sums alone rule everything out.
   Any other empty search is reported as empty within my limit.

## Other rules
- Giving every particle the charge 0 isn't counted as an assignment.
