#!/bin/sh
# Runs the built program, $PROGRAM, on problems whose answers are known from elsewhere.
set -eu
examples=$(dirname "$0")/../examples

# Fails unless the last catalog has this line, whatever its spacing.
expect_line() {
  sed 's/^ *//; s/  */ /g' out | grep -qxF -- "$1" || { echo "expected '$1' in:"; head out; exit 1; }
}

# One family allows B - L and hypercharge.
"$PROGRAM" "$examples/one-family.txt" --limit 6 > out
expect_line '3 1 -1 -1 -3 3 3'
expect_line '6 1 -4 2 -3 6 0'

# Both let a Higgs couple, but only B - L forbids a Majorana mass.
"$PROGRAM" "$examples/higgs.txt" --limit 6 > out
expect_line '3 1 -1 -1 -3 3 3 0'
if grep -q '^ *6  *1  *-4 ' out; then echo "hypercharge should be forbidden"; exit 1; fi

# Forbidding x + x keeps just the rows that sifting the whole catalog would.
"$PROGRAM" "$examples/five-fermions.txt" --limit 300 | awk 'NR > 2 {
  for (i = 2; i <= NF; i++) for (j = i; j <= NF; j++) if ($i + $j == 0) next
  $1 = $1
  print
}' > sifted
"$PROGRAM" "$examples/chiral.txt" --limit 300 | awk 'NR > 2 { $1 = $1; print }' > out
[ -s out ] && cmp sifted out || { echo "the chiral sets differ from the sifted ones"; exit 1; }

# A limit on one of five interchangeable fermions keeps just the assignments with a charge that small.
count=$("$PROGRAM" "$examples/five-fermions.txt" --limit 200 | awk 'NR > 2 {
  for (i = 2; i <= NF; i++) if (-20 <= $i && $i <= 20) { kept++; next }
} END { print kept }')
printf 'particle x copies 4\nparticle y limit 20\nsum charges\nsum cubes\n' | "$PROGRAM" - -l 200 > out
rows=$(awk 'NR > 2 { if ($6 < -20 || $6 > 20) exit; rows++ } END { print rows }' out)
[ "$rows" -eq "$count" ] && [ $(($(wc -l < out) - 2)) -eq "$count" ] ||
  { echo "expected $count rows with y within 20, not $rows"; exit 1; }

# All but one of about 5 million assignments are dropped.
printf 'particle a\nscalar H\nallow: 1/1999 a + 1/2000 H\n' | "$PROGRAM" - --limit 2000 > out
expect_line '1 assignment with charges from -2000 to 2000:'
expect_line '2000 1999 -2000'

# 1729 is the sum of two cubes in two ways.
printf 'particle x copies 4\nsum cubes\n' | "$PROGRAM" - --limit 12 > out
expect_line '12 12 1 -9 -10'

# No two nonzero cubes add up to a third.
printf 'particle x copies 3\nsum cubes\n' | "$PROGRAM" - --limit 2000 > out
expect_line '1 assignment with charges from -2000 to 2000:'
expect_line '1 1 0 -1'

# Charges from -1 to 1 cancel only in opposite pairs, of which 201 copies can have up to 100.
printf 'particle x copies 201\nsum charges\nsum cubes\n' | "$PROGRAM" - --limit 1 > out
expect_line '100 assignments with charges from -1 to 1:'

# The cube root of 2 is irrational. At this limit the cubes outgrow 64 bits.
printf 'particle a\nparticle b\nsum cubes: a - 2 b\n' | "$PROGRAM" - --limit 3000000 > out
expect_line "No assignments with charges from -3000000 to 3000000. Larger charges weren't searched."

# The counts in "An anomaly-free atlas" (Allanach, Davighi and Melville, 2019), with and without
# right-handed neutrinos, quoted from memory. The atlas also counts the assignment of all zeros.
"$PROGRAM" "$examples/three-families.txt" --limit 4 > out
expect_line '24,551 assignments with charges from -4 to 4:'
grep -v '^particle N' "$examples/three-families.txt" | "$PROGRAM" - --limit 5 > out
expect_line '625 assignments with charges from -5 to 5:'

# Two free charges give 4 (φ(1) + ... + φ(limit)) ratios, where φ is Euler's totient. Every value of
# the first charge has some, so these count what the threads' pieces drop or repeat at their edges.
for limit in 255 256 257 512; do
  count=$(awk -v limit=$limit 'BEGIN {
    for (n = 1; n <= limit; n++) {
      total += phi[n] += n
      for (m = 2 * n; m <= limit; m += n) phi[m] -= phi[n]
    }
    print 4 * total
  }')
  printf 'particle a\nparticle b multiplicity 2\n' | "$PROGRAM" - --limit $limit > out
  rows=$(($(wc -l < out) - 2))
  [ $rows -eq "$count" ] || { echo "expected $count rows at limit $limit, not $rows"; exit 1; }
done

# A chain of 600 particles, each opposite to the next, is settled by its linear sums in seconds.
awk 'BEGIN {
  for (i = 1; i <= 600; i++) print "particle p" i
  for (i = 1; i < 600; i++) print "sum charges: p" i " + p" (i + 1)
}' > chain
timeout 40 "$PROGRAM" chain --limit 10 > out || { echo "the chain failed, or took over 40 s"; exit 1; }
expect_line '1 assignment with charges from -10 to 10:'
expect_line "$(awk 'BEGIN { printf "1"; for (i = 0; i < 300; i++) printf " 1 -1" }')"
