#!/bin/sh
# Runs the built program, $PROGRAM, to time it on problems in which particles have their own limits.
set -eu
examples=$(dirname "$0")/../examples

# Runs `problem` without its particles' limits, and then with them. Fails if that takes over three
# times as long, with two seconds more for a busy machine.
expect_as_quick() {
  sed '/^particle/s/ limit [0-9]*//' problem > unlimited
  start=$(date +%s)
  "$PROGRAM" unlimited "$@" > all
  allowed=$((3 * ($(date +%s) - start + 1) + 2))
  timeout $allowed "$PROGRAM" problem "$@" > out ||
    { echo "this failed, or took over $allowed s:"; cat problem; exit 1; }
}

# Fails unless a file with three tight families has `count` assignments at this limit, within 20 s.
expect_in_reach() {
  file=$1 limit=$2 count=$3
  tight='(Q from -1 to 1, u from -1 to 1, d from -1 to 1, L from -1 to 1, e from -1 to 1)'
  timeout 20 "$PROGRAM" "$file" --limit "$limit" > out ||
    { echo "$file failed, or took over 20 s"; exit 1; }
  [ "$(head -n 1 out)" = "$count assignments with charges from -$limit to $limit $tight:" ] ||
    { echo "expected $count assignments for $file, not:"; head out; exit 1; }
}

# A loose limit on one particle doesn't slow a search.
cat > problem <<END
limit 300
particle a multiplicity 2 copies 3
particle b multiplicity 3
particle c
particle d multiplicity 2 copies 2 limit 150
sum charges: a - 3 b + c + d
sum charges
sum squares: a - c
sum cubes
END
expect_as_quick
cat > expected <<END
1 assignment with charges from -300 to 300 (d from -150 to 150):
size  a.1  a.2  a.3   b   c  d.1  d.2
   1    0    0    0   0   0    1   -1
END
cmp expected out

# The catalog is the one with no limit on u, less the rows in which u is beyond it.
for limit in 300 599; do
  cat > problem <<END
limit 1000
particle Q multiplicity 6 copies 3
particle u multiplicity 9 limit $limit
particle d multiplicity 9
particle L multiplicity 6
particle e multiplicity 3
particle N copies 2
sum charges: Q + u + d
sum charges: Q + L
sum charges: 1/36 Q + 4/9 u + 1/9 d + 1/4 L + e
sum charges
sum squares: 1/6 Q - 2/3 u + 1/3 d - 1/2 L + e
sum cubes
END
  expect_as_quick --limit 600
  awk -v limit=$limit 'NR > 2 && -limit <= $5 && $5 <= limit { $1 = $1; print }' all > expected
  awk 'NR > 2 { $1 = $1; print }' out | cmp expected -
done

# Tight limits put a wide range within reach, whether the wide particle is listed last or first.
{ echo 'particle N copies 3'; grep -v '^particle N' "$examples/wide-neutrinos.txt"; } > wide-first
expect_in_reach "$examples/wide-neutrinos.txt" 100 8
expect_in_reach wide-first 100 8

# So they do with scalars that couplings fix, even if those are listed first.
{
  printf 'scalar S\nscalar H\n'
  cat wide-first
  grep '^allow' "$examples/higgs.txt"
  echo 'allow: N + N + S'
} > with-scalars
expect_in_reach with-scalars 3000 24
