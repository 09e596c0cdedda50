#!/bin/sh
# Runs the built program, $PROGRAM, on problems that a particle's limit mustn't slow down.
set -eu

# Runs `problem` without its particles' limits, and then with them. Fails if that takes over three
# times as long, with two seconds more for a busy machine.
expect_as_quick() {
  sed '/^particle/s/ limit [0-9]*//' problem > unlimited
  start=$(date +%s)
  "$PROGRAM" unlimited "$@" > all
  allowed=$((3 * ($(date +%s) - start + 1) + 2))
  timeout $allowed "$PROGRAM" problem "$@" > out ||
    { echo "this failed, or took over $allowed s:"; cat problem; exit 1; }
}

cat > problem <<END
limit 300
particle a multiplicity 2 copies 3
particle b multiplicity 3
particle c
particle d multiplicity 2 copies 2 limit 150
sum charges: a - 3 b + c + d
sum charges
sum squares: a - c
sum cubes
END
expect_as_quick
cat > expected <<END
1 assignment with charges from -300 to 300 (d from -150 to 150):
size  a.1  a.2  a.3   b   c  d.1  d.2
   1    0    0    0   0   0    1   -1
END
cmp expected out

# The catalog is the one with no limit on u, less the rows in which u is beyond it.
for limit in 300 599; do
  cat > problem <<END
limit 1000
particle Q multiplicity 6 copies 3
particle u multiplicity 9 limit $limit
particle d multiplicity 9
particle L multiplicity 6
particle e multiplicity 3
particle N copies 2
sum charges: Q + u + d
sum charges: Q + L
sum charges: 1/36 Q + 4/9 u + 1/9 d + 1/4 L + e
sum charges
sum squares: 1/6 Q - 2/3 u + 1/3 d - 1/2 L + e
sum cubes
END
  expect_as_quick --limit 600
  awk -v limit=$limit 'NR > 2 && -limit <= $5 && $5 <= limit { $1 = $1; print }' all > expected
  awk 'NR > 2 { $1 = $1; print }' out | cmp expected -
done
