#!/bin/sh
# Runs the built program, $PROGRAM, on problems with more charges than memory can hold. STET_MEMORY
# stands in for a small machine.
set -eu

# Fails unless the file `problem` is refused at once on a machine with this much memory.
expect_refused() {
  code=0
  STET_MEMORY=$1 timeout 5 "$PROGRAM" problem --limit 1 > out 2> err || code=$?
  if [ $code -ne 1 ] || [ -s out ] || ! grep -q 'too many charges' err; then
    echo "expected a refusal in $1, not exit code $code, for:"
    head -n 3 problem err
    exit 1
  fi
}

printf 'particle x copies 3000\nsum charges\nsum cubes\n' > problem
expect_refused 64M

# Writes a problem with so many particles, which have so many copies each.
write_particles() {
  awk -v count="$1" -v copies="$2" 'BEGIN {
    for (i = 1; i <= count; i++) print "particle p" i " copies " copies
  }' > problem
}

# It's the total that counts, however it's made up.
for count in 1 2 50 2000; do
  write_particles $count $((2000 / count))
  expect_refused 64M
  write_particles $count $((4000 / count))
  expect_refused 256M
done

printf 'particle a\nparticle b copies 9223372036854775807\n' > problem
expect_refused 64M

# The same problem is answered by a machine that has room for it.
write_particles 1000 1
awk 'BEGIN { for (i = 1; i < 1000; i++) print "sum cubes: p" i " + p" (i + 1) }' >> problem
expect_refused 24M
STET_MEMORY=128M "$PROGRAM" problem --limit 1 > out
[ "$(head -n 1 out)" = '1 assignment with charges from -1 to 1:' ]
