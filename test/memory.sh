#!/bin/sh
# Runs the built program, $PROGRAM, on problems with more charges than memory can hold. STET_MEMORY
# stands in for a small machine.
set -eu

# Fails unless the file `problem` is refused at once on a machine with this much memory.
expect_refused() {
  code=0
  STET_MEMORY=$1 timeout 5 "$PROGRAM" problem --limit 1 > out 2> err || code=$?
  if [ $code -ne 1 ] || [ -s out ] || ! grep -q 'too many charges' err; then
    echo "expected a refusal in $1, not exit code $code, for:"
    head -n 3 problem err
    exit 1
  fi
}

printf 'particle x copies 3000\nsum charges\nsum cubes\n' > problem
expect_refused 64M
