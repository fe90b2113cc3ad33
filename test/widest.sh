#!/bin/sh
# Runs each function at the largest widths. This also shows that the series can be rounded at every
# input of every width, since the program would panic at one that couldn't.
set -eu

for function in recip sqrt rsqrt cbrt log2 exp2 sin; do
  "$PROGRAM" $function 20 32 > listing
  tail -n 1 listing | grep -q '^total size='
done
