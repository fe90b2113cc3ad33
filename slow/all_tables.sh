#!/bin/sh
# However many tables are allowed, an answer has to come within a minute on four cores. This allows
# them all, at the widest input. Set PROGRAM to the built program.
set -eu

for function in recip sqrt rsqrt cbrt log2 exp2 sin; do
  for output_bits in 4 8 12 14 16 18 20 24 32; do
    for word in 1 8; do
      arguments="$function 20 $output_bits --word $word --tables 21"
      timeout 60 "$PROGRAM" $arguments > /dev/null || { echo "no answer for $arguments"; exit 1; }
    done
  done
done
