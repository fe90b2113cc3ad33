#!/bin/sh
# Asks for a design for every function and pair of widths. Set PROGRAM to the built program.
set -eu

for function in recip sqrt rsqrt cbrt log2 exp2 sin; do
  for input_bits in $(seq 20); do
    for output_bits in $(seq 32); do
      "$PROGRAM" $function $input_bits $output_bits > /dev/null ||
        { echo "no design for $function $input_bits $output_bits"; exit 1; }
    done
  done
done
