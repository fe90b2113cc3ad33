#!/bin/sh
# Follows the listings of the largest designs, on all their inputs. Set PROGRAM to the built program.
set -eu

"$(dirname "$0")/../test/reproduce.py" \
  "recip 20 32" "sqrt 20 32" "rsqrt 20 32" "cbrt 20 32" "log2 20 32" "exp2 20 32" "sin 20 32" \
  "sqrt 20 16 --tables 6" "rsqrt 20 32 --tables 1" "widest 20 32" "arctangent 20 20"
