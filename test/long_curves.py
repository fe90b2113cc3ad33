#!/usr/bin/env python3
"""With the default tables, 2^20 values have to take under a minute, wherever the curve bends."""
import math

from curve_runner import assert_total_size, curve_listing

COUNT = 1 << 20

# Each has its output bits, its value at x, and the size of its smallest design.
CURVES = {
    "a bend in the middle": (20, lambda x: math.atan(8 * (x - 0.5)) / 4, 151552),
    "flat ends": (20, lambda x: 1 / (1 + math.exp(-40 * (x - 0.47))), 540672),
    "a corner": (16, lambda x: max(0.2 * x, 0.2 * 0.613 + 2 * (x - 0.613)), 589824),
    "two corners": (12, lambda x: min(max(x, 0.3), 0.7), 13312),
    "a steep end": (12, lambda x: -math.asin(x), 2916352),
    "a jump": (32, lambda x: x / 2 + 0.25 * (x > 0.7001), 32505856),
    "a step of one unit": (0, lambda x: x * COUNT >= 388811, 245762),
    "one stray value": (20, lambda x: 10 * x + 5 / COUNT * (x * COUNT == 700001), 14155776),
}

for name, (output_bits, value, size) in CURVES.items():
    values = [value(i / COUNT) for i in range(COUNT)]
    listing = curve_listing(values, decimals=9, seconds=60, output_bits=output_bits)
    assert_total_size(listing, size, name)
