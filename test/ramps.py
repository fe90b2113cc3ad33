#!/usr/bin/env python3
"""A ramp that levels off has to get its design in seconds, however many tables are allowed.

Each run takes about a second at most. The time limit is loose, as other scripts run beside this.
"""
import hashlib

from curve_runner import assert_total_size, curve_listing

# The most tables that any input can use: the coarse one, and one for each of twenty bits.
ALL_TABLES = 21


def ramp_listing(input_bits, tables, slope, flat_start=0, flat_end=0):
    """The ramp is level for that many steps at its start, and at its end."""
    count = 1 << input_bits
    values = [slope * min(max(i, flat_start), count - 1 - flat_end) for i in range(count)]
    return curve_listing(values, decimals=1, seconds=30, tables=tables)


# This listing is too long to write out.
digest = hashlib.sha256(ramp_listing(14, 8, 1000.3, flat_end=2).encode()).hexdigest()
assert digest == "937afa0af59368ea974ba75d231ae1e0d1ea6e58c1ff2be8805347b6c9d3d575"

# Each of these is a ramp's arguments, and the size of its smallest design.
for ramp, size in [
    ((16, 6, 1000.3, 0, 2), 1146880),
    ((16, 6, -1000.3, 0, 2), 1146880),
    ((20, 5, 3.3, 0, 8), 4194304),
    ((20, ALL_TABLES, 3.3, 0, 8), 4194304),
    ((20, ALL_TABLES, 3.3, 0, 2**20 - 1 - 3460000 / 3.3), 13107200),  # It levels off at 3460000.
    ((20, ALL_TABLES, 1000.3, 4096, 2), 20447232),
]:
    assert_total_size(ramp_listing(*ramp), size, ramp)

# These only have to finish in time, whichever end is level and whichever way they go.
for flat in [(0, 1), (0, 2), (0, 8), (0, 91), (0, 255), (0, 1000), (256, 2), (3, 3)]:
    for flat_start, flat_end in {flat, flat[::-1]}:
        for slope in [3.3, -3.3, 1000.3, -1000.3]:
            ramp_listing(16, ALL_TABLES, slope, flat_start, flat_end)
