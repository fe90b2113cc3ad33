#!/usr/bin/env python3
"""A ramp that levels off has to get its design in seconds, however many tables are allowed.

Each run takes about a second at most. The time limit is loose, as other scripts run beside this.
"""
import hashlib
import os
import subprocess


def listing(input_bits, tables, values):
    command = [os.environ["PROGRAM"], "curve", str(input_bits), "0", "--tables", str(tables)]
    lines = "".join(f"{value:.1f}\n" for value in values)
    return subprocess.check_output(command, input=lines, text=True, timeout=30)


def ramp(input_bits, slope, low, high):
    return [slope * min(max(i, low), high) for i in range(1 << input_bits)]


# This listing is too long to write out.
digest = hashlib.sha256(listing(14, 8, ramp(14, 1000.3, 0, 16381)).encode()).hexdigest()
assert digest == "937afa0af59368ea974ba75d231ae1e0d1ea6e58c1ff2be8805347b6c9d3d575"

assert listing(20, 5, ramp(20, 3.3, 0, 1048567)).endswith("\ntotal size=4194304\n")
for slope in [1000.3, -1000.3]:
    assert listing(16, 6, ramp(16, slope, 0, 65533)).endswith("\ntotal size=1146880\n"), slope

# Each ramp levels off for that many inputs at its start, and at its end.
for flat in [(0, 1), (0, 2), (0, 8), (0, 91), (0, 255), (0, 1000), (256, 2), (3, 3)]:
    for before, after in {flat, flat[::-1]}:
        for slope in [3.3, -3.3, 1000.3, -1000.3]:
            listing(16, 21, ramp(16, slope, before, 65535 - after))

for slope, low, high, size in [
    (3.3, 0, 1048567, 4194304),
    (3.3, 0, 3460000 / 3.3, 13107200),
    (1000.3, 4096, 1048573, 20447232),
]:
    assert listing(20, 21, ramp(20, slope, low, high)).endswith(f"\ntotal size={size}\n"), high
