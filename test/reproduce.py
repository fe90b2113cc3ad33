#!/usr/bin/env python3
"""Uses the built program's tables as a stranger would, by following the recipe in the listing.

For each case, the outputs have to be those that the program checked, and less than one unit from
the true values. The sizes have to be true too. Nothing here is shared with the program.
Cases that are given as arguments replace those below.
"""
import math
import os
import subprocess
import sys
from concurrent.futures import ProcessPoolExecutor
from decimal import Decimal, getcontext

CASES = [
    "recip 1 1",
    "recip 10 10",
    "sqrt 10 6",
    "rsqrt 9 12 --tables 2",
    "cbrt 8 32",
    "cbrt 10 32 --word 32",
    "recip 12 12 --word 8",
    "log2 12 12",
    "exp2 12 10",
    "sin 12 14",
    "sqrt 16 14 --tables 6",
    "recip 20 20",
]

# These functions are x^(p/q).
POWERS = {"recip": (-1, 1), "sqrt": (1, 2), "rsqrt": (-1, 2), "cbrt": (1, 3)}

getcontext().prec = 50
PI = Decimal("3.14159265358979323846264338327950288419716939937510")


def decimal_sin(t):
    return sum((-1) ** k * (t * PI / 2) ** (2 * k + 1) / math.factorial(2 * k + 1) for k in range(25))


# The others have a quick form in floats, and one in 50 digits for close calls.
OTHERS = {
    "log2": (lambda t: math.log2(1 + t), lambda t: (1 + t).ln() / Decimal(2).ln()),
    "exp2": (lambda t: 2**t, lambda t: 2**t),
    "sin": (lambda t: math.sin(t * math.pi / 2), decimal_sin),
}


def run(arguments):
    command = [os.environ["PROGRAM"], *arguments.split()]
    return subprocess.run(command, check=True, stdout=subprocess.PIPE, text=True).stdout


def parse(listing):
    """Returns the heading's fields, then each table's, and then the total's."""
    sections = [{}]
    for line in listing.splitlines():
        if line.startswith(("coarse", "correction ", "total")):
            sections.append({"values": []})
        if line.startswith(" "):
            sections[-1]["values"] += map(int, line.replace(",", " ").split())
        elif not line.startswith("#"):
            for name, value in (word.split("=") for word in line.split() if "=" in word):
                sections[-1][name] = value if value[0].isalpha() else int(value)
    return sections


def output(heading, coarse, corrections, i):
    n = heading["input_bits"]
    total = heading["offset"] + coarse["values"][i >> (n - coarse["index_bits"])]
    for table in corrections:
        half = 1 << (table["group_bits"] - 1)
        row = (i >> (n - table["row_bits"])) << (table["group_bits"] - 1)
        column = (i >> table["shift"]) & (half + half - 1)
        values = table["values"]
        t = values[row + column - half] if column >= half else ~values[row + half - 1 - column]
        total += t if heading["corrections"] == "added" else -t
    return total >> heading["guard_bits"]


def is_within_one_unit(function, n, m, i, y):
    if function in OTHERS:
        quick, precise = OTHERS[function]
        if abs(y - quick(i / 2**n) * 2**m) < 0.999:
            return True
        return abs(y - precise(Decimal(i) / 2**n) * 2**m) < 1

    p, q = POWERS[function]
    x = (1 << n) + i
    top, bottom = (x, 1 << n) if p > 0 else (1 << n, x)
    return (y - 1) ** q * bottom < top << (q * m) < (y + 1) ** q * bottom


def check(case):
    function, n, m = case.split()[:3]
    n, m = int(n), int(m)
    heading, coarse, *corrections, total = parse(run(case))
    for table in [coarse, *corrections]:
        assert table["size"] == len(table["values"]) * table["width"], case
        assert all(0 <= value < 1 << table["width"] for value in table["values"]), case
    assert total["size"] == sum(table["size"] for table in [coarse, *corrections]), case

    lines = run(case + " --outputs").splitlines()
    assert len(lines) == 1 << n, case
    for i, line in enumerate(lines):
        y = output(heading, coarse, corrections, i)
        assert line == f"{i} {y}", (case, i)
        assert is_within_one_unit(function, n, m, i, y), (case, i)


if __name__ == "__main__":
    with ProcessPoolExecutor(4) as pool:
        list(pool.map(check, sys.argv[1:] or CASES))
