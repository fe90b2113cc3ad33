#!/usr/bin/env python3
"""Uses the built program's tables as a stranger would, by following the recipe in the listing.

The recipe's own lines are run as Python, and the true values are those of the formula above it. For
each case, the outputs have to be those that the program checked, less than one unit from the
true values, and below any limit. They have to be the same with a sum that wraps at its printed
width. The sizes, widths and cap have to be true too. Nothing here is shared with the program.
Cases that are given as arguments replace those below.
"""
import math
import os
import re
import subprocess
import sys
from concurrent.futures import ProcessPoolExecutor
from decimal import Decimal, getcontext

CASES = [
    "recip 1 1",
    "recip 10 10",
    "sqrt 10 6",
    "rsqrt 9 12 --tables 2",
    "cbrt 8 32",
    "cbrt 10 32 --word 32",
    "recip 12 12 --word 8",
    "log2 12 12",
    "exp2 12 10",
    "sin 12 14",
    "sqrt 16 14 --tables 6",
    "recip 20 20",
    "sin 8 8",
    "log2 8 8",
    "log2 6 8 --tables 3",
    "exp2 7 4 --tables 2",
    "sin 16 1",
    "sin 18 32",
]

# What README.md promises: each function's formula, and where x starts.
FUNCTIONS = {
    "recip": ("1/x", 1),
    "sqrt": ("sqrt(x)", 1),
    "rsqrt": ("1/sqrt(x)", 1),
    "cbrt": ("cbrt(x)", 1),
    "log2": ("log2(x)", 1),
    "exp2": ("2^x", 0),
    "sin": ("sin(x pi / 2)", 0),
}

# The values that these functions stay below, and so their outputs have to.
LIMITS = {"log2": 1, "exp2": 2, "sin": 1}

# These formulas are x^(p/q).
POWERS = {"1/x": (-1, 1), "sqrt(x)": (1, 2), "1/sqrt(x)": (-1, 2), "cbrt(x)": (1, 3)}

getcontext().prec = 50
PI = Decimal("3.14159265358979323846264338327950288419716939937510")


def decimal_sin(x):
    return sum((-1) ** k * (x * PI / 2) ** (2 * k + 1) / math.factorial(2 * k + 1) for k in range(25))


# The others have a quick form in floats, and one in 50 digits for close calls.
OTHERS = {
    "log2(x)": (math.log2, lambda x: x.ln() / Decimal(2).ln()),
    "2^x": (lambda x: 2**x, lambda x: 2**x),
    "sin(x pi / 2)": (lambda x: math.sin(x * math.pi / 2), decimal_sin),
}

MEANING = r"# y / 2\^(\d+) is (.+), where x = (\d+) \+ i / 2\^(\d+)\. Sizes are in bits\."

# The recipe's phrases that are in English, and the same in Python, whose ~t is also -t - 1. If one
# is reworded, the recipe no longer compiles.
PHRASES = {
    "To work out y from i, where ~t is -t - 1:": "def output(i):",
    "for each correction table:": "for row_bits, group_bits, shift, table in correction_tables:",
    "if corrections are added, or": "if corrections == 'added' else",
    "if they're subtracted": "if corrections == 'subtracted' else None",
    "if there is a cap": "if cap != 'none' else y",
    "sum may be unsigned, with sum_bits bits, and wrap along the way.": "  return sum, y",
    "y fits in y_bits bits.": "",
}


def run(arguments):
    command = [os.environ["PROGRAM"], *arguments.split()]
    return subprocess.run(command, check=True, stdout=subprocess.PIPE, text=True).stdout


def parse(listing):
    """Returns the heading's fields, then each table's, and then the total's."""
    sections = [{}]
    for line in listing.splitlines():
        if line.startswith(("coarse", "correction ", "total")):
            sections.append({"values": []})
        if line.startswith(" "):
            sections[-1]["values"] += map(int, line.replace(",", " ").split())
        elif not line.startswith("#"):
            for name, value in (word.split("=") for word in line.split() if "=" in word):
                sections[-1][name] = value if value[0].isalpha() else int(value)
    return sections


def follow(recipe, heading, coarse, corrections, is_narrow):
    """Returns the function that the recipe describes, which gives the finished sum and the output.

    It sees only what the listing has. A narrow one keeps both in unsigned numbers of their widths.
    """
    source = "".join(line.removeprefix("# ") + "\n" for line in recipe)
    for english, python in PHRASES.items():
        source = source.replace(english, python)
    if is_narrow:
        source, count = re.subn(r" sum = (.+)", r" sum = (\1) % (1 << sum_bits)", source)
        assert count == 2
        source = source.replace("return sum, y", "return sum, y % (1 << y_bits)")
    names = {
        **heading,
        "index_bits": coarse["index_bits"],
        "coarse": by_index(coarse),
        "correction_tables": [
            (table["row_bits"], table["group_bits"], table["shift"], by_index(table))
            for table in corrections
        ],
    }
    exec(source, names)
    return names["output"]


def by_index(table):
    """A list would let a negative index count from the end, as a controller's array doesn't."""
    return dict(enumerate(table["values"]))


def is_within_one_unit(formula, x, n, m, y):
    """Says whether y / 2^m is less than 1 / 2^m from the formula's value at x / 2^n."""
    if formula in OTHERS:
        quick, precise = OTHERS[formula]
        if abs(y - quick(x / 2**n) * 2**m) < 0.999:
            return True
        return abs(y - precise(Decimal(x) / 2**n) * 2**m) < 1

    p, q = POWERS[formula]
    top, bottom = (x, 1 << n) if p > 0 else (1 << n, x)
    return (y - 1) ** q * bottom < top << (q * m) < (y + 1) ** q * bottom


def check(case):
    function, n, m = case.split()[:3]
    n, m = int(n), int(m)
    listing = run(case)
    heading, coarse, *corrections, total = parse(listing)
    for table in [coarse, *corrections]:
        assert table["entries"] == len(table["values"]), case
        assert table["size"] == len(table["values"]) * table["width"], case
        assert all(0 <= value < 1 << table["width"] for value in table["values"]), case
    assert total["size"] == sum(table["size"] for table in [coarse, *corrections]), case

    comparison, (meaning, *recipe) = (part.splitlines() for part in listing.split("\n\n")[:2])
    assert comparison[-1].split()[1:3] == [str(1 + len(corrections)), str(total["size"])], case
    output_bits, formula, start, input_bits = re.fullmatch(MEANING, meaning).groups()
    assert (formula, int(start)) == FUNCTIONS[function], case
    assert (int(input_bits), int(output_bits)) == (n, m), case

    exact = follow(recipe, heading, coarse, corrections, is_narrow=False)
    narrow = follow(recipe, heading, coarse, corrections, is_narrow=True)
    limit = LIMITS[function] << m if function in LIMITS else math.inf
    highest_sum = highest_y = 0
    lines = run(case + " --outputs").splitlines()
    assert len(lines) == 1 << n, case
    for i, line in enumerate(lines):
        finished_sum, y = exact(i)
        assert narrow(i) == (finished_sum, y), (case, i)
        assert line == f"{i} {y}", (case, i)
        assert is_within_one_unit(formula, (int(start) << n) + i, n, m, y), (case, i)
        assert y < limit, (case, i)
        highest_sum, highest_y = max(highest_sum, finished_sum), max(highest_y, y)

    assert heading["sum_bits"] == highest_sum.bit_length(), case
    assert heading["y_bits"] == highest_y.bit_length(), case
    needs_cap = highest_sum >> heading["guard_bits"] >= limit
    assert heading["cap"] == (limit - 1 if needs_cap else "none"), case


if __name__ == "__main__":
    with ProcessPoolExecutor(4) as pool:
        list(pool.map(check, sys.argv[1:] or CASES))
