#!/usr/bin/env python3
"""Uses the built program's tables as a stranger would, by following the recipe in the listing.

The recipe's own lines are run as Python, and the true values are those of the formula above it, or a
curve's as they were written. For each case, the outputs have to be those that the program checked,
less than one unit from the true values, and within any limit. They have to be the same when sum
and y wrap at their printed widths on every line. The sizes, widths and cap have to be true too. Each
case is then run with --max at its highest output, and at one and two units less. Nothing here is
shared with the program. Cases that are given as arguments replace those below.
"""
import math
import os
import random
import re
import subprocess
import sys
from concurrent.futures import ProcessPoolExecutor
from decimal import Decimal, getcontext
from fractions import Fraction

CASES = [
    "recip 1 1",
    "recip 10 10",
    "sqrt 10 6",
    "rsqrt 9 12 --tables 2",
    "cbrt 8 32",
    "cbrt 10 32 --word 32",
    "recip 12 12 --word 8",
    "log2 12 12",
    "exp2 12 10",
    "sin 12 14",
    "sqrt 16 14 --tables 6",
    "recip 20 20",
    "sin 8 8",
    "log2 8 8",
    "log2 6 8 --tables 3",
    "exp2 7 4 --tables 2",
    "sin 16 1",
    "sin 18 32",
    "arctangent 12 10",
    "arctangent 10 32 --word 8",
    "gamma 12 8",
    "corner 11 9 --tables 6",
    "freezer 10 4",
    "zero 3 0",
    "hair 4 32",
    "widest 10 0",
    "widest 16 32 --word 22",
    *(f"{name} {n} {m}" for name in ["cbrt", "exp2", "freezer", "gamma"] for n in [3, 6] for m in range(1, 9)),
    *(f"random{seed} {1 + seed % 8} {seed % 33} --word {1 + seed % 5 * 7}" for seed in range(200)),
]

# A case that names one of these runs `curve`. Each writes the value at x, which runs from 0 up to
# 1, given the number of output bits.
CURVES = {
    "arctangent": lambda x, m: repr(math.atan(8 * x - 4)),
    "gamma": lambda x, m: f"{x**2.2:.6g}",
    "corner": lambda x, m: f"{max(0.3 - x, -0.125):+.4f}",
    "freezer": lambda x, m: f"{-18 - 14 * x * x:.3E}",
    "zero": lambda x, m: "-0.0",
    "hair": lambda x, m: f"{-x}e-999",
    "widest": lambda x, m: repr((x - 0.4987) * 1.99 * 2 ** (40 - m)),
}

# What README.md promises: each function's formula, and where x starts.
FUNCTIONS = {
    "recip": ("1/x", 1),
    "sqrt": ("sqrt(x)", 1),
    "rsqrt": ("1/sqrt(x)", 1),
    "cbrt": ("cbrt(x)", 1),
    "log2": ("log2(x)", 1),
    "exp2": ("2^x", 0),
    "sin": ("sin(x pi / 2)", 0),
}

# The values that these functions stay below, and so their outputs have to.
LIMITS = {"log2": 1, "exp2": 2, "sin": 1}

# These formulas are x^(p/q).
POWERS = {"1/x": (-1, 1), "sqrt(x)": (1, 2), "1/sqrt(x)": (-1, 2), "cbrt(x)": (1, 3)}

getcontext().prec = 50
PI = Decimal("3.14159265358979323846264338327950288419716939937510")


def decimal_sin(x):
    return sum((-1) ** k * (x * PI / 2) ** (2 * k + 1) / math.factorial(2 * k + 1) for k in range(25))


# The others have a quick form in floats, and one in 50 digits for close calls.
OTHERS = {
    "log2(x)": (math.log2, lambda x: x.ln() / Decimal(2).ln()),
    "2^x": (lambda x: 2**x, lambda x: 2**x),
    "sin(x pi / 2)": (lambda x: math.sin(x * math.pi / 2), decimal_sin),
}

SIGNED = (
    "sum and y are signed, with sum_bits and y_bits bits. "
    "sum may wrap along the way, and >> rounds down."
)

# The recipe's phrases that are in English, and the same in Python, whose ~t is also -t - 1. If one
# is reworded, the recipe no longer compiles.
PHRASES = {
    "To work out y from i, where ~t is -t - 1:": "def output(i):",
    "for each correction table:": "for row_bits, group_bits, shift, table in correction_tables:",
    "if corrections are added, or": "if corrections == 'added' else",
    "if they're subtracted": "if corrections == 'subtracted' else None",
    "if there is no cap": "if cap == 'none'",
    "if there is a cap": "if cap != 'none'",
    "sum may be unsigned, with sum_bits bits, and wrap along the way.": "  return sum, y",
    "y fits in y_bits bits.": "",
    SIGNED: "  return sum, y",
}

# The recipe sets sum from the coarse entry and again for each correction, and then sets y either
# with a cap or without. If a rewording hid one of these lines, it wouldn't be narrowed.
ASSIGNMENTS = ["sum", "sum", "y", "y"]


def random_values(seed, n, m):
    """Returns a curve whose values are often whole numbers of units, or a hair from them."""
    rng = random.Random(seed)
    top = 1 << rng.randrange(40)
    low, high = rng.choice([(0, top), (-top, top), (-top, 0)])
    power = rng.choice([0, 1, 1, 1.1, 2])
    values = []
    for i in range(1 << n):
        units = low + (high - low) * Fraction((i / ((1 << n) - 1)) ** power)
        if seed % 3 == 0:
            units = round(units) + rng.choice([-1, 0, 1]) * Fraction(1, 10**30)
        values.append(round(units * 10**70 / 2**m))
    return [f"{value}e-70" for value in sorted(values, reverse=rng.random() < 0.5)]


def is_within_one_unit(formula, x, n, m, y):
    """Says whether y / 2^m is less than 1 / 2^m from the formula's value at x / 2^n."""
    if formula in OTHERS:
        quick, precise = OTHERS[formula]
        if abs(y - quick(x / 2**n) * 2**m) < 0.999:
            return True
        return abs(y - precise(Decimal(x) / 2**n) * 2**m) < 1

    p, q = POWERS[formula]
    top, bottom = (x, 1 << n) if p > 0 else (1 << n, x)
    return (y - 1) ** q * bottom < top << (q * m) < (y + 1) ** q * bottom


class Formula:
    """What's true of a function that's built in. Curve says the same things of a curve."""

    def __init__(self, name, n, m):
        self.n, self.m = n, m
        self.formula, self.start = FUNCTIONS[name]
        self.function = name
        self.input = ""
        self.meaning = f"{self.formula}, where x = {self.start} + i / 2^{n}"
        self.is_falling = name in ["recip", "rsqrt"]
        self.is_signed = False
        self.limit = LIMITS[name] << m if name in LIMITS else math.inf

    def is_right(self, i, y):
        return is_within_one_unit(self.formula, (self.start << self.n) + i, self.n, self.m, y)


class Curve:
    """What's true of a curve, going by an exact reading of its values as they're written."""

    def __init__(self, name, n, m):
        self.n, self.m = n, m
        if name.startswith("random"):
            written = random_values(int(name.removeprefix("random")), n, m)
        else:
            written = [CURVES[name](i / 2**n, m) for i in range(1 << n)]
        self.values = [Fraction(value) * 2**m for value in written]
        least, greatest = min(self.values), max(self.values)
        self.function = "curve"
        self.input = "\n".join(written)
        self.meaning = "the curve's value at input i"
        self.is_falling = self.values[-1] < self.values[0]
        self.is_signed = least < 0
        self.limit = next(1 << k for k in range(41) if -(1 << k) <= least and greatest < 1 << k)

    def is_right(self, i, y):
        return y - 1 < self.values[i] < y + 1


def run(target, options):
    command = [os.environ["PROGRAM"], target.function, str(target.n), str(target.m), *options]
    return subprocess.run(command, input=target.input, capture_output=True, text=True)


def printed(target, options):
    result = run(target, options)
    assert result.returncode == 0, (options, result.stderr)
    return result.stdout


def parse(listing):
    """Returns the heading's fields, then each table's, and then the total's."""
    sections = [{}]
    for line in listing.splitlines():
        if line.startswith(("coarse", "correction ", "total")):
            sections.append({"values": []})
        if line.startswith(" "):
            sections[-1]["values"] += map(int, line.replace(",", " ").split())
        elif not line.startswith("#"):
            for name, value in (word.split("=") for word in line.split() if "=" in word):
                sections[-1][name] = value if value[0].isalpha() else int(value)
    return sections


class Listing:
    """A listing's text, cut into its parts."""

    def __init__(self, text):
        self.text = text
        comparison, explanation = text.split("\n\n")[:2]
        self.comparison = comparison.splitlines()
        self.meaning, *self.recipe = explanation.splitlines()
        self.heading, self.coarse, *self.corrections, self.total = parse(text)


def wrap(number, bits, is_signed):
    lowest = -(1 << (bits - 1)) if is_signed else 0
    return (number - lowest) % (1 << bits) + lowest


def fewest_bits(numbers, is_signed):
    ends = min(numbers), max(numbers)
    return next(b for b in range(is_signed, 64) if all(wrap(n, b, is_signed) == n for n in ends))


def follow(listing, is_narrow):
    """Returns the function that the recipe describes, which gives the finished sum and the output.

    It sees only what the listing has. A narrow one keeps both in numbers of their widths, at every
    line that sets them.
    """
    source = "".join(line.removeprefix("# ") + "\n" for line in listing.recipe)
    for english, python in PHRASES.items():
        source = source.replace(english, python)
    source = re.sub(r"(y = .+) (if cap .+)", r"\2: \1", source)  # Python puts the condition first.
    if is_narrow:
        assignment = r" (sum|y) = (.+)"
        assert [name for name, _ in re.findall(assignment, source)] == ASSIGNMENTS
        source = re.sub(assignment, r" \1 = wrap(\2, \1_bits, is_signed)", source)
    names = {
        **listing.heading,
        "wrap": wrap,
        "is_signed": listing.heading.get("signed") == "yes",
        "index_bits": listing.coarse["index_bits"],
        "coarse": by_index(listing.coarse),
        "correction_tables": [
            (table["row_bits"], table["group_bits"], table["shift"], by_index(table))
            for table in listing.corrections
        ],
    }
    exec(source, names)
    return names["output"]


def by_index(table):
    """A list would let a negative index count from the end, as a controller's array doesn't."""
    return dict(enumerate(table["values"]))


def check_sizes(listing):
    tables = [listing.coarse, *listing.corrections]
    for table in tables:
        assert table["entries"] == len(table["values"])
        assert table["size"] == len(table["values"]) * table["width"]
        assert all(0 <= value < 1 << table["width"] for value in table["values"])
    assert listing.total["size"] == sum(table["size"] for table in tables)
    assert listing.comparison[-1].split()[1:3] == [str(len(tables)), str(listing.total["size"])]


def check_wording(target, listing):
    assert listing.meaning == f"# y / 2^{target.m} is {target.meaning}. Sizes are in bits."


def check_signs(target, listing):
    assert (listing.heading["corrections"] == "subtracted") == target.is_falling
    assert listing.heading.get("signed") == ("yes" if target.is_signed else None)
    assert (listing.recipe[-1] == "# " + SIGNED) == target.is_signed


def check_outputs(target, options, outputs):
    """The outputs are those that --outputs prints, within one unit, and within the limit."""
    lines = printed(target, [*options, "--outputs"]).splitlines()
    assert len(lines) == len(outputs)
    for i, y in enumerate(outputs):
        assert lines[i] == f"{i} {y}", i
        assert target.is_right(i, y), i
        assert -target.limit <= y < target.limit, i


def check_widths(target, listing, sums, outputs):
    """The widths are enough at every line of the recipe, and have no bit to spare."""
    narrow = follow(listing, is_narrow=True)
    for i, exact in enumerate(zip(sums, outputs)):
        assert narrow(i) == exact, i
    assert listing.heading["sum_bits"] == fewest_bits(sums, target.is_signed)
    assert listing.heading["y_bits"] == fewest_bits(outputs, target.is_signed)


def check_cap(target, listing, sums):
    needs_cap = max(sums) >> listing.heading["guard_bits"] >= target.limit
    assert listing.heading["cap"] == (target.limit - 1 if needs_cap else "none")


def check_max(target, options, listing, outputs, max_output):
    """Compares a run that has --max with the listing and the outputs of the run without it."""
    options = [*options, "--max", str(max_output)]
    is_accurate = all(target.is_right(i, max_output) for i, y in enumerate(outputs) if y > max_output)
    if not is_accurate or abs(max_output) >= 1 << 40:
        refusal = run(target, options)
        assert (refusal.returncode, refusal.stdout) == (2, "") and "--max" in refusal.stderr, options
        return

    capped = [min(y, max_output) for y in outputs]
    expected = listing.text
    if max(outputs) > max_output:
        y_bits = fewest_bits(capped, target.is_signed)
        expected = re.sub(r"y_bits=\d+ cap=\S+", f"y_bits={y_bits} cap={max_output}", expected)
    assert printed(target, options) == expected, options
    lines = printed(target, [*options, "--outputs"]).splitlines()
    assert lines == [f"{i} {y}" for i, y in enumerate(capped)], options


def check(case):
    name, n, m, *options = case.split()
    target = (Formula if name in FUNCTIONS else Curve)(name, int(n), int(m))
    listing = Listing(printed(target, options))
    check_sizes(listing)
    check_wording(target, listing)
    check_signs(target, listing)

    sums, outputs = zip(*map(follow(listing, is_narrow=False), range(1 << target.n)))
    check_outputs(target, options, outputs)
    check_widths(target, listing, sums, outputs)
    check_cap(target, listing, sums)
    for step in range(3):
        check_max(target, options, listing, outputs, max(outputs) - step)


if __name__ == "__main__":
    cases = sys.argv[1:] or CASES
    with ProcessPoolExecutor(4) as pool:
        for case, outcome in [(case, pool.submit(check, case)) for case in cases]:
            if error := outcome.exception():
                raise AssertionError(f"the case {case!r} failed") from error
