# Notes

## Open questions about the spec
- A ramp that levels off has to be quick with any `--tables`, but a straight line, with or without a ripple, may be slow. I count two kinds of ramp as straight lines, and they can still be slow: one that loses less than three units by leveling off, and one whose corner is at a multiple of 1/32 of the inputs. For example, `1.91 * min(i, 2^20 - 2)` takes 10 seconds and 2 GB with `--tables 21`. Is that acceptable?

## Rules that must always hold
1. Every output of a design that I'm given is less than one unit from the true value, on every input. So a true value that's a whole number of units comes out exactly. A curve's true values are exactly what's written.
2. The printed listing alone gives exactly the outputs that were checked, also when I follow its recipe line by line, and keep sum in `sum_bits` bits and y in `y_bits` bits at every step. The sum may wrap. Both are in two's complement if the listing says `signed=yes`, and otherwise unsigned.
3. No design that was tried, and passes, is smaller than the one that I'm given.
4. The printed sizes are true: each table has that many entries, and each entry fits in its width. No entry is negative.
5. I get a design for every function and pair of widths in range, and for every curve that's accepted, with any `--max` that rule 1 allows. An input of over twenty bits is refused.
6. No output of `sin` or `log2` reaches 2^OUTPUT_BITS, and none of `exp2` reaches twice that. That number is the function's limit, and `recip`, `sqrt`, `rsqrt` and `cbrt` have none.
7. A curve's outputs need no more bits than its values: each is below the curve's limit, and none is below its negative. The limit is the least of 1, 2, 4, 8, … output units for which that's true of the values.
8. No output is above the Y that I gave with `--max`. A Y that's a unit or more below any true value is refused, as rule 1 couldn't hold too.
9. `--max` costs no table memory. It changes only `cap`, `y_bits` and the outputs that would be above Y, so it changes nothing if there are none.

## Other rules
- Outputs may step backward by one unit, since the least memory comes first.
- "Within one unit" means less than one unit.
- A width counts the bits after the point, for both the input and the output.
- OUTPUT_BITS goes up to 32. It may be 0 only for a curve.
- The default is at most four tables.
- A design passes only if it's within one unit before any cap, so the cap plays no part in the search.
- Y is written as digits with an optional sign, so `999.0` and `1e3` are refused. If `--max` is given twice, the last one counts, as for the other options.
- A curve's faults are reported before a Y that's too low for it.
- A size counts only the tables' entries, and not the offset or the code that adds them. An entry takes at least one bit.
- Of designs with the same size, the winner has the fewest tables, then the fewest coarse bits, and then the fewest guard bits.
- The comparison leaves out a number of tables that saves nothing over fewer.
- A word is at most 32 bits, though an entry may take several.
- Only `curve` reads standard input, and it stops at the first line at fault. Input that can't be read exits with 2 as well.
- Only a line feed ends a line. A comment may hold any bytes, but one that follows a value isn't skipped.
- A curve falls if its last value is below its first, however slightly. Then its corrections are subtracted.
- A curve is signed if any value is below zero, however slightly, even if no output is.
- A signed width is at least one bit. An unsigned one is 0 if its number is always zero.
- With the default tables, a curve of 2^20 values takes under a minute, even if it bends most in the middle, or has a corner.
