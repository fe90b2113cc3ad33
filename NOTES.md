# Notes

## Rules that must always hold
1. Every output of a design that I'm given is less than one unit from the true value, on every input. That's what "within one unit" means, so a true value that's a whole number of units comes out exactly. A curve's true values are exactly what's written.
2. The printed listing alone gives exactly the outputs that were checked, also when I follow its recipe line by line, and keep sum in `sum_bits` bits and y in `y_bits` bits at every step. The sum may wrap. Both are in two's complement if the listing says `signed=yes`, and otherwise unsigned.
3. No design that was tried, and passes, is smaller than the one that I'm given.
4. The printed sizes are true: each table has that many entries, and each entry fits in its width. No entry is negative.
5. I get a design for every function and pair of widths in range, and for every curve that's accepted, with any `--max` that rule 1 allows. An input of over twenty bits is refused.
6. Every output is below its function's limit, and none is below the limit's negative. The limit is 2^OUTPUT_BITS for `sin` and `log2`, and twice that for `exp2`. For a curve, it's the least of 1, 2, 4, 8, … output units for which the same is true of the values, so the outputs need no more bits than those do. `recip`, `sqrt`, `rsqrt` and `cbrt` have no limit.
7. No output is above the Y that I gave with `--max`, and a Y that's a unit or more below any true value is refused, as rule 1 couldn't hold too. The option costs no table memory. It changes only `cap`, `y_bits` and the outputs that would be above Y, so it changes nothing if there are none.

## Other rules
- Y is written as digits with an optional sign, so `999.0` and `1e3` are refused.
- If an option is given twice, the last one counts.
- A word is at most 32 bits, though an entry may take several.
- A size counts only the tables' entries, and not the offset or the code that adds them. An entry takes at least one bit.
- Of designs with the same size, the winner has the fewest tables, then the fewest coarse bits, and then the fewest guard bits.
- The comparison leaves out a number of tables that saves nothing over fewer.
- A signed `sum_bits` or `y_bits` is at least 1. An unsigned one is 0 if its number is always zero.
- Reading a curve stops at the first line at fault, and a curve's faults are reported before a Y that's too low for it. Input that can't be read exits with 2 as well.
- Only a line feed ends a line. A comment may hold any bytes, but one that follows a value isn't skipped.
- A curve falls if its last value is below its first, however slightly. Then its corrections are subtracted.
- With the default tables, a curve of 2^20 values takes under a minute, even if it bends most in the middle, or has a corner.
