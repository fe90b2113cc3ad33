# Notes

## Open questions about the spec
None.

## Rules that must always hold
1. Every output of a design that I'm given is less than one unit from the true value, on every input. So a true value that's a whole number of units comes out exactly.
2. The printed listing alone gives exactly the outputs that were checked, also when the sum is unsigned, has just `sum_bits` bits and wraps, and the result is kept in `y_bits` bits.
3. No design that was tried, and passes, is smaller than the one that I'm given.
4. The printed sizes are true: each table has that many entries, and each entry fits in its width.
5. I get a design for every function and pair of widths in range, and an input of over twenty bits is refused.
6. No output of `sin` or `log2` reaches 2^OUTPUT_BITS, and none of `exp2` reaches twice that. That number is the function's limit, and the other four have none.

## Other rules
- Outputs may step backward by one unit, since the least memory comes first.
- "Within one unit" means less than one unit.
- A width counts the bits after the point, for both the input and the output.
- OUTPUT_BITS goes up to 32.
- The default is at most four tables.
- A design passes only if it's within one unit before any cap, so the cap plays no part in the search.
- A size counts only the tables' entries, and not the offset or the code that adds them. An entry takes at least one bit.
- Of designs with the same size, the winner has the fewest tables, then the fewest coarse bits, and then the fewest guard bits.
- The comparison leaves out a number of tables that saves nothing over fewer.
- A word is at most 32 bits, though an entry may take several.
