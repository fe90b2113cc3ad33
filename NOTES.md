# Notes

## Open questions about the spec
- **May the outputs step backward?** Today they may, by one unit, as each can be rounded either way. `sqrt 8 8` gives 314 at input 127 and 313 at 128, which could upset a control loop or a search over the outputs. We could refuse such designs, which would often cost memory.
- **Is an error of exactly one unit "within one unit"?** We take the stricter reading: the error is below one unit, so a true value that's a whole number of units comes out exactly.
- **What does a width count?** We count the bits after the binary point, for both the input and the output. So a unit is 2^-output_bits, and an output of 1 or more needs bits before the point too.
- **How wide may the output be?** The spec limits only the input. We stop at 32 bits, where a cube root's exact test still fits in 128-bit integers.
- **Two tables, or several?** The title says two, and the text says several. The user sets the most that the controller can afford, and the default is four.

## Rules that must always hold
1. Every output of a design that I'm given is less than one unit from the true value, on every input.
2. The printed tables alone give exactly the outputs that were checked.
3. No design that was tried, and passes, is smaller than the one that I'm given.
4. The printed sizes are true: each table has that many entries, and each entry fits in its width.
5. I get a design for every function and pair of widths in range, and an input of over twenty bits is refused.
6. No output of `sin` or `log2` reaches 2^OUTPUT_BITS, and none of `exp2` reaches twice that. That number is the function's limit, and the other four have none.

## Other rules
- A design passes only if it's within one unit before any cap, so the cap plays no part in the search.
- A size counts only the tables' entries, and not the offset or the code that adds them. An entry takes at least one bit.
- Of designs with the same size, the winner has the fewest tables, then the fewest coarse bits, and then the fewest guard bits.
- The comparison leaves out a number of tables that saves nothing over fewer.
- A word is at most 32 bits, though an entry may take several.
