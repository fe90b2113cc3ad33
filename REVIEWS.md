# Reviews

## 2027-01-07, after `--max` was added
**No bug found.**

### What I tried
- 20,000 random curves of up to 9 input bits: signed, flat, stepped, a hair from whole numbers and near 2^40, with various `--tables` and `--word`, and `--max` at, above and below the least that's allowed. I followed each listing's recipe in its printed widths, and compared it with exact fractions, with `--outputs`, and with the listing without `--max`.
- Odd spellings and edges of Y, of the other options and of values. Input that's closed, a folder, the program's own output or a line of 1 GB, and output that's closed or full.
- About 130 curves of 2^20 values with the default tables: lines, rounded lines, ripples, noise and jumps. The worst took 21 seconds and 3 GB, as README.md says. Six of the functions at 20 input bits, with odd words and up to 21 tables, each took under 6 seconds.

### For the owner to decide
README.md or NOTES.md allows each of these, but they could hurt a user.

1. **Many tables on a straight line take minutes, with no sign of progress.** `curve 20 20` on the values `3.3 * i / 2^20`, in full precision, takes 2 seconds. With `--tables 6` it takes 22, and with `--tables 21` it takes 6.5 minutes and 1.7 GB. `curve 20 0 --tables 5` on `1000.3 * i + 2 * sin(i * pi / 2 + 0.7)` had used 3.6 GB when I stopped it after two minutes. Is the warning in README.md enough?
2. **`--max` is refused if a value is exactly Y + 1,** which is common at the end of a range. This is the open question in NOTES.md.
   - The ticket's sine, `1000 * sin(i / 1024 * pi / 2)`, takes `--max 999` when it's written with three decimals. With two, its last value is `1000.00`, and it exits with 2.
   - `recip 16 16 --max 65535` exits with 2 because of input 0 alone. Cutting that value off and using `curve`, as NOTES.md suggests, takes 20,480 bits in place of 12,032.
3. **Values with too few decimals can cost far more memory, and the run doesn't say why.** The line in item 1 takes 1,200 bits in full precision, and 213,070 when it's written with six decimals, as `%f` does. The ticket's sine takes 920 bits, and 5,120 in whole numbers up to 999.
4. **Outputs can flicker where a curve is flat.** `curve 10 0` on `min(0.37 * i, 200.5)` goes back and forth between 200 and 201, and steps backward 59 times, though every value there is the same. That could make a saturated control signal chatter.
5. **A file that's cut short inside its last value can pass.** If `40.5 30.5 20.5 10.5`, one to a line, loses its last `0.5` and line feed, `curve 2 0` gives 1 for the last input and exits with 0. Asking for a final line feed would catch that, but would refuse some good files.
