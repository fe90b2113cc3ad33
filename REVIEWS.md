# Reviews

## 2027-01-07, after `--max` was added
**No bug found.**

### What I tried
- 20,000 random curves of up to 9 input bits: signed, flat, stepped, a hair from whole numbers and near 2^40, with various `--tables` and `--word`, and `--max` at, above and below the least that's allowed. I followed each listing's recipe in its printed widths, and compared it with exact fractions, with `--outputs`, and with the listing without `--max`.
- Odd spellings and edges of Y, of the other options and of values. Input that's closed, a folder, the program's own output or a line of 1 GB, and output that's closed or full.
- About 130 curves of 2^20 values with the default tables: lines, rounded lines, ripples, noise and jumps. The worst took 21 seconds and 3 GB, as README.md says. Six of the functions at 20 input bits, with odd words and up to 21 tables, each took under 6 seconds.

### For the owner to decide
README.md or NOTES.md allows each of these, but they could hurt a user.

1. **Many tables on a straight line take minutes, with no sign of progress.** `curve 20 20` on the values `3.3 * i / 2^20`, in full precision, takes 2 seconds. With `--tables 6` it takes 22, and with `--tables 21` it takes 6.5 minutes and 1.7 GB. `curve 20 0 --tables 5` on `1000.3 * i + 2 * sin(i * pi / 2 + 0.7)` had used 3.6 GB when I stopped it after two minutes. Is the warning in README.md enough?
2. **`--max` is refused if a value is exactly Y + 1,** which is common at the end of a range. This is the open question in NOTES.md.
   - The ticket's sine, `1000 * sin(i / 1024 * pi / 2)`, takes `--max 999` when it's written with three decimals. With two, its last value is `1000.00`, and it exits with 2.
   - `recip 16 16 --max 65535` exits with 2 because of input 0 alone. Cutting that value off and using `curve`, as NOTES.md suggests, takes 20,480 bits in place of 12,032.
3. **Values with too few decimals can cost far more memory, and the run doesn't say why.** The line in item 1 takes 1,200 bits in full precision, and 213,070 when it's written with six decimals, as `%f` does. The ticket's sine takes 920 bits, and 5,120 in whole numbers up to 999.
4. **Outputs can flicker where a curve is flat.** `curve 10 0` on `min(0.37 * i, 200.5)` goes back and forth between 200 and 201, and steps backward 59 times, though every value there is the same. That could make a saturated control signal chatter.
5. **A file that's cut short inside its last value can pass.** If `40.5 30.5 20.5 10.5`, one to a line, loses its last `0.5` and line feed, `curve 2 0` gives 1 for the last input and exits with 0. Asking for a final line feed would catch that, but would refuse some good files.

## 2027-01-07, a second look
**One bug, in time and memory. No wrong answer found.**

### Bug: a ramp that levels off at its last few inputs takes minutes and many GB
This is a gain that saturates just before full scale:

    awk 'BEGIN { for (i = 0; i < 2^20; i++) printf "%.1f\n", 3.3 * (i < 1048567 ? i : 1048567) }' > ramp.txt
    smalltables curve 20 0 --tables 5 < ramp.txt

**It should take about a second,** since the same file in reverse order (`tac ramp.txt`) takes 0.5 seconds and 113 MB, for 4,194,304 bits. **It printed nothing, and had used 15 GB when I stopped it** after 65 seconds. With the default tables it takes 9 seconds and 1.5 GB, and gives that same size.

Other ramps do it too. These have one decimal and 0 output bits, and were run on four cores.

| Value at i | INPUT_BITS | `--tables` | As written | In reverse order |
|-|-|-|-|-|
| `1000.3 * min(i, 65533)` | 16 | 6 | 53 s, 9 GB | 0.1 s, 20 MB |
| the same | 16 | 7 | stopped at 107 s, 15 GB | 0.1 s, 19 MB |
| `min(3.3 * i, 3460000)` | 20 | 6 | 86 s, 9 GB | 0.6 s, 117 MB |

Where both orders finished, their sizes were equal. README.md does warn that each further table can multiply time and memory, and the last review left that to the owner. I count this as a bug since the reverse order shows that the work isn't needed, and since README.md's advice, to raise `--tables` one at a time, leads to 15 GB at the very first step.

### What I tried
- 4,000 curves of up to 6 input bits, against an exhaustive search of my own in Python. The sizes, the comparison's rows and savings, whole words, and the order among ties all agreed.
- 1,500 listings pasted into C, with the narrowest standard types that hold their printed widths. With a sum that wraps, and the cap applied before narrowing, all matched `--outputs`.
- 800 runs of the functions at 20 input bits with `--tables 21`, drawn from every OUTPUT_BITS and six word sizes. The worst took 6 seconds and 200 MB.
- 1,500 awkward curves of 2^16 values, and about 120 runs on 2^20, many with `--word`: sensor and display curves, dead bands, saturation, ripples and stray values. With the default tables, the worst took 23 seconds and 3 GB.
- Slow and non-blocking pipes, a terminal, a limit on the output file's size, one core against four, the same values twice, UTF-16, decimal commas and bare carriage returns.

### For the owner to decide
1. **The listing alone can lead to a sine that wraps to zero.** Its recipe has `y = sum >> guard_bits`, then the cap, and then says "y fits in y_bits bits". With `uint8_t y`, `sin 8 8` gives 0 in place of 255 at eight inputs, from 245 up. Only README.md says to apply the cap before narrowing. Should the listing say so too?
2. **A file with a byte-order mark is refused, with a message that doesn't say why.** A spreadsheet's UTF-8 export can have one. The message is "line 1: expected a value", though that line looks like a good value or a comment.
