# smalltables

smalltables is a command for people who program small controllers that have no fast multiplier. It replaces one large table of a function, such as a reciprocal, a sine or a sensor's curve, with a few small tables whose entries are added. It compares the ways to split the input's bits between one coarse table and some correction tables, and picks the design that takes the least memory. Before it prints that design, it checks that every output is less than one unit from the true value.

## A first run
From the top of this project, build the program, and ask for 1/x with six bits in, six bits out and at most two tables:

    stet build -o tmp/smalltables
    tmp/smalltables recip 6 6 --tables 2

It prints this listing:

    # The smallest design for each number of tables that saves memory. The last is chosen.
    # tables      bits  saving  split of the input, from its top bit
    #      1       160    1.0x  5 coarse + 1 ignored
    #      2        88    1.8x  4 coarse + 2 in 4 rows

    # y / 2^6 is 1/x, where x = 1 + i / 2^6. Sizes are in bits.
    # To work out y from i, where ~t is -t - 1:
    #   sum = offset + coarse[i >> (input_bits - index_bits)]
    #   for each correction table:
    #     half = 1 << (group_bits - 1)
    #     row = (i >> (input_bits - row_bits)) << (group_bits - 1)
    #     column = (i >> shift) & (half + half - 1)
    #     t = table[row + column - half] if column >= half else ~table[row + half - 1 - column]
    #     sum = sum + t if corrections are added, or sum - t if they're subtracted
    #   y = sum >> guard_bits if there is no cap
    #   y = min(sum >> guard_bits, cap) if there is a cap
    # sum may be unsigned, with sum_bits bits, and wrap along the way. y fits in y_bits bits.

    function=recip input_bits=6 output_bits=6
    guard_bits=0 offset=32 corrections=subtracted
    sum_bits=7 y_bits=7 cap=none

    coarse index_bits=4 entries=16 width=5 size=80
      30, 26, 23, 20, 18, 15, 13, 11,
       9,  8,  6,  5,  3,  2,  1,  0,

    correction row_bits=2 group_bits=2 shift=0 entries=8 width=1 size=8
      0, 1, 0, 0, 0, 0, 0, 0,

    total size=88

The listing begins with a comparison of the best design for each number of tables. Then comes a recipe, which says how your controller gets the output y from the input i. The rest is the winning design, whose entries you can paste into arrays.

The saving grows with the widths. Against the best single table, `recip 16 16` takes 41 times less memory, and `recip 20 20` 133 times less.

## Usage

    smalltables [options] FUNCTION INPUT_BITS OUTPUT_BITS

| FUNCTION | Value | The input i stands for |
|-|-|-|
| `recip`, `sqrt`, `rsqrt`, `cbrt`, `log2` | 1/x, √x, 1/√x, ∛x, log₂ x | x = 1 + i / 2^INPUT_BITS |
| `exp2`, `sin` | 2^x, sin(xπ/2) | x = i / 2^INPUT_BITS |
| `curve` | [your own](#a-curve-of-your-own), from standard input | the value's position, from 0 |

INPUT_BITS and OUTPUT_BITS count the bits after the point, so the output is a whole number of units of 2^-OUTPUT_BITS. INPUT_BITS is from 1 to 20. OUTPUT_BITS is from 1 to 32, and may also be 0 for a curve.

- `--tables N` is the most tables to use, counting the coarse one. The default is 4.
- `--word BITS` rounds each entry's width up to a multiple of BITS before the splits are compared. Use 8 if you'll store entries in whole bytes. The default counts packed bits.
- `--max Y` is the [highest output](#a-highest-output-of-your-own) that you can take, such as 999 for a timer with a period of 1000.
- `--outputs` prints each input and its checked output in place of the tables, to test your controller's code against.

The program exits with 2 for a wrong command line or curve, and 1 if the tables or outputs can't be written, or 141 if that's because a pipe was closed.

## A curve of your own
`curve` reads the true value at each input from standard input, one to a line, from input 0 up. There have to be exactly 2^INPUT_BITS of them. This example has 16 readings of a temperature sensor, and asks for outputs in whole degrees:

    printf '%s\n' '# degrees Celsius' 52.0 46.5 41.7 37.3 33.2 29.3 25.6 21.9 \
      18.3 14.8 11.1 7.4 3.4 -0.8 -5.5 -10.8 > sensor.txt
    tmp/smalltables curve 4 0 < sensor.txt

After the comparison and the recipe, it prints this design:

    function=curve input_bits=4 output_bits=0
    guard_bits=0 offset=-4 corrections=subtracted
    sum_bits=7 y_bits=7 cap=none signed=yes

    coarse index_bits=2 entries=4 width=6 size=24
      48, 31, 16,  0,

    correction row_bits=2 group_bits=2 shift=0 entries=8 width=3 size=24
      2, 7, 1, 5, 1, 5, 2, 7,

    total size=48

The file is read as follows.
- A value has an optional sign, digits with an optional point, and an optional exponent of up to three digits, in at most 100 characters: `-40`, `+.5`, `7.`, `5.07e-06` or `1E3`. In output units, it has to be less than 2^40 from zero.
- It means exactly what's written, so `0.99999999999999999999` is below 1.
- The values may rise or fall, but not both, however slightly. Equal neighbors are fine.
- Spaces, tabs and carriage returns around a line are ignored. Blank lines, and lines that begin with `#`, are skipped.
- One UTF-8 byte-order mark at the very start is skipped, as a spreadsheet's export may have one. A file in UTF-16 has to be saved as UTF-8 first.
- The last line needn't end in a line feed. So a file that's cut short inside its last value can't be noticed, if what's left is still a good value.

Anything else is refused, with a message that names the first line at fault, or says how many values were found and needed.

**A corner or a very steep end leaves little to save,** since the whole curve gets the split that its hardest part needs. At 20 bits in and out, a smooth S-curve takes 171 times less memory than one table. Two straight lines that meet in a corner take only 5 times less, and √x from 0 only 1.4 times. **Don't round the values first,** either. A value that's a whole number of units has to come out exactly, which leaves the tables less room.

## A highest output of your own
A value of 999.7 may come out as 999 or 1000. If your range ends at 999, say so with `--max 999`, and no output will be above it. It works for every function and for curves. Y is a whole number of output units, less than 2^40 from zero, and may be zero or negative.

    tmp/smalltables cbrt 6 6 --max 80

Those tables would give 81 at the last input, so the listing says `cap=80`, and `y_bits` is counted after that cap. The rest of the listing is the same as without the option, so it costs no table memory. `--outputs` prints the outputs after the cap. If no output would be above Y anyway, nothing changes.

**Y can't be less than the highest true value, rounded down,** since every output still has to be less than one unit from its value. A lower Y exits with 2, and the message gives the least that will do. So `--max 999` suits values up to 999.99…, but not a value of exactly 1000. To cut the top off a curve, do that to its values.

## On the controller
The listing gives the widths that you need. For `sin 8 8` it says `sum_bits=10 y_bits=8 cap=255`.
- `sum_bits` is the fewest bits that hold every input's finished sum, before the guard bits are dropped. The recipe's `sum` needs that many, however narrow the entries are, so widen an entry before you take `~` of it. The sum may wrap along the way.
- `y_bits` is the fewest bits that hold every output, after the cap. It can be more than OUTPUT_BITS, as `recip 6 6` gives 64 at input 0.
- Both may be unsigned, unless the line ends with `signed=yes`, as it does for a curve that has any value below zero, however slightly, even if no output is. Then both widths are in two's complement, and `>>` has to round down. The offset may be negative, but entries never are, so don't extend an entry's sign.
- No output of `sin` or `log2` reaches 2^OUTPUT_BITS, and none of `exp2` reaches twice that. A curve's limit is the least of 1, 2, 4, 8, … units such that every value is below it, and none is below its negative. The same then goes for its outputs, so a curve from 0 to 255.4 units never gives 256, and one from -128 to 127.5 fits in a signed byte.
- If the tables would reach the limit or go above `--max` at some input, `cap` is the highest output that does neither, and the recipe ends with one comparison. Otherwise it's `none`. `recip`, `sqrt`, `rsqrt` and `cbrt` have no limit, so only `--max` gives them a cap.
- **The recipe applies the cap before the result goes into `y`,** so keep that order. Until then, `sin 8 8` can have 256, which is 0 in a byte.
- **Outputs may step backward by one unit,** since each can be rounded either way and the least memory comes first. `sqrt 8 8` gives 314 at input 127 and 313 at 128. That could upset a control loop, or a search over the outputs.
- **Outputs may flicker by a unit where a curve is flat,** for the same reason. A curve that levels off at 200.5 may go back and forth between 200 and 201. One that levels off at a whole number of units stays there.

## Time and memory
For a built-in function at 20 input bits, a run takes about 100 MB. On four cores, it takes up to a second with four tables, and up to about half a minute however many you allow.

A curve can take much more. With the default tables, 2^20 values usually take a few seconds and up to 300 MB. The worst that we've found is a straight line with a ripple that repeats every few inputs, at 20 seconds and 3 GB. **Each further table can multiply both time and memory,** most of all for a curve that's nearly straight, so raise `--tables` one at a time.

A ramp that levels off near either end takes a few seconds and a few hundred MB at most, with any `--tables`. Two kinds count as nearly straight, and can still take minutes and several GB with many tables. One is a ramp that loses less than three units by leveling off. The other has its corner at a round fraction of the inputs, such as 3/4 or 31/32, so that its tables follow two straight lines.

## What's tried
The input's top bits index the coarse table. The rest are cut into groups, each with a correction table, and the lowest may be ignored. A correction table has a row for each value of some of the top bits, and stores only half of each row, as the other half mirrors it. The search covers every such split, with 0 to 7 guard bits. Corrections come from the function's slope, which for a curve is taken from its values, and coarse entries are then solved for exactly.

## What's proved and what's tested
### Checked on every run
Before anything is printed, the listing is read back from its text, and its tables are tried on every input. If any of these rules were broken, the program would panic and print no tables. It's proved that this check can't be skipped, and that whatever passes it keeps these rules.
- Every output is less than one unit from the true value, both before and after the cap.
- No output is above `--max`, and none of `sin`, `log2`, `exp2` or a curve reaches its limit.
- A curve's outputs need no more bits than its values, and none is negative unless a value is.
- Every finished sum fits in `sum_bits` bits, and every output in `y_bits`, signed or not as the listing says.
- Each table has as many entries as its split calls for, and each entry fits in its width.

### Also proved
These rules are proved for every run that ends without a panic.
- The winner is as small as any [design that's tried](#whats-tried) and passes, within your `--tables` and `--word`. A design passes if it's within one unit with no cap. The proof covers every split and any coarse table, but only the corrections that the slope gives. Other corrections might do better.
- The winner gets a cap just when it would reach the limit or go above `--max`, and the cap is the highest output that does neither.
- Neither `sum_bits` nor `y_bits` has a bit to spare.
- A curve's limit is the least that will do, and the winner is signed just when a value is below zero.
- A `--max` is found too low just when some input has no output that keeps to it and is within one unit. No tables are printed then.
- Rounding a curve's value down and up gives just the outputs that are less than one unit from it.
- Trying a listing's tables on every input finds fault only with a wrong output, or a width that's too narrow.
- Apart from `--help`, a run that exits with 0 has printed the whole checked listing and nothing else, for the function and widths that it read. With `--outputs`, it has printed each input in order, with the output that the checked listing gives.
- Only `curve` reads standard input.

**The check and the proofs both trust the true values.** For `recip`, `sqrt`, `rsqrt` and `cbrt`, those are proved exact. For `log2`, `exp2` and `sin` they come from 61-bit series, and for a curve from reading your text. Both of those are only tested, so the check wouldn't notice a fault in them.

The proved claims are on `report` and `main` in src/main.stet, and in src/check.stet, src/recipe.stet, src/target.stet, src/curve.stet and src/number.stet.

### Only tested
- The series are exact at the first input, and elsewhere are off by less than 20 in the last place. The tests compare each, at all 2^20 inputs, with a 128-bit value that's worked out another way.
- A curve is read as this page says. That covers which lines are refused, the byte-order mark, what number a value's text stands for, how it's scaled by OUTPUT_BITS, which input it goes to, and whether the curve falls. test/reproduce.py compares the outputs of over 200 curves with its own exact reading of their values.
- The listing's words are true. test/reproduce.py runs the printed recipe itself, with its English phrases put into Python. It compares the results with `--outputs`, and with its own values of the printed formula.
- The printed widths are enough at every step, though the sum may wrap along the way. test/reproduce.py also runs the recipe with `sum` cut to `sum_bits` bits, and `y` to `y_bits`, at every line.
- The winner reads back from its text as it was written, and the comparison above it is right. The proofs that it's the smallest, and has no needless cap or bits, are about the winner before it's written, while the check is of what's read back.
- The winner's entries are a whole number of words wide, as `--word` asks.
- A run with `--outputs` picks the same design as a run without it.
- `--max` changes nothing but the cap, `y_bits` and the outputs above it. The search is never told of it, and test/reproduce.py compares each of its cases with and without it.
- The slope gives good corrections. test/smallest.sh compares the sizes with recorded ones, at up to 20 input bits.
- A tie between designs of the same size is settled as NOTES.md says. The tests compare the search with one that fits every split, at up to 10 input bits with two tables, and at 5 with four, where they also try some awkward curves.
- A design is always found, and passes the check. The tests ask for every built-in function and pair of widths up to 8 input bits, and for some wider ones, and slow/every_width.sh asks for them all. For curves, there are the ones in test/reproduce.py.
- A run ends in good time. test/many_tables.sh allows every number of tables in one hard case, and slow/all_tables.sh does so in many. test/long_curves.py gives a minute each to eight awkward curves of 2^20 values, and test/ramps.py gives half a minute each to ramps that level off, most with 21 tables. Memory is only measured by hand.
- The command line is read, and the exit codes are given, as this page says.

## Working on the program
SPEC.md is the owner's brief, and NOTES.md has the rules that a change has to keep. To check a change, run `stet prove --thorough`, and then `stet test --thorough --scripts`. The scripts in slow/ take longer, so run them by hand, with PROGRAM set to the built program.

| In src/ | What it does |
|-|-|
| main.stet | It reads the command line, and claims what a run prints. |
| target.stet, series.stet | They give the true value at each input. |
| curve.stet, number.stet | They read a curve's values exactly. |
| design.stet | It defines splits and tables, and how their entries are added. |
| search.stet | It compares the splits. |
| fit.stet | It fills in one split's tables. |
| shortcuts.stet | It rules splits out without filling them in. |
| shape.stet | It finds a function's slope, and where it's steepest or bends most. |
| recipe.stet | It adds the cap and the widths to the winner. |
| listing.stet, comparison.stet | They write the listing, and the first also reads it back. |
| check.stet | It tries the listing on every input. |

A module's tests are in the .tests file beside it, and those of the whole command are in src/command/. The spec functions, the plain search in src/search.tests, test/reproduce.py and src/check.stet may look like copies of the code that they check. Keep each apart from that code, since one slip would otherwise change both.
