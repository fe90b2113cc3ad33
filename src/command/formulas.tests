// The listing that the command prints for a formula, and the options that shape it.
import server/scenarios { CommandResult }
import ../listing
import ../main { listed, printed_outputs, run }
import ../target { Formula }

with scenarios

test "README.md's first example is printed word for word" {
  expect run("recip 6 6 --tables 2")
    == listed(
      comparison: """
        #      1       160    1.0x  5 coarse + 1 ignored
        #      2        88    1.8x  4 coarse + 2 in 4 rows
        """,
      meaning: "y / 2^6 is 1/x, where x = 1 + i / 2^6",
      design: """
        function=recip input_bits=6 output_bits=6
        guard_bits=0 offset=32 corrections=subtracted
        sum_bits=7 y_bits=7 cap=none

        coarse index_bits=4 entries=16 width=5 size=80
          30, 26, 23, 20, 18, 15, 13, 11,
           9,  8,  6,  5,  3,  2,  1,  0,

        correction row_bits=2 group_bits=2 shift=0 entries=8 width=1 size=8
          0, 1, 0, 0, 0, 0, 0, 0,

        total size=88
        """,
    )
}

test "the comparison has a row for each number of tables, and the last row wins" {
  result = run("recip 8 8 --tables 3")
  expect result.exit_code == 0 and result.stderr == ""
  expect result.stdout.lines()[1..5].join("\n") == """
    # tables      bits  saving  split of the input, from its top bit
    #      1       896    1.0x  7 coarse + 1 ignored
    #      2       288    3.1x  5 coarse + 3 in 8 rows
    #      3       240    3.7x  3 coarse + 2 in 8 rows + 3 in 8 rows
    """

  expect result.stdout.ends_with("\ntotal size=240\n")
  expect run("recip 8 8 -t 2").stdout.ends_with("\ntotal size=288\n")
}

test "--tables 1 gives one table, which ignores the bits that the output can't show" {
  expect run("sqrt 10 4 --tables 1")
    == listed(
      comparison: """
        #      1        24    1.0x  3 coarse + 7 ignored
        """,
      meaning: "y / 2^4 is sqrt(x), where x = 1 + i / 2^10",
      design: """
        function=sqrt input_bits=10 output_bits=4
        guard_bits=0 offset=16 corrections=added
        sum_bits=5 y_bits=5 cap=none

        coarse index_bits=3 entries=8 width=3 size=24
          0, 1, 2, 3, 4, 5, 5, 6,

        total size=24
        """,
    )
}

test "-t 6 allows more tables than the default" {
  expect run("exp2 8 8 -t 6")
    == listed(
      comparison: """
        #      1      2048    1.0x  8 coarse
        #      2       304    6.7x  5 coarse + 3 in 4 rows
        #      3       216    9.5x  3 coarse + 2 in 8 rows + 3 in 4 rows
        #      4       212    9.7x  3 coarse + 2 in 8 rows + 2 in 4 rows + 1 in 2 rows
        #      5       202   10.1x  3 coarse + 2 in 8 rows + 1 in 4 rows + 1 in 2 rows + 1 in 2 rows
        #      6       194   10.6x  3 coarse + 1 in 8 rows + 1 in 8 rows + 1 in 4 rows + 1 in 2 rows + 1 in 2 rows
        """,
      meaning: "y / 2^8 is 2^x, where x = 0 + i / 2^8",
      design: """
        function=exp2 input_bits=8 output_bits=8
        guard_bits=2 offset=1072 corrections=added
        sum_bits=11 y_bits=9 cap=none

        coarse index_bits=3 entries=8 width=10 size=80
            0,  96, 202, 318, 443, 580, 728, 891,

        correction row_bits=3 group_bits=1 shift=4 entries=8 width=6 size=48
          22, 24, 26, 29, 32, 34, 38, 41,

        correction row_bits=3 group_bits=1 shift=3 entries=8 width=5 size=40
          11, 12, 13, 14, 16, 17, 19, 21,

        correction row_bits=2 group_bits=1 shift=2 entries=4 width=4 size=16
           6,  7,  8, 10,

        correction row_bits=1 group_bits=1 shift=1 entries=2 width=3 size=6
          3, 4,

        correction row_bits=1 group_bits=1 shift=0 entries=2 width=2 size=4
          1, 2,

        total size=194
        """,
    )
}

test "--word counts memory in whole words" {
  design = listing.read(run("recip 8 8 -w 8").stdout).1.design
  expect design.coarse.width == 8 and design.corrections.all(part => part.width == 8)
}

test "y_bits counts the bit before the point, and neither width is rounded up to a word" {
  expect run("rsqrt 8 8 --word 8")
    == listed(
      comparison: """
        #      1      1024    1.0x  7 coarse + 1 ignored
        #      2       272    3.8x  5 coarse + 2 in 1 row + 1 ignored
        #      3       224    4.6x  3 coarse + 2 in 8 rows + 2 in 2 rows + 1 ignored
        #      4       200    5.1x  4 coarse + 1 in 4 rows + 1 in 1 row + 2 in 2 rows
        """,
      meaning: "y / 2^8 is 1/sqrt(x), where x = 1 + i / 2^8",
      design: """
        function=rsqrt input_bits=8 output_bits=8
        guard_bits=1 offset=364 corrections=subtracted
        sum_bits=10 y_bits=9 cap=none

        coarse index_bits=4 entries=16 width=8 size=128
          140, 125, 111,  99,  87,  77,  67,  58,
           49,  41,  33,  26,  19,  12,   6,   0,

        correction row_bits=2 group_bits=1 shift=3 entries=4 width=8 size=32
          3, 2, 1, 1,

        correction row_bits=0 group_bits=1 shift=2 entries=1 width=8 size=8
          1,

        correction row_bits=1 group_bits=2 shift=0 entries=4 width=8 size=32
          0, 1, 0, 0,

        total size=200
        """,
    )
}

test "--outputs prints what the printed tables give" {
  (_, recipe) = listing.read(run("rsqrt 6 7").stdout)
  expected = List.filled_by(64, input => "{input} {recipe.output(input)}\n").join("")
  expect run("rsqrt 6 7 --outputs") == CommandResult { stdout: expected }
}

// slow/every_width.sh does this for the wider inputs too.
test "there's a design for every formula and pair of widths, up to 8 input bits" {
  formula = each(Formula.all)
  for input_bits in 1..=8 {
    for output_bits in 1..=32 {
      expect printed_outputs(formula, input_bits, output_bits).lines().size == 1 << input_bits
    }
  }
}
