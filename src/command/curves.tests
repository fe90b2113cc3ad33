// A curve of the user's own: its listing, and how its values are read from standard input.
import server/scenarios { CommandResult }
import ../main { listed, one_to_a_line, run }

with scenarios

// Listings

const sensor = "52.0 46.5 41.7 37.3 33.2 29.3 25.6 21.9 18.3 14.8 11.1 7.4 3.4 -0.8 -5.5 -10.8"

test "README.md's curve gets the tables that are shown there" {
  expect run("curve 4 0", "# degrees Celsius\n" + one_to_a_line(sensor)).stdout.ends_with("""
    function=curve input_bits=4 output_bits=0
    guard_bits=0 offset=-4 corrections=subtracted
    sum_bits=7 y_bits=7 cap=none signed=yes

    coarse index_bits=2 entries=4 width=6 size=24
      48, 31, 16,  0,

    correction row_bits=2 group_bits=2 shift=0 entries=8 width=3 size=24
      2, 7, 1, 5, 1, 5, 2, 7,

    total size=48

    """)
}

const temperatures = """
  51.959 51.241 50.535 49.841 49.159 48.487 47.826 47.174 46.532 45.900 45.276 44.660 44.052
  43.452 42.860 42.274 41.696 41.124 40.558 39.998 39.444 38.896 38.353 37.815 37.282 36.754
  36.231 35.712 35.197 34.686 34.179 33.676 33.177 32.681 32.188 31.698 31.212 30.728 30.247
  29.769 29.293 28.820 28.349 27.880 27.413 26.948 26.485 26.023 25.564 25.106 24.649 24.193
  23.739 23.286 22.834 22.383 21.933 21.483 21.034 20.586 20.138 19.690 19.243 18.796 18.349
  17.902 17.455 17.007 16.560 16.112 15.663 15.214 14.764 14.313 13.861 13.409 12.955 12.499
  12.043 11.585 11.125 10.664 10.200 9.735 9.268 8.798 8.326 7.851 7.373 6.893 6.409 5.923 5.433
  4.939 4.441 3.940 3.434 2.924 2.409 1.889 1.364 0.833 0.296 -0.246 -0.795 -1.351 -1.914 -2.485
  -3.063 -3.650 -4.246 -4.852 -5.467 -6.093 -6.731 -7.380 -8.043 -8.719 -9.410 -10.116 -10.839
  -11.580 -12.341 -13.123 -13.927 -14.756 -15.611 -16.496
  """

test "a falling curve that crosses zero is signed, and its corrections are subtracted" {
  input = "# degrees Celsius\n" + one_to_a_line(temperatures)
  expect run("curve 7 1", input)
    == listed(
      comparison: """
        #      1      1024    1.0x  7 coarse
        #      2       256    4.0x  4 coarse + 3 in 8 rows
        #      3       188    5.4x  4 coarse + 1 in 8 rows + 2 in 2 rows
        #      4       184    5.6x  3 coarse + 2 in 8 rows + 1 in 4 rows + 1 in 2 rows
        """,
      meaning: "y / 2^1 is the curve's value at input i",
      is_signed: true,
      design: """
        function=curve input_bits=7 output_bits=1
        guard_bits=2 offset=-86 corrections=subtracted
        sum_bits=10 y_bits=8 cap=none signed=yes

        coarse index_bits=3 entries=8 width=9 size=72
          462, 386, 323, 263, 206, 146,  81,   0,

        correction row_bits=3 group_bits=2 shift=2 entries=16 width=6 size=96
          10, 31,  8, 25,  7, 23,  7, 21,
           7, 21,  7, 22,  8, 25, 11, 33,

        correction row_bits=2 group_bits=1 shift=1 entries=4 width=3 size=12
          4, 3, 3, 5,

        correction row_bits=1 group_bits=1 shift=0 entries=2 width=2 size=4
          2, 2,

        total size=184
        """,
    )
}

test "a curve's values mean exactly what's written" {
  input = "\t-0.0 \n\n  # just under 1\n0.99999999999999999999\n.173E1\n+1.87"
  expect run("curve 2 0", input)
    == listed(
      comparison: """
        #      1         2    1.0x  1 coarse + 1 ignored
        """,
      meaning: "y / 2^0 is the curve's value at input i",
      design: """
        function=curve input_bits=2 output_bits=0
        guard_bits=0 offset=0 corrections=added
        sum_bits=1 y_bits=1 cap=none

        coarse index_bits=1 entries=2 width=1 size=2
          0, 1,

        total size=2
        """,
    )
}

test "a curve that's all zero has sum_bits=0 and y_bits=0, but its entry takes a word" {
  expect run("curve 2 32 -w 8", "0\n-0.0\n0e999\n0\n")
    == listed(
      comparison: """
        #      1         8    1.0x  0 coarse + 2 ignored
        """,
      meaning: "y / 2^32 is the curve's value at input i",
      design: """
        function=curve input_bits=2 output_bits=32
        guard_bits=0 offset=0 corrections=added
        sum_bits=0 y_bits=0 cap=none

        coarse index_bits=0 entries=1 width=8 size=8
          0,

        total size=8
        """,
    )
}

test "a value that's a hair below zero makes a curve signed" {
  expect run("curve 2 0", "-1e-999\n1\n2\n3\n")
    == listed(
      comparison: """
        #      1         8    1.0x  2 coarse
        #      2         3    2.7x  0 coarse + 2 in 1 row
        """,
      meaning: "y / 2^0 is the curve's value at input i",
      is_signed: true,
      design: """
        function=curve input_bits=2 output_bits=0
        guard_bits=0 offset=2 corrections=added
        sum_bits=3 y_bits=3 cap=none signed=yes

        coarse index_bits=0 entries=1 width=1 size=1
          0,

        correction row_bits=0 group_bits=2 shift=0 entries=2 width=1 size=2
          0, 1,

        total size=3
        """,
    )
}

test "a curve gets a design even if whole words make an entry wider than 64 bits" {
  input = List.filled_by(256, i => "{600_000_000_014 * (i - 128) + i * i % 89}e-2\n").join("")
  result = run("curve 8 0 --word 22", input)
  expect result.exit_code == 0 and result.stdout.contains(" width=66 ")
}

// Reading the values

test "a formula ignores standard input" { expect run("sqrt 4 4", "oops") == run("sqrt 4 4") }

const expected_a_value = "expected a value, such as -40, 0.5 or 5.07e-06"

test "a curve that's at fault is refused, with the line and what's wrong" {
  (arguments, input, message) = each(
    (
      "curve 2 4",
      "# falls, then rises by a hair\n3\n2\n2.00000000000000000001\noops\n",
      "line 4: the values fall and then rise, but may only do one or the other",
    ),
    (
      "curve 2 0",
      "1\n2\n\n3\n4\n5\n",
      "line 6: this is a value too many, as each input already has one",
    ),
    (
      "curve 2 32",
      "0\n255.9\n256\n300\n",
      "line 3: in output units, a value has to be less than 2^40 from zero",
    ),
    ("curve 1 0", "\u{feff}\u{feff}0\n1\n", "line 1: {expected_a_value}"),
    ("curve 2 0", "\u{feff}\n1\n\u{feff}2\n3\n4\n", "line 3: {expected_a_value}"),
    ("curve 1 0", " \u{feff}0\n1\n", "line 1: {expected_a_value}"),
    ("curve 1 0", "\n\u{feff}0\n1\n", "line 2: {expected_a_value}"),
    ("curve 2 0 --outputs", "1\n2\n3\n", "too few values: found 3, but needed 4"),
  )

  expect run(arguments, input) == CommandResult { exit_code: 2, stderr: "smalltables: {message}\n" }
}

test "a spreadsheet's export may begin with a byte-order mark" {
  expect run("curve 4 0", "\u{feff}" + one_to_a_line(sensor, "\r\n"))
    == CommandResult { stdout: run("curve 4 0", one_to_a_line(sensor)).stdout }
  expect run("curve 2 0 --outputs", "\u{feff}# gain\r\n0\r\n3\r\n7\r\n12")
    == CommandResult { stdout: "0 0\n1 3\n2 7\n3 12\n" }
}

type Line = value | padded_value | longest_value | overlong_value | blank | comment | word
type FewLines = List<Line> where it.size <= 4

fn Line.text(self) -> Text {
  match self {
    :value => "1.5\n"
    :padded_value => " \t2 \r\n"
    :longest_value => "1.{"0".repeat(98)}\n"
    :overlong_value => "1.{"0".repeat(99)}\n"
    :blank => "\r\n"
    :comment => "# \u{feff}gain\n"
    :word => "gain\n"
  }
}

test "whatever follows a byte-order mark is read or refused just as it is without one" (
  lines: FewLines,
) {
  input = lines.map(line => line.text()).join("")
  expect run("curve 1 0", "\u{feff}" + input) == run("curve 1 0", input)
}

test "UTF-16 is refused, with advice to save the file as UTF-8" {
  input: List<u8> = each(
    [0xff, 0xfe, '0', 0, '\n', 0, '1', 0, '\n', 0],
    [0xfe, 0xff, 0, '0', 0, '\n', 0, '1', 0, '\n'],
    [0xff, 0xfe],
  )

  expect run("curve 1 0", input) == CommandResult {
    exit_code: 2,
    stderr: "smalltables: line 1: this is UTF-16, so save the file as UTF-8\n",
  }
}
