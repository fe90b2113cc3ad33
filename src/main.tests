// These tests run the real main on a simulated machine.
import server/scenarios { CommandResult, run_command }
import ./helpers { formulas }

fn with_tool(scene: fn()) { scenarios.run(main, autostart: false, scene) }

fn refusal(arguments: Str) -> Text {
  result = run_command(arguments)
  expect result.exit_code == 2 and result.stdout == ""
  result.stderr.lines()[0]
}

// test/reproduce.py shows that these words are true. The tests below notice any change to them.
const recipe_steps = """
  # To work out y from i, where ~t is -t - 1:
  #   sum = offset + coarse[i >> (input_bits - index_bits)]
  #   for each correction table:
  #     half = 1 << (group_bits - 1)
  #     row = (i >> (input_bits - row_bits)) << (group_bits - 1)
  #     column = (i >> shift) & (half + half - 1)
  #     t = table[row + column - half] if column >= half else ~table[row + half - 1 - column]
  #     sum = sum + t if corrections are added, or sum - t if they're subtracted
  #   y = sum >> guard_bits
  #   y = min(y, cap) if there is a cap
  # sum may be unsigned, with sum_bits bits, and wrap along the way. y fits in y_bits bits.
  """

test "prints README.md's example, word for word" with scenarios {
  with_tool(() => {
    stdout = """
      # The smallest design for each number of tables that saves memory. The last is chosen.
      # tables      bits  saving  split of the input, from its top bit
      #      1       160    1.0x  5 coarse + 1 ignored
      #      2        88    1.8x  4 coarse + 2 in 4 rows

      # y / 2^6 is 1/x, where x = 1 + i / 2^6. Sizes are in bits.
      {recipe_steps}

      function=recip input_bits=6 output_bits=6
      guard_bits=0 offset=32 corrections=subtracted
      sum_bits=7 y_bits=7 cap=none

      coarse index_bits=4 entries=16 width=5 size=80
        30, 26, 23, 20, 18, 15, 13, 11,
         9,  8,  6,  5,  3,  2,  1,  0,

      correction row_bits=2 group_bits=2 shift=0 entries=8 width=1 size=8
        0, 1, 0, 0, 0, 0, 0, 0,

      total size=88

      """

    expect run_command("recip 6 6 --tables 2") == CommandResult { stdout }
  })
}

test "prints the comparison, and then the smallest design" with scenarios {
  with_tool(() => {
    result = run_command("recip 8 8 --tables 3")
    expect result.exit_code == 0 and result.stderr == ""
    expect result.stdout.lines()[1..5].join("\n") == """
      # tables      bits  saving  split of the input, from its top bit
      #      1       896    1.0x  7 coarse + 1 ignored
      #      2       288    3.1x  5 coarse + 3 in 8 rows
      #      3       240    3.7x  3 coarse + 2 in 8 rows + 3 in 8 rows
      """

    expect result.stdout.ends_with("\ntotal size=240\n")
    expect run_command("recip 8 8 -t 2").stdout.ends_with("\ntotal size=288\n")
  })
}

test "--word counts memory in whole words" with scenarios {
  with_tool(() => {
    design = listing.read(run_command("recip 8 8 -w 8").stdout).1.design
    expect design.coarse.width == 8 and design.corrections.all(part => part.width == 8)
    expect refusal("recip 8 8 --word {each(0, 33)}")
      == "smalltables: --word: has to be from 1 to 32 (see --help)"
  })
}

test "--outputs prints what the printed tables give" with scenarios {
  with_tool(() => {
    (_, recipe) = listing.read(run_command("rsqrt 6 7").stdout)
    expected = List.filled_by(64, input => "{input} {recipe.output(input)}\n").join("")
    expect run_command("rsqrt 6 7 --outputs") == CommandResult { stdout: expected }
  })
}

// What --outputs prints for these outputs.
fn numbered(outputs: [Int]) -> Text {
  List.filled_by(outputs.size, input => "{input} {outputs[input]}\n").join("")
}

const sin_8_8_outputs = [
  0, 2, 3, 5, 7, 8, 10, 11, 13, 14, 16, 17, 19, 21, 22, 24, 25, 26, 28, 29, 31, 33, 34, 36, 37, 39,
  40, 42, 44, 45, 47, 48, 50, 51, 53, 54, 56, 58, 59, 61, 62, 64, 65, 67, 69, 70, 72, 73, 74, 76,
  77, 79, 81, 82, 84, 85, 86, 87, 89, 90, 92, 94, 95, 97, 98, 99, 101, 102, 103, 105, 106, 108, 109,
  111, 112, 114, 115, 116, 118, 119, 120, 122, 123, 125, 126, 127, 129, 130, 131, 132, 134, 135,
  136, 138, 139, 141, 142, 143, 144, 146, 147, 148, 149, 151, 152, 154, 155, 156, 157, 159, 160,
  161, 162, 163, 164, 166, 167, 168, 169, 171, 171, 173, 174, 175, 176, 178, 179, 180, 181, 182,
  183, 184, 186, 186, 188, 188, 190, 190, 192, 192, 194, 195, 196, 197, 198, 198, 200, 200, 202,
  203, 204, 205, 205, 206, 207, 208, 210, 210, 212, 212, 213, 214, 215, 215, 216, 217, 218, 218,
  220, 220, 221, 222, 223, 223, 224, 225, 226, 226, 227, 228, 229, 229, 230, 231, 231, 232, 233,
  233, 234, 235, 236, 236, 237, 237, 238, 238, 238, 239, 239, 240, 241, 242, 242, 243, 243, 243,
  244, 244, 245, 245, 246, 246, 246, 247, 247, 248, 248, 249, 249, 250, 250, 250, 251, 251, 251,
  252, 251, 252, 252, 252, 252, 252, 254, 254, 254, 254, 254, 255, 254, 255, 255, 255, 255, 255,
  255, 255, 255, 255, 255, 255, 255, 255, 255, 255, 255, 255,
]

const exp2_7_4_outputs = [
  16, 16, 16, 16, 16, 16, 16, 16, 17, 17, 17, 17, 17, 17, 17, 17, 18, 18, 18, 18, 18, 18, 18, 18,
  19, 19, 19, 19, 19, 19, 19, 19, 19, 19, 19, 19, 19, 19, 19, 19, 20, 20, 20, 20, 20, 20, 20, 20,
  21, 21, 21, 21, 21, 21, 21, 21, 22, 22, 22, 22, 22, 22, 22, 22, 22, 22, 22, 22, 23, 23, 23, 23,
  24, 24, 24, 24, 24, 24, 24, 24, 25, 25, 25, 25, 25, 25, 25, 25, 26, 26, 26, 26, 27, 27, 27, 27,
  27, 27, 27, 27, 28, 28, 28, 28, 29, 29, 29, 29, 29, 29, 29, 29, 30, 30, 30, 30, 30, 30, 30, 30,
  31, 31, 31, 31, 31, 31, 31, 31,
]

test "the top of a curve stays below the function's limit" with scenarios {
  with_tool(() => {
    expect run_command("log2 8 8 --outputs").stdout.lines()[255] == "255 255"
    expect run_command("sin 8 8 --outputs") == CommandResult { stdout: numbered(sin_8_8_outputs) }
    expect run_command("exp2 7 4 --tables 2 --outputs")
      == CommandResult { stdout: numbered(exp2_7_4_outputs) }
  })
}

test "no output reaches the limit, whatever the widths and options" {
  (function, limit) = each((Function.sin, 1), (Function.log2, 1), (Function.exp2, 2))
  (tables, word) = each((1, 1), (2, 1), (4, 1), (4, 8))
  for input_bits in 1..=8 {
    for output_bits in 1..=10 {
      options = Options { function, input_bits, output_bits, tables, word, outputs: true }
      for line in report(Target { function, input_bits, output_bits }, options).lines() {
        expect line.cut(' ').1?.to_int() is some(output) and output < limit << output_bits
      }
    }
  }
}

test "a sine that would reach its limit is listed with a cap" with scenarios {
  with_tool(() => {
    stdout = """
      # The smallest design for each number of tables that saves memory. The last is chosen.
      # tables      bits  saving  split of the input, from its top bit
      #      1      2048    1.0x  8 coarse
      #      2       416    4.9x  5 coarse + 3 in 8 rows
      #      3       328    6.2x  4 coarse + 2 in 16 rows + 2 in 4 rows
      #      4       274    7.5x  4 coarse + 1 in 16 rows + 2 in 8 rows + 1 in 2 rows

      # y / 2^8 is sin(x pi / 2), where x = 0 + i / 2^8. Sizes are in bits.
      {recipe_steps}

      function=sin input_bits=8 output_bits=8
      guard_bits=1 offset=26 corrections=added
      sum_bits=10 y_bits=8 cap=255

      coarse index_bits=4 entries=16 width=9 size=144
          0,  49,  99, 147, 193, 237, 279, 318,
        354, 386, 414, 438, 457, 472, 482, 487,

      correction row_bits=4 group_bits=1 shift=3 entries=16 width=4 size=64
        12, 12, 12, 11, 11, 10, 10,  9,
         8,  7,  6,  5,  4,  3,  2,  0,

      correction row_bits=3 group_bits=2 shift=1 entries=16 width=4 size=64
        3, 9, 3, 9, 2, 8, 2, 7,
        2, 6, 1, 4, 0, 2, 0, 0,

      correction row_bits=1 group_bits=1 shift=0 entries=2 width=1 size=2
        1, 0,

      total size=274

      """

    expect run_command("sin 8 8") == CommandResult { stdout }
  })
}

test "a logarithm that would reach its limit is listed with a cap" with scenarios {
  with_tool(() => {
    stdout = """
      # The smallest design for each number of tables that saves memory. The last is chosen.
      # tables      bits  saving  split of the input, from its top bit
      #      1      2048    1.0x  8 coarse
      #      2       352    5.8x  5 coarse + 3 in 8 rows
      #      3       272    7.5x  3 coarse + 2 in 8 rows + 3 in 4 rows
      #      4       234    8.8x  4 coarse + 1 in 8 rows + 2 in 4 rows + 1 in 1 row

      # y / 2^8 is log2(x), where x = 1 + i / 2^8. Sizes are in bits.
      {recipe_steps}

      function=log2 input_bits=8 output_bits=8
      guard_bits=2 offset=45 corrections=added
      sum_bits=11 y_bits=8 cap=255

      coarse index_bits=4 entries=16 width=10 size=160
          0,  87, 170, 247, 322, 392, 459, 524,
        585, 644, 701, 756, 809, 860, 909, 957,

      correction row_bits=3 group_bits=1 shift=3 entries=8 width=5 size=40
        22, 19, 17, 16, 14, 13, 12, 12,

      correction row_bits=2 group_bits=2 shift=1 entries=8 width=4 size=32
         5, 15,  4, 12,  3, 10,  3,  9,

      correction row_bits=0 group_bits=1 shift=0 entries=1 width=2 size=2
        2,

      total size=234

      """

    expect run_command("log2 8 8") == CommandResult { stdout }
  })
}

test "a power of two that would reach 2 is listed with a cap" with scenarios {
  with_tool(() => {
    stdout = """
      # The smallest design for each number of tables that saves memory. The last is chosen.
      # tables      bits  saving  split of the input, from its top bit
      #      1        64    1.0x  4 coarse + 3 ignored
      #      2        32    2.0x  2 coarse + 3 in 2 rows + 2 ignored

      # y / 2^4 is 2^x, where x = 0 + i / 2^7. Sizes are in bits.
      {recipe_steps}

      function=exp2 input_bits=7 output_bits=4
      guard_bits=0 offset=18 corrections=added
      sum_bits=6 y_bits=5 cap=31

      coarse index_bits=2 entries=4 width=4 size=16
         0,  3,  7, 12,

      correction row_bits=1 group_bits=3 shift=2 entries=8 width=2 size=16
        0, 0, 1, 1, 0, 0, 1, 2,

      total size=32

      """

    expect run_command("exp2 7 4 --tables 2") == CommandResult { stdout }
  })
}

test "a design that stays below its limit is spared the cap" with scenarios {
  with_tool(() => {
    stdout = """
      # The smallest design for each number of tables that saves memory. The last is chosen.
      # tables      bits  saving  split of the input, from its top bit
      #      1       512    1.0x  6 coarse
      #      2       176    2.9x  4 coarse + 2 in 4 rows
      #      3       168    3.0x  3 coarse + 1 in 8 rows + 2 in 4 rows

      # y / 2^8 is log2(x), where x = 1 + i / 2^6. Sizes are in bits.
      {recipe_steps}

      function=log2 input_bits=6 output_bits=8
      guard_bits=2 offset=80 corrections=added
      sum_bits=10 y_bits=8 cap=none

      coarse index_bits=3 entries=8 width=10 size=80
          0, 165, 316, 450, 574, 688, 794, 894,

      correction row_bits=3 group_bits=1 shift=2 entries=8 width=6 size=48
        44, 39, 36, 32, 30, 27, 25, 24,

      correction row_bits=2 group_bits=2 shift=0 entries=8 width=5 size=40
        10, 31,  8, 25,  7, 21,  6, 18,

      total size=168

      """

    expect run_command("log2 6 8 --tables 3") == CommandResult { stdout }
  })
}

test "y_bits counts the bit before the point, and neither width is rounded up to a word"
    with scenarios {
  with_tool(() => {
    stdout = """
      # The smallest design for each number of tables that saves memory. The last is chosen.
      # tables      bits  saving  split of the input, from its top bit
      #      1      1024    1.0x  7 coarse + 1 ignored
      #      2       272    3.8x  5 coarse + 2 in 1 row + 1 ignored
      #      3       224    4.6x  3 coarse + 2 in 8 rows + 2 in 2 rows + 1 ignored
      #      4       200    5.1x  4 coarse + 1 in 4 rows + 1 in 1 row + 2 in 2 rows

      # y / 2^8 is 1/sqrt(x), where x = 1 + i / 2^8. Sizes are in bits.
      {recipe_steps}

      function=rsqrt input_bits=8 output_bits=8
      guard_bits=1 offset=364 corrections=subtracted
      sum_bits=10 y_bits=9 cap=none

      coarse index_bits=4 entries=16 width=8 size=128
        140, 125, 111,  99,  87,  77,  67,  58,
         49,  41,  33,  26,  19,  12,   6,   0,

      correction row_bits=2 group_bits=1 shift=3 entries=4 width=8 size=32
        3, 2, 1, 1,

      correction row_bits=0 group_bits=1 shift=2 entries=1 width=8 size=8
        1,

      correction row_bits=1 group_bits=2 shift=0 entries=4 width=8 size=32
        0, 1, 0, 0,

      total size=200

      """

    expect run_command("rsqrt 8 8 --word 8") == CommandResult { stdout }
  })
}

test "a function that has no limit keeps its highest output" with scenarios {
  with_tool(() => {
    expect run_command("recip 6 6 --outputs").stdout.lines()[0] == "0 64"
  })
}

// slow/every_width.sh does this for the wider inputs too.
test "there's a design for every function and pair of widths, up to 8 input bits" {
  function = each(formulas)
  for input_bits in 1..=8 {
    for output_bits in 1..=32 {
      options = Options { function, input_bits, output_bits, outputs: true }
      expect report(Target { function, input_bits, output_bits }, options).lines().size
        == 1 << input_bits
    }
  }
}

test "an unknown function, or no tables at all, is refused" with scenarios {
  with_tool(() => {
    expect refusal("tan 8 8").starts_with("smalltables: FUNCTION has to be one of recip, sqrt")
    expect refusal("recip 8 8 --tables 0")
      == "smalltables: --tables: has to be at least 1 (see --help)"
  })
}

test "a width that's out of range is refused" with scenarios {
  with_tool(() => {
    expect refusal("recip 21 8") == "smalltables: INPUT_BITS: has to be from 1 to 20 (see --help)"
    expect refusal("recip 0 8") == "smalltables: INPUT_BITS: has to be from 1 to 20 (see --help)"
    expect refusal("recip 8 33") == "smalltables: OUTPUT_BITS: has to be from 1 to 32 (see --help)"
    expect refusal("recip 8 0") == "smalltables: OUTPUT_BITS: has to be from 1 to 32 (see --help)"
  })
}

test "only a curve may have no output bits" with scenarios {
  with_tool(() => {
    expect run_command("curve 1 0 --outputs", "-3\n5") == CommandResult { stdout: "0 -3\n1 5\n" }
    expect refusal("curve 8 {each(-1, 33)}")
      == "smalltables: OUTPUT_BITS: has to be from 0 to 32 (see --help)"
  })
}

test "a curve that's at fault is refused, with the line and what's wrong" with scenarios {
  (arguments, input, message) = each(
    (
      "curve 2 4",
      "# falls, then rises by a hair\n3\n2\n2.00000000000000000001\noops\n",
      "line 4: the values fall and then rise, but may only do one or the other",
    ),
    (
      "curve 2 0",
      "1\n2\n\n3\n4\n5\n",
      "line 6: this is a value too many, as each input already has one",
    ),
    (
      "curve 2 32",
      "0\n255.9\n256\n300\n",
      "line 3: in output units, a value has to be less than 2^40 from zero",
    ),
    ("curve 1 0", "\u{feff}0\n1\n", "line 1: expected a value, such as -40, 0.5 or 5.07e-06"),
    ("curve 2 0 --outputs", "1\n2\n3\n", "too few values: found 3, but needed 4"),
  )

  with_tool(() => {
    expect run_command(arguments, input)
      == CommandResult { exit_code: 2, stderr: "smalltables: {message}\n" }
  })
}

test "the other functions ignore standard input" with scenarios {
  with_tool(() => {
    expect run_command("sqrt 4 4", "oops") == run_command("sqrt 4 4")
  })
}

test "the help gives the form for a curve" with scenarios {
  with_tool(() => {
    expect run_command("--help").stdout.contains("smalltables curve INPUT_BITS OUTPUT_BITS")
  })
}
