// These tests run the real main on a simulated machine.
import server/scenarios { CommandResult, run_command }

fn with_tool(scene: fn()) { scenarios.run(main, autostart: false, scene) }

// Runs the real main on a simulated machine.
pub fn run(arguments: Str, input: [u8] = []) -> CommandResult {
  var result: CommandResult? = none
  scenarios.run(main, autostart: false, () => { result = run_command(arguments, input) })
  result else panic("the command has run")
}

// Returns what --outputs prints for a formula. It needs no machine, so a test can try thousands.
pub fn printed_outputs(
  function: Function,
  input_bits: InputBits,
  output_bits: Int,
  tables: TableCount = 4,
  word: WordBits = 1,
) -> Text {
  options = Options { function, input_bits, output_bits, tables, word, outputs: true }
  report(Target { function, input_bits, output_bits }, options)
}

// Puts each of the words on a line of its own, as a curve's values have to be.
pub fn one_to_a_line(values: Str, ending: Str = "\n") -> Text {
  values.words().map(value => value + ending).join("")
}

// What --outputs prints for these outputs.
pub fn numbered(outputs: [Int]) -> Text {
  List.filled_by(outputs.size, input => "{input} {outputs[input]}\n").join("")
}

// test/reproduce.py shows that these words are true. The tests below notice any change to them.
const recipe_steps = """
  # To work out y from i, where ~t is -t - 1:
  #   sum = offset + coarse[i >> (input_bits - index_bits)]
  #   for each correction table:
  #     half = 1 << (group_bits - 1)
  #     row = (i >> (input_bits - row_bits)) << (group_bits - 1)
  #     column = (i >> shift) & (half + half - 1)
  #     t = table[row + column - half] if column >= half else ~table[row + half - 1 - column]
  #     sum = sum + t if corrections are added, or sum - t if they're subtracted
  #   y = sum >> guard_bits if there is no cap
  #   y = min(sum >> guard_bits, cap) if there is a cap
  # sum may be unsigned, with sum_bits bits, and wrap along the way. y fits in y_bits bits.
  """

const signed_steps = recipe_steps.replace(
  "sum may be unsigned, with sum_bits bits, and wrap along the way. y fits in y_bits bits.",
  "sum and y are signed, with sum_bits and y_bits bits. sum may wrap along the way, and >> rounds down.",
)

// A run that prints a listing, word for word. This adds the words that every listing has.
pub fn listed(
  comparison: Str,
  meaning: Str,
  is_signed: Bool = false,
  design: Str,
) -> CommandResult {
  stdout = """
    # The smallest design for each number of tables that saves memory. The last is chosen.
    # tables      bits  saving  split of the input, from its top bit
    {comparison}

    # {meaning}. Sizes are in bits.
    {if is_signed { signed_steps } else { recipe_steps }}

    {design}

    """

  CommandResult { stdout }
}

const sin_8_8_outputs = [
  0, 2, 3, 5, 7, 8, 10, 11, 13, 14, 16, 17, 19, 21, 22, 24, 25, 26, 28, 29, 31, 33, 34, 36, 37, 39,
  40, 42, 44, 45, 47, 48, 50, 51, 53, 54, 56, 58, 59, 61, 62, 64, 65, 67, 69, 70, 72, 73, 74, 76,
  77, 79, 81, 82, 84, 85, 86, 87, 89, 90, 92, 94, 95, 97, 98, 99, 101, 102, 103, 105, 106, 108, 109,
  111, 112, 114, 115, 116, 118, 119, 120, 122, 123, 125, 126, 127, 129, 130, 131, 132, 134, 135,
  136, 138, 139, 141, 142, 143, 144, 146, 147, 148, 149, 151, 152, 154, 155, 156, 157, 159, 160,
  161, 162, 163, 164, 166, 167, 168, 169, 171, 171, 173, 174, 175, 176, 178, 179, 180, 181, 182,
  183, 184, 186, 186, 188, 188, 190, 190, 192, 192, 194, 195, 196, 197, 198, 198, 200, 200, 202,
  203, 204, 205, 205, 206, 207, 208, 210, 210, 212, 212, 213, 214, 215, 215, 216, 217, 218, 218,
  220, 220, 221, 222, 223, 223, 224, 225, 226, 226, 227, 228, 229, 229, 230, 231, 231, 232, 233,
  233, 234, 235, 236, 236, 237, 237, 238, 238, 238, 239, 239, 240, 241, 242, 242, 243, 243, 243,
  244, 244, 245, 245, 246, 246, 246, 247, 247, 248, 248, 249, 249, 250, 250, 250, 251, 251, 251,
  252, 251, 252, 252, 252, 252, 252, 254, 254, 254, 254, 254, 255, 254, 255, 255, 255, 255, 255,
  255, 255, 255, 255, 255, 255, 255, 255, 255, 255, 255, 255,
]

const exp2_7_4_outputs = [
  16, 16, 16, 16, 16, 16, 16, 16, 17, 17, 17, 17, 17, 17, 17, 17, 18, 18, 18, 18, 18, 18, 18, 18,
  19, 19, 19, 19, 19, 19, 19, 19, 19, 19, 19, 19, 19, 19, 19, 19, 20, 20, 20, 20, 20, 20, 20, 20,
  21, 21, 21, 21, 21, 21, 21, 21, 22, 22, 22, 22, 22, 22, 22, 22, 22, 22, 22, 22, 23, 23, 23, 23,
  24, 24, 24, 24, 24, 24, 24, 24, 25, 25, 25, 25, 25, 25, 25, 25, 26, 26, 26, 26, 27, 27, 27, 27,
  27, 27, 27, 27, 28, 28, 28, 28, 29, 29, 29, 29, 29, 29, 29, 29, 30, 30, 30, 30, 30, 30, 30, 30,
  31, 31, 31, 31, 31, 31, 31, 31,
]

test "the top of a curve stays below the function's limit" with scenarios {
  with_tool(() => {
    expect run_command("log2 8 8 --outputs").stdout.lines()[255] == "255 255"
    expect run_command("sin 8 8 --outputs") == CommandResult { stdout: numbered(sin_8_8_outputs) }
    expect run_command("exp2 7 4 --tables 2 --outputs")
      == CommandResult { stdout: numbered(exp2_7_4_outputs) }
  })
}

test "no output reaches the limit, whatever the widths and options" {
  (function, limit) = each((Function.sin, 1), (Function.log2, 1), (Function.exp2, 2))
  (tables, word) = each((1, 1), (2, 1), (4, 1), (4, 8))
  for input_bits in 1..=8 {
    for output_bits in 1..=10 {
      options = Options { function, input_bits, output_bits, tables, word, outputs: true }
      for line in report(Target { function, input_bits, output_bits }, options).lines() {
        expect line.cut(' ').1?.to_int() is some(output) and output < limit << output_bits
      }
    }
  }
}

test "a sine that would reach its limit is listed with a cap" with scenarios {
  with_tool(() => {
    stdout = """
      # The smallest design for each number of tables that saves memory. The last is chosen.
      # tables      bits  saving  split of the input, from its top bit
      #      1      2048    1.0x  8 coarse
      #      2       416    4.9x  5 coarse + 3 in 8 rows
      #      3       328    6.2x  4 coarse + 2 in 16 rows + 2 in 4 rows
      #      4       274    7.5x  4 coarse + 1 in 16 rows + 2 in 8 rows + 1 in 2 rows

      # y / 2^8 is sin(x pi / 2), where x = 0 + i / 2^8. Sizes are in bits.
      {recipe_steps}

      function=sin input_bits=8 output_bits=8
      guard_bits=1 offset=26 corrections=added
      sum_bits=10 y_bits=8 cap=255

      coarse index_bits=4 entries=16 width=9 size=144
          0,  49,  99, 147, 193, 237, 279, 318,
        354, 386, 414, 438, 457, 472, 482, 487,

      correction row_bits=4 group_bits=1 shift=3 entries=16 width=4 size=64
        12, 12, 12, 11, 11, 10, 10,  9,
         8,  7,  6,  5,  4,  3,  2,  0,

      correction row_bits=3 group_bits=2 shift=1 entries=16 width=4 size=64
        3, 9, 3, 9, 2, 8, 2, 7,
        2, 6, 1, 4, 0, 2, 0, 0,

      correction row_bits=1 group_bits=1 shift=0 entries=2 width=1 size=2
        1, 0,

      total size=274

      """

    expect run_command("sin 8 8") == CommandResult { stdout }
  })
}

test "a logarithm that would reach its limit is listed with a cap" with scenarios {
  with_tool(() => {
    stdout = """
      # The smallest design for each number of tables that saves memory. The last is chosen.
      # tables      bits  saving  split of the input, from its top bit
      #      1      2048    1.0x  8 coarse
      #      2       352    5.8x  5 coarse + 3 in 8 rows
      #      3       272    7.5x  3 coarse + 2 in 8 rows + 3 in 4 rows
      #      4       234    8.8x  4 coarse + 1 in 8 rows + 2 in 4 rows + 1 in 1 row

      # y / 2^8 is log2(x), where x = 1 + i / 2^8. Sizes are in bits.
      {recipe_steps}

      function=log2 input_bits=8 output_bits=8
      guard_bits=2 offset=45 corrections=added
      sum_bits=11 y_bits=8 cap=255

      coarse index_bits=4 entries=16 width=10 size=160
          0,  87, 170, 247, 322, 392, 459, 524,
        585, 644, 701, 756, 809, 860, 909, 957,

      correction row_bits=3 group_bits=1 shift=3 entries=8 width=5 size=40
        22, 19, 17, 16, 14, 13, 12, 12,

      correction row_bits=2 group_bits=2 shift=1 entries=8 width=4 size=32
         5, 15,  4, 12,  3, 10,  3,  9,

      correction row_bits=0 group_bits=1 shift=0 entries=1 width=2 size=2
        2,

      total size=234

      """

    expect run_command("log2 8 8") == CommandResult { stdout }
  })
}

test "a power of two that would reach 2 is listed with a cap" with scenarios {
  with_tool(() => {
    stdout = """
      # The smallest design for each number of tables that saves memory. The last is chosen.
      # tables      bits  saving  split of the input, from its top bit
      #      1        64    1.0x  4 coarse + 3 ignored
      #      2        32    2.0x  2 coarse + 3 in 2 rows + 2 ignored

      # y / 2^4 is 2^x, where x = 0 + i / 2^7. Sizes are in bits.
      {recipe_steps}

      function=exp2 input_bits=7 output_bits=4
      guard_bits=0 offset=18 corrections=added
      sum_bits=6 y_bits=5 cap=31

      coarse index_bits=2 entries=4 width=4 size=16
         0,  3,  7, 12,

      correction row_bits=1 group_bits=3 shift=2 entries=8 width=2 size=16
        0, 0, 1, 1, 0, 0, 1, 2,

      total size=32

      """

    expect run_command("exp2 7 4 --tables 2") == CommandResult { stdout }
  })
}

test "a design that stays below its limit is spared the cap" with scenarios {
  with_tool(() => {
    stdout = """
      # The smallest design for each number of tables that saves memory. The last is chosen.
      # tables      bits  saving  split of the input, from its top bit
      #      1       512    1.0x  6 coarse
      #      2       176    2.9x  4 coarse + 2 in 4 rows
      #      3       168    3.0x  3 coarse + 1 in 8 rows + 2 in 4 rows

      # y / 2^8 is log2(x), where x = 1 + i / 2^6. Sizes are in bits.
      {recipe_steps}

      function=log2 input_bits=6 output_bits=8
      guard_bits=2 offset=80 corrections=added
      sum_bits=10 y_bits=8 cap=none

      coarse index_bits=3 entries=8 width=10 size=80
          0, 165, 316, 450, 574, 688, 794, 894,

      correction row_bits=3 group_bits=1 shift=2 entries=8 width=6 size=48
        44, 39, 36, 32, 30, 27, 25, 24,

      correction row_bits=2 group_bits=2 shift=0 entries=8 width=5 size=40
        10, 31,  8, 25,  7, 21,  6, 18,

      total size=168

      """

    expect run_command("log2 6 8 --tables 3") == CommandResult { stdout }
  })
}

test "a function that has no limit keeps its highest output" with scenarios {
  with_tool(() => {
    expect run_command("recip 6 6 --outputs").stdout.lines()[0] == "0 64"
  })
}

const expected_a_value = "expected a value, such as -40, 0.5 or 5.07e-06"

test "a curve that's at fault is refused, with the line and what's wrong" with scenarios {
  (arguments, input, message) = each(
    (
      "curve 2 4",
      "# falls, then rises by a hair\n3\n2\n2.00000000000000000001\noops\n",
      "line 4: the values fall and then rise, but may only do one or the other",
    ),
    (
      "curve 2 0",
      "1\n2\n\n3\n4\n5\n",
      "line 6: this is a value too many, as each input already has one",
    ),
    (
      "curve 2 32",
      "0\n255.9\n256\n300\n",
      "line 3: in output units, a value has to be less than 2^40 from zero",
    ),
    ("curve 1 0", "\u{feff}\u{feff}0\n1\n", "line 1: {expected_a_value}"),
    ("curve 2 0", "\u{feff}\n1\n\u{feff}2\n3\n4\n", "line 3: {expected_a_value}"),
    ("curve 1 0", " \u{feff}0\n1\n", "line 1: {expected_a_value}"),
    ("curve 1 0", "\n\u{feff}0\n1\n", "line 2: {expected_a_value}"),
    ("curve 2 0 --outputs", "1\n2\n3\n", "too few values: found 3, but needed 4"),
  )

  with_tool(() => {
    expect run_command(arguments, input)
      == CommandResult { exit_code: 2, stderr: "smalltables: {message}\n" }
  })
}

test "the other functions ignore standard input" with scenarios {
  with_tool(() => {
    expect run_command("sqrt 4 4", "oops") == run_command("sqrt 4 4")
  })
}

const temperatures = """
  51.959 51.241 50.535 49.841 49.159 48.487 47.826 47.174 46.532 45.900 45.276 44.660 44.052
  43.452 42.860 42.274 41.696 41.124 40.558 39.998 39.444 38.896 38.353 37.815 37.282 36.754
  36.231 35.712 35.197 34.686 34.179 33.676 33.177 32.681 32.188 31.698 31.212 30.728 30.247
  29.769 29.293 28.820 28.349 27.880 27.413 26.948 26.485 26.023 25.564 25.106 24.649 24.193
  23.739 23.286 22.834 22.383 21.933 21.483 21.034 20.586 20.138 19.690 19.243 18.796 18.349
  17.902 17.455 17.007 16.560 16.112 15.663 15.214 14.764 14.313 13.861 13.409 12.955 12.499
  12.043 11.585 11.125 10.664 10.200 9.735 9.268 8.798 8.326 7.851 7.373 6.893 6.409 5.923 5.433
  4.939 4.441 3.940 3.434 2.924 2.409 1.889 1.364 0.833 0.296 -0.246 -0.795 -1.351 -1.914 -2.485
  -3.063 -3.650 -4.246 -4.852 -5.467 -6.093 -6.731 -7.380 -8.043 -8.719 -9.410 -10.116 -10.839
  -11.580 -12.341 -13.123 -13.927 -14.756 -15.611 -16.496
  """

test "a falling curve that crosses zero is signed, and its corrections are subtracted"
    with scenarios {
  with_tool(() => {
    stdout = """
      # The smallest design for each number of tables that saves memory. The last is chosen.
      # tables      bits  saving  split of the input, from its top bit
      #      1      1024    1.0x  7 coarse
      #      2       256    4.0x  4 coarse + 3 in 8 rows
      #      3       188    5.4x  4 coarse + 1 in 8 rows + 2 in 2 rows
      #      4       184    5.6x  3 coarse + 2 in 8 rows + 1 in 4 rows + 1 in 2 rows

      # y / 2^1 is the curve's value at input i. Sizes are in bits.
      {signed_steps}

      function=curve input_bits=7 output_bits=1
      guard_bits=2 offset=-86 corrections=subtracted
      sum_bits=10 y_bits=8 cap=none signed=yes

      coarse index_bits=3 entries=8 width=9 size=72
        462, 386, 323, 263, 206, 146,  81,   0,

      correction row_bits=3 group_bits=2 shift=2 entries=16 width=6 size=96
        10, 31,  8, 25,  7, 23,  7, 21,
         7, 21,  7, 22,  8, 25, 11, 33,

      correction row_bits=2 group_bits=1 shift=1 entries=4 width=3 size=12
        4, 3, 3, 5,

      correction row_bits=1 group_bits=1 shift=0 entries=2 width=2 size=4
        2, 2,

      total size=184

      """

    input = "# degrees Celsius\n" + one_to_a_line(temperatures)
    expect run_command("curve 7 1", input) == CommandResult { stdout }
  })
}

const gamma = """
  0 2.35213e-05 0.000108076 0.000263711 0.000496586 0.000811327 0.0012117 0.0017009 0.00228171
  0.00295662 0.00372788 0.00459755 0.00556751 0.00663953 0.00781527 0.00909626 0.010484 0.0119798
  0.0135851 0.015301 0.0171288 0.0190697 0.0211248 0.023295 0.0255816 0.0279853 0.0305073
  0.0331484 0.0359095 0.0387916 0.0417954 0.0449219 0.0481717 0.0515457 0.0550447 0.0586694
  0.0624206 0.0662988 0.070305 0.0744396 0.0787035 0.0830972 0.0876215 0.0922768 0.097064 0.101983
  0.107036 0.112222 0.117542 0.122997 0.128587 0.134313 0.140175 0.146174 0.15231 0.158584
  0.164997 0.171548 0.178239 0.18507 0.192041 0.199153 0.206407 0.213802 0.221339 0.229019
  0.236842 0.244809 0.252919 0.261174 0.269574 0.278119 0.28681 0.295646 0.304629 0.31376 0.323037
  0.332462 0.342035 0.351756 0.361626 0.371646 0.381815 0.392133 0.402603 0.413222 0.423993
  0.434915 0.445989 0.457215 0.468593 0.480124 0.491808 0.503645 0.515636 0.527781 0.540081
  0.552535 0.565144 0.577909 0.590829 0.603906 0.617138 0.630527 0.644074 0.657777 0.671638
  0.685656 0.699833 0.714168 0.728662 0.743315 0.758127 0.773098 0.78823 0.803521 0.818973
  0.834586 0.850359 0.866294 0.882391 0.898649 0.915069 0.931651 0.948396 0.965304 0.982375
  0.999609
  """

test "a curve that stays below 256 units never gives 256" with scenarios {
  with_tool(() => {
    stdout = """
      # The smallest design for each number of tables that saves memory. The last is chosen.
      # tables      bits  saving  split of the input, from its top bit
      #      1      1024    1.0x  7 coarse
      #      2       352    2.9x  5 coarse + 2 in 16 rows

      # y / 2^8 is the curve's value at input i. Sizes are in bits.
      {recipe_steps}

      function=curve input_bits=7 output_bits=8
      guard_bits=0 offset=1 corrections=added
      sum_bits=9 y_bits=8 cap=255

      coarse index_bits=5 entries=32 width=8 size=256
          0,   0,   0,   1,   3,   4,   7,  10,
         13,  17,  21,  26,  32,  37,  44,  51,
         59,  67,  76,  86,  96, 107, 118, 130,
        142, 156, 169, 184, 199, 215, 232, 249,

      correction row_bits=4 group_bits=2 shift=0 entries=32 width=3 size=96
        0, 0, 0, 0, 0, 0, 0, 1,
        0, 1, 0, 1, 0, 2, 0, 2,
        1, 3, 1, 3, 1, 4, 1, 4,
        1, 4, 1, 5, 1, 5, 2, 6,

      total size=352

      """

    input = one_to_a_line(gamma, "\r\n")
    expect run_command("curve 7 8 --tables 2", input) == CommandResult { stdout }
  })
}

const signed_byte = """
  -128.00 -122.78 -117.56 -112.34 -107.13 -101.93 -96.74 -91.56 -86.39 -81.24 -76.10 -70.98 -65.89
  -60.81 -55.76 -50.74 -45.74 -40.78 -35.84 -30.94 -26.08 -21.25 -16.46 -11.71 -7.00 -2.34 2.28
  6.85 11.37 15.84 20.26 24.62 28.93 33.19 37.38 41.51 45.59 49.60 53.54 57.42 61.23 64.98 68.65
  72.25 75.78 79.24 82.62 85.92 89.15 92.29 95.36 98.35 101.25 104.07 106.81 109.46 112.03 114.51
  116.90 119.20 121.41 123.53 125.56 127.50
  """

test "a curve from -128 to 127.5 fits in a signed byte" with scenarios {
  with_tool(() => {
    stdout = """
      # The smallest design for each number of tables that saves memory. The last is chosen.
      # tables      bits  saving  split of the input, from its top bit
      #      1       512    1.0x  6 coarse
      #      2       176    2.9x  4 coarse + 2 in 8 rows

      # y / 2^0 is the curve's value at input i. Sizes are in bits.
      {signed_steps}

      function=curve input_bits=6 output_bits=0
      guard_bits=0 offset=-120 corrections=added
      sum_bits=9 y_bits=8 cap=127 signed=yes

      coarse index_bits=4 entries=16 width=8 size=128
          0,  21,  42,  62,  82, 101, 120, 138,
        156, 172, 187, 201, 214, 226, 236, 245,

      correction row_bits=3 group_bits=2 shift=0 entries=16 width=3 size=48
        2, 7, 2, 7, 2, 7, 2, 6,
        2, 6, 1, 5, 1, 4, 1, 3,

      total size=176

      """

    input = one_to_a_line(signed_byte)
    expect run_command("curve 6 0 --tables 2", input) == CommandResult { stdout }
  })
}

const signed_byte_outputs = [
  -128, -123, -118, -113, -107, -102, -97, -92, -86, -81, -76, -71, -66, -61, -56, -51, -46, -41,
  -36, -31, -27, -22, -17, -12, -7, -3, 2, 6, 11, 15, 20, 24, 29, 33, 38, 42, 45, 49, 54, 58, 61,
  65, 68, 72, 75, 79, 82, 86, 89, 92, 95, 98, 101, 104, 107, 110, 112, 114, 117, 119, 121, 123,
  126, 127,
]

test "--outputs prints a curve's signed and capped outputs" with scenarios {
  with_tool(() => {
    expect run_command("curve 6 0 --tables 2 --outputs", one_to_a_line(signed_byte))
      == CommandResult { stdout: numbered(signed_byte_outputs) }
  })
}

test "a curve's values mean exactly what's written" with scenarios {
  with_tool(() => {
    stdout = """
      # The smallest design for each number of tables that saves memory. The last is chosen.
      # tables      bits  saving  split of the input, from its top bit
      #      1         2    1.0x  1 coarse + 1 ignored

      # y / 2^0 is the curve's value at input i. Sizes are in bits.
      {recipe_steps}

      function=curve input_bits=2 output_bits=0
      guard_bits=0 offset=0 corrections=added
      sum_bits=1 y_bits=1 cap=none

      coarse index_bits=1 entries=2 width=1 size=2
        0, 1,

      total size=2

      """

    input = "\t-0.0 \n\n  # just under 1\n0.99999999999999999999\n.173E1\n+1.87"
    expect run_command("curve 2 0", input) == CommandResult { stdout }
  })
}

test "a curve gets a design even if whole words make an entry wider than 64 bits" with scenarios {
  with_tool(() => {
    input = List.filled_by(256, i => "{600_000_000_014 * (i - 128) + i * i % 89}e-2\n").join("")
    result = run_command("curve 8 0 --word 22", input)
    expect result.exit_code == 0 and result.stdout.contains(" width=66 ")
  })
}

const sensor = "52.0 46.5 41.7 37.3 33.2 29.3 25.6 21.9 18.3 14.8 11.1 7.4 3.4 -0.8 -5.5 -10.8"

test "prints README.md's curve" with scenarios {
  with_tool(() => {
    expect run_command("curve 4 0", "# degrees Celsius\n" + one_to_a_line(sensor)).stdout
      .ends_with("""
        function=curve input_bits=4 output_bits=0
        guard_bits=0 offset=-4 corrections=subtracted
        sum_bits=7 y_bits=7 cap=none signed=yes

        coarse index_bits=2 entries=4 width=6 size=24
          48, 31, 16,  0,

        correction row_bits=2 group_bits=2 shift=0 entries=8 width=3 size=24
          2, 7, 1, 5, 1, 5, 2, 7,

        total size=48

        """)
  })
}

test "a spreadsheet's export may begin with a byte-order mark" with scenarios {
  with_tool(() => {
    expect run_command("curve 4 0", "\u{feff}" + one_to_a_line(sensor, "\r\n"))
      == CommandResult { stdout: run_command("curve 4 0", one_to_a_line(sensor)).stdout }
    expect run_command("curve 2 0 --outputs", "\u{feff}# gain\r\n0\r\n3\r\n7\r\n12")
      == CommandResult { stdout: "0 0\n1 3\n2 7\n3 12\n" }
  })
}

type Line = value | padded_value | longest_value | overlong_value | blank | comment | word
type FewLines = List<Line> where it.size <= 4

fn Line.text(self) -> Text {
  match self {
    :value => "1.5\n"
    :padded_value => " \t2 \r\n"
    :longest_value => "1.{"0".repeat(98)}\n"
    :overlong_value => "1.{"0".repeat(99)}\n"
    :blank => "\r\n"
    :comment => "# \u{feff}gain\n"
    :word => "gain\n"
  }
}

test "whatever follows a byte-order mark is read or refused just as it is without one" (
  lines: FewLines,
) with scenarios {
  input = lines.map(line => line.text()).join("")
  with_tool(() => {
    expect run_command("curve 1 0", "\u{feff}" + input) == run_command("curve 1 0", input)
  })
}

test "UTF-16 is refused, with advice to save the file as UTF-8" with scenarios {
  input: List<u8> = each(
    [0xff, 0xfe, '0', 0, '\n', 0, '1', 0, '\n', 0],
    [0xfe, 0xff, 0, '0', 0, '\n', 0, '1', 0, '\n'],
    [0xff, 0xfe],
  )

  with_tool(() => {
    expect run_command("curve 1 0", input) == CommandResult {
      exit_code: 2,
      stderr: "smalltables: line 1: this is UTF-16, so save the file as UTF-8\n",
    }
  })
}

test "--max caps the outputs that would be above it" with scenarios {
  with_tool(() => {
    expect run_command("cbrt 6 6 --outputs").stdout.ends_with("\n63 81\n")
    expect run_command("cbrt 6 6 --max 80 --outputs").stdout.ends_with("\n63 80\n")
    expect run_command("curve 1 0 --max 0 --outputs", "0.1\n0.9")
      == CommandResult { stdout: "0 0\n1 0\n" }
  })
}

const quarter_sine = """
  0.000 24.541 49.068 73.565 98.017 122.411 146.730 170.962 195.090 219.101 242.980 266.713
  290.285 313.682 336.890 359.895 382.683 405.241 427.555 449.611 471.397 492.898 514.103 534.998
  555.570 575.808 595.699 615.232 634.393 653.173 671.559 689.541 707.107 724.247 740.951 757.209
  773.010 788.346 803.208 817.585 831.470 844.854 857.729 870.087 881.921 893.224 903.989 914.210
  923.880 932.993 941.544 949.528 956.940 963.776 970.031 975.702 980.785 985.278 989.177 992.480
  995.185 997.290 998.795 999.699
  """

test "a timer's curve is capped at 999" with scenarios {
  with_tool(() => {
    stdout = """
      # The smallest design for each number of tables that saves memory. The last is chosen.
      # tables      bits  saving  split of the input, from its top bit
      #      1       640    1.0x  6 coarse
      #      2       400    1.6x  4 coarse + 2 in 16 rows

      # y / 2^0 is the curve's value at input i. Sizes are in bits.
      {recipe_steps}

      function=curve input_bits=6 output_bits=0
      guard_bits=1 offset=75 corrections=added
      sum_bits=11 y_bits=10 cap=999

      coarse index_bits=4 entries=16 width=11 size=176
           0,  195,  388,  576,  758,  932, 1097, 1250,
        1391, 1517, 1628, 1722, 1799, 1859, 1900, 1921,

      correction row_bits=4 group_bits=2 shift=0 entries=32 width=7 size=224
        24, 73, 24, 72, 23, 71, 23, 69,
        22, 66, 21, 63, 19, 59, 18, 55,
        16, 50, 14, 44, 12, 38, 10, 32,
         8, 25,  6, 18,  3, 11,  1,  4,

      total size=400

      """

    expect run_command("curve 6 0 --max 999", one_to_a_line(quarter_sine))
      == CommandResult { stdout }
  })
}

const quarter_sine_outputs = [
  0, 25, 49, 74, 98, 122, 147, 171, 195, 219, 243, 267, 290, 313, 337, 360, 383, 405, 427, 449, 471,
  492, 514, 535, 556, 576, 595, 615, 634, 653, 671, 690, 707, 724, 741, 758, 773, 788, 803, 818,
  832, 845, 857, 870, 882, 893, 903, 914, 924, 932, 941, 949, 957, 963, 970, 976, 981, 985, 989,
  993, 995, 997, 998, 999,
]

test "--outputs prints the outputs after --max" with scenarios {
  with_tool(() => {
    expect run_command("curve 6 0 --max 999 --outputs", one_to_a_line(quarter_sine))
      == CommandResult { stdout: numbered(quarter_sine_outputs) }
  })
}

test "--max gives a cap to a function that has no limit" with scenarios {
  with_tool(() => {
    stdout = """
      # The smallest design for each number of tables that saves memory. The last is chosen.
      # tables      bits  saving  split of the input, from its top bit
      #      1        80    1.0x  4 coarse + 2 ignored
      #      2        36    2.2x  2 coarse + 2 in 2 rows + 2 ignored
      #      3        24    3.3x  1 coarse + 2 in 2 rows + 2 in 1 row + 1 ignored
      #      4        19    4.2x  1 coarse + 1 in 1 row + 1 in 2 rows + 2 in 1 row + 1 ignored

      # y / 2^6 is cbrt(x), where x = 1 + i / 2^6. Sizes are in bits.
      {recipe_steps}

      function=cbrt input_bits=6 output_bits=6
      guard_bits=1 offset=139 corrections=added
      sum_bits=8 y_bits=7 cap=80

      coarse index_bits=1 entries=2 width=5 size=10
         0, 17,

      correction row_bits=0 group_bits=1 shift=4 entries=1 width=3 size=3
        4,

      correction row_bits=1 group_bits=1 shift=3 entries=2 width=2 size=4
        2, 1,

      correction row_bits=0 group_bits=2 shift=1 entries=2 width=1 size=2
        0, 1,

      total size=19

      """

    expect run_command("cbrt 6 6 --max 80") == CommandResult { stdout }
  })
}

const below_zero = """
  -4.37 -5.52 -6.85 -8.37 -10.06 -11.93 -13.98 -16.21 -18.62 -21.21 -23.98 -26.93 -30.06 -33.37
  -36.85 -40.52
  """

test "--max may be negative" with scenarios {
  with_tool(() => {
    stdout = """
      # The smallest design for each number of tables that saves memory. The last is chosen.
      # tables      bits  saving  split of the input, from its top bit
      #      1        96    1.0x  4 coarse
      #      2        40    2.4x  2 coarse + 2 in 2 rows
      #      3        38    2.5x  2 coarse + 1 in 4 rows + 1 in 1 row

      # y / 2^0 is the curve's value at input i. Sizes are in bits.
      {signed_steps}

      function=curve input_bits=4 output_bits=0
      guard_bits=1 offset=-71 corrections=subtracted
      sum_bits=8 y_bits=7 cap=-5 signed=yes

      coarse index_bits=2 entries=4 width=6 size=24
        58, 45, 25,  0,

      correction row_bits=2 group_bits=1 shift=1 entries=4 width=3 size=12
        2, 3, 5, 6,

      correction row_bits=0 group_bits=1 shift=0 entries=1 width=2 size=2
        2,

      total size=38

      """

    expect run_command("curve 4 0 --max -5", one_to_a_line(below_zero)) == CommandResult { stdout }
  })
}

const degrees = """
  0.000 17.664 35.286 52.823 70.233 87.473 104.502 121.280 137.766 153.920 169.703 185.077 200.005
  214.452 228.382 241.761 254.558 266.742 278.284 289.155 299.329 308.782 317.492 325.436 332.597
  338.956 344.499 349.211 353.083 356.104 358.267 359.566
  """

test "--max works with --word" with scenarios {
  with_tool(() => {
    stdout = """
      # The smallest design for each number of tables that saves memory. The last is chosen.
      # tables      bits  saving  split of the input, from its top bit
      #      1       512    1.0x  5 coarse
      #      2       256    2.0x  3 coarse + 2 in 8 rows

      # y / 2^0 is the curve's value at input i. Sizes are in bits.
      {recipe_steps}

      function=curve input_bits=5 output_bits=0
      guard_bits=1 offset=54 corrections=added
      sum_bits=10 y_bits=9 cap=359

      coarse index_bits=3 entries=8 width=16 size=128
          0, 139, 270, 389, 491, 572, 629, 661,

      correction row_bits=3 group_bits=2 shift=0 entries=16 width=8 size=128
        17, 52, 17, 51, 15, 47, 13, 41,
        11, 34,  8, 26,  5, 16,  2,  6,

      total size=256

      """

    expect run_command("curve 5 0 --word 8 --max 359", one_to_a_line(degrees))
      == CommandResult { stdout }
  })
}

// Tests above have these two listings word for word.
test "a --max that no output goes above changes nothing" with scenarios {
  with_tool(() => {
    expect run_command("sin 8 8 --max {each(255, 256, 1000)}") == run_command("sin 8 8")
    expect run_command("recip 6 6 --tables 2 --max 64") == run_command("recip 6 6 --tables 2")
  })
}

test "the recipe never puts a number that's above the cap in y" with scenarios {
  with_tool(() => {
    stdout = """
      # The smallest design for each number of tables that saves memory. The last is chosen.
      # tables      bits  saving  split of the input, from its top bit
      #      1       128    1.0x  5 coarse + 1 ignored
      #      2        40    3.2x  3 coarse + 3 in 2 rows
      #      3        30    4.3x  2 coarse + 1 in 4 rows + 2 in 1 row + 1 ignored

      # y / 2^4 is sin(x pi / 2), where x = 0 + i / 2^6. Sizes are in bits.
      {recipe_steps}

      function=sin input_bits=6 output_bits=4
      guard_bits=1 offset=7 corrections=added
      sum_bits=6 y_bits=4 cap=15

      coarse index_bits=2 entries=4 width=5 size=20
         0, 12, 20, 25,

      correction row_bits=2 group_bits=1 shift=3 entries=4 width=2 size=8
        3, 2, 1, 0,

      correction row_bits=0 group_bits=2 shift=1 entries=2 width=1 size=2
        0, 1,

      total size=30

      """

    expect run_command("sin 6 4") == CommandResult { stdout }
  })
}

const signed_peak = """
  -100.00 -88.47 -76.97 -65.54 -54.18 -42.95 -31.86 -20.95 -10.24 0.23 10.45 20.39 30.02 39.32 48.25
  56.81 64.96 72.69 79.98 86.81 93.15 99.00 104.34 109.15 113.43 117.16 120.33 122.94 124.98 126.43
  127.31 127.60
  """

test "nor does a signed one" with scenarios {
  with_tool(() => {
    stdout = """
      # The smallest design for each number of tables that saves memory. The last is chosen.
      # tables      bits  saving  split of the input, from its top bit
      #      1       256    1.0x  5 coarse
      #      2       144    1.8x  3 coarse + 2 in 8 rows

      # y / 2^0 is the curve's value at input i. Sizes are in bits.
      {signed_steps}

      function=curve input_bits=5 output_bits=0
      guard_bits=0 offset=-82 corrections=added
      sum_bits=9 y_bits=8 cap=127 signed=yes

      coarse index_bits=3 entries=8 width=8 size=64
          0,  45,  88, 126, 158, 184, 201, 209,

      correction row_bits=3 group_bits=2 shift=0 entries=16 width=5 size=80
         5, 17,  5, 16,  5, 15,  4, 13,
         3, 10,  2,  8,  1,  4,  0,  1,

      total size=144

      """

    expect run_command("curve 5 0 --tables 2", one_to_a_line(signed_peak))
      == CommandResult { stdout }
  })
}
