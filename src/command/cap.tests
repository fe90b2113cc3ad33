// The cap, which keeps the outputs below a formula's limit, below a curve's, and within --max.
import server/scenarios { CommandResult }
import ../main { listed, numbered, one_to_a_line, printed_outputs, run }
import ../target { Formula }

with scenarios

// A formula's limit

test "no output reaches the limit, whatever the widths and options" {
  (formula, limit) = each((Formula.sin, 1), (Formula.log2, 1), (Formula.exp2, 2))
  (tables, word) = each((1, 1), (2, 1), (4, 1), (4, 8))
  for input_bits in 1..=8 {
    for output_bits in 1..=10 {
      for line in printed_outputs(formula, input_bits, output_bits, tables, word).lines() {
        expect line.cut(' ').1?.to_int() is some(output) and output < limit << output_bits
      }
    }
  }
}

test "a sine that would reach 256 is listed with cap=255" {
  expect run("sin 8 8")
    == listed(
      comparison: """
        #      1      2048    1.0x  8 coarse
        #      2       416    4.9x  5 coarse + 3 in 8 rows
        #      3       328    6.2x  4 coarse + 2 in 16 rows + 2 in 4 rows
        #      4       274    7.5x  4 coarse + 1 in 16 rows + 2 in 8 rows + 1 in 2 rows
        """,
      meaning: "y / 2^8 is sin(x pi / 2), where x = 0 + i / 2^8",
      design: """
        function=sin input_bits=8 output_bits=8
        guard_bits=1 offset=26 corrections=added
        sum_bits=10 y_bits=8 cap=255

        coarse index_bits=4 entries=16 width=9 size=144
            0,  49,  99, 147, 193, 237, 279, 318,
          354, 386, 414, 438, 457, 472, 482, 487,

        correction row_bits=4 group_bits=1 shift=3 entries=16 width=4 size=64
          12, 12, 12, 11, 11, 10, 10,  9,
           8,  7,  6,  5,  4,  3,  2,  0,

        correction row_bits=3 group_bits=2 shift=1 entries=16 width=4 size=64
          3, 9, 3, 9, 2, 8, 2, 7,
          2, 6, 1, 4, 0, 2, 0, 0,

        correction row_bits=1 group_bits=1 shift=0 entries=2 width=1 size=2
          1, 0,

        total size=274
        """,
    )
}

test "a logarithm that would reach 256 is listed with cap=255" {
  expect run("log2 8 8")
    == listed(
      comparison: """
        #      1      2048    1.0x  8 coarse
        #      2       352    5.8x  5 coarse + 3 in 8 rows
        #      3       272    7.5x  3 coarse + 2 in 8 rows + 3 in 4 rows
        #      4       234    8.8x  4 coarse + 1 in 8 rows + 2 in 4 rows + 1 in 1 row
        """,
      meaning: "y / 2^8 is log2(x), where x = 1 + i / 2^8",
      design: """
        function=log2 input_bits=8 output_bits=8
        guard_bits=2 offset=45 corrections=added
        sum_bits=11 y_bits=8 cap=255

        coarse index_bits=4 entries=16 width=10 size=160
            0,  87, 170, 247, 322, 392, 459, 524,
          585, 644, 701, 756, 809, 860, 909, 957,

        correction row_bits=3 group_bits=1 shift=3 entries=8 width=5 size=40
          22, 19, 17, 16, 14, 13, 12, 12,

        correction row_bits=2 group_bits=2 shift=1 entries=8 width=4 size=32
           5, 15,  4, 12,  3, 10,  3,  9,

        correction row_bits=0 group_bits=1 shift=0 entries=1 width=2 size=2
          2,

        total size=234
        """,
    )
}

test "a power of two that would reach 32 is listed with cap=31" {
  expect run("exp2 7 4 --tables 2")
    == listed(
      comparison: """
        #      1        64    1.0x  4 coarse + 3 ignored
        #      2        32    2.0x  2 coarse + 3 in 2 rows + 2 ignored
        """,
      meaning: "y / 2^4 is 2^x, where x = 0 + i / 2^7",
      design: """
        function=exp2 input_bits=7 output_bits=4
        guard_bits=0 offset=18 corrections=added
        sum_bits=6 y_bits=5 cap=31

        coarse index_bits=2 entries=4 width=4 size=16
           0,  3,  7, 12,

        correction row_bits=1 group_bits=3 shift=2 entries=8 width=2 size=16
          0, 0, 1, 1, 0, 0, 1, 2,

        total size=32
        """,
    )
}

test "a logarithm that stays below its limit is listed with cap=none" {
  expect run("log2 6 8 --tables 3")
    == listed(
      comparison: """
        #      1       512    1.0x  6 coarse
        #      2       176    2.9x  4 coarse + 2 in 4 rows
        #      3       168    3.0x  3 coarse + 1 in 8 rows + 2 in 4 rows
        """,
      meaning: "y / 2^8 is log2(x), where x = 1 + i / 2^6",
      design: """
        function=log2 input_bits=6 output_bits=8
        guard_bits=2 offset=80 corrections=added
        sum_bits=10 y_bits=8 cap=none

        coarse index_bits=3 entries=8 width=10 size=80
            0, 165, 316, 450, 574, 688, 794, 894,

        correction row_bits=3 group_bits=1 shift=2 entries=8 width=6 size=48
          44, 39, 36, 32, 30, 27, 25, 24,

        correction row_bits=2 group_bits=2 shift=0 entries=8 width=5 size=40
          10, 31,  8, 25,  7, 21,  6, 18,

        total size=168
        """,
    )
}

test "a sine's y_bits holds its cap of 15, and not the 16 that its tables reach" {
  expect run("sin 6 4")
    == listed(
      comparison: """
        #      1       128    1.0x  5 coarse + 1 ignored
        #      2        40    3.2x  3 coarse + 3 in 2 rows
        #      3        30    4.3x  2 coarse + 1 in 4 rows + 2 in 1 row + 1 ignored
        """,
      meaning: "y / 2^4 is sin(x pi / 2), where x = 0 + i / 2^6",
      design: """
        function=sin input_bits=6 output_bits=4
        guard_bits=1 offset=7 corrections=added
        sum_bits=6 y_bits=4 cap=15

        coarse index_bits=2 entries=4 width=5 size=20
           0, 12, 20, 25,

        correction row_bits=2 group_bits=1 shift=3 entries=4 width=2 size=8
          3, 2, 1, 0,

        correction row_bits=0 group_bits=2 shift=1 entries=2 width=1 size=2
          0, 1,

        total size=30
        """,
    )
}

const sin_8_8_outputs = [
  0, 2, 3, 5, 7, 8, 10, 11, 13, 14, 16, 17, 19, 21, 22, 24, 25, 26, 28, 29, 31, 33, 34, 36, 37, 39,
  40, 42, 44, 45, 47, 48, 50, 51, 53, 54, 56, 58, 59, 61, 62, 64, 65, 67, 69, 70, 72, 73, 74, 76,
  77, 79, 81, 82, 84, 85, 86, 87, 89, 90, 92, 94, 95, 97, 98, 99, 101, 102, 103, 105, 106, 108, 109,
  111, 112, 114, 115, 116, 118, 119, 120, 122, 123, 125, 126, 127, 129, 130, 131, 132, 134, 135,
  136, 138, 139, 141, 142, 143, 144, 146, 147, 148, 149, 151, 152, 154, 155, 156, 157, 159, 160,
  161, 162, 163, 164, 166, 167, 168, 169, 171, 171, 173, 174, 175, 176, 178, 179, 180, 181, 182,
  183, 184, 186, 186, 188, 188, 190, 190, 192, 192, 194, 195, 196, 197, 198, 198, 200, 200, 202,
  203, 204, 205, 205, 206, 207, 208, 210, 210, 212, 212, 213, 214, 215, 215, 216, 217, 218, 218,
  220, 220, 221, 222, 223, 223, 224, 225, 226, 226, 227, 228, 229, 229, 230, 231, 231, 232, 233,
  233, 234, 235, 236, 236, 237, 237, 238, 238, 238, 239, 239, 240, 241, 242, 242, 243, 243, 243,
  244, 244, 245, 245, 246, 246, 246, 247, 247, 248, 248, 249, 249, 250, 250, 250, 251, 251, 251,
  252, 251, 252, 252, 252, 252, 252, 254, 254, 254, 254, 254, 255, 254, 255, 255, 255, 255, 255,
  255, 255, 255, 255, 255, 255, 255, 255, 255, 255, 255, 255,
]

const exp2_7_4_outputs = [
  16, 16, 16, 16, 16, 16, 16, 16, 17, 17, 17, 17, 17, 17, 17, 17, 18, 18, 18, 18, 18, 18, 18, 18,
  19, 19, 19, 19, 19, 19, 19, 19, 19, 19, 19, 19, 19, 19, 19, 19, 20, 20, 20, 20, 20, 20, 20, 20,
  21, 21, 21, 21, 21, 21, 21, 21, 22, 22, 22, 22, 22, 22, 22, 22, 22, 22, 22, 22, 23, 23, 23, 23,
  24, 24, 24, 24, 24, 24, 24, 24, 25, 25, 25, 25, 25, 25, 25, 25, 26, 26, 26, 26, 27, 27, 27, 27,
  27, 27, 27, 27, 28, 28, 28, 28, 29, 29, 29, 29, 29, 29, 29, 29, 30, 30, 30, 30, 30, 30, 30, 30,
  31, 31, 31, 31, 31, 31, 31, 31,
]

test "--outputs prints a formula's outputs after the cap" {
  expect run("log2 8 8 --outputs").stdout.lines()[255] == "255 255"
  expect run("sin 8 8 --outputs") == CommandResult { stdout: numbered(sin_8_8_outputs) }
  expect run("exp2 7 4 --tables 2 --outputs")
    == CommandResult { stdout: numbered(exp2_7_4_outputs) }
}

test "a formula that has no limit keeps its highest output" {
  expect run("recip 6 6 --outputs").stdout.lines()[0] == "0 64"
}

// A curve's limit

const gamma = """
  0 2.35213e-05 0.000108076 0.000263711 0.000496586 0.000811327 0.0012117 0.0017009 0.00228171
  0.00295662 0.00372788 0.00459755 0.00556751 0.00663953 0.00781527 0.00909626 0.010484 0.0119798
  0.0135851 0.015301 0.0171288 0.0190697 0.0211248 0.023295 0.0255816 0.0279853 0.0305073
  0.0331484 0.0359095 0.0387916 0.0417954 0.0449219 0.0481717 0.0515457 0.0550447 0.0586694
  0.0624206 0.0662988 0.070305 0.0744396 0.0787035 0.0830972 0.0876215 0.0922768 0.097064 0.101983
  0.107036 0.112222 0.117542 0.122997 0.128587 0.134313 0.140175 0.146174 0.15231 0.158584
  0.164997 0.171548 0.178239 0.18507 0.192041 0.199153 0.206407 0.213802 0.221339 0.229019
  0.236842 0.244809 0.252919 0.261174 0.269574 0.278119 0.28681 0.295646 0.304629 0.31376 0.323037
  0.332462 0.342035 0.351756 0.361626 0.371646 0.381815 0.392133 0.402603 0.413222 0.423993
  0.434915 0.445989 0.457215 0.468593 0.480124 0.491808 0.503645 0.515636 0.527781 0.540081
  0.552535 0.565144 0.577909 0.590829 0.603906 0.617138 0.630527 0.644074 0.657777 0.671638
  0.685656 0.699833 0.714168 0.728662 0.743315 0.758127 0.773098 0.78823 0.803521 0.818973
  0.834586 0.850359 0.866294 0.882391 0.898649 0.915069 0.931651 0.948396 0.965304 0.982375
  0.999609
  """

test "a curve that stays below 256 units is listed with cap=255" {
  input = one_to_a_line(gamma, "\r\n")
  expect run("curve 7 8 --tables 2", input)
    == listed(
      comparison: """
        #      1      1024    1.0x  7 coarse
        #      2       352    2.9x  5 coarse + 2 in 16 rows
        """,
      meaning: "y / 2^8 is the curve's value at input i",
      design: """
        function=curve input_bits=7 output_bits=8
        guard_bits=0 offset=1 corrections=added
        sum_bits=9 y_bits=8 cap=255

        coarse index_bits=5 entries=32 width=8 size=256
            0,   0,   0,   1,   3,   4,   7,  10,
           13,  17,  21,  26,  32,  37,  44,  51,
           59,  67,  76,  86,  96, 107, 118, 130,
          142, 156, 169, 184, 199, 215, 232, 249,

        correction row_bits=4 group_bits=2 shift=0 entries=32 width=3 size=96
          0, 0, 0, 0, 0, 0, 0, 1,
          0, 1, 0, 1, 0, 2, 0, 2,
          1, 3, 1, 3, 1, 4, 1, 4,
          1, 4, 1, 5, 1, 5, 2, 6,

        total size=352
        """,
    )
}

const signed_byte = """
  -128.00 -122.78 -117.56 -112.34 -107.13 -101.93 -96.74 -91.56 -86.39 -81.24 -76.10 -70.98 -65.89
  -60.81 -55.76 -50.74 -45.74 -40.78 -35.84 -30.94 -26.08 -21.25 -16.46 -11.71 -7.00 -2.34 2.28
  6.85 11.37 15.84 20.26 24.62 28.93 33.19 37.38 41.51 45.59 49.60 53.54 57.42 61.23 64.98 68.65
  72.25 75.78 79.24 82.62 85.92 89.15 92.29 95.36 98.35 101.25 104.07 106.81 109.46 112.03 114.51
  116.90 119.20 121.41 123.53 125.56 127.50
  """

test "a curve from -128 to 127.5 fits in a signed byte, with cap=127" {
  input = one_to_a_line(signed_byte)
  expect run("curve 6 0 --tables 2", input)
    == listed(
      comparison: """
        #      1       512    1.0x  6 coarse
        #      2       176    2.9x  4 coarse + 2 in 8 rows
        """,
      meaning: "y / 2^0 is the curve's value at input i",
      is_signed: true,
      design: """
        function=curve input_bits=6 output_bits=0
        guard_bits=0 offset=-120 corrections=added
        sum_bits=9 y_bits=8 cap=127 signed=yes

        coarse index_bits=4 entries=16 width=8 size=128
            0,  21,  42,  62,  82, 101, 120, 138,
          156, 172, 187, 201, 214, 226, 236, 245,

        correction row_bits=3 group_bits=2 shift=0 entries=16 width=3 size=48
          2, 7, 2, 7, 2, 7, 2, 6,
          2, 6, 1, 5, 1, 4, 1, 3,

        total size=176
        """,
    )
}

const signed_byte_outputs = [
  -128, -123, -118, -113, -107, -102, -97, -92, -86, -81, -76, -71, -66, -61, -56, -51, -46, -41,
  -36, -31, -27, -22, -17, -12, -7, -3, 2, 6, 11, 15, 20, 24, 29, 33, 38, 42, 45, 49, 54, 58, 61,
  65, 68, 72, 75, 79, 82, 86, 89, 92, 95, 98, 101, 104, 107, 110, 112, 114, 117, 119, 121, 123,
  126, 127,
]

test "--outputs prints a curve's signed and capped outputs" {
  expect run("curve 6 0 --tables 2 --outputs", one_to_a_line(signed_byte))
    == CommandResult { stdout: numbered(signed_byte_outputs) }
}

const signed_peak = """
  -100.00 -88.47 -76.97 -65.54 -54.18 -42.95 -31.86 -20.95 -10.24 0.23 10.45 20.39 30.02 39.32 48.25
  56.81 64.96 72.69 79.98 86.81 93.15 99.00 104.34 109.15 113.43 117.16 120.33 122.94 124.98 126.43
  127.31 127.60
  """

test "a signed curve's y_bits holds its cap of 127, and not the 128 that its tables reach" {
  expect run("curve 5 0 --tables 2", one_to_a_line(signed_peak))
    == listed(
      comparison: """
        #      1       256    1.0x  5 coarse
        #      2       144    1.8x  3 coarse + 2 in 8 rows
        """,
      meaning: "y / 2^0 is the curve's value at input i",
      is_signed: true,
      design: """
        function=curve input_bits=5 output_bits=0
        guard_bits=0 offset=-82 corrections=added
        sum_bits=9 y_bits=8 cap=127 signed=yes

        coarse index_bits=3 entries=8 width=8 size=64
            0,  45,  88, 126, 158, 184, 201, 209,

        correction row_bits=3 group_bits=2 shift=0 entries=16 width=5 size=80
           5, 17,  5, 16,  5, 15,  4, 13,
           3, 10,  2,  8,  1,  4,  0,  1,

        total size=144
        """,
    )
}

// --max

test "--max caps the outputs that would be above it" {
  expect run("cbrt 6 6 --outputs").stdout.ends_with("\n63 81\n")
  expect run("cbrt 6 6 --max 80 --outputs").stdout.ends_with("\n63 80\n")
  expect run("curve 1 0 --max 0 --outputs", "0.1\n0.9") == CommandResult { stdout: "0 0\n1 0\n" }
}

// Other tests have these two listings word for word.
test "a --max that no output goes above changes nothing" {
  expect run("sin 8 8 --max {each(255, 256, 1000)}") == run("sin 8 8")
  expect run("recip 6 6 --tables 2 --max 64") == run("recip 6 6 --tables 2")
}

test "--max 80 gives cap=80 to a formula that has no limit" {
  expect run("cbrt 6 6 --max 80")
    == listed(
      comparison: """
        #      1        80    1.0x  4 coarse + 2 ignored
        #      2        36    2.2x  2 coarse + 2 in 2 rows + 2 ignored
        #      3        24    3.3x  1 coarse + 2 in 2 rows + 2 in 1 row + 1 ignored
        #      4        19    4.2x  1 coarse + 1 in 1 row + 1 in 2 rows + 2 in 1 row + 1 ignored
        """,
      meaning: "y / 2^6 is cbrt(x), where x = 1 + i / 2^6",
      design: """
        function=cbrt input_bits=6 output_bits=6
        guard_bits=1 offset=139 corrections=added
        sum_bits=8 y_bits=7 cap=80

        coarse index_bits=1 entries=2 width=5 size=10
           0, 17,

        correction row_bits=0 group_bits=1 shift=4 entries=1 width=3 size=3
          4,

        correction row_bits=1 group_bits=1 shift=3 entries=2 width=2 size=4
          2, 1,

        correction row_bits=0 group_bits=2 shift=1 entries=2 width=1 size=2
          0, 1,

        total size=19
        """,
    )
}

const quarter_sine = """
  0.000 24.541 49.068 73.565 98.017 122.411 146.730 170.962 195.090 219.101 242.980 266.713
  290.285 313.682 336.890 359.895 382.683 405.241 427.555 449.611 471.397 492.898 514.103 534.998
  555.570 575.808 595.699 615.232 634.393 653.173 671.559 689.541 707.107 724.247 740.951 757.209
  773.010 788.346 803.208 817.585 831.470 844.854 857.729 870.087 881.921 893.224 903.989 914.210
  923.880 932.993 941.544 949.528 956.940 963.776 970.031 975.702 980.785 985.278 989.177 992.480
  995.185 997.290 998.795 999.699
  """

test "--max 999 gives cap=999 to a timer's curve, whose limit is 1024" {
  expect run("curve 6 0 --max 999", one_to_a_line(quarter_sine))
    == listed(
      comparison: """
        #      1       640    1.0x  6 coarse
        #      2       400    1.6x  4 coarse + 2 in 16 rows
        """,
      meaning: "y / 2^0 is the curve's value at input i",
      design: """
        function=curve input_bits=6 output_bits=0
        guard_bits=1 offset=75 corrections=added
        sum_bits=11 y_bits=10 cap=999

        coarse index_bits=4 entries=16 width=11 size=176
             0,  195,  388,  576,  758,  932, 1097, 1250,
          1391, 1517, 1628, 1722, 1799, 1859, 1900, 1921,

        correction row_bits=4 group_bits=2 shift=0 entries=32 width=7 size=224
          24, 73, 24, 72, 23, 71, 23, 69,
          22, 66, 21, 63, 19, 59, 18, 55,
          16, 50, 14, 44, 12, 38, 10, 32,
           8, 25,  6, 18,  3, 11,  1,  4,

        total size=400
        """,
    )
}

const quarter_sine_outputs = [
  0, 25, 49, 74, 98, 122, 147, 171, 195, 219, 243, 267, 290, 313, 337, 360, 383, 405, 427, 449, 471,
  492, 514, 535, 556, 576, 595, 615, 634, 653, 671, 690, 707, 724, 741, 758, 773, 788, 803, 818,
  832, 845, 857, 870, 882, 893, 903, 914, 924, 932, 941, 949, 957, 963, 970, 976, 981, 985, 989,
  993, 995, 997, 998, 999,
]

test "--outputs prints the outputs after --max" {
  expect run("curve 6 0 --max 999 --outputs", one_to_a_line(quarter_sine))
    == CommandResult { stdout: numbered(quarter_sine_outputs) }
}

const below_zero = """
  -4.37 -5.52 -6.85 -8.37 -10.06 -11.93 -13.98 -16.21 -18.62 -21.21 -23.98 -26.93 -30.06 -33.37
  -36.85 -40.52
  """

test "--max -5 gives cap=-5 to a curve that's all below zero" {
  expect run("curve 4 0 --max -5", one_to_a_line(below_zero))
    == listed(
      comparison: """
        #      1        96    1.0x  4 coarse
        #      2        40    2.4x  2 coarse + 2 in 2 rows
        #      3        38    2.5x  2 coarse + 1 in 4 rows + 1 in 1 row
        """,
      meaning: "y / 2^0 is the curve's value at input i",
      is_signed: true,
      design: """
        function=curve input_bits=4 output_bits=0
        guard_bits=1 offset=-71 corrections=subtracted
        sum_bits=8 y_bits=7 cap=-5 signed=yes

        coarse index_bits=2 entries=4 width=6 size=24
          58, 45, 25,  0,

        correction row_bits=2 group_bits=1 shift=1 entries=4 width=3 size=12
          2, 3, 5, 6,

        correction row_bits=0 group_bits=1 shift=0 entries=1 width=2 size=2
          2,

        total size=38
        """,
    )
}

const degrees = """
  0.000 17.664 35.286 52.823 70.233 87.473 104.502 121.280 137.766 153.920 169.703 185.077 200.005
  214.452 228.382 241.761 254.558 266.742 278.284 289.155 299.329 308.782 317.492 325.436 332.597
  338.956 344.499 349.211 353.083 356.104 358.267 359.566
  """

test "--max 359 gives cap=359 to tables of whole bytes" {
  expect run("curve 5 0 --word 8 --max 359", one_to_a_line(degrees))
    == listed(
      comparison: """
        #      1       512    1.0x  5 coarse
        #      2       256    2.0x  3 coarse + 2 in 8 rows
        """,
      meaning: "y / 2^0 is the curve's value at input i",
      design: """
        function=curve input_bits=5 output_bits=0
        guard_bits=1 offset=54 corrections=added
        sum_bits=10 y_bits=9 cap=359

        coarse index_bits=3 entries=8 width=16 size=128
            0, 139, 270, 389, 491, 572, 629, 661,

        correction row_bits=3 group_bits=2 shift=0 entries=16 width=8 size=128
          17, 52, 17, 51, 15, 47, 13, 41,
          11, 34,  8, 26,  5, 16,  2,  6,

        total size=256
        """,
    )
}
