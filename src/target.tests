import ./helpers { curve_target, formula_target }

fn rounded(
  formula: Formula,
  input_bits: InputBits,
  output_bits: OutputBits,
  input: Int,
) -> (Int, Int) {
  reference = formula_target(formula, input_bits, output_bits).reference(input)
  (reference.floor, reference.ceiling)
}

test "a value between two outputs allows both" {
  expect rounded(:recip, 1, 8, 1) == (170, 171)  // 256 / 1.5 = 170.67
  expect rounded(:sqrt, 1, 8, 1) == (313, 314)   // 313.53
  expect rounded(:rsqrt, 1, 8, 1) == (209, 210)  // 209.02
  expect rounded(:cbrt, 1, 8, 1) == (293, 294)   // 293.05
  expect rounded(:log2, 1, 8, 1) == (149, 150)   // 149.75
  expect rounded(:exp2, 1, 8, 1) == (362, 363)   // 362.04
  expect rounded(:sin, 1, 8, 1) == (181, 182)    // 181.02
}

test "a whole value allows only itself" {
  expect rounded(each(:recip, :sqrt, :rsqrt, :cbrt, :exp2), 20, 32, 0) == (1 << 32, 1 << 32)
  expect rounded(each(:log2, :sin), 20, 32, 0) == (0, 0)
  expect rounded(:sqrt, 4, 8, 9) == (320, 320)   // sqrt(25/16) = 5/4
  expect rounded(:cbrt, 6, 8, 61) == (320, 320)  // cbrt(125/64) = 5/4
}

type FormulaBits = OutputBits where it >= 1

test "a reference is the rounded value of the floating-point function" (
  formula: Formula,
  input_bits: InputBits,
  output_bits: FormulaBits,
  bits: u32,
) {
  target = formula_target(formula, input_bits, output_bits)
  input = Int(bits) % target.input_count()
  reference = target.reference(input)
  expect reference.ceiling - reference.floor is 0 | 1

  // An F64 has 20 bits to spare at the widest output.
  expect F64(reference.floor) - 0.0001 < target.estimate(input) < F64(reference.ceiling) + 0.0001
}

test "each function only rises or only falls" {
  target = formula_target(each(Formula.all), 8, 32)
  for input in 1..256 {
    expect (target.reference(input).floor < target.reference(input - 1).floor)
      == target.is_falling()
  }
}

test "the lowest maximum is the highest true value, rounded down" {
  expect formula_target(:recip, 6, 6).lowest_max() == 64
  expect formula_target(:cbrt, 6, 6).lowest_max() == 80  // 80.42
  expect curve_target(["0", "999.99999999999999999999"]).lowest_max() == 999
  expect curve_target(["1000", "0"]).lowest_max() == 1000
  expect curve_target(["-1e-999", "-7"]).lowest_max() == -1
}
