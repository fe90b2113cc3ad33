import ./helpers { curve_target, formula_target, single_table }
import ./target { Formula }

// The true values are 256, 204.8, 170.67 and 146.29.
const recip = formula_target(:recip, 2, 8)

// A recipe that gives these outputs before its cap. Its widths hold any that's under 512.
fn recipe_giving(outputs: [Int], cap: Int? = none) -> Recipe {
  Recipe { design: single_table(outputs), sum_bits: 9, y_bits: 9, cap }
}

test "an output may be rounded either way" {
  outputs = [256, each(204, 205), each(170, 171), each(146, 147)]
  expect checked_outputs(recip, recipe_giving(outputs)) == outputs[..]
}

test "an output that's over a unit away is refused, wherever it is" {
  expect checked_outputs(recip, recipe_giving([256, 203, 170, 146])) fails WrongOutput {
    input: 1,
    output: 203,
  }

  expect checked_outputs(recip, recipe_giving([256, 204, 172, 146])) fails WrongOutput {
    input: 2,
    output: 172,
  }

  expect checked_outputs(recip, recipe_giving([256, 204, 170, 148])) fails WrongOutput {
    input: 3,
    output: 148,
  }
}

test "an output that's exactly a unit away is refused" {
  expect checked_outputs(recip, recipe_giving([each(255, 257), 204, 170, 146])) fails WrongOutput {
    input: 0,
    ..,
  }
}

// For each formula, the floors of its four true values in 256ths. Only the first is whole.
fn floors(formula: Formula) -> [Int; 4] {
  match formula {
    :recip => [256, 204, 170, 146]
    :sqrt => [256, 286, 313, 338]
    :rsqrt => [256, 228, 209, 193]
    :cbrt => [256, 275, 293, 308]
    :log2 => [0, 82, 149, 206]
    :exp2 => [256, 304, 362, 430]
    :sin => [0, 97, 181, 236]
  }
}

test "every formula's outputs are checked, at every input and on both sides" {
  formula = each(Formula.all)
  target = formula_target(formula, 2, 8)
  input = each(0..4)
  step = each(-1..3)
  var outputs = floors(formula)
  outputs[input] += step
  if step == 0 or (step == 1 and input > 0) {
    expect checked_outputs(target, recipe_giving(outputs)) == outputs[..]
  } else {
    expect checked_outputs(target, recipe_giving(outputs)) fails WrongOutput { input: at, .. }
      and at == input
  }
}

test "a listing is judged by what it says" {
  text = listing.text(recip, recipe_giving([256, 204, 170, 146]))
  expect checked_listing(recip, text) == [256, 204, 170, 146]
  expect checked_listing(recip, text.replace("170,", "169,")) fails WrongOutput {
    input: 2,
    output: 169,
  }

  expect checked_listing(recip, text.replace("recip", "sqrt")) fails WrongTarget {}
}

// The true values are 0, 0.77, 1.41 and 1.85, and the limit is 2.
const sine = formula_target(:sin, 2, 1)

test "a listing that reaches the limit is refused, unless its cap prevents that" {
  text = listing.text(sine, recipe_giving([0, 1, 1, 2], 1))
  expect checked_listing(sine, text) == [0, 1, 1, 1]
  expect checked_listing(sine, text.replace("cap=1", each("cap=2", "cap=none"))) fails WrongOutput {
    input: 3,
    output: 2,
  }
}

test "a listing that goes above the maximum is refused, unless its cap prevents that" {
  target = curve_target(["0", "1", "2", "2.5"])
  text = listing.text(target, recipe_giving([0, 1, 2, 3], 2))
  expect checked_listing(target, text, 2) == [0, 1, 2, 2]
  uncapped = text.replace("cap=2", each("cap=3", "cap=none"))
  expect checked_listing(target, uncapped, 3) == [0, 1, 2, 3]
  expect checked_listing(target, uncapped, 2) fails WrongOutput { input: 3, output: 3 }
}

test "an output has to be right both before the cap and after it" {
  expect checked_outputs(sine, recipe_giving([0, 1, 1, 3], 1)) fails WrongOutput {
    input: 3,
    output: 3,
  }

  expect checked_outputs(sine, recipe_giving([0, 1, 1, 2], 0)) fails WrongOutput {
    input: 2,
    output: 0,
  }
}

test "a listing whose widths are too narrow is refused" {
  text = listing.text(sine, Recipe { ..recipe_giving([0, 1, 1, 2], 1), sum_bits: 2, y_bits: 1 })
  expect checked_listing(sine, text) == [0, 1, 1, 1]
  expect checked_listing(sine, text.replace("sum_bits=2", "sum_bits=1")) fails TooNarrow {
    input: 3,
  }

  expect checked_listing(sine, text.replace("y_bits=1", "y_bits=0")) fails TooNarrow { input: 1 }
}

test "a signed listing needs a bit for the sign" {
  recipe = Recipe { ..recipe_giving([0, 1, 1, 2], 1), sum_bits: 3, y_bits: 2, is_signed: true }
  expect checked_outputs(sine, recipe) == [0, 1, 1, 1]
  expect checked_outputs(sine, Recipe { ..recipe, sum_bits: 2 }) fails TooNarrow { input: 3 }
  expect checked_outputs(sine, Recipe { ..recipe, y_bits: 1 }) fails TooNarrow { input: 1 }
  expect checked_outputs(sine, Recipe { ..recipe, y_bits: 0 }) fails TooNarrow { input: 0 }
}

test "a curve's outputs are checked against its values as written" {
  target = curve_target(["-2", "-1e-999", "0.99999999999999999999", "1.5"])
  input = each(0..4)
  step = each(-1..3)
  var outputs = [-2, -1, 0, 1]
  outputs[input] += step
  recipe = Recipe { ..recipe_giving(outputs), is_signed: true }

  // The last value can't be rounded up, as the limit is 2.
  if step == 0 or (step == 1 and input is 1 | 2) {
    expect checked_outputs(target, recipe) == outputs[..]
  } else {
    expect checked_outputs(target, recipe) fails WrongOutput { input: at, .. } and at == input
  }
}
