import ./helpers { curve_target, formula_target, single_table }
import ./target { Formula }

// The recipe for a single table, with two input bits, three output bits and one guard bit.
fn recipe_for(formula: Formula, sums: [Int], max_output: Int? = none) -> Recipe {
  Recipe(formula_target(formula, 2, 3), single_table(sums, guard_bits: 1), max_output)
}

test "there's a cap only if an output would reach the limit, wherever that is" {
  (formula, limit) = each((Formula.sin, 8), (Formula.log2, 8), (Formula.exp2, 16))
  input = each(0..4)
  var sums = [0; 4]
  sums[input] = 2 * limit - 1
  expect recipe_for(formula, sums).cap is none
  sums[input] += 1
  expect recipe_for(formula, sums).cap == limit - 1
}

test "the other functions never have a cap" {
  expect recipe_for(each(:recip, :sqrt, :rsqrt, :cbrt), [16, 32, 64, 128]).cap is none
}

test "a cap changes only the outputs above it" {
  recipe = recipe_for(:sin, [0, 13, 15, 16])
  expect List.filled_by(4, input => recipe.output(input)) == [0, 6, 7, 7]
}

test "the widths are the fewest bits that hold the highest sum, and the highest output" {
  (formula, highest_sum, sum_bits, y_bits) = each(
    (Formula.sin, 7, 3, 2),
    (Formula.sin, 8, 4, 3),
    (Formula.sin, 15, 4, 3),
    (Formula.sin, 16, 5, 3),
    (Formula.recip, 16, 5, 4),
  )

  var sums = [1; 4]
  sums[each(0..4)] = highest_sum
  recipe = recipe_for(formula, sums)
  expect recipe.sum_bits == sum_bits and recipe.y_bits == y_bits
}

test "a signed curve's widths are the fewest bits in two's complement, after the cap" {
  (lowest_sum, highest_sum, sum_bits, y_bits) = each(
    (0, 0, 1, 1),
    (-1, 0, 1, 1),
    (-2, 1, 2, 1),
    (-3, 1, 3, 2),
    (-16, -9, 5, 4),
    (-16, 15, 5, 4),
    (-1, 16, 6, 4),
  )

  var sums = [lowest_sum; 4]
  sums[each(0..4)] = highest_sum
  recipe = Recipe(curve_target(["-8", "0", "0", "7.5"]), single_table(sums, guard_bits: 1))
  expect recipe.is_signed and recipe.sum_bits == sum_bits and recipe.y_bits == y_bits
  expect recipe.cap == if highest_sum == 16 { some(7) } else { none }
}

test "a maximum is the cap only if an output would be above it, wherever that is" {
  formula = each(Formula.sin, Formula.recip)
  input = each(0..4)
  var sums = [0; 4]
  sums[input] = 11
  expect recipe_for(formula, sums, 5) == recipe_for(formula, sums)
  sums[input] = 12
  expect recipe_for(formula, sums, 5).cap == 5
}

test "of the limit and a maximum, the lower one gives the cap" {
  (max_output, cap) = each((6, 6), (7, 7), (8, 7), (1000, 7))
  expect recipe_for(:sin, [0, 13, 15, 16], max_output).cap == cap
}

test "y_bits is counted after a maximum, and sum_bits before it" {
  (values, sums, max_output, sum_bits, y_bits) = each(
    (["0", "1", "2", "3.5"], [0, 2, 4, 8], 3, 4, 2),
    (["0.5", "0.5", "0.5", "0.5"], [2, 2, 2, 2], 0, 2, 0),
    (["-2", "-1", "0", "1.5"], [-4, -2, 0, 4], 1, 4, 2),
    (["-4.5", "-4.5", "-4.5", "-4.5"], [-8, -8, -8, -8], -5, 4, 4),
  )

  recipe = Recipe(
    curve_target(values.map(value => "{value}")),
    single_table(sums, guard_bits: 1),
    max_output,
  )
  expect recipe.cap == max_output and recipe.sum_bits == sum_bits and recipe.y_bits == y_bits
}
