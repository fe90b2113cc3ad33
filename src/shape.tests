import ./helpers { curve_target, formula_target }
import ./target { Formula }

test "a formula is steepest at one of its ends, as a look at every row shows" {
  shape = Shape(formula_target(each(Formula.all), 6, 8))
  for row_bits in 0..6 {
    group = Group { bits: 1, shift: 0, row_bits }
    expect shape.steepest_row(group) == find_steepest_row(shape.estimates, group)
  }
}

test "a curve is steepest at a jump, and its cells are tried from there" {
  shape = Shape(curve_target(["0", "1", "2", "3", "4", "14", "15", "16"]))
  expect shape.steepest_row(Group { bits: 1, shift: 0, row_bits: 2 }) == 2
  expect shape.cell_at(1, 0) == 1 and shape.cell_at(1, 1) == 0
}
