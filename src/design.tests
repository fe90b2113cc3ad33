import ./helpers { small_design }

fn even_outputs(design: Design) -> List<Int> { List.filled_by(8, i => design.output(2 * i)) }

test "the lower half of a row mirrors the upper half" {
  expect even_outputs(small_design()) == [95, 98, 101, 104, 122, 127, 132, 137]
  expect even_outputs(small_design(subtracts: true)) == [105, 102, 99, 96, 138, 133, 128, 123]
}

test "guard bits are dropped from the sum" {
  expect even_outputs(small_design(guard_bits: 2)) == [23, 24, 25, 26, 30, 31, 33, 34]
}

test "bits below the last group are ignored" {
  design = small_design()
  input = 2 * each(0..8)
  expect design.output(input + 1) == design.output(input)
}

expect small_design().size() == 2 * 5 + 4 * 3
