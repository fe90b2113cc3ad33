// Has one coarse bit, then a group of two bits, and then an ignored bit.
fn small_design(subtracts: Bool, guard_bits: GuardBits) -> Design {
  Design {
    split: Split {
      input_bits: 4,
      coarse_bits: 1,
      guard_bits,
      groups: [Group { bits: 2, shift: 1, row_bits: 1 }],
    },
    offset: 100,
    subtracts,
    coarse: Table { width: 5, entries: [0, 30] },
    corrections: [Table { width: 3, entries: [1, 4, 2, 7] }],
  }
}

fn even_outputs(design: Design) -> List<Int> { List.filled_by(8, i => design.output(2 * i)) }

test "the lower half of a row mirrors the upper half" {
  expect even_outputs(small_design(false, 0)) == [95, 98, 101, 104, 122, 127, 132, 137]
  expect even_outputs(small_design(true, 0)) == [105, 102, 99, 96, 138, 133, 128, 123]
}

test "guard bits are dropped from the sum" {
  expect even_outputs(small_design(false, 2)) == [23, 24, 25, 26, 30, 31, 33, 34]
}

test "bits below the last group are ignored" {
  design = small_design(false, 0)
  input = 2 * each(0..8)
  expect design.output(input + 1) == design.output(input)
}

expect small_design(false, 0).size() == 2 * 5 + 4 * 3
