import ./design { Split, Table }

// The true values are 256, 204.8, 170.67 and 146.29.
const recip = Target { function: :recip, input_bits: 2, output_bits: 8 }

fn full_table(entries: [Int]) -> Design {
  Design {
    split: Split { input_bits: 2, coarse_bits: 2, guard_bits: 0, groups: [] },
    offset: 0,
    subtracts: true,
    coarse: Table { width: 9, entries },
    corrections: [],
  }
}

test "an output may be rounded either way" {
  outputs = [256, each(204, 205), each(170, 171), each(146, 147)]
  expect checked_outputs(recip, full_table(outputs)) == outputs[..]
}

test "an output that's over a unit away is refused, wherever it is" {
  expect checked_outputs(recip, full_table([256, 203, 170, 146])) fails WrongOutput {
    input: 1,
    output: 203,
  }

  expect checked_outputs(recip, full_table([256, 204, 172, 146])) fails WrongOutput {
    input: 2,
    output: 172,
  }

  expect checked_outputs(recip, full_table([256, 204, 170, 148])) fails WrongOutput {
    input: 3,
    output: 148,
  }
}

test "an output that's exactly a unit away is refused" {
  expect checked_outputs(recip, full_table([each(255, 257), 204, 170, 146])) fails WrongOutput {
    input: 0,
    ..,
  }
}

test "a listing is judged by what it says" {
  text = listing.text(recip, full_table([256, 204, 170, 146]))
  expect checked_listing(recip, text) == [256, 204, 170, 146]
  expect checked_listing(recip, text.replace("170,", "169,")) fails WrongOutput {
    input: 2,
    output: 169,
  }

  expect checked_listing(recip, text.replace("recip", "sqrt")) fails WrongTarget {}
}
