import ./check
import ./target { Function }

test "each finalist passes the check, and has more tables and less memory than the last" {
  target = Target {
    function: each(Function.all),
    input_bits: each(1, 2, 7),
    output_bits: each(1, 7, 32),
  }

  designs = finalists(target, 3)
  expect designs[0].corrections.is_empty()
  for index, design in designs {
    _ = check.checked_outputs(target, design)
    expect design.corrections.size < 3
    if index > 0 {
      expect design.size() < designs[index - 1].size()
      expect design.corrections.size > designs[index - 1].corrections.size
    }
  }
}

test "input bits that the output can't show are left out of the table" {
  [design] =
    finalists(Target { function: :sqrt, input_bits: 10, output_bits: 4 }, 1) else panic("one table")
  expect design.split.coarse_bits == 3
}

test "more tables may be allowed than there are bits" {
  target = Target { function: :recip, input_bits: 4, output_bits: 8 }
  expect finalists(target, Int.max_value()) == finalists(target, 5)
}
