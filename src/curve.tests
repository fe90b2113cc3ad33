import ./helpers { read_curve }

fn floors(curve: Curve) -> List<Int> { curve.values.map(value => value.floor) }

test "padding, blank lines and comments are skipped" {
  expect floors(read_curve("# a\n\t1 \r\n \r\n\n  # b\n\r2\r\r\n#3\n3\n4\n\n# c")) == [1, 2, 3, 4]

  // A comment needn't be UTF-8, and padding doesn't count toward a value's length.
  expect floors(read_curve(concat(["# ", [0xb0], "C\n1\n2\n3\n", " ".repeat(200), "4"])))
    == [1, 2, 3, 4]
}

test "the first line at fault is named, counting every line" {
  (line, fault) = each(
    ("nan", Fault.not_a_value),
    ("3 # three", Fault.not_a_value),
    ("3\r4", Fault.not_a_value),
    ("\u{c}3", Fault.not_a_value),
    ("\u{feff}3", Fault.not_a_value),
    ("3.{"0".repeat(99)}", Fault.too_long),
    ("1e999", Fault.too_large),
    ("1.99999999999999999999", Fault.falls),
  )

  expect read_curve("# a\n1\n\n2\n{line}\noops\n") fails BadLine { line_number: 5, fault: found }
    and found == fault
}

test "a line that isn't UTF-8 isn't a value" {
  expect read_curve(['1', 0xb0]) fails BadLine { line_number: 1, fault: :not_a_value }
}

test "only the first line is taken for UTF-16" {
  expect read_curve(['1', '\n', 0xff, 0xfe]) fails BadLine { line_number: 2, fault: :not_a_value }
}

test "there's exactly one value for each input" {
  expect read_curve("1\n2\n\n3\n4\n5\n") fails BadLine { line_number: 6, fault: :surplus }
  expect read_curve("1\n2\n# 3\n4\n") fails TooFewValues { found: 3, needed: 4 }
  expect read_curve("") fails TooFewValues { found: 0, needed: 4 }
}

test "a value is less than 2^40 units from zero" {
  almost = "255.99999999999999999999"
  expect read_curve("-{almost}\n{almost}", 2, 32).limit_bits == 40
  expect read_curve(each("256", "-256"), 2, 32) fails BadLine { line_number: 1, fault: :too_large }
}

test "the values may rise or fall, but not both, however slightly" {
  expect not read_curve(each("1\n1\n1.0\n10e-1", "1\n1\n2\n2", "0\n-0.0\n0\n1e-999")).is_falling
  expect read_curve(each("2\n2\n1\n1", "0\n0\n0\n-1e-999")).is_falling
  expect read_curve("1e-999\n2e-999\n2e-999\n1e-999") fails BadLine {
    line_number: 4,
    fault: :falls,
  }

  expect read_curve("3\n2\n2\n2.00000000000000000001") fails BadLine {
    line_number: 4,
    fault: :rises,
  }
}

test "the limit is the least power of two that's above the values, and whose negative isn't" {
  (low, high, limit, is_signed) = each(
    ("-0.0", "0", 1, false),
    ("0", "0.99999999999999999999", 1, false),
    ("0", "1", 2, false),
    ("0", "255.4", 256, false),
    ("0", "256", 512, false),
    ("-1e-999", "0", 1, true),
    ("-1", "0.5", 1, true),
    ("-128", "127.5", 128, true),
    ("-128.00000000000000000001", "0", 256, true),
    ("-300", "-200", 512, true),
  )

  curve = read_curve(if each(true, false) { "{low}\n{high}" } else { "{high}\n{low}" }, 2)
  expect 1 << curve.limit_bits == limit and curve.is_signed == is_signed
}
