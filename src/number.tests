fn number(text: Str) -> Number { Number.parse(text) else panic("it should be a number") }

fn rounded(text: Str, bits: Size = 0) -> (Int, Int)? {
  value = try number(text).in_units(bits)
  (value.floor, value.ceiling)
}

test "a number has an optional sign, point and exponent" {
  (text, floor, ceiling) = each(
    ("-40", -640, -640),
    ("+.5", 8, 8),
    ("7.", 112, 112),
    ("007", 112, 112),
    ("5.07e-06", 0, 1),
    ("1E3", 16000, 16000),
    ("-7.e+001", -1120, -1120),
    ("-.173E1", -28, -27),
  )

  expect rounded(text, 4) == (floor, ceiling)
}

test "anything else isn't a number" {
  for text in "nan inf . 1,5 + - +. --1 +-1 -+1 .-5 1-2 1.2.3 e1 .e1 0x10 1_0 1f ٣ 5#".words() {
    expect Number.parse(text) is none
  }

  for text in "1e 1e+ 1e+-1 1e1.0 1e1e1 1e1E1 1E1e1 1e0001 1e-1000".words() {
    expect Number.parse(text) is none
  }

  expect Number.parse(each("", "1 2", "- 1", "1e 1")) is none
}

test "a number has at most 100 characters" {
  expect rounded("-0.{"9".repeat(97)}") == (-1, 0)
  expect Number.parse("-0.{"9".repeat(98)}") is none
}

test "a number means exactly what's written" {
  expect rounded("0.99999999999999999999") == (0, 1)
  expect rounded("1.00000000000000000001") == (1, 2)
  expect rounded(each("-0.0", "0e999", "-0e-999"), 32) == (0, 0)
  expect rounded("1e-999", 32) == (0, 1)
  expect rounded("-1e-999", 32) == (-1, 0)
  expect rounded("2.3283064365386962890625e-10", 32) == (1, 1)
}

test "a number that's beyond an Int has no value" {
  expect rounded(each("1e999", "-1e999", "9223372036854775807.5")) is none
}

test "numbers are compared exactly" {
  (low, high) = each(("2", "2.00000000000000000001"), ("-1e-999", "0"), ("-10", "-9"), ("9", "1e1"))
  expect number(low).compare(number(high)) == -1 and number(high).compare(number(low)) == 1
  expect number("-0.0").compare(number("0")) == 0 and number("1.50").compare(number("15e-1")) == 0
}

test "a number's estimate is the nearest float" (digits: i32, places: u8) {
  text = "{digits}e-{places}"
  expect number(text).in_units(8)?.estimate == text.to_float().map(float => float * 256.0)
}
