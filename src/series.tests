test "the series agree with values that were worked out to 60 digits" {
  // Each row has t in units of 2^-20, and then 2^t, sin(t pi / 2) and log2(1 + t).
  (input, power, sine, logarithm) = each(
    (1, 2305844533460967315, 3454217652356, 3172518432810),
    (349525, 2905179504917811434, 1152920507459957525, 957010523143574619),
    (524288, 3260954456333195553, 1630477228166597777, 1348831692940038388),
    (777777, 3855826779307251437, 2118701627313195395, 1845906206377988555),
    (1048575, 4611682969934856344, 2305843009211106694, 2305841422953342966),
  )

  t = input << (fraction_bits - 20)
  expect (exp2(t) - power).abs() < max_error
  expect (sin(t) - sine).abs() < max_error
  expect (log2(t) - logarithm).abs() < max_error
}
