import big { Nat }
import ./target

test "the series agree with values that were worked out to 60 digits" {
  // Each row has t in units of 2^-20, and then 2^t, sin(t pi / 2) and log2(1 + t).
  (input, power, sine, logarithm) = each(
    (1, 2305844533460967315, 3454217652356, 3172518432810),
    (349525, 2905179504917811434, 1152920507459957525, 957010523143574619),
    (524288, 3260954456333195553, 1630477228166597777, 1348831692940038388),
    (777777, 3855826779307251437, 2118701627313195395, 1845906206377988555),
    (1048575, 4611682969934856344, 2305843009211106694, 2305841422953342966),
  )

  t = input << (fraction_bits - 20)
  expect (exp2(t) - power).abs() < max_error
  expect (sin(t) - sine).abs() < max_error
  expect (log2(t) - logarithm).abs() < max_error
}

// The proofs take the series' error as given, so the tests below try every input that there is. A
// narrower input is one of these with zeros added. They step from each true value to the next, in
// numbers so long that all the steps together are off by under 2^-20 of a series' last place. They
// share no constant with the series, and not even pi.
const input_bits = 20
const long_bits = 128

fn long(n: Int) -> Nat { Nat.from_u64(u64(n)).shl(long_bits) }

fn long_times(a: Nat, b: Nat) -> Nat { a.mul(b).shr(long_bits) }

fn long_sqrt(a: Nat) -> Nat { a.shl(long_bits).sqrt() }

fn long_minus(a: Nat, b: Nat) -> Nat { a.checked_sub(b) else panic("the first is the larger") }

fn long_over(a: Nat, b: Nat) -> Nat { a.shl(long_bits).div_rem(b)?.quotient else panic("b is 0") }

fn t_at(input: Int) -> Int { input << (fraction_bits - input_bits) }

// Rounding the true value down loses under one of the last place, so that much is left spare.
fn is_near(value: Int, true_value: Nat) -> Bool {
  rounded = true_value.shr(long_bits - fraction_bits).to_u64() else return false
  (value - Int(rounded)).abs() < max_error - 1
}

expect input_bits == target.max_input_bits
expect exp2(0) == one and sin(0) == 0 and log2(0) == 0

test "exp2 is within its bound at every input" {
  set_time_limit(120s)
  var ratio = long(2), power = long(1)
  for _ in 0..input_bits { ratio = long_sqrt(ratio) }
  for input in 0..1 << input_bits {
    expect is_near(exp2(t_at(input)), power)
    power = long_times(power, ratio)
  }
}

test "sin is within its bound at every input" {
  set_time_limit(120s)

  // Halving a right angle again and again gives the step d, since 2 cos(a/2) = sqrt(2 + 2 cos a).
  var twice_cos = long(0)
  for _ in 0..input_bits { twice_cos = long_sqrt(long(2).add(twice_cos)) }

  // sin(a + d) = 2 cos(d) sin(a) - sin(a - d)
  var sine = long(0)
  var next = long_sqrt(long_minus(long(4), long_times(twice_cos, twice_cos))).shr(1)
  for input in 0..1 << input_bits {
    expect is_near(sin(t_at(input)), sine)
    (sine, next) = (next, long_minus(long_times(twice_cos, next), sine))
  }
}

// Returns ln(n + 1) - ln(n), for n = 2^20 + input. That's 2/m + 2/3m^3 + ..., where m = 2n + 1, and
// the rest is under 2^-105.
fn log_step(input: Int) -> Nat {
  m = i128(2 * ((1 << input_bits) + input) + 1)
  first = (i128(1) << 126) / m
  step = first + first / (3 * m * m)
  Nat.from_limbs([u64.wrap(step), u64(step >> 64)]).shl(long_bits - 125)
}

test "log2 is within its bound at every input" {
  set_time_limit(120s)
  var log_of_two = long(0), log = long(0)
  for input in 0..1 << input_bits { log_of_two = log_of_two.add(log_step(input)) }
  scale = long_over(long(1), log_of_two)
  for input in 0..1 << input_bits {
    expect is_near(log2(t_at(input)), long_times(log, scale))
    log = log.add(log_step(input))
  }
}
