// A decimal number that means exactly what's written, however many digits it has.
import big { Integer }

pub const max_characters = 100
const max_exponent_digits = 3

// This is numerator / denominator, which needn't be in lowest terms.
pub type Number { numerator: Integer, denominator: Integer }
  claim @denominator.value() > 0

// A number in output units, rounded down and up, and as a float. The float may guide a search, but
// never judges an output.
pub type Value { pub readonly floor: Int, pub readonly ceiling: Int, pub readonly estimate: F64 }
  claim @floor <= @ceiling <= @floor + 1

// Reads an optional sign, digits with an optional point, and an optional exponent.
pub fn Number.parse(text: Str) -> Number? {
  if text.size > max_characters { return none }
  (mantissa, exponent_text) = if text.has('E') { text.cut('E') } else { text.cut('e') }
  (whole, after_point) = without_sign(mantissa).cut('.')
  fraction = after_point else ""
  digits = whole + fraction
  if not is_digits(digits) { return none }
  exponent = try parse_exponent(exponent_text else "0")

  magnitude = Integer.parse_decimal(digits) else panic("they're digits")
  Number.of_decimal(
    if mantissa.starts_with("-") { magnitude.neg() } else { magnitude },
    exponent - fraction.size,
  )
}

fn parse_exponent(text: Str) -> Int? {
  digits = without_sign(text)
  if is_digits(digits) and digits.size <= max_exponent_digits { text.to_int() } else { none }
}

fn without_sign(text: Str) -> Str { text.strip_prefix("-") else text.trim_prefix("+") }

fn is_digits(text: Str) -> Bool {
  not text.is_empty() and text.bytes.all(byte => byte.is_digit())
}

// Returns digits * 10^exponent.
fn Number.of_decimal(digits: Integer, exponent: Int) -> Number {
  ten = Integer.from_int(10)
  Number {
    numerator: digits.mul(ten.pow(max(exponent, 0))),
    denominator: ten.pow(max(-exponent, 0)),
  }
}

// Returns -1, 0 or 1, as this number is less than, equal to or greater than the other.
pub fn Number.compare(self, other: Number) -> Int {
  @numerator.mul(other.denominator).compare(other.numerator.mul(@denominator))
}

// Says that y - 1 < number * 2^bits < y + 1.
spec fn Number.is_within_one_unit(self, bits: Size, y: Int) -> Bool {
  d = @denominator.value()
  (y - 1) * d < @numerator.value() * (1 << bits) < (y + 1) * d
}

// Returns the number in units of 2^-bits, or none if that's beyond an Int.
pub fn Number.in_units(self, bits: Size) -> Value? {
  // The outputs that a value allows are just those that are less than one unit from the number.
  claim if result is some(value) {
    every y: Int {
      (value.floor <= y <= value.ceiling) == @is_within_one_unit(bits, y)
    }
  }

  scaled = @numerator.mul_int(1 << bits)
  division = scaled.div_rem_floor(@denominator) else panic("the denominator is positive")
  floor = try division.quotient.to_int()

  Value {
    floor,
    ceiling: if division.remainder.is_zero() { floor } else { try floor.checked_add(1) },
    estimate: scaled.divide_to_float(@denominator) else panic("it's within an Int's range"),
  }
}
