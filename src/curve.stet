// A curve of the user's own, which is given as its true value at each input, one to a line.
import ./number { Number, Value, max_characters }

// In output units, a value is less than 2^this from zero.
const max_value_bits = 40

const padding = ascii_set(" \t\r")

// The byte-order marks that a file may begin with.
const utf8_mark = "\u{feff}"
const utf16_marks: List<List<u8>> = [[0xff, 0xfe], [0xfe, 0xff]]

// The values only rise or only fall, which the search relies on.
pub type Curve {
  pub readonly values: List<Value>,
  pub readonly is_falling: Bool,
  pub readonly is_signed: Bool,
  pub readonly limit_bits: Int where 0 <= it <= max_value_bits,  // The limit is 2^this.
}
  claim @is_signed == any value in @values { value.floor < 0 }
  claim are_within(@values, @limit_bits)
  claim every bits in 0..@limit_bits { not are_within(@values, bits) }

// Says that each value is below 2^bits, and none is below its negative. A value and its floor are
// on the same side of any whole number.
pub spec fn are_within(values: [Value], bits: Int) -> Bool {
  bits >= 0 and every value in values { -(1 << bits) <= value.floor < 1 << bits }
}

// Says that y fits in any number of bits that all the values do, with a sign or without. It takes
// nothing from the limit that was worked out.
pub spec fn needs_no_more_bits(curve: Curve, y: Int) -> Bool {
  (y >= 0 or any value in curve.values { value.floor < 0 }) and every bits in 0..=63 {
    if are_within(curve.values, bits) { -(1 << bits) <= y < 1 << bits }
  }
}

fn Curve.new(take values: List<Value>, is_falling: Bool) -> Curve {
  var limit_bits = 0
  for value in values { limit_bits = max(limit_bits, magnitude_bits(value.floor)) }

  Curve { is_signed: values.any(value => value.floor < 0), values, is_falling, limit_bits }
}

// Returns the fewest bits for which -2^bits <= number < 2^bits.
pub fn magnitude_bits(number: Int) -> Int {
  claim 0 <= result <= 63
  claim every bits in 0..=63 { (result <= bits) == (-(1 << bits) <= number < 1 << bits) }

  (if number < 0 { ~number } else { number }).bit_width()
}

pub table Fault | message: LogLine {
  utf16         | "this is UTF-16, so save the file as UTF-8"
  too_long      | "a value has at most 100 characters"
  not_a_value   | "expected a value, such as -40, 0.5 or 5.07e-06"
  too_large     | "in output units, a value has to be less than 2^40 from zero"
  falls         | "the values rise and then fall, but may only do one or the other"
  rises         | "the values fall and then rise, but may only do one or the other"
  surplus       | "this is a value too many, as each input already has one"
}

pub data BadLine { line_number: Int, fault: Fault }
pub data TooFewValues { found: Int, needed: Int }

BadLine is Shown {
  fn text(self) -> LogLine { "line {@line_number}: {@fault.message}" }
}

TooFewValues is Shown {
  fn text(self) -> LogLine { "too few values: found {@found}, but needed {@needed}" }
}

// Takes the lines one at a time, so that it can stop at the first that's at fault.
pub type Reader {
  needed: Size,
  output_bits: Size,
  line_number: Int = 0,
  values: List<Value> = [],
  previous: Number? = none,
  direction: Int = 0,  // 1 once the values have risen, or -1 once they've fallen
}

pub fn Reader.new(needed: Size, output_bits: Size) -> Reader { Reader { needed, output_bits } }

pub fn Reader.add_line(edit self, line: [u8]) {
  @line_number += 1
  is_first = @line_number == 1
  if is_first and utf16_marks.any(mark => line.starts_with(mark)) {
    fail BadLine { line_number: 1, fault: :utf16 }
  }

  unmarked = if is_first { line.strip_prefix(utf8_mark) else line } else { line }
  written = unmarked.trim_chars(padding)
  if written.is_empty() or written.starts_with("#") { return }
  @add_value(written) catch fault { fail BadLine { line_number: @line_number, fault } }
}

fn Reader.add_value(edit self, written: [u8]) {
  text = written.utf8() else fail Fault.not_a_value
  number = Number.parse(text) else {
    fail if text.char_count() > max_characters { Fault.too_long } else { Fault.not_a_value }
  }

  if @values.size == @needed { fail Fault.surplus }
  value = number.in_units(@output_bits) else fail Fault.too_large
  bound = 1 << max_value_bits
  if value.floor >= bound or value.ceiling <= -bound { fail Fault.too_large }

  step = if @previous is some(previous) { number.compare(previous) } else { 0 }
  if step < 0 and @direction > 0 { fail Fault.falls }
  if step > 0 and @direction < 0 { fail Fault.rises }
  if step != 0 { @direction = step }
  @previous = number
  @values.push(value)
}

pub fn Reader.finish(take self) -> Curve {
  if @values.size < @needed { fail TooFewValues { found: @values.size, needed: @needed } }
  Curve(take @values, @direction < 0)
}
