// What a design has to compute: a function, its widths, and its exact value at each input.

pub const max_input_bits = 20

// The cube of an output, times an input, has to fit in an i128.
pub const max_output_bits = 32

pub type InputBits = Int where 1 <= it <= max_input_bits, "has to be from 1 to 20"
pub type OutputBits = Int where 1 <= it <= max_output_bits, "has to be from 1 to 32"

// x runs from `start` up to, but not including, `start + 1`. Each function only rises or only falls
// there, which the search relies on.
pub table Function | formula: Str | start: Int | is_falling: Bool {
  recip            | "1/x"        | 1          | true
  sqrt             | "sqrt(x)"    | 1          | false
  rsqrt            | "1/sqrt(x)"  | 1          | true
  cbrt             | "cbrt(x)"    | 1          | false
}

// The input i stands for x = start + i / 2^input_bits, and the output y for y / 2^output_bits.
pub data Target { function: Function, input_bits: InputBits, output_bits: OutputBits }

// The true value in output units, rounded down and up. These are the only outputs that are less
// than one unit from it. They're equal if it's a whole number.
pub data Reference { floor: Int, ceiling: Int }

pub fn Target.input_count(self) -> Size { 1 << @input_bits }

// Returns the value in output units, roughly. It may guide a search, but never judges an output.
pub fn Target.estimate(self, input: Int) -> F64 {
  x = F64(@function.start) + F64(input) / F64(@input_count())
  value = match @function {
    :recip => 1.0 / x
    :sqrt => x.sqrt()
    :rsqrt => 1.0 / x.sqrt()
    :cbrt => x.cbrt()
  }

  value * F64(1 << @output_bits)
}

pub fn Target.reference(self, input: Int) -> Reference {
  require 0 <= input < @input_count()

  // The estimate only says where to start. Integer comparisons decide where to stop.
  var floor = @estimate(input).to_int() else panic("the function is finite on its range")
  while @excess(input, floor) > 0 { floor -= 1 }
  while @excess(input, floor + 1) <= 0 { floor += 1 }
  Reference { floor, ceiling: if @excess(input, floor) == 0 { floor } else { floor + 1 } }
}

// Has the sign of `output` minus the true value. It's the function's equation, with the roots and
// the fractions multiplied out.
fn Target.excess(self, input: Int, output: Int) -> i128 {
  y = i128(output)
  x = i128(@input_count() + input)
  x_one = i128(@input_count())
  y_one = i128(1 << @output_bits)
  match @function {
    :recip => y * x - y_one * x_one
    :sqrt => y * y * x_one - y_one * y_one * x
    :rsqrt => y * y * x - y_one * y_one * x_one
    :cbrt => y * y * y * x_one - y_one * y_one * y_one * x
  }
}
