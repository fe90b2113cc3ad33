// What a design has to compute: a function, its widths, and its exact value at each input.
import math { pi }
import ./curve { Curve }
import ./series

pub const max_input_bits = 20

// The cube of an output, times an input, has to fit in an i128.
pub const max_output_bits = 32

pub type InputBits = Int where 1 <= it <= max_input_bits, "has to be from 1 to 20"
pub type OutputBits = Int where 0 <= it <= max_output_bits

// A function whose values the program works out for itself. x runs from `start` up to, but not
// including, `start + 1`. Each only rises or only falls there, which the search relies on.
pub table Formula | expression: Str | start: Int | is_falling: Bool | bends_most_at_end: Bool {
  recip           | "1/x"           | 1          | true             | false
  sqrt            | "sqrt(x)"       | 1          | false            | false
  rsqrt           | "1/sqrt(x)"     | 1          | true             | false
  cbrt            | "cbrt(x)"       | 1          | false            | false
  log2            | "log2(x)"       | 1          | false            | false
  exp2            | "2^x"           | 0          | false            | true
  sin             | "sin(x pi / 2)" | 0          | false            | true
}

// For a formula, the input i stands for x = start + i / 2^input_bits. A curve has a value for each.
pub type Function = formula(Formula) | curve(Curve)

// What the command line and the listing call the function.
pub fn Function.name(self) -> Str {
  match self {
    :formula(formula) => formula.name
    :curve(_) => "curve"
  }
}

// The output y stands for y / 2^output_bits.
pub data Target { function: Function, input_bits: InputBits, output_bits: OutputBits }
  where match function {
    :formula(_) => output_bits >= 1
    :curve(curve) => curve.values.size == 1 << input_bits
  }

// The true value in output units, rounded down and up. These are the only outputs that are less
// than one unit from it. They're equal if it's a whole number.
pub data Reference { floor: Int, ceiling: Int }

pub fn Target.input_count(self) -> Size { 1 << @input_bits }

pub fn Target.is_falling(self) -> Bool {
  match @function {
    :formula(formula) => formula.is_falling
    :curve(curve) => curve.is_falling
  }
}

// Returns true if any true value is below zero.
pub fn Target.is_signed(self) -> Bool { @function is :curve(curve) and curve.is_signed }

// Returns the number that every output has to be below, if the function has one.
pub fn Target.limit(self) -> Int? {
  match @function {
    :formula(:log2 | :sin) => 1 << @output_bits
    :formula(:exp2) => 2 << @output_bits
    :formula(:recip | :sqrt | :rsqrt | :cbrt) => none
    :curve(curve) => 1 << curve.limit_bits
  }
}

// Returns the value in output units, roughly. It may guide a search, but never judges an output.
pub fn Target.estimate(self, input: Int) -> F64 {
  match @function {
    :formula(formula) => formula.at(F64(input) / F64(@input_count())) * F64(1 << @output_bits)
    :curve(curve) => curve.values[input].estimate
  }
}

// Returns the formula's value, roughly, at that fraction of the way through its range.
fn Formula.at(self, fraction: F64) -> F64 {
  x = F64(@start) + fraction
  match self {
    :recip => 1.0 / x
    :sqrt => x.sqrt()
    :rsqrt => 1.0 / x.sqrt()
    :cbrt => x.cbrt()
    :log2 => x.log2()
    :exp2 => x.exp2()
    :sin => (x * pi / 2.0).sin()
  }
}

// Says that y - 1 < f(x) < y + 1, in output units. For a root, both sides are raised to its degree.
// For the functions that have no such form, it takes the series' bound on their error as given.
pub spec fn is_within_one_unit(target: Target, input: Int, y: Int) -> Bool {
  d = 1 << target.input_bits
  x = d + input  // The real x is x / d.
  u = 1 << target.output_bits
  below = y - 1
  above = y + 1
  t = input << (series.fraction_bits - target.input_bits)
  match target.function {
    :formula(:recip) => below * x < u * d < above * x
    :formula(:sqrt) => below >= 0 and below * below * d < u * u * x < above * above * d
    :formula(:rsqrt) => below >= 0 and below * below * x < u * u * d < above * above * x
    :formula(:cbrt) => below * below * below * d < u * u * u * x < above * above * above * d
    :formula(:log2) => surrounds(target, input, below, above, series.log2(t))
    :formula(:exp2) => surrounds(target, input, below, above, series.exp2(t))
    :formula(:sin) => surrounds(target, input, below, above, series.sin(t))
    :curve(curve) => curve.values.get(input) is some(value) and value.floor <= y <= value.ceiling
  }
}

// Says that each true value that a series' value may stand for is strictly between two outputs.
spec fn surrounds(target: Target, input: Int, below: Int, above: Int, value: Int) -> Bool {
  unit = 1 << (series.fraction_bits - target.output_bits)
  if input == 0 { return below * unit < value < above * unit }
  below * unit <= value - series.max_error and value + series.max_error <= above * unit
}

// Says that y stands for less than 1 for a sine or a logarithm, and less than 2 for a power of two,
// as their true values do, or that it's below a curve's own limit. So it fits in the bits that
// those values need.
pub spec fn is_below_limit(target: Target, y: Int) -> Bool {
  match target.function {
    :formula(:log2 | :sin) => y < 1 << target.output_bits
    :formula(:exp2) => y < 2 << target.output_bits
    :formula(:recip | :sqrt | :rsqrt | :cbrt) => true
    :curve(curve) => y < 1 << curve.limit_bits
  }
}

// Says that y isn't above the highest output that the user can take, if they gave one.
pub spec fn is_within_max(max_output: Int?, y: Int) -> Bool { y <= (max_output else y) }

pub fn Target.reference(self, input: Int) -> Reference {
  require 0 <= input < @input_count()
  claim is_within_one_unit(self, input, result.floor)
  claim is_within_one_unit(self, input, result.ceiling)
  claim result.floor <= result.ceiling <= result.floor + 1

  // A reference that was too strict would refuse good designs.
  claim not is_within_one_unit(self, input, result.floor - 1)
  claim not is_within_one_unit(self, input, result.ceiling + 1)

  x = i128(@input_count() + input)
  x_one = i128(@input_count())
  y_one = i128(1 << @output_bits)
  t = input << (series.fraction_bits - @input_bits)

  // An equation has its roots and fractions multiplied out, as y^degree * scale = goal.
  match @function {
    :formula(:recip) => @solve(input, Equation { degree: 1, scale: x, goal: y_one * x_one })
    :formula(:sqrt) => @solve(input, Equation { degree: 2, scale: x_one, goal: y_one * y_one * x })
    :formula(:rsqrt) => @solve(input, Equation { degree: 2, scale: x, goal: y_one * y_one * x_one })
    :formula(:cbrt) =>
      @solve(input, Equation { degree: 3, scale: x_one, goal: y_one * y_one * y_one * x })
    :formula(:log2) => @round_series(input, series.log2(t))
    :formula(:exp2) => @round_series(input, series.exp2(t))
    :formula(:sin) => @round_series(input, series.sin(t))
    :curve(curve) => Reference {
      floor: curve.values[input].floor,
      ceiling: curve.values[input].ceiling,
    }
  }
}

// Says that the input has an output that's within one unit, and isn't above `max_output`.
pub spec fn can_keep_to(target: Target, input: Int, max_output: Int) -> Bool {
  any y: Int { y <= max_output and is_within_one_unit(target, input, y) }
}

// Returns the lowest maximum that leaves each input an output within one unit. That's the highest
// true value, rounded down.
pub fn Target.lowest_max(self) -> Int {
  claim every input in 0..1 << @input_bits { can_keep_to(self, input, result) }
  claim any input in 0..1 << @input_bits { not can_keep_to(self, input, result - 1) }

  var highest = Int.min_value()
  for input in 0..@input_count() {
    floor = @reference(input).floor
    prove every y: Int {
      if y < floor { not is_within_one_unit(self, input, y) }
    } by {
      has_no_gaps(self, input, y, floor - 1, floor)
    }

    highest = max(highest, floor)
  }

  highest
}

// The outputs that are within one unit have no gaps between them.
pub proof fn has_no_gaps(target: Target, input: Int, low: Int, middle: Int, high: Int) {
  require 0 <= input < 1 << target.input_bits
  claim if is_within_one_unit(target, input, low) and is_within_one_unit(target, input, high) {
    if low <= middle <= high { is_within_one_unit(target, input, middle) }
  }

  d = 1 << target.input_bits
  powers_keep_order(middle - 1, high - 1, d)
  powers_keep_order(middle - 1, high - 1, d + input)
  powers_keep_order(low + 1, middle + 1, d)
  powers_keep_order(low + 1, middle + 1, d + input)
}

proof fn powers_keep_order(a: Int, b: Int, scale: Int) {
  require scale > 0
  claim if 0 <= a <= b { a * a * scale <= b * b * scale }
  claim if a <= b { a * a * a * scale <= b * b * b * scale }
}

// The roots and reciprocals are all over 1/2, so they're at least one unit.
type Positive = Int where it >= 1

data Equation { degree: Int where 1 <= it <= 3, scale: i128, goal: i128 }

fn Equation.left_side(self, y: Int) -> i128 {
  match @degree {
    1 => @scale * y
    2 => @scale * y * y
    else => @scale * y * y * y
  }
}

fn Target.solve(self, input: Int, equation: Equation) -> Reference {
  // The estimate only says where to start. Integer comparisons decide where to stop.
  var floor: Positive = @estimate(input).to_int() else panic("the function is finite on its range")
  while equation.left_side(floor) > equation.goal { floor -= 1 }
  while equation.left_side(floor + 1) <= equation.goal { floor += 1 }
  Reference {
    floor,
    ceiling: if equation.left_side(floor) == equation.goal { floor } else { floor + 1 },
  }
}

// Rounds a series' value. The result is exact, since all values within its error round alike.
fn Target.round_series(self, input: Int, value: Int) -> Reference {
  dropped_bits = series.fraction_bits - @output_bits
  floor = value >> dropped_bits

  // The series are exact at the first input, and the functions are irrational at all the others.
  if input == 0 { return Reference { floor, ceiling: floor } }

  // Running the widest target shows that this never happens, since it has every other's inputs, and
  // every other's points of rounding.
  if (value - series.max_error) >> dropped_bits != (value + series.max_error) >> dropped_bits {
    panic("the series is too close to a whole number to round")
  }

  Reference { floor, ceiling: floor + 1 }
}
