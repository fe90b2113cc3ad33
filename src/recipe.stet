// All that a controller is told: a design, the cap that keeps its outputs below the limit and
// within the user's maximum, and how wide its numbers have to be.
//
// The search knows nothing of the cap. It's added to the winner, and only if that needs one.
import ./curve { magnitude_bits }
import ./design { Design }
import ./target { Target, is_below_limit, is_within_max }

// The number of bits in a number, counting any sign bit.
pub type Width = Int where 0 <= it <= 63

pub data Recipe {
  design: Design,
  sum_bits: Width,
  y_bits: Width,
  cap: Int?,
  is_signed: Bool = false,  // whether the sum and the output are in two's complement
}

pub fn Recipe.new(target: Target, design: Design, max_output: Int? = none) -> Recipe {
  claim result.design == design and result.is_signed == target.is_signed()

  // There's a cap just when an output would be too high, and it's the highest that isn't.
  claim (result.cap is none) == every input in 0..1 << target.input_bits {
    not is_too_high(target, max_output, design.exact_output(input))
  }

  claim if result.cap is some(cap) {
    not is_too_high(target, max_output, cap) and is_too_high(target, max_output, cap + 1)
  }

  // Neither width has a bit to spare.
  claim any input in 0..1 << target.input_bits {
    not result.holds(result.sum_bits - 1, design.exact_sum(input))
  }

  claim any input in 0..1 << target.input_bits {
    not result.holds(result.y_bits - 1, result.exact_output(input))
  }

  var lowest_sum = Int.max_value(), highest_sum = Int.min_value()
  for input in 0..target.input_count() {
    invariant if input > 0 {
      (any at in 0..input { design.exact_sum(at) == lowest_sum })
        and any at in 0..input { design.exact_sum(at) == highest_sum }
    }

    invariant every at in 0..input { design.exact_sum(at) <= highest_sum }
    invariant if input == 0 {
      lowest_sum == Int.max_value() and highest_sum == Int.min_value()
    }

    sum = design.sum(input)
    lowest_sum = min(lowest_sum, sum)
    highest_sum = max(highest_sum, sum)
  }

  lowest_y = lowest_sum >> design.split.guard_bits
  highest_y = highest_sum >> design.split.guard_bits
  cap = cap_for(target, max_output, highest_y)
  top = cap else highest_y
  is_signed = target.is_signed()
  Recipe {
    design,
    sum_bits: width_for(lowest_sum, highest_sum, is_signed),
    y_bits: width_for(min(lowest_y, top), top, is_signed),
    cap,
    is_signed,
  }
}

// Returns the cap for outputs that go up to `highest_y`, if they need one.
fn cap_for(target: Target, max_output: Int?, highest_y: Int) -> Int? {
  claim (result is none) == not is_too_high(target, max_output, highest_y)
  claim if result is some(cap) {
    cap < highest_y
      and not is_too_high(target, max_output, cap)
      and is_too_high(target, max_output, cap + 1)
  }

  var top = min(highest_y, max_output else Int.max_value())
  if target.limit() is some(limit) { top = min(top, limit - 1) }
  if top < highest_y { top } else { none }
}

spec fn is_too_high(target: Target, max_output: Int?, y: Int) -> Bool {
  not is_below_limit(target, y) or not is_within_max(max_output, y)
}

// Returns the fewest bits that hold every number from `lowest` to `highest`.
fn width_for(lowest: Int, highest: Int, is_signed: Bool) -> Width {
  if not is_signed { return highest.bit_width() }
  1 + max(magnitude_bits(lowest), magnitude_bits(highest))
}

// Says that the finished sum and the output fit in their widths. A sum that wraps along the way
// only loses multiples of 2^sum_bits, so it then ends up the same.
pub spec fn Recipe.is_wide_enough(self, input: Int) -> Bool {
  @holds(@sum_bits, @design.exact_sum(input)) and @holds(@y_bits, @output(input))
}

// Says that the number fits in that many bits. A signed number needs at least its sign bit.
pub spec fn Recipe.holds(self, bits: Int, number: Int) -> Bool {
  if @is_signed {
    bits >= 1 and -(1 << (bits - 1)) <= number < 1 << (bits - 1)
  } else {
    bits >= 0 and 0 <= number < 1 << bits
  }
}

// The listing's recipe, in arithmetic that can't overflow.
spec fn Recipe.exact_output(self, input: Int) -> Int {
  y = @design.exact_output(input)
  if @cap is some(cap) and y > cap { cap } else { y }
}

// Does what the controller will do.
pub fn Recipe.output(self, input: Int) -> Int {
  claim result == @exact_output(input)

  @capped(@design.output(input))
}

pub fn Recipe.capped(self, y: Int) -> Int {
  if @cap is some(cap) { min(y, cap) } else { y }
}
