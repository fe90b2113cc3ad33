// All that a controller is told: a design, and the cap that keeps its outputs below the limit.
//
// The search knows nothing of the cap. It's added to the winner, and only if that needs one.
import ./design { Design }
import ./target { Target, is_below_limit }

pub data Recipe { design: Design, cap: Int? }

pub fn Recipe.new(target: Target, design: Design) -> Recipe {
  claim result.design == design

  // There's a cap just when an output would reach the limit, and it's the highest that doesn't.
  claim (result.cap is none) == every input in 0..1 << target.input_bits {
    is_below_limit(target, design.exact_output(input))
  }

  claim if result.cap is some(cap) {
    is_below_limit(target, cap) and not is_below_limit(target, cap + 1)
  }

  var highest = 0
  for input in 0..target.input_count() { highest = max(highest, design.output(input)) }

  cap = if target.limit() is some(limit) and highest >= limit { limit - 1 } else { none }
  Recipe { design, cap }
}

// Does what the controller will do.
pub fn Recipe.output(self, input: Int) -> Int { @capped(@design.output(input)) }

pub fn Recipe.capped(self, y: Int) -> Int {
  if @cap is some(cap) { min(y, cap) } else { y }
}
