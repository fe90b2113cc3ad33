// The last word on a design. It shares nothing with the search but the references.
import ./listing { Heading }
import ./recipe { Recipe, Width }
import ./target {
  Target, can_keep_to, has_no_gaps, is_below_limit, is_within_max, is_within_one_unit,
}

// An input whose output is a unit or more from the true value, reaches the limit, or is above the
// user's maximum.
pub data WrongOutput { input: Int, output: Int }

// An input whose sum or output doesn't fit in the width that's given for it.
pub data TooNarrow { input: Int }

// A listing for another function, or for other widths.
pub data WrongTarget {}

// A maximum that no design could keep to, and still be within one unit.
pub data MaxTooLow { lowest: Int }

MaxTooLow is Shown {
  fn text(self) -> LogLine {
    "has to be at least {@lowest}, or an output would be a unit or more below its true value"
  }
}

pub fn check_max(target: Target, max_output: Int) {
  // A maximum is refused just when some input has no right output that keeps to it.
  claim succeeds
    == every input in 0..1 << target.input_bits { can_keep_to(target, input, max_output) }

  lowest = target.lowest_max()
  if max_output < lowest { fail MaxTooLow { lowest } }
}

// Checks the recipe that a listing describes, from its text alone, and returns the outputs.
pub fn checked_listing(target: Target, text: Str, max_output: Int? = none) -> List<Int> {
  claim if succeeds { result.size == 1 << target.input_bits }
  claim if succeeds {
    every input, output in result {
      output == listing.read(text).1.output(input)
        and passes(target, listing.read(text).1, max_output, input)
    }
  }

  (heading, recipe) = listing.read(text)
  if heading != Heading.of(target) { fail WrongTarget {} }
  checked_outputs(target, recipe, max_output)
}

// All that's asked of a recipe at one input.
pub spec fn passes(target: Target, recipe: Recipe, max_output: Int?, input: Int) -> Bool {
  is_within_one_unit(target, input, recipe.design.exact_output(input))
    and is_within_one_unit(target, input, recipe.output(input))
    and is_below_limit(target, recipe.output(input))
    and is_within_max(max_output, recipe.output(input))
    and recipe.is_wide_enough(input)
}

// Tries every input, and returns the outputs. Fails at the first that's wrong.
pub fn checked_outputs(target: Target, recipe: Recipe, max_output: Int? = none) -> List<Int> {
  require recipe.design.split.input_bits == target.input_bits
  claim if succeeds { result.size == 1 << target.input_bits }
  claim if succeeds {
    every input, output in result {
      output == recipe.output(input) and passes(target, recipe, max_output, input)
    }
  }

  // Only a wrong recipe is refused.
  claim if fails {
    any input in 0..1 << target.input_bits { not passes(target, recipe, max_output, input) }
  }

  var outputs = List<Int>()
  for input in 0..target.input_count() {
    sum = recipe.design.sum(input)
    uncapped = sum >> recipe.design.split.guard_bits
    check_accuracy(target, input, uncapped)
    output = recipe.capped(uncapped)
    if output != uncapped { check_accuracy(target, input, output) }
    if target.limit() is some(limit) and output >= limit { fail WrongOutput { input, output } }
    if output > (max_output else Int.max_value()) { fail WrongOutput { input, output } }
    if not fits(recipe, sum, recipe.sum_bits) or not fits(recipe, output, recipe.y_bits) {
      fail TooNarrow { input }
    }

    outputs.push(output)
  }

  outputs
}

fn fits(recipe: Recipe, number: Int, width: Width) -> Bool {
  if not recipe.is_signed { return number >= 0 and number.bit_width() <= width }
  width >= 1 and (number >> (width - 1)) is -1 | 0
}

fn check_accuracy(target: Target, input: Int, output: Int) {
  proved require 0 <= input < 1 << target.input_bits
  claim succeeds == is_within_one_unit(target, input, output)

  reference = target.reference(input)
  if output != reference.floor and output != reference.ceiling {
    // If it were right, the wrong output just below the reference would be right too.
    proof has_no_gaps(target, input, output, reference.floor - 1, reference.floor)

    // Or else the one just above would.
    proof has_no_gaps(target, input, reference.ceiling, reference.ceiling + 1, output)
    fail WrongOutput { input, output }
  }
}
