// The last word on a design. It shares nothing with the search but the references.
import ./design { Design }
import ./listing
import ./target { Target, has_no_gaps, is_within_one_unit }

// An input whose output is a unit or more from the true value.
pub data WrongOutput { input: Int, output: Int }

// A listing for another function, or for other widths.
pub data WrongTarget {}

// Checks the design that a listing describes, from its text alone, and returns the outputs.
pub fn checked_listing(target: Target, text: Str) -> List<Int> {
  claim if succeeds { result.size == 1 << target.input_bits }
  claim if succeeds {
    every input, output in result {
      output == listing.read(text).1.output(input) and is_within_one_unit(target, input, output)
    }
  }

  (printed_target, design) = listing.read(text)
  if printed_target != target { fail WrongTarget {} }
  checked_outputs(target, design)
}

// Tries every input, and returns the outputs. Fails at the first that's wrong.
pub fn checked_outputs(target: Target, design: Design) -> List<Int> {
  require design.split.input_bits == target.input_bits
  claim if succeeds { result.size == 1 << target.input_bits }
  claim if succeeds {
    every input, output in result {
      output == design.output(input) and is_within_one_unit(target, input, output)
    }
  }

  // Only a wrong design is refused.
  claim if fails {
    any input in 0..1 << target.input_bits {
      not is_within_one_unit(target, input, design.output(input))
    }
  }

  var outputs = List<Int>()
  for input in 0..target.input_count() {
    output = design.output(input)
    reference = target.reference(input)
    if output != reference.floor and output != reference.ceiling {
      // If it were right, the wrong output just below the reference would be right too.
      proof has_no_gaps(target, input, output, reference.floor - 1, reference.floor)

      // Or else the one just above would.
      proof has_no_gaps(target, input, reference.ceiling, reference.ceiling + 1, output)
      fail WrongOutput { input, output }
    }

    outputs.push(output)
  }

  outputs
}
