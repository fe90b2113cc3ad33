import cli
import io
import ./check
import ./comparison
import ./design { Design, WordBits }
import ./fit { Samples }
import ./listing
import ./recipe { Recipe }
import ./search { TableCount }
import ./target { Function, InputBits, OutputBits, Target, is_below_limit, is_within_one_unit }

// Replaces a function's table with a few small ones whose entries are added.
data Options {
  function: Function,       // recip, sqrt, rsqrt, cbrt or log2 on [1, 2), or exp2 or sin on [0, 1)
  input_bits: InputBits,    // the bits after the point in x, up to 20
  output_bits: OutputBits,  // the bits after the point in the result, up to 32
  tables: TableCount = 4,   // the most tables to use, counting the coarse one
  word: WordBits = 1,       // round each entry's width up to a multiple of this, such as 8
  outputs: Bool,            // print each input and its checked output, in place of the tables
}

Options is cli.Cli {
  function as "FUNCTION",
  input_bits as "INPUT_BITS",
  output_bits as "OUTPUT_BITS",
  tables as "-t --tables N",
  word as "-w --word BITS"
}

// A line for each input, in order, which has the input and then its output.
spec fn output_lines(outputs: [Int]) -> [u8] {
  last = outputs.last() else return []
  input = outputs.size - 1
  output_lines(outputs[..input]) + signed_decimal(input) + " " + signed_decimal(last) + "\n"
}

fn outputs_text(outputs: [Int]) -> Text {
  claim result == output_lines(outputs)

  var out = ""
  for input, output in outputs { out.add("{input} {output}\n") }
  out
}

// Returns all that the command prints.
fn report(target: Target, options: Options) -> Text {
  // The tables, as they're read from the very text that's printed, are right on every input.
  claim if not options.outputs {
    every input in 0..1 << target.input_bits {
      is_within_one_unit(target, input, listing.read(result).1.output(input))
    }
  }

  // They're right before the cap too, so it hides no fault.
  claim if not options.outputs { listing.read(result).1.design.is_right_for(target) }

  // They never reach the function's limit.
  claim if not options.outputs {
    every input in 0..1 << target.input_bits {
      is_below_limit(target, listing.read(result).1.output(input))
    }
  }

  // The printed widths hold every finished sum, and every output.
  claim if not options.outputs {
    every input in 0..1 << target.input_bits { listing.read(result).1.is_wide_enough(input) }
  }

  // Each of those tables has the right number of entries, and they fit in its printed width.
  claim if not options.outputs { listing.read(result).1.design.has_true_sizes() }

  // With --outputs, the lines have the outputs that passed the check, which are below the limit.
  claim if options.outputs {
    any check.checked_listing(checked, _) returned outputs {
      checked == target
        and result == output_lines(outputs)
        and every output in outputs { is_below_limit(target, output) }
    }
  }

  // No design that could have been chosen, and is right on every input with no cap, is smaller than
  // the one that's listed.
  claim before listing.text(_, listed) {
    listed.design.corrections.size < options.tables and every rival: Design {
      if Samples(target, options.word).is_tried(rival)
          and rival.corrections.size < options.tables
          and rival.is_right_for(target) {
        listed.design.exact_size() <= rival.exact_size()
      }
    }
  }

  // Its cap and its widths are the ones that it needs, and no more.
  claim before listing.text(_, listed) { listed == Recipe(target, listed.design) }

  finalists = search.finalists(target, options.tables, options.word)
  winner = finalists.last() else panic("a single table always fits")
  text = "{comparison.text(finalists)}\n{listing.text(target, Recipe(target, winner))}"
  outputs = check.checked_listing(target, text) catch e {
    panic("the winner failed its check: {e}")
  }

  if options.outputs { outputs_text(outputs) } else { text }
}

fn main() -> u8 {
  // A report is made only for the function and widths that were asked for.
  claim before report(target, options) {
    any cli.read<Options>(_, _, _, _, _) returned asked { asked == options }
      and target.function == options.function
      and target.input_bits == options.input_bits
      and target.output_bits == options.output_bits
  }

  // Apart from --help, a run that ends well has printed that report, and nothing else.
  claim if result == 0 and cli.read<Options> never failed {
    any report(_, _) returned text { io.printed() == text.bytes }
  }

  options = cli.read<Options>("smalltables") catch e { return cli.report(e) }
  target = Target {
    function: options.function,
    input_bits: options.input_bits,
    output_bits: options.output_bits,
  }

  io.with_stdout(add => add(report(target, options))) catch e {
    return io.report(1, "smalltables: the output is incomplete: {e}")
  }

  0
}
