import cli
import io
import ./check
import ./comparison
import ./curve { Curve, needs_no_more_bits }
import ./design { Design, WordBits }
import ./fit { Samples }
import ./listing
import ./recipe { Recipe }
import ./search { TableCount }
import ./target {
  Formula, Function, InputBits, Target, is_below_limit, is_within_max, is_within_one_unit,
  max_output_bits,
}

// What FUNCTION may be. Each names a formula, but for `curve`, whose values have yet to be read.
table FunctionName | formula: Formula? {
  recip            | :recip
  sqrt             | :sqrt
  rsqrt            | :rsqrt
  cbrt             | :cbrt
  log2             | :log2
  exp2             | :exp2
  sin              | :sin
  curve            | none
}

type MaxOutput = Int where -(1 << 40) < it < 1 << 40, "has to be less than 2^40 from zero"

// Replaces a function's table with a few small ones whose entries are added.
// `smalltables curve INPUT_BITS OUTPUT_BITS < FILE` does that for a curve of your own. It reads
// 2^INPUT_BITS values from standard input, one to a line, which may rise or fall but not both.
data Options {
  // recip, sqrt, rsqrt, cbrt, log2 on [1, 2); exp2, sin on [0, 1); or curve
  function: FunctionName,
  // the bits after the point in x, up to 20
  input_bits: InputBits,
  // the bits after the point in the result, up to 32; a curve may have 0
  output_bits: Int,
  // the most tables to use, counting the coarse one
  tables: TableCount = 4,
  // round each entry's width up to a multiple of this, such as 8
  word: WordBits = 1,
  // the highest output, in units; at least the top value, rounded down
  max_output: MaxOutput? = none,
  // print each input and its checked output, in place of the tables
  outputs: Bool,
}
  where function is :curve or 1 <= output_bits <= max_output_bits,
    "OUTPUT_BITS: has to be from 1 to 32",
    0 <= output_bits <= max_output_bits, "OUTPUT_BITS: has to be from 0 to 32"

Options is cli.Cli {
  function as "FUNCTION",
  input_bits as "INPUT_BITS",
  output_bits as "OUTPUT_BITS",
  tables as "-t --tables N",
  word as "-w --word BITS",
  max_output as "--max Y"
}

// What a run has to show: the listing, with the comparison above it, and the output at each input.
// It prints the outputs if it has --outputs, and otherwise the listing.
data Report { text: Text, outputs: List<Int> }

// Finds the smallest design, and checks it. These claims hold with --outputs and without.
fn report(target: Target, options: Options) -> Report {
  // The tables, cap and widths, as they're read back from the very text that's printed.
  spec recipe = listing.read(result.text).1

  // The outputs are the ones that the listing gives, and they've been through the check.
  claim result.outputs.size == 1 << target.input_bits
  claim every input, y in result.outputs { y == recipe.output(input) }
  claim any check.checked_listing(checked, _, _) returned outputs {
    identical(checked, target) and outputs == result.outputs
  }

  // Each is less than one unit from the true value.
  claim every input, y in result.outputs { is_within_one_unit(target, input, y) }

  // The same goes before the cap, so that hides no fault.
  claim recipe.design.is_right_for(target)

  // None reaches the function's limit.
  claim every y in result.outputs { is_below_limit(target, y) }

  // None is above --max.
  claim every y in result.outputs { is_within_max(options.max_output, y) }

  // A curve's outputs need no more bits than its values, and have a sign only if those do.
  claim if target.function is :curve(values) {
    every y in result.outputs { needs_no_more_bits(values, y) }
  }

  // The printed widths hold every finished sum, and every output.
  claim every input in 0..1 << target.input_bits { recipe.is_wide_enough(input) }

  // Each table has the right number of entries, and they fit in its printed width.
  claim recipe.design.has_true_sizes()

  // No design that could have been chosen, and is right on every input with no cap, is smaller than
  // the one that's listed.
  claim before listing.text(_, listed) {
    listed.design.corrections.size < options.tables and every rival: Design {
      if Samples(target, options.word).is_tried(rival)
          and rival.corrections.size < options.tables
          and rival.is_right_for(target) {
        listed.design.exact_size() <= rival.exact_size()
      }
    }
  }

  // Its cap and its widths are the ones that it needs, and no more.
  claim before listing.text(_, listed) {
    listed == Recipe(target, listed.design, options.max_output)
  }

  finalists = search.finalists(target, options.tables, options.word)
  winner = finalists.last() else panic("a single table always fits")
  chosen = Recipe(target, winner, options.max_output)
  text = "{comparison.text(finalists)}\n{listing.text(target, chosen)}"
  outputs = check.checked_listing(target, text, options.max_output) catch e {
    panic("the winner failed its check: {e}")
  }

  Report { text, outputs }
}

fn Report.printed(take self, options: Options) -> Text {
  if options.outputs { outputs_text(@outputs) } else { take @text }
}

// A line for each input, in order, which has the input and then its output.
spec fn output_lines(outputs: [Int]) -> [u8] {
  last = outputs.last() else return []
  input = outputs.size - 1
  output_lines(outputs[..input]) + signed_decimal(input) + " " + signed_decimal(last) + "\n"
}

fn outputs_text(outputs: [Int]) -> Text {
  claim result == output_lines(outputs)

  var out = ""
  for input, output in outputs { out.add("{input} {output}\n") }
  out
}

// Reads as far as the first line at fault. The reader skips one byte-order mark, and `each_line`
// would skip another.
fn read_curve(options: Options) -> Curve {
  var input = io.stdin(), reader = curve.Reader(1 << options.input_bits, options.output_bits)
  while input.read_until('\n') is some(line) { reader.add_line(line) }
  reader.finish()
}

fn main() -> u8 {
  // A report is made only for the function and widths that were asked for.
  claim before report(target, options) {
    any cli.read<Options>(_, _, _, _, _) returned asked { asked == options }
      and target.function.name() == options.function.name
      and target.input_bits == options.input_bits
      and target.output_bits == options.output_bits
      and if options.function is :curve {
        target.function is :curve(used)
          and any read_curve(_) returned given { identical(given, used) }
      }
  }

  // And only once its --max has been found usable.
  claim before report(target, options) {
    if options.max_output is some(max_output) { check.check_max(target, max_output) returned _ }
  }

  // The other functions read nothing.
  claim before read_curve(options) { options.function is :curve }
  claim never uses Stdin except [read_curve]

  // Apart from --help, a run that ends well has printed that report's outputs if it has
  // --outputs, or else its listing, and nothing more.
  claim if result == 0 and cli.read<Options> never failed {
    any report(_, options) returned made {
      io.printed() == if options.outputs { output_lines(made.outputs) } else { made.text.bytes }
    }
  }

  options = cli.read<Options>("smalltables") catch e { return cli.report(e) }
  function: Function = if options.function.formula is some(formula) {
    :formula(formula)
  } else {
    :curve(read_curve(options) catch e { return io.report(2, "smalltables: {e}") })
  }

  target = Target { function, input_bits: options.input_bits, output_bits: options.output_bits }
  if options.max_output is some(max_output) {
    check.check_max(target, max_output) catch e {
      return cli.report(cli.invalid("smalltables", "--max: {e}"))
    }
  }

  io.with_stdout(add => add(report(target, options).printed(options))) catch e {
    return io.report(1, "smalltables: the output is incomplete: {e}")
  }

  0
}
