import cli
import ./target { Function, InputBits, OutputBits, Target }

// Prints a function's full table.
data Options {
  function: Function,
  input_bits: InputBits,    // the bits after the point in x, up to 20
  output_bits: OutputBits,  // the bits after the point in the result, up to 32
}

Options is cli.Cli {
  function as "FUNCTION", input_bits as "INPUT_BITS", output_bits as "OUTPUT_BITS"
}

fn main() -> u8 {
  options = cli.read<Options>("smalltables") catch e { return cli.report(e) }
  target = Target {
    function: options.function,
    input_bits: options.input_bits,
    output_bits: options.output_bits,
  }

  for input in 0..target.input_count() { Console.print("{target.reference(input).floor}") }
  0
}
