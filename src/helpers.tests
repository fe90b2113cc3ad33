import ./curve
import ./target { Function, OutputBits, Target }

// The functions whose values the program works out for itself.
pub const formulas: List<Function> = Function.all.filter(function => function is not :curve)

pub type Formula = Function where it is not :curve

// Returns the target for these values, of which there have to be 2, 4, 8 or so on.
pub fn curve_target(values: [Text], output_bits: OutputBits = 0) -> Target {
  var reader = curve.Reader(values.size, output_bits)
  for value in values { reader.add_line(value) }
  Target {
    function: :curve,
    input_bits: values.size.bit_width() - 1,
    output_bits,
    curve: reader.finish(),
  }
}
