// What the tests of the whole command share. They're in command/, with a file for each subject.
import server/scenarios { CommandResult, run_command }
import ./helpers { formula_target }

// Runs the real main on a simulated machine.
pub fn run(arguments: Str, input: [u8] = []) -> CommandResult {
  var result: CommandResult? = none
  scenarios.run(main, autostart: false, () => { result = run_command(arguments, input) })
  result else panic("the command has run")
}

// Returns what --outputs prints for a formula. It needs no machine, so a test can try thousands.
pub fn printed_outputs(
  formula: Formula,
  input_bits: InputBits,
  output_bits: Int,
  tables: TableCount = 4,
  word: WordBits = 1,
) -> Text {
  function = FunctionName.from_name(formula.name) else panic("the command takes each formula")
  options = Options { function, input_bits, output_bits, tables, word, outputs: true }
  report(formula_target(formula, input_bits, output_bits), options).printed(options)
}

// Puts each of the words on a line of its own, as a curve's values have to be.
pub fn one_to_a_line(values: Str, ending: Str = "\n") -> Text {
  values.words().map(value => value + ending).join("")
}

// What --outputs prints for these outputs.
pub fn numbered(outputs: [Int]) -> Text {
  List.filled_by(outputs.size, input => "{input} {outputs[input]}\n").join("")
}

// test/reproduce.py shows that these words are true. `listed` notices any change to them.
const recipe_steps = """
  # To work out y from i, where ~t is -t - 1:
  #   sum = offset + coarse[i >> (input_bits - index_bits)]
  #   for each correction table:
  #     half = 1 << (group_bits - 1)
  #     row = (i >> (input_bits - row_bits)) << (group_bits - 1)
  #     column = (i >> shift) & (half + half - 1)
  #     t = table[row + column - half] if column >= half else ~table[row + half - 1 - column]
  #     sum = sum + t if corrections are added, or sum - t if they're subtracted
  #   y = sum >> guard_bits if there is no cap
  #   y = min(sum >> guard_bits, cap) if there is a cap
  # sum may be unsigned, with sum_bits bits, and wrap along the way. y fits in y_bits bits.
  """

const signed_steps = recipe_steps.replace(
  "sum may be unsigned, with sum_bits bits, and wrap along the way. y fits in y_bits bits.",
  "sum and y are signed, with sum_bits and y_bits bits. sum may wrap along the way, and >> rounds down.",
)

// A run that prints a listing, word for word. This adds the words that every listing has.
pub fn listed(
  comparison: Str,
  meaning: Str,
  is_signed: Bool = false,
  design: Str,
) -> CommandResult {
  stdout = """
    # The smallest design for each number of tables that saves memory. The last is chosen.
    # tables      bits  saving  split of the input, from its top bit
    {comparison}

    # {meaning}. Sizes are in bits.
    {if is_signed { signed_steps } else { recipe_steps }}

    {design}

    """

  CommandResult { stdout }
}
