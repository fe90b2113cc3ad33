// The printed form of a design. It can be read back, so that what's checked is what's printed.
import scan { Comments, Scanner }
import ./design { BitCount, Design, Group, GuardBits, Split, Table }
import ./recipe { Recipe, Width }
import ./target { InputBits, OutputBits, Target }

const entries_per_line = 8

// An entry has up to 63 bits, and rounding that up to whole words adds up to 31.
const max_entry_width = 63 + 31

// What a listing says that it's for. It doesn't have a curve's values.
pub data Heading { function_name: Text, input_bits: InputBits, output_bits: OutputBits }

pub fn Heading.of(target: Target) -> Heading {
  Heading {
    function_name: target.function.name(),
    input_bits: target.input_bits,
    output_bits: target.output_bits,
  }
}

// This has to say what `Recipe.output` does. y has only `y_bits` bits, which are counted after the
// cap, so no line may put an uncapped result in it.
const steps = """
  # To work out y from i, where ~t is -t - 1:
  #   sum = offset + coarse[i >> (input_bits - index_bits)]
  #   for each correction table:
  #     half = 1 << (group_bits - 1)
  #     row = (i >> (input_bits - row_bits)) << (group_bits - 1)
  #     column = (i >> shift) & (half + half - 1)
  #     t = table[row + column - half] if column >= half else ~table[row + half - 1 - column]
  #     sum = sum + t if corrections are added, or sum - t if they're subtracted
  #   y = sum >> guard_bits if there is no cap
  #   y = min(sum >> guard_bits, cap) if there is a cap
  """

table widths_note(is_signed: Bool) -> Str {
  false => "sum may be unsigned, with sum_bits bits, and wrap along the way. y fits in y_bits bits."
  true  => "sum and y are signed, with sum_bits and y_bits bits. sum may wrap along the way, and >> rounds down."
}

pub fn text(target: Target, recipe: Recipe) -> Text {
  design = recipe.design
  split = design.split
  meaning: Text = match target.function {
    :formula(formula) =>
      "{formula.expression}, where x = {formula.start} + i / 2^{target.input_bits}"
    :curve(_) => "the curve's value at input i"
  }

  cap = if recipe.cap is some(highest) { "{highest}" } else { "none" }
  var out = """
    # y / 2^{target.output_bits} is {meaning}. Sizes are in bits.
    {steps}
    # {widths_note(recipe.is_signed)}

    function={target.function.name()} input_bits={target.input_bits} output_bits={target.output_bits}
    guard_bits={split.guard_bits} offset={design.offset} corrections={if design.subtracts { "subtracted" } else { "added" }}
    sum_bits={recipe.sum_bits} y_bits={recipe.y_bits} cap={cap}{if recipe.is_signed { " signed=yes" } else { "" }}

    """

  out.add("\ncoarse index_bits={split.coarse_bits}")
  add_table(edit out, design.coarse)
  for index, group in split.groups {
    out.add("\ncorrection row_bits={group.row_bits} group_bits={group.bits} shift={group.shift}")
    add_table(edit out, design.corrections[index])
  }

  out.add("\ntotal size={design.size()}\n")
  out
}

// The entries have commas, so that they can be pasted into an array.
fn add_table(edit out: Text, values: Table) {
  out.add(" entries={values.entries.size} width={values.width} size={values.size()}\n")
  digits = "{values.entries.max() else panic("a table has entries")}".size
  for line in values.entries.chunks(entries_per_line) {
    out.add(" ")
    for entry in line { out.add(" {"{entry}".pad_start(digits)},") }
    out.add("\n")
  }
}

// Reads what `text` wrote. It fails if a size is misstated, or an entry doesn't fit its width.
pub fn read(listing: Str) -> (Heading, Recipe) {
  claim if succeeds { result.1.design.has_true_sizes() }

  var scanner = scan.new(listing, Comments { line: "#" })
  heading = read_heading(edit scanner)
  guard_bits = GuardBits.of(read_field(edit scanner, "guard_bits")) else fail out_of_range(scanner)
  offset = read_field(edit scanner, "offset")
  scanner.expect_token("corrections=")
  subtracts = scanner.eat("subtracted")
  if not subtracts { scanner.expect_token("added") }
  sum_bits = Width.of(read_field(edit scanner, "sum_bits")) else fail out_of_range(scanner)
  y_bits = Width.of(read_field(edit scanner, "y_bits")) else fail out_of_range(scanner)
  scanner.expect_token("cap=")
  cap = if scanner.eat("none") { none } else { read_number(edit scanner) }
  is_signed = scanner.eat_token("signed=yes")

  scanner.expect_token("coarse")
  coarse_bits = read_bit_count(edit scanner, "index_bits", heading.input_bits)
  coarse = read_table(edit scanner, 1 << coarse_bits)
  var split = Split { input_bits: heading.input_bits, coarse_bits, guard_bits, groups: [] }
  var corrections = List<Table>()
  while scanner.eat_token("correction") {
    group = read_group(edit scanner, split)
    split.groups.push(group)
    corrections.push(read_table(edit scanner, group.entry_count()))
  }

  design = Design { split, offset, subtracts, coarse, corrections }
  scanner.expect_token("total")
  expect_field(edit scanner, "size", design.size())
  scanner.expect_end()
  (heading, Recipe { design, sum_bits, y_bits, cap, is_signed })
}

fn read_heading(edit scanner: Scanner) -> Heading {
  scanner.expect_token("function=")
  function_name: Text = scanner.eat_until(' ')
  input_bits = InputBits.of(read_field(edit scanner, "input_bits")) else fail out_of_range(scanner)
  output_bits =
    OutputBits.of(read_field(edit scanner, "output_bits")) else fail out_of_range(scanner)
  Heading { function_name, input_bits, output_bits }
}

fn read_group(edit scanner: Scanner, split: Split) -> Group {
  row_bits = read_bit_count(edit scanner, "row_bits", split.coarse_bits)
  bits = read_bit_count(edit scanner, "group_bits", split.cell_bits())
  if bits == 0 { fail out_of_range(scanner) }
  Group { bits, shift: read_bit_count(edit scanner, "shift", split.cell_bits() - bits), row_bits }
}

fn read_table(edit scanner: Scanner, entry_count: Size) -> Table {
  claim if succeeds { result.holds(entry_count) }

  expect_field(edit scanner, "entries", entry_count)
  width = read_field(edit scanner, "width")
  if width < 1 or width > max_entry_width { fail out_of_range(scanner) }
  expect_field(edit scanner, "size", entry_count * width)
  var entries = List<Int>()
  for _ in 0..entry_count {
    entry = read_number(edit scanner)
    if entry < 0 or entry.bit_width() > width { fail out_of_range(scanner) }
    entries.push(entry)
    scanner.expect_token(",")
  }

  Table { width, entries }
}

fn read_bit_count(edit scanner: Scanner, name: Str, most: Int) -> BitCount {
  count = read_field(edit scanner, name)
  if count < 0 or count > most { fail out_of_range(scanner) }
  count
}

fn expect_field(edit scanner: Scanner, name: Str, expected: Int) {
  if read_field(edit scanner, name) != expected {
    fail scanner.error("{name} should be {expected}")
  }
}

fn read_field(edit scanner: Scanner, name: Str) -> Int {
  scanner.expect_token("{name}=")
  read_number(edit scanner)
}

const number_bytes = ascii_set("-0123456789")

fn read_number(edit scanner: Scanner) -> Int {
  scanner.eat_word(number_bytes).to_int() else fail scanner.error("expected a number")
}

fn out_of_range(scanner: Scanner) -> scan.ParseError { scanner.error("the number is out of range") }
