import ./helpers { formula_target, small_design }
import ./search
import ./target { Formula }

const recip = formula_target(:recip, 4, 8)

fn small_recipe() -> Recipe {
  design = small_design(offset: -100, subtracts: true, guard_bits: 2)
  Recipe { design, sum_bits: 10, y_bits: 8, cap: 200 }
}

test "a listing has each table and its size" {
  expect text(recip, small_recipe()) == """
    # y / 2^8 is 1/x, where x = 1 + i / 2^4. Sizes are in bits.
    {steps}
    # sum may be unsigned, with sum_bits bits, and wrap along the way. y fits in y_bits bits.

    function=recip input_bits=4 output_bits=8
    guard_bits=2 offset=-100 corrections=subtracted
    sum_bits=10 y_bits=8 cap=200

    coarse index_bits=1 entries=2 width=5 size=10
       0, 30,

    correction row_bits=1 group_bits=2 shift=1 entries=4 width=3 size=12
      1, 4, 2, 7,

    total size=22

    """

  expect read(text(recip, small_recipe())) == (Heading.of(recip), small_recipe())
}

test "a signed listing says so in its note and after its cap, and reads back" {
  (cap, cap_field) = each((some(200), "cap=200"), (none, "cap=none"))
  unsigned = Recipe { ..small_recipe(), cap }
  signed = Recipe { ..unsigned, is_signed: true }
  expect widths_note(true).starts_with("sum and y are signed")
  expect text(recip, signed)
    == text(recip, unsigned)
      .replace(widths_note(false), widths_note(true))
      .replace("{cap_field}\n", "{cap_field} signed=yes\n")
  expect read(text(recip, signed)) == (Heading.of(recip), signed)
}

test "each finalist reads back as it was" {
  target = formula_target(each(Formula.all), each(1, 7), each(1, 9, 32))

  for design in search.finalists(target, 3) {
    recipe = Recipe(target, design)
    expect read(text(target, recipe)) == (Heading.of(target), recipe)
  }
}

test "a listing that misstates its memory is refused" {
  (right, wrong) = each(
    ("0, 30,", "0, 32,"),
    ("0, 30,", "-1, 30,"),
    ("0, 30,", "0,"),
    ("0, 30,", "0, 30, 1,"),
    ("entries=4", "entries=3"),
    ("width=3 size=12", "width=2 size=8"),
    ("size=12", "size=11"),
    ("size=22", "size=21"),
  )

  expect read(text(recip, small_recipe()).replace(right, wrong)) fails scan.ParseError { .. }
}

test "a damaged listing is read or refused, with no panic" (position: u16, new_byte: u8) {
  var bytes = text(recip, small_recipe()).into_bytes()

  // Most of a small listing is comments, so only the last of those is damaged, and what follows it.
  // Positions count from the end, so that the small ones, which are drawn most, are in the tables.
  start = bytes.find_bytes(widths_note(false)) else panic("the listing has that comment")
  ascii_byte = new_byte % 128
  bytes[bytes.size - 1 - Int(position) % (bytes.size - start)] = ascii_byte
  _ = read(bytes.utf8() else panic("it's ASCII")) catch _ { return }
}
