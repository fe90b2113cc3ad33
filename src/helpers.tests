// The targets, splits and designs that several modules' tests share.
import ./curve { Curve }
import ./design { Design, Group, GuardBits, Split, Table, max_guard_bits }
import ./target { Formula, InputBits, OutputBits, Target }

pub fn formula_target(formula: Formula, input_bits: InputBits, output_bits: OutputBits) -> Target {
  Target { function: :formula(formula), input_bits, output_bits }
}

// Reads a curve from what would be on standard input.
pub fn read_curve(text: [u8], needed: Size = 4, output_bits: Size = 0) -> Curve {
  var reader = curve.Reader(needed, output_bits)
  for line in text.split('\n') { reader.add_line(line) }
  reader.finish()
}

// Returns the target for these values, of which there have to be 2, 4, 8 or so on.
pub fn curve_target(values: [Text]) -> Target {
  Target {
    function: :curve(read_curve(values.join("\n"), values.size)),
    input_bits: values.size.bit_width() - 1,
    output_bits: 0,
  }
}

// Two straight lines over eight input bits, which meet at the input `corner`, where the value is
// zero. The slopes are those before and after it, in hundredths of a unit.
pub fn curve_with_corner(corner: u8, slopes: (Size, Size), is_falling: Bool) -> Target {
  curve_target(List.filled_by(256, input => {
    run = input - Int(corner)
    rise = run * if run < 0 { slopes.0 } else { slopes.1 }
    "{if is_falling { -rise } else { rise }}e-2"
  }))
}

// Curves of 32 values, with bends in the middle, corners, jumps and flat stretches.
pub fn awkward_curves() -> List<Target> {
  [
    curve_of(i => (F64(i - 13) / 4.0).atan() * 40.0),
    curve_of(i => -(F64(i - 16) / 9.0).atan() * 300.0),
    curve_of(i => max(F64(i) * 0.4, F64(i) * 3.1 - 50.0)),
    curve_of(i => F64(i.clamp(8, 24)) * -2.7),
    curve_of(i => F64(i) * 1.3 + if i > 20 { 9.0 } else { 0.0 }),
    curve_of(i => F64(5 * i) + if i == 21 { 1.5 } else { 0.25 }),
    curve_of(i => F64(3 * i / 8)),
    curve_of(i => if i < 11 { 0.0 } else { 1.0 }),
    curve_of(_ => -0.5),
  ]
}

fn curve_of(value: fn(Int) -> F64) -> Target { curve_target(List.filled_by(32, i => "{value(i)}")) }

// Returns every split of the target's input that has that many groups, in the search's order.
pub fn every_split(target: Target, group_count: Int) -> List<Split> {
  var splits = List<Split>()
  for coarse_bits in 0..=target.input_bits {
    for guard_bits in 0..=max_guard_bits {
      splits.push(Split { input_bits: target.input_bits, coarse_bits, guard_bits, groups: [] })
    }
  }

  for _ in 0..group_count { splits = splits.flat_map(with_each_next_group) }

  splits
}

fn with_each_next_group(split: Split) -> List<Split> {
  free_bits = split.ignored_bits()
  var splits = List<Split>()
  for bits in 1..=free_bits {
    for row_bits in 0..=split.coarse_bits {
      group = Group { bits, shift: free_bits - bits, row_bits }
      splits.push(Split { ..split, groups: split.groups + [group] })
    }
  }

  splits
}

// A design for two input bits that has only a coarse table, so each entry is an input's sum.
pub fn single_table(sums: [Int], guard_bits: GuardBits = 0) -> Design {
  Design {
    split: Split { input_bits: 2, coarse_bits: 2, guard_bits, groups: [] },
    offset: 0,
    subtracts: false,
    coarse: Table { width: 9, entries: sums },
    corrections: [],
  }
}

// Has one coarse bit, then a group of two bits, and then an ignored bit.
pub fn small_design(
  offset: Int = 100,
  subtracts: Bool = false,
  guard_bits: GuardBits = 0,
) -> Design {
  Design {
    split: Split {
      input_bits: 4,
      coarse_bits: 1,
      guard_bits,
      groups: [Group { bits: 2, shift: 1, row_bits: 1 }],
    },
    offset,
    subtracts,
    coarse: Table { width: 5, entries: [0, 30] },
    corrections: [Table { width: 3, entries: [1, 4, 2, 7] }],
  }
}
