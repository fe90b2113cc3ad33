import ./check
import ./helpers { curve_with_corner, formula_target }
import ./recipe { Recipe }
import ./target { Formula }

type Few = Int where 0 <= it <= 7
data Cut { bits: Few, row_bits: Few }

// Makes a split of eight bits from any numbers, and stops when the bits run out.
fn split_from(coarse_bits: Few, guard_bits: GuardBits, cuts: [Cut]) -> Split {
  var groups = List<Group>(), shift = 8 - coarse_bits
  for cut in cuts {
    if shift == 0 { break }
    bits = 1 + cut.bits % shift
    shift -= bits
    groups.push(Group { bits, shift, row_bits: coarse_bits - cut.row_bits % (coarse_bits + 1) })
  }

  Split { input_bits: 8, coarse_bits, guard_bits, groups }
}

// Looks for each cell's entry by trying, on the finished design, all that suit its first input.
fn has_coarse_table(samples: Samples, split: Split) -> Bool {
  target = samples.target
  var design = Design {
    split,
    offset: 0,
    subtracts: target.is_falling(),
    coarse: Table { width: 1, entries: List.filled(1 << split.coarse_bits, 0) },
    corrections: split.groups.map(group => samples.correction_table(group, split.guard_bits)),
  }

  size = 1 << split.cell_bits()
  unit = 1 << split.guard_bits
  for start in 0..target.input_count() by size {
    design.offset = 0
    lowest = (target.reference(start).floor - design.output(start) - 1) * unit
    var is_found = false
    for offset in lowest..lowest + 4 * unit {
      design.offset = offset
      is_found = size.all_below(i => {
        reference = samples.references[start + i]
        reference.floor <= design.output(start + i) <= reference.ceiling
      })

      if is_found { break }
    }

    if not is_found { return false }
  }

  true
}

test "a split fits exactly when some coarse table passes the check" (
  formula: Formula,
  extra_output_bits: Few,
  coarse_bits: Few,
  guard_bits: GuardBits,
  cuts: List<Cut>,
) {
  target = formula_target(formula, 8, 3 + extra_output_bits)
  samples = Samples(target)
  if exact_fit(samples, split_from(coarse_bits, guard_bits, cuts)) is some(design) {
    // The claims about rivals would say nothing if a real design didn't count as one.
    claim samples.is_rival(design)
  }
}

test "a split fits a curve with a corner exactly when some coarse table passes the check" (
  corner: u8,
  slopes: (u8, u8),
  is_falling: Bool,
  coarse_bits: Few,
  guard_bits: GuardBits,
  cuts: List<Cut>,
) {
  target = curve_with_corner(corner, (slopes.0, slopes.1), is_falling)
  samples = Samples(target)
  if exact_fit(samples, split_from(coarse_bits, guard_bits, cuts)) is some(design) {
    // The claims about rivals would say nothing if a real design didn't count as one.
    claim samples.is_rival(design)
  }
}

fn exact_fit(samples: Samples, split: Split) -> Design? {
  target = samples.target
  fitted = samples.fit(split)
  expect (fitted is not none) == has_coarse_table(samples, split)
  if fitted is some(design) {
    _ = check.checked_outputs(target, Recipe(target, design))
    for part in [design.coarse] + design.corrections {
      expect part.entries.all(entry => 0 <= entry < 1 << part.width)
    }
  }

  fitted
}

test "a bipartite reciprocal fits, but not with one row of corrections" {
  target = formula_target(:recip, 12, 12)
  samples = Samples(target)
  split = Split {
    input_bits: 12,
    coarse_bits: 8,
    guard_bits: 2,
    groups: [Group { bits: 4, shift: 0, row_bits: 5 }],
  }

  design = samples.fit(split) else panic("it should fit")
  _ = check.checked_outputs(target, Recipe(target, design))
  expect design.size() == 256 * 13 + 256 * 5
  expect samples.fit(Split { ..split, groups: [Group { bits: 4, shift: 0, row_bits: 0 }] }) is none
}

test "the full table always fits" {
  target = formula_target(each(Formula.all), 4, each(1, 4, 32))
  split = Split { input_bits: 4, coarse_bits: 4, guard_bits: 0, groups: [] }
  design = Samples(target).fit(split) else panic("it should fit")
  _ = check.checked_outputs(target, Recipe(target, design))
}
