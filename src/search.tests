import ./check
import ./helpers { curve_target, curve_with_corner, formula_target }
import ./recipe { Recipe }
import ./target { Formula }

test "each finalist passes the check, and has more tables and less memory than the last" {
  target = formula_target(each(Formula.all), each(1, 2, 7), each(1, 7, 32))

  designs = finalists(target, 3)
  expect designs[0].corrections.is_empty()
  for index, design in designs {
    _ = check.checked_outputs(target, Recipe(target, design))
    expect design.corrections.size < 3
    if index > 0 {
      expect design.size() < designs[index - 1].size()
      expect design.corrections.size > designs[index - 1].corrections.size
    }
  }
}

test "input bits that the output can't show are left out of the table" {
  [design] = finalists(formula_target(:sqrt, 10, 4), 1) else panic("one table")
  expect design.split.coarse_bits == 3
}

test "more tables may be allowed than there are bits" {
  target = formula_target(:recip, 4, 8)
  expect finalists(target, Int.max_value()) == finalists(target, 5)
}

// The plain search and the claims both take this limit from the code, and README.md gives it.
expect max_guard_bits == 7

// The plain search, which fits every split.
fn plain_finalists(target: Target, max_tables: Int, word_bits: WordBits = 1) -> List<Design> {
  samples = Samples(target, word_bits)
  var designs = List<Design>()
  for group_count in 0..max_tables {
    passing = every_split(target, group_count).filter_map(split => samples.fit(split))
    best = passing.min_by(design => design.size()) else continue
    if designs.all(earlier => best.size() < earlier.size()) { designs.push(best) }
  }

  designs
}

fn every_split(target: Target, group_count: Int) -> List<Split> {
  var splits = List<Split>()
  for coarse_bits in 0..=target.input_bits {
    for guard_bits in 0..=max_guard_bits {
      splits.push(Split { input_bits: target.input_bits, coarse_bits, guard_bits, groups: [] })
    }
  }

  for _ in 0..group_count { splits = splits.flat_map(with_each_next_group) }

  splits
}

fn with_each_next_group(split: Split) -> List<Split> {
  free_bits = split.ignored_bits()
  var splits = List<Split>()
  for bits in 1..=free_bits {
    for row_bits in 0..=split.coarse_bits {
      group = Group { bits, shift: free_bits - bits, row_bits }
      splits.push(Split { ..split, groups: split.groups + [group] })
    }
  }

  splits
}

test "the search finds what fitting every split finds" {
  (input_bits, max_tables) = each((1, 4), (3, 4), (5, 4), (7, 3), (10, 2))
  output_bits = each(1, input_bits, input_bits + 3, 32)
  target = formula_target(each(Formula.all), input_bits, output_bits)
  expect finalists(target, max_tables) == plain_finalists(target, max_tables)
}

test "with whole words, each width is rounded up before the splits are compared" {
  target = formula_target(each(:recip, :sin), 7, each(6, 9, 32))
  word_bits = each(8, 32)
  designs = finalists(target, 3, word_bits)
  expect designs == plain_finalists(target, 3, word_bits)
  for design in designs {
    expect ([design.coarse] + design.corrections).all(part => part.width % word_bits == 0)
  }
}

// A comparison with the plain search only notices a bad shortcut if it loses a winner.
test "no shortcut rules out a split that fits, or overstates its size" {
  target = formula_target(each(Formula.all), 6, each(2, 6, 9))
  expect_sound_shortcuts(target, each(0..3))
}

test "no shortcut rules out a split that fits an awkward curve, or overstates its size" {
  expect_sound_shortcuts(each(awkward_curves()), each(0..3))
}

fn expect_sound_shortcuts(target: Target, group_count: Int) {
  samples = Samples(target)
  var clashes = Clashes()
  for split in every_split(target, group_count) {
    design = samples.fit(split) else {
      // What's learned from a split has to be enough to rule it out.
      samples.learn_from(split, edit clashes)
      expect samples.rules_out(split, Int.max_value(), edit clashes)
      continue
    }

    // And if it fits, to give its exact size.
    samples.learn_from(split, edit clashes)
    expect samples.rules_out(split, design.size(), edit clashes)
    expect not samples.rules_out(split, design.size() + 1, edit clashes)
    expect samples.least_coarse_size(split) <= design.coarse.size()
    for index, group in split.groups {
      expect samples.least_correction_size(group, split.guard_bits)
        <= design.corrections[index].size()
    }

    for count in 0..=split.groups.size {
      expect samples.may_fit(Split { ..split, groups: split.groups[..count] }, clashes)
    }
  }
}

// Each has 32 values.
fn awkward_curves() -> List<Target> {
  [
    curve_of(i => (F64(i - 13) / 4.0).atan() * 40.0),
    curve_of(i => -(F64(i - 16) / 9.0).atan() * 300.0),
    curve_of(i => max(F64(i) * 0.4, F64(i) * 3.1 - 50.0)),
    curve_of(i => F64(i.clamp(8, 24)) * -2.7),
    curve_of(i => F64(i) * 1.3 + if i > 20 { 9.0 } else { 0.0 }),
    curve_of(i => F64(5 * i) + if i == 21 { 1.5 } else { 0.25 }),
    curve_of(i => F64(3 * i / 8)),
    curve_of(i => if i < 11 { 0.0 } else { 1.0 }),
    curve_of(_ => -0.5),
  ]
}

fn curve_of(value: fn(Int) -> F64) -> Target { curve_target(List.filled_by(32, i => "{value(i)}")) }

test "the search finds what fitting every split finds, wherever a curve bends" {
  target = each(awkward_curves())
  word_bits = each(1, 8)
  expect finalists(target, 4, word_bits) == plain_finalists(target, 4, word_bits)
}

test "the size of a curve's correction table is known before it's filled in" {
  target = each(awkward_curves())
  samples = Samples(target)
  for split in every_split(target, each(1, 2)) {
    design = samples.fit(split) else continue
    for index, group in split.groups {
      expect samples.least_correction_size(group, split.guard_bits)
        == design.corrections[index].size()
    }
  }
}

// The splits that are kept multiply with each group. If one that's doomed by a corner is kept, so
// are millions that add to it. The answer is still right, but takes minutes and many GB.
test "a split whose cell has a sharp corner gets no third group, wherever the corner is" (
  corner: u8,
  gentle_slope: u8,
  extra_slope: u8,
  is_steep_first: Bool,
  is_falling: Bool,
) {
  // The slopes go up in tenths of a unit, and are at least five units apart.
  gentle = 10 * Int(gentle_slope)
  steep = gentle + 500 + 10 * Int(extra_slope)
  slopes = if is_steep_first { (steep, gentle) } else { (gentle, steep) }
  target = curve_with_corner(corner, slopes, is_falling)
  samples = Samples(target)
  clashes = Clashes()
  for split in every_split(target, 2) {
    cell_size = 1 << split.cell_bits()
    if 0 < Int(corner) % cell_size < cell_size - 1 { expect not samples.may_fit(split, clashes) }
  }
}
