import ./helpers { awkward_curves, curve_with_corner, every_split, formula_target }
import ./target { Formula }

// search.tests' comparison with the plain search only notices a bad shortcut if it loses a winner.
test "no shortcut rules out a split that fits, or overstates its size" {
  target = formula_target(each(Formula.all), 6, each(2, 6, 9))
  expect_sound_shortcuts(target, each(0..3))
}

test "no shortcut rules out a split that fits an awkward curve, or overstates its size" {
  expect_sound_shortcuts(each(awkward_curves()), each(0..3))
}

fn expect_sound_shortcuts(target: Target, group_count: Int) {
  samples = Samples(target)
  var clashes = Clashes()
  for split in every_split(target, group_count) {
    design = samples.fit(split) else {
      // What's learned from a split has to be enough to rule it out.
      samples.learn_from(split, edit clashes)
      expect samples.rules_out(split, Int.max_value(), edit clashes)
      continue
    }

    // And if it fits, to give its exact size.
    samples.learn_from(split, edit clashes)
    expect samples.rules_out(split, design.size(), edit clashes)
    expect not samples.rules_out(split, design.size() + 1, edit clashes)
    expect samples.least_coarse_size(split) <= design.coarse.size()
    for index, group in split.groups {
      expect samples.least_correction_size(group, split.guard_bits)
        <= design.corrections[index].size()
    }

    for count in 0..=split.groups.size {
      expect samples.may_fit(Split { ..split, groups: split.groups[..count] }, clashes)
    }
  }
}

test "the size of a curve's correction table is known before it's filled in" {
  target = each(awkward_curves())
  samples = Samples(target)
  for split in every_split(target, each(1, 2)) {
    design = samples.fit(split) else continue
    for index, group in split.groups {
      expect samples.least_correction_size(group, split.guard_bits)
        == design.corrections[index].size()
    }
  }
}

// The splits that are kept multiply with each group. If one that's doomed by a corner is kept, so
// are millions that add to it. The answer is still right, but takes minutes and many GB.
test "a split whose cell has a sharp corner gets no third group, wherever the corner is" (
  corner: u8,
  gentle_slope: u8,
  extra_slope: u8,
  is_steep_first: Bool,
  is_falling: Bool,
) {
  // The slopes go up in tenths of a unit, and are at least five units apart.
  gentle = 10 * Int(gentle_slope)
  steep = gentle + 500 + 10 * Int(extra_slope)
  slopes = if is_steep_first { (steep, gentle) } else { (gentle, steep) }
  target = curve_with_corner(corner, slopes, is_falling)
  samples = Samples(target)
  clashes = Clashes()
  for split in every_split(target, 2) {
    cell_size = 1 << split.cell_bits()
    if 0 < Int(corner) % cell_size < cell_size - 1 { expect not samples.may_fit(split, clashes) }
  }
}
