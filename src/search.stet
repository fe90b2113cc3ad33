// Compares the splits, to find the smallest design for each number of tables.
import ./design { Design, Group, Split, max_guard_bits }
import ./fit { Samples }
import ./target { Target }

// This counts the coarse table.
pub type TableCount = Int where it >= 1, "has to be at least 1"

// Returns the smallest design for each number of tables at which there's a saving. So the first is
// a single table, and the last is the winner.
pub fn finalists(target: Target, max_tables: TableCount) -> List<Design> {
  samples = Samples(target)
  var designs = List<Design>()

  // Each correction table takes at least one bit of the input.
  for group_count in 0..min(max_tables, target.input_bits + 1) {
    budget = designs.last()?.size() else Int.max_value()
    if smallest(samples, group_count, budget) is some(design) { designs.push(design) }
  }

  designs
}

// Returns the smallest design with that many groups, if it takes fewer bits than `budget`.
fn smallest(samples: Samples, group_count: Int, budget: Int) -> Design? {
  var best: Design? = none
  for split in every_split(samples.target, group_count) {
    design = samples.fit(split) else continue
    if design.size() < (best?.size() else budget) { best = design }
  }

  best
}

fn every_split(target: Target, group_count: Int) -> List<Split> {
  var splits = List<Split>()
  for coarse_bits in 0..=target.input_bits {
    for guard_bits in 0..=max_guard_bits {
      splits.push(Split { input_bits: target.input_bits, coarse_bits, guard_bits, groups: [] })
    }
  }

  for _ in 0..group_count { splits = splits.flat_map(with_each_next_group) }

  splits
}

fn with_each_next_group(split: Split) -> List<Split> {
  free_bits = split.ignored_bits()
  var splits = List<Split>()
  for bits in 1..=free_bits {
    for row_bits in 0..=split.coarse_bits {
      group = Group { bits, shift: free_bits - bits, row_bits }
      splits.push(Split { ..split, groups: split.groups + [group] })
    }
  }

  splits
}
