// Compares the splits, to find the smallest design for each number of tables.
import parallel
import ./design { Design, Group, Split, WordBits, max_guard_bits }
import ./fit { Samples }
import ./target { Target }

// This counts the coarse table.
pub type TableCount = Int where it >= 1, "has to be at least 1"

// Returns the smallest design for each number of tables at which there's a saving. So the first is
// a single table, and the last is the winner.
pub fn finalists(target: Target, max_tables: TableCount, word_bits: WordBits = 1) -> List<Design> {
  samples = Samples(target, word_bits)
  var designs = List<Design>()

  // Each correction table takes at least one bit of the input.
  for group_count in 0..min(max_tables, target.input_bits + 1) {
    budget = designs.last()?.size() else Int.max_value()
    if smallest(samples, group_count, budget) is some(design) { designs.push(design) }
  }

  designs
}

// Returns the smallest design with that many groups, if it takes fewer bits than `budget`. Of
// several with that size, it's the first to be tried.
fn smallest(samples: Samples, group_count: Int, budget: Int) -> Design? {
  input_bits = samples.target.input_bits
  var best: Design? = none
  for coarse_bits in 0..=input_bits {
    // These searches only share their results at the end, so the winner doesn't depend on timing.
    to_beat = best?.size() else budget
    found = parallel.filled_by(max_guard_bits + 1, guard_bits => {
      var split = Split { input_bits, coarse_bits, guard_bits, groups: [] }
      var search = Search { samples, group_count, budget: to_beat }
      search.try_extensions(edit split, samples.least_coarse_size(split))
      search.best
    })

    best = found.filter_map(design => design).min_by(design => design.size()) else best
  }

  best
}

// A branch-and-bound search. It only skips splits that can't pass, or can't be smaller than the
// best so far, so it finds just what trying them all would.
type Search {
  samples: read Samples,
  group_count: Int,
  budget: Int,
  best: Design? = none,
  scratch: List<Int> = [],
}

// Tries each way to add the missing groups to `split`, whose tables take at least `least_size`
// bits.
fn Search.try_extensions(edit self, edit split: Split, least_size: Int) {
  proved require split.is_valid() and split.input_bits == @samples.target.input_bits
  claim split == old split and identical(@samples, old @samples)

  if least_size >= @budget or not @samples.may_fit(split, edit @scratch) { return }
  if split.groups.size == @group_count {
    if @samples.fit(split) is some(design) and design.size() < @budget {
      @budget = design.size()
      @best = design
    }

    return
  }

  free_bits = split.ignored_bits()
  for bits in 1..=free_bits {
    for row_bits in 0..=split.coarse_bits {
      group = Group { bits, shift: free_bits - bits, row_bits }
      size = @samples.least_correction_size(group, split.guard_bits)
      split.groups.push(group)
      @try_extensions(edit split, least_size + size)
      _ = split.groups.pop()
    }
  }
}
