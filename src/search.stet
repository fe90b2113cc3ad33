// Compares the splits, to find the smallest design for each number of tables.
import parallel
import ./design { Design, Group, Split, WordBits, max_guard_bits }
import ./fit { Samples }
import ./target { Target }

part proofs/search

// This counts the coarse table.
pub type TableCount = Int where it >= 1, "has to be at least 1"

// Returns the smallest design for each number of tables at which there's a saving. So the first is
// a single table, and the last is the winner.
pub fn finalists(target: Target, max_tables: TableCount, word_bits: WordBits = 1) -> List<Design> {
  claim every design in result { design.corrections.size < max_tables }

  // No design that passes, with as many tables as are allowed, is smaller than the winner.
  claim every rival: Design {
    if Samples(target, word_bits).is_rival(rival) and rival.corrections.size < max_tables {
      if result.last() is some(winner) { winner.exact_size() <= rival.exact_size() }
    }
  }

  // And none is smaller than a finalist, unless it has more tables.
  claim every rival: Design {
    if Samples(target, word_bits).is_rival(rival) {
      every design in result {
        if rival.corrections.size <= design.corrections.size {
          design.exact_size() <= rival.exact_size()
        }
      }
    }
  }

  samples = Samples(target, word_bits)
  prove every rival: Design {
    if samples.is_rival(rival) { rival.corrections.size <= target.input_bits }
  } by {
    groups_take_bits(rival.split, rival.split.groups.size)
  }

  var designs = List<Design>()

  // Each correction table takes at least one bit of the input.
  for group_count in 0..min(max_tables, target.input_bits + 1) {
    invariant every rival: Design {
      if samples.is_rival(rival) and rival.corrections.size < group_count {
        size_to_beat(designs.last(), Int.max_value()) <= rival.exact_size()
      }
    }

    budget = designs.last()?.size() else Int.max_value()
    if smallest(samples, group_count, budget) is some(design) { designs.push(design) }
  }

  designs
}

// Returns the smallest design with that many groups, if it takes fewer bits than `budget`. Of
// several with that size, it's the first to be tried.
fn smallest(samples: Samples, group_count: Int, budget: Int) -> Design? {
  claim improves(result, group_count, budget)
  claim every rival: Design {
    if samples.is_rival(rival) and rival.corrections.size == group_count {
      size_to_beat(result, budget) <= rival.exact_size()
    }
  }

  input_bits = samples.target.input_bits
  var best: Design? = none
  for coarse_bits in 0..=input_bits {
    invariant every rival: Design {
      if samples.is_rival(rival)
          and rival.corrections.size == group_count
          and rival.split.coarse_bits < coarse_bits {
        size_to_beat(best, budget) <= rival.exact_size()
      }
    }

    // These searches only share their results at the end, so the winner doesn't depend on timing.
    to_beat = best?.size() else budget
    found = parallel.filled_by(max_guard_bits + 1, guard_bits => {
      smallest_from(
        samples,
        Split { input_bits, coarse_bits, guard_bits, groups: [] },
        group_count,
        to_beat,
      )
    })

    prove every rival: Design {
      if samples.is_rival(rival)
          and rival.corrections.size == group_count
          and rival.split.coarse_bits == coarse_bits {
        size_to_beat(found[rival.split.guard_bits], to_beat) <= rival.exact_size()
      }
    }

    best = found.filter_map(design => design).min_by(design => design.size()) else best
  }

  best
}

// The same, of the designs that add groups to `split`, which has none yet.
fn smallest_from(samples: Samples, take split: Split, group_count: Int, budget: Int) -> Design? {
  proved require split.is_valid() and split.input_bits == samples.target.input_bits
  proved require split.groups.is_empty()
  claim improves(result, group_count, budget)
  claim every rival: Design {
    if extends(samples, rival, split, group_count) {
      size_to_beat(result, budget) <= rival.exact_size()
    }
  }

  var search = Search { samples, group_count, budget }
  search.try_extensions(edit split, samples.least_coarse_size(split))
  search.best
}

// A branch-and-bound search. It only skips splits that can't pass, or can't be smaller than the
// best so far, so it finds just what trying them all would.
type Search {
  samples: read Samples,
  group_count: Int,
  budget: Int,
  best: Design? = none,
  scratch: List<Int> = [],
}

// Tries each way to add the missing groups to `split`, whose tables take at least `least_size`
// bits.
fn Search.try_extensions(edit self, edit split: Split, least_size: Int) {
  proved require split.is_valid() and split.input_bits == @samples.target.input_bits
  proved require every rival: Design {
    if extends(@samples, rival, split, @group_count) {
      least_size <= rival.size_with(split.groups.size)
    }
  }

  claim split == old split and @follows(old self)
  claim every rival: Design {
    if extends(@samples, rival, split, @group_count) { @budget <= rival.exact_size() }
  }

  prove every rival: Design {
    if extends(@samples, rival, split, @group_count) { least_size <= rival.exact_size() }
  } by {
    tables_add_up(@samples, rival, split.groups.size)
  }

  if least_size >= @budget or not @samples.may_fit(split, edit @scratch) { return }
  if split.groups.size == @group_count {
    if @samples.fit(split) is some(design) and design.size() < @budget {
      @budget = design.size()
      @best = design
    }

    return
  }

  free_bits = split.ignored_bits()
  spec next = split.groups.size
  for bits in 1..=free_bits {
    invariant split == old split and @follows(old self)
    invariant every rival: Design {
      if extends(@samples, rival, split, @group_count) and rival.split.groups[next].bits < bits {
        @budget <= rival.exact_size()
      }
    }

    for row_bits in 0..=split.coarse_bits {
      invariant split == old split and @follows(old self)
      invariant every rival: Design {
        if extends(@samples, rival, split, @group_count) {
          its = rival.split.groups[next]
          if its.bits < bits or (its.bits == bits and its.row_bits < row_bits) {
            @budget <= rival.exact_size()
          }
        }
      }

      group = Group { bits, shift: free_bits - bits, row_bits }
      size = @samples.least_correction_size(group, split.guard_bits)
      split.groups.push(group)
      prove every rival: Design {
        if extends(@samples, rival, old split, @group_count) and rival.split.groups[next] == group {
          rival.split.starts_with(split)
        }
      }

      prove every rival: Design {
        if extends(@samples, rival, split, @group_count) {
          extends(@samples, rival, old split, @group_count)
            and rival.split.groups[next] == group
            and least_size + size <= rival.size_with(next + 1)
        }
      }

      @try_extensions(edit split, least_size + size)
      _ = split.groups.pop()
    }
  }
}
