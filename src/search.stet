// Compares the splits, to find the smallest design for each number of tables.
//
// It goes in rounds, each of which adds a group to the splits that are left from the one before. A
// split is dropped once it can't pass, or can't be smaller than the best so far.
import parallel
import ./design { Design, Group, Split, WordBits, max_guard_bits }
import ./fit { Clashes, Samples }
import ./target { Target }

part proofs/search

// This counts the coarse table.
pub type TableCount = Int where it >= 1, "has to be at least 1"

// Returns the smallest design for each number of tables at which there's a saving. So the first is
// a single table, and the last is the winner.
pub fn finalists(target: Target, max_tables: TableCount, word_bits: WordBits = 1) -> List<Design> {
  claim every design in result { design.corrections.size < max_tables }

  // No design that passes, with as many tables as are allowed, is smaller than the winner.
  claim every rival: Design {
    if Samples(target, word_bits).is_rival(rival) and rival.corrections.size < max_tables {
      if result.last() is some(winner) { winner.exact_size() <= rival.exact_size() }
    }
  }

  // And none is smaller than a finalist, unless it has more tables.
  claim every rival: Design {
    if Samples(target, word_bits).is_rival(rival) {
      every design in result {
        if rival.corrections.size <= design.corrections.size {
          design.exact_size() <= rival.exact_size()
        }
      }
    }
  }

  samples = Samples(target, word_bits)
  prove every rival: Design {
    if samples.is_rival(rival) { rival.corrections.size <= target.input_bits }
  } by {
    groups_take_bits(rival.split, rival.split.groups.size)
  }

  var designs = List<Design>(), candidates = coarse_candidates(samples), clashes = Clashes()

  // Each correction table takes at least one bit of the input.
  for group_count in 0..min(max_tables, target.input_bits + 1) {
    invariant every rival: Design {
      if samples.is_rival(rival) and rival.corrections.size < group_count {
        size_to_beat(designs.last(), Int.max_value()) <= rival.exact_size()
      }
    }

    invariant are_splits(samples, candidates, max(group_count - 1, 0))
    invariant every rival: Design {
      if samples.is_rival(rival)
          and rival.corrections.size >= max(group_count - 1, 0)
          and rival.exact_size() < size_to_beat(designs.last(), Int.max_value()) {
        is_covered(rival, candidates)
      }
    }

    budget = designs.last()?.size() else Int.max_value()
    if group_count > 0 {
      candidates = with_another_group(samples, candidates, budget, clashes)
    }

    prove are_splits(samples, candidates, group_count)
    prove every rival: Design {
      if samples.is_rival(rival)
          and rival.corrections.size >= group_count
          and rival.exact_size() < budget {
        is_covered(rival, candidates)
      }
    }

    if smallest(samples, candidates, budget, edit clashes) is some(design) { designs.push(design) }
  }

  designs
}

// A split that's still worth trying, either as it is or with more groups. Its tables take at least
// `least_size` bits.
data Candidate { split: Split, least_size: Int }

// Returns the splits that have no groups.
fn coarse_candidates(samples: Samples) -> List<Candidate> {
  claim are_splits(samples, result, 0)
  claim every rival: Design {
    if samples.is_rival(rival) { is_covered(rival, result) }
  }

  input_bits = samples.target.input_bits
  var candidates = List<Candidate>()
  for coarse_bits in 0..=input_bits {
    for guard_bits in 0..=max_guard_bits {
      invariant every rival: Design {
        if samples.is_rival(rival) {
          its = rival.split
          if its.coarse_bits < coarse_bits
              or (its.coarse_bits == coarse_bits and its.guard_bits < guard_bits) {
            is_covered(rival, candidates)
          }
        }
      }

      split = Split { input_bits, coarse_bits, guard_bits, groups: [] }
      candidates.push(Candidate { split, least_size: samples.least_coarse_size(split) })
    }
  }

  candidates
}

// Returns the smallest of the candidates' designs, if it takes fewer bits than `budget`. Of several
// with that size, it's the first.
fn smallest(
  samples: Samples,
  candidates: [Candidate],
  budget: Int,
  edit clashes: Clashes,
) -> Design? {
  proved require every candidate in candidates { is_split(samples, candidate) }
  claim if result is some(design) {
    design.exact_size() < budget and any candidate in candidates { design.split == candidate.split }
  }

  claim every rival: Design {
    every candidate in candidates {
      if samples.is_rival(rival)
          and leads_to(candidate, rival)
          and rival.corrections.size == candidate.split.groups.size {
        size_to_beat(result, budget) <= rival.exact_size()
      }
    }
  }

  var best: Design? = none
  for candidate in candidates {
    to_beat = best?.size() else budget
    if candidate.least_size >= to_beat { continue }
    if samples.rules_out(candidate.split, to_beat, edit clashes) { continue }
    if samples.fit(candidate.split) is some(design) and design.size() < to_beat {
      best = design
    } else {
      samples.learn_from(candidate.split, edit clashes)
    }
  }

  best
}

// Returns the candidates that have one more group than these, in the same order.
fn with_another_group(
  samples: Samples,
  candidates: [Candidate],
  budget: Int,
  clashes: Clashes,
) -> List<Candidate> {
  proved require every candidate in candidates { is_split(samples, candidate) }
  claim every longer in result {
    is_split(samples, longer) and any candidate in candidates {
      longer.split.groups.size == candidate.split.groups.size + 1
    }
  }

  claim every rival: Design {
    every candidate in candidates {
      if goes_on_from(samples, candidate, rival, budget) { is_covered(rival, result) }
    }
  }

  lists = parallel.map(candidates, candidate => extensions(samples, candidate, budget, clashes))
  lists.flat_map(list => list)
}

// Returns each way to add a group to the candidate. It only leaves out those that can't lead to a
// design that passes and is under the budget, so the search finds just what trying them all would.
fn extensions(
  samples: Samples,
  candidate: Candidate,
  budget: Int,
  clashes: Clashes,
) -> List<Candidate> {
  proved require is_split(samples, candidate)
  claim are_splits(samples, result, candidate.split.groups.size + 1)
  claim every rival: Design {
    if goes_on_from(samples, candidate, rival, budget) { is_covered(rival, result) }
  }

  split = candidate.split
  spec next = split.groups.size
  prove every rival: Design {
    if goes_on_from(samples, candidate, rival, budget) { rival.size_with(next + 1) < budget }
  } by {
    tables_add_up(samples, rival, next + 1)
  }

  free_bits = split.ignored_bits()
  var longer = List<Candidate>()
  for bits in 1..=free_bits {
    invariant are_splits(samples, longer, next + 1)
    invariant every rival: Design {
      if goes_on_from(samples, candidate, rival, budget) and rival.split.groups[next].bits < bits {
        is_covered(rival, longer)
      }
    }

    for row_bits in 0..=split.coarse_bits {
      invariant are_splits(samples, longer, next + 1)
      invariant every rival: Design {
        if goes_on_from(samples, candidate, rival, budget) {
          its = rival.split.groups[next]
          if its.bits < bits or (its.bits == bits and its.row_bits < row_bits) {
            is_covered(rival, longer)
          }
        }
      }

      group = Group { bits, shift: free_bits - bits, row_bits }
      least_size = candidate.least_size + samples.least_correction_size(group, split.guard_bits)
      if least_size < budget {
        longer.push(Candidate {
          split: Split { ..split, groups: split.groups + [group] },
          least_size,
        })
      }
    }
  }

  if longer.is_empty() or samples.may_fit(split, clashes) { longer } else { [] }
}
