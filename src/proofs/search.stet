// The terms and lemmas for the proof that the search misses no smaller design.
part of search

spec fn size_to_beat(best: Design?, budget: Int) -> Int {
  if best is some(design) { design.exact_size() } else { budget }
}

spec fn is_split(samples: Samples, candidate: Candidate) -> Bool {
  candidate.split.is_valid() and candidate.split.input_bits == samples.target.input_bits
}

// Says that each candidate is a split of the input, with that many groups.
spec fn are_splits(samples: Samples, candidates: [Candidate], group_count: Int) -> Bool {
  every candidate in candidates {
    is_split(samples, candidate) and candidate.split.groups.size == group_count
  }
}

// Says that a rival starts with the candidate's split, and those tables are as large as it says.
spec fn leads_to(candidate: Candidate, rival: Design) -> Bool {
  rival.split.starts_with(candidate.split)
    and candidate.least_size <= rival.size_with(candidate.split.groups.size)
}

// Says that the search can still reach a rival.
spec fn is_covered(rival: Design, candidates: [Candidate]) -> Bool {
  any candidate in candidates { leads_to(candidate, rival) }
}

// Says that a rival adds groups to the candidate, and is under the budget.
spec fn goes_on_from(samples: Samples, candidate: Candidate, rival: Design, budget: Int) -> Bool {
  samples.is_rival(rival)
    and leads_to(candidate, rival)
    and rival.corrections.size > candidate.split.groups.size
    and rival.exact_size() < budget
}

// Each group takes at least one bit of the input.
proof fn groups_take_bits(split: Split, count: Int) {
  require split.is_valid(), 0 <= count <= split.groups.size
  claim split.bits_below(count) + count <= split.input_bits

  if count > 0 { groups_take_bits(split, count - 1) }
}

// A rival is at least as large as its first few tables.
proof fn tables_add_up(samples: Samples, rival: Design, count: Int) {
  require samples.is_rival(rival), 0 <= count <= rival.corrections.size
  claim rival.size_with(count) <= rival.exact_size()
  decreases rival.corrections.size - count

  if count < rival.corrections.size { tables_add_up(samples, rival, count + 1) }
}
