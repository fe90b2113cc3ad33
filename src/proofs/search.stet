// The terms and lemmas for the proof that the search misses no smaller design.
part of search

spec fn size_to_beat(best: Design?, budget: Int) -> Int {
  if best is some(design) { design.exact_size() } else { budget }
}

// Says that what was found, if anything, has that many groups and is under the budget.
spec fn improves(best: Design?, group_count: Int, budget: Int) -> Bool {
  if best is some(design) {
    design.corrections.size == group_count and design.exact_size() < budget
  } else {
    true
  }
}

// Says that a rival has that many groups, and starts with the split.
spec fn extends(samples: Samples, rival: Design, split: Split, group_count: Int) -> Bool {
  samples.is_rival(rival)
    and rival.corrections.size == group_count
    and rival.split.starts_with(split)
}

// Each group takes at least one bit of the input.
proof fn groups_take_bits(split: Split, count: Int) {
  require split.is_valid(), 0 <= count <= split.groups.size
  claim split.bits_below(count) + count <= split.input_bits

  if count > 0 { groups_take_bits(split, count - 1) }
}

// Says that the search is the same one, and has at most found something smaller since.
spec fn Search.follows(self, earlier: Search) -> Bool {
  identical(@samples, earlier.samples)
    and @group_count == earlier.group_count
    and if @budget == earlier.budget {
      @best == earlier.best
    } else {
      @best is some(design)
        and design.exact_size() == @budget
        and improves(@best, @group_count, earlier.budget)
    }
}

// A rival is at least as large as its first few tables.
proof fn tables_add_up(samples: Samples, rival: Design, count: Int) {
  require samples.is_rival(rival), 0 <= count <= rival.corrections.size
  claim rival.size_with(count) <= rival.exact_size()
  decreases rival.corrections.size - count

  if count < rival.corrections.size { tables_add_up(samples, rival, count + 1) }
}
