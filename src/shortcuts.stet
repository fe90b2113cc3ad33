// The search's shortcuts, which rule splits out without filling in their tables. Each is proved to
// lose no design, so they make no difference to which one wins. There are three kinds:
// - `least_coarse_size` and `least_correction_size` give sizes that the tables can't be under.
// - `rules_out` tries a split where others have failed, which `learn_from` remembers.
// - `may_fit` samples a split's cells, to find that no further group could make it fit.
part of fit

// More would cost more time than they save.
const clashes_kept = 32
const clashes_sampled = 4  // by `may_fit`, which goes through the whole of each one's cell
const tails_sampled = 8

// `may_fit` looks at up to 2^this runs of inputs, unless one cell has more.
const sampled_run_bits = 12

// Returns a size that the coarse table can't be under, whatever the split's groups are.
pub fn Samples.least_coarse_size(self, split: Split) -> Int {
  claim every rival: Design {
    if @is_rival(rival) and rival.split.starts_with(split) { result <= rival.size_with(0) }
  }

  a = @doubled_range(split, 0)
  b = @doubled_range(split, (1 << split.coarse_bits) - 1)
  span = max(a.low - b.high, b.low - a.high) / 2

  @width_for(max(span, 0)) << split.coarse_bits
}

// A cell's first and last inputs have mirrored corrections, which add up to the same in every cell.
// So the outputs at those two bound twice the cell's entry, plus that constant.
fn Samples.doubled_range(self, split: Split, cell: Int) -> Range {
  proved require 0 <= cell < 1 << split.coarse_bits
  claim every rival: Design {
    if @is_rival(rival) and rival.split.starts_with(split) {
      result.low <= @doubled_base(rival, cell) <= result.high
    }
  } by {
    sum_is_allowed(self, rival, cell, 0)
    sum_is_allowed(self, rival, cell, (1 << split.bits_below(0)) - 1)
    ends_mirror(self, rival.split, rival.split.groups.size, cell)
  }

  first = @references[cell << split.cell_bits()]
  last = @references[((cell + 1) << split.cell_bits()) - 1]
  Range {
    low: (first.floor + last.floor) << split.guard_bits,
    high: ((first.ceiling + last.ceiling + 2) << split.guard_bits) - 2,
  }
}

// Returns a size that the group's table can't be under, from the last entry of its steepest row.
pub fn Samples.least_correction_size(self, group: Group, guard_bits: GuardBits) -> Int {
  claim every values: Table {
    if @is_table_for(group, guard_bits, values) { result <= values.entries.size * values.width }
  }

  row = @shape.steepest_row(group)
  column = group.row_length() - 1
  entry = correction_entry(@shape.slope(group, guard_bits, row), column)
  prove entry == @slope_entry(group, guard_bits, row, column)
  proof entry_is_at(row, column, group.row_bits, group.bits - 1)
  prove every values: Table {
    if @is_table_for(group, guard_bits, values) {
      entry == values.entries[(row << (group.bits - 1)) + column]
    }
  }

  @width_for(entry) * group.entry_count()
}

// Returns a size that all the split's correction tables together can't be under.
fn Samples.least_corrections_size(self, split: Split) -> Int {
  claim every rival: Design {
    if @is_rival(rival) and rival.split == split {
      rival.size_with(0) + result <= rival.exact_size()
    }
  }

  var size = 0
  for done, group in split.groups {
    invariant every rival: Design {
      if @is_rival(rival) and rival.split == split {
        rival.size_with(0) + size <= rival.size_with(done)
      }
    }

    size += @least_correction_size(group, split.guard_bits)
  }

  size
}

// An input, by its cell and its position there.
data Place { cell: Int, position: Int }

// The first input needed a higher coarse entry than the second allowed. In one cell, that means
// that the split doesn't fit. In two, it sets a least width for the coarse table.
data Clash { first: Place, second: Place }

fn Clash.is_in_one_cell(self) -> Bool { @first.cell == @second.cell }

// For each number of coarse bits, the clashes that have ruled a split out, with the latest first.
//
// A split may fail in just one place, far from the cell that bends most, and going through the
// cells to reach that would take far too long for each of millions of splits. But the two inputs
// that ruled one split out usually rule out the next.
pub type Clashes { by_coarse_bits: List<List<Clash>> = List.filled(max_input_bits + 1, []) }

pub fn Clashes.new() -> Clashes { Clashes {} }

// Returns true only if the split has no design that's under the budget. The clash that shows it is
// tried first the next time.
pub fn Samples.rules_out(self, split: Split, budget: Int, edit clashes: Clashes) -> Bool {
  proved require split.is_valid()
  claim every rival: Design {
    if @is_rival(rival) and rival.split == split and result { rival.exact_size() >= budget }
  }

  coarse_budget = budget - @least_corrections_size(split)
  edit known = clashes.by_coarse_bits[split.coarse_bits]
  at = known.find_where(clash => @is_fatal(split, coarse_budget, clash)) else return false
  known.insert(0, known.remove(at))
  true
}

// Remembers why a split doesn't fit, or else why its coarse table is no narrower.
pub fn Samples.learn_from(self, split: Split, edit clashes: Clashes) {
  proved require split.is_valid()

  edit known = clashes.by_coarse_bits[split.coarse_bits]
  known.insert(0, @worst_clash(split))
  known.truncate(clashes_kept)
}

// Returns true only if no coarse table that's under the budget suits both inputs.
fn Samples.is_fatal(self, split: Split, coarse_budget: Int, clash: Clash) -> Bool {
  proved require split.is_valid()
  claim every rival: Design {
    if @is_rival(rival) and rival.split == split and result { rival.size_with(0) >= coarse_budget }
  }

  gap = @range_at(split, clash.first).low - @range_at(split, clash.second).high
  (gap > 0 and clash.is_in_one_cell())
    or @width_for(max(gap, 0)) << split.coarse_bits >= coarse_budget
}

// Returns the coarse entries that suit one input.
fn Samples.range_at(self, split: Split, place: Place) -> Range {
  proved require split.is_valid()
  require 0 <= place.cell < 1 << split.coarse_bits, 0 <= place.position < 1 << split.cell_bits()
  claim every rival: Design {
    if @is_rival(rival) and rival.split == split {
      result.low <= base_of(rival, place.cell) <= result.high
    }
  } by {
    sum_is_allowed(self, rival, place.cell, place.position)
  }

  sign = if @target.is_falling() { -1 } else { 1 }
  var sum = 0
  for done, group in split.groups {
    invariant sum == @total(split, done, place.cell, place.position >> split.bits_below(done))

    row = place.cell >> (split.coarse_bits - group.row_bits)
    half = group.row_length()
    value = (place.position >> group.shift) % (1 << group.bits)
    column = if value >= half { value - half } else { half - 1 - value }
    entry = correction_entry(@shape.slope(group, split.guard_bits, row), column)
    proof shifts_add(place.position, group.shift, group.bits)
    prove entry == @slope_entry(group, split.guard_bits, row, column)
    sum += sign * if value >= half { entry } else { ~entry }
  }

  @range_for(split, place, sum)
}

// The same, given what the corrections add there.
fn Samples.range_for(self, split: Split, place: Place, correction: Int) -> Range {
  reference = @references[(place.cell << split.cell_bits()) + place.position]
  allowed_entries(reference, split.guard_bits, correction)
}

// Returns the worst clash in the first cell that no entry suits, or else the worst between cells.
fn Samples.worst_clash(self, split: Split) -> Clash {
  proved require split.is_valid()

  last_tail = (1 << split.ignored_bits()) - 1
  var sums = List<Int>(), highest_low = Int.min_value(), lowest_high = Int.max_value()
  var highest_cell = 0, lowest_cell = 0
  for step in 0..1 << split.coarse_bits {
    cell = @shape.cell_at(split.coarse_bits, step)
    @add_up_corrections(split, cell, edit sums)
    range = @coarse_range(split, cell, sums, 0, last_tail) else return @worst_clash_in(split, cell)
    if range.low > highest_low { highest_cell = cell }
    if range.high < lowest_high { lowest_cell = cell }
    highest_low = max(highest_low, range.low)
    lowest_high = min(lowest_high, range.high)
  }

  Clash {
    first: @worst_clash_in(split, highest_cell).first,
    second: @worst_clash_in(split, lowest_cell).second,
  }
}

// Returns the cell's input that needs the highest entry, and the one that needs the lowest.
fn Samples.worst_clash_in(self, split: Split, cell: Int) -> Clash {
  proved require split.is_valid()
  require 0 <= cell < 1 << split.coarse_bits

  ignored_bits = split.ignored_bits()
  var sums = List<Int>(), low = Int.min_value(), high = Int.max_value()
  var first = Place { cell, position: 0 }, second = first
  @add_up_corrections(split, cell, edit sums)
  for index, correction in sums {
    for tail in [0, (1 << ignored_bits) - 1] {
      place = Place { cell, position: (index << ignored_bits) + tail }
      range = @range_for(split, place, correction)
      if range.low > low { first = place }
      if range.high < high { second = place }
      low = max(low, range.low)
      high = min(high, range.high)
    }
  }

  Clash { first, second }
}

// Returns false if neither this split nor any that adds groups to it can fit. Further groups would
// add the same amount to all of a cell's inputs that have the same tail, so one coarse entry has to
// suit them all. This only tries those of the latest clashes, and a sample of the other cells and
// tails.
pub fn Samples.may_fit(self, split: Split, clashes: Clashes) -> Bool {
  proved require split.is_valid()
  claim every rival: Design {
    if @is_rival(rival) and rival.split.starts_with(split) { result }
  }

  // The splits that get through multiply with each group, so a longer one is worth a longer look.
  // But where the cells are large, more than one would take longer than trying those splits.
  affordable_bits = max(sampled_run_bits - (split.cell_bits() - split.ignored_bits()), 0)
  cell_count = 1 << min(min(2 * split.groups.size, affordable_bits), split.coarse_bits)
  var sums = List<Int>()
  last_tail = (1 << split.ignored_bits()) - 1
  known = clashes.by_coarse_bits[split.coarse_bits].filter(clash => clash.is_in_one_cell())
  for clash in known.first_items(min(cell_count, clashes_sampled)) {
    its_tails = [clash.first.position & last_tail, clash.second.position & last_tail]
    if not @may_fit_cell(split, clash.first.cell, its_tails, edit sums) { return false }
  }

  tails = sample_tails(split)
  for step in 0..cell_count {
    if not @may_fit_cell(split, @shape.cell_at(split.coarse_bits, step), tails, edit sums) {
      return false
    }
  }

  true
}

fn Samples.may_fit_cell(self, split: Split, cell: Int, tails: [Int], edit sums: List<Int>) -> Bool {
  proved require split.is_valid()
  require 0 <= cell < 1 << split.coarse_bits
  require every tail in tails { 0 <= tail < 1 << split.ignored_bits() }
  claim every rival: Design {
    if @is_rival(rival) and rival.split.starts_with(split) { result }
  }

  @add_up_corrections(split, cell, edit sums)
  for tail in tails {
    prove every rival: Design {
      if @is_rival(rival) and rival.split.starts_with(split) {
        @suits(split, cell, tail, tail, @base_after(rival, split.groups.size, cell, tail))
      }
    } by {
      base_suits_tail(self, rival, split, cell, tail)
    }

    if @coarse_range(split, cell, sums, tail, tail) is none { return false }
  }

  true
}

// Returns a few evenly spaced tails, from the first to the last.
fn sample_tails(split: Split) -> List<Int> {
  claim every tail in result { 0 <= tail < 1 << split.ignored_bits() }

  last = (1 << split.ignored_bits()) - 1
  var tails = List.filled_by(tails_sampled, k => last * k / (tails_sampled - 1))
  tails.dedup()
  tails
}
