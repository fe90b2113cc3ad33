// Rules splits out quickly, by remembering where others failed.
//
// A curve may be hard to follow in just one place, such as a corner, and going through the cells to
// reach that would take far too long for each of millions of splits. But the two inputs that ruled
// one split out usually rule out the next. They're only a guess at where to look, so they make no
// difference to which splits pass.
part of fit

// More would cost more time than they save.
const clashes_kept = 32
const clashes_sampled = 4  // by `may_fit`, which goes through the whole of each one's cell

// Two inputs of one cell, by their positions in it. The first needed a higher coarse entry than the
// second allowed.
data Clash { cell: Int, first: Int, second: Int }

// For each number of coarse bits, the clashes that have ruled a split out, with the latest first.
pub type Clashes { by_coarse_bits: List<List<Clash>> = List.filled(max_input_bits + 1, []) }

pub fn Clashes.new() -> Clashes { Clashes {} }

// Returns true only if the split can't fit. The clash that shows it is tried first the next time.
pub fn Samples.rules_out(self, split: Split, edit clashes: Clashes) -> Bool {
  proved require split.is_valid()
  claim every rival: Design {
    if @is_rival(rival) and rival.split == split { not result }
  }

  edit known = clashes.by_coarse_bits[split.coarse_bits]
  at = known.find_where(clash => @is_clash(split, clash)) else return false
  known.insert(0, known.remove(at))
  true
}

// Remembers why a split doesn't fit.
pub fn Samples.learn_from(self, split: Split, edit clashes: Clashes) {
  proved require split.is_valid()

  edit known = clashes.by_coarse_bits[split.coarse_bits]
  known.insert(0, @find_clash(split) else panic("a split that doesn't fit has a clash"))
  known.truncate(clashes_kept)
}

fn Samples.is_clash(self, split: Split, clash: Clash) -> Bool {
  proved require split.is_valid()
  claim every rival: Design {
    if @is_rival(rival) and rival.split == split { not result }
  }

  first = @range_at(split, clash.cell, clash.first)
  second = @range_at(split, clash.cell, clash.second)
  first.low > second.high
}

// Returns the coarse entries that suit one input.
fn Samples.range_at(self, split: Split, cell: Int, position: Int) -> Range {
  proved require split.is_valid()
  require 0 <= cell < 1 << split.coarse_bits, 0 <= position < 1 << split.cell_bits()
  claim every rival: Design {
    if @is_rival(rival) and rival.split == split {
      result.low <= base_of(rival, cell) <= result.high
    }
  } by {
    sum_is_allowed(self, rival, cell, position)
  }

  sign = if @target.is_falling() { -1 } else { 1 }
  var sum = 0
  for done, group in split.groups {
    invariant sum == @total(split, done, cell, position >> split.bits_below(done))

    row = cell >> (split.coarse_bits - group.row_bits)
    half = group.row_length()
    value = (position >> group.shift) % (1 << group.bits)
    column = if value >= half { value - half } else { half - 1 - value }
    entry = correction_entry(@slope(group, split.guard_bits, row), column)
    proof shifts_add(position, group.shift, group.bits)
    prove entry == @slope_entry(group, split.guard_bits, row, column)
    sum += sign * if value >= half { entry } else { ~entry }
  }

  @range_for(split, cell, position, sum)
}

// The same, given what the corrections add there.
fn Samples.range_for(self, split: Split, cell: Int, position: Int, correction: Int) -> Range {
  reference = @references[(cell << split.cell_bits()) + position]
  Range {
    low: (reference.floor << split.guard_bits) - correction,
    high: ((reference.ceiling + 1) << split.guard_bits) - 1 - correction,
  }
}

// Returns the worst clash in the first cell that has one.
fn Samples.find_clash(self, split: Split) -> Clash? {
  proved require split.is_valid()

  ignored_bits = split.ignored_bits()
  last_tail = (1 << ignored_bits) - 1
  var sums = List<Int>()
  for step in 0..1 << split.coarse_bits {
    cell = @cell_at(split, step)
    @add_up_corrections(split, cell, edit sums)
    if @coarse_range(split, cell, sums, 0, last_tail) is not none { continue }

    var clash = Clash { cell, first: 0, second: 0 }
    var low = Int.min_value(), high = Int.max_value()
    for index, correction in sums {
      for tail in [0, last_tail] {
        position = (index << ignored_bits) + tail
        range = @range_for(split, cell, position, correction)
        if range.low > low { clash.first = position }
        if range.high < high { clash.second = position }
        low = max(low, range.low)
        high = min(high, range.high)
      }
    }

    return clash
  }

  none
}
