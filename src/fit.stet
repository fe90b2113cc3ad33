// Fills in the tables for one split, or finds that they can't be accurate enough.
//
// The corrections come from the function's slope. Once they're fixed, each input allows a range of
// values for its cell's coarse entry, and the split passes if each cell's ranges overlap. That's
// exact, so it accepts smaller splits than a bound on the error would.
//
// An input's tail is the value of its ignored bits, which are the ones below the split's groups.
//
// shortcuts.stet is part of this module too. It rules splits out without filling them in.
import parallel
import ./design { BitCount, Design, Group, GuardBits, Split, Table, WordBits }
import ./shape { Shape }
import ./target { Reference, Target, has_no_gaps, is_within_one_unit, max_input_bits }

part shortcuts, proofs/fit

// The function at every input, worked out once for all the splits.
pub type Samples {
  pub readonly target: Target,
  word_bits: WordBits,
  references: List<Reference>,
  shape: Shape,
}
  claim @references.size == 1 << @target.input_bits

// The values that a coarse entry may have, with both ends included.
data Range { low: Int, high: Int }

pub fn Samples.new(target: Target, word_bits: WordBits = 1) -> Samples {
  claim identical(result.target, target) and result.word_bits == word_bits
  claim every design: Design {
    if result.is_tried(design) and design.is_right_for(target) { result.is_rival(design) }
  }

  samples = Samples {
    target,
    word_bits,
    references: parallel.filled_by(target.input_count(), input => target.reference(input)),
    shape: Shape(target),
  }

  prove every design: Design {
    if samples.is_tried(design) and design.is_right_for(target) { samples.is_rival(design) }
  } by {
    prove every input, reference in samples.references {
      reference.floor <= design.exact_output(input) <= reference.ceiling
    } by {
      has_no_gaps(target, input, design.exact_output(input), reference.floor - 1, reference.floor)
    }
  }

  samples
}

// Says that a design is of the kind that the search tries. It may have any split, any offset, any
// coarse entries and any widths that hold its entries, but its corrections come from the slope.
pub spec fn Samples.is_tried(self, design: Design) -> Bool {
  split = design.split
  split.input_bits == @target.input_bits
    and split.is_valid()
    and design.coarse.holds(1 << split.coarse_bits)
    and design.coarse.width % @word_bits == 0
    and design.subtracts == @target.is_falling()
    and every index, group in split.groups {
      @is_table_for(group, split.guard_bits, design.corrections[index])
    }
}

spec fn Samples.is_table_for(self, group: Group, guard_bits: GuardBits, values: Table) -> Bool {
  values.holds(1 << (group.row_bits + group.bits - 1))
    and values.width % @word_bits == 0
    and @follows_slope(group, guard_bits, values.entries)
}

spec fn Samples.follows_slope(self, group: Group, guard_bits: GuardBits, entries: [Int]) -> Bool {
  every at, entry in entries {
    entry == @slope_entry(group, guard_bits, at >> (group.bits - 1), at % (1 << (group.bits - 1)))
  }
}

spec fn Samples.slope_entry(
  self,
  group: Group,
  guard_bits: GuardBits,
  row: Int,
  column: Int,
) -> Int {
  opaque
  if not (0 <= row < 1 << 20 and 0 <= column < 1 << 20) { return 0 }
  if @shape.slope(group, guard_bits, row) returns slope {
    if correction_entry(slope, column) returns entry { return entry }
  }

  0
}

// A rival is a design of that kind that passes. The winner has to be as small as every one.
pub spec fn Samples.is_rival(self, design: Design) -> Bool {
  @is_tried(design) and every input, reference in @references {
    reference.floor <= design.exact_output(input) <= reference.ceiling
  }
}

// Returns none if no coarse table puts every output within one unit.
pub fn Samples.fit(self, split: Split) -> Design? {
  proved require split.is_valid() and split.input_bits == @target.input_bits
  claim if result is some(design) { design.split == split }

  // If there's a rival with this split, the result is a design that's no larger.
  claim every rival: Design {
    if @is_rival(rival) and rival.split == split {
      result is some(design) and design.exact_size() <= rival.exact_size()
    }
  }

  ranges = try @coarse_ranges(split)

  // No entry has to be below the lowest upper end, or above the highest lower end.
  var offset = Int.max_value(), top = Int.min_value()
  for range in ranges {
    invariant every rival: Design {
      if @is_rival(rival) and rival.split == split {
        rival.offset <= offset and top < rival.offset + (1 << rival.coarse.width)
      }
    }

    offset = min(offset, range.high)
    top = max(top, range.low)
  }

  span = max(top - offset, 0)
  largest = (1 << span.bit_width()) - 1
  prove every rival: Design {
    if @is_rival(rival) and rival.split == split { largest < 1 << rival.coarse.width }
  }

  // The middle of a range gives the least error, so an entry is as near to it as the span allows.
  entries = ranges.map(range => (((range.low + range.high) >> 1) - offset).clamp(0, largest))
  design = Design {
    split,
    offset,
    subtracts: @target.is_falling(),
    coarse: Table { width: @width_for(largest), entries },
    corrections: split.groups.map(group => @correction_table(group, split.guard_bits)),
  }

  prove every rival: Design {
    if @is_rival(rival) and rival.split == split { design.exact_size() <= rival.exact_size() }
  } by {
    prove design.coarse.width <= rival.coarse.width
    prove every index, made in design.corrections {
      made.entries.size == rival.corrections[index].entries.size
        and made.width <= rival.corrections[index].width
    }

    narrower_is_smaller(design, rival, split.groups.size)
  }

  design
}

fn Samples.width_for(self, largest_entry: Int) -> Int {
  claim every width: Int {
    if width >= 1 and width % @word_bits == 0 and largest_entry < 1 << width { result <= width }
  }

  max(largest_entry.bit_width(), 1).round_up(@word_bits)
}

fn Samples.correction_table(self, group: Group, guard_bits: GuardBits) -> Table {
  claim result.entries.size == 1 << (group.row_bits + group.bits - 1)
  claim @follows_slope(group, guard_bits, result.entries)
  claim every other: Table {
    if @is_table_for(group, guard_bits, other) { result.width <= other.width }
  }

  var entries = List<Int>()
  for row in 0..1 << group.row_bits {
    slope = @shape.slope(group, guard_bits, row)
    for column in 0..group.row_length() {
      invariant entries.size == (row << (group.bits - 1)) + column
      invariant @follows_slope(group, guard_bits, entries)

      proof entry_is_at(row, column, group.row_bits, group.bits - 1)
      entries.push(correction_entry(slope, column))
    }
  }

  Table { width: @width_for(entries.max() else panic("a table has a row")), entries }
}

// Rounding down gives the nearest entry, since an entry t stands for t + 1/2.
fn correction_entry(slope: F64, column: Int) -> Int {
  (slope * (F64(column) + 0.5)).to_int() else panic("a slope is finite")
}

// Returns each cell's range, or none if a cell has no entry that suits it.
fn Samples.coarse_ranges(self, split: Split) -> List<Range>? {
  proved require split.is_valid() and split.input_bits == @target.input_bits
  claim if result is some(ranges) { ranges.size == 1 << split.coarse_bits }
  claim every rival: Design {
    if @is_rival(rival) and rival.split == split {
      result is some(ranges)
        and every cell, range in ranges { range.low <= base_of(rival, cell) <= range.high }
    }
  }

  count = 1 << split.coarse_bits
  last_tail = (1 << split.ignored_bits()) - 1
  var ranges = List<Range>(), sums = List<Int>()
  for step in 0..count {
    invariant every rival: Design {
      if @is_rival(rival) and rival.split == split {
        every at, range in ranges {
          range.low <= base_of(rival, @shape.cell_at(split.coarse_bits, at)) <= range.high
        }
      }
    }

    cell = @shape.cell_at(split.coarse_bits, step)
    prove every rival: Design {
      if @is_rival(rival) and rival.split == split {
        @suits(split, cell, 0, last_tail, Base { value: base_of(rival, cell) })
      }
    } by {
      base_suits(self, rival, cell)
    }

    @add_up_corrections(split, cell, edit sums)
    ranges.push(try @coarse_range(split, cell, sums, 0, last_tail))
  }

  List.filled_by(count, cell => ranges[@shape.step_for(split.coarse_bits, cell)])
}

// Returns the coarse entries that suit the cell's inputs whose tails are from `first_tail` to
// `last_tail`, or none if there aren't any. `sums` has the cell's corrections, added up.
fn Samples.coarse_range(
  self,
  split: Split,
  cell: Int,
  sums: [Int],
  first_tail: Int,
  last_tail: Int,
) -> Range? {
  proved require split.is_valid() and 0 <= cell < 1 << split.coarse_bits
  proved require sums.size == 1 << (split.bits_below(0) - split.bits_below(split.groups.size))
  proved require every index, sum in sums { sum == @total(split, split.groups.size, cell, index) }
  claim every base: Base {
    if @suits(split, cell, first_tail, last_tail, base) {
      result is some(range) and range.low <= base.value <= range.high
    }
  }

  ignored_bits = split.ignored_bits()
  var low = Int.min_value(), high = Int.max_value()
  for index, correction in sums {
    invariant if index == 0 { low == Int.min_value() and high == Int.max_value() }
    invariant every base: Base {
      if index > 0 and @suits(split, cell, first_tail, last_tail, base) {
        low <= base.value <= high
      }
    }

    // A run shares one output. The function is monotonic, so that output suits the whole run if it
    // suits the first input and the last.
    start = (cell << split.cell_bits()) + (index << ignored_bits)
    first = @references[start + first_tail]
    last = @references[start + last_tail]
    both = Reference {
      floor: max(first.floor, last.floor),
      ceiling: min(first.ceiling, last.ceiling),
    }

    allowed = allowed_entries(both, split.guard_bits, correction)
    low = max(low, allowed.low)
    high = min(high, allowed.high)
    if low > high { return none }
  }

  Range { low, high }
}

// Returns the coarse entries that give an output from the floor to the ceiling, once the
// corrections have added that much and the guard bits are dropped.
fn allowed_entries(reference: Reference, guard_bits: GuardBits, correction: Int) -> Range {
  Range {
    low: (reference.floor << guard_bits) - correction,
    high: ((reference.ceiling + 1) << guard_bits) - 1 - correction,
  }
}

// Sets `sums` to what the corrections add to the coarse entry, for each value of the groups' bits.
fn Samples.add_up_corrections(self, split: Split, cell: Int, edit sums: List<Int>) {
  proved require split.is_valid() and 0 <= cell < 1 << split.coarse_bits
  claim sums.size == 1 << (split.bits_below(0) - split.bits_below(split.groups.size))
  claim every index, sum in sums { sum == @total(split, split.groups.size, cell, index) }

  sign = if @target.is_falling() { -1 } else { 1 }
  sums.clear()
  sums.push(0)
  for done, group in split.groups {
    invariant sums.size == 1 << (split.bits_below(0) - split.bits_below(done))
    invariant every index, sum in sums { sum == @total(split, done, cell, index) }

    slope = @shape.slope(group, split.guard_bits, cell >> (split.coarse_bits - group.row_bits))
    half = group.row_length()
    count = sums.size
    sums.grow_to(count << group.bits, 0)

    // Going backward, each sum is read before its place is reused.
    for index in reverse 0..count {
      invariant sums.size == count << group.bits
      invariant every at in 0..index { sums[at] == @total(split, done, cell, at) }
      invariant every at in index << group.bits..sums.size {
        sums[at] == @total(split, done + 1, cell, at)
      }

      sum = sums[index]
      middle = (index << group.bits) + half
      for column in 0..half {
        invariant every at in 0..index { sums[at] == @total(split, done, cell, at) }
        invariant every at in middle - column..middle + column {
          sums[at] == @total(split, done + 1, cell, at)
        }

        invariant every at in middle + half..sums.size {
          sums[at] == @total(split, done + 1, cell, at)
        }

        entry = correction_entry(slope, column)
        proof entry_is_at(index, half + column, 20, group.bits)
        proof entry_is_at(index, half - 1 - column, 20, group.bits)
        prove entry == @slope_entry(
          group,
          split.guard_bits,
          cell >> (split.coarse_bits - group.row_bits),
          column,
        )

        sums[middle + column] = sum + sign * entry
        sums[middle - 1 - column] = sum + sign * ~entry
      }
    }
  }
}
