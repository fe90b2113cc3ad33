// Why `fit` misses no design. The idea is that a rival's coarse entry lies in its cell's range.
part of fit

// The offset plus a coarse entry. Unlike a plain Int's, its values have no limit.
spec data Base { value: Int }

// What the group adds to the sum in a cell, if its bits are `value`.
spec fn Samples.term(self, split: Split, group: Group, cell: Int, value: Int) -> Int {
  row = cell >> max(split.coarse_bits - group.row_bits, 0)
  half = 1 << (group.bits - 1)
  t = if value >= half {
    @slope_entry(group, split.guard_bits, row, value - half)
  } else {
    -@slope_entry(group, split.guard_bits, row, half - 1 - value) - 1
  }

  if @target.is_falling() { -t } else { t }
}

// What the first `count` groups add to the sum in a cell, if their bits together are `index`.
spec fn Samples.total(self, split: Split, count: Int, cell: Int, index: Int) -> Int {
  if count <= 0 or count > split.groups.size { return 0 }
  group = split.groups[count - 1]
  @total(split, count - 1, cell, index >> group.bits)
    + @term(split, group, cell, index % (1 << group.bits))
}

// Says that the input's output is right, if this is the sum.
spec fn Samples.allows(self, guard_bits: GuardBits, input: Int, sum: Int) -> Bool {
  @references.get(input) is some(reference)
    and reference.floor << guard_bits <= sum < (reference.ceiling + 1) << guard_bits
}

// Says that a base is right for both ends of the run whose groups' bits are `index`.
spec fn Samples.suits_run(
  self,
  split: Split,
  cell: Int,
  first_tail: Int,
  last_tail: Int,
  base: Int,
  index: Int,
) -> Bool {
  require split.is_valid()

  start = (cell << split.bits_below(0)) + (index << split.bits_below(split.groups.size))
  sum = base + @total(split, split.groups.size, cell, index)
  @allows(split.guard_bits, start + first_tail, sum)
    and @allows(split.guard_bits, start + last_tail, sum)
}

spec fn Samples.suits(
  self,
  split: Split,
  cell: Int,
  first_tail: Int,
  last_tail: Int,
  base: Base,
) -> Bool {
  require split.is_valid()

  every index in 0..1 << (split.bits_below(0) - split.bits_below(split.groups.size)) {
    @suits_run(split, cell, first_tail, last_tail, base.value, index)
  }
}

spec fn base_of(design: Design, cell: Int) -> Int {
  design.offset + (design.coarse.entries.get(cell) else 0)
}

// Looking a correction up in a rival's tables gives what the slope does.
proof fn tables_give_total(samples: Samples, rival: Design, count: Int, cell: Int, position: Int) {
  require samples.is_tried(rival), 0 <= count <= rival.split.groups.size
  require 0 <= cell < 1 << rival.split.coarse_bits, 0 <= position < 1 << rival.split.bits_below(0)
  claim rival.corrections_at((cell << rival.split.bits_below(0)) + position, count)
    == samples.total(rival.split, count, cell, position >> rival.split.bits_below(count))

  if count == 0 { return }
  tables_give_total(samples, rival, count - 1, cell, position)
  split = rival.split
  group = split.groups[count - 1]
  cell_bits = split.bits_below(0)
  half = 1 << (group.bits - 1)
  row = cell >> (split.coarse_bits - group.row_bits)
  column = (position >> group.shift) % (1 << group.bits)
  row_of_input(cell, position, split.coarse_bits, cell_bits, group.row_bits)
  column_of_input(cell, position, cell_bits, group.shift, group.bits)
  shifts_add(position, group.shift, group.bits)
  entry_is_at(
    row,
    if column >= half { column - half } else { half - 1 - column },
    group.row_bits,
    group.bits - 1,
  )
}

proof fn row_of_input(cell: Int, position: Int, coarse_bits: Int, cell_bits: Int, row_bits: Int) {
  require 0 <= row_bits <= coarse_bits <= 20, 0 <= cell_bits <= 20 - coarse_bits
  require 0 <= cell < 1 << coarse_bits, 0 <= position < 1 << cell_bits
  claim ((cell << cell_bits) + position) >> (coarse_bits + cell_bits - row_bits)
    == cell >> (coarse_bits - row_bits)
  claim 0 <= cell >> (coarse_bits - row_bits) < 1 << row_bits
}

proof fn column_of_input(cell: Int, position: Int, cell_bits: Int, shift: Int, bits: Int) {
  require 0 <= shift, 1 <= bits, shift + bits <= cell_bits <= 20
  require 0 <= cell < 1 << 20, 0 <= position < 1 << cell_bits
  claim (((cell << cell_bits) + position) >> shift) & ((1 << bits) - 1)
    == (position >> shift) % (1 << bits)
}

proof fn shifts_add(n: Int, a: Int, b: Int) {
  require 0 <= n <= 1 << 20, 0 <= a <= 20, 0 <= b <= 20
  claim (n >> a) >> b == n >> (a + b)
}

// Where an item is, in a table whose rows are laid end to end.
proof fn entry_is_at(row: Int, column: Int, row_bits: Int, column_bits: Int) {
  require 0 <= row_bits <= 20, 0 <= column_bits <= 20
  require 0 <= row < 1 << row_bits, 0 <= column < 1 << column_bits
  claim 0 <= (row << column_bits) + column < 1 << (row_bits + column_bits)
  claim ((row << column_bits) + column) >> column_bits == row
  claim ((row << column_bits) + column) % (1 << column_bits) == column
}

// A rival's sum is right at each input.
proof fn sum_is_allowed(samples: Samples, rival: Design, cell: Int, position: Int) {
  require samples.is_rival(rival)
  require 0 <= cell < 1 << rival.split.coarse_bits, 0 <= position < 1 << rival.split.bits_below(0)

  spec split = rival.split
  spec count = split.groups.size
  claim samples.allows(
    split.guard_bits,
    (cell << split.bits_below(0)) + position,
    base_of(rival, cell) + samples.total(split, count, cell, position >> split.bits_below(count)),
  )

  tables_give_total(samples, rival, count, cell, position)
  entry_is_at(cell, position, split.coarse_bits, split.bits_below(0))
}

// So its base suits each cell.
proof fn base_suits(samples: Samples, rival: Design, cell: Int) {
  require samples.is_rival(rival), 0 <= cell < 1 << rival.split.coarse_bits

  spec split = rival.split
  spec ignored_bits = split.bits_below(split.groups.size)
  spec last = (1 << ignored_bits) - 1
  claim samples.suits(split, cell, 0, last, Base { value: base_of(rival, cell) })

  index_bits = split.bits_below(0) - ignored_bits
  prove every index in 0..1 << index_bits {
    samples.suits_run(split, cell, 0, last, base_of(rival, cell), index)
  } by {
    sum_is_allowed(samples, rival, cell, index << ignored_bits)
    sum_is_allowed(samples, rival, cell, (index << ignored_bits) + last)
  }
}

proof fn narrower_is_smaller(design: Design, other: Design, count: Int) {
  require 0 <= count <= design.corrections.size == other.corrections.size
  require design.coarse.entries.size == other.coarse.entries.size
  require design.coarse.width <= other.coarse.width
  require every index, made in design.corrections {
    made.entries.size == other.corrections[index].entries.size
      and made.width <= other.corrections[index].width
  }

  claim design.size_with(count) <= other.size_with(count)

  if count > 0 { narrower_is_smaller(design, other, count - 1) }
}

// The groups that follow the first `kept` add the same amount wherever the tail is the same.
proof fn later_groups_add_the_same(
  samples: Samples,
  split: Split,
  kept: Int,
  count: Int,
  cell: Int,
  index: Int,
  tail: Int,
) {
  require split.is_valid(), 0 <= kept <= count <= split.groups.size
  require 0 <= tail < 1 << split.bits_below(kept)
  require 0 <= index < 1 << (split.bits_below(0) - split.bits_below(kept))

  spec position = (index << split.bits_below(kept)) + tail
  claim split.bits_below(count) <= split.bits_below(kept)
  claim samples.total(split, count, cell, position >> split.bits_below(count))
      - samples.total(split, kept, cell, index)
    == samples.total(split, count, cell, tail >> split.bits_below(count))
      - samples.total(split, kept, cell, 0)

  entry_is_at(index, tail, split.bits_below(0) - split.bits_below(kept), split.bits_below(kept))
  if count == kept { return }
  later_groups_add_the_same(samples, split, kept, count - 1, cell, index, tail)
  group = split.groups[count - 1]
  shifts_add(position, group.shift, group.bits)
  shifts_add(tail, group.shift, group.bits)
  column_of_input(index, tail, split.bits_below(kept), group.shift, group.bits)
}

proof fn same_start(
  samples: Samples,
  split: Split,
  longer: Split,
  count: Int,
  cell: Int,
  index: Int,
) {
  require longer.starts_with(split), 0 <= count <= split.groups.size
  claim samples.total(longer, count, cell, index) == samples.total(split, count, cell, index)

  if count > 0 {
    same_start(samples, split, longer, count - 1, cell, index >> split.groups[count - 1].bits)
  }
}

// The base that a rival would have if it stopped at that many groups, and had only that tail.
spec fn Samples.base_after(self, rival: Design, count: Int, cell: Int, tail: Int) -> Base {
  all = rival.split.groups.size
  Base {
    value: base_of(rival, cell)
      + @total(rival.split, all, cell, tail >> max(rival.split.bits_below(all), 0))
      - @total(rival.split, count, cell, 0),
  }
}

// That base suits the cell's inputs that have the tail.
proof fn base_suits_tail(samples: Samples, rival: Design, split: Split, cell: Int, tail: Int) {
  require samples.is_rival(rival), split.is_valid(), rival.split.starts_with(split)
  require 0 <= cell < 1 << split.coarse_bits, 0 <= tail < 1 << split.bits_below(split.groups.size)

  spec kept = split.groups.size
  spec base = samples.base_after(rival, kept, cell, tail)
  claim samples.suits(split, cell, tail, tail, base)

  ignored_bits = split.bits_below(kept)
  index_bits = split.bits_below(0) - ignored_bits
  prove every index in 0..1 << index_bits {
    samples.suits_run(split, cell, tail, tail, base.value, index)
  } by {
    sum_is_allowed(samples, rival, cell, (index << ignored_bits) + tail)
    later_groups_add_the_same(
      samples, rival.split, kept, rival.split.groups.size, cell, index, tail,
    )
    same_start(samples, split, rival.split, kept, cell, index)
  }
}

// At a cell's first and last inputs, each group's entries are t and ~t, which add up to -1.
proof fn ends_mirror(samples: Samples, split: Split, count: Int, cell: Int) {
  require split.is_valid(), 0 <= count <= split.groups.size

  spec last = (1 << split.bits_below(0)) - 1
  claim samples.total(split, count, cell, 0)
      + samples.total(split, count, cell, last >> split.bits_below(count))
    == if samples.target.is_falling() { count } else { -count }

  if count == 0 { return }
  ends_mirror(samples, split, count - 1, cell)
  group = split.groups[count - 1]
  shifts_add(last, group.shift, group.bits)
  bits_are_ones(split.bits_below(0), group.shift, group.bits)
}

proof fn bits_are_ones(ones: Int, shift: Int, bits: Int) {
  require 0 <= shift, 0 <= bits, shift + bits <= ones <= 20
  claim (((1 << ones) - 1) >> shift) % (1 << bits) == (1 << bits) - 1
}

// What a rival's sums at the two ends of a cell add up to.
spec fn Samples.doubled_base(self, rival: Design, cell: Int) -> Int {
  count = rival.split.groups.size
  2 * base_of(rival, cell) + if @target.is_falling() { count } else { -count }
}
