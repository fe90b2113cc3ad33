// A design is a coarse table and some correction tables, whose entries are added.
//
// The input's top bits pick an entry of the coarse table, which stands for one cell of inputs. The
// bits below are cut into groups, and each group has a table of what it adds to that entry. That
// depends on the slope, so the table has a row for each value of a few of the top bits.
//
//     | coarse bits     | group 1 | group 2 | ignored |
//     | row bits 1 |
//     | row bits 2 |
//
// A correction is measured from the middle of its group's range, so its two halves mirror each
// other, and only the upper one is stored.
import ./target { InputBits, Target, is_within_one_unit, max_input_bits }

// More would cut the error of rounding an entry by less than a 256th of a unit.
pub const max_guard_bits = 7

// The sum's extra bits of precision, which are dropped from the output.
pub type GuardBits = Int where 0 <= it <= max_guard_bits
pub type BitCount = Int where 0 <= it <= max_input_bits

// An entry is stored in a whole number of words of this many bits.
pub type WordBits = Int where 1 <= it <= 32, "has to be from 1 to 32"

// `bits` bits of the input, which have `shift` bits below them.
pub data Group { bits: InputBits, shift: BitCount, row_bits: BitCount }

pub data Split {
  input_bits: InputBits,
  coarse_bits: BitCount,
  guard_bits: GuardBits,
  groups: List<Group>,
}

// Entries are unsigned, and each takes `width` bits.
pub data Table { width: Int, entries: List<Int> }

pub data Design {
  split: Split,
  offset: Int,      // what all the coarse entries have in common, so that they needn't store it
  subtracts: Bool,  // whether the corrections are subtracted, as they are for a falling function
  coarse: Table,
  corrections: List<Table>,  // one for each group
} where corrections.size == split.groups.size

pub fn Group.row_length(self) -> Size { 1 << (@bits - 1) }

pub fn Group.entry_count(self) -> Size { @row_length() << @row_bits }

// The number of bits below the coarse ones.
pub fn Split.cell_bits(self) -> Int { @input_bits - @coarse_bits }

// The number of low bits that no table looks at.
pub fn Split.ignored_bits(self) -> Int { @groups.last()?.shift else @cell_bits() }

// The number of bits below the coarse ones and the first `count` groups.
pub spec fn Split.bits_below(self, count: Int) -> Int {
  if 0 < count <= @groups.size { @groups[count - 1].shift } else { @input_bits - @coarse_bits }
}

// Says that the groups follow the coarse bits with no gaps, and take their rows from those bits.
pub spec fn Split.is_valid(self) -> Bool {
  @coarse_bits <= @input_bits and every index, group in @groups {
    group.shift + group.bits == @bits_below(index) <= @bits_below(0)
      and group.row_bits <= @coarse_bits
  }
}

// Says that this split is `other`, or adds groups to it.
pub spec fn Split.starts_with(self, other: Split) -> Bool {
  @input_bits == other.input_bits
    and @coarse_bits == other.coarse_bits
    and @guard_bits == other.guard_bits
    and other.groups.is_prefix_of(@groups)
}

// The table's memory, in bits.
pub fn Table.size(self) -> Int { @entries.size * @width }

// The memory of all the tables, in bits.
pub fn Design.size(self) -> Int {
  claim result == @exact_size()

  @coarse.size() + @corrections.sum(each => each.size())
}

pub spec fn Design.exact_size(self) -> Int { @size_with(@corrections.size) }

// The memory of the coarse table and the first `count` correction tables.
pub spec fn Design.size_with(self, count: Int) -> Int {
  require 0 <= count <= @corrections.size

  @coarse.entries.size * @coarse.width
    + @corrections[..count].sum(each => each.entries.size * each.width)
}

// Says that the table has that many entries, and that each fits in its width.
pub spec fn Table.holds(self, entry_count: Int) -> Bool {
  @entries.size == entry_count
    and @width >= 1
    and every entry in @entries { 0 <= entry < 1 << @width }
}

// Says that each table has an entry for each value of the bits that index it, and no more.
pub spec fn Design.has_true_sizes(self) -> Bool {
  @coarse.holds(1 << @split.coarse_bits) and every index, group in @split.groups {
    @corrections[index].holds(1 << (group.row_bits + group.bits - 1))
  }
}

pub spec fn Design.is_right_for(self, target: Target) -> Bool {
  every input in 0..1 << target.input_bits {
    is_within_one_unit(target, input, @exact_output(input))
  }
}

// The listing's recipe up to the cap, in arithmetic that can't overflow.
pub spec fn Design.exact_output(self, input: Int) -> Int { @exact_sum(input) >> @split.guard_bits }

pub spec fn Design.exact_sum(self, input: Int) -> Int {
  base =
    @offset + (@coarse.entries.get(input >> max(@split.input_bits - @split.coarse_bits, 0)) else 0)
  base + @corrections_at(input, @corrections.size)
}

// What the first `count` correction tables add to the sum.
pub spec fn Design.corrections_at(self, input: Int, count: Int) -> Int {
  if count <= 0 or count > @corrections.size { return 0 }
  group = @split.groups[count - 1]
  entries = @corrections[count - 1].entries
  half = 1 << (group.bits - 1)
  row = (input >> max(@split.input_bits - group.row_bits, 0)) << (group.bits - 1)
  column = (input >> group.shift) & (half + half - 1)
  t = if column >= half {
    entries.get(row + column - half) else 0
  } else {
    -(entries.get(row + half - 1 - column) else 0) - 1
  }

  @corrections_at(input, count - 1) + if @subtracts { -t } else { t }
}

// Does what the controller will do before any cap, with only lookups, additions and bit operations.
pub fn Design.output(self, input: Int) -> Int {
  claim result == @exact_output(input)

  @sum(input) >> @split.guard_bits
}

// Returns the finished sum, which still has its guard bits.
pub fn Design.sum(self, input: Int) -> Int {
  claim result == @exact_sum(input)

  var correction = 0
  for index, group in @split.groups {
    invariant @corrections_at(input, index) == if @subtracts { -correction } else { correction }

    entries = @corrections[index].entries
    half = group.row_length()
    row = (input >> (@split.input_bits - group.row_bits)) << (group.bits - 1)
    column = (input >> group.shift) & (2 * half - 1)

    // An entry t stands for t + 1/2, so its mirror image is -t - 1, which is ~t. The coarse entries
    // make up for the halves.
    correction += if column >= half {
      entries[row + column - half]
    } else {
      ~entries[row + half - 1 - column]
    }
  }

  base = @offset + @coarse.entries[input >> @split.cell_bits()]
  if @subtracts { base - correction } else { base + correction }
}
