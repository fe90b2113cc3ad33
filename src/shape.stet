// The shape of a function: its slope, where that's steepest, and where it bends most.
//
// All of this comes from rough values in floats. It guides the search, but never judges an output.
import parallel
import ./design { BitCount, Group, GuardBits }
import ./target { InputBits, Target }

pub type Shape {
  estimates: List<F64>,                  // one for each input
  steepest_rows: List<List<List<Int>>>,  // as `map_groups` lays them out
  sharpest_cells: List<Int>,             // by the number of coarse bits
}
  claim every row_bits, by_bits in @steepest_rows {
    every by_shift in by_bits {
      every row in by_shift { 0 <= row < 1 << row_bits }
    }
  }
  claim every coarse_bits, cell in @sharpest_cells { 0 <= cell < 1 << coarse_bits }

pub fn Shape.new(target: Target) -> Shape {
  input_bits = target.input_bits
  estimates = parallel.filled_by(target.input_count(), input => target.estimate(input))
  match target.function {
    // A formula is steepest at one of its ends, and bends most at one.
    :formula(formula) => Shape {
      steepest_rows: map_groups(input_bits, group => steeper_end_row(estimates, group)),
      sharpest_cells: List.filled_by(input_bits + 1, coarse_bits => {
        if formula.bends_most_at_end { (1 << coarse_bits) - 1 } else { 0 }
      }),
      estimates,
    }

    // A curve may do either anywhere. Looking takes about four slopes for each input.
    :curve(_) => Shape {
      steepest_rows: map_groups(input_bits, group => find_steepest_row(estimates, group)),
      sharpest_cells: List.filled_by(input_bits + 1, coarse_bits => {
        find_sharpest_cell(estimates, coarse_bits)
      }),
      estimates,
    }
  }
}

// Returns how far the sum should move for each step of the group, ignoring the sign.
pub fn Shape.slope(self, group: Group, guard_bits: GuardBits, row: Int) -> F64 {
  row_slope(@estimates, group, guard_bits, row)
}

pub fn Shape.steepest_row(self, group: Group) -> Int {
  claim 0 <= result < 1 << group.row_bits

  @steepest_rows[group.row_bits][group.bits - 1][group.shift]
}

// Returns the cell to try at that step. Cells are tried from the one that bends most, since a split
// that's going to fail usually fails there. Those that share its top bits, and so its rows, come
// next.
pub fn Shape.cell_at(self, coarse_bits: BitCount, step: Int) -> Int {
  claim if 0 <= step < 1 << coarse_bits { 0 <= result < 1 << coarse_bits }

  @sharpest_cells[coarse_bits] ^ step
}

// Returns the step at which the cell is tried.
pub fn Shape.step_for(self, coarse_bits: BitCount, cell: Int) -> Int {
  claim @cell_at(coarse_bits, result) == cell
  claim if 0 <= cell < 1 << coarse_bits { 0 <= result < 1 << coarse_bits }

  @sharpest_cells[coarse_bits] ^ cell
}

// Returns a row for every group that the input has room for, by its row bits, then its bits less
// one, and then its shift.
fn map_groups(input_bits: InputBits, row_for: fn(Group) -> Int) -> List<List<List<Int>>> {
  List.filled_by(input_bits, row_bits => {
    free_bits = input_bits - row_bits
    List.filled_by(free_bits, extra_bits => {
      List.filled_by(free_bits - extra_bits, shift => {
        row_for(Group { bits: 1 + extra_bits, shift, row_bits })
      })
    })
  })
}

// This is the mean of the slopes at the two ends of the row's inputs, so it's equally wrong at
// both.
fn row_slope(estimates: [F64], group: Group, guard_bits: GuardBits, row: Int) -> F64 {
  row_inputs = estimates.size >> group.row_bits
  steps = (1 << group.bits) - 1
  distance = steps << group.shift
  left = row * row_inputs
  right = left + row_inputs - (1 << (group.bits + group.shift))
  rise = (estimates[left + distance] - estimates[left])
    + (estimates[right + distance] - estimates[right])
  rise.abs() * F64(1 << guard_bits) / F64(2 * steps)
}

// Returns the first row or the last, whichever is steeper.
fn steeper_end_row(estimates: [F64], group: Group) -> Int {
  last = (1 << group.row_bits) - 1
  if row_slope(estimates, group, 0, 0) > row_slope(estimates, group, 0, last) { 0 } else { last }
}

fn find_steepest_row(estimates: [F64], group: Group) -> Int {
  slopes = List.filled_by(1 << group.row_bits, row => row_slope(estimates, group, 0, row))
  slopes.find_max_by(slope => slope) else panic("a table has a row")
}

// Returns the cell whose middle is furthest from the line between its ends. A corner shows in that
// however near it is to one of those ends.
fn find_sharpest_cell(estimates: [F64], coarse_bits: BitCount) -> Int {
  size = estimates.size >> coarse_bits
  bends = List.filled_by(1 << coarse_bits, cell => {
    values = estimates[cell * size..(cell + 1) * size]
    ((values[0] + values[size - 1]) - (values[(size - 1) / 2] + values[size / 2])).abs()
  })

  bends.find_max_by(bend => bend) else panic("a split has a cell")
}
