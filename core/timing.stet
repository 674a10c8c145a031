// When a slice can be copied: after its last sample is recorded, and before its first is
// overwritten.

import ./units { Cell, PositiveLength, Sample }

pub data Timing {
  // How many of its latest samples an antenna remembers, in each band.
  buffer_samples: PositiveLength,
  // The length of a slice. Slices begin at its multiples.
  slice_samples: PositiveLength,
  // The longest that a disk should take to copy one slice.
  copy_samples: PositiveLength,
} where slice_samples + copy_samples <= buffer_samples, "no slice could be copied in time"

// Returns the time at which all of a cell has been recorded.
pub fn Timing.recorded_at(self, cell: Cell) -> Int { cell.first_sample + @slice_samples }

// Returns the last time at which all of a cell is still in memory.
pub fn Timing.deadline(self, cell: Cell) -> Int { cell.first_sample + @buffer_samples }

// Returns whether a copy that began now could still be running when the cell is overwritten.
pub fn Timing.is_too_late(self, cell: Cell, now: Sample) -> Bool {
  now + @copy_samples > @deadline(cell)
}
