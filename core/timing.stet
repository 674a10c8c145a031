// When a slice can be copied: after its last sample is recorded, and before its first is
// overwritten.

import ./units { Cell, PositiveLength, Sample }

pub data Timing {
  // How many of its latest samples an antenna remembers, in each band.
  buffer_samples: PositiveLength,
  // The length of a slice. Slices begin at its multiples.
  slice_samples: PositiveLength,
  // The longest that a disk should take to copy one slice.
  copy_samples: PositiveLength,
} where slice_samples + copy_samples <= buffer_samples, "no slice could be copied in time"

// Returns the time at which all of a cell has been recorded.
pub fn Timing.recorded_at(self, cell: Cell) -> Int { cell.first_sample + @slice_samples }

// What the antennas hold. Its timing has the memory's present length.
pub data Memory {
  timing: Timing,
  // The samples before this were already overwritten when the memory was last lengthened.
  kept_from: Sample = 0,
}

// Returns the oldest sample that's still in memory.
pub fn Memory.oldest_sample(self, now: Sample) -> Sample {
  max(@kept_from, now - @timing.buffer_samples)
}

pub fn Memory.is_overwritten(self, cell: Cell, now: Sample) -> Bool {
  cell.first_sample < @oldest_sample(now)
}

// Returns the last time at which all of a cell is still in memory, unless it's already overwritten.
pub fn Memory.deadline(self, cell: Cell) -> Int { cell.first_sample + @timing.buffer_samples }

// Returns whether a copy that began now could still be running when the cell is overwritten.
pub fn Memory.is_too_late(self, cell: Cell, now: Sample) -> Bool {
  @is_overwritten(cell, now) or now + @timing.copy_samples > @deadline(cell)
}

// Returns the sample from which cells aren't too late to copy.
pub fn Memory.savable_from(self, now: Sample) -> Int {
  claim every cell: Cell {
    if cell.first_sample % @timing.slice_samples == 0 {
      @is_too_late(cell, now) == (cell.first_sample < result)
    }
  }

  max(@kept_from, now + @timing.copy_samples - @timing.buffer_samples)
    .round_up(@timing.slice_samples)
}

// Returns the memory with a new length from now on. That can't bring back what's been overwritten.
pub fn Memory.lengthened(self, buffer_samples: PositiveLength, now: Sample) -> Memory {
  proved require buffer_samples >= @timing.buffer_samples

  Memory { timing: Timing { ..@timing, buffer_samples }, kept_from: @oldest_sample(now) }
}
