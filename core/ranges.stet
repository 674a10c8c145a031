// Lists what became of a capture's slices.

import ./disk { Disk, Fate }
import ./timing { Timing }
import ./units { Cell, Sample }

// One band's samples from `first_sample` up to `end_sample`, which isn't included.
pub data Range {
  band: Int,
  first_sample: Int,
  end_sample: Int,
  // What became of those samples at each antenna, by the antenna's number.
  fates: List<Fate>,
}

// Returns the fate of these cells at every antenna. Neighbors with the same fates share a range.
pub fn of_cells(cells: [Cell], disks: [Disk], timing: Timing, now: Sample) -> List<Range> {
  var ranges = List<Range>()
  for cell in cells {
    var fates = List<Fate>()
    for owner in disks { owner.append_fates(edit fates, cell, now) }

    Cell { band, first_sample } = cell
    add(edit ranges, Range { band, first_sample, end_sample: timing.recorded_at(cell), fates })
  }

  ranges
}

// Adds a range, as part of the last one if it carries on from there.
fn add(edit ranges: List<Range>, take next: Range) {
  if edit ranges.last() is some(last) and last.is_continued_by(next) {
    last.end_sample = next.end_sample
  } else {
    ranges.push(next)
  }
}

fn Range.is_continued_by(self, next: Range) -> Bool {
  @band == next.band and @end_sample == next.first_sample and @fates == next.fates
}
