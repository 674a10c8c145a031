// Lists what became of a capture's slices.

import ./disk { Disk, Fate }
import ./timing { Timing }
import ./units { Cell, Sample }

// A run of slices with one fate. It has the samples from `first_sample` up to `end_sample`, which
// isn't included.
pub data Range { antenna: Int, band: Int, first_sample: Int, end_sample: Int, fate: Fate }

// Returns the fate of these cells at every antenna. They have to be in order of band and then time.
pub fn of_cells(cells: [Cell], disks: [Disk], timing: Timing, now: Sample) -> List<Range> {
  var ranges = List<Range>()
  for owner in disks {
    for antenna in owner.first_antenna..owner.end_antenna {
      for cell in cells {
        add(edit ranges, Range {
          antenna,
          band: cell.band,
          first_sample: cell.first_sample,
          end_sample: timing.recorded_at(cell),
          fate: owner.fate(antenna, cell, now),
        })
      }
    }
  }

  ranges
}

// Adds a range, as part of the last one if it carries on from there.
fn add(edit ranges: List<Range>, next: Range) {
  if edit ranges.last() is some(last) and last.is_continued_by(next) {
    last.end_sample = next.end_sample
  } else {
    ranges.push(next)
  }
}

fn Range.is_continued_by(self, next: Range) -> Bool {
  @antenna == next.antenna
    and @band == next.band
    and @end_sample == next.first_sample
    and @fate == next.fate
}
