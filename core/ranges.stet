// Lists what became of a capture's slices.

import ./disk { Disk }
import ./protocol { Fate, Piece }
import ./timing { Timing }
import ./units { Cell, Sample, covers }

// One band's samples from `first_sample` up to `end_sample`, which isn't included.
pub data Range {
  band: Int,
  first_sample: Int,
  end_sample: Int,
  // What became of those samples at each antenna, by the antenna's number.
  fates: List<Fate>,
}

// Returns the fate of these cells at every antenna. Neighbors with the same fates share a range.
pub fn of_cells(cells: [Cell], disks: [Disk], timing: Timing, now: Sample) -> List<Range> {
  proved require are_in_antenna_order(disks)
  proved require every i in 0..cells.size {
    every j in 0..i {
      is_before(
        cells[j].band,
        cells[j].first_sample + timing.slice_samples,
        cells[i].band,
        cells[i].first_sample,
      )
    }
  }

  claim lists_exactly(result, cells, timing.slice_samples)
  claim every range in result {
    every cell in cells {
      if range.overlaps(cell, timing.slice_samples) { are_fates_of(range.fates, cell, disks, now) }
    }
  }

  var ranges = List<Range>()
  for at, cell in cells {
    invariant if at == 0 {
      ranges.is_empty()
    } else {
      ranges.last() is some(last)
        and last.band == cells[at - 1].band
        and last.end_sample == cells[at - 1].first_sample + timing.slice_samples
    }

    Cell { band, first_sample } = cell
    fates = fates_of(cell, disks, now)
    add(edit ranges, Range { band, first_sample, end_sample: timing.recorded_at(cell), fates })
  }

  ranges
}

fn fates_of(cell: Cell, disks: [Disk], now: Sample) -> List<Fate> {
  proved require are_in_antenna_order(disks)
  claim are_fates_of(result, cell, disks, now)

  var fates = List<Fate>()
  for owner in disks { owner.append_fates(edit fates, cell, now) }

  fates
}

// Adds a range, as part of the last one if it carries on from there.
fn add(edit ranges: List<Range>, take next: Range) {
  if edit ranges.last() is some(last) and last.is_continued_by(next) {
    last.end_sample = next.end_sample
  } else {
    ranges.push(next)
  }
}

fn Range.is_continued_by(self, next: Range) -> Bool {
  @band == next.band and @end_sample == next.first_sample and @fates == next.fates
}

// Whether the ranges have each sample of the cells once, and no others.
pub spec fn lists_exactly(ranges: [Range], cells: [Cell], slice: Int) -> Bool {
  (every cell in cells {
    any range in ranges {
      range.band == cell.band
        and range.first_sample <= cell.first_sample
        and cell.first_sample + slice <= range.end_sample
    }
  })
    and (every range in ranges {
      0 <= range.first_sample < range.end_sample
        and covers(cells, range.band, range.first_sample, range.end_sample, slice)
    })
    and every i in 0..ranges.size {
      every j in 0..i {
        is_before(ranges[j].band, ranges[j].end_sample, ranges[i].band, ranges[i].first_sample)
      }
    }
}

pub spec fn Range.overlaps(self, cell: Cell, slice: Int) -> Bool {
  @band == cell.band and @first_sample - slice < cell.first_sample < @end_sample
}

// Whether every antenna has a fate, which is the one that its disk gives it.
pub spec fn are_fates_of(fates: [Fate], cell: Cell, disks: [Disk], now: Int) -> Bool {
  disks.last() is some(last) and fates.size == last.end_antenna and every antenna, fate in fates {
    any owner in disks {
      owner.serves(antenna) and fate == owner.fate_of(Piece { antenna, cell }, now)
    }
  }
}

pub spec fn is_before(band: Int, end: Int, other_band: Int, other_first: Int) -> Bool {
  band < other_band or band == other_band and end <= other_first
}

// Whether the disks share out the antennas from 0, with no gaps.
pub spec fn are_in_antenna_order(disks: [Disk]) -> Bool {
  disks.size > 0
    and disks[0].first_antenna == 0
    and every i in 1..disks.size { disks[i].first_antenna == disks[i - 1].end_antenna }
}
