// What the captures ask of the disks.

import ./units { Cell, MilliSnr, PositiveLength }

// Why a capture needs a cell: the brightest detection that crosses it, or the first that ties.
pub data Need {
  milli_snr: MilliSnr,
  // The number of the slice in which that detection began. This keeps a long capture's batches
  // small.
  slice_number: Int,
}

// Returns the need under which a capture with no strength asks for this one's cells. All its
// batches tie, and a disk has to merge those that tie as it goes, so it asks for a slice's batches
// as one.
pub fn Need.pooled(self) -> Need { Need { ..self, milli_snr: 0 } }

// The cells for which a capture has one need. They're in order of time, and the capture and every
// disk share the one list.
pub type Batch { pub readonly cells: Frozen<List<Cell>> }
  claim every i in 0..@cells.size {
    every j in i..@cells.size { @cells[i].first_sample <= @cells[j].first_sample }
  }

pub fn Batch.new(cells: [Cell]) -> Batch {
  claim every cell: Cell { result.cells.has(cell) == cells.has(cell) }

  var sorted = copy cells
  sorted.sort_by_int(cell => cell.band)
  sorted.sort_by_int(cell => cell.first_sample)
  Batch { cells: Frozen.of(sorted) }
}

// Returns those of its cells that still have this need.
pub fn Batch.trimmed(self, needs: Map<Cell, Need>, need: Need) -> Batch {
  claim every cell: Cell {
    result.cells.has(cell) == (@cells.has(cell) and needs.get(cell) == need)
  }

  Batch { cells: Frozen.of(@cells.filter(cell => needs.get(cell) == need)) }
}

// A batch that's wanted from every antenna.
pub data Request { strength: Int, batch: Batch }

// Whether each of its cells begins at a multiple of the slice's length.
pub spec fn Request.is_aligned(self, slice: PositiveLength) -> Bool {
  every cell in @batch.cells { cell.first_sample % slice == 0 }
}

// A capture's requests, by their needs. One that's none is withdrawn.
pub type Requests = Map<Need, Request?>

// One cell of a request.
pub data Ask { capture: Int, need: Need, cell: Cell, strength: Int }

// Whether it's stronger than another, or as strong and older.
pub spec fn Ask.outranks(self, other: Ask) -> Bool {
  @strength > other.strength
    or @strength == other.strength and @cell.first_sample < other.cell.first_sample
}

// Whether it's part of the request for its capture and its need.
pub spec fn Ask.is_in(self, request: Request?) -> Bool {
  request is some(made) and made.strength == @strength and made.batch.cells.has(@cell)
}

// Whether it's asked under one of these needs, or one's pool.
pub spec fn Ask.is_about(self, needs: Set<Need>) -> Bool {
  any need in needs { @need == need or @need == need.pooled() }
}
