// What the captures ask of the disks, and how a wanted cell gets from a capture to an order.
//
// In the capture (asking.stet):
// 1. Each cell that its detections cross has a Need, which comes from the brightest of them.
// 2. The cells that have the same need are a Batch.
// 3. For each batch, it makes a Request, which adds a strength. A capture that's dismissed makes
//    none. One with no strength makes a request for each *pool*, which is all its batches whose
//    needs have one `slice_number`. A request's Scope says which batch or pool it's for.
//
// Whenever a candidate or a source changes some of a capture's requests, the director gives those
// to every disk, in place of the ones with the same scopes.
//
// In each disk (disk.stet and agenda.stet):
// 4. Each request has a Queue, which goes through its cells from oldest to newest.
// 5. The cell that a queue has reached is an Ask, on the disk's Agenda. A queue that has fallen
//    behind also sets aside a Run of cells there, until the disk gets to its lowest band.
// 6. The agenda's most urgent ask becomes an Order, for each of the disk's antennas in turn. If
//    another capture has had that cell copied already, the queue just moves on.

import ./units { Cell, MilliSnr, PositiveLength }

// Why a capture needs a cell: the brightest detection that crosses it, or the first that ties.
pub data Need {
  milli_snr: MilliSnr,
  // The number of the slice in which that detection began. This keeps a long capture's batches
  // small.
  slice_number: Int,
}

// The cells for which a capture has one need, or those of a pool. They're in order of time, and the
// capture and every disk share the one list.
pub type Batch { pub readonly cells: Frozen<List<Cell>> }
  claim every i in 0..@cells.size {
    every j in i..@cells.size { @cells[i].first_sample <= @cells[j].first_sample }
  }

pub fn Batch.new(cells: [Cell]) -> Batch {
  claim every cell: Cell { result.cells.has(cell) == cells.has(cell) }

  var sorted = copy cells
  sorted.sort_by_int(cell => cell.band)
  sorted.sort_by_int(cell => cell.first_sample)
  Batch { cells: Frozen.of(sorted) }
}

// Returns those of its cells that still have this need.
pub fn Batch.trimmed(self, needs: Map<Cell, Need>, need: Need) -> Batch {
  claim every cell: Cell {
    result.cells.has(cell) == (@cells.has(cell) and needs.get(cell) == need)
  }

  Batch { cells: Frozen.of(@cells.filter(cell => needs.get(cell) == need)) }
}

// Which of a capture's cells a request is for: one batch, or one pool. A variant would say that
// more plainly, but it would be a word longer, and the disks hash one of these for every order.
pub type Scope { milli_snr: Int, pub readonly slice_number: Int } where -1 <= milli_snr <= 1 << 48

// The cells that have this need.
pub fn Scope.of_batch(need: Need) -> Scope {
  Scope { milli_snr: need.milli_snr, slice_number: need.slice_number }
}

// The cells of all the needs that have this slice number, whatever their brightness.
pub fn Scope.of_pool(slice_number: Int) -> Scope { Scope { milli_snr: -1, slice_number } }

// Returns a batch's need, or none for a pool.
pub fn Scope.need(self) -> Need? {
  Need { milli_snr: try MilliSnr.of(@milli_snr), slice_number: @slice_number }
}

pub spec fn Scope.includes(self, need: Need) -> Bool {
  self == Scope.of_batch(need) or self == Scope.of_pool(need.slice_number)
}

pub spec fn Scope.includes_any(self, needs: Set<Need>) -> Bool {
  any need in needs { @includes(need) }
}

// Returns each scope under which these needs' cells could be asked for.
pub fn scopes_of(needs: Set<Need>) -> Set<Scope> {
  claim every scope: Scope { result.has(scope) == scope.includes_any(needs) }

  var scopes = Set.of(needs.map(need => Scope.of_batch(need)))
  scopes.extend(needs.map(need => Scope.of_pool(need.slice_number)))
  scopes
}

// Cells that are wanted from every antenna, and how strongly.
pub data Request { strength: Int, batch: Batch }

// Whether each of its cells begins at a multiple of the slice's length.
pub spec fn Request.is_aligned(self, slice: PositiveLength) -> Bool {
  every cell in @batch.cells { cell.first_sample % slice == 0 }
}

// A capture's requests, by their scopes. One that's none is withdrawn.
pub type Requests = Map<Scope, Request?>

// One cell of a request.
pub data Ask { capture: Int, scope: Scope, cell: Cell, strength: Int }

// Whether it's stronger than another, or as strong and older.
pub spec fn Ask.outranks(self, other: Ask) -> Bool {
  @strength > other.strength
    or @strength == other.strength and @cell.first_sample < other.cell.first_sample
}

// Whether it's part of the request for its capture and its scope.
pub spec fn Ask.is_in(self, request: Request?) -> Bool {
  request is some(made) and made.strength == @strength and made.batch.cells.has(@cell)
}
