// One event, and the cells that it needs saved.

import ./disk { Request }
import ./dispersion { Pulse }
import ./units { Cell, MilliSnr }

// A candidate whose numbers have been checked.
pub data Detection { pulse: Pulse, milli_snr: MilliSnr, beam: Int }

pub type Capture {
  pub readonly id: Int,
  pub readonly lead: Detection,
  // For each cell, the brightest detection that needs it.
  needs: Map<Cell, MilliSnr>,
}

pub fn Capture.new(id: Int, detection: Detection, cells: [Cell]) -> Capture {
  Capture { id, lead: detection, needs: Map.of(cells, cell => (cell, detection.milli_snr)) }
}

// Returns what the capture asks of every disk.
pub fn Capture.requests(self) -> List<Request> {
  var by_strength = Map<Int, List<Cell>>()
  for cell, milli_snr in @needs { by_strength.get_or_insert(milli_snr, []).push(cell) }

  by_strength.map((strength, cells) => Request {
    capture: @id,
    strength,
    cells: Frozen.of(cells.sorted_by(cell => (cell.first_sample, cell.band))),
  })
}

// Returns the cells that it needs, by band and then by time.
pub fn Capture.cells(self) -> List<Cell> {
  @needs.keys().sorted_by(cell => (cell.band, cell.first_sample))
}
