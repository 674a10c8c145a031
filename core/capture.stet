// One event, and the cells that it needs saved.

import ./disk { Request }
import ./dispersion { Pulse }
import ./units { Cell, Length, MilliDm, MilliSnr }

// A candidate whose numbers have been checked.
pub data Detection { pulse: Pulse, milli_snr: MilliSnr, beam: Int }

// How close a candidate has to be to a capture's brightest one, to count as the same event.
pub data Grouping { max_sample_gap: Length, max_milli_dm_gap: MilliDm }

pub type Capture {
  pub readonly id: Int,
  // The brightest detection, or the first of those that tie.
  pub readonly lead: Detection,
  pub readonly detections: Size = 0,
  // For each cell, the brightest detection that needs it. A faint detection's cells stay faint, so
  // that joining a bright one doesn't let it compete with that one's own.
  needs: Map<Cell, MilliSnr> = Map(),
}

// Makes an empty capture, for a detection that's about to be added.
pub fn Capture.new(id: Int, lead: Detection) -> Capture { Capture { id, lead } }

// Returns the position of the capture that a pulse belongs to. If several are close enough, that's
// the nearest in time, and then the first.
pub fn find_event(captures: [Capture], pulse: Pulse, grouping: Grouping) -> Int? {
  var nearest: Int? = none, nearest_gap = grouping.max_sample_gap + 1
  for at, other in captures {
    gap = (other.lead.pulse.sample - pulse.sample).abs()
    dm_gap = (other.lead.pulse.milli_dm - pulse.milli_dm).abs()
    if gap < nearest_gap and dm_gap <= grouping.max_milli_dm_gap {
      (nearest, nearest_gap) = (at, gap)
    }
  }

  nearest
}

// Adds a detection and the cells that it needs. Returns whether that changes the requests.
pub fn Capture.add(edit self, detection: Detection, cells: [Cell]) -> Bool {
  @detections += 1
  if detection.milli_snr > @lead.milli_snr { @lead = detection }

  var needs_more = false
  for cell in cells {
    if @needs.get(cell) is some(known) and known >= detection.milli_snr { continue }
    @needs[cell] = detection.milli_snr
    needs_more = true
  }

  needs_more
}

// Returns what the capture asks of every disk.
pub fn Capture.requests(self) -> List<Request> {
  var by_strength = Map<Int, List<Cell>>()
  for cell, milli_snr in @needs { by_strength.get_or_insert(milli_snr, []).push(cell) }

  by_strength.map((strength, cells) => Request {
    capture: @id,
    strength,
    cells: Frozen.of(cells.sorted_by(cell => (cell.first_sample, cell.band))),
  })
}

// Returns the cells that it needs, by band and then by time.
pub fn Capture.cells(self) -> List<Cell> {
  @needs.keys().sorted_by(cell => (cell.band, cell.first_sample))
}
