// What the captures ask of the disks.

import ./units { Cell }

// Cells that one capture wants from every antenna, all with the same strength. They're in order
// of time, and every disk shares the one list.
pub type Request {
  pub readonly capture: Int,
  pub readonly strength: Int,
  pub readonly cells: Frozen<List<Cell>>,
}
  claim every i in 0..@cells.size {
    every j in i..@cells.size { @cells[i].first_sample <= @cells[j].first_sample }
  }

pub fn Request.new(capture: Int, strength: Int, cells: [Cell]) -> Request {
  claim result.capture == capture
  claim every ask: Ask {
    result.has(ask) == (ask.capture == capture and ask.strength == strength and cells.has(ask.cell))
  }

  oldest_first = cells.sorted_by(cell => (cell.first_sample, cell.band))
  Request { capture, strength, cells: Frozen.of(oldest_first) }
}

// One cell of a request.
pub data Ask { capture: Int, cell: Cell, strength: Int }

// Whether it's stronger than another, or as strong and older.
pub spec fn Ask.outranks(self, other: Ask) -> Bool {
  @strength > other.strength
    or @strength == other.strength and @cell.first_sample < other.cell.first_sample
}

pub spec fn Request.has(self, ask: Ask) -> Bool {
  @capture == ask.capture and @strength == ask.strength and @cells.has(ask.cell)
}
