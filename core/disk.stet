// One disk, which copies one slice at a time for its own antennas. It knows what's wanted and what
// it has copied, and chooses what to copy next.

import ./timing { Timing }
import ./units { Antenna, Cell, Sample }

// Cells that one capture wants from every antenna, all with the same strength, oldest first.
pub data Request { capture: Int, strength: Int, cells: Frozen<List<Cell>> }

// Tells the daemon to copy one slice.
pub data Order {
  disk: Int,
  // Counts the disk's orders, so that a retry differs from the order that it repeats.
  serial: Int,
  antenna: Int,
  band: Int,
  // The samples from `first_sample` up to `end_sample`, which isn't included.
  first_sample: Int,
  end_sample: Int,
  ordered_at: Int,
  // The copy is whole if it ends at this time or before.
  deadline: Int,
}

// How a copy ended.
pub type Outcome =
  // It's on the disk.
  | copied
  // Nothing was kept, and the slice may be ordered again.
  | try_again
  // Nothing was kept, and there's no point in trying again.
  | failed

// What became of a slice.
pub type Fate =
  | saved
  // It's being copied, or hasn't been overwritten yet.
  | pending
  // It was overwritten with no copy made.
  | lost_overwritten
  // It was overwritten while it was being copied, so the copy can't be trusted.
  | lost_copied_late
  | lost_copy_failed

// How far a disk has got with a request. There's nothing more to do for the cells before `next`.
type Queue { request: Request, next: Size = 0 }

// The cell that a queue would have copied next.
type Head { cell: Cell, strength: Int }

type Copying { cell: Cell, order: Order }

pub type Disk {
  number: Size,
  timing: Timing,
  pub readonly first_antenna: Antenna,
  pub readonly end_antenna: Antenna,
  // Strongest first.
  queues: List<Queue> = [],
  // The fates of each cell's finished copies. A cell's antennas are copied in order, so the list's
  // size says whose turn it is. That's also what merges requests: whichever asks second finds the
  // cell done.
  finished: Map<Cell, List<Fate>> = Map(),
  copying: Copying? = none,
  orders_given: Size = 0,
}

// Makes a disk for the antennas from `first_antenna` up to `end_antenna`, which isn't included.
pub fn Disk.new(
  number: Size,
  timing: Timing,
  first_antenna: Antenna,
  end_antenna: Antenna,
) -> Disk {
  Disk { number, timing, first_antenna, end_antenna }
}

// Replaces all that a capture has asked for.
pub fn Disk.set_requests(edit self, capture: Int, requests: [Request]) {
  @queues.retain(queue => queue.request.capture != capture)
  for request in requests { @queues.push(Queue { request }) }
  @queues.sort_with((a, b) => a.request.strength > b.request.strength)
}

// Orders the oldest slice of the strongest request. Returns none if the disk is busy, or should
// wait.
pub fn Disk.next_order(edit self, now: Sample) -> Order? {
  if @copying is not none { return none }

  // A slice that will be recorded before a copy could end has its say too. If it wins, the disk
  // waits for it, since a weaker copy would hold it up.
  cell = (try @most_urgent(now, now + @timing.copy_samples - 1)).cell
  if @timing.recorded_at(cell) > now { return none }

  @orders_given += 1
  order = Order {
    disk: @number,
    serial: @orders_given,
    antenna: @first_antenna + finished_count(@finished, cell),
    band: cell.band,
    first_sample: cell.first_sample,
    end_sample: @timing.recorded_at(cell),
    ordered_at: now,
    deadline: @timing.deadline(cell),
  }

  @copying = Copying { cell, order }
  order
}

// Returns whether a slice could be saved now that's stronger than a cell, or as strong and older.
// The cell's strength is none if nothing wants it any more.
pub fn Disk.has_more_urgent(edit self, cell: Cell, strength: Int?, now: Sample) -> Bool {
  waiting = @most_urgent(now, now) else return false
  own = strength else return true
  waiting.strength > own
    or waiting.strength == own and waiting.cell.first_sample < cell.first_sample
}

pub fn Disk.is_carrying_out(self, order: Order) -> Bool {
  @copying is some(current) and current.order == order
}

pub fn Disk.cell_being_copied(self) -> Cell? { @copying?.cell }

// Records how the copy that's under way ended, and returns its slice's fate.
pub fn Disk.finish(edit self, outcome: Outcome, ended_at: Sample, now: Sample) -> Fate {
  cell = (@copying.take() else panic("no copy is under way")).cell
  fate: Fate = match outcome {
    :copied => if ended_at <= @timing.deadline(cell) { :saved } else { :lost_copied_late }
    :failed => :lost_copy_failed
    :try_again => return unsaved_fate(@timing, cell, now)
  }

  @finished.get_or_insert(cell, []).push(fate)
  fate
}

// Appends what has become of a cell at each of this disk's antennas.
pub fn Disk.append_fates(self, edit fates: List<Fate>, cell: Cell, now: Sample) {
  end = fates.size + @end_antenna - @first_antenna
  if @finished.get(cell) is some(known) { fates.extend(known) }

  // Even past the deadline, the daemon may yet say that the copy ended in time.
  if @cell_being_copied() == cell { fates.push(:pending) }
  fates.grow_to(end, unsaved_fate(@timing, cell, now))
}

fn unsaved_fate(timing: Timing, cell: Cell, now: Sample) -> Fate {
  if now > timing.deadline(cell) { :lost_overwritten } else { :pending }
}

// Forgets the fates of the cells that end by `horizon`. It keeps any that could still be ordered,
// or else they might be saved again.
pub fn Disk.forget(edit self, horizon: Int, now: Sample) {
  current = @cell_being_copied()
  @finished.retain((cell, _) => {
    @timing.recorded_at(cell) > horizon or not @timing.is_too_late(cell, now) or current == cell
  })
}

fn finished_count(finished: Map<Cell, List<Fate>>, cell: Cell) -> Size {
  if finished.get(cell) is some(fates) { fates.size } else { 0 }
}

// Returns the strongest and then the oldest cell that can still be saved, of those that will have
// been recorded at the time `recorded_by`.
fn Disk.most_urgent(edit self, now: Sample, recorded_by: Int) -> Head? {
  antennas = @end_antenna - @first_antenna
  var best: Head? = none
  for edit queue in @queues {
    if best is some(rival) and rival.strength > queue.request.strength { break }

    while queue.request.cells.get(queue.next) is some(cell) {
      if @timing.recorded_at(cell) > recorded_by { break }
      if not @timing.is_too_late(cell, now) and finished_count(@finished, cell) < antennas {
        head = Head { cell, strength: queue.request.strength }
        if best is none or best is some(rival) and head.goes_before(rival) { best = head }
        break
      }

      queue.next += 1
    }
  }

  best
}

fn Head.goes_before(self, other: Head) -> Bool {
  if @strength != other.strength { return @strength > other.strength }
  (@cell.first_sample, @cell.band) < (other.cell.first_sample, other.cell.band)
}
