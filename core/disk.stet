// One disk, which copies one slice at a time for its own antennas. It knows what's wanted and what
// it has copied, and chooses what to copy next.

import ./agenda { Agenda, Run }
import ./protocol { Fate, Order, Outcome, Piece }
import ./request { Ask, Request, Requests, Scope }
import ./timing { Memory }
import ./units { Antenna, Cell, PositiveLength, Sample }

// How far a disk has got with a request. There's nothing more to do for the cells before `next`,
// unless it has set some aside.
type Queue {
  request: Request,
  next: Size = 0,
  // The lowest band of the cells that it has set aside, if there are any.
  aside_band: Size? = none,
} where next <= request.batch.cells.size

// A request's capture and scope.
type QueueKey = (Int, Scope)

fn key_of(ask: Ask) -> QueueKey { (ask.capture, ask.scope) }

// Returns the cell that it has got to, unless it's at its end.
fn Queue.cell(self) -> Cell? { @request.batch.cells.get(@next) }

fn Queue.head(self, key: QueueKey) -> Ask? {
  Ask { capture: key.0, scope: key.1, cell: try @cell(), strength: @request.strength }
}

fn Queue.run_aside(self, key: QueueKey) -> Run? {
  Run { capture: key.0, scope: key.1, strength: @request.strength, lowest_band: try @aside_band }
}

spec fn Queue.is_listed(self, key: QueueKey, agenda: Agenda) -> Bool {
  (if @head(key) is some(head) { agenda.has(head) })
    and if @run_aside(key) is some(run) { agenda.has_aside(run) }
}

type Copying { cell: Cell, order: Order }

pub type Disk {
  pub readonly number: Size,
  pub readonly memory: Memory,
  pub readonly first_antenna: Antenna,
  pub readonly end_antenna: Antenna,
  queues: Map<QueueKey, Queue> = Map(),
  // Every queue's head, and any run that it has set aside. It may also have some that are stale.
  agenda: Agenda = Agenda.new(),
  // The fates of each cell's finished copies. A cell's antennas are copied in order, so the list's
  // size says whose turn it is. That's also what merges requests: whichever asks second finds the
  // cell done.
  pub readonly finished: Map<Cell, List<Fate>> = Map(),
  // Those cells by where they begin, so that forgetting a time doesn't mean looking at them all.
  finished_by_start: Map<Int, List<Cell>> = Map(),
  copying: Copying? = none,
  orders_given: Size = 0,
  // The latest time that it was given.
  pub readonly clock: ProofOnly<Int> = proof_only(0),
}
  // Turns stay within its own antennas, and the copy under way is the next turn of its cell.
  claim @first_antenna < @end_antenna
  claim every _, fates in @finished { @first_antenna + fates.size <= @end_antenna }
  claim if @copying is some(current) {
    current.order.antenna == @first_antenna + finished_count(@finished, current.cell)
      and current.order.antenna < @end_antenna
      and current.order.first_sample == current.cell.first_sample
      and current.order.band == current.cell.band
  }

  // The slice that's being copied isn't overwritten until its order's deadline has passed.
  claim if @copying is some(current) {
    current.order.deadline <= current.cell.first_sample + @memory.timing.buffer_samples
      and (current.cell.first_sample >= @memory.kept_from or current.order.deadline < @clock)
  }

  claim every cell, _ in @finished {
    @finished_by_start.get(cell.first_sample) is some(cells) and cells.has(cell)
  }

  claim every start, cells in @finished_by_start {
    every cell in cells { cell.first_sample == start }
  }

  // No queue has passed a cell that could still be saved, unless it has set a run aside.
  claim every _, queue in @queues {
    queue.aside_band is not none or every i, cell in queue.request.batch.cells {
      i >= queue.next
        or not is_open(@memory, @finished, @end_antenna - @first_antenna, cell, @clock)
    }
  }

  claim every _, queue in @queues { queue.request.is_aligned(@memory.timing.slice_samples) }
  claim every key, queue in @queues { queue.is_listed(key, @agenda) }
  claim @agenda.due_by < @clock + @memory.timing.copy_samples - @memory.timing.slice_samples

  claim every method {
    @number == old @number
      and @first_antenna == old @first_antenna
      and @end_antenna == old @end_antenna
  }

  claim every method except [set_requests] {
    every ask: Ask { @is_asked(ask) == (old self).is_asked(ask) }
  }

  claim every method except [lengthen_memory] { @memory == old @memory }
  claim every method except [finish, forget] { identical(@finished, old @finished) }
  claim every method except [next_order, finish] { @copying == old @copying }

pub spec fn Disk.serves(self, antenna: Int) -> Bool { @first_antenna <= antenna < @end_antenna }

// Returns how a slice's copy ended, if it has had its turn and hasn't been forgotten.
pub spec fn Disk.remembered(self, piece: Piece) -> Fate? {
  fates = try @finished.get(piece.cell)
  turn = piece.antenna - @first_antenna
  if 0 <= turn < fates.size { fates[turn] } else { none }
}

pub spec fn Disk.order_under_way(self) -> Order? { @copying?.order }

pub spec fn Disk.piece_being_copied(self) -> Piece? {
  current = try @copying
  Piece { antenna: current.order.antenna, cell: current.cell }
}

// Returns a slice's fate, going by what the disk remembers.
pub spec fn Disk.fate_of(self, piece: Piece, now: Int) -> Fate {
  if @remembered(piece) is some(fate) { return fate }
  is_in_memory = not is_gone(@memory, piece.cell, now)
  if is_in_memory or @piece_being_copied() == piece { :pending } else { :lost_overwritten }
}

pub spec fn Disk.is_asked(self, ask: Ask) -> Bool {
  @queues.get(key_of(ask)) is some(queue) and ask.is_in(queue.request)
}

pub spec fn Disk.has_turns_left(self, cell: Cell) -> Bool {
  @first_antenna + finished_count(@finished, cell) < @end_antenna
}

// Whether a cell has a slice left to copy that could still be saved, and is recorded by `time`.
pub spec fn Disk.is_waiting(self, cell: Cell, now: Int, time: Int) -> Bool {
  is_open(@memory, @finished, @end_antenna - @first_antenna, cell, now)
    and cell.first_sample + @memory.timing.slice_samples <= time
}

// Whether a stronger slice could be saved, and will be recorded before a copy begun now would end.
pub spec fn Disk.has_stronger(self, strength: Int, now: Int) -> Bool {
  any ask: Ask {
    @is_asked(ask)
      and ask.strength > strength
      and @is_waiting(ask.cell, now, now + @memory.timing.copy_samples - 1)
  }
}

// Whether a cell has been overwritten, or will have been by `time`.
spec fn is_gone(memory: Memory, cell: Cell, time: Int) -> Bool {
  cell.first_sample < memory.kept_from or cell.first_sample < time - memory.timing.buffer_samples
}

spec fn is_past_saving(memory: Memory, cell: Cell, now: Int) -> Bool {
  is_gone(memory, cell, now + memory.timing.copy_samples)
}

// Whether some antenna has yet to have its turn at a cell, and there's still time for it.
spec fn is_open(
  memory: Memory,
  finished: Map<Cell, List<Fate>>,
  antennas: Int,
  cell: Cell,
  now: Int,
) -> Bool {
  finished_count(finished, cell) < antennas and not is_past_saving(memory, cell, now)
}

// Makes a disk for the antennas from `first_antenna` up to `end_antenna`, which isn't included.
pub fn Disk.new(
  number: Size,
  memory: Memory,
  first_antenna: Antenna,
  end_antenna: Antenna,
) -> Disk {
  require first_antenna < end_antenna
  claim every ask: Ask { not result.is_asked(ask) }
  claim result.finished.is_empty() and result.copying is none

  Disk { number, memory, first_antenna, end_antenna }
}

// Keeps what's still in memory for longer. The order that's under way keeps its deadline.
pub fn Disk.lengthen_memory(edit self, buffer_samples: PositiveLength, now: Sample) {
  proved require now >= @clock and buffer_samples >= @memory.timing.buffer_samples
  claim @clock == now and @memory == (old @memory).lengthened(buffer_samples, now)

  @clock = proof_only(now)
  @memory = @memory.lengthened(buffer_samples, now)

  // There may now be time for a cell that a queue has passed, unless it's overwritten.
  for _, edit queue in @queues { queue.go_to(@memory.oldest_sample(now)) }
  list_afresh(edit @agenda, @queues)
}

// Replaces a capture's requests for some of its scopes, and leaves its others alone.
pub fn Disk.set_requests(edit self, capture: Int, requests: Requests) {
  proved require every _, wanted in requests {
    if wanted is some(request) { request.is_aligned(@memory.timing.slice_samples) }
  }

  claim @clock == old @clock
  claim every ask: Ask {
    if ask.capture == capture and requests.get(ask.scope) is some(request) {
      @is_asked(ask) == ask.is_in(request)
    } else {
      @is_asked(ask) == (old self).is_asked(ask)
    }
  }

  for scope, wanted in requests {
    invariant every key: QueueKey {
      if key.0 == capture and requests.get(key.1) is some(request) and not _rest.has(key.1) {
        @queues.get(key)?.request == request
      } else {
        @queues.get(key)?.request == (old @queues).get(key)?.request
      }
    }

    key = (capture, scope)
    if wanted is some(request) {
      queue = Queue { request }
      if queue.head(key) is some(head) { @agenda.add(head) }
      @queues[key] = queue
    } else {
      @queues.swap_remove(key)
    }
  }

  // A stale ask only leaves the agenda when it comes first, which a weak one may never do.
  if @agenda.size() > 3 * @queues.size { list_afresh(edit @agenda, @queues) }
}

fn list_afresh(edit agenda: Agenda, queues: Map<QueueKey, Queue>) {
  claim agenda.due_by == old agenda.due_by
  claim every key, queue in queues { queue.is_listed(key, agenda) }

  agenda.clear()
  for key, queue in queues {
    if queue.head(key) is some(head) { agenda.add(head) }
    if queue.run_aside(key) is some(run) { agenda.set_aside(run) }
  }
}

// Orders the oldest slice of the strongest request. Returns none if the disk is busy, or should
// wait.
pub fn Disk.next_order(edit self, now: Sample) -> Order? {
  proved require now >= @clock
  claim @clock <= now

  // The slice is all recorded, will outlast the copy, and hasn't had its turn.
  claim if result is some(order) {
    order.end_sample == order.first_sample + @memory.timing.slice_samples
      and order.end_sample <= now
      and @serves(order.antenna)
      and @piece_being_copied() is some(piece)
      and order.is_for(piece)
      and not is_past_saving(@memory, piece.cell, now)
      and @remembered(piece) is none
  } else {
    @copying == old @copying
  }

  // It was asked for, and nothing that outranks it wants the disk before the copy is due to end.
  claim if result is some(order) {
    any ask: Ask {
      @is_asked(ask)
        and order.is_for(Piece { antenna: order.antenna, cell: ask.cell })
        and every other: Ask {
          if @is_asked(other)
              and @is_waiting(other.cell, now, now + @memory.timing.copy_samples - 1) {
            not other.outranks(ask)
          }
        }
    }
  }

  // A free disk only leaves a slice waiting for a stronger one that's about to be recorded.
  claim if result is none and @copying is none {
    every ask: Ask {
      if @is_asked(ask) and @is_waiting(ask.cell, now, now) { @has_stronger(ask.strength, now) }
    }
  }

  if @copying is not none { return none }
  cell = (try @choose(now)).cell

  @orders_given += 1
  order = Order {
    disk: @number,
    serial: @orders_given,
    antenna: @first_antenna + finished_count(@finished, cell),
    band: cell.band,
    first_sample: cell.first_sample,
    end_sample: @memory.timing.recorded_at(cell),
    ordered_at: now,
    deadline: @memory.deadline(cell),
  }

  @copying = Copying { cell, order }
  order
}

// Returns what the disk would begin now if it were free, or none if it would wait.
pub fn Disk.choose(edit self, now: Sample) -> Ask? {
  proved require now >= @clock
  claim @clock == now
  claim if result is some(ask) {
    @is_asked(ask) and @is_waiting(ask.cell, now, now) and every other: Ask {
      if @is_asked(other) and @is_waiting(other.cell, now, now + @memory.timing.copy_samples - 1) {
        not other.outranks(ask)
      }
    }
  } else {
    every ask: Ask {
      if @is_asked(ask) and @is_waiting(ask.cell, now, now) { @has_stronger(ask.strength, now) }
    }
  }

  // A slice that will be recorded before a copy could end has its say too. If it wins, the disk
  // waits for it, since a weaker copy would hold it up.
  best = try @most_urgent(now)
  if @memory.timing.recorded_at(best.cell) <= now { best } else { none }
}

pub fn Disk.is_carrying_out(self, order: Order) -> Bool {
  @copying is some(current) and current.order == order
}

pub fn Disk.is_overdue(self, now: Sample) -> Bool {
  @copying is some(current) and now > current.order.deadline
}

pub fn Disk.cell_being_copied(self) -> Cell? {
  claim result == @piece_being_copied()?.cell

  @copying?.cell
}

// Records how an order's copy ended, and returns its slice's fate.
pub fn Disk.finish(
  edit self,
  order: Order,
  outcome: Outcome,
  ended_at: Sample,
  now: Sample,
) -> Fate {
  proved require @is_carrying_out(order)
  claim @clock == old @clock

  // A slice is saved exactly when its copy ended by its order's deadline.
  claim (result == :saved) == (outcome == :copied and ended_at <= order.deadline)

  // The disk is free, and only that slice has a new fate, unless it's to be tried again.
  claim @copying is none
  claim every piece: Piece {
    if order.is_for(piece) and outcome != :try_again {
      @remembered(piece) == result
    } else {
      @remembered(piece) == (old self).remembered(piece)
    }
  }

  cell = (@copying.take() else panic("no copy is under way")).cell
  fate: Fate = match outcome {
    :copied => if ended_at <= order.deadline { :saved } else { :lost_copied_late }
    :failed => :lost_copy_failed
    :try_again => return unsaved_fate(@memory, cell, now)
  }

  edit fates = @finished.get_or_insert(cell, [])
  if fates.is_empty() {
    @finished_by_start.get_or_insert(cell.first_sample, []).push(cell)
  }

  fates.push(fate)
  fate
}

// Appends what has become of a cell at each of this disk's antennas.
pub fn Disk.append_fates(self, edit fates: List<Fate>, cell: Cell, now: Sample) {
  proved require fates.size == @first_antenna
  claim fates.size == @end_antenna and (old fates).is_prefix_of(fates)
  claim every antenna in @first_antenna..@end_antenna {
    fates[antenna] == @fate_of(Piece { antenna, cell }, now)
  }

  end = fates.size + @end_antenna - @first_antenna
  if @finished.get(cell) is some(known) { fates.extend(known) }

  // Even past the deadline, the daemon may yet say that the copy ended in time.
  if @cell_being_copied() == cell { fates.push(:pending) }
  fates.grow_to(end, unsaved_fate(@memory, cell, now))
}

fn unsaved_fate(memory: Memory, cell: Cell, now: Sample) -> Fate {
  if memory.is_overwritten(cell, now) { :lost_overwritten } else { :pending }
}

// Forgets the fates of the cells that begin at these samples. They have to be overwritten, or else
// they might be saved again, if only after the memory is lengthened.
pub fn Disk.forget(edit self, starts: Set<Int>, now: Sample) {
  proved require now >= @clock
  proved require every start in starts { start < @memory.oldest_sample(now) }
  proved require if @cell_being_copied() is some(cell) { not starts.has(cell.first_sample) }
  claim @clock == now
  claim every piece: Piece {
    @remembered(piece)
      == if starts.has(piece.cell.first_sample) { none } else { (old self).remembered(piece) }
  }

  @clock = proof_only(now)
  for start in starts {
    invariant every cell: Cell {
      is_done = starts.has(cell.first_sample) and not _rest.has(cell.first_sample)
      @finished.get(cell) == if is_done { none } else { (old @finished).get(cell) }
    }

    remove_all(edit @finished, @finished_by_start.swap_remove(start) else continue)
  }
}

fn remove_all(edit finished: Map<Cell, List<Fate>>, cells: [Cell]) {
  claim every cell: Cell {
    finished.get(cell) == if cells.has(cell) { none } else { (old finished).get(cell) }
  }

  for cell in cells { finished.swap_remove(cell) }
}

fn finished_count(finished: Map<Cell, List<Fate>>, cell: Cell) -> Size {
  if finished.get(cell) is some(fates) { fates.size } else { 0 }
}

// Returns the strongest and then the oldest cell that can still be saved, of those that will have
// been recorded before a copy begun now would end.
fn Disk.most_urgent(edit self, now: Sample) -> Ask? {
  spec recorded_by = now + (old @memory).timing.copy_samples - 1

  proved require now >= @clock
  claim @clock == now
  claim if result is some(head) { @is_asked(head) and @is_waiting(head.cell, now, recorded_by) }
  claim every ask: Ask {
    if @is_asked(ask) and @is_waiting(ask.cell, now, recorded_by) {
      result is some(head) and not ask.outranks(head)
    }
  }

  @clock = proof_only(now)
  @agenda.move_on(now + @memory.timing.copy_samples - 1 - @memory.timing.slice_samples)
  loop {
    if @take_back_run(now) { continue }
    first = try @agenda.first()
    is_savable = not @memory.is_too_late(first.cell, now)
      and finished_count(@finished, first.cell) < @end_antenna - @first_antenna
    if is_savable and @queues.get(key_of(first))?.head(key_of(first)) == first {
      proof first_outranks_all(self, first, now)
      return first
    }

    @pass_over(first, now)
  }
}

// A queue's open cells are no older than its head, or else than the oldest that its run could have.
proof fn first_outranks_all(owner: Disk, first: Ask, now: Sample) {
  spec due_by = owner.agenda.due_by
  spec savable_from = owner.memory.savable_from(now)

  require owner.clock == now and owner.agenda.first() == first
  require owner.agenda.is_ahead_of_runs(savable_from)

  claim every ask: Ask {
    if owner.is_asked(ask)
        and owner.is_waiting(ask.cell, now, due_by + owner.memory.timing.slice_samples) {
      not ask.outranks(first)
    }
  }
}

// Takes the first ask off the agenda, and moves its queue on if it's still that queue's head.
fn Disk.pass_over(edit self, first: Ask, now: Sample) {
  proved require @agenda.first() == first and @clock == now
  claim @clock == now and @agenda.due_by == old @agenda.due_by

  key = key_of(first)
  var next: Ask? = none
  if edit @queues.get(key) is some(queue) and queue.head(key) == first {
    if @memory.is_too_late(first.cell, now) {
      queue.go_to(@memory.savable_from(now))
      queue.set_aside_run()
      if queue.run_aside(key) is some(run) { @agenda.set_aside(run) }
    } else {
      queue.skip_done(@finished, @end_antenna - @first_antenna)
    }

    next = queue.head(key)
  }

  @agenda.replace_first(next)
}

// Takes back a run that could have a cell to go before the agenda's first, and returns whether
// there was one.
fn Disk.take_back_run(edit self, now: Sample) -> Bool {
  proved require @clock == now
  claim @clock == now and @agenda.due_by == old @agenda.due_by
  claim result or @agenda.is_ahead_of_runs(@memory.savable_from(now))

  savable_from = @memory.savable_from(now)
  run = @agenda.take_aside(savable_from) else return false
  key = (run.capture, run.scope)
  if edit @queues.get(key) is some(queue) and queue.aside_band is not none {
    queue.go_to(savable_from)
    if queue.head(key) is some(head) { @agenda.add(head) }
  }

  true
}

// Goes to the first cell that begins at this sample or later, with none set aside.
fn Queue.go_to(edit self, sample: Int) {
  claim @request == old @request and @aside_band is none
  claim every i, cell in @request.batch.cells { (i < @next) == (cell.first_sample < sample) }

  @next = @request.batch.cells.partition_point(cell => cell.first_sample < sample)
  @aside_band = none
}

// A disk that's behind only has time for the lowest bands of the oldest cells. If hundreds of
// queues tie, it would move each one on for every slice's time that's lost. So it sets aside this
// many of a queue's cells, until it reaches their lowest band. The number changes no answer.
const run_size = 64

fn Queue.set_aside_run(edit self) {
  claim @request == old @request and (@aside_band is not none or @next == old @next)

  run = @request.batch.cells[@next..].first_items(run_size)
  @aside_band = run.min_by(cell => cell.band)?.band
  @next += run.size
}

fn Queue.skip_done(edit self, finished: Map<Cell, List<Fate>>, antennas: Int) {
  claim @request == old @request and @aside_band == old @aside_band
  claim every i, cell in @request.batch.cells {
    if old @next <= i < @next { finished_count(finished, cell) >= antennas }
  }

  while @cell() is some(cell) and finished_count(finished, cell) >= antennas { @next += 1 }
}
