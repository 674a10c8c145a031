// Keeps a disk's asks in order of urgency, so that finding the first doesn't mean looking at all.

import ./request { Ask, Scope }

// Some of a request's cells that a disk has set aside, until it reaches the lowest of their bands.
pub data Run { capture: Int, scope: Scope, strength: Int, lowest_band: Size }

pub type Agenda {
  // An ask is due if its cell begins by this sample. It only moves on.
  pub readonly due_by: Int = Int.min_value(),
  due: Heap<Ask> = Heap(),
  later: Heap<Ask> = Heap(),
  aside: Heap<Run> = Heap(),
}
  claim is_heap(@due.items(), goes_before) and is_heap(@later.items(), is_older)
  claim is_heap(@aside.items(), is_stronger_or_lower)
  claim every ask in @due.items() { ask.cell.first_sample <= @due_by }
  claim every ask in @later.items() { ask.cell.first_sample > @due_by }
  claim every method except [move_on] { @due_by == old @due_by }
  claim every method except [clear, set_aside, take_aside] { identical(@aside, old @aside) }
  claim every method except [clear, add, move_on, replace_first] {
    identical(@due, old @due) and identical(@later, old @later)
  }

pub spec fn Agenda.has(self, ask: Ask) -> Bool { @due.items().has(ask) or @later.items().has(ask) }

pub spec fn Agenda.has_aside(self, run: Run) -> Bool { @aside.items().has(run) }

pub fn Agenda.new() -> Agenda {
  claim result.due_by == Int.min_value()

  Agenda {}
}

pub fn Agenda.size(self) -> Int { @due.size + @later.size + @aside.size }

pub fn Agenda.clear(edit self) {
  @due.clear()
  @later.clear()
  @aside.clear()
}

pub fn Agenda.add(edit self, ask: Ask) {
  claim @has(ask) and every other: Ask {
    if (old self).has(other) { @has(other) }
  }

  if ask.cell.first_sample <= @due_by {
    @due.push(ask, goes_before)
  } else {
    @later.push(ask, is_older)
  }
}

pub fn Agenda.move_on(edit self, due_by: Int) {
  proved require due_by >= @due_by
  claim @due_by == due_by and every ask: Ask {
    if (old self).has(ask) { @has(ask) }
  }

  @due_by = due_by
  while @later.peek() is some(oldest) and oldest.cell.first_sample <= due_by {
    @due.push(oldest, goes_before)
    @later.pop(is_older)
  }
}

// Returns the strongest ask that's due, then the oldest, and then the one in the lowest band.
pub fn Agenda.first(self) -> Ask? {
  claim if result is some(first) { first.cell.first_sample <= @due_by }
  claim every ask: Ask {
    if @has(ask) and ask.cell.first_sample <= @due_by {
      result is some(first) and not ask.outranks(first)
    }
  }

  copy try @due.peek()
}

// Takes off the first ask, and adds the one that follows it, if there is one.
pub fn Agenda.replace_first(edit self, next: Ask?) {
  require @first() is not none
  claim if next is some(ask) { @has(ask) }
  claim every ask: Ask {
    if (old self).has(ask) { @has(ask) or (old self).first() == ask }
  }

  if next is some(ask) and ask.cell.first_sample <= @due_by {
    @due.replace_first(ask, goes_before)
  } else {
    @due.pop(goes_before)
    if next is some(ask) { @later.push(ask, is_older) }
  }
}

pub fn Agenda.set_aside(edit self, run: Run) {
  claim @has_aside(run) and every other: Run {
    if (old self).has_aside(other) { @has_aside(other) }
  }

  @aside.push(run, is_stronger_or_lower)
}

// Takes back a run that was set aside, if it could have a cell that goes before the first ask. No
// cell that begins before `savable_from` counts.
pub fn Agenda.take_aside(edit self, savable_from: Int) -> Run? {
  claim every run: Run {
    if (old self).has_aside(run) { @has_aside(run) or result == run }
  }

  claim result is not none or @is_ahead_of_runs(savable_from)

  rival = try @aside.peek()
  if @first() is some(first)
      and (rival.strength, first.cell.first_sample, first.cell.band)
        < (first.strength, savable_from, rival.lowest_band) {
    return none
  }

  @aside.pop(is_stronger_or_lower)
}

// Whether the first is stronger than each run that's set aside, or as strong and among the oldest.
pub spec fn Agenda.is_ahead_of_runs(self, savable_from: Int) -> Bool {
  every run in @aside.items() {
    @first() is some(first)
      and (first.strength > run.strength
        or first.strength == run.strength and first.cell.first_sample <= savable_from)
  }
}

fn goes_before(a: Ask, b: Ask) -> Bool {
  if a.strength != b.strength { return a.strength > b.strength }
  (a.cell.first_sample, a.cell.band) < (b.cell.first_sample, b.cell.band)
}

fn is_older(a: Ask, b: Ask) -> Bool { a.cell.first_sample < b.cell.first_sample }

fn is_stronger_or_lower(a: Run, b: Run) -> Bool {
  a.strength > b.strength or a.strength == b.strength and a.lowest_band < b.lowest_band
}
