// How a capture keeps its cells in batches, and asks the disks for them. request.stet tells how a
// cell gets from here to an order.

part of capture

// Gives a need to those cells that have none as bright. Returns the needs whose batches changed.
fn Capture.raise(edit self, cells: [Cell], need: Need) -> Set<Need> {
  proved require need.milli_snr <= @lead.milli_snr and @detections > 0
  claim every cell: Cell {
    known = (old @needs).get(cell)
    is_raised = cells.has(cell) and not (known is some(was) and was.milli_snr >= need.milli_snr)
    @needs.get(cell) == if is_raised { some(need) } else { known }
  }

  claim every cell: Cell {
    every other: Need {
      result.has(other) or (@needs.get(cell) == other) == ((old @needs).get(cell) == other)
    }
  }

  var raised = List<Cell>(), changed = Set<Need>()
  for cell in cells {
    invariant every other: Cell {
      was = (old @needs).get(other)
      if raised.has(other) {
        @needs.get(other) == need and if was is some(known) { changed.has(known) }
      } else {
        @needs.get(other) == was
      }
    }

    if edit @needs.get(cell) is some(known) {
      if known.milli_snr >= need.milli_snr { continue }
      changed.add(known)
      known = need
    } else {
      @needs[cell] = need
      @oldest_start = min(@oldest_start, cell.first_sample)
      @newest_start = max(@newest_start, cell.first_sample)
    }

    raised.push(cell)
  }

  if raised.is_empty() { return changed }
  for fainter in changed {
    invariant every cell: Cell {
      every other: Need {
        is_batched(@batches, cell, other)
          == (is_batched(old @batches, cell, other)
            and (not changed.has(other) or _rest.has(other) or @needs.get(cell) == other))
      }
    }

    trim_batch(edit @batches, fainter, @needs)
  }

  if @batches.get(need) is some(batch) { raised.extend(batch.cells) }
  @batches[need] = Batch.new(raised)
  changed.add(need)
  changed
}

// Takes out of a need's batch the cells that now have another.
fn trim_batch(edit batches: Map<Need, Batch>, need: Need, needs: Map<Cell, Need>) {
  claim every cell: Cell {
    every other: Need {
      is_batched(batches, cell, other)
        == (is_batched(old batches, cell, other) and (other != need or needs.get(cell) == need))
    }
  }

  left = (batches.get(need) else return).trimmed(needs, need)
  if left.cells.is_empty() { batches.swap_remove(need) } else { batches[need] = left }
}

// Drops the batches that are all before the oldest sample in memory, and returns their needs. So a
// capture that never ends has no more requests than the memory has room for.
pub fn Capture.drop_overwritten(edit self, oldest_sample: Sample) -> Set<Need> {
  proved require oldest_sample >= @batched_from
  claim @batched_from == oldest_sample
  claim identical(self, Capture { ..old self, batches: @batches, batched_from: @batched_from })

  @batched_from = proof_only(oldest_sample)
  var dropped = Set<Need>()
  for need, batch in @batches {
    invariant every gone in dropped {
      every cell: Cell {
        if is_batched(@batches, cell, gone) { cell.first_sample < oldest_sample }
      }
    }

    if batch.cells.last() is some(newest) and newest.first_sample < oldest_sample {
      dropped.add(need)
    }
  }

  for need in dropped {
    invariant every other: Need {
      dropped.has(other) or @batches.get(other) == (old @batches).get(other)
    }

    @batches.swap_remove(need)
  }

  dropped
}

// Returns the needs that it has batches for, which may leave out those of overwritten cells.
pub fn Capture.batched_needs(self) -> Set<Need> {
  claim every cell, need in @needs { cell.first_sample < @batched_from or result.has(need) }

  Set.of(@batches.keys())
}

// How a capture asks for its cells. All its requests change when this does.
type Standing =
  // It asks for nothing.
  | dismissed
  // It has no strength, so all its batches tie. A disk would be slow to merge so many as it went,
  // so the capture asks for pools of them.
  | pooled
  // It asks for each batch, with the strength that this verdict gives it.
  | ranked(Verdict)

fn Capture.standing(self, screening: Screening) -> Standing {
  if @is_dismissed(screening) { return :dismissed }
  if @strength(screening) == 0 { :pooled } else { :ranked(@verdict) }
}

// Returns what the capture asks of every disk, for these needs' batches and pools. It asks for at
// most one of the two, so this withdraws the other.
pub fn Capture.requests(self, needs: Set<Need>, screening: Screening) -> Requests {
  claim every scope: Scope { result.has(scope) == scope.includes_any(needs) }
  claim every _, wanted in result {
    if wanted is some(request) {
      every cell in request.batch.cells { @needs.has(cell) }
    }
  }

  claim every ask: Ask {
    if ask.capture == @id and result.get(ask.scope) is some(request) {
      ask.is_in(request) == @wants(ask, screening)
        or ask.cell.first_sample < @batched_from and not ask.is_in(request)
    }
  }

  var requests = Requests()
  for scope in scopes_of(needs) { requests[scope] = @request(scope, screening) }
  requests
}

fn Capture.request(self, scope: Scope, screening: Screening) -> Request? {
  claim if result is some(request) {
    every cell in request.batch.cells { @needs.has(cell) }
  }

  claim every ask: Ask {
    if ask.capture == @id and ask.scope == scope {
      ask.is_in(result) == @wants(ask, screening)
        or ask.cell.first_sample < @batched_from and not ask.is_in(result)
    }
  }

  match (@standing(screening), scope.need()) {
    (:ranked(verdict), some(need)) => Request {
      strength: screening.strength(verdict, @percent, need.milli_snr),
      batch: try @batches.get(need),
    }
    (:pooled, none) => Request { strength: 0, batch: try pool(@batches, scope.slice_number) }
    else => none
  }
}

// Returns the cells of all the batches whose needs have this slice number, if there are any.
fn pool(batches: Map<Need, Batch>, slice_number: Int) -> Batch? {
  claim every cell: Cell {
    (result is some(all) and all.cells.has(cell))
      == any need, batch in batches { need.slice_number == slice_number and batch.cells.has(cell) }
  }

  var cells = List<Cell>()
  for need, batch in batches {
    if need.slice_number == slice_number { cells.extend(batch.cells) }
  }

  if cells.is_empty() { none } else { Batch.new(cells) }
}

// Returns what takes back all its requests.
pub fn Capture.withdrawals(self) -> Requests {
  claim every _, request in result { request is none }

  var requests = Requests()
  for scope in scopes_of(@batched_needs()) { requests[scope] = none }
  requests
}

// Returns the strength with which it asks for a cell, or none if it doesn't.
pub fn Capture.strength_of(self, cell: Cell, screening: Screening) -> Int? {
  if @is_dismissed(screening) { return none }
  screening.strength(@verdict, @percent, (try @needs.get(cell)).milli_snr)
}

spec fn is_batched(batches: Map<Need, Batch>, cell: Cell, need: Need) -> Bool {
  batches.get(need) is some(batch) and batch.cells.has(cell)
}

// Unless it's dismissed, it wants each cell with the worth of the brightest detection that needs
// it.
pub spec fn Capture.wants(self, ask: Ask, screening: Screening) -> Bool {
  ask.capture == @id
    and @place != :capped
    and @is_strong(screening)
    and @needs.get(ask.cell) is some(need)
    and ask.strength == screening.worth(@verdict, @percent, need.milli_snr)
    and ask.scope == @scope_of(need, screening)
}

// The scope under which it asks for the cells that have this need.
pub spec fn Capture.scope_of(self, need: Need, screening: Screening) -> Scope {
  has_strength = screening.worth(@verdict, @percent, @lead.milli_snr) != 0
  if has_strength { Scope.of_batch(need) } else { Scope.of_pool(need.slice_number) }
}

// Whether it wants every cell that it wanted before, and at least as strongly.
pub spec fn Capture.wants_no_less(self, before: Capture, screening: Screening) -> Bool {
  every ask: Ask {
    if before.wants(ask, screening) {
      @strength_of(ask.cell, screening) is some(strength)
        and strength >= ask.strength
        and @needs.get(ask.cell) is some(need)
        and @wants(Ask { ..ask, scope: @scope_of(need, screening), strength }, screening)
    }
  }
}
