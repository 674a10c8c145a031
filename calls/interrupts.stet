// Deciding whether a copy should give way.

part of burst

// Returns whether a disk's copy is past its deadline, or the disk would at once be given a more
// urgent slice if it were freed. A daemon that can stop the copy should, and finish it with
// `try_again`. Asking finishes nothing, so a copy that has ended can still be finished as `copied`.
// Ask after a candidate or a change to a source or to the memory, at each multiple of
// `slice_samples`, and just after the deadline.
export fn Director.should_interrupt(edit self, disk_number: Int, now: Int) -> Bool fails Refusal {
  claim if fails { identical(self, old self) }
  claim succeeds == ((old self).takes_now(now) and 0 <= disk_number < @disks.size)
  claim if succeeds { @now == now }

  // A disk is never left with a copy whose slice has been overwritten.
  claim if succeeds and not result and @order_under_way(disk_number) is some(order) {
    not @is_gone(order.first_sample, now)
  }

  // It says yes exactly when the order's deadline has passed, or the disk's next slice is recorded
  // and is more urgent than the copy.
  claim if succeeds {
    result
      == (@order_under_way(disk_number) is some(order)
        and (now > order.deadline or any ask: Ask {
          @is_waiting(@disks[disk_number], ask, now)
            and @is_more_urgent(ask, order)
            and every other: Ask {
              if @is_imminent(@disks[disk_number], other) { not other.outranks(ask) }
            }
        }))
  }

  @check_in(disk_number, now)
  cell = @disks[disk_number].cell_being_copied() else return false
  if @disks[disk_number].is_overdue(@now) { return true }
  choice = @disks[disk_number].choose(@now)
  proof disk_knows_what_waits(self, disk_number)
  next = choice else return false

  // This is the usual case, and it saves looking through the captures.
  if next.cell == cell { return false }
  own = @strength_of(cell) else return true
  next.strength > own or next.strength == own and next.cell.first_sample < cell.first_sample
}

// Returns the greatest strength with which a capture wants a cell, or none if none does.
fn Director.strength_of(self, cell: Cell) -> Int? {
  claim if result is some(strength) {
    any open in @captures {
      open.needs.get(cell) is some(need) and @wants(Ask {
        capture: open.id,
        scope: open.scope_of(need, @setup.screening),
        cell,
        strength,
      })
    }
  }

  claim every ask: Ask {
    if @wants(ask) and ask.cell == cell { result is some(strength) and ask.strength <= strength }
  }

  @captures.filter_map(open => open.strength_of(cell, @setup.screening)).max()
}
