// Giving a disk its order, and hearing how the copy ended.

part of burst

// Returns the slice that a disk should begin to copy at once, or none if it's busy or should wait.
// Ask again when it ends a copy, after a candidate or a change to a source or to the memory, and at
// each multiple of `slice_samples`.
export fn Director.next_order(edit self, disk_number: Int, now: Int) -> Order? fails Refusal {
  claim if fails { identical(self, old self) }
  claim succeeds == ((old self).takes_now(now) and 0 <= disk_number < @disks.size)
  claim if succeeds { @now == now }

  // The slice is all recorded, will stay in memory for as long as a copy takes, and has never been
  // saved or given up on.
  claim if succeeds and result is some(order) {
    order.end_sample == order.first_sample + @memory.timing.slice_samples
      and order.end_sample <= now
      and not @is_gone(order.first_sample, now + @memory.timing.copy_samples)
      and every piece, _ in @ledger { not order.is_for(piece) }
  }

  // The order is for a free disk and one of its antennas, and tells it the true deadline.
  claim if succeeds and result is some(order) {
    (old self).order_under_way(disk_number) is none
      and order.disk == disk_number
      and @disks[disk_number].serves(order.antenna)
      and order.ordered_at == now
      and order.deadline == order.first_sample + @memory.timing.buffer_samples
  }

  // It's then under way, so `finish_copy` will take it back.
  claim if succeeds {
    every number: Int {
      @order_under_way(number)
        == if number == disk_number and result is not none {
          result
        } else {
          (old self).order_under_way(number)
        }
    }
  }

  // A capture wants it, and no slice that's stronger, or as strong and older, needs the disk before
  // the copy is due to end.
  claim if succeeds and result is some(order) {
    any ask: Ask {
      @wants(ask)
        and order.is_for(Piece { antenna: order.antenna, cell: ask.cell })
        and every other: Ask {
          if @is_imminent(@disks[disk_number], other) { not other.outranks(ask) }
        }
    }
  }

  // It's never ordered just for captures that are capped, or that have yet to take a place.
  claim if succeeds and result is some(order) {
    any open in @captures {
      (open.source is none or open.place == :taken)
        and any cell, _ in open.needs { order.is_for(Piece { antenna: order.antenna, cell }) }
    }
  }

  // A free disk only leaves a wanted slice waiting for the sake of a stronger one.
  claim if succeeds and result is none and @order_under_way(disk_number) is none {
    every ask: Ask {
      if @is_waiting(@disks[disk_number], ask, now) {
        any other: Ask {
          @is_imminent(@disks[disk_number], other) and other.strength > ask.strength
        }
      }
    }
  }

  @check_in(disk_number, now)
  proof disk_is_asked_what_is_wanted(self, disk_number)
  order = @disks[disk_number].next_order(@now)
  proof disk_knows_what_waits(self, disk_number)
  proof disk_is_asked_what_is_wanted(self, disk_number)
  order
}

// Records how an order's copy ended, frees its disk, and returns the slice's fate. Every order has
// to be passed back, unchanged. `ended_at` may be earlier than the last `now`, so a copy that ended
// in time counts even if the news of it is slow.
export fn Director.finish_copy(edit self, order: Order, outcome: Outcome, ended_at: Int) -> Fate
    fails Refusal {
  claim if fails { identical(self, old self) }

  // It takes back exactly the orders that are under way, and that disk alone is then free.
  claim succeeds
    == ((old self).order_under_way(order.disk) == order
      and order.ordered_at <= ended_at
      and (old self).believes(ended_at))
  claim if succeeds {
    @now == max(old @now, ended_at) and every number: Int {
      @order_under_way(number)
        == if number == order.disk { none } else { (old self).order_under_way(number) }
    }
  }

  // A slice is called saved exactly when it was copied by its order's deadline.
  claim if succeeds {
    (result == :saved) == (outcome == :copied and ended_at <= order.deadline)
  }

  // A copy that ends now or later is only saved if its slice is still in memory then.
  claim if succeeds and result == :saved and ended_at >= old @now {
    not @is_gone(order.first_sample, ended_at)
  }

  claim if succeeds {
    match outcome {
      :copied => result is :saved | :lost_copied_late
      :failed => result == :lost_copy_failed
      :try_again => result is :pending | :lost_overwritten
    }
  }

  // The slice had no fate before. Now it's in the ledger, unless it's to be tried again.
  claim if succeeds {
    every piece: Piece {
      if order.is_for(piece) { not (old @ledger).has(piece) and result == @fate_of(piece) }
    }
  }

  claim if succeeds {
    every piece: Piece {
      if order.is_for(piece) and outcome != :try_again {
        @ledger.get(piece) == result
      } else {
        @ledger.get(piece) == (old @ledger).get(piece)
      }
    }
  }

  is_known = @disks.get(order.disk) is some(its_disk) and its_disk.is_carrying_out(order)
  if not is_known { fail :unknown_order }
  time = @checked_time(ended_at, earliest: order.ordered_at)

  @now = max(@now, time)
  spec copied = @disks[order.disk].piece_being_copied()
  fate = @disks[order.disk].finish(order, outcome, time, @now)
  @ledger = proof_only(
    if copied is some(piece) and outcome != :try_again {
      @ledger.with_entry(piece, fate)
    } else {
      @ledger
    }
  )
  fate
}
