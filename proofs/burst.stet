// A rule about several calls, and the lemmas that the director's claims need.

part of burst

// Within its deadline, a copy is interrupted exactly when freeing its disk at that moment would
// bring an order for a more urgent slice. This is only here to be proved.
pub fn interrupts_bring_orders(before: Director, order: Order, now: Int) -> ProofOnly<Bool>
    fails Refusal {
  claim if succeeds and now <= order.deadline { result }

  var director = copy before
  is_interrupted = director.should_interrupt(order.disk, now)
  spec asked = director
  _ = director.finish_copy(order, :try_again, now)
  following = director.next_order(order.disk, now)
  prove every ask: Ask { director.wants(ask) == asked.wants(ask) }
  prove every ask: Ask {
    director.is_more_urgent(ask, order) == asked.is_more_urgent(ask, order)
  }

  prove every ask: Ask {
    every time: Int {
      director.is_waiting(director.disks[order.disk], ask, time)
        == asked.is_waiting(asked.disks[order.disk], ask, time)
    }
  }

  spec owner = director.disks[order.disk]
  prove every ask: Ask {
    if following is some(next) and next.is_for(Piece { antenna: next.antenna, cell: ask.cell }) {
      director.is_waiting(owner, ask, now) == director.wants(ask)
    }
  }

  prove if now <= order.deadline {
    is_interrupted == any ask: Ask {
      director.is_waiting(owner, ask, now)
        and director.is_more_urgent(ask, order)
        and every other: Ask {
          if director.is_imminent(owner, other) { not other.outranks(ask) }
        }
    }
  }

  prove if now <= order.deadline and is_interrupted { following is not none }
  proof_only(
    is_interrupted
      == (following is some(next) and any ask: Ask {
        director.wants(ask)
          and next.is_for(Piece { antenna: next.antenna, cell: ask.cell })
          and director.is_more_urgent(ask, order)
      })
  )
}

proof fn sweep_is_needed(
  setup: Setup,
  slice: Int,
  seen: Detection,
  cells: [Cell],
  before: Capture,
  after: Capture,
) {
  require setup.receiver.is_covered(seen.pulse, setup.padding, cells, slice)
  require every cell in cells {
    setup.receiver.touches(seen.pulse, setup.padding, cell, slice)
  }

  require after.has_added(before, seen, cells)

  claim setup.is_covered(seen, after, slice) and setup.has_grown(seen, before, after, slice)

  prove every cell in cells { after.cells_from(seen.milli_snr).has(cell) }
}

proof fn needs_only_rise(
  screening: Screening,
  seen: Detection,
  cells: [Cell],
  before: Capture,
  after: Capture,
) {
  require after.has_added(before, seen, cells)
  require if after.place == :capped and before.place != :capped {
    before.needs.is_empty() or not before.is_strong(screening)
  }

  claim if after.verdict == :sky or before.verdict != :sky {
    after.wants_no_less(before, screening)
  }
}

proof fn disk_knows_what_waits(director: Director, number: Int) {
  require 0 <= number < director.disks.size

  spec owner = director.disks[number]
  claim every ask: Ask {
    every time: Int {
      director.is_waiting(owner, ask, time)
        == (owner.is_asked(ask) and owner.is_waiting(ask.cell, director.now, time))
    }
  }

  prove every cell: Cell {
    owner.has_turns_left(cell)
      == (owner.remembered(Piece { antenna: owner.end_antenna - 1, cell }) is none)
  }
}

proof fn disks_know_the_truth(director: Director, subject: Capture) {
  require any open in director.captures { identical(open, subject) }
  claim every fates: List<Fate> {
    every cell, _ in subject.needs {
      if ranges.are_fates_of(fates, cell, director.disks, director.now) {
        director.are_true_fates(fates, cell)
      }
    }
  }
}

proof fn none_is_pending(director: Director, report: Report, subject: Capture) {
  require director.is_report_on(report, subject) and director.is_over(subject)
  claim every range in report.ranges { not range.fates.has(:pending) }

  prove every range in report.ranges {
    any cell, _ in subject.needs { range.overlaps(cell, director.memory.timing.slice_samples) }
  }

  prove every piece: Piece {
    if subject.needs.has(piece.cell) { director.fate_of(piece) != :pending }
  }
}
