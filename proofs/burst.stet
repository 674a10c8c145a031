// A rule about several calls, and the lemmas that the director's claims need.

part of burst

// Within its deadline, a copy is interrupted exactly when freeing its disk at that moment would
// bring an order for a more urgent slice. This is only here to be proved.
pub fn interrupts_bring_orders(before: Director, order: Order, now: Int) -> ProofOnly<Bool>
    fails Refusal {
  claim if succeeds and now <= order.deadline { result }

  var director = copy before
  is_interrupted = director.should_interrupt(order.disk, now)
  spec asked = director
  _ = director.finish_copy(order, :try_again, now)
  following = director.next_order(order.disk, now)
  prove every ask: Ask { director.wants(ask) == asked.wants(ask) }
  prove every ask: Ask {
    director.is_more_urgent(ask, order) == asked.is_more_urgent(ask, order)
  }

  prove every ask: Ask {
    every time: Int {
      director.is_waiting(director.disks[order.disk], ask, time)
        == asked.is_waiting(asked.disks[order.disk], ask, time)
    }
  }

  spec owner = director.disks[order.disk]
  prove every ask: Ask {
    if following is some(next) and next.is_for(Piece { antenna: next.antenna, cell: ask.cell }) {
      director.is_waiting(owner, ask, now) == director.wants(ask)
    }
  }

  prove if now <= order.deadline {
    is_interrupted == any ask: Ask {
      director.is_waiting(owner, ask, now)
        and director.is_more_urgent(ask, order)
        and every other: Ask {
          if director.is_imminent(owner, other) { not other.outranks(ask) }
        }
    }
  }

  prove if now <= order.deadline and is_interrupted { following is not none }
  proof_only(
    is_interrupted
      == (following is some(next) and any ask: Ask {
        director.wants(ask)
          and next.is_for(Piece { antenna: next.antenna, cell: ask.cell })
          and director.is_more_urgent(ask, order)
      })
  )
}

// What `add_candidate` claims follows from its two steps.
proof fn counting_then_joining(
  before: Director,
  counted: Director,
  after: Director,
  seen: Detection,
  id: Int,
) {
  spec grouping = after.setup.grouping
  spec screening = after.setup.screening
  spec slice = after.memory.timing.slice_samples

  require identical(before.setup, after.setup) and identical(counted.setup, after.setup)
  require counted.has_counted_beam(before, seen) and after.has_joined_capture(counted, seen, id)
  require after.has_decided_fairly(counted) and after.accepted == counted.accepted

  claim any at, joined in after.captures {
    joined.id == id
      and source.is_match(joined.source, after.sources, seen)
      and after.setup.has_joined(seen, at, before.captures, after.captures, slice)
  }

  claim every at, open in before.captures {
    after.captures[at].wants_no_less(open, screening)
      or open.counts(seen, grouping, screening)
        and open.verdict == :sky
        and after.captures[at].verdict == :local_many_beams
        and seen.pulse.milli_dm >= screening.min_milli_dm
  } by {
    if after.captures[at].id == id {
      needs_only_rise(after.setup, slice, seen, open, after.captures[at])
    }
  }

  claim every open in after.captures {
    if open.id == id {
      (open.verdict == :local_low_dm) == (seen.pulse.milli_dm < screening.min_milli_dm)
    }
  }

  claim every at, open in before.captures {
    (after.captures[at].verdict == :local_low_dm) == (open.verdict == :local_low_dm)
  }

  claim if every other in after.accepted { other.beam == seen.beam } {
    every open in after.captures { open.verdict != :local_many_beams }
  } by {
    capture.one_beam_is_few(after.captures, after.accepted, seen.beam, grouping, screening)
  }
}

// What follows when the capture at one position has added a detection, and no other has changed.
proof fn joining_only_adds(
  setup: Setup,
  slice: Int,
  seen: Detection,
  cells: [Cell],
  at: Int,
  before: [Capture],
  after: [Capture],
) {
  require 0 <= at <= before.size and after.size == max(before.size, at + 1)

  spec joined = after[at]
  spec was = before.get(at) else Capture.new(joined.id, joined.source, joined.percent, seen)

  require every i, open in before { i == at or identical(after[i], open) }
  require capture.is_home(at, before, joined.source, seen.pulse, setup.grouping, setup.screening)
  require joined.has_added(was, seen, cells)
  require setup.receiver.is_covered(seen.pulse, setup.padding, cells, slice)
  require every cell in cells {
    setup.receiver.touches(seen.pulse, setup.padding, cell, slice)
  }

  claim setup.is_covered(seen, joined, slice) and setup.has_joined(seen, at, before, after, slice)
  claim every i, open in before {
    every cell, _ in open.needs { after[i].needs.has(cell) }
  }

  claim every cell, _ in joined.needs {
    was.needs.has(cell) or cell.first_sample + slice > seen.pulse.sample - setup.padding
  }

  claim every id: Int {
    capture.count_placed(after, id) - Int(joined.has_place_of(id))
      == capture.count_placed(before, id) - Int(was.has_place_of(id))
  } by {
    capture.placed_differ_at(before, after, at, id)
  }

  prove every cell in cells { joined.cells_from(seen.milli_snr).has(cell) }
  prove setup.has_grown(seen, was, joined, slice)
}

proof fn needs_only_rise(
  setup: Setup,
  slice: Int,
  seen: Detection,
  before: Capture,
  after: Capture,
) {
  require setup.has_grown(seen, before, after, slice)
  require if after.place == :capped and before.place != :capped {
    not before.is_strong(setup.screening)
  }

  claim if after.verdict == :sky or before.verdict != :sky {
    after.wants_no_less(before, setup.screening)
  }
}

// Only a source's own captures count toward its places.
proof fn other_places_stay(before: [Capture], after: [Capture], source_id: Int) {
  require after.size == before.size
  require every at, open in before {
    identical(after[at], open) or open.source == source_id and after[at].source == source_id
  }

  claim every id: Int {
    id == source_id or capture.count_placed(after, id) == capture.count_placed(before, id)
  }
}

proof fn disk_is_asked_what_is_wanted(director: Director, number: Int) {
  require 0 <= number < director.disks.size

  spec owner = director.disks[number]
  claim every ask: Ask {
    if not director.is_gone(ask.cell.first_sample, director.now) {
      owner.is_asked(ask) == director.wants(ask)
        and if owner.is_asked(ask) { director.needs(ask.cell) }
    }
  }
}

proof fn disk_knows_what_waits(director: Director, number: Int) {
  require 0 <= number < director.disks.size

  spec owner = director.disks[number]
  claim every ask: Ask {
    every time: Int {
      director.is_waiting(owner, ask, time)
        == (owner.is_asked(ask) and owner.is_waiting(ask.cell, director.now, time))
    }
  }

  claim every ask: Ask {
    due_at = director.now + director.memory.timing.copy_samples - 1
    director.is_imminent(owner, ask)
      == (owner.is_asked(ask) and owner.is_waiting(ask.cell, director.now, due_at))
  }

  prove every cell: Cell {
    owner.has_turns_left(cell)
      == (owner.remembered(Piece { antenna: owner.end_antenna - 1, cell }) is none)
  }
}

proof fn disks_know_the_truth(director: Director, subject: Capture) {
  require any open in director.captures { identical(open, subject) }
  claim every fates: List<Fate> {
    every cell, _ in subject.needs {
      if ranges.are_fates_of(fates, cell, director.disks, director.now) {
        director.are_true_fates(fates, cell)
      }
    }
  }
}

proof fn none_is_pending(director: Director, report: Report, subject: Capture) {
  require director.is_report_on(report, subject) and director.is_over(subject)
  claim every range in report.ranges { not range.fates.has(:pending) }

  prove every range in report.ranges {
    any cell, _ in subject.needs { range.overlaps(cell, director.memory.timing.slice_samples) }
  }

  prove every piece: Piece {
    if subject.needs.has(piece.cell) { director.fate_of(piece) != :pending }
  }
}
