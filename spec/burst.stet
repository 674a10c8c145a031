// The terms that the director's claims use. None of this is built, and no code calls it.

part of burst

// --- The settings and the clock

spec fn Setup.is_from(self, settings: Settings) -> Bool {
  identical(@receiver, settings.receiver)
    and @antennas_per_disk == settings.antennas_per_disk
    and @padding == settings.padding
    and @grouping == settings.grouping
    and @screening == settings.screening
    and @limits == settings.limits
}

// Whether a time is in range, and not too far ahead of the clock.
spec fn Director.believes(self, time: Int) -> Bool {
  step = @setup.limits.max_time_step
  0 <= time <= 1 << 60 and (step == 0 or @now == 0 or time <= @now + step)
}

spec fn Director.takes_now(self, now: Int) -> Bool { now >= @now and @believes(now) }

// Whether a sample has been overwritten, or will have been by `time` at the present length.
spec fn Director.is_gone(self, sample: Int, time: Int) -> Bool {
  sample < @memory.kept_from or time > sample + @memory.timing.buffer_samples
}

// --- Sources

spec fn are_good_terms(terms: Source) -> Bool {
  Source { lowest_milli_dm, highest_milli_dm, beams, percent, milli_snr_ceiling, cap } = terms
  numbers = [lowest_milli_dm, highest_milli_dm, percent, milli_snr_ceiling, cap]
  lowest_milli_dm <= highest_milli_dm
    and beams.size > 0
    and percent <= 1000
    and every number in numbers { number >= 0 }
}

spec fn Director.keeps_other_sources(self, before: Director, source_id: Int) -> Bool {
  every id: Int {
    id == source_id or @sources.get(id) == before.sources.get(id)
  }
}

// Whether a capture was only decided if it was undecided and is now strong enough, and only capped
// if its source has no place left.
spec fn Director.has_decided_fairly(self, before: Director) -> Bool {
  every at, open in @captures {
    open.place == before.place_at(at)
      or before.place_at(at) == :undecided
        and open.is_strong(@setup.screening)
        and open.source is some(id)
        and @sources.get(id) is some(known)
        and (open.place == :taken or known.is_used_up())
  }
}

// Whether each source has counted just the captures that took its places, and gave none beyond its
// cap.
spec fn Director.has_kept_to_caps(self, before: Director) -> Bool {
  every id, known in @sources {
    given = capture.count_placed(@captures, id) - capture.count_placed(before.captures, id)
    known.places_taken == (before.sources.get(id)?.places_taken else 0) + given
      and (given == 0 or given > 0 and not 0 < known.terms.cap < known.places_taken)
  }
}

spec fn Director.place_at(self, at: Int) -> Place { @captures.get(at)?.place else :undecided }

// --- Candidates

spec fn Candidate.detection(self) -> Detection? {
  pulse = Pulse {
    sample: try Sample.of(@sample),
    width: try PositiveLength.of(@width),
    milli_dm: try MilliDm.of(@milli_dm),
  }

  Detection { pulse, milli_snr: try MilliSnr.of(@milli_snr), beam: @beam }
}

spec fn Setup.is_covered(self, seen: Detection, joined: Capture, slice: Int) -> Bool {
  opaque
  cells = joined.cells_from(seen.milli_snr)
  @receiver.is_covered(seen.pulse, @padding, cells, slice)
}

// Whether the captures have only been judged again, and only discounted if a detection showed them
// to be in too many beams.
spec fn Director.has_counted_beam(self, before: Director, seen: Detection) -> Bool {
  @captures.size == before.captures.size and every at, open in before.captures {
    @captures[at].is_rejudged(open)
      and (@captures[at].verdict == open.verdict
        or open.counts(seen, @setup.grouping, @setup.screening)
          and open.verdict == :sky
          and @captures[at].verdict == :local_many_beams)
  }
}

// Whether a detection has joined or opened the capture with this id, and changed no other.
spec fn Director.has_joined_capture(self, before: Director, seen: Detection, id: Int) -> Bool {
  slice = @memory.timing.slice_samples
  any at, joined in @captures {
    joined.id == id
      and source.is_match(joined.source, @sources, seen)
      and @setup.is_covered(seen, joined, slice)
      and @setup.has_joined(seen, at, before.captures, @captures, slice)
      and every i, open in before.captures { i == at or identical(@captures[i], open) }
  }
}

// Whether a detection belongs at a position, and has joined the capture there or opened one.
spec fn Setup.has_joined(
  self,
  seen: Detection,
  at: Int,
  before: [Capture],
  after: [Capture],
  slice: Int,
) -> Bool {
  if not 0 <= at <= before.size or after.size != max(before.size, at + 1) { return false }

  joined = after[at]
  opened = Capture.new(joined.id, joined.source, joined.percent, seen)
  capture.is_home(at, before, joined.source, seen.pulse, @grouping, @screening)
    and (every i, other in before { i == at or after[i].is_rejudged(other) })
    and @has_grown(seen, before.get(at) else opened, joined, slice)
}

// Whether a capture has counted a detection, and its needs have only changed where that burst is,
// and only by rising to its brightness.
spec fn Setup.has_grown(
  self,
  seen: Detection,
  before: Capture,
  after: Capture,
  slice: Int,
) -> Bool {
  opaque
  after.has_counted(before, seen) and every cell: Cell {
    after.brightness(cell) == before.brightness(cell)
      or after.brightness(cell) == capture.brighter(before.brightness(cell), seen.milli_snr)
        and @receiver.touches(seen.pulse, @padding, cell, slice)
  }
}

// --- Orders and interrupts

spec fn Director.needs(self, cell: Cell) -> Bool {
  any open in @captures { open.needs.has(cell) }
}

spec fn Director.wants(self, ask: Ask) -> Bool {
  any open in @captures { open.wants(ask, @setup.screening) }
}

// Whether the disks are asked for just what a capture wants, of its cells from this sample on.
spec fn is_heard(asker: Capture, disks: [Disk], from: Int, screening: Screening) -> Bool {
  every owner in disks {
    every ask: Ask {
      if ask.capture == asker.id and ask.cell.first_sample >= from {
        owner.is_asked(ask) == asker.wants(ask, screening)
      }
    }
  }
}

spec fn Director.order_under_way(self, disk_number: Int) -> Order? {
  if 0 <= disk_number < @disks.size { @disks[disk_number].order_under_way() } else { none }
}

// Whether a capture wants a cell that's recorded by `time`, and one of a disk's antennas has a
// slice of it that has no fate yet, and would outlast a copy begun now.
spec fn Director.is_waiting(self, owner: Disk, ask: Ask, time: Int) -> Bool {
  Timing { slice_samples, copy_samples, .. } = @memory.timing
  @wants(ask)
    and not @is_gone(ask.cell.first_sample, @now + copy_samples)
    and ask.cell.first_sample <= time - slice_samples
    and any antenna in owner.first_antenna..owner.end_antenna {
      not @ledger.has(Piece { antenna, cell: ask.cell })
    }
}

// Whether it will be waiting before a copy begun now would end.
spec fn Director.is_imminent(self, owner: Disk, ask: Ask) -> Bool {
  @is_waiting(owner, ask, @now + @memory.timing.copy_samples - 1)
}

// Whether an ask outranks an order's slice, for every capture that wants that.
spec fn Director.is_more_urgent(self, ask: Ask, order: Order) -> Bool {
  every own: Ask {
    if @wants(own) and order.is_for(Piece { antenna: order.antenna, cell: own.cell }) {
      ask.outranks(own)
    }
  }
}

// --- Reports

// What has really become of a slice, going by the clock and all that the daemon has ever said.
spec fn Director.fate_of(self, piece: Piece) -> Fate {
  if @ledger.get(piece) is some(fate) { return fate }
  is_in_memory = not @is_gone(piece.cell.first_sample, @now)
  is_under_way = any owner in @disks { owner.piece_being_copied() == piece }
  if is_in_memory or is_under_way { :pending } else { :lost_overwritten }
}

// Whether a report describes a capture, and lists each of its samples once, with its true fate at
// every antenna.
spec fn Director.is_report_on(self, report: Report, subject: Capture) -> Bool {
  slice = @memory.timing.slice_samples
  report.capture == subject.id
    and report.source == (subject.source else 0)
    and report.lead.detection() == subject.lead
    and report.candidate_count == subject.detections
    and report.verdict == subject.verdict
    and report.strength
      == @setup.screening.worth(subject.verdict, subject.percent, subject.lead.milli_snr)
    and report.is_capped == (subject.place == :capped)
    and report.is_dismissed == (report.is_capped or report.strength < @setup.screening.min_strength)
    and ranges.lists_exactly(report.ranges, subject.needs.keys(), slice)
    and every range in report.ranges {
      every cell, _ in subject.needs {
        if range.overlaps(cell, slice) { @are_true_fates(range.fates, cell) }
      }
    }
}

spec fn Director.are_true_fates(self, fates: [Fate], cell: Cell) -> Bool {
  @disks.last() is some(last)
    and fates.size == last.end_antenna
    and every antenna, fate in fates { fate == @fate_of(Piece { antenna, cell }) }
}

// Whether any candidate that could join a capture is too old, all its slices are overwritten, and
// none is being copied.
spec fn Director.is_over(self, subject: Capture) -> Bool {
  subject.lead.pulse.sample + @setup.grouping.max_sample_gap < @now - @setup.limits.max_age
    and every cell, _ in subject.needs {
      @is_gone(cell.first_sample, @now)
        and every owner in @disks { owner.cell_being_copied() != cell }
    }
}

// Whether a disk is done with a cell, and no capture needs it or ever could.
spec fn Director.may_forget(self, owner: Disk, cell: Cell) -> Bool {
  Timing { slice_samples, .. } = @memory.timing
  owner.cell_being_copied() != cell
    and @is_gone(cell.first_sample, @now)
    and cell.first_sample + slice_samples <= @now - @setup.limits.max_age - @setup.padding
    and every open in @captures { not open.needs.has(cell) }
}

// Whether the disks have forgotten all that they may, except from the times that open captures
// span. So a capture that stays open holds no more memory as the night goes on.
spec fn Director.has_forgotten_the_past(self) -> Bool {
  every owner in @disks {
    every piece: Piece {
      is_spanned = any open in @captures {
        open.oldest_start <= piece.cell.first_sample <= open.newest_start
      }

      if @may_forget(owner, piece.cell) and not is_spanned { owner.remembered(piece) is none }
    }
  }
}
