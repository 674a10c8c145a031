// Taking in a candidate, and telling the disks what its capture wants.

part of burst

// Takes in a candidate, and returns the id of the capture that it joined or opened.
export fn Director.add_candidate(edit self, candidate: Candidate, now: Int) -> Int fails Refusal {
  claim if fails { identical(self, old self) }
  claim succeeds
    == ((old self).takes_now(now)
      and max(now - @setup.limits.max_age, 0) <= candidate.sample < now
      and 1 <= candidate.width <= @setup.limits.max_width
      and 0 <= candidate.milli_dm <= @setup.limits.max_milli_dm
      and 0 <= candidate.milli_snr <= 1 << 48)
  claim if succeeds { @now == now }
  claim if succeeds {
    candidate.detection() is some(seen) and @accepted == old @accepted + [seen]
  }

  // The capture needs the whole burst and its padding, at least as brightly as the candidate.
  claim if succeeds {
    candidate.detection() is some(seen) and any joined in @captures {
      joined.id == result and @setup.is_covered(seen, joined, @memory.timing.slice_samples)
    }
  }

  // It joins its source's nearest capture that's close enough or opens one, and at most judges the
  // others again.
  claim if succeeds {
    candidate.detection() is some(seen) and any at, joined in @captures {
      joined.id == result
        and source.is_match(joined.source, @sources, seen)
        and @setup.has_joined(seen, at, old @captures, @captures, @memory.timing.slice_samples)
    }
  }

  // It can only cost a capture a slice or any strength by showing that event to be in too many
  // beams. For that it has to be within both gaps of the brightest, be at least half as bright, and
  // be dispersed like a burst.
  claim if succeeds {
    candidate.detection() is some(seen) and every at, open in old @captures {
      @captures[at].wants_no_less(open, @setup.screening)
        or open.counts(seen, @setup.grouping, @setup.screening)
          and open.verdict == :sky
          and @captures[at].verdict == :local_many_beams
          and candidate.milli_dm >= @setup.screening.min_milli_dm
    }
  }

  // It's discounted for low dispersion exactly when its own is low.
  claim if succeeds {
    every open in @captures {
      if open.id == result {
        (open.verdict == :local_low_dm) == (candidate.milli_dm < @setup.screening.min_milli_dm)
      }
    }
  }

  // No earlier candidate gets or loses that discount because of it.
  claim if succeeds {
    every at, open in old @captures {
      (@captures[at].verdict == :local_low_dm) == (open.verdict == :local_low_dm)
    }
  }

  // Whatever the settings, a burst that's reported at once is in time, and one that a single beam
  // saw isn't in too many.
  claim if candidate.sample == now - 1 { never fails :too_old }
  claim if succeeds and every seen in @accepted { seen.beam == candidate.beam } {
    every open in @captures { open.verdict != :local_many_beams }
  }

  // It leaves the sources' terms alone.
  claim every id: Int { @sources.get(id)?.terms == (old @sources).get(id)?.terms }

  // A new capture's id has never been used.
  claim if succeeds and @captures.size > (old @captures).size { result == old @captures_opened + 1 }

  time = @checked_time(now, earliest: @now)
  detection = checked_detection(candidate, @setup.limits, time)
  prove (old self).takes_now(now)
  prove max(now - @setup.limits.max_age, 0) <= candidate.sample < now
  prove 1 <= candidate.width <= @setup.limits.max_width
  prove 0 <= candidate.milli_dm <= @setup.limits.max_milli_dm
  prove 0 <= candidate.milli_snr <= 1 << 48
  @now = time
  @count_beam(detection)
  spec counted = @captures
  spec asked = @disks

  oldest_sample = @memory.oldest_sample(time)
  slice = @memory.timing.slice_samples
  cells = @setup.receiver.sweep(detection.pulse, @setup.padding, slice)
  source_id = source.find_match(@sources, detection)
  at = capture.find_event(@captures, source_id, detection.pulse, @setup.grouping, @setup.screening)
    else @captures.size
  if at == @captures.size {
    @captures_opened += 1
    percent = if source_id is some(matched) { @sources[matched].terms.percent } else { 100 }
    @captures.push(Capture.new(@captures_opened, source_id, percent, detection))
  }

  spec before = @captures[at]
  edit joined = @captures[at]
  id = joined.id
  var changed = joined.drop_overwritten(oldest_sample)
  changed.add_all(joined.add(detection, cells, slice, @recent, @setup.grouping, @setup.screening))
  prove joined.has_beams_of(@accepted, @setup.grouping, @setup.screening)
  if source_id is some(matched) {
    @sources[matched].decide_place(edit joined, @setup.screening)
  }

  prove is_heard(before, asked, oldest_sample, @setup.screening)
  prove every ask: Ask {
    ask.cell.first_sample < oldest_sample
      or ask.scope.includes_any(changed)
      or joined.wants(ask, @setup.screening) == before.wants(ask, @setup.screening)
  }

  ask_disks(edit @disks, joined, changed, @setup.screening)
  prove is_heard(joined, @disks, oldest_sample, @setup.screening)
  prove every i, open in counted {
    i == at or is_heard(open, @disks, oldest_sample, @setup.screening)
  }

  proof capture.beams_give_the_verdict(@captures[at], @accepted, @setup.grouping, @setup.screening)
  proof sweep_is_needed(@setup, slice, detection, cells, before, @captures[at])
  spec was = (old @captures).get(at) else before
  proof needs_only_rise(@setup.screening, detection, cells, was, @captures[at])
  prove @setup.has_joined(detection, at, old @captures, @captures, slice)
  prove every cell, _ in @captures[at].needs {
    before.needs.has(cell)
      or cell.first_sample + slice > @now - @setup.limits.max_age - @setup.padding
  }

  prove every i, open in old @captures {
    every cell, _ in open.needs { @captures[i].needs.has(cell) }
  }

  prove every cell: Cell {
    if (old self).needs(cell) { @needs(cell) }
  }

  prove every i, owner in @disks { identical(owner.finished, (old @disks)[i].finished) }
  prove every i, open in counted { i == at or identical(@captures[i], open) }
  prove every i, open in old @captures {
    if i != at and @captures[i].verdict == open.verdict {
      @captures[i].wants_no_less(open, @setup.screening)
    }
  }

  prove every i, open in old @captures {
    @captures[i].wants_no_less(open, @setup.screening)
      or open.verdict == :sky and @captures[i].verdict != :sky
  }

  prove every other: Int {
    capture.count_placed(@captures, other) - Int(@captures[at].has_place_of(other))
      == capture.count_placed(old @captures, other) - Int(before.has_place_of(other))
  } by {
    capture.placed_differ_at(old @captures, @captures, at, other)
  }

  proof capture.one_beam_is_few(
    @captures, @accepted, candidate.beam, @setup.grouping, @setup.screening,
  )
  id
}

fn checked_detection(candidate: Candidate, limits: Limits, now: Sample) -> Detection fails Refusal {
  claim if succeeds { candidate.detection() == result }

  Candidate { sample, width, milli_dm, beam, .. } = candidate
  if not 0 <= sample < now { fail :not_recorded }
  if now - sample > limits.max_age { fail :too_old }
  if not 1 <= width <= limits.max_width { fail :bad_width }
  if not 0 <= milli_dm <= limits.max_milli_dm { fail :bad_dm }
  milli_snr = MilliSnr.of(candidate.milli_snr) else fail :bad_snr
  Detection { pulse: Pulse { sample, width, milli_dm }, milli_snr, beam }
}

// Counts a detection's beam against the open captures, and keeps it for those that are to come.
fn Director.count_beam(edit self, detection: Detection) {
  claim @accepted == old @accepted + [detection] and @recent.has(detection)
  claim @now == old @now and @captures_opened == old @captures_opened
  claim @captures.size == (old @captures).size and every at, open in old @captures {
    @captures[at].is_rejudged(open)
      and (@captures[at].verdict == open.verdict
        or open.counts(detection, @setup.grouping, @setup.screening)
          and open.verdict == :sky
          and @captures[at].verdict == :local_many_beams)
  }

  spec oldest_sample = @memory.oldest_sample(@now)
  horizon = @now - @setup.limits.max_age - @setup.grouping.max_sample_gap
  while @recent.first() is some(oldest) and oldest.pulse.sample < horizon { @recent.pop_front() }
  @recent.push_back(detection)
  @accepted = proof_only(@accepted + [detection])

  for at, edit open in @captures {
    invariant every i in at..@captures.size { identical(@captures[i], (old @captures)[i]) }
    invariant every other in @captures[..at] {
      other.has_beams_of(@accepted, @setup.grouping, @setup.screening)
        and other.is_judged(@setup.screening)
    }

    invariant every other in @captures { is_heard(other, @disks, oldest_sample, @setup.screening) }

    if open.count_beam(detection, @setup.grouping, @setup.screening) {
      ask_afresh(edit @disks, open, @setup.screening)
    }
  }

  prove every open in @captures {
    open.is_judged_by(@accepted, @setup.grouping, @setup.screening)
  } by {
    capture.beams_give_the_verdict(open, @accepted, @setup.grouping, @setup.screening)
  }
}

// Tells every disk what a capture now wants, for these needs.
fn ask_disks(edit disks: List<Disk>, asker: Capture, needs: Set<Need>, screening: Screening) {
  proved require every owner in disks { asker.is_aligned(owner.memory.timing.slice_samples) }
  claim disks.size == (old disks).size and every at, owner in disks {
    every ask: Ask {
      if ask.capture == asker.id and ask.scope.includes_any(needs) {
        ask.cell.first_sample < asker.batched_from
          or owner.is_asked(ask) == asker.wants(ask, screening)
      } else {
        owner.is_asked(ask) == (old disks)[at].is_asked(ask)
      }
    }
  }

  requests = asker.requests(needs, screening)
  for edit each_disk in disks { each_disk.set_requests(asker.id, requests) }
}

// Tells every disk all that a capture now wants, after a change to its verdict or its percent.
fn ask_afresh(edit disks: List<Disk>, asker: Capture, screening: Screening) {
  proved require every owner in disks { asker.is_aligned(owner.memory.timing.slice_samples) }
  claim disks.size == (old disks).size and every at, owner in disks {
    every ask: Ask {
      was_asked = (old disks)[at].is_asked(ask)
      if ask.capture != asker.id {
        owner.is_asked(ask) == was_asked
      } else {
        ask.cell.first_sample < asker.batched_from
          or owner.is_asked(ask) == asker.wants(ask, screening)
          or was_asked
            and not (asker.needs.get(ask.cell) is some(need) and ask.scope.includes(need))
      }
    }
  }

  ask_disks(edit disks, asker, asker.batched_needs(), screening)
}
