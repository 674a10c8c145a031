// Taking in a candidate, and telling the disks what its capture wants.

part of burst

// Takes in a candidate, and returns the id of the capture that it joined or opened.
export fn Director.add_candidate(edit self, candidate: Candidate, now: Int) -> Int fails Refusal {
  claim if fails { identical(self, old self) }
  claim succeeds
    == ((old self).takes_now(now)
      and max(now - @setup.limits.max_age, 0) <= candidate.sample < now
      and 1 <= candidate.width <= @setup.limits.max_width
      and 0 <= candidate.milli_dm <= @setup.limits.max_milli_dm
      and 0 <= candidate.milli_snr <= 1 << 48)
  claim if succeeds { @now == now }
  claim if succeeds {
    candidate.detection() is some(seen) and @accepted == old @accepted + [seen]
  }

  // The capture needs the whole burst and its padding, at least as brightly as the candidate.
  claim if succeeds {
    candidate.detection() is some(seen) and any joined in @captures {
      joined.id == result and @setup.is_covered(seen, joined, @memory.timing.slice_samples)
    }
  }

  // It joins its source's nearest capture that's close enough or opens one, and at most judges the
  // others again.
  claim if succeeds {
    candidate.detection() is some(seen) and any at, joined in @captures {
      joined.id == result
        and source.is_match(joined.source, @sources, seen)
        and @setup.has_joined(seen, at, old @captures, @captures, @memory.timing.slice_samples)
    }
  }

  // It can only cost a capture a slice or any strength by showing that event to be in too many
  // beams. For that it has to be within both gaps of the brightest, be at least half as bright, and
  // be dispersed like a burst.
  claim if succeeds {
    candidate.detection() is some(seen) and every at, open in old @captures {
      @captures[at].wants_no_less(open, @setup.screening)
        or open.counts(seen, @setup.grouping, @setup.screening)
          and open.verdict == :sky
          and @captures[at].verdict == :local_many_beams
          and candidate.milli_dm >= @setup.screening.min_milli_dm
    }
  }

  // It's discounted for low dispersion exactly when its own is low.
  claim if succeeds {
    every open in @captures {
      if open.id == result {
        (open.verdict == :local_low_dm) == (candidate.milli_dm < @setup.screening.min_milli_dm)
      }
    }
  }

  // No earlier candidate gets or loses that discount because of it.
  claim if succeeds {
    every at, open in old @captures {
      (@captures[at].verdict == :local_low_dm) == (open.verdict == :local_low_dm)
    }
  }

  // Whatever the settings, a burst that's reported at once is in time, and one that a single beam
  // saw isn't in too many.
  claim if candidate.sample == now - 1 { never fails :too_old }
  claim if succeeds and every seen in @accepted { seen.beam == candidate.beam } {
    every open in @captures { open.verdict != :local_many_beams }
  }

  // It leaves the sources' terms alone.
  claim every id: Int { @sources.get(id)?.terms == (old @sources).get(id)?.terms }

  // A new capture's id has never been used.
  claim if succeeds and @captures.size > (old @captures).size { result == old @captures_opened + 1 }

  time = @checked_time(now, earliest: @now)
  detection = checked_detection(candidate, @setup.limits, time)
  @now = time
  @count_beam(detection)
  spec with_beam_counted = self
  id = @join_capture(detection)

  proof counting_then_joining(old self, with_beam_counted, self, detection, id)
  id
}

fn checked_detection(candidate: Candidate, limits: Limits, now: Sample) -> Detection fails Refusal {
  claim if succeeds { candidate.detection() == result }
  claim succeeds
    == (max(now - limits.max_age, 0) <= candidate.sample < now
      and 1 <= candidate.width <= limits.max_width
      and 0 <= candidate.milli_dm <= limits.max_milli_dm
      and 0 <= candidate.milli_snr <= 1 << 48)

  Candidate { sample, width, milli_dm, beam, .. } = candidate
  if not 0 <= sample < now { fail :not_recorded }
  if now - sample > limits.max_age { fail :too_old }
  if not 1 <= width <= limits.max_width { fail :bad_width }
  if not 0 <= milli_dm <= limits.max_milli_dm { fail :bad_dm }
  milli_snr = MilliSnr.of(candidate.milli_snr) else fail :bad_snr
  Detection { pulse: Pulse { sample, width, milli_dm }, milli_snr, beam }
}

// Counts a detection's beam against the open captures, and keeps it for those that are to come.
fn Director.count_beam(edit self, detection: Detection) {
  claim @accepted == old @accepted + [detection] and @recent.has(detection)
  claim @now == old @now and @captures_opened == old @captures_opened
  claim @has_counted_beam(old self, detection)

  spec oldest_sample = @memory.oldest_sample(@now)
  horizon = @now - @setup.limits.max_age - @setup.grouping.max_sample_gap
  while @recent.first() is some(oldest) and oldest.pulse.sample < horizon { @recent.pop_front() }
  @recent.push_back(detection)
  @accepted = proof_only(@accepted + [detection])

  for at, edit open in @captures {
    invariant every i in at..@captures.size { identical(@captures[i], (old @captures)[i]) }
    invariant every other in @captures[..at] {
      other.has_beams_of(@accepted, @setup.grouping, @setup.screening)
        and other.is_judged(@setup.screening)
    }

    invariant every other in @captures { is_heard(other, @disks, oldest_sample, @setup.screening) }

    if open.count_beam(detection, @setup.grouping, @setup.screening) {
      ask_afresh(edit @disks, open, @setup.screening)
    }
  }
}

// Adds a detection to the capture that it belongs to, or to a new one. Returns that capture's id.
fn Director.join_capture(edit self, detection: Detection) -> Int {
  proved require @recent.has(detection)
  proved require detection.pulse.sample >= @now - @setup.limits.max_age
  claim @now == old @now and @has_joined_capture(old self, detection, result)
  claim every id: Int { @sources.get(id)?.terms == (old @sources).get(id)?.terms }
  claim if @captures.size > (old @captures).size { result == old @captures_opened + 1 }

  Setup { grouping, screening, .. } = @setup
  source_id = source.find_match(@sources, detection)
  at = capture.find_event(@captures, source_id, detection.pulse, grouping, screening)
    else @captures.size
  if at == @captures.size {
    @captures_opened += 1
    percent = if source_id is some(matched) { @sources[matched].terms.percent } else { 100 }
    @captures.push(Capture.new(@captures_opened, source_id, percent, detection))
  }

  slice = @memory.timing.slice_samples
  cells = @setup.receiver.sweep(detection.pulse, @setup.padding, slice)
  edit joined = @captures[at]
  var changed = joined.drop_overwritten(@memory.oldest_sample(@now))
  changed.add_all(joined.add(detection, cells, slice, @recent, grouping, screening))
  if source_id is some(matched) { @sources[matched].decide_place(edit joined, screening) }
  ask_disks(edit @disks, joined, changed, screening)

  proof joining_only_adds(@setup, slice, detection, cells, at, old @captures, @captures)
  @captures[at].id
}

// Tells every disk what a capture now wants, for these needs.
fn ask_disks(edit disks: List<Disk>, asker: Capture, needs: Set<Need>, screening: Screening) {
  proved require every owner in disks { asker.is_aligned(owner.memory.timing.slice_samples) }
  claim disks.size == (old disks).size and every at, owner in disks {
    every ask: Ask {
      if ask.capture == asker.id and ask.scope.includes_any(needs) {
        ask.cell.first_sample < asker.batched_from
          or owner.is_asked(ask) == asker.wants(ask, screening)
      } else {
        owner.is_asked(ask) == (old disks)[at].is_asked(ask)
      }
    }
  }

  requests = asker.requests(needs, screening)
  for edit each_disk in disks { each_disk.set_requests(asker.id, requests) }
}

// Tells every disk all that a capture now wants, after a change to its verdict or its percent.
fn ask_afresh(edit disks: List<Disk>, asker: Capture, screening: Screening) {
  proved require every owner in disks { asker.is_aligned(owner.memory.timing.slice_samples) }
  claim disks.size == (old disks).size and every at, owner in disks {
    every ask: Ask {
      was_asked = (old disks)[at].is_asked(ask)
      if ask.capture != asker.id {
        owner.is_asked(ask) == was_asked
      } else {
        ask.cell.first_sample < asker.batched_from
          or owner.is_asked(ask) == asker.wants(ask, screening)
          or was_asked
            and not (asker.needs.get(ask.cell) is some(need) and ask.scope.includes(need))
      }
    }
  }

  ask_disks(edit disks, asker, asker.batched_needs(), screening)
}
