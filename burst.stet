// Decides which slices of a radio array's recording memory to save when a burst is detected. The
// daemon that calls it owns the buffers, the disks and the clock.
//
// All times are in samples. `now` is how many each band has recorded so far, and never goes back.

// A panic would take the daemon down with it.
must only panic explicitly

part spec/burst, proofs/burst

import ./core/capture { Capture, Detection, Grouping, Place }
import ./core/disk { Disk }
import ./core/dispersion { Pulse, Receiver }
import ./core/interference { Screening, Verdict }
import ./core/protocol { Fate, Order, Outcome, Piece }
import ./core/ranges { Range }
import ./core/request { Ask, Need }
import ./core/source { Known, Source, Terms }
import ./core/timing { Memory, Timing }
import ./core/units { Antenna, Cell, Length, MilliDm, MilliSnr, PositiveLength, Sample }

pub type AntennaCount = Int where 1 <= it <= 1 << 16

// The candidates that the director accepts. These bound the slices of one candidate, but nothing
// limits a capture's length: it grows for as long as each new candidate is its brightest. Its
// memory grows with it, and so does the time that its report takes, during which no disk gets an
// order.
pub data Limits {
  max_milli_dm: MilliDm,
  max_width: PositiveLength,
  // How long after its `sample` a candidate may be reported. Allow for the longest sweep.
  max_age: PositiveLength,
  // How far a `now` or an `ended_at` may be after the director's clock, once that has left 0. If
  // this is 0, there's no limit.
  max_time_step: Length = 0,
} where max_milli_dm > 0, "every dispersed candidate would be refused"

pub data Settings {
  receiver: Receiver,
  timing: Timing,
  // How many antennas each disk serves. Antennas are numbered from 0, starting with disk 0's.
  antennas_per_disk: List<AntennaCount>,
  // Extra samples to save before and after a burst, in each band.
  padding: Length,
  grouping: Grouping,
  screening: Screening,
  limits: Limits,
}
  where 1 <= antennas_per_disk.size <= 1 << 16, "an array has from 1 to 65,536 disks",
    screening.min_milli_dm <= limits.max_milli_dm, "every candidate would be discounted"

// One detection of a possible burst. Any numbers may be passed, and bad ones are refused.
pub data Candidate {
  // When the burst began, at the top of the highest band.
  sample: Int,
  width: Int,
  // Its dispersion measure, in thousandths of a parsec per cubic centimeter.
  milli_dm: Int,
  // Its signal-to-noise ratio, in thousandths.
  milli_snr: Int,
  // Any number that identifies the beam that saw it.
  beam: Int,
}

pub data Report {
  capture: Int,
  // The id of the source that its candidates matched, or 0 if they matched none.
  source: Int,
  // The capture's brightest candidate.
  lead: Candidate,
  candidate_count: Int,
  verdict: Verdict,
  // The lead's `milli_snr`, after its source's percent and any discount.
  strength: Int,
  // Whether it's capped or below `min_strength`, so that no slices are ordered for its sake.
  is_dismissed: Bool,
  // Whether its source's cap was used up when it first reached `min_strength`.
  is_capped: Bool,
  // Every slice that the capture needs, by band and then by time.
  ranges: List<Range>,
}

// Why a call was refused. Nothing has changed.
pub type Refusal =
  // The time is earlier than one that was given before, more than `max_time_step` ahead, or out of
  // range.
  | bad_time
  | bad_width
  | bad_dm
  | bad_snr
  // The candidate's sample hasn't been recorded.
  | not_recorded
  // The candidate is older than `max_age`.
  | too_old
  | unknown_disk
  // No disk is carrying out that order. It may have been reported already.
  | unknown_order
  | unknown_capture
  // No source has that id. It may have been removed.
  | unknown_source
  // The DM range is reversed, there are no beams, the percent is above 1,000, or a number other
  // than a beam is negative.
  | bad_source
  // The memory's new length is below its present one, or above 2^48.
  | bad_length

// The settings that never change. That's all but the timing, which goes into a Memory.
data Setup {
  receiver: Receiver,
  antennas_per_disk: List<AntennaCount>,
  padding: Length,
  grouping: Grouping,
  screening: Screening,
  limits: Limits,
}

pub type Director {
  setup: Setup,
  // Each disk has the same.
  memory: Memory,
  disks: List<Disk>,
  captures: List<Capture> = [],
  captures_opened: Size = 0,
  // Where the closed captures' cells begin, until the disks can forget those times.
  closed_starts: Set<Int> = Set(),
  // The sources that haven't been removed, by id.
  sources: Map<Int, Known> = Map(),
  sources_added: Size = 0,
  now: Sample = 0,
  // The latest candidates, as they came, with all that could be near one that's yet to come.
  recent: Deque<Detection> = Deque(),
  // The fate of every slice whose copy has ended for good, even those that the disks have
  // forgotten.
  ledger: ProofOnly<SpecMap<Piece, Fate>> = proof_only(SpecMap<Piece, Fate>()),
  // Every candidate that was ever accepted.
  accepted: ProofOnly<List<Detection>> = proof_only([]),
}
  claim every owner in @disks { owner.clock <= @now and owner.memory == @memory }

  // No slice is saved twice, since one that's in the ledger is never being copied.
  claim every owner in @disks {
    if owner.piece_being_copied() is some(piece) { not @ledger.has(piece) }
  }

  // Nothing that was saved is ever struck off. Each `every method` claim is proved, one method at a
  // time, though the C header lists them all as not proved.
  claim every method {
    every piece, fate in old @ledger { @ledger.get(piece) == fate }
  }

  // The disks agree with the ledger, about every slice that could still be ordered or reported.
  claim every owner in @disks {
    every piece: Piece {
      if owner.serves(piece.antenna) {
        owner.remembered(piece) == @ledger.get(piece)
          or owner.remembered(piece) is none and @may_forget(owner, piece.cell)
      }
    }
  }

  claim every _, fate in @ledger { fate != :pending }

  // A disk only copies or remembers what an open capture needs, or a closed one did.
  claim every start in @closed_starts { @is_gone(start, @now) }
  claim every owner in @disks {
    if owner.cell_being_copied() is some(cell) { @needs(cell) }
  }

  claim every owner in @disks {
    every piece: Piece {
      owner.remembered(piece) is none
        or @needs(piece.cell)
        or @closed_starts.has(piece.cell.first_sample)
    }
  }

  // No call moves the clock by more than the limit, once it has started.
  claim every method {
    @setup.limits.max_time_step == 0
      or old @now == 0
      or @now - old @now <= @setup.limits.max_time_step
  }

  // Each call changes only what it's for.
  claim every method {
    @now >= old @now and @captures_opened >= old @captures_opened
  }
  claim every method { identical(@setup, old @setup) }
  claim every method except [lengthen_memory] { @memory == old @memory }
  claim every method except [add_source] { @sources_added == old @sources_added }
  claim every method except [add_source, change_source, remove_source, add_candidate] {
    identical(@sources, old @sources)
  }

  claim every method except [finish_copy] { identical(@ledger, old @ledger) }
  claim every method except [add_candidate, count_beam] { @accepted == old @accepted }
  claim every method except [next_order, finish_copy] {
    every number: Int {
      @order_under_way(number) == (old self).order_under_way(number)
    }
  }

  claim every method except [add_candidate, count_beam, change_source, take_final_report, close] {
    identical(@captures, old @captures)
  }

  claim every open in @captures {
    not open.needs.is_empty() and open.is_aligned(@memory.timing.slice_samples)
  }

  // A capture's beams and verdict are never stale.
  claim every open in @captures {
    open.has_beams_of(@accepted, @setup.grouping, @setup.screening)
      and open.is_judged(@setup.screening)
  }

  // Its verdict depends on nothing but the candidates near its brightest, however long ago they
  // came.
  claim every open in @captures {
    open.is_judged_by(@accepted, @setup.grouping, @setup.screening)
  }

  // A candidate is only forgotten when none that's yet to come could be near it.
  claim every seen in @recent { @accepted.has(seen) }
  claim every seen in @accepted {
    @recent.has(seen)
      or seen.pulse.sample + @setup.grouping.max_sample_gap < @now - @setup.limits.max_age
  }

  // Of what's still in memory, every disk is asked for just what the open captures want.
  claim every open in @captures { open.batched_from <= @memory.oldest_sample(@now) }
  claim every open in @captures {
    is_heard(open, @disks, @memory.oldest_sample(@now), @setup.screening)
  }

  claim every owner in @disks {
    every ask: Ask {
      if owner.is_asked(ask) and not @is_gone(ask.cell.first_sample, @now) {
        any open in @captures { open.id == ask.capture }
      }
    }
  }

  claim every i in 0..@captures.size {
    @captures[i].id <= @captures_opened and every j in 0..i { @captures[j].id < @captures[i].id }
  }

  claim every id, _ in @sources { 1 <= id <= @sources_added }

  // A capture has its source's percent, and counts in full if it has no source.
  claim every open in @captures {
    if open.source is some(id) {
      1 <= id <= @sources_added
        and if @sources.get(id) is some(known) { open.percent == known.terms.percent }
    } else {
      open.percent == 100
    }
  }

  // A source's capture is decided as soon as it's strong enough, and no other ever is.
  claim every open in @captures {
    if open.source is none {
      open.place == :undecided
    } else {
      open.place != :undecided or not open.is_strong(@setup.screening)
    }
  }

  // A capture is decided once and for good, and a source's places go to no more captures than its
  // cap allows. Closing a capture gives no place back, since it leaves the sources alone.
  claim every method except [take_final_report, close] { @has_decided_fairly(old self) }
  claim every method except [take_final_report, close] { @has_kept_to_caps(old self) }

  // Each antenna has one disk, which is the one that the settings give it.
  claim @disks.size == @setup.antennas_per_disk.size and every number, owner in @disks {
    owner.number == number
      and owner.end_antenna - owner.first_antenna == @setup.antennas_per_disk[number]
  }

  claim ranges.are_in_antenna_order(@disks)
  claim every i in 0..@disks.size {
    every j in 0..i { @disks[j].end_antenna <= @disks[i].first_antenna }
  }

export fn Director.new(settings: Settings) -> Director {
  claim result.setup.is_from(settings) and result.now == 0
  claim result.memory.timing == settings.timing and result.memory.kept_from == 0
  claim result.ledger.is_empty() and result.captures.is_empty() and result.accepted.is_empty()
  claim result.sources.is_empty() and result.sources_added == 0
  claim every number: Int { result.order_under_way(number) is none }

  Settings { receiver, timing, antennas_per_disk, padding, grouping, screening, limits } = settings
  setup = Setup { receiver, antennas_per_disk, padding, grouping, screening, limits }
  memory = Memory { timing }
  var disks = List<Disk>(), first: Antenna = 0
  for number, count in settings.antennas_per_disk {
    disks.push(Disk.new(number, memory, first, first + count))
    first += count
  }

  Director { setup, memory, disks }
}

// Gives the memory a new length, which can't be shorter. Call it once every antenna really keeps
// that much in every band, and then ask about each disk, as you would after a candidate. What's
// been overwritten by `now` stays lost, and an order that's under way keeps its deadline.
export fn Director.lengthen_memory(edit self, buffer_samples: Int, now: Int) fails Refusal {
  claim if fails { identical(self, old self) }
  claim succeeds
    == ((old self).takes_now(now)
      and old @memory.timing.buffer_samples <= buffer_samples <= 1 << 48)
  claim if not (old self).takes_now(now) { never fails :bad_length }
  claim if (old self).takes_now(now) { never fails :bad_time }
  claim if succeeds {
    @now == now and @memory.timing.buffer_samples == buffer_samples
  }

  // A sample that's still in memory stays for the new length, and no other comes back.
  claim if succeeds {
    every sample in 0..=1 << 62 {
      every later: Int {
        if later >= now {
          @is_gone(sample, later)
            == ((old self).is_gone(sample, now) or later > sample + buffer_samples)
        }
      }
    }
  }

  // No other setting changes, and the present length only moves the clock.
  claim @memory.timing.slice_samples == old @memory.timing.slice_samples
  claim @memory.timing.copy_samples == old @memory.timing.copy_samples
  claim if buffer_samples == old @memory.timing.buffer_samples {
    identical(self, Director { ..old self, now: @now })
  }

  time = @checked_time(now, earliest: @now)
  length = PositiveLength.of(buffer_samples) else fail :bad_length
  if length < @memory.timing.buffer_samples { fail :bad_length }

  @now = time
  if length == @memory.timing.buffer_samples { return }

  @memory = @memory.lengthened(length, time)
  for edit each_disk in @disks { each_disk.lengthen_memory(length, time) }
}

// Names a source, for the candidates that come from now on. Returns its id, which counts from 1 and
// is never used again.
export fn Director.add_source(edit self, terms: Source) -> Int fails Refusal {
  claim if fails { identical(self, old self) }
  claim succeeds == are_good_terms(terms)
  claim @now == old @now and @keeps_other_sources(old self, old @sources_added + 1)
  claim if succeeds {
    result == old @sources_added + 1
      and result == @sources_added
      and @sources.get(result)?.terms == terms
  }

  checked = Terms.of(terms) else fail :bad_source
  @sources_added += 1
  @sources[@sources_added] = Known.new(checked)
  @sources_added
}

// Replaces all of a source's terms. The new percent applies at once to its open captures, so ask
// about each disk afterward, as you would after a candidate.
export fn Director.change_source(edit self, source_id: Int, terms: Source) fails Refusal {
  claim if fails { identical(self, old self) }
  claim succeeds == ((old @sources).has(source_id) and are_good_terms(terms))
  claim @now == old @now and @keeps_other_sources(old self, source_id)
  claim if succeeds { @sources.get(source_id)?.terms == terms }

  // Its own captures take the new percent, and all the others stay as they were.
  claim @captures.size == (old @captures).size and every at, open in old @captures {
    if succeeds and open.source == source_id {
      @captures[at].is_reweighed(open, terms.percent)
    } else {
      identical(@captures[at], open)
    }
  }

  claim capture.are_newest_placed_first(old @captures, @captures)

  spec oldest_sample = @memory.oldest_sample(@now)
  edit known = @sources.get(source_id) else fail :unknown_source
  old_percent = known.terms.percent
  known.terms = Terms.of(terms) else fail :bad_source
  if terms.percent == old_percent { return }
  known.reweigh(source_id, edit @captures, @setup.screening)

  for at, open in @captures {
    invariant every i, other in @captures {
      is_heard(
        if i < at { other } else { (old @captures)[i] },
        @disks,
        oldest_sample,
        @setup.screening,
      )
    }

    if open.source == source_id { ask_afresh(edit @disks, open, @setup.screening) }
  }

  prove every id: Int {
    id == source_id
      or capture.count_placed(@captures, id) == capture.count_placed(old @captures, id)
  } by {
    if id != source_id { capture.placed_differ_at(old @captures, @captures, -1, id) }
  }
}

// Forgets a source, so that no more candidates match it. Its open captures stay as they are.
export fn Director.remove_source(edit self, source_id: Int) fails Refusal {
  claim if fails { identical(self, old self) }
  claim succeeds == (old @sources).has(source_id)
  claim @now == old @now and @keeps_other_sources(old self, source_id)
  claim not @sources.has(source_id)

  if not @sources.has(source_id) { fail :unknown_source }
  @sources.swap_remove(source_id)
}

// Takes in a candidate, and returns the id of the capture that it joined or opened.
export fn Director.add_candidate(edit self, candidate: Candidate, now: Int) -> Int fails Refusal {
  claim if fails { identical(self, old self) }
  claim succeeds
    == ((old self).takes_now(now)
      and max(now - @setup.limits.max_age, 0) <= candidate.sample < now
      and 1 <= candidate.width <= @setup.limits.max_width
      and 0 <= candidate.milli_dm <= @setup.limits.max_milli_dm
      and 0 <= candidate.milli_snr <= 1 << 48)
  claim if succeeds { @now == now }
  claim if succeeds {
    candidate.detection() is some(seen) and @accepted == old @accepted + [seen]
  }

  // The capture needs the whole burst and its padding, at least as brightly as the candidate.
  claim if succeeds {
    candidate.detection() is some(seen) and any joined in @captures {
      joined.id == result and @setup.is_covered(seen, joined, @memory.timing.slice_samples)
    }
  }

  // It joins its source's nearest capture that's close enough or opens one, and at most judges the
  // others again.
  claim if succeeds {
    candidate.detection() is some(seen) and any at, joined in @captures {
      joined.id == result
        and source.is_match(joined.source, @sources, seen)
        and @setup.has_joined(seen, at, old @captures, @captures, @memory.timing.slice_samples)
    }
  }

  // It can only cost a capture a slice or any strength by showing that event to be in too many
  // beams. For that it has to be within both gaps of the brightest, be at least half as bright, and
  // be dispersed like a burst.
  claim if succeeds {
    candidate.detection() is some(seen) and every at, open in old @captures {
      @captures[at].wants_no_less(open, @setup.screening)
        or open.counts(seen, @setup.grouping, @setup.screening)
          and open.verdict == :sky
          and @captures[at].verdict == :local_many_beams
          and candidate.milli_dm >= @setup.screening.min_milli_dm
    }
  }

  // It's discounted for low dispersion exactly when its own is low.
  claim if succeeds {
    every open in @captures {
      if open.id == result {
        (open.verdict == :local_low_dm) == (candidate.milli_dm < @setup.screening.min_milli_dm)
      }
    }
  }

  // No earlier candidate gets or loses that discount because of it.
  claim if succeeds {
    every at, open in old @captures {
      (@captures[at].verdict == :local_low_dm) == (open.verdict == :local_low_dm)
    }
  }

  // Whatever the settings, a burst that's reported at once is in time, and one that a single beam
  // saw isn't in too many.
  claim if candidate.sample == now - 1 { never fails :too_old }
  claim if succeeds and every seen in @accepted { seen.beam == candidate.beam } {
    every open in @captures { open.verdict != :local_many_beams }
  }

  // It leaves the sources' terms alone.
  claim every id: Int { @sources.get(id)?.terms == (old @sources).get(id)?.terms }

  // A new capture's id has never been used.
  claim if succeeds and @captures.size > (old @captures).size { result == old @captures_opened + 1 }

  time = @checked_time(now, earliest: @now)
  detection = checked_detection(candidate, @setup.limits, time)
  prove (old self).takes_now(now)
  prove max(now - @setup.limits.max_age, 0) <= candidate.sample < now
  prove 1 <= candidate.width <= @setup.limits.max_width
  prove 0 <= candidate.milli_dm <= @setup.limits.max_milli_dm
  prove 0 <= candidate.milli_snr <= 1 << 48
  @now = time
  @count_beam(detection)
  spec counted = @captures
  spec asked = @disks

  oldest_sample = @memory.oldest_sample(time)
  slice = @memory.timing.slice_samples
  cells = @setup.receiver.sweep(detection.pulse, @setup.padding, slice)
  source_id = source.find_match(@sources, detection)
  at = capture.find_event(@captures, source_id, detection.pulse, @setup.grouping, @setup.screening)
    else @captures.size
  if at == @captures.size {
    @captures_opened += 1
    percent = if source_id is some(matched) { @sources[matched].terms.percent } else { 100 }
    @captures.push(Capture.new(@captures_opened, source_id, percent, detection))
  }

  spec before = @captures[at]
  edit joined = @captures[at]
  id = joined.id
  var changed = joined.drop_overwritten(oldest_sample)
  changed.add_all(joined.add(detection, cells, slice, @recent, @setup.grouping, @setup.screening))
  prove joined.has_beams_of(@accepted, @setup.grouping, @setup.screening)
  if source_id is some(matched) {
    @sources[matched].decide_place(edit joined, @setup.screening)
  }

  prove is_heard(before, asked, oldest_sample, @setup.screening)
  prove every ask: Ask {
    ask.cell.first_sample < oldest_sample
      or ask.scope.includes_any(changed)
      or joined.wants(ask, @setup.screening) == before.wants(ask, @setup.screening)
  }

  ask_disks(edit @disks, joined, changed, @setup.screening)
  prove is_heard(joined, @disks, oldest_sample, @setup.screening)
  prove every i, open in counted {
    i == at or is_heard(open, @disks, oldest_sample, @setup.screening)
  }

  proof capture.beams_give_the_verdict(@captures[at], @accepted, @setup.grouping, @setup.screening)
  proof sweep_is_needed(@setup, slice, detection, cells, before, @captures[at])
  spec was = (old @captures).get(at) else before
  proof needs_only_rise(@setup.screening, detection, cells, was, @captures[at])
  prove @setup.has_joined(detection, at, old @captures, @captures, slice)
  prove every cell, _ in @captures[at].needs {
    before.needs.has(cell)
      or cell.first_sample + slice > @now - @setup.limits.max_age - @setup.padding
  }

  prove every i, open in old @captures {
    every cell, _ in open.needs { @captures[i].needs.has(cell) }
  }

  prove every cell: Cell {
    if (old self).needs(cell) { @needs(cell) }
  }

  prove every i, owner in @disks { identical(owner.finished, (old @disks)[i].finished) }
  prove every i, open in counted { i == at or identical(@captures[i], open) }
  prove every i, open in old @captures {
    if i != at and @captures[i].verdict == open.verdict {
      @captures[i].wants_no_less(open, @setup.screening)
    }
  }

  prove every i, open in old @captures {
    @captures[i].wants_no_less(open, @setup.screening)
      or open.verdict == :sky and @captures[i].verdict != :sky
  }

  prove every other: Int {
    capture.count_placed(@captures, other) - Int(@captures[at].has_place_of(other))
      == capture.count_placed(old @captures, other) - Int(before.has_place_of(other))
  } by {
    capture.placed_differ_at(old @captures, @captures, at, other)
  }

  proof capture.one_beam_is_few(
    @captures, @accepted, candidate.beam, @setup.grouping, @setup.screening,
  )
  id
}

// Counts a detection's beam against the open captures, and keeps it for those that are to come.
fn Director.count_beam(edit self, detection: Detection) {
  claim @accepted == old @accepted + [detection] and @recent.has(detection)
  claim @now == old @now and @captures_opened == old @captures_opened
  claim @captures.size == (old @captures).size and every at, open in old @captures {
    @captures[at].is_rejudged(open)
      and (@captures[at].verdict == open.verdict
        or open.counts(detection, @setup.grouping, @setup.screening)
          and open.verdict == :sky
          and @captures[at].verdict == :local_many_beams)
  }

  spec oldest_sample = @memory.oldest_sample(@now)
  horizon = @now - @setup.limits.max_age - @setup.grouping.max_sample_gap
  while @recent.first() is some(oldest) and oldest.pulse.sample < horizon { @recent.pop_front() }
  @recent.push_back(detection)
  @accepted = proof_only(@accepted + [detection])

  for at, edit open in @captures {
    invariant every i in at..@captures.size { identical(@captures[i], (old @captures)[i]) }
    invariant every other in @captures[..at] {
      other.has_beams_of(@accepted, @setup.grouping, @setup.screening)
        and other.is_judged(@setup.screening)
    }

    invariant every other in @captures { is_heard(other, @disks, oldest_sample, @setup.screening) }

    if open.count_beam(detection, @setup.grouping, @setup.screening) {
      ask_afresh(edit @disks, open, @setup.screening)
    }
  }

  prove every open in @captures {
    open.is_judged_by(@accepted, @setup.grouping, @setup.screening)
  } by {
    capture.beams_give_the_verdict(open, @accepted, @setup.grouping, @setup.screening)
  }
}

// Tells every disk what a capture now wants, for these needs.
fn ask_disks(edit disks: List<Disk>, asker: Capture, needs: Set<Need>, screening: Screening) {
  proved require every owner in disks { asker.is_aligned(owner.memory.timing.slice_samples) }
  claim disks.size == (old disks).size and every at, owner in disks {
    every ask: Ask {
      if ask.capture == asker.id and ask.scope.includes_any(needs) {
        ask.cell.first_sample < asker.batched_from
          or owner.is_asked(ask) == asker.wants(ask, screening)
      } else {
        owner.is_asked(ask) == (old disks)[at].is_asked(ask)
      }
    }
  }

  requests = asker.requests(needs, screening)
  for edit each_disk in disks { each_disk.set_requests(asker.id, requests) }
}

// Tells every disk all that a capture now wants, after a change to its verdict or its percent.
fn ask_afresh(edit disks: List<Disk>, asker: Capture, screening: Screening) {
  proved require every owner in disks { asker.is_aligned(owner.memory.timing.slice_samples) }
  claim disks.size == (old disks).size and every at, owner in disks {
    every ask: Ask {
      was_asked = (old disks)[at].is_asked(ask)
      if ask.capture != asker.id {
        owner.is_asked(ask) == was_asked
      } else {
        ask.cell.first_sample < asker.batched_from
          or owner.is_asked(ask) == asker.wants(ask, screening)
          or was_asked
            and not (asker.needs.get(ask.cell) is some(need) and ask.scope.includes(need))
      }
    }
  }

  ask_disks(edit disks, asker, asker.batched_needs(), screening)
}

// Returns the slice that a disk should begin to copy at once, or none if it's busy or should wait.
// Ask again when it ends a copy, after a candidate or a change to a source or to the memory, and at
// each multiple of `slice_samples`.
export fn Director.next_order(edit self, disk_number: Int, now: Int) -> Order? fails Refusal {
  claim if fails { identical(self, old self) }
  claim succeeds == ((old self).takes_now(now) and 0 <= disk_number < @disks.size)
  claim if succeeds { @now == now }

  // The slice is all recorded, will stay in memory for as long as a copy takes, and has never been
  // saved or given up on.
  claim if succeeds and result is some(order) {
    order.end_sample == order.first_sample + @memory.timing.slice_samples
      and order.end_sample <= now
      and not @is_gone(order.first_sample, now + @memory.timing.copy_samples)
      and every piece, _ in @ledger { not order.is_for(piece) }
  }

  // The order is for a free disk and one of its antennas, and tells it the true deadline.
  claim if succeeds and result is some(order) {
    (old self).order_under_way(disk_number) is none
      and order.disk == disk_number
      and @disks[disk_number].serves(order.antenna)
      and order.ordered_at == now
      and order.deadline == order.first_sample + @memory.timing.buffer_samples
  }

  // It's then under way, so `finish_copy` will take it back.
  claim if succeeds {
    every number: Int {
      @order_under_way(number)
        == if number == disk_number and result is not none {
          result
        } else {
          (old self).order_under_way(number)
        }
    }
  }

  // A capture wants it, and no slice that's stronger, or as strong and older, needs the disk before
  // the copy is due to end.
  claim if succeeds and result is some(order) {
    any ask: Ask {
      @wants(ask)
        and order.is_for(Piece { antenna: order.antenna, cell: ask.cell })
        and every other: Ask {
          if @is_imminent(@disks[disk_number], other) { not other.outranks(ask) }
        }
    }
  }

  // It's never ordered just for captures that are capped, or that have yet to take a place.
  claim if succeeds and result is some(order) {
    any open in @captures {
      (open.source is none or open.place == :taken)
        and any cell, _ in open.needs { order.is_for(Piece { antenna: order.antenna, cell }) }
    }
  }

  // A free disk only leaves a wanted slice waiting for the sake of a stronger one.
  claim if succeeds and result is none and @order_under_way(disk_number) is none {
    every ask: Ask {
      if @is_waiting(@disks[disk_number], ask, now) {
        any other: Ask {
          @is_imminent(@disks[disk_number], other) and other.strength > ask.strength
        }
      }
    }
  }

  @check_in(disk_number, now)
  spec checked_in = self
  prove every ask: Ask {
    if @disks[disk_number].is_asked(ask) and not @is_gone(ask.cell.first_sample, @now) {
      @needs(ask.cell)
    }
  }

  order = @disks[disk_number].next_order(@now)
  prove if @disks[disk_number].cell_being_copied() is some(cell) { checked_in.needs(cell) }
  proof disk_knows_what_waits(self, disk_number)
  prove every ask: Ask {
    if @is_imminent(@disks[disk_number], ask) {
      @disks[disk_number].is_asked(ask)
        and @disks[disk_number].is_waiting(ask.cell, @now, @now + @memory.timing.copy_samples - 1)
    }
  }

  prove every ask: Ask {
    if order is some(given) and given.is_for(Piece { antenna: given.antenna, cell: ask.cell }) {
      @disks[disk_number].is_asked(ask) == @wants(ask)
    }
  }

  order
}

// Returns whether a disk's copy is past its deadline, or the disk would at once be given a more
// urgent slice if it were freed. A daemon that can stop the copy should, and finish it with
// `try_again`. Asking finishes nothing, so a copy that has ended can still be finished as `copied`.
// Ask after a candidate or a change to a source or to the memory, at each multiple of
// `slice_samples`, and just after the deadline.
export fn Director.should_interrupt(edit self, disk_number: Int, now: Int) -> Bool fails Refusal {
  claim if fails { identical(self, old self) }
  claim succeeds == ((old self).takes_now(now) and 0 <= disk_number < @disks.size)
  claim if succeeds { @now == now }

  // A disk is never left with a copy whose slice has been overwritten.
  claim if succeeds and not result and @order_under_way(disk_number) is some(order) {
    not @is_gone(order.first_sample, now)
  }

  // It says yes exactly when the order's deadline has passed, or the disk's next slice is recorded
  // and is more urgent than the copy.
  claim if succeeds {
    result
      == (@order_under_way(disk_number) is some(order)
        and (now > order.deadline or any ask: Ask {
          @is_waiting(@disks[disk_number], ask, now)
            and @is_more_urgent(ask, order)
            and every other: Ask {
              if @is_imminent(@disks[disk_number], other) { not other.outranks(ask) }
            }
        }))
  }

  @check_in(disk_number, now)
  cell = @disks[disk_number].cell_being_copied() else return false
  if @disks[disk_number].is_overdue(@now) { return true }
  choice = @disks[disk_number].choose(@now)
  proof disk_knows_what_waits(self, disk_number)
  next = choice else return false

  // This is the usual case, and it saves looking through the captures.
  if next.cell == cell { return false }
  own = @strength_of(cell) else return true
  next.strength > own or next.strength == own and next.cell.first_sample < cell.first_sample
}

// Returns the greatest strength with which a capture wants a cell, or none if none does.
fn Director.strength_of(self, cell: Cell) -> Int? {
  claim if result is some(strength) {
    any open in @captures {
      open.needs.get(cell) is some(need) and @wants(Ask {
        capture: open.id,
        scope: open.scope_of(need, @setup.screening),
        cell,
        strength,
      })
    }
  }

  claim every ask: Ask {
    if @wants(ask) and ask.cell == cell { result is some(strength) and ask.strength <= strength }
  }

  @captures.filter_map(open => open.strength_of(cell, @setup.screening)).max()
}

// Moves the clock on, for a question about a disk.
fn Director.check_in(edit self, disk_number: Int, now: Int) fails Refusal {
  time = @checked_time(now, earliest: @now)
  if not 0 <= disk_number < @disks.size { fail :unknown_disk }
  @now = time
}

// Records how an order's copy ended, frees its disk, and returns the slice's fate. Every order has
// to be passed back, unchanged. `ended_at` may be earlier than the last `now`, so a copy that ended
// in time counts even if the news of it is slow.
export fn Director.finish_copy(edit self, order: Order, outcome: Outcome, ended_at: Int) -> Fate
    fails Refusal {
  claim if fails { identical(self, old self) }

  // It takes back exactly the orders that are under way, and that disk alone is then free.
  claim succeeds
    == ((old self).order_under_way(order.disk) == order
      and order.ordered_at <= ended_at
      and (old self).believes(ended_at))
  claim if succeeds {
    @now == max(old @now, ended_at) and every number: Int {
      @order_under_way(number)
        == if number == order.disk { none } else { (old self).order_under_way(number) }
    }
  }

  // A slice is called saved exactly when it was copied by its order's deadline.
  claim if succeeds {
    (result == :saved) == (outcome == :copied and ended_at <= order.deadline)
  }

  // A copy that ends now or later is only saved if its slice is still in memory then.
  claim if succeeds and result == :saved and ended_at >= old @now {
    not @is_gone(order.first_sample, ended_at)
  }

  claim if succeeds {
    match outcome {
      :copied => result is :saved | :lost_copied_late
      :failed => result == :lost_copy_failed
      :try_again => result is :pending | :lost_overwritten
    }
  }

  // The slice had no fate before. Now it's in the ledger, unless it's to be tried again.
  claim if succeeds {
    every piece: Piece {
      if order.is_for(piece) { not (old @ledger).has(piece) and result == @fate_of(piece) }
    }
  }

  claim if succeeds {
    every piece: Piece {
      if order.is_for(piece) and outcome != :try_again {
        @ledger.get(piece) == result
      } else {
        @ledger.get(piece) == (old @ledger).get(piece)
      }
    }
  }

  is_known = @disks.get(order.disk) is some(its_disk) and its_disk.is_carrying_out(order)
  if not is_known { fail :unknown_order }
  time = @checked_time(ended_at, earliest: order.ordered_at)

  @now = max(@now, time)
  spec copied = @disks[order.disk].piece_being_copied()
  fate = @disks[order.disk].finish(order, outcome, time, @now)
  @ledger = proof_only(
    if copied is some(piece) and outcome != :try_again {
      @ledger.with_entry(piece, fate)
    } else {
      @ledger
    }
  )
  fate
}

// Returns a capture's report, as it stood at the latest time that the director was given.
export fn Director.report(self, capture_id: Int) -> Report fails Refusal {
  claim succeeds == @captures.any(open => open.id == capture_id)
  claim if succeeds {
    any open in @captures { open.id == capture_id and @is_report_on(result, open) }
  }

  @report_on(@captures.first_where(open => open.id == capture_id) else fail :unknown_capture)
}

// Returns the ids of the captures whose final reports haven't been taken, oldest first.
export fn Director.open_captures(self) -> List<Int> {
  claim result.size == @captures.size and every at, open in @captures { result[at] == open.id }

  @captures.map(open => open.id)
}

// Returns a report that can no longer change, if there is one, and forgets its capture. Call this
// regularly until it returns none, since it's what frees the director's memory.
export fn Director.take_final_report(edit self, now: Int) -> Report? fails Refusal {
  claim if fails { identical(self, old self) }
  claim succeeds == (old self).takes_now(now)
  claim if succeeds { @now == now }

  // It's the report of a capture that's over, which is the only one to be closed.
  claim if succeeds and result is some(report) {
    any at, ended in old @captures {
      @is_report_on(report, ended)
        and @is_over(ended)
        and identical(@captures, (old @captures).without(at))
    }
  }

  // It leaves no slice's fate open.
  claim if succeeds and result is some(report) {
    every range in report.ranges { not range.fates.has(:pending) }
  }

  // It frees the disks' memory too.
  claim if succeeds and result is not none { @has_forgotten_the_past() }

  // No report is held back.
  claim if succeeds and result is none {
    identical(@captures, old @captures) and every open in @captures { not @is_over(open) }
  }

  @now = @checked_time(now, earliest: @now)
  at = try @captures.find_where(open => @is_final(open))
  report = @report_on(@captures[at])
  proof none_is_pending(self, report, @captures[at])
  @close(at)
  report
}

// Forgets a capture, and the fates that no other can need.
fn Director.close(edit self, at: Size) {
  require at < @captures.size
  proved require @is_over(@captures[at])
  claim identical(@captures, (old @captures).without(at))
  claim @has_forgotten_the_past()

  ended = @captures.remove(at)
  withdrawals = ended.withdrawals()
  for edit each_disk in @disks { each_disk.set_requests(ended.id, withdrawals) }

  starts = ended.starts()
  @closed_starts.add_all(starts)

  // No candidate that's yet to come can need a sample before this.
  horizon = @now - @setup.limits.max_age - @setup.padding
  past = @closed_starts.filter(start => start <= horizon - @memory.timing.slice_samples)
  forgotten = capture.unspanned(past, @captures)

  prove every cell: Cell {
    if (old self).needs(cell) { @needs(cell) or ended.needs.has(cell) }
  }

  prove every i, owner in @disks { identical(owner.finished, (old @disks)[i].finished) }
  prove every start in old @closed_starts { @closed_starts.has(start) }
  prove every cell, _ in ended.needs { @closed_starts.has(cell.first_sample) }
  prove every start in @closed_starts { @is_gone(start, @now) }
  prove every start in forgotten { @is_gone(start, @now) }
  prove every open in @captures {
    every cell, _ in open.needs { not forgotten.has(cell.first_sample) }
  }

  prove every owner in @disks {
    if owner.cell_being_copied() is some(cell) { @needs(cell) }
  }

  prove every owner in @disks {
    every piece: Piece {
      owner.remembered(piece) is none
        or @needs(piece.cell)
        or @closed_starts.has(piece.cell.first_sample)
    }
  }

  prove every owner in old @disks {
    every ask: Ask {
      if owner.is_asked(ask) and ask.capture == ended.id { @is_gone(ask.cell.first_sample, @now) }
    }
  }

  spec unforgetting = @disks
  spec closed = @closed_starts
  for edit each_disk in @disks { each_disk.forget(forgotten, @now) }
  @closed_starts.remove_all(forgotten)
  prove every start in closed { forgotten.has(start) or @closed_starts.has(start) }
  prove every i, owner in @disks {
    every piece: Piece {
      owner.remembered(piece) is none
        or not forgotten.has(piece.cell.first_sample)
          and unforgetting[i].remembered(piece) is not none
    }
  }

  prove every start in closed {
    if start + @memory.timing.slice_samples <= horizon { past.has(start) }
  }
}

// A capture is final once no candidate can join it, and none of its slices can still be saved.
fn Director.is_final(self, subject: Capture) -> Bool {
  proved require not subject.needs.is_empty()
  claim result == @is_over(subject)

  last_sample_to_join = subject.lead.pulse.sample + @setup.grouping.max_sample_gap
  @now - @setup.limits.max_age > last_sample_to_join
    and @memory.oldest_sample(@now) > subject.newest_start
    and not @disks.any(owner => owner.cell_being_copied() is some(cell) and subject.needs.has(cell))
}

fn Director.report_on(self, subject: Capture) -> Report {
  proved require any open in @captures { identical(open, subject) }
  claim @is_report_on(result, subject)

  proof disks_know_the_truth(self, subject)
  Detection { pulse, milli_snr, beam } = subject.lead
  Pulse { sample, width, milli_dm } = pulse
  Report {
    capture: subject.id,
    source: subject.source else 0,
    lead: Candidate { sample, width, milli_dm, milli_snr, beam },
    candidate_count: subject.detections,
    verdict: subject.verdict,
    strength: subject.strength(@setup.screening),
    is_dismissed: subject.is_dismissed(@setup.screening),
    is_capped: subject.place == :capped,
    ranges: ranges.of_cells(subject.cells(), @disks, @memory.timing, @now),
  }
}

fn Director.checked_time(self, given: Int, earliest: Int) -> Sample fails Refusal {
  time = Sample.of(given) else fail :bad_time
  step = @setup.limits.max_time_step
  is_too_far_ahead = step > 0 and @now > 0 and time - @now > step
  if time < earliest or is_too_far_ahead { fail :bad_time }
  time
}

fn checked_detection(candidate: Candidate, limits: Limits, now: Sample) -> Detection fails Refusal {
  claim if succeeds { candidate.detection() == result }

  Candidate { sample, width, milli_dm, beam, .. } = candidate
  if not 0 <= sample < now { fail :not_recorded }
  if now - sample > limits.max_age { fail :too_old }
  if not 1 <= width <= limits.max_width { fail :bad_width }
  if not 0 <= milli_dm <= limits.max_milli_dm { fail :bad_dm }
  milli_snr = MilliSnr.of(candidate.milli_snr) else fail :bad_snr
  Detection { pulse: Pulse { sample, width, milli_dm }, milli_snr, beam }
}
