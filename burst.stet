// Decides which slices of a radio array's recording memory to save when a burst is detected. The
// daemon that calls it owns the buffers, the disks and the clock.
//
// All times are in samples. `now` is how many each band has recorded so far, and never goes back.
//
// This file has the types that the daemon sees, the director with what always holds of it, and its
// clock. The calls are in calls/, each with its claims first and its steps after them. The terms
// that the claims use are in spec/, and the lemmas that prove them are in proofs/.

// A panic would take the daemon down with it.
must only panic explicitly

part calls/candidates  // add_candidate
part calls/orders      // next_order, finish_copy
part calls/interrupts  // should_interrupt
part calls/reports     // report, open_captures
part calls/closing     // take_final_report
part calls/sources     // add_source, change_source, remove_source
part calls/memory      // lengthen_memory
part spec/burst, proofs/burst

import ./core/capture { Capture, Detection, Grouping, Place }
import ./core/disk { Disk }
import ./core/dispersion { Pulse, Receiver }
import ./core/interference { Screening, Verdict }
import ./core/protocol { Fate, Order, Outcome, Piece }
import ./core/ranges { Range }
import ./core/request { Ask, Need }
import ./core/source { Known, Source, Terms }
import ./core/timing { Memory, Timing }
import ./core/units { Antenna, Cell, Length, MilliDm, MilliSnr, PositiveLength, Sample }

pub type AntennaCount = Int where 1 <= it <= 1 << 16

// The candidates that the director accepts. These bound the slices of one candidate, but nothing
// limits a capture's length: it grows for as long as each new candidate is its brightest. Its
// memory grows with it, and so does the time that its report takes, during which no disk gets an
// order.
pub data Limits {
  max_milli_dm: MilliDm,
  max_width: PositiveLength,
  // How long after its `sample` a candidate may be reported. Allow for the longest sweep.
  max_age: PositiveLength,
  // How far a `now` or an `ended_at` may be after the director's clock, once that has left 0. If
  // this is 0, there's no limit.
  max_time_step: Length = 0,
} where max_milli_dm > 0, "every dispersed candidate would be refused"

pub data Settings {
  receiver: Receiver,
  timing: Timing,
  // How many antennas each disk serves. Antennas are numbered from 0, starting with disk 0's.
  antennas_per_disk: List<AntennaCount>,
  // Extra samples to save before and after a burst, in each band.
  padding: Length,
  grouping: Grouping,
  screening: Screening,
  limits: Limits,
}
  where 1 <= antennas_per_disk.size <= 1 << 16, "an array has from 1 to 65,536 disks",
    screening.min_milli_dm <= limits.max_milli_dm, "every candidate would be discounted"

// One detection of a possible burst. Any numbers may be passed, and bad ones are refused.
pub data Candidate {
  // When the burst began, at the top of the highest band.
  sample: Int,
  width: Int,
  // Its dispersion measure, in thousandths of a parsec per cubic centimeter.
  milli_dm: Int,
  // Its signal-to-noise ratio, in thousandths.
  milli_snr: Int,
  // Any number that identifies the beam that saw it.
  beam: Int,
}

pub data Report {
  capture: Int,
  // The id of the source that its candidates matched, or 0 if they matched none.
  source: Int,
  // The capture's brightest candidate.
  lead: Candidate,
  candidate_count: Int,
  verdict: Verdict,
  // The lead's `milli_snr`, after its source's percent and any discount.
  strength: Int,
  // Whether it's capped or below `min_strength`, so that no slices are ordered for its sake.
  is_dismissed: Bool,
  // Whether its source's cap was used up when it first reached `min_strength`.
  is_capped: Bool,
  // Every slice that the capture needs, by band and then by time.
  ranges: List<Range>,
}

// Why a call was refused. Nothing has changed.
pub type Refusal =
  // The time is earlier than one that was given before, more than `max_time_step` ahead, or out of
  // range.
  | bad_time
  | bad_width
  | bad_dm
  | bad_snr
  // The candidate's sample hasn't been recorded.
  | not_recorded
  // The candidate is older than `max_age`.
  | too_old
  | unknown_disk
  // No disk is carrying out that order. It may have been reported already.
  | unknown_order
  | unknown_capture
  // No source has that id. It may have been removed.
  | unknown_source
  // The DM range is reversed, there are no beams, the percent is above 1,000, or a number other
  // than a beam is negative.
  | bad_source
  // The memory's new length is below its present one, or above 2^48.
  | bad_length

// The settings that never change. That's all but the timing, which goes into a Memory.
data Setup {
  receiver: Receiver,
  antennas_per_disk: List<AntennaCount>,
  padding: Length,
  grouping: Grouping,
  screening: Screening,
  limits: Limits,
}

pub type Director {
  setup: Setup,
  // Each disk has the same.
  memory: Memory,
  disks: List<Disk>,
  captures: List<Capture> = [],
  captures_opened: Size = 0,
  // Where the closed captures' cells begin, until the disks can forget those times.
  closed_starts: Set<Int> = Set(),
  // The sources that haven't been removed, by id.
  sources: Map<Int, Known> = Map(),
  sources_added: Size = 0,
  now: Sample = 0,
  // The latest candidates, as they came, with all that could be near one that's yet to come.
  recent: Deque<Detection> = Deque(),
  // The fate of every slice whose copy has ended for good, even those that the disks have
  // forgotten.
  ledger: ProofOnly<SpecMap<Piece, Fate>> = proof_only(SpecMap<Piece, Fate>()),
  // Every candidate that was ever accepted.
  accepted: ProofOnly<List<Detection>> = proof_only([]),
}
  claim every owner in @disks { owner.clock <= @now and owner.memory == @memory }

  // No slice is saved twice, since one that's in the ledger is never being copied.
  claim every owner in @disks {
    if owner.piece_being_copied() is some(piece) { not @ledger.has(piece) }
  }

  // Nothing that was saved is ever struck off. Each `every method` claim is proved, one method at a
  // time, though the C header lists them all as not proved. They only cover methods, so any new
  // function that edits a director has to be one.
  claim every method {
    every piece, fate in old @ledger { @ledger.get(piece) == fate }
  }

  // The disks agree with the ledger, about every slice that could still be ordered or reported.
  claim every owner in @disks {
    every piece: Piece {
      if owner.serves(piece.antenna) {
        owner.remembered(piece) == @ledger.get(piece)
          or owner.remembered(piece) is none and @may_forget(owner, piece.cell)
      }
    }
  }

  claim every _, fate in @ledger { fate != :pending }

  // A disk only copies or remembers what an open capture needs, or a closed one did.
  claim every start in @closed_starts { @is_gone(start, @now) }
  claim every owner in @disks {
    if owner.cell_being_copied() is some(cell) { @needs(cell) }
  }

  claim every owner in @disks {
    every piece: Piece {
      owner.remembered(piece) is none
        or @needs(piece.cell)
        or @closed_starts.has(piece.cell.first_sample)
    }
  }

  // No call moves the clock by more than the limit, once it has started.
  claim every method {
    @setup.limits.max_time_step == 0
      or old @now == 0
      or @now - old @now <= @setup.limits.max_time_step
  }

  // Each call changes only what it's for.
  claim every method {
    @now >= old @now and @captures_opened >= old @captures_opened
  }
  claim every method { identical(@setup, old @setup) }
  claim every method except [lengthen_memory] { @memory == old @memory }
  claim every method except [add_source] { @sources_added == old @sources_added }
  claim every method except [
    add_source,
    change_source,
    remove_source,
    add_candidate,
    join_capture,
  ] { identical(@sources, old @sources) }

  claim every method except [finish_copy] { identical(@ledger, old @ledger) }
  claim every method except [add_candidate, count_beam] { @accepted == old @accepted }
  claim every method except [next_order, finish_copy] {
    every number: Int {
      @order_under_way(number) == (old self).order_under_way(number)
    }
  }

  claim every method except [
    add_candidate,
    count_beam,
    join_capture,
    change_source,
    take_final_report,
    close,
  ] { identical(@captures, old @captures) }

  claim every open in @captures {
    not open.needs.is_empty() and open.is_aligned(@memory.timing.slice_samples)
  }

  // A capture's beams and verdict are never stale.
  claim every open in @captures {
    open.has_beams_of(@accepted, @setup.grouping, @setup.screening)
      and open.is_judged(@setup.screening)
  }

  // Its verdict depends on nothing but the candidates near its brightest, however long ago they
  // came.
  claim every open in @captures {
    open.is_judged_by(@accepted, @setup.grouping, @setup.screening)
  }

  // A candidate is only forgotten when none that's yet to come could be near it.
  claim every seen in @recent { @accepted.has(seen) }
  claim every seen in @accepted {
    @recent.has(seen)
      or seen.pulse.sample + @setup.grouping.max_sample_gap < @now - @setup.limits.max_age
  }

  // Of what's still in memory, every disk is asked for just what the open captures want.
  claim every open in @captures { open.batched_from <= @memory.oldest_sample(@now) }
  claim every open in @captures {
    is_heard(open, @disks, @memory.oldest_sample(@now), @setup.screening)
  }

  claim every owner in @disks {
    every ask: Ask {
      if owner.is_asked(ask) and not @is_gone(ask.cell.first_sample, @now) {
        any open in @captures { open.id == ask.capture }
      }
    }
  }

  claim every i in 0..@captures.size {
    @captures[i].id <= @captures_opened and every j in 0..i { @captures[j].id < @captures[i].id }
  }

  claim every id, _ in @sources { 1 <= id <= @sources_added }

  // A capture has its source's percent, and counts in full if it has no source.
  claim every open in @captures {
    if open.source is some(id) {
      1 <= id <= @sources_added
        and if @sources.get(id) is some(known) { open.percent == known.terms.percent }
    } else {
      open.percent == 100
    }
  }

  // A source's capture is decided as soon as it's strong enough, and no other ever is.
  claim every open in @captures {
    if open.source is none {
      open.place == :undecided
    } else {
      open.place != :undecided or not open.is_strong(@setup.screening)
    }
  }

  // A capture is decided once and for good, and a source's places go to no more captures than its
  // cap allows. Closing a capture gives no place back, since it leaves the sources alone.
  claim every method except [take_final_report, close] { @has_decided_fairly(old self) }
  claim every method except [take_final_report, close] { @has_kept_to_caps(old self) }

  // Each antenna has one disk, which is the one that the settings give it.
  claim @disks.size == @setup.antennas_per_disk.size and every number, owner in @disks {
    owner.number == number
      and owner.end_antenna - owner.first_antenna == @setup.antennas_per_disk[number]
  }

  claim ranges.are_in_antenna_order(@disks)
  claim every i in 0..@disks.size {
    every j in 0..i { @disks[j].end_antenna <= @disks[i].first_antenna }
  }

export fn Director.new(settings: Settings) -> Director {
  claim result.setup.is_from(settings) and result.now == 0
  claim result.memory.timing == settings.timing and result.memory.kept_from == 0
  claim result.ledger.is_empty() and result.captures.is_empty() and result.accepted.is_empty()
  claim result.sources.is_empty() and result.sources_added == 0
  claim every number: Int { result.order_under_way(number) is none }

  Settings { receiver, timing, antennas_per_disk, padding, grouping, screening, limits } = settings
  setup = Setup { receiver, antennas_per_disk, padding, grouping, screening, limits }
  memory = Memory { timing }
  var disks = List<Disk>(), first: Antenna = 0
  for number, count in setup.antennas_per_disk {
    disks.push(Disk.new(number, memory, first, first + count))
    first += count
  }

  Director { setup, memory, disks }
}

fn Director.checked_time(self, given: Int, earliest: Int) -> Sample fails Refusal {
  time = Sample.of(given) else fail :bad_time
  step = @setup.limits.max_time_step
  is_too_far_ahead = step > 0 and @now > 0 and time - @now > step
  if time < earliest or is_too_far_ahead { fail :bad_time }
  time
}

// Moves the clock on, for a question about a disk.
fn Director.check_in(edit self, disk_number: Int, now: Int) fails Refusal {
  time = @checked_time(now, earliest: @now)
  if not 0 <= disk_number < @disks.size { fail :unknown_disk }
  @now = time
}
