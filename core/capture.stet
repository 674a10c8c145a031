// One event, and the cells that it needs saved.

part asking

import ./dispersion { Pulse }
import ./interference { Screening, SourcePercent, Verdict }
import ./request { Ask, Batch, Need, Request, Requests, Scope, scopes_of }
import ./units { Cell, Length, MilliDm, MilliSnr, PositiveLength, Sample }

// A candidate whose numbers have been checked.
pub data Detection { pulse: Pulse, milli_snr: MilliSnr, beam: Int }

// How close a candidate has to be to a capture's brightest one, to count as the same event. The two
// also have to be on the same side of `min_milli_dm`, and of the same source or of none.
pub data Grouping { max_sample_gap: Length, max_milli_dm_gap: MilliDm }

// Whether a source's capture is within that source's cap. It's decided once, the first time that
// the capture is strong enough to be saved. One with no source is never decided.
pub type Place = undecided | taken | capped

pub type Capture {
  pub readonly id: Int,
  // The source that all its detections matched. Its percent is kept here, since the source may be
  // removed.
  pub readonly source: Int?,
  pub readonly percent: SourcePercent,
  pub readonly place: Place = :undecided,
  // The brightest detection, or the first of those that tie.
  pub readonly lead: Detection,
  pub readonly detections: Size = 0,
  pub readonly verdict: Verdict = :sky,
  // The beams of the detections that count against it, whichever capture those joined.
  beams: Set<Int> = Set(),
  // For each cell, the brightest detection that needs it. A faint detection's cells stay faint, so
  // that joining a bright one doesn't let it compete with that one's own.
  pub readonly needs: Map<Cell, Need> = Map(),
  // The same cells by their need, so that a detection only changes the requests that it overlaps.
  batches: Map<Need, Batch> = Map(),
  // Cells that begin before this sample may be in no batch, since they're overwritten.
  pub readonly batched_from: ProofOnly<Int> = proof_only(0),
  // Where its oldest and its newest cells begin.
  pub readonly oldest_start: Int = Int.max_value(),
  pub readonly newest_start: Int = 0,
}
  claim every cell, _ in @needs { @oldest_start <= cell.first_sample <= @newest_start }
  claim every _, need in @needs { need.milli_snr <= @lead.milli_snr }
  claim every cell: Cell {
    every need: Need {
      if is_batched(@batches, cell, need) { @needs.get(cell) == need }
    }
  }

  claim every cell, need in @needs {
    cell.first_sample < @batched_from or is_batched(@batches, cell, need)
  }

  claim @detections > 0 or @needs.is_empty()
  claim if @needs.is_empty() {
    @oldest_start == Int.max_value() and @newest_start == 0
  } else {
    (any cell, _ in @needs { cell.first_sample == @oldest_start })
      and any cell, _ in @needs { cell.first_sample == @newest_start }
  }

// Makes an empty capture, for a detection that's about to be added.
pub fn Capture.new(id: Int, source: Int?, percent: SourcePercent, lead: Detection) -> Capture {
  claim result.id == id and result.lead == lead and result.detections == 0
  claim result.source == source and result.percent == percent and result.place == :undecided
  claim result.beams.is_empty() and result.needs.is_empty()

  Capture { id, source, percent, lead }
}

// Returns the position of the capture that a pulse belongs to. If several of its source's are close
// enough, that's the nearest in time, and then the first.
pub fn find_event(
  captures: [Capture],
  source: Int?,
  pulse: Pulse,
  grouping: Grouping,
  screening: Screening,
) -> Int? {
  claim if result is some(at) { 0 <= at < captures.size }
  claim is_home(result else captures.size, captures, source, pulse, grouping, screening)

  var nearest: Int? = none, nearest_gap = grouping.max_sample_gap + 1
  for at, other in captures {
    invariant if nearest is some(best) {
      0 <= best < at and nearest_gap == captures[best].sample_gap(pulse)
    } else {
      nearest_gap == grouping.max_sample_gap + 1
    }

    // It's the right answer for the captures that have been looked at.
    invariant is_home(nearest else at, captures[..at], source, pulse, grouping, screening)

    gap = (other.lead.pulse.sample - pulse.sample).abs()
    if gap < nearest_gap and other.source == source and other.is_near(pulse, grouping, screening) {
      (nearest, nearest_gap) = (at, gap)
    }
  }

  nearest
}

// Whether a pulse belongs at a position: that of its source's nearest capture that's close enough,
// or past the end if none is.
pub spec fn is_home(
  at: Int,
  captures: [Capture],
  source: Int?,
  pulse: Pulse,
  grouping: Grouping,
  screening: Screening,
) -> Bool {
  if not 0 <= at < captures.size {
    return every other in captures {
      other.source != source or not other.is_close(pulse, grouping, screening)
    }
  }

  gap = captures[at].sample_gap(pulse)
  captures[at].source == source
    and captures[at].is_close(pulse, grouping, screening)
    and every i, other in captures {
      if other.source == source and other.is_close(pulse, grouping, screening) {
        gap < other.sample_gap(pulse) or gap == other.sample_gap(pulse) and at <= i
      }
    }
}

// Whether a pulse could be from the same event as its brightest detection.
fn Capture.is_near(self, pulse: Pulse, grouping: Grouping, screening: Screening) -> Bool {
  claim result == @is_close(pulse, grouping, screening)

  own = @lead.pulse
  (own.sample - pulse.sample).abs() <= grouping.max_sample_gap
    and (own.milli_dm - pulse.milli_dm).abs() <= grouping.max_milli_dm_gap
    // A capture has one verdict, which would be wrong for either the burst or the interference.
    and screening.is_low_dm(own.milli_dm) == screening.is_low_dm(pulse.milli_dm)
}

spec fn Capture.is_close(self, pulse: Pulse, grouping: Grouping, screening: Screening) -> Bool {
  @sample_gap(pulse) <= grouping.max_sample_gap
    and (@lead.pulse.milli_dm - pulse.milli_dm).abs() <= grouping.max_milli_dm_gap
    and (@lead.pulse.milli_dm < screening.min_milli_dm) == (pulse.milli_dm < screening.min_milli_dm)
}

spec fn Capture.sample_gap(self, pulse: Pulse) -> Int { (@lead.pulse.sample - pulse.sample).abs() }

// Counts a detection's beam if it's near and bright enough, whichever capture it joins. Returns
// whether that changed its standing.
pub fn Capture.count_beam(
  edit self,
  seen: Detection,
  grouping: Grouping,
  screening: Screening,
) -> Bool {
  claim @is_rejudged(old self)
  claim result == (@standing(screening) != (old self).standing(screening))
  claim result or every ask: Ask { @wants(ask, screening) == (old self).wants(ask, screening) }
  claim if @counts(seen, grouping, screening) {
    @is_judged(screening) and @beams.size >= (old @beams).size and every beam: Int {
      @beams.has(beam) == (beam == seen.beam or (old @beams).has(beam))
    }
  } else {
    identical(self, old self)
  }

  // A bright burst shows faintly in many beams' sidelobes, so those mustn't count against it.
  is_bright = seen.milli_snr * 2 >= @lead.milli_snr
  if not is_bright or not @is_near(seen.pulse, grouping, screening) { return false }

  before = @standing(screening)
  @beams.add(seen.beam)
  @verdict = screening.judge(@lead.pulse.milli_dm, @beams.size)
  @standing(screening) != before
}

// Adds a detection and the cells that it needs. If it's the brightest, the beams are counted again,
// from the `recent` detections, which have to include it. Returns the needs whose requests may have
// changed.
pub fn Capture.add(
  edit self,
  detection: Detection,
  cells: [Cell],
  slice: PositiveLength,
  recent: Deque<Detection>,
  grouping: Grouping,
  screening: Screening,
) -> Set<Need> {
  proved require recent.has(detection) and (@detections > 0 or @lead == detection)
  claim @has_added(old self, detection, cells) and @place == old @place
  claim @batched_from == old @batched_from
  claim if old @detections == 0 or @lead != old @lead {
    @has_beams_of(recent.items(), grouping, screening) and @is_judged(screening)
  } else {
    identical(@beams, old @beams) and @verdict == old @verdict
  }

  claim cells.is_empty() or not @needs.is_empty()
  claim every ask: Ask {
    ask.scope.includes_any(result)
      or ask.cell.first_sample < @batched_from
      or @wants(ask, screening) == (old self).wants(ask, screening)
  }

  standing = @standing(screening)
  is_brightest = @detections == 0 or detection.milli_snr > @lead.milli_snr
  @detections += 1
  if is_brightest {
    @lead = detection
    @beams.clear()
    for at, seen in recent {
      invariant @lead == detection
      invariant @has_beams_of(recent.items()[..at], grouping, screening)
      invariant @is_judged(screening) or not recent.items()[..at].has(detection)

      _ = @count_beam(seen, grouping, screening)
    }
  }

  need = Need { milli_snr: detection.milli_snr, slice_number: detection.pulse.sample / slice }
  var changed = @raise(cells, need)
  if @standing(screening) != standing { changed.add_all(@batched_needs()) }
  changed
}

pub fn Capture.set_percent(edit self, percent: SourcePercent) {
  claim identical(self, Capture { ..old self, percent })

  @percent = percent
}

pub fn Capture.set_place(edit self, place: Place) {
  proved require @place == :undecided
  claim identical(self, Capture { ..old self, place })

  @place = place
}

pub fn Capture.strength(self, screening: Screening) -> Int {
  screening.strength(@verdict, @percent, @lead.milli_snr)
}

pub fn Capture.is_dismissed(self, screening: Screening) -> Bool {
  @place == :capped or @strength(screening) < screening.min_strength
}

// Returns the samples at which its cells begin.
pub fn Capture.starts(self) -> Set<Int> {
  claim every cell, _ in @needs { result.has(cell.first_sample) }
  claim every start in result {
    any cell, _ in @needs { cell.first_sample == start }
  }

  var starts = Set<Int>()
  for cell, _ in @needs { starts.add(cell.first_sample) }
  starts
}

// Returns those samples that no capture spans, from where its oldest cell begins to its newest.
pub fn unspanned(samples: Set<Int>, captures: [Capture]) -> Set<Int> {
  claim every sample: Int {
    result.has(sample)
      == (samples.has(sample)
        and every open in captures { not open.oldest_start <= sample <= open.newest_start })
  }

  // When reports have been left for later, most captures come after all of these.
  latest = samples.keys().max() else return Set()
  spans = captures.map(open => (open.oldest_start, open.newest_start))
  early = spans.filter(span => span.0 <= latest)
  samples.filter(sample => not early.any(span => span.0 <= sample <= span.1))
}

// Returns the cells that it needs, by band and then by time.
pub fn Capture.cells(self) -> List<Cell> {
  claim every cell: Cell { result.has(cell) == @needs.has(cell) }
  claim every i in 0..result.size {
    every j in 0..i {
      result[j].band < result[i].band
        or result[j].band == result[i].band and result[j].first_sample < result[i].first_sample
    }
  }

  @needs.keys().sorted_by(cell => (cell.band, cell.first_sample))
}

// Whether it's what a capture was before, with a detection and that detection's cells, leaving
// aside its place.
pub spec fn Capture.has_added(self, before: Capture, seen: Detection, cells: [Cell]) -> Bool {
  @has_counted(before, seen) and every cell: Cell {
    known = before.brightness(cell)
    @brightness(cell) == if cells.has(cell) { brighter(known, seen.milli_snr) } else { known }
  }
}

// That of the brightest detection that needs a cell, or none if none does.
pub spec fn Capture.brightness(self, cell: Cell) -> MilliSnr? { @needs.get(cell)?.milli_snr }

// Whether it's what a capture was before with one more detection, leaving aside its cells.
pub spec fn Capture.has_counted(self, before: Capture, seen: Detection) -> Bool {
  @id == before.id
    and @source == before.source
    and @percent == before.percent
    and @detections == before.detections + 1
    and @lead == (if seen.milli_snr > before.lead.milli_snr { seen } else { before.lead })
}

pub spec fn Capture.is_judged(self, screening: Screening) -> Bool {
  screening.is_verdict(@verdict, @lead.pulse.milli_dm, @beams.size)
}

// Whether a detection's beam counts against it, whichever capture that detection joined.
pub spec fn Capture.counts(
  self,
  seen: Detection,
  grouping: Grouping,
  screening: Screening,
) -> Bool {
  @is_close(seen.pulse, grouping, screening) and seen.milli_snr * 2 >= @lead.milli_snr
}

pub spec fn Capture.has_beams_of(
  self,
  detections: [Detection],
  grouping: Grouping,
  screening: Screening,
) -> Bool {
  every beam: Int {
    @beams.has(beam)
      == any seen in detections { seen.beam == beam and @counts(seen, grouping, screening) }
  }
}

// Whether it's what a capture was before, except for its beams and its verdict.
pub spec fn Capture.is_rejudged(self, before: Capture) -> Bool {
  identical(self, Capture { ..before, beams: @beams, verdict: @verdict })
}

// Whether it's what a capture was before, with a new percent, leaving aside its place.
pub spec fn Capture.is_reweighed(self, before: Capture, percent: Int) -> Bool {
  @percent == percent and identical(self, Capture { ..before, percent: @percent, place: @place })
}

// Whether no capture was capped while an older one took a place.
pub spec fn are_newest_placed_first(before: [Capture], after: [Capture]) -> Bool {
  after.size == before.size and every newer in 0..after.size {
    every older in 0..newer {
      is_capped = after[newer].place == :capped and before[newer].place != :capped
      is_placed = after[older].place == :taken and before[older].place != :taken
      not (is_capped and is_placed)
    }
  }
}

// How many of these captures have taken a place of a source's.
pub spec fn count_placed(captures: [Capture], source: Int) -> Int {
  captures.count(open => open.has_place_of(source))
}

pub spec fn Capture.has_place_of(self, source: Int) -> Bool {
  @source == source and @place == :taken
}

// Whether it has the verdict that these detections give its brightest, in whatever order they are.
pub spec fn Capture.is_judged_by(
  self,
  accepted: [Detection],
  grouping: Grouping,
  screening: Screening,
) -> Bool {
  counted = accepted.filter(seen => @counts(seen, grouping, screening))
  beams = SpecSet.of(counted.map(seen => seen.beam))
  screening.is_verdict(@verdict, @lead.pulse.milli_dm, beams.size())
}

// The cells that it needs for a detection at least this bright.
pub spec fn Capture.cells_from(self, milli_snr: Int) -> [Cell] {
  @needs.keys().filter(cell => @needs.get(cell) is some(need) and need.milli_snr >= milli_snr)
}

pub spec fn brighter(known: MilliSnr?, milli_snr: MilliSnr) -> MilliSnr? {
  if known is some(before) and before >= milli_snr { known } else { milli_snr }
}

// Whether each of its cells begins at a multiple of the slice's length.
pub spec fn Capture.is_aligned(self, slice: PositiveLength) -> Bool {
  every cell, _ in @needs { cell.first_sample % slice == 0 }
}

pub spec fn Capture.is_strong(self, screening: Screening) -> Bool {
  screening.worth(@verdict, @percent, @lead.milli_snr) >= screening.min_strength
}

pub proof fn beams_give_the_verdict(
  subject: Capture,
  accepted: [Detection],
  grouping: Grouping,
  screening: Screening,
) {
  require subject.has_beams_of(accepted, grouping, screening) and subject.is_judged(screening)

  about subject.is_judged_by(accepted, grouping, screening)
  claim subject.is_judged_by(accepted, grouping, screening)

  spec counted = accepted.filter(seen => subject.counts(seen, grouping, screening))
  spec beams = SpecSet.of(counted.map(seen => seen.beam))
  prove every beam: Int { beams.has(beam) == subject.beams.has(beam) }
  pigeonhole(beams.keys(), beam => beam, subject.beams.keys())
  pigeonhole(subject.beams.keys(), beam => beam, beams.keys())
}

// Two lists have as many of a source's places taken, but for the capture at one position.
pub proof fn placed_differ_at(before: [Capture], after: [Capture], at: Int, source: Int) {
  require before.size <= after.size <= max(before.size, at + 1) and at <= before.size
  require every i, open in before {
    i == at or after[i].has_place_of(source) == open.has_place_of(source)
  }

  claim count_placed(after, source) - Int(after.get(at)?.has_place_of(source) == true)
    == count_placed(before, source) - Int(before.get(at)?.has_place_of(source) == true)

  if after.size > 0 {
    last = after.size - 1
    placed_differ_at(
      before[..min(last, before.size)],
      after[..last],
      if at >= last { -1 } else { at },
      source,
    )
  }
}

pub proof fn one_beam_is_few(
  captures: [Capture],
  accepted: [Detection],
  beam: Int,
  grouping: Grouping,
  screening: Screening,
) {
  require every open in captures {
    open.has_beams_of(accepted, grouping, screening) and open.is_judged(screening)
  }

  claim if every seen in accepted { seen.beam == beam } {
    every open in captures { open.verdict != :local_many_beams }
  }

  if every seen in accepted { seen.beam == beam } {
    prove every open in captures { open.beams.size <= 1 } by {
      pigeonhole(open.beams.keys(), key => key, [beam])
    }
  }
}
